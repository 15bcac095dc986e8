// Generated things that a coordinator does, each of them whole, as a click is. There are few
// minutes and values, so that a run often comes back to one that it has used.
import test_tabs { BrowserTab, css, role }
import ./helpers { decisions_on, go_to, rule_label }

pub table Choice | label: Str {
  least_strained | "Least strained"
  in_turn        | "In turn"
  recovery_talks | "Recovery talks"
  hard_calls     | "Hard calls"
}

pub table Press | label: Str {
  wake          | "Wake Eli"
  send_home     | "Send home Eli"
  talk          | "Talk for Chen"
  urgent        | "Urgent help for Ben"
  all_night     | "Use this policy all night"
  start_over    | "Start over"
  other_calls   | "Different calls"
}

pub type Notch = Int where 0 <= it <= 2

pub type Gesture =
  | choose(Choice)
  | set_quiet_time(Notch)
  | set_talk_length(Notch)
  | set_wake_rule(Notch)
  | press(Press)
  | go_to(Notch)
  | take_back_first
  | undo
  | redo

pub type Gestures = List<Gesture> where it.size <= 8

// It does nothing if the control isn't on offer just now.
pub fn perform(tab: BrowserTab, gesture: Gesture) {
  // No time passes between gestures, so this keeps two of them from being taken for a double press.
  tab.press("shift")
  match gesture {
    :choose(choice) => tab.click(choice.label)
    :set_quiet_time(notch) => tab.type("Quiet time after a hard call", "{5 * notch}")
    :set_talk_length(notch) => tab.type("A talk lasts", "{10 + 5 * notch}")
    :set_wake_rule(notch) => tab.type(rule_label, "{5 * notch}")
    :press(button) => click_if_offered(tab, role(:button, button.label))
    :go_to(notch) => go_to(tab, 12 * notch)
    :take_back_first => click_if_offered(tab, css(".decisions li:first-child .icon"))
    :undo => click_if_offered(tab, "Undo")
    :redo => click_if_offered(tab, "Redo")
  }
}

fn click_if_offered(tab: BrowserTab, target: Str) {
  if tab.count(target) > 0 and tab.is_enabled(target) { tab.click(target) }
}

// All that the coordinator has made: their decisions, and the calls, as the report sums them up.
pub fn work_on(tab: BrowserTab) -> List<Text> {
  decisions_on(tab) + tab.texts(css(".listeners tbody tr"))
}
