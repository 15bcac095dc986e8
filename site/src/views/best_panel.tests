import test_tabs { BrowserTab, css, open_tab, wait }
import ../helpers {
  aims_on, go_to, hold_slider, hundred_on, is_within_sides, point_at_value, rule_label, verdict_on,
}

with test_tabs

const find = "Find the best policy"

// In a test, each policy's hundred nights take 10 ms.
const search_time = 700ms

fn best_on(tab: BrowserTab) -> List<Text> {
  tab.texts(css(".best-five tbody td")).chunks(4).map(row => row[..3].join(" | "))
}

fn use_button(place: Int) -> Text { css(".best-five tbody tr:nth-child({place}) button") }

fn progress_on(tab: BrowserTab) -> List<Text> { tab.texts(css("progress + small")) }

const under_rule: List<Text> = [
  "Least strained, no quiet time, talks from 40, recovery talks first | 73 | 10 h 31 min",
  "Least strained, 10 min quiet, talks from 40, recovery talks first | 70 | 11 h 24 min",
  "Least strained, 20 min quiet, talks from 40, recovery talks first | 70 | 12 h 11 min",
  "Least strained, no quiet time, talks from 55, recovery talks first | 69 | 9 h 34 min",
  "In turn, no quiet time, talks from 40, recovery talks first | 69 | 10 h 49 min",
]

test "the list stays through its policies and other nights, and goes with the rule" {
  set_time_limit(5m)
  tab = open_tab("/?night=busy-45-0b5")
  tab.click(find)
  wait(search_time)
  expect best_on(tab) == under_rule

  for place in reverse 1..=5 {
    tab.click(use_button(place))
    wait(200ms)
    expect tab.is_disabled(use_button(place)) and best_on(tab) == under_rule
    (lead, backup_time) = (hundred_on(tab)[0], hundred_on(tab)[5])
    expect under_rule[place - 1].ends_with("| {lead.cut(' ').0} | {backup_time}")
  }

  expect hundred_on(tab)[0] == "73 of 100 nights are good"
  expect tab.address() == "/?night=busy-45-0r0-0s40-0a0-0b5"
  for label in ["Open the worst night", "Different calls", "Talk for Chen", "Undo"] {
    tab.click(label)
    expect best_on(tab) == under_rule
  }

  tab.type(rule_label, "10")
  expect best_on(tab).is_empty() and tab.is_enabled(find)
  tab.click("Undo")
  expect best_on(tab).is_empty() and tab.is_enabled(find)
}

test "the search shows its progress, and goes on while the page is used" {
  set_time_limit(120s)
  tab = open_tab("/?night=busy-45-0b5")
  tab.click(find)
  expect progress_on(tab) == ["Tried 0 of 64 policies…"]
  wait(25ms)
  expect progress_on(tab) == ["Tried 2 of 64 policies…"]
  expect tab.attribute(css("progress"), "value") == some("2")

  tab.click(css("#seed-88"))
  expect aims_on(tab) == ["20 min", "78 strain"]
  tab.click("Least strained")
  wait(10ms)
  expect progress_on(tab) == ["Tried 3 of 64 policies…"]
}

test "a search stops when the wakes, the rule or the kind of night change" {
  set_time_limit(120s)
  tab = open_tab("/?night=busy-45-0b5-60w5")
  tab.click(find)
  wait(15ms)
  match each(0..5) {
    0 => tab.type(rule_label, "6")
    1 => tab.click("Wake Eli")
    2 => tab.click("Take back 23:00, Wake Farah")
    3 => tab.type("Night", "After bad news")
    else => tab.click("Start over")
  }

  always(() => progress_on(tab).is_empty() and tab.is_visible(find), () => wait(30ms))
}

test "sending a backup home clears the list" {
  set_time_limit(5m)
  tab = open_tab("/?night=busy-45-0w4")
  tab.click(find)
  wait(search_time)
  go_to(tab, 10)
  expect best_on(tab).size == 5
  tab.click("Send home Eli")
  expect best_on(tab).is_empty() and tab.is_enabled(find)
}

test "the search keeps a sending home, and so do its policies and other calls" {
  set_time_limit(5m)
  tab = open_tab("/?night=busy-45-0w4-10h4")
  tab.click(find)
  wait(search_time)
  expect best_on(tab).map(row => row.ends_with("| 10 min")) == List.filled(5, true)
  for target in [use_button(1), "Different calls"] {
    before = tab.address()
    tab.click(target)
    expect tab.address() != before and tab.address().ends_with("-0w4-10h4")
    expect best_on(tab).size == 5
  }
}

test "a search that follows one that was cut short has none of its scores" {
  set_time_limit(5m)
  tab = open_tab("/?night=busy-45-0b1-0w4")
  tab.click(find)
  wait(55ms)
  tab.click("Start over")
  tab.type(rule_label, "5")
  tab.click(find)
  wait(search_time)
  expect best_on(tab) == under_rule
}

test "the rule, the hundred nights and the best five all fit a phone" {
  set_time_limit(5m)
  tab = open_tab("/?night=bad_news-80-0b1")
  tab.click(find)
  wait(search_time)
  for width in [360, 390, 600, 641, 705, 768, 1024, 1280, 1440] {
    tab.resize(width, 800)
    for box in ["html", ".best-five", ".marks", ".findings"] {
      expect (width, box, tab.overflows_horizontally(css(box))) == (width, box, false)
    }

    expect is_within_sides(tab, ".best-five .use", ".search")
    expect is_within_sides(tab, ".mark, .tally dd", ".hundred")
    expect is_within_sides(tab, ".settings b, .settings input", ".settings")
    expect tab.bounding_box(css("#seed-1")).width >= 24.0
  }
}

test "the rule's slider hides a search while it's held, and spares it if it's dragged back" {
  set_time_limit(120s)
  tab = open_tab("/?night=busy-45-0b5")
  tab.click(find)
  hold_slider(tab, rule_label, [8])
  expect progress_on(tab).is_empty()
  point_at_value(tab, rule_label, 5)
  tab.pointer_up()
  expect tab.value(rule_label) == "5" and progress_on(tab).size == 1
}

// README.md shows this as its example.
test "a rule and then the best policy take the busy Friday from 6 good nights to 73" {
  set_time_limit(5m)
  tab = open_tab("/?night=busy-45")
  wait(200ms)
  expect aims_on(tab) == ["16 min", "78 strain"]
  expect hundred_on(tab)[0] == "6 of 100 nights are good"

  tab.type(rule_label, "5")
  wait(200ms)
  expect aims_on(tab) == ["4 min", "73 strain"]
  expect hundred_on(tab)[0] == "22 of 100 nights are good"

  tab.click(find)
  wait(search_time)
  tab.click(use_button(1))
  wait(200ms)
  expect tab.address() == "/?night=busy-45-0r0-0s40-0a0-0b5"
  expect aims_on(tab) == ["1 min", "67 strain"]
  expect hundred_on(tab)[0] == "73 of 100 nights are good"
  expect verdict_on(tab).contains("listeners pay for it: Ben's heaviest hour averages 67.")
}
