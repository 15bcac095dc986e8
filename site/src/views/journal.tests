import test_tabs { css, open_tab }
import ../gestures { Gestures, perform, work_on }
import ../helpers {
  aims_on, backup_time_on, comings_and_goings, decisions_on, drag_slider, go_to, hold_slider,
  status_of, time_on,
}

with test_tabs

test "decisions are listed by time, and each can be taken back" {
  tab = open_tab("/")
  expect tab.is_disabled("Undo") and tab.is_disabled("Start over")
  go_to(tab, 90)
  tab.click("Hard calls")
  go_to(tab, 0)
  tab.click("Wake Eli")
  expect decisions_on(tab) == ["22:00 Wake Eli", "23:30 Morag favors hard calls"]

  tab.click("Take back 23:30, Morag favors hard calls")
  expect decisions_on(tab) == ["22:00 Wake Eli"] and aims_on(tab) == ["6 min", "71 strain"]
  tab.click("Start over")
  expect decisions_on(tab).is_empty() and aims_on(tab) == ["16 min", "78 strain"]
  tab.click("Undo")
  expect decisions_on(tab) == ["22:00 Wake Eli"]
}

test "a decision that an earlier one has overtaken says so" {
  tab = open_tab("/")
  go_to(tab, 60)
  tab.click("Wake Eli")
  go_to(tab, 30)
  tab.click("Wake Eli")
  expect decisions_on(tab) == ["22:30 Wake Eli", "23:00 Wake Eli (no longer applies)"]
  tab.click("Go to 23:00")
  expect time_on(tab) == "23:00"
}

test "sending home someone who's gone, asleep or no backup is marked, as is waking one who's gone" {
  tab = open_tab("/?night=busy-45-0b5-120h4-130h4-130h5-130h0-200w4")
  expect decisions_on(tab)[1..] == [
    "00:00 Send Eli home",
    "00:10 Send Eli home (no longer applies)",
    "00:10 Send Farah home (no longer applies)",
    "00:10 Send Amara home (no longer applies)",
    "01:20 Wake Eli (no longer applies)",
  ]

  expect backup_time_on(tab) == "6 h 59 min"
  expect comings_and_goings(tab)[1..]
    == ["00:00 Eli goes home.", "00:29 The rule wakes Farah, as nobody has been ready for 5 min."]
}

test "one drag of a slider is one step to undo, and pressing what's chosen is none" {
  tab = open_tab("/")
  tab.click("In turn")
  expect tab.is_disabled("Undo")
  tab.type("A talk lasts", "20")
  drag_slider(tab, "Quiet time after a hard call", [6, 7, 8, 9])
  expect decisions_on(tab) == ["22:00 Talks of 20 min", "22:00 Quiet time of 9 min"]
  tab.click("Undo")
  expect decisions_on(tab) == ["22:00 Talks of 20 min"]
  tab.click("Redo")
  expect tab.value("Quiet time after a hard call") == "9" and tab.is_disabled("Redo")
}

test "a slider that's dragged back to where it was leaves nothing to undo" {
  tab = open_tab("/")
  drag_slider(tab, "A talk lasts", [16, 17, 16, 15])
  expect decisions_on(tab).is_empty() and tab.is_disabled("Undo")
}

test "undoing a choice brings back the one before it, and leaves other decisions alone" {
  tab = open_tab("/")
  tab.click("Wake Eli")
  tab.click("Least strained")
  tab.click("In turn")
  tab.click("Undo")
  expect decisions_on(tab) == ["22:00 Wake Eli", "22:00 Who answers: least strained"]
}

test "two drags of one slider are two steps" {
  tab = open_tab("/")
  drag_slider(tab, "A talk lasts", [18, 20])
  drag_slider(tab, "A talk lasts", [25, 30])
  tab.click("Undo")
  expect decisions_on(tab) == ["22:00 Talks of 20 min"]
}

test "a slider that's dragged back to where it was leaves Redo as it was" {
  tab = open_tab("/")
  tab.click("Wake Eli")
  tab.click("Undo")
  drag_slider(tab, "A talk lasts", [16, 17, 15])
  tab.click("Redo")
  expect decisions_on(tab) == ["22:00 Wake Eli"]
}

test "a slider shows its effect while it's held, and Undo takes that back first" {
  tab = open_tab("/?night=busy-45-0w4")
  tab.click("Talk for Chen")
  hold_slider(tab, "A talk lasts", [20, 30])
  expect decisions_on(tab) == ["22:00 Wake Eli", "22:00 A talk for Chen", "22:00 Talks of 30 min"]
  tab.press("ctrl+z")
  expect decisions_on(tab) == ["22:00 Wake Eli", "22:00 A talk for Chen"]
}

test "a slider that's held keeps its value when another setting is changed" {
  tab = open_tab("/")
  hold_slider(tab, "A talk lasts", [20])

  // As from a second finger, which doesn't move the focus, and so doesn't end the drag.
  tab.fire_event("Least strained", "click")
  expect decisions_on(tab) == ["22:00 Talks of 20 min", "22:00 Who answers: least strained"]
  tab.press("ctrl+z")
  expect decisions_on(tab) == ["22:00 Talks of 20 min"]
}

test "a drag with a finger that's interrupted is still a step" {
  tab = open_tab("/")
  box = tab.bounding_box("A talk lasts")
  tab.finger_down("A talk lasts", box.width * 0.4, box.height / 2.0)
  tab.finger_move("A talk lasts", box.width - 1.0, box.height / 2.0)
  tab.cancel_touch()
  expect decisions_on(tab) == ["22:00 Talks of 30 min"] and tab.is_enabled("Undo")
}

test "pressing what's chosen is no step, even after other decisions" {
  tab = open_tab("/?night=busy-45-0a0-0w4")
  tab.click("Least strained")
  expect tab.is_disabled("Undo")
}

test "whatever changes the night is one step, which Undo and Redo go back and forth over" (
  gestures: Gestures,
) {
  set_time_limit(10m)
  tab = open_tab("/")
  var versions: List<List<Text>> = [work_on(tab)], at = 0
  for gesture in gestures {
    perform(tab, gesture)
    if gesture == :undo {
      at = max(at - 1, 0)
    } else if gesture == :redo {
      at = min(at + 1, versions.size - 1)
    } else if work_on(tab) != versions[at] {
      at += 1
      versions.truncate(at)
      versions.push(work_on(tab))
    }

    expect work_on(tab) == versions[at]
    expect tab.is_enabled("Undo") == (at > 0)
    expect tab.is_enabled("Redo") == (at < versions.size - 1)
  }

  for version in reverse versions[..at] {
    tab.click("Undo")
    expect work_on(tab) == version
  }

  expect tab.is_disabled("Undo")
}

test "a talk keeps its length when the policy changes again in the same minute" {
  tab = open_tab("/")
  tab.type("A talk lasts", "30")
  tab.click("Talk for Chen")
  for minutes in [20, 15, 5] { tab.type("A talk lasts", "{minutes}") }
  expect status_of(tab, 2) == "In a recovery talk: 30 min to go"
  expect decisions_on(tab)
    == ["22:00 Talks of 30 min", "22:00 A talk for Chen", "22:00 Talks of 5 min"]
}

test "undoing what made the night longer brings the clock back inside it" {
  tab = open_tab("/")
  go_to(tab, 482)
  tab.click("Talk for Amara")
  go_to(tab, 497)
  expect time_on(tab) == "06:17"
  tab.click("Undo")
  expect time_on(tab) == "06:03"
}

test "another night keeps the policy and the backups, but not the talks" {
  tab = open_tab("/")
  go_to(tab, 30)
  tab.click("Least strained")
  tab.click("Wake Eli")
  tab.click("Talk for Ben")
  tab.type("Night", "A quiet Tuesday")
  expect time_on(tab) == "22:00" and tab.count(css(".wait")) == 26
  expect decisions_on(tab) == ["22:30 Who answers: least strained", "22:30 Wake Eli"]

  before = tab.attribute(css("[data-seat='0'] .level"), "d")
  tab.click("Different calls")
  expect tab.attribute(css("[data-seat='0'] .level"), "d") != before
    and tab.value("Night") == "quiet"
  tab.click("Undo")
  tab.click("Undo")
  expect tab.value("Night") == "busy" and decisions_on(tab).size == 3
}

test "starting over keeps the calls and goes back to 22:00, where undoing it leaves the clock" {
  tab = open_tab("/?night=busy-7-0w4-100t1")
  go_to(tab, 200)
  tab.click("Start over")
  expect tab.address() == "/?night=busy-7" and time_on(tab) == "22:00"
  tab.click("Undo")
  expect tab.address() == "/?night=busy-7-0w4-100t1" and time_on(tab) == "22:00"
}
