import test_tabs { BrowserTab, css, open_tab, wait }
import ../helpers { aims_on, decisions_on, drag_slider, go_to, rule_label, status_of, time_on }

with test_tabs

fn rule_on(tab: BrowserTab) -> Text { tab.texts(css("[aria-labelledby=rule-title] b")).join("") }

const five_minutes = "Rule: wake a backup when nobody is ready for 5 min"

test "the rule is one decision, and its wakes are in the log" {
  tab = open_tab("/")
  expect rule_on(tab) == "Never"
  tab.type(rule_label, "5")
  expect rule_on(tab) == "5 min" and aims_on(tab) == ["4 min", "73 strain"]
  expect decisions_on(tab) == ["22:00 {five_minutes}"] and tab.address() == "/?night=busy-45-0b5"

  go_to(tab, 34)
  expect status_of(tab, 4) == "Asleep at home: Backup"
  tab.click("Skip to what happens next")
  expect time_on(tab) == "22:35" and status_of(tab, 4) == "On the way: Here in 20 min"

  go_to(tab, 483)
  expect tab.is_disabled(rule_label)
  tab.click("Log so far")
  expect tab.texts(css(".log li")).filter(line => line.contains("rule")) == [
    "04:00 The rule wakes Farah, as nobody has been ready for 5 min.",
    "22:35 The rule wakes Eli, as nobody has been ready for 5 min.",
  ]
}

test "a change of rule holds from its minute, and one drag is one step to undo" {
  tab = open_tab("/?night=busy-45-0b5")
  go_to(tab, 120)
  drag_slider(tab, rule_label, [3, 1, 0])
  expect decisions_on(tab) == ["22:00 {five_minutes}", "00:00 Rule: never wake a backup"]
  expect rule_on(tab) == "Never" and tab.is_disabled("Use this policy all night")
  go_to(tab, 119)
  expect rule_on(tab) == "5 min"
  tab.click("Undo")
  expect decisions_on(tab) == ["22:00 {five_minutes}"] and tab.is_disabled("Undo")
}

test "a wake that the rule has overtaken says so" {
  tab = open_tab("/?night=busy-45-0b5-60w4")
  expect decisions_on(tab) == ["22:00 {five_minutes}", "23:00 Wake Eli (no longer applies)"]
}

test "another policy and other calls keep the rule, at its own minute" {
  tab = open_tab("/?night=busy-45-30b5-60r20")
  go_to(tab, 60)
  tab.click("Use this policy all night")
  expect tab.address() == "/?night=busy-45-0r20-30b5"
  wait(1s)
  tab.click("All 64")
  tab.press_in("Use In turn, 10 min quiet, talks from 70, recovery talks first", "enter")
  expect tab.address() == "/?night=busy-45-0r10-30b5"
  tab.type("Night", "A quiet Tuesday")
  expect tab.address() == "/?night=quiet-146-0r10-30b5"
  tab.click("Different calls")
  expect tab.address().ends_with("-0r10-30b5") and not tab.address().contains("-146-")
}
