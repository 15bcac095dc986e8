import test_tabs { css, open_tab }
import ../helpers { backup_time_on, comings_and_goings, go_to, row_of, time_on }

with test_tabs

test "the log tells the night so far, newest first" {
  tab = open_tab("/")
  go_to(tab, 10)
  tab.click("Log so far")
  expect tab.texts(css(".log time")) == ["22:10", "22:08", "22:00", "22:00"]
  expect tab.texts(css(".log span")) == [
    "Chen answers a severe call.",
    "Ben asks for urgent help.",
    "Ben answers a severe call.",
    "Amara answers a gentle call.",
  ]
}

test "skipping ahead stops at what matters, and the caption says what that is" {
  tab = open_tab("/")
  tab.click("Talk for Chen")
  tab.click("Skip to what happens next")
  expect time_on(tab) == "22:08"
  expect tab.texts(css(".caption"))
    == ["22:08Ben asks for urgent help. Chen's talk is interrupted, with 7 min still owed."]

  tab.click("Skip to what happens next")
  expect time_on(tab) == "22:18"
  go_to(tab, 470)
  tab.click("Skip to what happens next")
  expect time_on(tab) == "06:03" and tab.is_disabled("Skip to what happens next")
  expect tab.has_text(css(".caption"), "Morning.")
}

test "a backup who's on the way turns back, and the rule wakes the other in that minute" {
  tab = open_tab("/?night=bad_news-80-0b10-120h4")
  expect backup_time_on(tab) == "6 h 4 min"
  expect row_of(tab, 4) == "Eli | — | 0 | 0 | 0 | 0 | 0 | No calls"
  expect comings_and_goings(tab) == [
    "23:56 The rule wakes Eli, as nobody has been ready for 10 min.",
    "00:00 Eli turns back, and goes home.",
    "00:00 The rule wakes Farah, as nobody has been ready for 14 min.",
  ]
}

test "the going of the only listener who's ready leaves that minute uncovered" {
  tab = open_tab("/?night=busy-45-0w4-0b1-32h4")
  expect backup_time_on(tab) == "8 h 3 min"
  expect comings_and_goings(tab)
    == ["22:32 Eli goes home.", "22:32 The rule wakes Farah, as nobody has been ready for 1 min."]
}
