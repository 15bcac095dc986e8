import test_tabs { css, open_tab }
import ../helpers { go_to, time_on }

with test_tabs

test "the log tells the night so far, newest first" {
  tab = open_tab("/")
  go_to(tab, 10)
  tab.click("Log so far")
  expect tab.texts(css(".log time")) == ["22:10", "22:08", "22:00", "22:00"]
  expect tab.texts(css(".log span")) == [
    "Chen answers a severe call.",
    "Ben asks for urgent help.",
    "Ben answers a severe call.",
    "Amara answers a gentle call.",
  ]
}

test "skipping ahead stops at what matters, and the caption says what that is" {
  tab = open_tab("/")
  tab.click("Talk for Chen")
  tab.click("Skip to what happens next")
  expect time_on(tab) == "22:08"
  expect tab.texts(css(".caption"))
    == ["22:08Ben asks for urgent help. Chen's talk is interrupted, with 7 min still owed."]

  tab.click("Skip to what happens next")
  expect time_on(tab) == "22:18"
  go_to(tab, 470)
  tab.click("Skip to what happens next")
  expect time_on(tab) == "06:03" and tab.is_disabled("Skip to what happens next")
  expect tab.has_text(css(".caption"), "Morning.")
}
