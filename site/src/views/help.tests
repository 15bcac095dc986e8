import test_tabs { css, open_tab, wait }
import ../helpers { time_on }

with test_tabs

const guide = css("dialog")

test "the guide stops the clock, and leads back to the night" {
  tab = open_tab("/")
  tab.click("Play")
  tab.click("How it works")
  wait(1s)
  expect tab.count(guide) == 1
  tab.click("Back to the night")
  expect tab.count(guide) == 0 and time_on(tab) == "22:00"
}

test "the guide gives the rules, with the rates and limits that the night uses" {
  tab = open_tab("/")
  tab.click("How it works")
  for rule in [
    "If that's after 07:30, listeners can't sustain the shift",
    "a heavy call adds 0.4, a hard one 1.2 and a severe one 1.6",
    "takes off 0.2, and a minute of a recovery talk 2.0",
    "goes on easing by 0.2 a minute, and those minutes count",
    "the one that has waited longest, if that's 30 minutes or more",
    "at 80 or more. Each request comes once, whatever was asked before",
    "They go in that minute, and one who's on the way turns back.",
    "no call is ended and no talk is dropped for it",
    "up to and including 05:30, that's at least the fifth uncovered minute",
    "A night is good if it meets both aims and ends by 07:30",
    "More good nights come first, and then less total backup time",
  ] {
    expect tab.has_text(guide, rule)
  }
}

test "the guide fits a phone" {
  tab = open_tab("/")
  tab.resize(360, 800)
  tab.click("How it works")
  expect not tab.overflows_horizontally(guide)
}
