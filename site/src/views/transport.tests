import test_tabs { open_tab, wait }
import ../helpers { play_for, time_on }

with test_tabs

test "the clock runs only while the night is playing, at the chosen speed" {
  tab = open_tab("/")
  wait(2s)
  expect time_on(tab) == "22:00" and tab.is_disabled("Back to 22:00")
  play_for(tab, 5)
  wait(2s)
  expect time_on(tab) == "22:05"

  tab.click("Fast")
  tab.click("Play")
  wait(6025ms)
  expect time_on(tab) == "00:05"
  tab.click("Back to 22:00")
  wait(2s)
  expect time_on(tab) == "22:00"
}

test "the night stops in the morning, and can be replayed" {
  set_time_limit(120s)
  tab = open_tab("/")
  tab.click("Fast")
  tab.click("Play")
  wait(60s)
  expect time_on(tab) == "06:03" and tab.is_disabled("Wake Eli")
  tab.click("Replay")
  wait(125ms)
  expect time_on(tab) == "22:02"
}
