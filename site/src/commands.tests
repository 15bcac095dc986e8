import test_tabs { open_tab, wait }
import ./helpers { status_of, time_on }

with test_tabs

test "the keys play, skip, rewind and undo" {
  tab = open_tab("/")
  tab.press("n")
  expect time_on(tab) == "22:08"
  tab.press("p")
  wait(1100ms)
  tab.press("p")
  wait(1s)
  expect time_on(tab) == "22:13"

  tab.click("Wake Eli")
  tab.press("ctrl+z")
  expect status_of(tab, 4) == "Asleep at home: Backup"
  tab.press("ctrl+shift+z")
  expect status_of(tab, 4) == "On the way: Here in 20 min"
  tab.press("b")
  expect time_on(tab) == "22:00"
}
