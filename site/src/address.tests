import test_tabs { css, open_tab, wait }
import ./gestures { Gestures, perform, work_on }
import ./helpers { aims_on, decisions_on }

with test_tabs

test "a reload brings back the night and the decisions" {
  tab = open_tab("/")
  wait(1s)
  expect tab.address() == "/"
  tab.click("Wake Eli")
  wait(1s)
  expect tab.address() == "/?night=busy-45-0w4"
  tab.reload()
  expect decisions_on(tab) == ["22:00 Wake Eli"] and aims_on(tab) == ["6 min", "71 strain"]

  tab.click("Start over")
  wait(1s)
  tab.reload()
  expect decisions_on(tab).is_empty()
}

test "a reload straight after a run of decisions brings them all back" {
  tab = open_tab("/")
  for label in ["Wake Eli", "Wake Farah", "Talk for Chen"] {
    tab.click(label)
    wait(250ms)
  }

  tab.reload()
  expect decisions_on(tab) == ["22:00 Wake Eli", "22:00 Wake Farah", "22:00 A talk for Chen"]
}

test "whatever has been done, a reload at once loses none of it" (gestures: Gestures) {
  set_time_limit(10m)
  tab = open_tab("/")
  for gesture in gestures { perform(tab, gesture) }
  made = work_on(tab)
  tab.reload()
  expect work_on(tab) == made
}

// Safari refuses a page that changes its address over 100 times in 30 seconds.
test "a key that repeats for half a minute doesn't flood the address, which then catches up" {
  set_time_limit(5m)
  tab = open_tab("/")
  var address = tab.address(), changes = 0
  for press in 0..300 {
    tab.press_in("A talk is owed from", if press / 40 % 2 == 0 { "left" } else { "right" })
    wait(100ms)
    if tab.address() != address { (address, changes) = (tab.address(), changes + 1) }
  }

  expect changes <= 100
  wait(500ms)
  expect tab.address() == "/?night=busy-45-0s50"
}

test "a link that's copied at once has the latest decision" {
  tab = open_tab("/?night=quiet-9")
  tab.click("Wake Farah")
  tab.click("Copy a link to this night")
  expect (tab.copied() else "").ends_with("/?night=quiet-9-0w5")
}

test "a broken link gives a fresh night, and says so" {
  // There's no seat 9 or 6, and no rule of over 30 minutes.
  tab = open_tab("/?night={each("busy-45-0w9", "busy-45-0h6", "busy-45-0b31")}")
  expect tab.is_visible("That link couldn't be read, so here's a fresh night.")
  expect decisions_on(tab).is_empty() and aims_on(tab) == ["16 min", "78 strain"]
}

test "a link's decision that comes after the night's end is only listed" {
  tab = open_tab("/?night=busy-45-900t0")
  expect decisions_on(tab) == ["13:00 A talk for Amara (no longer applies)"]
}

test "a link's decisions on later days say which day" {
  tab = open_tab("/?night=busy-45-1439w4-1440w4-3000w4")
  expect tab.texts(css(".decisions .link")) == ["21:59", "22:00 +1 day", "00:00 +2 days"]
}

test "a link's decisions are put in order of time" {
  tab = open_tab("/?night=busy-45-90r20-0w4")
  expect decisions_on(tab) == ["22:00 Wake Eli", "23:30 Quiet time of 20 min"]
  expect aims_on(tab) == ["17 min", "64 strain"]
}
