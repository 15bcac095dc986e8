import test_tabs { css, open_tab, wait }
import ./helpers { aims_on, go_to, overlaps_among, play_for, status_of, time_on }

with test_tabs

test "the clock runs only while the night is playing, at the chosen speed" {
  tab = open_tab("/")
  wait(2s)
  expect time_on(tab) == "22:00" and tab.is_disabled("Back to 22:00")
  play_for(tab, 5)
  wait(2s)
  expect time_on(tab) == "22:05"

  tab.click("Fast")
  tab.click("Play")
  wait(6025ms)
  expect time_on(tab) == "00:05"
  tab.click("Back to 22:00")
  wait(2s)
  expect time_on(tab) == "22:00"
}

test "the night stops in the morning, and can be replayed" {
  set_time_limit(120s)
  tab = open_tab("/")
  tab.click("Fast")
  tab.click("Play")
  wait(60s)
  expect time_on(tab) == "06:03" and tab.is_disabled("Wake Eli")
  tab.click("Replay")
  wait(125ms)
  expect time_on(tab) == "22:02"
}

test "the cards say what everyone is doing, and who answers next" {
  tab = open_tab("/")
  play_for(tab, 12)
  expect List.filled_by(7, seat => status_of(tab, seat)) == [
    "On a gentle call: 12 of 16 min",
    "Needs urgent help: 12 of 35 min",
    "On a severe call: 2 of 43 min",
    "Ready: Off calls for 12 min",
    "Asleep at home: Backup",
    "Asleep at home: Backup",
    "With Ben: Urgent help comes first",
  ]

  expect tab.texts(css(".strain b")) == ["0", "9", "3", "0"]
  expect tab.texts(css(".person:has(.next) h3")) == ["Dara"]
}

test "an urgent request interrupts a talk, and no call comes until it's finished" {
  tab = open_tab("/")
  tab.click("Talk for Chen")
  expect tab.is_disabled("Talk for Chen") and tab.is_disabled("Urgent help for Chen")
  play_for(tab, 4)
  expect status_of(tab, 2) == "In a recovery talk: 11 min to go"

  tab.click("Urgent help for Amara")
  expect tab.is_disabled("Urgent help for Amara")
  expect status_of(tab, 6) == "With Amara: Urgent help comes first"
  play_for(tab, 7)
  expect status_of(tab, 2) == "Talk interrupted: 11 min still owed"
  expect status_of(tab, 3) == "On a severe call: 1 of 43 min"
  expect tab.is_visible("1 talk owed")
}

test "a talk that's offered during a call waits for the call to end" {
  tab = open_tab("/")
  tab.click("Talk for Amara")
  expect status_of(tab, 0) == "On a gentle call: 0 of 16 min, then a talk"
  play_for(tab, 17)
  expect status_of(tab, 0) == "Owed a talk: No calls until it's done"
}

test "a backup takes twenty minutes to arrive" {
  tab = open_tab("/")
  tab.click("Wake Farah")
  play_for(tab, 19)
  expect status_of(tab, 5) == "On the way: Here in 1 min"
  play_for(tab, 1)
  expect status_of(tab, 5) == "Ready: Off calls for 0 min"
  expect status_of(tab, 4) == "Asleep at home: Backup"
}

test "the keys play, skip, rewind and undo" {
  tab = open_tab("/")
  tab.press("n")
  expect time_on(tab) == "22:08"
  tab.press("p")
  wait(1100ms)
  tab.press("p")
  wait(1s)
  expect time_on(tab) == "22:13"

  tab.click("Wake Eli")
  tab.press("ctrl+z")
  expect status_of(tab, 4) == "Asleep at home: Backup"
  tab.press("ctrl+shift+z")
  expect status_of(tab, 4) == "On the way: Here in 20 min"
  tab.press("b")
  expect time_on(tab) == "22:00"
}

test "reaching 80 brings a request even after one that you raised" {
  // Ben's call begins at 00:52, and the request that's raised for him then is closed at 01:02.
  tab = open_tab("/?night=bad_news-80")
  go_to(tab, 172)
  tab.click("Urgent help for Ben")
  go_to(tab, 181)
  expect status_of(tab, 1).starts_with("Needs urgent help")
  for minute in [182, 197] {
    go_to(tab, minute)
    expect status_of(tab, 1).starts_with("On a hard call")
  }

  expect status_of(tab, 6) == "With Dara: Starting a talk that's owed"
  go_to(tab, 198)
  expect tab.texts(css(".strain b"))[1] == "80"
  expect status_of(tab, 1).starts_with("Needs urgent help")
  expect status_of(tab, 3).starts_with("Talk interrupted")
  expect status_of(tab, 6) == "With Ben: Urgent help comes first"
  expect aims_on(tab) == ["65 min", "80 strain"]
}

test "no run of random presses breaks the page" {
  set_time_limit(120s)
  tab = open_tab("/")
  tab.set_frame_rate(4)
  tab.run_random_steps(120)
}

// It ends on the next evening, and its last decision is as late as a link can have.
const longest_night = "/?night=bad_news-153-0r30-0s20-0m30-0f1-1450w4-72057594037927935w5"

test "on the next day, the clock, the caption, the panels and the log all say so" {
  tab = open_tab(longest_night)
  go_to(tab, 1470)
  expect time_on(tab) == "22:30 +1 day" and tab.texts(css(".caption time")) == ["22:30 +1 day"]
  expect tab.attribute("Time of night", "aria-valuetext") == some("22:30 +1 day")
  expect tab.has_text(css(".settings"), "Changes hold from 22:30 +1 day on.")
  tab.click("Log so far")
  expect tab.texts(css(".log time")).first() == some("22:30 +1 day")
}

test "times on later days fit, from a phone to a desktop" {
  set_time_limit(120s)
  tab = open_tab(longest_night)
  go_to(tab, 1470)
  for part in ["Your decisions", "Log so far"] {
    tab.click(part)
    for width in [360, 390, 705, 768, 1024, 1248, 1280, 1440] {
      tab.resize(width, 800)
      for box in ["html", ".clock", ".journal .page"] {
        expect (width, box, tab.overflows_horizontally(css(box))) == (width, box, false)
      }

      expect (width, overlaps_among(tab, ".hours > *")) == (width, [])
    }
  }
}

test "nothing runs off the side, from a phone to a desktop" {
  tab = open_tab("/?night=bad_news-80-0w4-0w5")
  wait(1s)
  for width in [360, 768, 1024, 1260, 1440] {
    tab.resize(width, 800)
    expect not tab.overflows_horizontally(css("html"))
  }
}
