// What the cards say, and what their buttons do.
import test_tabs { BrowserTab, css, open_tab }
import ../helpers {
  aims_on, backup_time_on, comings_and_goings, decisions_on, go_to, is_inside, overlaps_among,
  play_for, row_of, status_of, time_on,
}

with test_tabs

fn card(seat: Int) -> Text { ".person:nth-child({seat + 1})" }

fn buttons_on(tab: BrowserTab, seat: Int) -> List<Text> { tab.texts(css("{card(seat)} button")) }

test "the cards say what everyone is doing, and who answers next" {
  tab = open_tab("/")
  play_for(tab, 12)
  expect List.filled_by(7, seat => status_of(tab, seat)) == [
    "On a gentle call: 12 of 16 min",
    "Needs urgent help: 12 of 35 min",
    "On a severe call: 2 of 43 min",
    "Ready: Off calls for 12 min",
    "Asleep at home: Backup",
    "Asleep at home: Backup",
    "With Ben: Urgent help comes first",
  ]

  expect tab.texts(css(".strain b")) == ["0", "9", "3", "0"]
  expect tab.texts(css(".person:has(.next) h3")) == ["Dara"]
}

test "an urgent request interrupts a talk, and no call comes until it's finished" {
  tab = open_tab("/")
  tab.click("Talk for Chen")
  expect tab.is_disabled("Talk for Chen") and tab.is_disabled("Urgent help for Chen")
  play_for(tab, 4)
  expect status_of(tab, 2) == "In a recovery talk: 11 min to go"

  tab.click("Urgent help for Amara")
  expect tab.is_disabled("Urgent help for Amara")
  expect status_of(tab, 6) == "With Amara: Urgent help comes first"
  play_for(tab, 7)
  expect status_of(tab, 2) == "Talk interrupted: 11 min still owed"
  expect status_of(tab, 3) == "On a severe call: 1 of 43 min"
  expect tab.is_visible("1 talk owed")
}

test "a talk that's offered during a call waits for the call to end" {
  tab = open_tab("/")
  tab.click("Talk for Amara")
  expect status_of(tab, 0) == "On a gentle call: 0 of 16 min, then a talk"
  play_for(tab, 17)
  expect status_of(tab, 0) == "Owed a talk: No calls until it's done"
}

test "reaching 80 brings a request even after one that you raised" {
  // Ben's call begins at 00:52, and the request that's raised for him then is closed at 01:02.
  tab = open_tab("/?night=bad_news-80")
  go_to(tab, 172)
  tab.click("Urgent help for Ben")
  go_to(tab, 181)
  expect status_of(tab, 1).starts_with("Needs urgent help")
  for minute in [182, 197] {
    go_to(tab, minute)
    expect status_of(tab, 1).starts_with("On a hard call")
  }

  expect status_of(tab, 6) == "With Dara: Starting a talk that's owed"
  go_to(tab, 198)
  expect tab.texts(css(".strain b"))[1] == "80"
  expect status_of(tab, 1).starts_with("Needs urgent help")
  expect status_of(tab, 3).starts_with("Talk interrupted")
  expect status_of(tab, 6) == "With Ben: Urgent help comes first"
  expect aims_on(tab) == ["65 min", "80 strain"]
}

test "a backup takes twenty minutes to arrive" {
  tab = open_tab("/")
  tab.click("Wake Farah")
  play_for(tab, 19)
  expect status_of(tab, 5) == "On the way: Here in 1 min"
  play_for(tab, 1)
  expect status_of(tab, 5) == "Ready: Off calls for 0 min"
  expect status_of(tab, 4) == "Asleep at home: Backup"
}

test "sending Eli home at 01:30 saves backup time and still meets both aims, and can be undone" {
  tab = open_tab("/?night=busy-45-0r0-0s40-0b5")
  expect backup_time_on(tab) == "9 h 9 min"
  go_to(tab, 210)
  tab.click("Send home Eli")
  expect tab.address() == "/?night=busy-45-0r0-0s40-0b5-210h4"
  expect decisions_on(tab).last() == some("01:30 Send Eli home") and time_on(tab) == "01:30"
  expect status_of(tab, 4) == "Gone home: Won't be woken again" and buttons_on(tab, 4).is_empty()
  expect aims_on(tab) == ["1 min", "58 strain"] and backup_time_on(tab) == "6 h 33 min"
  expect comings_and_goings(tab)[1..]
    == ["01:30 Eli goes home.", "02:06 The rule wakes Farah, as nobody has been ready for 5 min."]

  tab.click("Undo")
  expect backup_time_on(tab) == "9 h 9 min" and tab.is_disabled("Undo")
}

test "only a backup who's here or on the way can be sent home, and not once the night is over" {
  tab = open_tab("/?night=busy-45-0w4")
  expect [3, 4, 5].map(seat => buttons_on(tab, seat).join(", "))
    == ["Talk, Urgent", "Send home", "Wake Farah"]
  go_to(tab, 20)
  expect buttons_on(tab, 4) == ["Send home", "Talk", "Urgent"]
  go_to(tab, 483)
  expect tab.is_disabled("Send home Eli")
}

test "at home a backup's strain goes on easing, and counts toward their heaviest hour" {
  tab = open_tab("/?night=bad_news-80-0w4-0w5-250h4-250h5")
  expect backup_time_on(tab) == "8 h 20 min" and aims_on(tab) == ["5 min", "74 strain"]
  expect row_of(tab, 4) == "Eli | 01:54–02:54 | 62 | 68 | 6 | 2 | 0 | 0 min"
  for (minute, strain) in [(250, "66"), (310, "54")] {
    go_to(tab, minute)
    expect tab.texts(css(".person.gone h3")) == ["Eli", "Farah"]
    expect tab.texts(css(".strain b"))[4] == strain
  }
}

test "a backup who's sent home during a call hears it out and has the talk that it leaves, and their time runs on" {
  tab = open_tab("/?night=busy-45-0w4")
  go_to(tab, 370)
  tab.click("Send home Eli")
  expect status_of(tab, 4) == "On a hard call: 3 of 34 min" and tab.is_visible("Going home")
  expect buttons_on(tab, 4) == ["Talk", "Urgent"] and tab.count(css(".volunteer")) == 5
  go_to(tab, 401)
  expect status_of(tab, 4) == "Owed a talk: Stays until it's done"
  go_to(tab, 435)
  expect status_of(tab, 4) == "In a recovery talk: 1 min to go"
  expect backup_time_on(tab) == "7 h 16 min"
  expect comings_and_goings(tab) == [
    "04:10 Eli is sent home, and will go once off the phone and owed no talk.",
    "05:16 Eli goes home.",
  ]
}

test "a backup whom the rule has woken in this very minute turns back in the next" {
  tab = open_tab("/?night={each("busy-45-0b5", "busy-45-0b5-36h4")}")
  go_to(tab, 35)
  tab.click("Send home Eli")
  expect tab.address() == "/?night=busy-45-0b5-36h4" and time_on(tab) == "22:36"
  expect status_of(tab, 4).starts_with("Gone home")
}

test "a backup keeps a call that they answer in the minute that they're sent home" {
  tab = open_tab("/?night=busy-45-0w4-367h4")
  go_to(tab, 367)
  expect status_of(tab, 4) == "On a hard call: 0 of 34 min" and tab.is_visible("Going home")
  go_to(tab, 435)
  expect status_of(tab, 4) == "In a recovery talk: 1 min to go"
  go_to(tab, 436)
  expect status_of(tab, 4).starts_with("Gone home") and backup_time_on(tab) == "7 h 16 min"
}

test "a backup who's sent home stays for their talk, however long it waits" {
  tab = open_tab("/?night=bad_news-80-0w4-0f1-237h4")
  for minute in [237, 283, 329] {
    go_to(tab, minute)
    expect (minute, status_of(tab, 4)) == (minute, "Owed a talk: Stays until it's done")
  }

  go_to(tab, 330)
  expect status_of(tab, 4) == "In a recovery talk: 15 min to go"
  go_to(tab, 345)
  expect status_of(tab, 4).starts_with("Gone home") and backup_time_on(tab) == "5 h 45 min"
}

test "\"Send home\" fits its card from a phone to a desktop, and the cards keep their height" {
  set_time_limit(120s)
  tab = open_tab("/?night=busy-45-10w4-10w5-370h4")
  for width in [320, 360, 704, 1152, 1440] {
    tab.resize(width, 900)
    go_to(tab, 0)
    height = tab.bounding_box(css(card(4))).height
    for minute in [10, 30, 370] {
      go_to(tab, minute)
      expect (width, minute, tab.bounding_box(css(card(4))).height) == (width, minute, height)
      expect is_inside(tab, "{card(5)} .send-home button", card(5))
      expect not tab.overflows_horizontally("Send home Farah")
      expect overlaps_among(tab, ".backup button, .backup h3, .backup .tag") == []
    }
  }
}
