// Sending a backup home, from the button on their card.
import test_tabs { BrowserTab, css, open_tab }
import ../helpers {
  aims_on, decisions_on, go_to, is_inside, overlaps_among, row_of, status_of, time_on,
}

with test_tabs

fn card(seat: Int) -> Text { ".person:nth-child({seat + 1})" }

fn buttons_on(tab: BrowserTab, seat: Int) -> List<Text> { tab.texts(css("{card(seat)} button")) }

fn backup_time_on(tab: BrowserTab) -> Text { tab.texts(css(".backup-time b")).join("") }

// What the whole night's log says of going home and of the rule, earliest first.
fn comings_and_goings(tab: BrowserTab) -> List<Text> {
  go_to(tab, 480)
  tab.click("Log so far")
  tab.texts(css(".log li"))
    .filter(line => line.contains("home") or line.contains("rule"))
    .reversed()
}

test "sending Eli home at 01:30 saves backup time and still meets both aims, and can be undone" {
  tab = open_tab("/?night=busy-45-0r0-0s40-0b5")
  expect backup_time_on(tab) == "9 h 9 min"
  go_to(tab, 210)
  tab.click("Send home Eli")
  expect tab.address() == "/?night=busy-45-0r0-0s40-0b5-210h4"
  expect decisions_on(tab).last() == some("01:30 Send Eli home") and time_on(tab) == "01:30"
  expect status_of(tab, 4) == "Gone home: Won't be woken again" and buttons_on(tab, 4).is_empty()
  expect aims_on(tab) == ["1 min", "58 strain"] and backup_time_on(tab) == "6 h 33 min"
  expect comings_and_goings(tab)[1..]
    == ["01:30 Eli goes home.", "02:06 The rule wakes Farah, as nobody has been ready for 5 min."]

  tab.click("Undo")
  expect backup_time_on(tab) == "9 h 9 min" and tab.is_disabled("Undo")
}

test "only a backup who's here or on the way has the button, and not once the night is over" {
  tab = open_tab("/?night=busy-45-0w4")
  expect [3, 4, 5].map(seat => buttons_on(tab, seat).join(", "))
    == ["Talk, Urgent", "Send home", "Wake Farah"]
  go_to(tab, 20)
  expect buttons_on(tab, 4) == ["Send home", "Talk", "Urgent"]
  go_to(tab, 483)
  expect tab.is_disabled("Send home Eli")
}

test "at home their strain goes on easing, and counts toward their heaviest hour" {
  tab = open_tab("/?night=bad_news-80-0w4-0w5-250h4-250h5")
  expect backup_time_on(tab) == "8 h 20 min" and aims_on(tab) == ["5 min", "74 strain"]
  expect row_of(tab, 4) == "Eli | 01:54–02:54 | 62 | 68 | 6 | 2 | 0 | 0 min"
  for (minute, strain) in [(250, "66"), (310, "54")] {
    go_to(tab, minute)
    expect tab.texts(css(".person.gone h3")) == ["Eli", "Farah"]
    expect tab.texts(css(".strain b"))[4] == strain
  }
}

test "the room and the timeline show that they've left" {
  tab = open_tab("/?night=busy-45-0w4-260h4")
  go_to(tab, 259)
  expect tab.count(css(".volunteer")) == 5 and tab.texts(css(".absence")) == ["z z z"]
  go_to(tab, 260)
  expect tab.count(css(".volunteer")) == 4 and tab.texts(css(".absence")) == ["gone home", "z z z"]
  expect tab.attribute(css("[data-seat='4'] rect.gone"), "x") == some("260")
  expect tab.texts(css(".legend .gone")) == ["Gone home"]
}

test "one who's on the way turns back, and the rule wakes the other in that minute" {
  tab = open_tab("/?night=bad_news-80-0b10-120h4")
  expect backup_time_on(tab) == "6 h 4 min"
  expect row_of(tab, 4) == "Eli | — | 0 | 0 | 0 | 0 | 0 | No calls"
  expect comings_and_goings(tab) == [
    "23:56 The rule wakes Eli, as nobody has been ready for 10 min.",
    "00:00 Eli turns back, and goes home.",
    "00:00 The rule wakes Farah, as nobody has been ready for 14 min.",
  ]
}

test "the going of the only listener who's ready leaves that minute uncovered" {
  tab = open_tab("/?night=busy-45-0w4-0b1-32h4")
  expect backup_time_on(tab) == "8 h 3 min"
  expect comings_and_goings(tab)
    == ["22:32 Eli goes home.", "22:32 The rule wakes Farah, as nobody has been ready for 1 min."]
}

test "sending home someone who's gone, asleep or no backup is marked, as is waking one who's gone" {
  tab = open_tab("/?night=busy-45-0b5-120h4-130h4-130h5-130h0-200w4")
  expect decisions_on(tab)[1..] == [
    "00:00 Send Eli home",
    "00:10 Send Eli home (no longer applies)",
    "00:10 Send Farah home (no longer applies)",
    "00:10 Send Amara home (no longer applies)",
    "01:20 Wake Eli (no longer applies)",
  ]

  expect backup_time_on(tab) == "6 h 59 min"
  expect comings_and_goings(tab)[1..]
    == ["00:00 Eli goes home.", "00:29 The rule wakes Farah, as nobody has been ready for 5 min."]
}

test "one who's on a call hears it out and has the talk that it leaves, and their time runs on" {
  tab = open_tab("/?night=busy-45-0w4")
  go_to(tab, 370)
  tab.click("Send home Eli")
  expect status_of(tab, 4) == "On a hard call: 3 of 34 min" and tab.is_visible("Going home")
  expect buttons_on(tab, 4) == ["Talk", "Urgent"] and tab.count(css(".volunteer")) == 5
  go_to(tab, 401)
  expect status_of(tab, 4) == "Owed a talk: Stays until it's done"
  go_to(tab, 435)
  expect status_of(tab, 4) == "In a recovery talk: 1 min to go"
  expect backup_time_on(tab) == "7 h 16 min"
  expect comings_and_goings(tab) == [
    "04:10 Eli is sent home, and will go once off the phone and owed no talk.",
    "05:16 Eli goes home.",
  ]
}

test "one whom the rule has woken in this very minute turns back in the next" {
  tab = open_tab("/?night={each("busy-45-0b5", "busy-45-0b5-36h4")}")
  go_to(tab, 35)
  tab.click("Send home Eli")
  expect tab.address() == "/?night=busy-45-0b5-36h4" and time_on(tab) == "22:36"
  expect status_of(tab, 4).starts_with("Gone home")
}

test "the button fits its card from a phone to a desktop, and the cards keep their height" {
  set_time_limit(120s)
  tab = open_tab("/?night=busy-45-10w4-10w5-370h4")
  for width in [320, 360, 704, 1152, 1440] {
    tab.resize(width, 900)
    go_to(tab, 0)
    height = tab.bounding_box(css(card(4))).height
    for minute in [10, 30, 370] {
      go_to(tab, minute)
      expect (width, minute, tab.bounding_box(css(card(4))).height) == (width, minute, height)
      expect is_inside(tab, "{card(5)} .send-home button", card(5))
      expect not tab.overflows_horizontally("Send home Farah")
      expect overlaps_among(tab, ".backup button, .backup h3, .backup .tag") == []
    }
  }
}

test "a backup keeps a call that they answer in the minute that they're sent home" {
  tab = open_tab("/?night=busy-45-0w4-367h4")
  go_to(tab, 367)
  expect status_of(tab, 4) == "On a hard call: 0 of 34 min" and tab.is_visible("Going home")
  go_to(tab, 435)
  expect status_of(tab, 4) == "In a recovery talk: 1 min to go"
  go_to(tab, 436)
  expect status_of(tab, 4).starts_with("Gone home") and backup_time_on(tab) == "7 h 16 min"
}

test "a backup who's sent home stays for their talk, however long it waits" {
  tab = open_tab("/?night=bad_news-80-0w4-0f1-237h4")
  for minute in [237, 283, 329] {
    go_to(tab, minute)
    expect (minute, status_of(tab, 4)) == (minute, "Owed a talk: Stays until it's done")
  }

  go_to(tab, 330)
  expect status_of(tab, 4) == "In a recovery talk: 15 min to go"
  go_to(tab, 345)
  expect status_of(tab, 4).starts_with("Gone home") and backup_time_on(tab) == "5 h 45 min"
}
