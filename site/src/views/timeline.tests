import test_tabs { BrowserTab, css, open_tab, wait }
import ../helpers { go_to, overlaps_among, status_of, time_on }

with test_tabs

fn has_block(tab: BrowserTab, lane: Str, tone: Str, start: Int, minutes: Int) -> Bool {
  tab.count(css("{lane} rect.{tone}[x='{start}'][width='{minutes - 1}.5']")) == 1
}

fn outline_of(tab: BrowserTab, lane: Str) -> Text {
  tab.attribute(css("{lane} .level"), "d") else ""
}

test "dragging the timeline stops the clock and shows that minute" {
  tab = open_tab("/")
  tab.click("Play")
  go_to(tab, 18)
  wait(1s)
  expect time_on(tab) == "22:18" and status_of(tab, 6) == "With Chen: Urgent help comes first"
}

test "each lane has its own calls, requests and strain" {
  tab = open_tab("/")
  expect tab.texts(css(".lane .name")) == ["Waits", "Amara", "Ben", "Chen", "Dara", "Morag"]
  expect has_block(tab, "[data-seat='0']", "gentle", 0, 16)
  expect has_block(tab, "[data-seat='1']", "severe", 0, 35)
  expect has_block(tab, "[data-seat='1']", "urgent", 8, 10)
  expect has_block(tab, "[data-seat='1']", "resting", 35, 5)
  expect has_block(tab, "[data-seat='3']", "heavy", 17, 17)
  expect has_block(tab, ".supervisor-lane", "severe", 0, 8)
  expect has_block(tab, ".supervisor-lane", "urgent", 18, 10)

  // Ben's 35 minutes have the supervisor for 25, at 0.8 a minute, and not for 10, at 1.6.
  expect outline_of(tab, "[data-seat='1']").contains("L35 64L")
}

test "a decision redraws the rest of the night" {
  tab = open_tab("/")
  tab.click("Talk for Chen")
  tab.click("Talk for Dara")
  expect has_block(tab, "[data-seat='2']", "talk", 0, 8)
  expect has_block(tab, "[data-seat='2']", "owed", 8, 10)

  // The caller at 22:10 waits until Amara is free at 22:16.
  expect outline_of(tab, ".queue-lane").contains("L10 100L11 9")
  expect outline_of(tab, ".queue-lane").contains("L16 100L")

  tab.click("Wake Farah")
  expect tab.texts(css(".lane .name")).has("Farah")
  expect has_block(tab, "[data-seat='5']", "away", 0, 20)
}

test "a click on the lanes goes to the minute that's drawn there" {
  tab = open_tab("/")
  tab.resize(1440, 1000)
  tab.click("Time of night")
  expect time_on(tab) is "02:01" | "02:02"
}

test "the aims and the present minute are marked at the right places" {
  tab = open_tab("/")

  // A strain of 60 is 40 below the top, and the waits' lane is 20 minutes high.
  expect tab.attribute(css("[data-seat='0'] .aim"), "d") == some("M0 40H483")
  expect tab.attribute(css(".queue-lane .aim"), "d") == some("M0 50H483")
  go_to(tab, 161)
  expect (tab.attribute(css(".future"), "style") else "").starts_with("left: 33.33")
}

test "no hour's label covers another, however late the night ends" {
  // These end at 10:43, 11:53 and 21:54.
  tab = open_tab("/?night=bad_news-{each(80, 18, 90)}-0r30-0s20-0m30-0f1")
  for width in [360, 704, 960, 1440] {
    tab.resize(width, 900)
    expect (width, overlaps_among(tab, ".hours > *")) == (width, [])
  }
}

test "a backup's journey has a tone and a height of its own" {
  tab = open_tab("/?night=busy-45-0s25-60w4")
  expect has_block(tab, "[data-seat='4']", "away", 60, 20)
  expect tab.attribute(css("rect.away"), "height") == some("8")
  expect tab.count(css("rect.owed[height='4']")) == tab.count(css("rect.owed")) > 0
}

test "a backup's lane shows when they went home" {
  tab = open_tab("/?night=busy-45-0w4-260h4")
  expect tab.attribute(css("[data-seat='4'] rect.gone"), "x") == some("260")
  expect tab.texts(css(".legend .gone")) == ["Gone home"]
}

test "the key has an entry for every kind of block that's drawn" {
  tab = open_tab("/?night=busy-45-0s25-60w4-400h4")
  expect tab.texts(css(".legend .away")) == ["On the way"]
  expect legend.sum(((tone, _)) => tab.count(css(".strip rect.{tone}")))
    == tab.count(css(".strip rect"))
}
