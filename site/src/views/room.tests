import test_tabs { css, open_tab }
import ../figures as expected { model_for }
import ../helpers { go_to, overlaps_among, play_for }

with test_tabs

test "the supervisor stands by the desk that she has joined, and talks on the sofa" {
  tab = open_tab("/")
  tab.click("Talk for Chen")
  expect tab.count(css(`.supervisor-figure[style*="1338px"]`)) == 1
  expect tab.count(css(`.volunteer[style*="1262px"]`)) == 1

  tab.click("Urgent help for Ben")
  expect tab.count(css(`.supervisor-figure[style*="354px"]`)) == 1
  expect tab.count(css(`.volunteer[style*="1262px"]`)) == 0
  expect tab.count(css(`.volunteer[style*="300px"] .hand`)) == 1 and tab.count(css(".hand")) == 1
}

test "a backup leaves the room in the minute that they go home" {
  tab = open_tab("/?night=busy-45-0w4-260h4")
  go_to(tab, 259)
  expect tab.count(css(".volunteer")) == 5 and tab.texts(css(".absence")) == ["z z z"]
  go_to(tab, 260)
  expect tab.count(css(".volunteer")) == 4 and tab.texts(css(".absence")) == ["gone home", "z z z"]
}

test "each caller is a thread to a desk, or a window that shows their wait" {
  tab = open_tab("/")
  expect tab.count(css(".call.gentle")) == 1 and tab.count(css(".call.severe")) == 1
  expect tab.is_visible("Nobody waiting") and tab.count(css(".waiting")) == 0

  // With the two free listeners owed talks, the caller at 22:10 has nobody.
  tab.click("Talk for Chen")
  tab.click("Talk for Dara")
  play_for(tab, 13)
  expect tab.is_visible("1 caller waiting") and tab.texts(css(".waiting text")) == ["3 min"]
}

test "a long wait and a heavy strain stand out" {
  tab = open_tab("/")
  go_to(tab, 374)
  expect tab.texts(css(".waiting text")) == ["13 min", "4 min"]
  expect tab.texts(css(".waiting.late text")) == ["13 min"]

  go_to(tab, 366)
  expect tab.texts(css(".strain b")) == ["60", "73", "51", "28"]
  expect tab.count(css(".rain")) == 1 and tab.count(css(".strain.over")) == 1
  expect tab.attribute(css(".person:first-child .gauge div"), "style") == some("width: 60%;")
}

test "with 22 callers waiting, no label covers another, and the longest wait has one" {
  tab = open_tab("/?night=bad_news-80-0r30-0s20-0m30-0f1")
  tab.resize(each(1440, 390), 900)
  go_to(tab, 400)
  expect tab.is_visible("22 callers waiting") and tab.count(css(".waiting .pane")) == 22
  expect tab.texts(css(".waiting text")).has("224 min")
  expect overlaps_among(tab, ".waiting text") == []
}

test "all night and at any width, no words in the room cover others, and the longest wait is in view" {
  set_time_limit(120s)

  // The second night has waits of over 12 hours, and at 05:31 a caption that takes two lines.
  code = each("bad_news-80", "bad_news-111-0r30-0s20-0m30-0f1")
  night = model_for(code)
  tab = open_tab("/?night={code}")
  screen_width = each(360, 768, 1152, 1440)
  tab.resize(screen_width, 900)
  for minute in 1..night.now by 30 {
    go_to(tab, minute)
    expect (minute, overlaps_among(tab, ".waiting text, .queue, .caption")) == (minute, [])

    waits = night.waits_at(minute).map(wait => "{wait} min")
    shown = tab.texts(css(".waiting text"))
    expect shown.first() == waits.first() and shown.all(label => waits.has(label))

    // A phone's picture scrolls sideways, so there the longest wait has to be written out as well.
    longest = waits.first() else continue
    box = tab.bounding_boxes(css(".waiting text"))[0]
    expect box.x + box.width <= F64(screen_width) or tab.is_visible("longest {longest}")
  }
}
