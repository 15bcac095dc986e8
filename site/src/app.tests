// The page as a whole. Each of its parts is tested beside its own file.
import test_tabs { css, open_tab, wait }
import ./helpers { go_to, overlaps_among, time_on }

with test_tabs

test "no run of random presses breaks the page" {
  set_time_limit(120s)
  tab = open_tab("/")
  tab.set_frame_rate(4)
  tab.run_random_steps(120)
}

// It ends on the next evening, and its last decision is as late as a link can have.
const longest_night = "/?night=bad_news-153-0r30-0s20-0m30-0f1-1450w4-72057594037927935w5"

test "on the next day, the clock, the caption, the panels and the log all say so" {
  tab = open_tab(longest_night)
  go_to(tab, 1470)
  expect time_on(tab) == "22:30 +1 day" and tab.texts(css(".caption time")) == ["22:30 +1 day"]
  expect tab.attribute("Time of night", "aria-valuetext") == some("22:30 +1 day")
  expect tab.has_text(css(".settings"), "Changes hold from 22:30 +1 day on.")
  tab.click("Log so far")
  expect tab.texts(css(".log time")).first() == some("22:30 +1 day")
}

test "times on later days fit, from a phone to a desktop" {
  set_time_limit(120s)
  tab = open_tab(longest_night)
  go_to(tab, 1470)
  for part in ["Your decisions", "Log so far"] {
    tab.click(part)
    for width in [360, 390, 705, 768, 1024, 1248, 1280, 1440] {
      tab.resize(width, 800)
      for box in ["html", ".clock", ".journal .page"] {
        expect (width, box, tab.overflows_horizontally(css(box))) == (width, box, false)
      }

      expect (width, overlaps_among(tab, ".hours > *")) == (width, [])
    }
  }
}

test "nothing runs off the side, from a phone to a desktop" {
  tab = open_tab("/?night=bad_news-80-0w4-0w5")
  wait(1s)
  for width in [360, 768, 1024, 1260, 1440] {
    tab.resize(width, 800)
    expect not tab.overflows_horizontally(css("html"))
  }
}
