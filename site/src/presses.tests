// A second press in the same spot. All of these need Chromium.
import random
import test_tabs { BrowserTab, css, open_tab, wait }
import ./helpers { address_and_time_on, decisions_on, go_to }
import ./spots { Spot, open_on_phone, press_at, scroll_from, spot_on }

with test_tabs

const first_cross = css(".decisions li:first-child .icon")

fn tap_twice(tab: BrowserTab, spot: Spot) {
  press_at(tab, spot)
  wait(500ms)
  press_at(tab, spot)
}

test "a double click on a cross takes back one decision, and a later click takes back the next" {
  tab = open_tab("/?night=busy-45-10r0-20s40-30m20")
  wait(1s)
  tab.double_click(first_cross)
  expect tab.address() == "/?night=busy-45-20s40-30m20"
  wait(2s)
  tab.click(first_cross)
  expect tab.address() == "/?night=busy-45-30m20"
}

test "a double click on \"Wake Eli\" only wakes him, and \"Send home\" doesn't come in its place" {
  tab = open_tab("/")
  tab.resize(each(360, 1440), 1200)
  wake = tab.bounding_box("Wake Eli")
  tab.double_click("Wake Eli")
  expect tab.address() == "/?night=busy-45-0w4"
  expect not tab.bounding_box("Send home Eli").overlaps(wake)
}

test "two taps on the top edge of \"Wake Eli\" only wake him" {
  tab = open_on_phone("busy-45")
  tap_twice(tab, spot_on(tab, "Wake Eli", down: 0.1))
  expect tab.address() == "/?night=busy-45-0w4"
}

test "two taps on the bottom edge of \"Send home\" only send him home" {
  tab = open_on_phone("busy-45-0w4")
  go_to(tab, 367)
  tap_twice(tab, spot_on(tab, "Send home Eli", across: each(0.25, 0.75), down: 0.95))
  expect tab.address() == "/?night=busy-45-0w4-367h4"
}

// Every kind of control that changes the plan or moves the page, apart from those that are meant
// to be pressed again and again.
const controls: List<Text> = [
  ".backup button",
  ".person:not(.backup) button",
  ".settings button",
  ".listeners .link",
  ".trial.best",
  ".trade-offs tbody tr:first-child .use",
  ".decisions .link",
  ".decisions .icon",
  ".journal footer button:nth-child(3)",
  ".mark",
  ".worst button",
]

test "wherever a control is pressed, a second press there within a second changes nothing more" {
  set_time_limit(10m)
  (by_finger, seed) = each((true, 1), (false, 2))
  tab = if by_finger { open_on_phone("busy-45") } else { open_tab("/") }
  var rng = random.new(seed)
  for selector in controls + controls {
    tab.visit("/?night=busy-45-10r0-10w4-10w4-20s40-30t1-200m20")
    go_to(tab, rng.below(480))
    wait(500ms)
    boxes = tab.bounding_boxes(css(selector))
    index = rng.below(boxes.size)
    _ = scroll_from(tab, boxes[index].y + F64(rng.between(-250, 250)))
    box = tab.bounding_boxes(css(selector))[index]
    down = rng.choice([0.05, 0.5, 0.95]) else panic("there are three")
    spot = Spot { x: box.x + box.width * (0.1 + 0.8 * rng.float()), y: box.y + box.height * down }

    press_at(tab, spot, by_finger)
    once = address_and_time_on(tab)
    wait(1ms * rng.below(950))
    press_at(tab, spot, by_finger)
    expect (selector, address_and_time_on(tab)) == (selector, once)
  }
}

test "a double press on a time doesn't press what's there once the room has come into view" {
  tab = open_on_phone("busy-45-30r0")
  wait(1s)
  tab.click("Go to 22:30")
  wait(2s)
  talk = tab.bounding_box("Talk for Amara")
  _ = scroll_from(tab, tab.bounding_box("Go to 22:30").y, to: talk.y)
  tap_twice(tab, Spot { x: 45.0, y: talk.y + 10.0 })
  expect tab.bounding_box("Talk for Amara") == talk
  expect address_and_time_on(tab) == ["/?night=busy-45-30r0", "22:30"]
}

test "a double press that closes the guide doesn't set a slider that was behind it" {
  set_time_limit(120s)
  by_finger = each(true, false)
  tab = open_on_phone("busy-45")
  tab.click("How it works")
  spot = spot_on(tab, "Back to the night")
  tab.press("escape")
  slider = tab.bounding_box(each("A talk lasts", "Time of night"))
  _ = scroll_from(tab, slider.y + 10.0, to: spot.y)
  tab.fire_event("How it works", "click")
  if by_finger { tab.tap("Back to the night") } else { tab.click("Back to the night") }
  wait(500ms)
  press_at(tab, spot, by_finger)
  expect tab.count(css("dialog")) == 0 and address_and_time_on(tab) == ["/?night=busy-45", "22:00"]
  wait(1s)
  press_at(tab, spot, by_finger)
  expect address_and_time_on(tab) != ["/?night=busy-45", "22:00"]
}

test "a second Enter on a cross takes back nothing more, and Tab goes on to the next decision" {
  tab = open_tab("/?night=busy-45-10r0-20s40-30m20")
  tab.press_in("Take back 22:20, Talks from strain 40", "enter")
  tab.press("enter")
  expect tab.address() == "/?night=busy-45-10r0-30m20"
  tab.press("tab")
  expect tab.is_focused("Take back 22:30, Talks of 20 min")
}

test "a press is ignored for one second, and ignoring it doesn't make that any longer" {
  tab = open_on_phone("busy-45-10w4-10w4-10w4")
  wait(1s)
  spot = spot_on(tab, first_cross)
  for (pause, left) in [(0ms, 2), (500ms, 2), (450ms, 2), (100ms, 1)] {
    wait(pause)
    press_at(tab, spot)
    expect decisions_on(tab).size == left
  }
}

test "a quick press somewhere else counts, even on the next cross" {
  tab = open_tab("/?night=busy-45-10r0-20s40-30m20")
  wait(1s)
  tab.click("Take back 22:20, Talks from strain 40")
  tab.click(first_cross)
  expect tab.address() == "/?night=busy-45-30m20"
}

test "a press isn't a second one if a key has been pressed in between" {
  tab = open_tab("/")
  tab.click("Wake Eli")
  tab.press("ctrl+z")
  tab.click("Wake Eli")
  expect tab.address() == "/?night=busy-45-0w4"
}

test "Undo, Redo, skipping ahead and \"Different calls\" count every time, however quickly" {
  set_time_limit(120s)
  by_finger = each(true, false)
  tab = if by_finger { open_on_phone("busy-45") } else { open_tab("/") }
  for label in ["Least strained", "Hard calls", "First desk"] { tab.click(label) }
  wait(1s)
  for label in ["Undo", "Redo", "Skip to what happens next", "Different calls"] {
    spot = spot_on(tab, label)
    for _ in 0..3 {
      before = address_and_time_on(tab)
      press_at(tab, spot, by_finger)
      wait(200ms)
      expect (label, address_and_time_on(tab)) != (label, before)
    }
  }
}
