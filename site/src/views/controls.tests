// The sliders and the timeline under a finger. All of these need Chromium.
import test_tabs { BrowserTab, css, wait }
import ../helpers { open_on_phone, rule_label, time_on }

with test_tabs

const timeline = "Time of night"

const sliders: List<Text> = [
  rule_label,
  "Quiet time after a hard call",
  "A talk is owed from",
  "A talk lasts",
  timeline,
]

// Puts a finger 85% of the way along a slider's track, and moves it by that many pixels.
fn touch_track(tab: BrowserTab, label: Str, right: F64 = 0.0, down: F64 = 0.0) {
  box = tab.bounding_box(label)
  (x, y) = (box.width * 0.85, box.height / 2.0)
  tab.finger_down(label, x, y)
  if (right, down) != (0.0, 0.0) { tab.finger_move(label, x + right, y + down) }
}

test "a swipe up from a slider or the timeline only scrolls the page, and a tap sets the slider" {
  set_time_limit(5m)
  tab = open_on_phone("busy-45-0b5")
  tab.click("Find the best policy")
  wait(700ms)
  for label in sliders {
    value = tab.value(label)
    tab.hover(label)
    top = tab.bounding_box(label).y
    touch_track(tab, label, down: -200.0)
    tab.finger_up()
    expect tab.bounding_box(label).y < top - 100.0
    expect (tab.address(), time_on(tab)) == ("/?night=busy-45-0b5", "22:00")
    expect tab.value(label) == value and tab.is_disabled("Undo")
    expect tab.count(css(".best-five tbody tr")) == 5
  }

  touch_track(tab, rule_label)
  tab.finger_up()
  expect tab.address() == "/?night=busy-45-0b26"
}
