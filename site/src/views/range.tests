// The sliders and the timeline under a finger. All of these need Chromium.
import random
import test_tabs { BrowserTab, css, wait }
import ../helpers { address_and_time_on, hundred_on, number_in, rule_label, time_on }
import ../spots { Spot, distance_scrolled, move_finger, open_on_phone, put_finger, scroll_from }

with test_tabs

const timeline = "Time of night"

const sliders: List<Text> = [
  rule_label,
  "Quiet time after a hard call",
  "A talk is owed from",
  "A talk lasts",
  timeline,
]

fn bring_to_middle(tab: BrowserTab, label: Str) { _ = scroll_from(tab, tab.bounding_box(label).y) }

// Puts a finger 85% of the way along a slider's track, and moves it by that many pixels.
fn touch_track(tab: BrowserTab, label: Str, right: F64 = 0.0, down: F64 = 0.0) {
  bring_to_middle(tab, label)
  box = tab.bounding_box(label)
  (x, y) = (box.width * 0.85, box.height / 2.0)
  tab.finger_down(label, x, y)
  if (right, down) != (0.0, 0.0) { tab.finger_move(label, x + right, y + down) }
}

test "a swipe up from a slider or the timeline only scrolls the page, and a tap sets the slider" {
  set_time_limit(5m)
  tab = open_on_phone("busy-45-0b5")
  tab.click("Find the best policy")
  wait(700ms)
  for label in sliders {
    value = tab.value(label)
    bring_to_middle(tab, label)
    top = tab.bounding_box(label).y
    touch_track(tab, label, down: -200.0)
    tab.finger_up()
    expect tab.bounding_box(label).y < top - 100.0
    expect address_and_time_on(tab) == ["/?night=busy-45-0b5", "22:00"]
    expect tab.value(label) == value and tab.is_disabled("Undo")
    expect tab.count(css(".best-five tbody tr")) == 5
  }

  touch_track(tab, rule_label)
  tab.finger_up()
  expect tab.address() == "/?night=busy-45-0b26"
}

// All that scrolling has to leave alone.
fn everything_on(tab: BrowserTab) -> List<Text> {
  address_and_time_on(tab)
    + sliders.map(label => tab.value(label))
    + tab.texts(css(".play, .journal footer button:enabled, .best-five tbody tr"))
    + hundred_on(tab)
}

// It begins anywhere on one of those elements. The finger trembles, and then goes up or down at a
// slant of up to 40 degrees.
fn expect_swipe_only_scrolls(tab: BrowserTab, selector: Str, edit rng: random.Rng) {
  box = rng.choice(tab.bounding_boxes(css(selector))) else panic("there's always a box")
  x = box.x + box.width * rng.float()
  y = scroll_from(tab, box.y + box.height * rng.float())
  down = F64(rng.between(60, 200)) * (if rng.chance(0.5) { 1.0 } else { -1.0 })
  right = down * 0.8 * (2.0 * rng.float() - 1.0)

  before = everything_on(tab)
  put_finger(tab, Spot { x, y })
  scrolled = distance_scrolled(tab)
  move_finger(tab, Spot { x: x + F64(rng.between(-6, 6)), y })
  move_finger(tab, Spot { x: (x + right).clamp(1.0, 389.0), y: y + down })
  expect (selector, everything_on(tab)) == (selector, before)
  tab.finger_up()
  expect distance_scrolled(tab) != scrolled
  expect (selector, everything_on(tab)) == (selector, before)
}

test "wherever a swipe begins, if it scrolls the page then it changes nothing else" {
  set_time_limit(10m)
  tab = open_on_phone("busy-45-0b5-60w5")
  tab.click("Least strained")
  tab.click("Hard calls")
  tab.click("Undo")
  tab.click("Find the best policy")
  wait(1s)
  expect tab.count(css(".best-five tbody tr")) == 5

  var rng = random.new(1)
  for _ in 0..8 {
    for selector in [
      "input", "input", ".team button", ".settings button", ".trial", ".journal button", ".mark",
      ".best-five .use",
    ] {
      expect_swipe_only_scrolls(tab, selector, edit rng)
    }
  }
}

test "a swipe doesn't stop a night that's playing" {
  set_time_limit(120s)
  tab = open_on_phone("busy-45")
  tab.click("Play")
  touch_track(tab, sliders[each(0..sliders.size)], down: -200.0)
  tab.finger_up()
  wait(1100ms)
  expect time_on(tab) == "22:05" and tab.is_visible("Pause")
}

test "a second finger that lands on a slider while the page scrolls changes nothing" {
  tab = open_on_phone("busy-45")
  wait(1s)
  before = everything_on(tab)
  touch_track(tab, "A talk lasts", down: -60.0)
  tab.finger_down(rule_label, 300.0, 10.0, finger: 2)
  tab.finger_up(finger: 2)
  tab.finger_up()
  expect everything_on(tab) == before
}

test "after a swipe, a tap, a sideways drag and the keys all set a slider" {
  set_time_limit(120s)
  label = sliders[each(0..sliders.size)]
  tab = open_on_phone("busy-45")
  untouched = tab.value(label)
  touch_track(tab, label, down: -200.0)
  tab.finger_up()
  tab.press_in(label, "right")
  expect tab.value(label).to_int() == untouched.to_int().map(it => it + 1)

  touch_track(tab, label)
  tab.finger_up()
  expect (share_of(tab, label) - 0.85).abs() < 0.05

  // A drag shows its effect before it's let go.
  (tapped, width) = (address_and_time_on(tab), tab.bounding_box(label).width)
  touch_track(tab, label, right: -0.35 * width, down: 20.0)
  expect (share_of(tab, label) - 0.5).abs() < 0.05
  tab.finger_up()
  expect (share_of(tab, label) - 0.5).abs() < 0.05 and address_and_time_on(tab) != tapped
}

// How far along its track a slider is, from 0 to 1.
fn share_of(tab: BrowserTab, label: Str) -> F64 {
  (least, most) = (number_in(tab.attribute(label, "min")), number_in(tab.attribute(label, "max")))
  F64(number_in(tab.value(label)) - least) / F64(most - least)
}
