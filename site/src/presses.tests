// A second press in the same spot. All of these need Chromium.
import test_tabs { BrowserTab, css, open_tab, wait }
import ./helpers { go_to, open_on_phone }

with test_tabs

const first_cross = css(".decisions li:first-child .icon")

// In pixels from the window's top left corner.
data Spot { x: F64, y: F64 }

// It's that share of the way across the target, and down it.
fn spot_on(tab: BrowserTab, target: Str, across: F64 = 0.5, down: F64 = 0.5) -> Spot {
  tab.hover(target)
  box = tab.bounding_box(target)
  Spot { x: box.x + box.width * across, y: box.y + box.height * down }
}

// It presses whatever is there by now.
fn press_at(tab: BrowserTab, spot: Spot, by_finger: Bool = true) {
  page = css(".app")
  y = spot.y - tab.bounding_box(page).y
  if by_finger {
    tab.finger_down(page, spot.x, y)
    tab.finger_up()
  } else {
    tab.point_at(page, spot.x, y)
    tab.pointer_down()
    tab.pointer_up()
  }
}

fn tap_twice(tab: BrowserTab, spot: Spot) {
  press_at(tab, spot)
  wait(500ms)
  press_at(tab, spot)
}

test "a double click on a cross takes back one decision, and a later click takes back the next" {
  tab = open_tab("/?night=busy-45-10r0-20s40-30m20")
  wait(1s)
  tab.double_click(first_cross)
  expect tab.address() == "/?night=busy-45-20s40-30m20"
  wait(2s)
  tab.click(first_cross)
  expect tab.address() == "/?night=busy-45-30m20"
}

test "two taps on the top edge of \"Wake Eli\" only wake him" {
  tab = open_on_phone("busy-45")
  tap_twice(tab, spot_on(tab, "Wake Eli", down: 0.1))
  expect tab.address() == "/?night=busy-45-0w4"
}

test "two taps on the bottom edge of \"Send home\" only send him home" {
  tab = open_on_phone("busy-45-0w4")
  go_to(tab, 367)
  tap_twice(tab, spot_on(tab, "Send home Eli", across: each(0.25, 0.75), down: 0.95))
  expect tab.address() == "/?night=busy-45-0w4-367h4"
}
