// Presses and swipes at a spot in the window, whatever is there by then. They need Chromium.
import test_tabs { BrowserTab, css, open_blank_tab }

const page = css(".app")
const phone_height = 800

// In pixels from the window's top left corner, as a bounding box is.
pub data Spot { x: F64, y: F64 }

pub fn open_on_phone(code: Str) -> BrowserTab {
  tab = open_blank_tab()
  tab.add_touch_screen()
  tab.resize(390, phone_height)
  tab.visit("/?night={code}")
  tab
}

// It's that share of the way across the target, and down it.
pub fn spot_on(tab: BrowserTab, target: Str, across: F64 = 0.5, down: F64 = 0.5) -> Spot {
  tab.hover(target)
  box = tab.bounding_box(target)
  Spot { x: box.x + box.width * across, y: box.y + box.height * down }
}

// How far down the page the top of the window is.
pub fn distance_scrolled(tab: BrowserTab) -> F64 { -tab.bounding_box(page).y }

// Scrolls until what's `from` pixels down the window is `to` pixels down it, or as near as the page
// allows. Returns how far down it then is.
pub fn scroll_from(tab: BrowserTab, from: F64, to: F64 = F64(phone_height / 2)) -> F64 {
  before = distance_scrolled(tab)
  tab.scroll_by(css(".clock"), 0.0, from - to)
  from - (distance_scrolled(tab) - before)
}

pub fn put_finger(tab: BrowserTab, spot: Spot) {
  tab.finger_down(page, spot.x, spot.y + distance_scrolled(tab))
}

pub fn move_finger(tab: BrowserTab, spot: Spot) {
  tab.finger_move(page, spot.x, spot.y + distance_scrolled(tab))
}

pub fn press_at(tab: BrowserTab, spot: Spot, by_finger: Bool = true) {
  if by_finger {
    put_finger(tab, spot)
    tab.finger_up()
  } else {
    tab.point_at(page, spot.x, spot.y + distance_scrolled(tab))
    tab.pointer_down()
    tab.pointer_up()
  }
}
