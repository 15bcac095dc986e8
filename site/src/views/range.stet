// A range input that a finger can scroll past. The browser moves one as soon as a finger lands on
// it, before anyone can tell a tap from a swipe, so here that move is kept back until it's clear.
import browser
import ../presses

// `unclear` has the value that the finger would set. A mouse and the keys leave the finger `away`.
type Finger = away | unclear(Int?) | sliding | ignored

// A finger `means_it` when it's dragged sideways or lifted, and is `interrupted` when the browser
// takes it over, as to scroll.
type Sign = lands | lands_by_mistake | input(Int) | means_it | interrupted | leaves

// The finger's next state, and any value that the slider is now to take.
table follow(finger: Finger, sign: Sign) -> (Finger, Int?) {
  _                       | :lands            => (:unclear(none), none)
  _                       | :lands_by_mistake => (:ignored, none)
  :away or :sliding       | :input(value)     => (finger, value)
  :unclear(_)             | :input(value)     => (:unclear(value), none)
  :unclear(kept)          | :means_it         => (:sliding, kept)
  :unclear(_) or :sliding | :interrupted      => (:ignored, none)
  _                       | :leaves           => (:away, none)
  _                       | _                 => (finger, none)
}

// By this many pixels, a browser has settled whether a touch scrolls the page.
const drag_distance = 16.0

// `on.release` may come more than once, and with no slide before it.
pub view Range(amount: Int, on.slide: Int, on.release, ...input) {
  var finger = Finger.away
  var landed_at = (0.0, 0.0)

  fn hear(sign: Sign) {
    (next, wanted) = follow(@finger, sign)
    @finger = next
    if wanted is some(value) { on.slide(value) }
  }

  // A drag that's interrupted, or that ends where it began, sends no `change`.
  <input
    ...
    type="range"
    value={amount}
    on.input={hear(:input(value))}
    on.change={on.release()}
    on.pointerdown={@landed_at = (event.client_x, event.client_y)}
    on.touchstart={hear(if is_mistake(event.handle) { :lands_by_mistake } else { :lands })}
    on.pointermove={
      (across, down) = (event.client_x - @landed_at.0, event.client_y - @landed_at.1)
      if across.abs() > max(down.abs(), drag_distance) { hear(:means_it) }
    }
    on.pointerup={
      hear(:means_it)
      on.release()
    }
    on.pointercancel={
      hear(:interrupted)
      on.release()
    }
    on.touchend={hear(:leaves)}
    on.touchcancel={hear(:leaves)}
  />
}

// A second tap would move the slider before ../presses.stet had a click to stop, so that's asked
// here.
fn is_mistake(touch: EventHandle) -> Bool { presses.is_ignored or is_page_moving(touch) }

// A touch can't be canceled if it lands while the page is scrolling, after a flick or under another
// finger.
fn is_page_moving(touch: EventHandle) -> Bool { browser.event_of(touch)?.cancelable == some(false) }
