// A range input that a finger can scroll past. The browser moves one as soon as a finger lands on
// it, before anyone can tell a tap from a swipe, so here that move is kept back until it's clear.
import browser
import ../presses

// `unclear` has the value that the finger would set.
type Finger = away | unclear(Int?) | sliding | ignored

// By this many pixels, a browser has settled whether a touch scrolls the page.
const drag_distance = 16.0

// `on.release` may come more than once, and with no slide before it.
pub view Range(amount: Int, on.slide: Int, on.release, ...input) {
  var finger = Finger.away
  var landed_at = (0.0, 0.0)

  fn begin_sliding() {
    :unclear(kept) = @finger else return
    @finger = :sliding
    if kept is some(wanted) { on.slide(wanted) }
  }

  // A drag that's interrupted, or that ends where it began, sends no `change`.
  <input
    ...
    type="range"
    value={amount}
    on.input={match @finger {
      :away | :sliding => on.slide(value)
      :unclear(_) => @finger = :unclear(value)
      :ignored => {}
    }}
    on.change={on.release()}
    on.pointerdown={@landed_at = (event.client_x, event.client_y)}
    on.touchstart={
      @finger = if presses.is_ignored or is_page_moving(event.handle) {
        :ignored
      } else {
        :unclear(none)
      }
    }
    on.pointermove={
      (across, down) = (event.client_x - @landed_at.0, event.client_y - @landed_at.1)
      if across.abs() > max(down.abs(), drag_distance) { begin_sliding() }
    }
    on.pointerup={
      begin_sliding()
      on.release()
    }
    on.pointercancel={
      if @finger != :away { @finger = :ignored }
      on.release()
    }
    on.touchend={@finger = :away}
    on.touchcancel={@finger = :away}
  />
}

// A touch can't be canceled if it lands while the page is scrolling, after a flick or under another
// finger.
fn is_page_moving(touch: EventHandle) -> Bool { browser.event_of(touch)?.cancelable == some(false) }
