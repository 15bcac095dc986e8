// A press can put another control under the pointer, which a second press would then reach unseen.
// So if what was pressed has moved or gone, presses in that spot are ignored for a while. Stet does
// this too, but only for half a second, and two taps can be further apart than that.
//
// `guard` does that for every click and tap on the page, so a new control needs nothing of its own,
// except in these cases:
//
// - It's meant to be pressed in quick runs, even as the page shifts. Make it a `RepeatableButton`.
// - It's a slider. A finger moves one before there's any click to stop, so `Range` asks
//   `is_ignored` as the finger lands.
// - Its row goes, and the next moves up. If the same element were reused, nothing would seem to
//   have gone, so the rows need keys that don't pass from one to the next, as in `Decisions`.
// - It goes while it has the focus. A second Enter has no spot to ignore, so the focus has to move
//   to something that Enter doesn't press, as it does in `Decisions`.
// - A slower second press, which counts, would still do harm. Keep the two controls apart, as
//   team.css does with "Wake" and "Send home".
import browser

const ignoring_time = 1s
const spot_radius = 24.0

data Press { click: browser.PointerEvent, control: Element, at: MonotonicTime }

// The latest press that counted, unless something else has been done since.
var latest: Press? = none

// Whether the press that's under way is to do nothing.
pub var is_ignored = false

// The listeners capture, so they hear of a press before its control does.
pub fn guard(page: HTMLElement) {
  page.on_pointerdown(event => @is_ignored = is_second_press(event), capture: true)

  // A mouse moves a slider as its button goes down.
  page.on_mousedown(event => if @is_ignored { event.prevent_default() }, capture: true)
  page.on_click(event => hear(event), capture: true)
  page.on_input(_ => if not @is_ignored { @latest = none }, capture: true)
  document.on_keydown(_ => @latest = none, capture: true)
}

fn hear(click: browser.PointerEvent) {
  // A key's click has no count, and no spot.
  if click.detail == 0 { return }
  if @is_ignored {
    click.stop_propagation()
  } else if click.target_element is some(target) {
    control: Element = if target.closest("button") is some(button) { button } else { target }
    @latest = Press { click, control, at: Clock.monotonic() }
  }
}

fn is_second_press(down: browser.PointerEvent) -> Bool {
  first = @latest else return false
  if Clock.monotonic() - first.at >= ignoring_time { return false }
  if down.target_element?.closest("[data-allow-double-press]") is not none { return false }

  (x, y) = (first.click.client_x, first.click.client_y)
  (down.client_x - x).hypot(down.client_y - y) <= spot_radius
    and not first.control.contains(document.element_from_point(x, y))
}

// Every press on it counts. The attribute excepts it from Stet's own rule as well as from this one.
pub view RepeatableButton(children: view(), ...button) {
  <button ... data-allow-double-press="">children()</button>
}
