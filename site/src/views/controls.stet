// The controls for a setting that holds from the minute that's on show.
import ../session { let_go }
import ../words

pub view FromNowOn() {
  if session.is_over {
    "The night is over. Go back to change it."
  } else {
    "Changes hold from {words.clock(session.minute)} on."
  }
}

// A drag that's interrupted, or that ends where it began, sends no `change`.
pub view Slider(label: Str, reading: Str, amount: Int, least: Int, most: Int, on.slide: Int) {
  <div class="setting">
    <p aria-hidden="true">{label}<b>{reading}</b></p>
    <input
      type="range"
      aria-label={label}
      aria-valuetext={reading}
      min={least}
      max={most}
      value={amount}
      disabled={session.is_over}
      on.input={on.slide(value)}
      on.change={let_go()}
      on.pointerup={let_go()}
      on.pointercancel={let_go()}
    />
  </div>
}

pub view Choice(label: Str, children: view()) {
  <div class="setting">
    <p aria-hidden="true">{label}</p>
    <div class="segmented" role="group" aria-label={label}>children()</div>
  </div>
}
