// The controls for a setting that holds from the minute that's on show.
import ../session { let_go }
import ../words
import ./range { Range }

pub view FromNowOn() {
  if session.is_over {
    "The night is over. Go back to change it."
  } else {
    "Changes hold from {words.clock(session.minute)} on."
  }
}

pub view Slider(label: Str, reading: Str, amount: Int, least: Int, most: Int, on.slide: Int) {
  <div class="setting">
    <p aria-hidden="true">{label}<b>{reading}</b></p>
    <Range
      class="slider"
      aria-label={label}
      aria-valuetext={reading}
      min={least}
      max={most}
      amount={amount}
      disabled={session.is_over}
      on.slide={on.slide(value)}
      on.release={let_go()}
    />
  </div>
}

pub view Choice(label: Str, children: view()) {
  <div class="setting">
    <p aria-hidden="true">{label}</p>
    <div class="segmented" role="group" aria-label={label}>children()</div>
  </div>
}
