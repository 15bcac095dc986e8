// The clock, and the buttons that move it.
import icons { Icon }
import ../session { Speed }
import ../words

pub view Transport() {
  <div class="transport">
    <p class="clock" role="timer" aria-label="Time">
      {words.time_of_day(session.minute)}<small>{words.days_later(session.minute)}</small>
    </p>
    <button class="primary play" on.click={session.play_or_pause()}>
      if session.is_playing {
        <Icon name={icons.pause}/>"Pause"
      } else if session.is_over {
        <Icon name={icons.rotate_ccw}/>"Replay"
      } else {
        <Icon name={icons.play}/>"Play"
      }
    </button>
    <button
      class="ghost icon"
      aria-label="Back to 22:00"
      data-tip="Back to 22:00"
      disabled={session.minute == 0}
      on.click={session.go_to(0)}
    >
      <Icon name={icons.skip_back}/>
    </button>
    <button
      class="ghost icon"
      aria-label="Skip to what happens next"
      data-tip="Skip to what happens next"
      disabled={session.is_over}
      on.click={session.skip_ahead()}
    >
      <Icon name={icons.step_forward}/>
    </button>
    <div class="segmented wide-only" role="group" aria-label="Speed">
      for speed in Speed.all {
        <button aria-pressed={speed == session.speed} on.click={session.set_speed(speed)}>
          {speed.label}
        </button>
      }
    </div>
  </div>
}
