// What a listener is doing in one frame, as the page shows it.
import ./calls { Difficulty }
import ./night { Frame }

pub type Activity =
  | asleep
  | on_the_way
  | gone
  | ready
  | resting
  | owed_talk
  | in_talk
  | on_call(Difficulty)

pub fn activity_of(frame: Frame, seat: Int) -> Activity {
  spec it = frame.listeners[seat]
  claim (result == :ready) == (it.is_ready() and not frame.is_talking(seat))
  claim (result == :gone) == (it.presence == :gone)
  claim (result is :on_call(_)) == (it.live is not none)
  claim if result is :on_call(difficulty) { it.live?.call.difficulty == some(difficulty) }

  // A talk that's owed is never hidden behind quiet time.
  claim if it.live is none and it.talk is not none {
    result == (if frame.is_talking(seat) { Activity.in_talk } else { Activity.owed_talk })
  }

  listener = frame.listeners[seat]
  if listener.presence == :asleep { return :asleep }
  if listener.presence is :on_the_way(_) { return :on_the_way }
  if listener.presence == :gone { return :gone }
  if listener.live is some(live) { return :on_call(live.call.difficulty) }
  if frame.is_talking(seat) { return :in_talk }
  if listener.talk is not none { return :owed_talk }
  if listener.rest_left > 0 { :resting } else { :ready }
}

// The class that gives it its color, wherever it's drawn.
pub table Activity.tone(self) -> Literal {
  :asleep or :on_the_way => "away"
  :gone                  => "gone"
  :ready                 => "ready"
  :resting               => "resting"
  :owed_talk             => "owed"
  :in_talk               => "talk"
  :on_call(:gentle)      => "gentle"
  :on_call(:heavy)       => "heavy"
  :on_call(:hard)        => "hard"
  :on_call(:severe)      => "severe"
}
