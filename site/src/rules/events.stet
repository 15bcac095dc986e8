// What happened in a night, found by comparing each frame with the one before.
import ./calls { Difficulty }
import ./listener { Listener, points }
import ./night { Frame, Night }

pub type Happening =
  | arrives
  | finishes_talk(strain: Int)
  | answers(difficulty: Difficulty, wait: Int)
  | is_owed_talk(strain: Int)
  | asks_for_help
  | is_interrupted(minutes_left: Int)
  | starts_talk
  | resumes_talk(minutes_left: Int)
  | is_woken_by_rule(uncovered: Int)
  | stays_to_finish
  | goes_home
  | turns_back

// Within a minute, a cause is told before its effect.
table Happening.place(self) -> Int {
  :arrives or :finishes_talk(_)      => 0
  :answers(_, _)                     => 1
  :is_owed_talk(_) or :asks_for_help => 2
  :stays_to_finish or :goes_home or :turns_back => 3
  else                               => 4
}

pub data Event { minute: Int, seat: Int, what: Happening }

// Everything but a call that's answered at once is worth stopping for.
pub fn Event.is_notable(self) -> Bool { @what is not :answers(_, 0) }

pub fn events_in(night: Night) -> List<Event> {
  var events = List<Event>()
  for number, answer in night.answers {
    caller = night.callers[number]
    events.push(Event {
      minute: answer.at,
      seat: answer.seat,
      what: :answers(caller.call.difficulty, answer.at - caller.rang_at),
    })
  }

  for minute, frame in night.frames {
    before = if minute == 0 { before_opening(frame) } else { night.frames[minute - 1] }
    for seat in 0..frame.listeners.size {
      for what in changes(before, frame, seat) { events.push(Event { minute, seat, what }) }
    }
  }

  events.sorted_by(event => (event.minute, event.what.place()))
}

// The same team, with nothing yet under way and the backups asleep.
fn before_opening(frame: Frame) -> Frame {
  Frame {
    ..frame,
    post: none,
    listeners: frame.listeners.map(it => Listener {
      presence: if it.presence == :here { :here } else { :asleep },
    }),
  }
}

fn changes(before: Frame, after: Frame, seat: Int) -> List<Happening> {
  (was, now) = (before.listeners[seat], after.listeners[seat])
  has_finished = before.finishes_talk(seat)
  was_talking = before.is_talking(seat) and not has_finished
  is_talking = after.is_talking(seat)
  has_arrived = was.presence == :on_the_way(1)

  var found = List<Happening>()
  if has_arrived { found.push(:arrives) }
  if has_finished { found.push(:finishes_talk(points(now.strain))) }
  if (was.talk is none or has_finished) and now.talk is not none {
    found.push(:is_owed_talk(points(now.strain)))
  }

  if now.urgent_for() == some(0) { found.push(:asks_for_help) }
  if was_talking and not is_talking { found.push(:is_interrupted(now.talk_left())) }
  if is_talking and not was_talking {
    found.push(
      if after.post?.need == some(:talk) { :starts_talk } else { :resumes_talk(now.talk_left()) }
    )
  }

  if was.presence != :leaving and now.presence == :leaving { found.push(:stays_to_finish) }
  if was.presence != :gone and now.presence == :gone {
    found.push(if has_arrived or was.presence.is_in_room() { :goes_home } else { :turns_back })
  }

  if after.woken_by_rule == some(seat) { found.push(:is_woken_by_rule(after.uncovered)) }
  found
}
