// Puts the night into words.
import ./rules/activity { activity_of }
import ./rules/console { Need }
import ./rules/events { Event }
import ./rules/listener { Listener }
import ./rules/night { Frame, names, supervisor }
import ./rules/outcome { Outcome, wait_aim }
import ./rules/policy { Focus, Policy, Rota }
import ./rules/report { Report }
import ./rules/shift { Order }
import ./rules/wake_rule { never_wake }

const opening_hour = 22
const minutes_a_day = 24 * 60

pub fn clock(minute: Int) -> Text { time_of_day(minute) + days_later(minute) }

// It counts whole days since opening, so the small hours are still tonight.
pub fn days_later(minute: Int) -> Text {
  if minute < minutes_a_day { "" } else { " +{(minute / minutes_a_day).with_noun("day", "days")}" }
}

// By itself this is only for a scale, where a time's place tells its day.
pub fn time_of_day(minute: Int) -> Text {
  "{((opening_hour + minute / 60) % 24).zero_pad(2)}:{(minute % 60).zero_pad(2)}"
}

pub fn duration(minutes: Int) -> Text {
  if minutes < 60 { "{minutes} min" } else { "{minutes / 60} h {minutes % 60} min" }
}

pub data Status { headline: Text, detail: Text }

pub fn listener_status(frame: Frame, seat: Int) -> Status {
  listener = frame.listeners[seat]
  (headline, detail) = match activity_of(frame, seat) {
    :asleep => ("Asleep at home", "Backup")
    :on_the_way => ("On the way", "Here in {minutes_away(listener)} min")
    :gone => ("Gone home", "Won't be woken again")
    :ready => ("Ready", "Off calls for {listener.minutes_off_calls} min")
    :resting => ("Quiet time", "{listener.rest_left} min to go")
    :in_talk => ("In a recovery talk", "{listener.talk_left()} min to go")
    :owed_talk if listener.talk?.elapsed == some(0) => ("Owed a talk", talk_detail(listener))
    :owed_talk => ("Talk interrupted", "{listener.talk_left()} min still owed")
    :on_call(_) if listener.is_urgent() => ("Needs urgent help", call_detail(listener))
    :on_call(difficulty) => ("On a {difficulty.name} call", call_detail(listener))
  }

  Status { headline, detail }
}

fn minutes_away(listener: Listener) -> Int {
  :on_the_way(minutes) = listener.presence else panic("the listener isn't on the way")
  minutes
}

fn call_detail(listener: Listener) -> Text {
  live = listener.live else panic("the listener isn't on a call")
  owed = if listener.talk is none { "" } else { ", then a talk" }
  "{live.elapsed} of {live.call.length} min{owed}"
}

fn talk_detail(listener: Listener) -> Str {
  if listener.presence == :leaving { "Stays until it's done" } else { "No calls until it's done" }
}

pub fn supervisor_status(frame: Frame) -> Status {
  post = frame.post else return Status { headline: "Free", detail: "Nobody needs her just now" }
  Status { headline: "With {names[post.seat]}", detail: reason_for(post.need) }
}

table reason_for(need: Need) -> Str {
  :urgent     => "Urgent help comes first"
  :begun_talk => "Seeing a talk through"
  :talk       => "Starting a talk that's owed"
  :hard_call  => "Sitting in, to halve the strain"
}

pub fn queue_status(frame: Frame) -> Text {
  if frame.waiting() == 0 {
    "Nobody waiting"
  } else {
    "{frame.waiting().with_noun("caller", "callers")} waiting"
  }
}

pub table rota_label(rota: Rota) -> Str {
  :most_rested => "Least strained"
  :in_turn     => "In turn"
  :first_desk  => "First desk"
}

pub table focus_label(focus: Focus) -> Str {
  :talks      => "Recovery talks"
  :live_calls => "Hard calls"
}

pub fn verdict(report: Report) -> Text {
  // It opens by saying that listeners can sustain the shift just when the team is home by 07:30 and
  // nobody's heaviest hour is over 60. Otherwise it opens by saying that they pay for it.
  spec is_bearable = report.overtime <= 90
    and every row in report.listeners { row.heaviest.average <= 60 }
  claim if is_bearable {
    result.starts_with("This is a shift that listeners can sustain")
      or result.starts_with("Listeners can sustain this shift")
  } else {
    result.starts_with("Callers are answered in time, but listeners pay")
      or result.starts_with("This night is hard on everyone")
  }

  outcome = report.outcome()
  late = "{report.late_callers().with_noun("caller waits", "callers wait")} over {wait_aim} minutes"
  overtime = overtime_note(outcome.overtime)
  listeners_pay = if outcome.is_prompt() {
    "Callers are answered in time, but listeners pay for it:"
  } else {
    "This night is hard on everyone: {late}, and"
  }

  if not outcome.is_light() {
    name = names[report.most_strained().seat]
    "{listeners_pay} {name}'s heaviest hour averages {outcome.heaviest_hour}.{overtime}"
  } else if outcome.ends_late() {
    "{listeners_pay} the team stays until {clock(outcome.ends_at())}."
  } else if outcome.is_prompt() {
    "This is a shift that listeners can sustain, and nobody waits over {wait_aim} minutes.{overtime}"
  } else {
    "Listeners can sustain this shift, but callers pay for it: {late}.{overtime}"
  }
}

// A sentence to follow another, or nothing if the night ends at closing time.
fn overtime_note(minutes: Int) -> Text {
  if minutes == 0 { return "" }
  " The last call or talk ends {minutes.with_noun("minute", "minutes")} after closing."
}

pub fn tell(event: Event) -> Text {
  name = names[event.seat]
  match event.what {
    :arrives => "{name} arrives."
    :is_woken_by_rule(minutes) =>
      "The rule wakes {name}, as nobody has been ready for {minutes} min."
    :stays_to_finish => "{name} is sent home, and will go once off the phone and owed no talk."
    :goes_home => "{name} goes home."
    :turns_back => "{name} turns back, and goes home."
    :answers(difficulty, 0) => "{name} answers a {difficulty.name} call."
    :answers(difficulty, wait) => "{name} answers a {difficulty.name} call that waited {wait} min."
    :asks_for_help => "{name} asks for urgent help."
    :is_owed_talk(strain) => "{name} is owed a talk, at strain {strain}."
    :starts_talk => "{supervisor} sits down with {name}."
    :is_interrupted(left) => "{name}'s talk is interrupted, with {left} min still owed."
    :resumes_talk(left) => "{supervisor} returns to {name} for the last {left} min."
    :finishes_talk(strain) => "{name}'s talk is finished, at strain {strain}."
  }
}

pub fn describe(order: Order) -> Text {
  match order {
    :change(:rest(minutes)) => "Quiet time of {minutes} min"
    :change(:talk_level(points)) => "Talks from strain {points}"
    :change(:talk_length(minutes)) => "Talks of {minutes} min"
    :change(:rota(rota)) => "Who answers: {rota_label(rota).lower_ascii()}"
    :change(:focus(focus)) => "{supervisor} favors {focus_label(focus).lower_ascii()}"
    :set_wake_rule(minutes) if minutes == never_wake => "Rule: never wake a backup"
    :set_wake_rule(minutes) => "Rule: wake a backup when nobody is ready for {minutes} min"
    :wake(seat) => "Wake {names[seat]}"
    :send_home(seat) => "Send {names[seat]} home"
    :offer_talk(seat) => "A talk for {names[seat]}"
    :ask_for_help(seat) => "Urgent help for {names[seat]}"
  }
}

pub fn describe_policy(policy: Policy) -> Text {
  rest = if policy.rest == 0 { "no quiet time" } else { "{policy.rest} min quiet" }
  "{rota_label(policy.rota)}, {rest}, talks from {policy.talk_level}, {focus_label(policy.focus).lower_ascii()} first"
}

pub fn describe_outcome(outcome: Outcome) -> Text {
  Outcome { longest_wait, heaviest_hour, .. } = outcome
  "Longest wait {longest_wait} min, heaviest hour {heaviest_hour}, ends at {clock(outcome.ends_at())}."
}
