// A night's figures as the page should show them, worked out from the model in rules/model.tests.
// The page tests' figures for whole nights come from here. To work one out again, give the code
// from the page's address:
//
//     stet eval site/src/figures.tests 'report_for("busy-45-0w4")' 'trials_for("busy-45")'
//     stet eval site/src/figures.tests 'hundred_for("busy-45-0b5")'
//     stet eval site/src/figures.tests 'model_for("busy-45").scenes[374]'
import ./rules/codes { scenario_for }
import ./rules/model { Model }
import ./rules/plan { Decision }
import ./rules/shift { Order }

const names: List<Text> = ["Amara", "Ben", "Chen", "Dara", "Eli", "Farah"]

fn clock(minute: Int) -> Text {
  since_midnight = (22 * 60 + minute) % (24 * 60)
  time = "{(since_midnight / 60).zero_pad(2)}:{(since_midnight % 60).zero_pad(2)}"
  match minute / (24 * 60) {
    0 => time
    1 => "{time} +1 day"
    else => "{time} +{(minute / (24 * 60)).with_commas()} days"
  }
}

fn hours_and_minutes(minutes: Int) -> Text {
  hours = if minutes >= 60 { "{minutes / 60} h " } else { "" }
  "{hours}{minutes % 60} min"
}

pub fn model_for(code: Str) -> Model {
  scenario = scenario_for(code)
  model.run(scenario.callers(), scenario.plan.decisions)
}

pub data ShownReport {
  // The longest wait and the heaviest hour.
  aims: List<Text>,
  // How many were answered, their average and longest waits, and how many waited too long.
  callers: List<Text>,
  rows: List<Text>,
  ends_at: Text,
  backup_time: Text,
}

pub fn report_for(code: Str) -> ShownReport {
  night = model_for(code)
  waits = night.waits()
  (wait, strain) = night.outcome()
  ShownReport {
    aims: ["{wait} min", "{strain} strain"],
    callers: [
      "{waits.size}",
      "{(F64(waits.sum()) / F64(waits.size)).to_fixed(1)} min",
      "{wait} min",
      "{waits.count(it => it > 10)}",
    ],
    rows: night.rows().map(
      row => [
        names[row.seat],
        row.start.map(start => "{clock(start)}–{clock(start + 60)}") else "—",
        "{row.average} | {row.peak} | {row.calls} | {row.hard_calls} | {row.talks}",
        row.longest_wait.map(minutes => "{minutes} min") else "No calls",
      ].join(" | ")
    ),
    ends_at: clock(night.now),
    backup_time: hours_and_minutes(night.backup_time()),
  }
}

pub fn verdict_for(night: Model) -> Text {
  strain = night.outcome().1
  late = night.waits().count(it => it > 10)
  waiting = "{late} {if late == 1 { "caller waits" } else { "callers wait" }} over 10 minutes"
  opening = if late == 0 {
    "Callers are answered in time, but listeners pay for it:"
  } else {
    "This night is hard on everyone: {waiting}, and"
  }

  // 07:30 is minute 570.
  if strain <= 60 and night.now > 570 {
    return "{opening} the team stays until {clock(night.now)}."
  }

  judgment = if strain > 60 {
    worst = night.rows().first_where(row => row.average == strain) else panic("it's nobody's")
    "{opening} {names[worst.seat]}'s heaviest hour averages {strain}."
  } else if late == 0 {
    "This is a shift that listeners can sustain, and nobody waits over 10 minutes."
  } else {
    "Listeners can sustain this shift, but callers pay for it: {waiting}."
  }

  match night.now - 480 {
    0 => judgment
    1 => "{judgment} The last call or talk ends 1 minute after closing."
    else => "{judgment} The last call or talk ends {(night.now - 480).with_commas()} minutes after closing."
  }
}

pub data ShownTrials {
  meeting_aims: Int,
  longest_wait: Int,
  // The wait and the strain of each outcome, shortest wait first, and of those that no other beats.
  all: List<(Int, Int)>,
  best: List<(Int, Int)>,
}

pub fn trials_for(code: Str) -> ShownTrials {
  scenario = scenario_for(code)
  standing = scenario.plan.decisions.filter(decision => decision.order is not :change(_))
  outcomes = List.filled_by(64, number => {
    model.run(scenario.callers(), policy_number(number) + standing).outcome()
  })

  var best = List<(Int, Int)>()
  for it in outcomes.sorted() {
    is_beaten = outcomes.any(other => other != it and other.0 <= it.0 and other.1 <= it.1)
    if not is_beaten and not best.has(it) { best.push(it) }
  }

  ShownTrials {
    meeting_aims: outcomes.count(((wait, strain)) => wait <= 10 and strain <= 60),
    longest_wait: outcomes.map(it => it.0).max() else 0,
    all: outcomes.sorted(),
    best,
  }
}

// Four lengths of quiet time, four levels for a talk, two rotas and the supervisor's two leanings.
fn policy_number(number: Int) -> List<Decision> {
  orders: List<Order> = [
    :change(:rest(number / 16 * 10)),
    :change(:talk_level(25 + number / 4 % 4 * 15)),
    :change(:rota(if number / 2 % 2 == 0 { :most_rested } else { :in_turn })),
    :change(:focus(if number % 2 == 0 { :talks } else { :live_calls })),
  ]

  orders.map(order => Decision { minute: 0, order })
}

pub data ShownHundred {
  good: Int,
  // How many miss each aim, end late and wake a backup, and then the average backup time.
  tally: List<Text>,
  marks: List<Text>,
  worst: Int,
}

pub fn hundred_for(code: Str) -> ShownHundred {
  scenario = scenario_for(code)
  kept = scenario.plan.decisions.filter(it => it.order is not :offer_talk(_) | :ask_for_help(_))
  var good = 0, slow = 0, heavy = 0, late = 0, waking = 0, backup_time = 0
  var marks = List<Text>(), worst = 0, worst_outcome = (-1, -1)
  for seed in 1..=100 {
    night = model.run(scenario.demand.callers(seed), kept)
    (wait, strain) = night.outcome()
    is_good = wait <= 10 and strain <= 60 and night.now <= 570
    if is_good { good += 1 }
    if wait > 10 { slow += 1 }
    if strain > 60 { heavy += 1 }
    if night.now > 570 { late += 1 }
    if night.people[4..].any(it => it.arrives_at is not none) { waking += 1 }
    backup_time += night.backup_time()
    if (wait, strain) > worst_outcome { (worst, worst_outcome) = (seed, (wait, strain)) }
    figures = "Longest wait {wait} min, heaviest hour {strain}, ends at {clock(night.now)}."
    marks.push("Seed {seed} is {if is_good { "good" } else { "bad" }}. {figures}")
  }

  tally: List<Text> = [
    "{slow}",
    "{heavy}",
    "{late}",
    "{waking}",
    hours_and_minutes(backup_time / 100),
  ]
  ShownHundred { good, tally, marks, worst }
}
