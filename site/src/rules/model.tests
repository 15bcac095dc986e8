// A second, plain version of a whole night, written from README.md and the page's "How it works".
// The program is tested against it, and the page tests' figures for whole nights come from it.
//
// It shares the program's inputs, and none of its rules or numbers. Where the program counts
// minutes down, this keeps times of night. Don't merge the two, or one slip would change both.
import ./calls { Caller, Difficulty }
import ./plan { Decision }
import ./policy { Policy }
import ./shift { Order }

// Times are in minutes since 22:00, and strain is in tenths of a point.
pub data Person {
  // None for a backup who hasn't been woken.
  arrives_at: Int? = 0,
  is_sent_home: Bool = false,
  went_at: Int? = none,
  strain: Int = 0,
  caller: Int? = none,
  // The time of the latest request in this call, and the minutes of help that it has had.
  asked_at: Int? = none,
  helped: Int = 0,
  has_reached_80: Bool = false,
  talk_left: Int = 0,
  has_begun_talk: Bool = false,
  // When they were last given a talk to have, which may have been during a call.
  owed_at: Int = 0,
  quiet_until: Int = 0,
  off_calls_since: Int = 0,
  talks_had: Int = 0,
}

pub fn Person.is_here(self, now: Int) -> Bool {
  @arrives_at is some(time) and time <= now and @went_at is none
}

pub fn Person.is_asking(self) -> Bool { @asked_at is not none and @helped < 10 }

pub fn Person.is_waiting_to_talk(self) -> Bool {
  @talk_left > 0 and @caller is none and not @has_begun_talk
}

pub fn Person.waiting_since(self) -> Int { max(@owed_at, @off_calls_since) }

// `joined` is the seat of whoever has the supervisor.
pub data Scene {
  people: List<Person>,
  joined: Int?,
  policy: Policy,
  waiting: Int,
  wake_rule: Int,
  woken_by_rule: Int?,
}

pub data Pickup { seat: Int, at: Int }

pub data Model {
  callers: List<Caller>,
  now: Int = 0,
  policy: Policy = Policy {
    rest: 5,
    talk_level: 70,
    talk_length: 15,
    rota: :in_turn,
    focus: :talks,
  },
  // It's 0 for "Never".
  wake_rule: Int = 0,
  // The latest minute at which anyone was ready.
  covered_at: Int = -1,
  people: List<Person> = List.filled(4, Person {}) + List.filled(2, Person { arrives_at: none }),
  pickups: List<Pickup> = [],
  took_effect: List<Bool> = [],
  scenes: List<Scene> = [],
}

pub fn run(callers: [Caller], decisions: [Decision]) -> Model {
  var model = Model { callers, took_effect: List.filled(decisions.size, false) }
  loop {
    model.see_people_off()
    model.put_callers_through()
    for index, decision in decisions {
      if decision.minute != model.now { continue }
      model.took_effect[index] = model.obey(decision.order)
      model.see_people_off()
    }

    if model.whom_to_ring() is not none { model.covered_at = model.now }
    woken_by_rule = model.whom_to_wake()
    if woken_by_rule is some(seat) { _ = model.obey(:wake(seat)) }

    joined = model.whom_to_join()
    waiting = callers.count(caller => caller.rang_at <= model.now) - model.pickups.size
    model.scenes.push(Scene {
      people: model.people,
      joined,
      policy: model.policy,
      waiting,
      wake_rule: model.wake_rule,
      woken_by_rule,
    })

    is_busy = model.people.any(person => person.caller is not none or person.talk_left > 0)
    if model.now >= 480 and model.pickups.size == callers.size and not is_busy { return model }
    model.now += 1
    for seat in 0..6 {
      model.people[seat] = model.a_minute_on(seat, joined == some(seat))
    }
  }
}

// The lowest seat of those with the least key.
fn Model.first_by(self, is_wanted: fn(Person) -> Bool, key: fn(Person) -> (Int, Int)) -> Int? {
  List
    .filled_by(6, seat => seat)
    .filter(seat => is_wanted(@people[seat]))
    .min_by(seat => key(@people[seat]))
}

// Whoever has been sent home goes as soon as they're off the phone and owed no talk.
fn Model.see_people_off(edit self) {
  now = @now
  for edit it in @people {
    if it.is_sent_home and it.went_at is none and it.caller is none and it.talk_left == 0 {
      it.went_at = now
    }
  }
}

fn Model.put_callers_through(edit self) {
  while @pickups.size < @callers.size and @callers[@pickups.size].rang_at <= @now {
    seat = @whom_to_ring() else return
    @people[seat].caller = @pickups.size
    @pickups.push(Pickup { seat, at: @now })
  }
}

fn Model.whom_to_ring(self) -> Int? {
  @first_by(
    it => it.is_here(@now) and it.caller is none and it.talk_left == 0 and it.quiet_until <= @now,
    it => match @policy.rota {
      :most_rested => (it.strain, it.off_calls_since)
      :in_turn => (it.off_calls_since, 0)
      :first_desk => (0, 0)
    },
  )
}

// 05:30 is minute 450.
fn Model.whom_to_wake(self) -> Int? {
  is_due = @wake_rule > 0 and @now - @covered_at >= @wake_rule and @now <= 450
  is_anyone_coming =
    @people.any(it => it.arrives_at is some(time) and time > @now and not it.is_sent_home)
  if is_due and not is_anyone_coming {
    @first_by(it => it.arrives_at is none, _ => (0, 0))
  } else {
    none
  }
}

fn Model.difficulty_for(self, person: Person) -> Difficulty? {
  @callers[try person.caller].call.difficulty
}

fn Model.whom_to_join(self) -> Int? {
  asking = @first_by(it => it.is_asking(), it => (it.asked_at else 0, 0))
  begun = @first_by(it => it.has_begun_talk, _ => (0, 0))
  overdue = @first_by(
    it => it.is_waiting_to_talk() and it.waiting_since() + 30 <= @now,
    it => (it.waiting_since(), -it.strain),
  )
  most_strained = @first_by(it => it.is_waiting_to_talk(), it => (-it.strain, 0))
  owed = if overdue is none { most_strained } else { overdue }
  on_hard_call = @first_by(
    it => @difficulty_for(it) is some(:hard | :severe),
    it => (if @difficulty_for(it) == some(:severe) { 0 } else { 1 }, @pickups[it.caller else 0].at),
  )

  (favored, other) = if @policy.focus == :talks {
    (owed, on_hard_call)
  } else {
    (on_hard_call, owed)
  }

  [asking, begun, favored, other].filter_map(seat => seat).first()
}

fn Model.obey(edit self, order: Order) -> Bool {
  match order {
    :change(:rest(minutes)) => @policy.rest = minutes
    :change(:talk_level(level)) => @policy.talk_level = level
    :change(:talk_length(minutes)) => @policy.talk_length = minutes
    :change(:rota(rota)) => @policy.rota = rota
    :change(:focus(focus)) => @policy.focus = focus
    :set_wake_rule(minutes) => @wake_rule = minutes
    :wake(seat) => {
      if @people[seat].arrives_at is not none { return false }
      @people[seat] = Person { arrives_at: @now + 20, off_calls_since: @now + 20 }
    }
    :send_home(seat) => {
      if seat < 4 or @people[seat].arrives_at is none or @people[seat].is_sent_home { return false }
      @people[seat].is_sent_home = true
    }
    :offer_talk(seat) => {
      if not @people[seat].is_here(@now) or @people[seat].talk_left > 0 { return false }
      @people[seat].talk_left = @policy.talk_length
      @people[seat].owed_at = @now
    }
    :ask_for_help(seat) => {
      if @people[seat].caller is none or @people[seat].is_asking() { return false }
      @people[seat].asked_at = @now
      @people[seat].helped = 0
    }
  }

  true
}

table strain_a_minute(difficulty: Difficulty, is_joined: Bool) -> Int {
  :gentle | _     => 0
  :heavy  | false => 4
  :heavy  | true  => 2
  :hard   | false => 12
  :hard   | true  => 6
  :severe | false => 16
  :severe | true  => 8
}

// The person as they are now, after the minute that has just passed.
fn Model.a_minute_on(self, seat: Int, was_joined: Bool) -> Person {
  var person = @people[seat]
  number = person.caller else {
    person.strain = max(person.strain - (if was_joined { 20 } else { 2 }), 0)
    if was_joined {
      person.talk_left -= 1
      person.has_begun_talk = person.talk_left > 0
      if person.talk_left == 0 { person.talks_had += 1 }
    }

    return person
  }

  call = @callers[number].call
  minutes_in = @now - @pickups[number].at
  is_hard = call.difficulty is :hard | :severe
  person.strain = min(person.strain + strain_a_minute(call.difficulty, was_joined), 1000)
  if was_joined and person.asked_at is not none { person.helped += 1 }

  if minutes_in < call.length {
    reaches_80 = is_hard and person.strain >= 800 and not person.has_reached_80
    if reaches_80 { person.has_reached_80 = true }
    is_due = (call.difficulty == :severe and minutes_in == 8) or reaches_80
    if is_due and not person.is_asking() { person = Person { ..person, asked_at: @now, helped: 0 } }
    return person
  }

  nobody_came = person.asked_at is not none and person.helped == 0
  if person.talk_left == 0 and (nobody_came or person.strain >= 10 * @policy.talk_level) {
    person.talk_left = @policy.talk_length
    person.owed_at = @now
  }

  quiet_until = @now + (if is_hard { @policy.rest } else { 0 })
  Person {
    ..person,
    caller: none,
    asked_at: none,
    helped: 0,
    has_reached_80: false,
    quiet_until,
    off_calls_since: @now,
  }
}

pub fn Model.waits(self) -> List<Int> {
  List.filled_by(@callers.size, number => @pickups[number].at - @callers[number].rang_at)
}

// How long each caller who's in the queue at that minute has waited, longest first.
pub fn Model.waits_at(self, minute: Int) -> List<Int> {
  List
    .filled_by(@callers.size, number => number)
    .filter(number => @callers[number].rang_at <= minute < @pickups[number].at)
    .map(number => minute - @callers[number].rang_at)
}

// One listener's line in the morning report. Its strains are in whole points.
pub data Row {
  seat: Int,
  // None if their strain never rose.
  start: Int? = none,
  average: Int = 0,
  peak: Int = 0,
  calls: Int = 0,
  hard_calls: Int = 0,
  talks: Int,
  longest_wait: Int? = none,
}

pub fn Model.rows(self) -> List<Row> {
  List
    .filled_by(6, seat => seat)
    .filter(seat => @people[seat].arrives_at is not none)
    .map(seat => @row_for(seat))
}

fn Model.row_for(self, seat: Int) -> Row {
  var row = Row { seat, talks: @people[seat].talks_had }
  for number, wait in @waits() {
    if @pickups[number].seat != seat { continue }
    row.calls += 1
    if @callers[number].call.difficulty is :hard | :severe { row.hard_calls += 1 }
    row.longest_wait = max(row.longest_wait else 0, wait)
  }

  // At home it eases by 0.2 a minute, and it's followed until there's none left.
  var strains = @scenes.map(scene => scene.people[seat].strain)
  while strains.last() is some(last) and last > 0 { strains.push(max(last - 2, 0)) }
  var most = 0
  for start in 0..=strains.size - 60 {
    hour = strains[start..start + 60]
    if hour.sum() <= most { continue }
    most = hour.sum()
    row = Row { ..row, start, average: most / 600, peak: (hour.max() else 0) / 10 }
  }

  row
}

// The longest wait and the heaviest hour.
pub fn Model.outcome(self) -> (Int, Int) {
  (@waits().max() else 0, @rows().map(row => row.average).max() else 0)
}

// A backup was woken 20 minutes before they were due.
pub fn Model.backup_time(self) -> Int {
  @people[4..].sum(it => if it.arrives_at is some(time) {
    (it.went_at else @now) - (time - 20)
  } else {
    0
  })
}
