// The page's state: which night it is, what has been decided, and the minute that's on show. The
// whole night is worked out from the first two, and playing it only moves the third.
import extra/undo
import ./address
import ./rules/demand { Demand, Seed }
import ./rules/events { events_in }
import ./rules/night { Night }
import ./rules/plan { Decision, Plan }
import ./rules/policy { Policy, Setting }
import ./rules/report { Report }
import ./rules/scenario { Scenario }
import ./rules/shift { Order }

// `pace` is how many of the night's minutes pass in a second.
pub table Speed | label: Str | pace: Int {
  slow          | "Slow"     | 2
  steady        | "Steady"   | 5
  fast          | "Fast"     | 20
}

pub var decided = address.linked_scenario() else Scenario {}
pub var history = undo.History<Scenario>.new()

// Where a slider is being held. The page shows its effect, but it's only decided once it's let go.
var held: Decision? = none

var cursor: Size = 0
pub var is_playing = false
pub var speed = Speed.steady

pub live scenario = if @held is some(change) { @decided.with_decision(change) } else { @decided }
pub live plan = @scenario.plan
pub live night = Night(@scenario.callers(), @plan)
pub live report = Report(@night)
pub live events = events_in(@night)

// A change of plan can make the night shorter than the cursor.
pub live minute = min(@cursor, @night.last_minute())
pub live frame = @night.frames[@minute]
pub live is_over = @minute == @night.last_minute()

task play {
  run while @is_playing
  restart on @speed

  while not @is_over {
    await sleep(1s / @speed.pace)
    @cursor = @minute + 1
  }

  @is_playing = false
}

pub fn play_or_pause() {
  if @is_over { @cursor = 0 }
  @is_playing = not @is_playing
}

pub fn set_speed(chosen: Speed) { @speed = chosen }

pub fn go_to(wanted: Int) {
  @is_playing = false
  @cursor = wanted.clamp(0, @night.last_minute())
}

pub fn skip_ahead() {
  next = @events.first_where(event => event.minute > @minute and event.is_notable())
  go_to(next?.minute else @night.last_minute())
}

// For a link from further down the page, where the room is out of sight.
pub fn revisit(wanted: Int) {
  go_to(wanted)
  Window.scroll_into_view("room")
}

// Every change to the scenario goes through here, so that each can be undone.
fn take_step(take next: Scenario) {
  if next == @decided { return }
  @history.record(@decided)
  @decided = next
}

pub fn let_go() {
  take_step(@scenario)
  @held = none
}

// A slider that's still held is a step of its own.
fn revise(take next: Scenario) {
  let_go()
  take_step(next)
}

pub fn decide(order: Order) {
  revise(@scenario.with_decision(Decision { minute: @minute, order }))
}

// The rule acts after a minute's decisions, so a backup whom it has just woken can only be turned
// back in the next minute.
pub fn send_home(seat: Int) {
  if @frame.woken_by_rule == some(seat) { @cursor = @minute + 1 }
  if @frame.listeners[seat].presence.can_be_sent_home() { decide(:send_home(seat)) }
}

// The clock stops, so that a change holds from the minute at which the coordinator reached for it.
pub fn hold(order: Order) {
  @is_playing = false
  if @held is some(other) and not other.is_replaced_by(@minute, order) { let_go() }
  @held = Decision { minute: @minute, order }
}

pub fn change_policy(setting: Setting) {
  hold(:change(setting))
  let_go()
}

pub fn use_all_night(policy: Policy) { revise(@scenario.with_policy(policy)) }

pub fn take_back(index: Size) {
  var next = copy @scenario
  next.plan.remove(index)
  revise(next)
}

pub fn start_over() {
  revise(Scenario { ..@scenario, plan: Plan() })
  go_to(0)
}

pub fn choose_night(demand: Demand) {
  revise(@scenario.with_calls(demand, demand.usual_seed))
  go_to(0)
}

pub fn open_calls(seed: Seed) {
  revise(@scenario.with_calls(@scenario.demand, seed))
  go_to(0)
}

pub fn shuffle_calls() { open_calls(1 + Random.below(999_999)) }

pub fn undo_step() {
  let_go()
  @history.undo(edit @decided)
}

pub fn redo_step() {
  let_go()
  @history.redo(edit @decided)
}
