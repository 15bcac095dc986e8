// The page's state: which night it is, what has been decided, and the minute that's on show. The
// whole night is worked out from the first two, and playing it only moves the third.
import extra/undo
import ./address
import ./rules/demand { Demand }
import ./rules/events { events_in }
import ./rules/night { Night }
import ./rules/plan { Decision, Plan }
import ./rules/policy { Policy, Setting }
import ./rules/report { Report }
import ./rules/scenario { Scenario }
import ./rules/shift { Order }

// `pace` is how many of the night's minutes pass in a second.
pub table Speed | label: Str | pace: Int {
  slow          | "Slow"     | 2
  steady        | "Steady"   | 5
  fast          | "Fast"     | 20
}

pub var scenario = address.linked_scenario() else Scenario {}
pub var history = undo.History<Scenario>.new()

// The latest step, if it was a change of policy, which one drag of a slider keeps revising.
var latest_change: Decision? = none

var cursor: Size = 0
pub var is_playing = false
pub var speed = Speed.steady

pub live plan = @scenario.plan
pub live night = Night(@scenario.callers(), @plan)
pub live report = Report(@night)
pub live events = events_in(@night)

// A change of plan can make the night shorter than the cursor.
pub live minute = min(@cursor, @night.last_minute())
pub live frame = @night.frames[@minute]
pub live is_over = @minute == @night.last_minute()

task play {
  run while @is_playing
  restart on @speed

  while not @is_over {
    await sleep(1s / @speed.pace)
    @cursor = @minute + 1
  }

  @is_playing = false
}

pub fn play_or_pause() {
  if @is_over { @cursor = 0 }
  @is_playing = not @is_playing
}

pub fn set_speed(chosen: Speed) { @speed = chosen }

pub fn go_to(wanted: Int) {
  @is_playing = false
  @cursor = wanted.clamp(0, @night.last_minute())
}

pub fn skip_ahead() {
  next = @events.first_where(event => event.minute > @minute and event.is_notable())
  go_to(next?.minute else @night.last_minute())
}

// For a link from further down the page, where the room is out of sight.
pub fn revisit(wanted: Int) {
  go_to(wanted)
  Window.scroll_into_view("room")
}

// Every change to the scenario goes through here, so that each can be undone.
fn revise(take next: Scenario) {
  if next == @scenario { return }
  @history.record(@scenario)
  @scenario = next
  @latest_change = none
}

fn with_decision(order: Order) -> Scenario {
  var next = copy @scenario
  next.plan.decide(@minute, order)
  next
}

pub fn decide(order: Order) { revise(with_decision(order)) }

// The clock stops, or one drag of a slider would leave a decision in every minute that it took.
pub fn change_policy(setting: Setting) {
  @is_playing = false
  next = with_decision(:change(setting))
  if next == @scenario { return }

  // The drag's last step makes way for this one, and a drag back to its start leaves no step.
  if @latest_change is some(latest) and latest.is_replaced_by(@minute, setting) { undo_step() }
  if next == @scenario { return }

  revise(next)
  @latest_change = Decision { minute: @minute, order: :change(setting) }
}

pub fn use_all_night(policy: Policy) {
  revise(Scenario { ..@scenario, plan: @plan.with_policy(policy) })
}

pub fn take_back(index: Size) {
  var next = copy @scenario
  next.plan.remove(index)
  revise(next)
}

pub fn start_over() {
  revise(Scenario { ..@scenario, plan: Plan() })
  go_to(0)
}

pub fn choose_night(demand: Demand) {
  revise(@scenario.with_calls(demand, demand.usual_seed))
  go_to(0)
}

pub fn shuffle_calls() {
  revise(@scenario.with_calls(@scenario.demand, 1 + Random.below(999_999)))
  go_to(0)
}

pub fn undo_step() {
  @history.undo(edit @scenario)
  @latest_change = none
}

pub fn redo_step() {
  @history.redo(edit @scenario)
  @latest_change = none
}
