// The page's state: which night it is, what has been decided, and the minute that's on show. The
// whole night is worked out from the first two, and playing it only moves the third.
import ./rules/demand { Demand }
import ./rules/events { events_in }
import ./rules/night { Night }
import ./rules/plan { Plan }
import ./rules/policy { Policy, Setting }
import ./rules/report { Report }
import ./rules/shift { Order }

// `pace` is how many of the night's minutes pass in a second.
pub table Speed | label: Str | pace: Int {
  slow          | "Slow"     | 2
  steady        | "Steady"   | 5
  fast          | "Fast"     | 20
}

pub var plan = Plan()
var cursor: Size = 0
pub var is_playing = false
pub var speed = Speed.steady

live callers = Demand.busy.callers(Demand.busy.usual_seed)
pub live night = Night(@callers, @plan)
pub live report = Report(@night)
pub live events = events_in(@night)

// A change of plan can make the night shorter than the cursor.
pub live minute = min(@cursor, @night.last_minute())
pub live frame = @night.frames[@minute]
pub live is_over = @minute == @night.last_minute()

task play {
  run while @is_playing
  restart on @speed

  while not @is_over {
    await sleep(1s / @speed.pace)
    @cursor = @minute + 1
  }

  @is_playing = false
}

pub fn play_or_pause() {
  if @is_over { @cursor = 0 }
  @is_playing = not @is_playing
}

pub fn set_speed(chosen: Speed) { @speed = chosen }

pub fn go_to(wanted: Int) {
  @is_playing = false
  @cursor = wanted.clamp(0, @night.last_minute())
}

pub fn skip_ahead() {
  next = @events.first_where(event => event.minute > @minute and event.is_notable())
  go_to(next?.minute else @night.last_minute())
}

// For a link from further down the page, where the room is out of sight.
pub fn revisit(wanted: Int) {
  go_to(wanted)
  Window.scroll_into_view("room")
}

pub fn decide(order: Order) { @plan.decide(@minute, order) }

// The clock stops, or one drag of a slider would leave a decision in every minute that it took.
pub fn change_policy(setting: Setting) {
  @is_playing = false
  decide(:change(setting))
}

pub fn use_all_night(policy: Policy) { @plan = @plan.with_policy(policy) }
