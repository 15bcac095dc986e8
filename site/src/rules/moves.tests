// Generated plans and calls, for the tests of several modules.
import ./calls { Call, Caller }
import ./plan { Plan }
import ./policy { Policy, Setting }
import ./shift { Order }
import ./wake_rule { WakeRule }

pub type Seat = Int where 0 <= it < 6
pub type Minute = Int where 0 <= it <= 520

// A generated Order would seldom name a real seat.
pub type Move =
  | change(Setting)
  | set_wake_rule(WakeRule)
  | wake(Seat)
  | offer_talk(Seat)
  | ask_for_help(Seat)

pub fn Move.order(self) -> Order {
  match self {
    :change(setting) => :change(setting)
    :set_wake_rule(rule) => :set_wake_rule(rule)
    :wake(seat) => :wake(seat)
    :offer_talk(seat) => :offer_talk(seat)
    :ask_for_help(seat) => :ask_for_help(seat)
  }
}

pub fn plan_of(moves: [(Minute, Move)]) -> Plan {
  var plan = Plan()
  for (minute, move) in moves { plan.decide(minute, move.order()) }
  plan
}

// A usual night seldom has two things happen in one minute, and is quiet by morning. A rush crowds
// calls of any length, and decisions, into the minutes around closing time.
pub type Gap = Int where 0 <= it <= 6
pub data Rush { policy: Policy, calls: List<(Gap, Call)>, moves: List<(Gap, Move)> }

const rush_start = 440

pub fn rush_callers(rush: Rush) -> List<Caller> {
  var callers = List<Caller>(), rang_at = rush_start
  for (gap, call) in rush.calls {
    rang_at += gap
    callers.push(Caller { rang_at, call })
  }

  callers
}

pub fn rush_plan(rush: Rush) -> Plan {
  var plan = Plan().with_policy(rush.policy), minute = rush_start
  for (gap, move) in rush.moves {
    minute += gap
    plan.decide(minute, move.order())
  }

  plan
}
