// Generated plans and calls, for the tests of several modules.
import ./calls { Call, Caller }
import ./plan { Plan }
import ./policy { Policy, Setting }
import ./shift { Order }
import ./wake_rule { WakeRule }

pub type Seat = Int where 0 <= it < 6
pub type Minute = Int where 0 <= it <= 520

// A generated Order would seldom name a real seat.
pub type Move =
  | change(Setting)
  | set_wake_rule(WakeRule)
  | wake(Seat)
  | send_home(Seat)
  | offer_talk(Seat)
  | ask_for_help(Seat)

pub fn Move.order(self) -> Order {
  match self {
    :change(setting) => :change(setting)
    :set_wake_rule(rule) => :set_wake_rule(rule)
    :wake(seat) => :wake(seat)
    :send_home(seat) => :send_home(seat)
    :offer_talk(seat) => :offer_talk(seat)
    :ask_for_help(seat) => :ask_for_help(seat)
  }
}

pub fn plan_of(moves: [(Minute, Move)]) -> Plan {
  var plan = Plan()
  for (minute, move) in moves { plan.decide(minute, move.order()) }
  plan
}

// Generated moves seldom wake a backup and then send that one home. A stint does, and has other
// orders for them fall close to the sending.
pub type Backup = Int where 4 <= it < 6
pub type Stay = Int where 0 <= it <= 150
pub type Nudge = Int where -2 <= it <= 12
pub type Afterthought = wake | send_home | offer_talk | ask_for_help
pub data Stint { seat: Backup, woken_at: Minute, stay: Stay, others: List<(Nudge, Afterthought)> }

pub fn plan_with_stints(rule: WakeRule, stints: [Stint]) -> Plan {
  var plan = plan_of([(0, :set_wake_rule(rule))])
  for stint in stints {
    (seat, sent_at) = (stint.seat, stint.woken_at + stint.stay)
    plan.decide(stint.woken_at, :wake(seat))
    plan.decide(sent_at, :send_home(seat))
    for (nudge, other) in stint.others {
      order: Order = match other {
        :wake => :wake(seat)
        :send_home => :send_home(seat)
        :offer_talk => :offer_talk(seat)
        :ask_for_help => :ask_for_help(seat)
      }

      plan.decide(max(sent_at + nudge, 0), order)
    }
  }

  plan
}

// A usual night seldom has two things happen in one minute, and is quiet by morning. A rush crowds
// calls of any length, and decisions, into the minutes around closing time.
pub type Gap = Int where 0 <= it <= 6
pub data Rush { policy: Policy, calls: List<(Gap, Call)>, moves: List<(Gap, Move)> }

const rush_start = 440

pub fn rush_callers(rush: Rush) -> List<Caller> {
  var callers = List<Caller>(), rang_at = rush_start
  for (gap, call) in rush.calls {
    rang_at += gap
    callers.push(Caller { rang_at, call })
  }

  callers
}

pub fn rush_plan(rush: Rush) -> Plan {
  var plan = Plan().with_policy(rush.policy), minute = rush_start
  for (gap, move) in rush.moves {
    minute += gap
    plan.decide(minute, move.order())
  }

  plan
}
