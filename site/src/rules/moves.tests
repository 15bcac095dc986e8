// Generated plans, for the tests of several modules.
import ./plan { Plan }
import ./policy { Setting }
import ./shift { Order }

pub type Seat = Int where 0 <= it < 6
pub type Minute = Int where 0 <= it <= 520

// A generated Order would seldom name a real seat.
pub type Move = change(Setting) | wake(Seat) | offer_talk(Seat) | ask_for_help(Seat)

fn Move.order(self) -> Order {
  match self {
    :change(setting) => :change(setting)
    :wake(seat) => :wake(seat)
    :offer_talk(seat) => :offer_talk(seat)
    :ask_for_help(seat) => :ask_for_help(seat)
  }
}

pub fn plan_of(moves: [(Minute, Move)]) -> Plan {
  var plan = Plan()
  for (minute, move) in moves { plan.decide(minute, move.order()) }
  plan
}
