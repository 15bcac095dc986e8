// Writes a scenario as a short code for the page's address, and reads it back. In
// "busy-45-0w4-90r20", the night and its seed are followed by each decision: a minute, a letter for
// the kind of order, and a number.
import ./demand { Demand, Seed }
import ./night { names }
import ./plan { Decision, Plan }
import ./policy { Focus, Rest, Rota, TalkLength, TalkLevel }
import ./scenario { Scenario }
import ./shift { Order }
import ./wake_rule { WakeRule }

const digits = ascii_set("0123456789")

pub fn write(scenario: Scenario) -> Text {
  var code = "{scenario.demand.name}-{scenario.seed}"
  for decision in scenario.plan.decisions {
    code.add("-{decision.minute}{write_order(decision.order)}")
  }

  code
}

fn write_order(order: Order) -> Text {
  match order {
    :change(:rest(minutes)) => "r{minutes}"
    :change(:talk_level(points)) => "s{points}"
    :change(:talk_length(minutes)) => "m{minutes}"
    :change(:rota(rota)) => "a{Int(rota)}"
    :change(:focus(focus)) => "f{Int(focus)}"
    :set_wake_rule(minutes) => "b{minutes}"
    :wake(seat) => "w{seat}"
    :send_home(seat) => "h{seat}"
    :offer_talk(seat) => "t{seat}"
    :ask_for_help(seat) => "u{seat}"
  }
}

// Anyone can type an address, so this gives none unless every part of it is in range.
pub fn read(code: Str) -> Scenario? {
  parts = code.split('-').list()
  demand = try Demand.from_name(try parts.get(0))
  seed = try Seed.of(try (try parts.get(1)).to_int())

  var decisions = List<Decision>()
  for part in parts[2..] { decisions.push(try read_decision(part)) }
  Scenario { demand, seed, plan: Plan.of(decisions) }
}

fn read_decision(part: [u8]) -> Decision? {
  at = part.skip(0, digits)
  letter = try part.get(at)
  Decision {
    minute: try read_number(part[..at]),
    order: try read_order(letter, try read_number(part[at + 1..])),
  }
}

fn read_number(bytes: [u8]) -> Size? { Size.of(try (try bytes.utf8()).parse_digits(10)) }

fn read_order(letter: u8, number: Size) -> Order? {
  is_seat = number < names.size
  match letter {
    'r' => :change(:rest(try Rest.of(number)))
    's' => :change(:talk_level(try TalkLevel.of(number)))
    'm' => :change(:talk_length(try TalkLength.of(number)))
    'a' => :change(:rota(try Rota.all.get(number)))
    'f' => :change(:focus(try Focus.all.get(number)))
    'b' => :set_wake_rule(try WakeRule.of(number))
    'w' if is_seat => :wake(number)
    'h' if is_seat => :send_home(number)
    't' if is_seat => :offer_talk(number)
    'u' if is_seat => :ask_for_help(number)
    else => none
  }
}
