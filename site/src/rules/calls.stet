// A simulated call has a length and a difficulty, and nothing else. Nobody's story is made up.

// `load` is the strain that each minute of such a call leaves, in tenths of a point.
pub table Difficulty | load: Int | is_hard: Bool {
  gentle             | 0         | false
  heavy              | 4         | false
  hard               | 12        | true
  severe             | 16        | true
}

pub type CallLength = Int where 1 <= it <= 120

pub data Call { length: CallLength, difficulty: Difficulty }

// Times are in minutes since the lines opened.
pub data Caller { rang_at: Int, call: Call }

pub spec fn are_in_order(callers: [Caller]) -> Bool {
  every later, caller in callers {
    caller.rang_at >= 0 and every earlier in 0..later { callers[earlier].rang_at <= caller.rang_at }
  }
}

pub spec fn have_same_calls(rung: [Caller], callers: [Caller]) -> Bool {
  rung.size <= callers.size and every number, caller in rung { caller.call == callers[number].call }
}
