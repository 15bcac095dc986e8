// Makes up a night's calls. The same kind of night and the same seed always give the same calls,
// whatever the coordinator does, so that two policies can be compared fairly.
import random { Rng }
import ./calls { Call, Caller, Difficulty, are_in_order }

// The lines are open from 22:00 until 06:00.
pub const open_minutes = 480

pub type Seed = Int where 1 <= it <= 999_999

// `usual_seed` gives the calls that a visitor sees first.
pub table Demand | title: Str        | usual_seed: Seed {
  quiet          | "A quiet Tuesday" | 146
  busy           | "A busy Friday"   | 45
  bad_news       | "After bad news"  | 80
}

// How many calls to expect in each hour, from 22:00 on.
table calls_per_hour(demand: Demand) -> [Int; 8] {
  :quiet    => [4, 5, 5, 4, 3, 3, 2, 2]
  :busy     => [5, 6, 6, 6, 5, 4, 3, 3]
  :bad_news => [5, 8, 9, 8, 5, 4, 3, 2]
}

// Of every 100 calls, how many are at least heavy, at least hard, and severe.
table shares(demand: Demand) -> (Int, Int, Int) {
  :quiet    => (62, 32, 8)
  :busy     => (64, 34, 10)
  :bad_news => (70, 38, 12)
}

table lengths(difficulty: Difficulty) -> (Int, Int) {
  :gentle => (6, 18)
  :heavy  => (12, 28)
  :hard   => (18, 38)
  :severe => (26, 48)
}

fn make_call(edit rng: Rng, demand: Demand) -> Call {
  (heavy, hard, severe) = shares(demand)
  roll = rng.below(100)
  difficulty: Difficulty = if roll < severe {
    :severe
  } else if roll < hard {
    :hard
  } else if roll < heavy {
    :heavy
  } else {
    :gentle
  }

  (shortest, longest) = lengths(difficulty)
  Call { length: rng.between(shortest, longest), difficulty }
}

// The callers, in the order that they ring. Two are already ringing when the lines open.
pub fn Demand.callers(self, seed: Seed) -> List<Caller> {
  claim are_in_order(result) and every caller in result { caller.rang_at < open_minutes }

  var rng = random.stream(seed, Int(self)), callers = List<Caller>()
  for _ in 0..2 {
    callers.push(Caller { rang_at: 0, call: make_call(edit rng, self) })
  }

  for minute in 1..open_minutes {
    if rng.below(60) < calls_per_hour(self)[minute / 60] {
      callers.push(Caller { rang_at: minute, call: make_call(edit rng, self) })
    }
  }

  callers
}
