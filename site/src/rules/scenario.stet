// All that it takes to run a night again.
import ./calls { Caller }
import ./demand { Demand, Seed }
import ./plan { Decision, Plan }

pub data Scenario {
  demand: Demand = :busy,
  seed: Seed = Demand.busy.usual_seed,
  plan: Plan = Plan(),
}

pub fn Scenario.callers(self) -> List<Caller> { @demand.callers(@seed) }

pub fn Scenario.with_decision(self, decision: Decision) -> Scenario {
  var plan = copy @plan
  plan.decide(decision.minute, decision.order)
  Scenario { ..self, plan }
}

// The policy, the wakes, the sendings home and the rule carry over, so that they can be tried on
// other calls.
pub fn Scenario.with_calls(self, demand: Demand, seed: Seed) -> Scenario {
  Scenario { demand, seed, plan: @plan.for_other_calls() }
}
