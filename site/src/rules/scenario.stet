// All that it takes to run a night again. A result that's slow to work out is kept with just the
// parts that it depends on, so that changing any other part doesn't start it again:
//
//     the comparison        scenario.without_policy()
//     the hundred nights    scenario.without_seed_talks_or_requests()
//     the best policy       scenario.without_policy().without_seed_talks_or_requests()
import ./calls { Caller }
import ./demand { Demand, Seed }
import ./plan { Decision, Plan }
import ./policy { Policy }

pub data Scenario {
  demand: Demand = :busy,
  seed: Seed = Demand.busy.usual_seed,
  plan: Plan = Plan(),
}

pub fn Scenario.callers(self) -> List<Caller> { @demand.callers(@seed) }

pub fn Scenario.with_decision(self, decision: Decision) -> Scenario {
  var plan = copy @plan
  plan.decide(decision.minute, decision.order)
  Scenario { ..self, plan }
}

pub fn Scenario.with_policy(self, policy: Policy) -> Scenario {
  Scenario { ..self, plan: @plan.with_policy(policy) }
}

pub fn Scenario.without_policy(self) -> Scenario {
  Scenario { ..self, plan: @plan.without_policy() }
}

pub fn Scenario.without_seed_talks_or_requests(self) -> AnyNight { AnyNight(@demand, @plan) }

pub fn Scenario.with_calls(self, demand: Demand, seed: Seed) -> Scenario {
  AnyNight(demand, @plan).with_seed(seed)
}

// A kind of night, and the decisions that can be tried on any of its calls: the policy, the wakes,
// the sendings home and the rule.
pub type AnyNight { pub readonly demand: Demand, pub readonly plan: Plan }
  claim every it in @plan.decisions { it.order is not :offer_talk(_) | :ask_for_help(_) }

fn AnyNight.new(demand: Demand, plan: Plan) -> AnyNight {
  claim result.demand == demand and result.plan == plan.without_talks_or_requests()

  AnyNight { demand, plan: plan.without_talks_or_requests() }
}

pub fn AnyNight.with_seed(self, seed: Seed) -> Scenario {
  Scenario { demand: @demand, seed, plan: @plan }
}

pub fn AnyNight.with_policy(self, policy: Policy) -> AnyNight {
  AnyNight(@demand, @plan.with_policy(policy))
}
