import ./demand { Demand }
import ./moves { Move, plan_of }
import ./night { Night }
import ./policy { Policy }

test "decisions are kept in order of time, whatever order they're made in" {
  var plan = Plan()
  plan.decide(90, :wake(4))
  plan.decide(30, :offer_talk(1))
  plan.decide(30, :ask_for_help(0))
  expect plan.decisions.map(decision => decision.order)
    == [:offer_talk(1), :ask_for_help(0), :wake(4)]
}

test "dragging a slider leaves one decision, or none if it's dragged back" {
  var plan = Plan()
  plan.decide(10, :change(:rest(20)))
  for minutes in [21, 22, 23] { plan.decide(60, :change(:rest(minutes))) }
  expect plan.decisions.map(decision => decision.order) == [:change(:rest(20)), :change(:rest(23))]
  plan.decide(60, :change(:rest(20)))
  expect plan.decisions.size == 1
}

test "a change holds from its minute on, and leaves the other settings alone" {
  var plan = Plan()
  plan.decide(60, :change(:rest(20)))
  plan.decide(60, :change(:talk_length(20)))
  expect plan.policy_at(59) == Policy {}
  expect plan.policy_at(60) == Policy { rest: 20, talk_length: 20 }
}

test "a policy for the whole night replaces every change, and keeps the rest" (policy: Policy) {
  var plan = Plan()
  plan.decide(60, :change(:rest(20)))
  plan.decide(90, :wake(4))
  steady = plan.with_policy(policy)
  expect steady.policy_at(0) == policy and steady.policy_at(480) == policy
  expect steady.decisions.last() == Decision { minute: 90, order: :wake(4) }
}

test "dragging the rule's slider leaves one decision, or none if it's dragged back" {
  var plan = plan_of([(10, :set_wake_rule(5)), (60, :set_wake_rule(6)), (60, :set_wake_rule(0))])
  expect plan.decisions.map(decision => decision.order) == [:set_wake_rule(5), :set_wake_rule(0)]
  expect [9, 10, 59, 60].map(minute => plan.wake_rule_at(minute)) == [0, 5, 5, 0]
  plan.decide(60, :set_wake_rule(5))
  expect plan.decisions.size == 1
}

test "the rule is no part of the policy, and is kept as a wake is" (policy: Policy) {
  plan = plan_of([(10, :set_wake_rule(5)), (20, :wake(5)), (60, :set_wake_rule(0))])
  expect not plan.changes_policy_midway()
  expect plan.without_talks_or_requests() == plan
  expect plan.with_policy(policy).decisions.filter(it => it.minute > 0) == plan.decisions
}

test "sending a backup home is kept as a wake is" (policy: Policy) {
  plan = plan_of([(10, :wake(4)), (20, :send_home(4))])
  expect plan.without_talks_or_requests() == plan
  expect plan.with_policy(policy).decisions.filter(it => it.minute > 0) == plan.decisions
}

// With only two minutes, decisions often share one.
test "the changes that a new decision drops make no difference to the night" (
  moves: [(Bool, Move)],
) {
  set_time_limit(120s)
  callers = Demand.busy.callers(45)[..6]
  var plan = Plan()
  for (is_later, move) in moves {
    decision = Decision { minute: if is_later { 20 } else { 12 }, order: move.order() }
    with_all_kept = Plan.of(plan.decisions + [decision])
    plan.decide(decision.minute, decision.order)
    expect Night(callers, plan).frames == Night(callers, with_all_kept).frames
  }
}

// The page calls such a policy "In use", and doesn't offer to use it all night.
test "a policy that's said not to change gives the same night as holding it from the start" (
  moves: [(Bool, Move)],
) {
  set_time_limit(120s)
  callers = Demand.busy.callers(45)[..6]
  for count in 0..=moves.size {
    plan = plan_of(moves[..count].map(((is_later, move)) => (if is_later { 20 } else { 0 }, move)))
    steady = plan.with_policy(plan.policy_at(0))
    expect not steady.changes_policy_midway()
    if not plan.changes_policy_midway() {
      expect Night(callers, plan).frames == Night(callers, steady).frames
    }
  }
}
