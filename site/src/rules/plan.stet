// The coordinator's decisions. A night is nothing but its calls and a plan, so it can be rewound,
// changed and run again.
import ./policy { Policy }
import ./shift { Order }
import ./wake_rule { WakeRule, never_wake }

pub data Decision { minute: Size, order: Order }

pub fn Decision.is_replaced_by(self, minute: Int, order: Order) -> Bool {
  @minute == minute and match order {
    :change(setting) => @order is :change(old_setting) and old_setting.is_same_part(setting)
    :set_wake_rule(_) => @order is :set_wake_rule(_)
    else => false
  }
}

// The decisions are in order of time, and those of one minute in the order that they were made.
pub type Plan { pub readonly decisions: List<Decision> = [] }
  claim every later in 0..@decisions.size {
    every earlier in 0..later { @decisions[earlier].minute <= @decisions[later].minute }
  }

pub fn Plan.new() -> Plan { Plan {} }

pub fn Plan.of(decisions: [Decision]) -> Plan {
  Plan { decisions: decisions.sorted_by(decision => decision.minute) }
}

// Of several changes to one setting in one minute, only the last is kept, and not even that if it
// puts the setting back as it was.
pub fn Plan.decide(edit self, minute: Size, order: Order) {
  // Choosing what's already in force is no decision, and disturbs none.
  claim if order is :change(setting) and (old self).policy_at(minute).settings().has(setting) {
    self == old self
  }

  claim if order == :set_wake_rule((old self).wake_rule_at(minute)) { self == old self }

  if @has_in_force(minute, order) { return }
  if @replaced_by(minute, order) is some(index) { @remove(index) }
  if @has_in_force(minute, order) { return }

  @decisions.push(Decision { minute, order })
  @decisions.sort_by(decision => decision.minute)
}

fn Plan.has_in_force(self, minute: Size, order: Order) -> Bool {
  match order {
    :change(setting) => @policy_at(minute).settings().has(setting)
    :set_wake_rule(rule) => @wake_rule_at(minute) == rule
    else => false
  }
}

// A change that a talk was then booked under has to stay, or that talk's length would change too.
fn Plan.replaced_by(self, minute: Size, order: Order) -> Size? {
  index = try @decisions.find_last_where(other => other.is_replaced_by(minute, order))
  is_relied_on =
    @decisions[index..].any(other => other.minute == minute and other.order is :offer_talk(_))
  if is_relied_on and order is :change(:talk_length(_)) { none } else { index }
}

pub fn Plan.remove(edit self, index: Size) { _ = @decisions.remove(index) }

// The usual policy, with each of these decisions' changes made in turn.
pub spec fn policy_after(decisions: [Decision]) -> Policy {
  last = decisions.last() else return Policy {}
  before = policy_after(decisions[..decisions.size - 1])
  if last.order is :change(setting) { before.with_setting(setting) } else { before }
}

// Whether the decisions up to and including that minute are just the first `count`.
pub spec fn Plan.has_reached(self, count: Int, minute: Int) -> Bool {
  0 <= count <= @decisions.size
    and every index, decision in @decisions { (index < count) == (decision.minute <= minute) }
}

pub fn Plan.policy_at(self, minute: Int) -> Policy {
  claim every count in 0..=@decisions.size {
    if @has_reached(count, minute) { result == policy_after(@decisions[..count]) }
  }

  var policy = Policy {}
  for decision in @decisions {
    if decision.minute <= minute and decision.order is :change(setting) { policy.apply(setting) }
  }

  policy
}

// The last rule that these decisions chose.
pub spec fn wake_rule_after(decisions: [Decision]) -> Int {
  last = decisions.last() else return 0
  if last.order is :set_wake_rule(rule) {
    rule
  } else {
    wake_rule_after(decisions[..decisions.size - 1])
  }
}

pub fn Plan.wake_rule_at(self, minute: Int) -> WakeRule {
  claim every count in 0..=@decisions.size {
    if @has_reached(count, minute) { result == wake_rule_after(@decisions[..count]) }
  }

  var rule = never_wake
  for decision in @decisions {
    if decision.minute <= minute and decision.order is :set_wake_rule(chosen) { rule = chosen }
  }

  rule
}

// The same plan, but with one policy from the start of the night to its end.
pub fn Plan.with_policy(self, policy: Policy) -> Plan {
  var plan = Plan {}
  for setting in policy.settings() { plan.decide(0, :change(setting)) }
  Plan.of(plan.decisions + @without_policy().decisions)
}

// It leaves the usual policy in force all night.
pub fn Plan.without_policy(self) -> Plan {
  Plan.of(@decisions.filter(decision => decision.order is not :change(_)))
}

// Even in the first minute, a talk that has been booked keeps the length that talks had then.
pub fn Plan.changes_policy_midway(self) -> Bool {
  first_talk = @decisions.find_where(it => it.order is :offer_talk(_)) else @decisions.size
  @decisions.any(it => it.minute > 0 and it.order is :change(_))
    or @decisions[first_talk..].any(it => it.order is :change(:talk_length(_)))
}

// Talks and urgent requests were answers to particular calls, so they don't suit other calls.
pub fn Plan.without_talks_or_requests(self) -> Plan {
  Plan.of(
    @decisions.filter(
      decision => decision.order is :change(_) | :set_wake_rule(_) | :wake(_) | :send_home(_)
    )
  )
}
