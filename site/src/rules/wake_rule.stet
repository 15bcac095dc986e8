// The coordinator's standing rule for waking a backup. It's no part of the rest policy.
import ./listener { Listener }

// How many uncovered minutes in a row it takes to wake a backup. A minute is uncovered if no
// listener is ready once its calls are answered and its decisions made.
pub type WakeRule = Int where 0 <= it <= 30

pub const never_wake: WakeRule = 0

// The rule wakes nobody after 05:30.
pub const last_wake_minute = 450

// The seat of whoever the rule wakes, in a minute that ends a run of that many uncovered ones.
pub fn choose_backup(listeners: [Listener], rule: WakeRule, uncovered: Int, minute: Int) -> Int? {
  if rule == never_wake or uncovered < rule or minute > last_wake_minute { return none }
  if listeners.any(listener => listener.presence is :on_the_way(_)) { return none }
  listeners.find_where(listener => listener.presence == :asleep)
}
