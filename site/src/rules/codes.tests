// Nights by their codes, as in the page's address, for the tests of several modules.
import ./link
import ./scenario { Scenario }

pub fn scenario_for(code: Str) -> Scenario {
  link.read(code) else panic("that isn't a night's code")
}
