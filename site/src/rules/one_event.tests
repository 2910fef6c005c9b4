// Builds the rule that most tests need, which picks each ball that has one event.
import ./clause { Happening }
import ./event { Event }
import ./rule { Padding, Rule }

pub fn rule_for(event: Event, lead_in: Padding = 3, run_on: Padding = 2, name: Str = "") -> Rule {
  Rule { name, clauses: [:happening(Happening { event })], lead_in, run_on }
}
