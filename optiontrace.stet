// Reruns a test only under the option combinations that it actually reads, and condenses the
// outcomes into short conditions for passing and failing.

pub module

import big
import ./conditions
import ./decisions
import ./exploration
import ./options
import ./report
import ./rules
import ./space
import ./tracker
import ./tree

// What you declare.
pub type Option = options.Option
pub type Rule = rules.Rule
pub type Space = space.Space

// What a test is given, and what it returns.
pub type Tracker = tracker.Tracker
pub type Outcome = tree.Outcome

// The runs so far.
pub type Exploration = exploration.Exploration
pub type Counts = exploration.Counts

// What they found.
pub type Report = report.Report
pub type Condition = conditions.Condition
pub type Term = conditions.Term
pub type Decision = decisions.Decision
pub type Arm = decisions.Arm

// A number of configurations. It has no limit, since 64 switches would overflow an Int.
pub type Count = big.Nat

// What can go wrong.
pub type OptionError = options.OptionError
pub type Contradiction = space.Contradiction
pub type Inconsistent = exploration.Inconsistent

// Runs a test under every combination of values that it can read, or until it has been run
// `max_runs` times. To stop for another reason, or to go on later, use an Exploration.
//
// The test reports what it finds by returning an Outcome. If it fails instead, as a read of a
// misspelled option does, then so does this call.
pub fn explore<E>(
  take configurations: Space,
  max_runs: Size? = none,
  test: fn(edit Tracker) -> Outcome fails E,
) -> Report fails E | Inconsistent {
  var search = Exploration(configurations)
  while not search.is_complete() and search.runs != max_runs { _ = search.run_next(test) }
  search.report()
}
