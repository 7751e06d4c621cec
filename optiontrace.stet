// Reruns a test only under the option combinations that it actually reads, and condenses the
// outcomes into short conditions for passing and failing.

pub module

import big
import ./exploration
import ./options
import ./rules
import ./space
import ./tracker
import ./tree

// What you declare.
pub type Option = options.Option
pub type Rule = rules.Rule
pub type Space = space.Space

// What a test is given, and what it returns.
pub type Tracker = tracker.Tracker
pub type Outcome = tree.Outcome

// The runs so far.
pub type Exploration = exploration.Exploration
pub type Counts = exploration.Counts

// A number of configurations. It has no limit, since 64 switches would overflow an Int.
pub type Count = big.Nat

// What can go wrong.
pub type OptionError = options.OptionError
pub type Contradiction = space.Contradiction
pub type Inconsistent = exploration.Inconsistent
