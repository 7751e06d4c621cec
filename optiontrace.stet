// Reruns a test only under the option combinations that it actually reads, and condenses the
// outcomes into short conditions for passing and failing.

pub module

import big
import ./options
import ./rules
import ./space
import ./tracker

// What you declare.
pub type Option = options.Option
pub type Rule = rules.Rule
pub type Space = space.Space

// What a test is given.
pub type Tracker = tracker.Tracker

// A number of configurations. It has no limit, since 64 switches would overflow an Int.
pub type Count = big.Nat

// What can go wrong.
pub type OptionError = options.OptionError
pub type Contradiction = space.Contradiction
