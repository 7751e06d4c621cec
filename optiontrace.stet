// Reruns a test only under the option combinations that it actually reads, and condenses the
// outcomes into short conditions for passing and failing.

pub module

import ./options
import ./rules

pub type Option = options.Option
pub type OptionError = options.OptionError
pub type Rule = rules.Rule
