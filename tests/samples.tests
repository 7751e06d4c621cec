// Small spaces, and tests of them, that several files use.
import optiontrace { Option, Outcome, Rule, Space, Tracker }

pub fn a_and_b(constraints: [Rule] = []) -> Space {
  Space([Option.switch("a"), Option.switch("b")], constraints)
}

pub fn fails_with_both(edit tracker: Tracker) -> Outcome {
  if tracker.is_on("a") and tracker.is_on("b") { :failed("x") } else { :passed }
}
