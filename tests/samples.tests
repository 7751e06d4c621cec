// Small spaces, and tests of them, that several files use.
import optiontrace { Option, Outcome, Rule, Space, Tracked, Tracker, share }

pub fn a_and_b(constraints: [Rule] = []) -> Space {
  Space([Option.switch("a"), Option.switch("b")], constraints)
}

pub fn fails_with_both(edit tracker: Tracker) -> Outcome {
  if tracker.is_on("a") and tracker.is_on("b") { :failed("x") } else { :passed }
}

pub fn store_options() -> Space {
  Space(["cache", "batch", "fsync"].map(name => Option.switch(name)))
}

pub fn loses_data(edit tracker: Tracker) -> Outcome {
  if not tracker.is_on("cache") { return :passed }
  :failed(
    if tracker.is_on("batch") and tracker.is_on("fsync") { "data lost" } else { "stale read" }
  )
}

pub fn web_options() -> Space {
  Space(["tls", "http2", "verbose"].map(name => Option.switch(name)), [
    Rule.on("http2").requires(Rule.on("tls")),
  ])
}

pub fn resets(edit tracker: Tracker) -> Outcome {
  if tracker.is_on("http2") { :failed("reset") } else { :passed }
}

pub fn resets_through_port(edit tracker: Tracker) -> Outcome {
  share(edit tracker, (edit lent) => with Tracked = edit lent {
    if Tracked.is_on("http2") { Outcome.failed("reset") } else { :passed }
  })
}

pub fn never_called(edit _tracker: Tracker) -> Outcome {
  panic("its input should have been refused")
}

// An error of a test's own, which breaks off its run.
pub data NoDatabase {}
