// Explorations that start with saved replay lines.
import optiontrace {
  Counts, Example, Exploration, Inconsistent, LineError, Option, Outcome, ReplayError, Rule, Space,
  Tracked, Tracker, explore, explore_from_lines, share,
}
import ./model { count, switches }

fn store_options() -> Space {
  Space(["cache", "batch", "fsync"].map(name => Option.switch(name)))
}

fn loses_data(edit tracker: Tracker) -> Outcome {
  if not tracker.is_on("cache") { return :passed }
  :failed(
    if tracker.is_on("batch") and tracker.is_on("fsync") { "data lost" } else { "stale read" }
  )
}

const all_on = "cache=on, batch=on, fsync=on"

fn web_options() -> Space {
  Space(["tls", "http2", "verbose"].map(name => Option.switch(name)), [
    Rule.on("http2").requires(Rule.on("tls")),
  ])
}

fn summary(counts: Counts) -> Text {
  "{counts.passing} passing, {counts.failing} failing, {counts.unexplored} unexplored"
}

test "the lines are run in order, and filled in as in a replay" {
  var exploration = Exploration.from_lines(store_options(), ["batch=on, cache=on", ""])
  expect exploration.run_next(loses_data) == :failed("stale read")
  expect summary(exploration.counts) == "0 passing, 1 failing, 7 unexplored"
  expect exploration.run_next(loses_data) == :passed
  expect summary(exploration.counts) == "4 passing, 1 failing, 3 unexplored"
  expect "{exploration.decisions()}" == """
    cache=off: passed
    cache=on:
      batch=off: unexplored
      batch=on:
        fsync=off: failed (stale read)
        fsync=on: unexplored
    """

  while exploration.run_next(loses_data) is not none {}
  stale_read = exploration.report().kinds[0]
  expect stale_read.name == "stale read"
    and stale_read.example.line == "cache=on, batch=on, fsync=off"
}

// The values that each run gets, for a test that reads all of three switches.
fn runs_from(lines: [Str]) -> List<Text> {
  var exploration = Exploration.from_lines(Space(switches(3)), lines), seen = List<Text>()
  while not exploration.is_complete() {
    _ = exploration.run_next((edit tracker) => {
      seen.push(["s0", "s1", "s2"].map(name => "{Int(tracker.is_on(name))}").join(""))
      :passed
    })
  }

  seen
}

test "after the lines, the oldest read that's left is changed" {
  expect runs_from([]) == ["000", "100", "010", "001", "110", "101", "011", "111"]
  expect runs_from(["s0=on, s1=on, s2=on", "s1=on"])
    == ["111", "010", "100", "110", "000", "011", "101", "001"]
}

test "a line that an earlier run stands for is skipped" {
  lines: List<Text> = ["batch=on", "fsync=on", all_on, all_on, "", "cache=on"]
  var exploration = Exploration.from_lines(store_options(), lines)
  expect exploration.run_next(loses_data) == :passed
  expect exploration.run_next(loses_data) == :failed("data lost")
  expect exploration.run_next(loses_data) == :failed("stale read")
  expect exploration.runs == 3
  expect summary(exploration.counts) == "4 passing, 3 failing, 1 unexplored"
}

test "an exploration can be complete before its last line" {
  var exploration = Exploration.from_lines(store_options(), [all_on, "cache=on"])
  expect exploration.run_next(_ => :passed) == :passed and exploration.is_complete()
  expect exploration.run_next(_ => panic("nothing is left to run")) is none
}

data NoDatabase {}

test "a line whose run breaks off is tried next" {
  var exploration = Exploration.from_lines(store_options(), [all_on])
  expect exploration.run_next((edit tracker) => {
    if tracker.is_on("cache") { fail NoDatabase {} }
    :passed
  }) fails NoDatabase {}

  expect exploration.runs == 0
  expect summary(exploration.counts) == "0 passing, 0 failing, 8 unexplored"
  expect exploration.run_next(loses_data) == :failed("data lost")
}

test "a line whose run doesn't repeat its reads is refused, and tried next" {
  var exploration = Exploration.from_lines(store_options(), ["", all_on])
  _ = exploration.run_next(loses_data)
  expect exploration.run_next(_ => :passed) fails Inconsistent { skipped: "cache" }
  expect exploration.runs == 1
  expect exploration.run_next(loses_data) == :failed("data lost")
}

test "the first bad line is refused for a replay's reason" {
  (line, reason) = each(
    ("tls", ReplayError.malformed_line("tls")),
    ("http3=on", ReplayError.unknown_option("http3")),
    ("tls=yes", ReplayError.unknown_value("tls", "yes")),
    ("tls=on, tls=on", ReplayError.given_twice("tls")),
    ("http2=on, tls=off", ReplayError.no_valid_configuration),
  )

  _ = Exploration.from_lines(web_options(), ["http2=on", line, "verbose"]) catch LineError(e) {
    expect e == LineError { number: 2, line, reason }
    return
  }

  panic("the line should have been refused")
}

expect "{LineError { number: 2, line: "a=on", reason: :unknown_option("a") }}"
  == `can't use line 2, "a=on": there's no option named a`

test "a line's run shows in the report, and counts toward the limit" {
  expect "{explore_from_lines(store_options(), [all_on], max_runs: 1, test: loses_data)}" == """
    1 run for 8 configurations: 0 passing, 1 failing, 7 unexplored
    Fails in 1 configuration: data lost
      cache=on and batch=on and fsync=on (1 configuration)
      Replay: cache=on, batch=on, fsync=on
    """

  report = explore_from_lines(store_options(), [all_on], test: loses_data)
  expect summary(report.counts) == "4 passing, 4 failing, 0 unexplored"
  expect report.kinds.map(kind => "{kind.name} ({kind.count})")
    == ["stale read (3)", "data lost (1)"]
}

test "lines beyond the limit aren't tried" {
  limit: Size = each(0, 1, 2)
  report = explore_from_lines(store_options(), ["cache=on", all_on], limit, loses_data)
  expect report.runs == limit
  expect report.kinds.map(kind => kind.name).join(", ")
    == ["", "stale read", "stale read, data lost"][limit]
}

test "a skipped line uses up none of the limit" {
  report = explore_from_lines(store_options(), ["", "batch=on", all_on], 2, loses_data)
  expect report.runs == 2 and report.kinds.map(kind => kind.name) == ["data lost"]
}

fn booms(edit tracker: Tracker) -> Outcome {
  is_on = List.filled_by(30, at => tracker.is_on("s{at}"))
  if is_on[10] and is_on[20] and is_on[27] { :failed("boom") } else { :passed }
}

test "a line finds a failure that a hundred runs miss" {
  space = Space(switches(30))
  line = "s10=on, s20=on, s27=on"
  expect explore(space, max_runs: 100, test: booms).kinds.is_empty()
  expect explore_from_lines(space, [line], max_runs: 1, test: booms).counts.failing == count(1)

  report = explore_from_lines(space, [line], max_runs: 100, test: booms)
  expect report.runs == 100 and report.kinds.map(kind => kind.name) == ["boom"]
  expect report.kinds[0].example.configuration
    == List.filled_by(30, at => ("s{at}", copy if at is 10 | 20 | 27 { "on" } else { "off" }))
}

test "an example has its line's values, even those that weren't read" {
  uses_port = each(false, true)
  report = explore_from_lines(web_options(), ["http2=on, verbose=on"], 1, (edit tracker) => {
    is_on = if uses_port {
      share(edit tracker, (edit lent) => with Tracked = edit lent { Tracked.is_on("http2") })
    } else {
      tracker.is_on("http2")
    }

    if is_on { Outcome.failed("reset") } else { :passed }
  })

  expect summary(report.counts) == "0 passing, 2 failing, 4 unexplored"
  expect report.kinds[0].example == Example {
    message: "reset",
    configuration: [("tls", "on"), ("http2", "on"), ("verbose", "on")],
    line: "http2=on",
  }
}

test "an example has no values from a skipped line, or from another run's" {
  lines: List<Text> = ["s1=on", "s2=on"]
  report = explore_from_lines(
    Space(switches(3)),
    lines,
    test: (edit tracker) => :failed(tracker.get("s0")),
  )
  expect report.kinds.map(kind => kind.example.configuration.map(pair => pair.1).join(" "))
    == ["off on off", "on off off"]
}

fn never_called(edit _tracker: Tracker) -> Outcome { panic("the lines should have been refused") }

test "a bad line beyond the limit is refused before the test is called" {
  limit: Size = each(0, 1)
  expect explore_from_lines(
    web_options(),
    ["http2=on", "http3=on", "tls"],
    limit,
    never_called,
  ) fails LineError { number: 2, line: "http3=on", reason: :unknown_option("http3") }

  forbidden = "http2=on, tls=off"
  expect explore_from_lines(
    web_options(),
    ["http2=on", forbidden, "tls"],
    limit,
    never_called,
  ) fails LineError { number: 2, reason: :no_valid_configuration, .. }
}

test "a report's lines bring its kinds into the next exploration, under any naming" {
  lines = explore(store_options(), test: loses_data).kinds.map(kind => kind.example.line)
  report = explore_from_lines(store_options(), lines, 2, loses_data, message => message.cut(' ').0)
  expect report.kinds.map(kind => kind.name) == ["stale", "data"]
}

// This wouldn't compile if a program without lines had a new failure to handle.
fn without_lines(space: Space) -> Int fails Inconsistent {
  Exploration(space).runs + explore(space, test: _ => :passed).runs
}

expect without_lines(store_options()) == 1
