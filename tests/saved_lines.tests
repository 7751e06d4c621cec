// Explorations that start with saved replay lines.
import optiontrace {
  Counts, Example, Exploration, Inconsistent, LineError, Option, Outcome, Replay, ReplayError,
  Space, Tracker, explore, explore_from_lines, replay, replay_line,
}
import random
import ./model {
  Problem, Run, Subject, count, has_values, pairs_in, random_lines, random_solvable_problem,
  random_subject, switches,
}
import ./samples {
  NoDatabase, a_and_b, fails_with_both, loses_data, never_called, resets, resets_through_port,
  store_options, web_options,
}

const all_on = "cache=on, batch=on, fsync=on"

fn summary(counts: Counts) -> Text {
  "{counts.passing} passing, {counts.failing} failing, {counts.unexplored} unexplored"
}

test "the lines are run in order, and filled in as in a replay" {
  var exploration = Exploration.from_lines(store_options(), ["batch=on, cache=on", ""])
  expect exploration.run_next(loses_data) == :failed("stale read")
  expect summary(exploration.counts) == "0 passing, 1 failing, 7 unexplored"
  expect exploration.run_next(loses_data) == :passed
  expect summary(exploration.counts) == "4 passing, 1 failing, 3 unexplored"
  expect "{exploration.decisions()}" == """
    cache=off: passed
    cache=on:
      batch=off: unexplored
      batch=on:
        fsync=off: failed (stale read)
        fsync=on: unexplored
    """

  while exploration.run_next(loses_data) is not none {}
  stale_read = exploration.report().kinds[0]
  expect stale_read.name == "stale read"
    and stale_read.example.line == "cache=on, batch=on, fsync=off"
}

test "a line that an earlier run stands for is skipped" {
  lines: List<Text> = ["batch=on", "fsync=on", all_on, all_on, "", "cache=on"]
  var exploration = Exploration.from_lines(store_options(), lines)
  expect exploration.run_next(loses_data) == :passed
  expect exploration.run_next(loses_data) == :failed("data lost")
  expect exploration.run_next(loses_data) == :failed("stale read")
  expect exploration.runs == 3
  expect summary(exploration.counts) == "4 passing, 3 failing, 1 unexplored"
}

test "an exploration can be complete before its last line" {
  var exploration = Exploration.from_lines(store_options(), [all_on, "cache=on"])
  expect exploration.run_next(_ => :passed) == :passed and exploration.is_complete()
  expect exploration.run_next(_ => panic("nothing is left to run")) is none
}

test "a copy goes on by itself, and has the lines that are left" {
  var original = Exploration.from_lines(a_and_b(), ["a=on, b=on", "b=on"])
  _ = original.run_next(fails_with_both)
  var other = copy original
  while other.run_next(fails_with_both) is not none {}
  expect other.runs == 3 and summary(other.counts) == "3 passing, 1 failing, 0 unexplored"
  expect original.runs == 1 and summary(original.counts) == "0 passing, 1 failing, 3 unexplored"

  while original.run_next(fails_with_both) is not none {}
  expect original.report() == other.report() and original.decisions() == other.decisions()
}

test "a line whose run breaks off is tried next" {
  var exploration = Exploration.from_lines(store_options(), [all_on])
  expect exploration.run_next((edit tracker) => {
    if tracker.is_on("cache") { fail NoDatabase {} }
    :passed
  }) fails NoDatabase {}

  expect exploration.runs == 0
  expect summary(exploration.counts) == "0 passing, 0 failing, 8 unexplored"
  expect exploration.run_next(loses_data) == :failed("data lost")
}

test "a line whose run doesn't repeat its reads is refused, and tried next" {
  var exploration = Exploration.from_lines(store_options(), ["", all_on])
  _ = exploration.run_next(loses_data)
  expect exploration.run_next(_ => :passed) fails Inconsistent { skipped: "cache" }
  expect exploration.runs == 1
  expect exploration.run_next(loses_data) == :failed("data lost")
}

test "the first bad line is refused for a replay's reason" {
  (line, reason) = each(
    ("tls", ReplayError.malformed_line("tls")),
    ("http3=on", ReplayError.unknown_option("http3")),
    ("tls=yes", ReplayError.unknown_value("tls", "yes")),
    ("tls=on, tls=on", ReplayError.given_twice("tls")),
    ("http2=on, tls=off", ReplayError.no_valid_configuration),
  )

  _ = Exploration.from_lines(web_options(), ["http2=on", line, "verbose"]) catch LineError(e) {
    expect e == LineError { number: 2, line, reason }
    return
  }

  panic("the line should have been refused")
}

expect "{LineError { number: 2, line: "a=on", reason: :unknown_option("a") }}"
  == `can't use line 2, "a=on": there's no option named a`

test "a line's run shows in the report, and counts toward the limit" {
  expect "{explore_from_lines(store_options(), [all_on], max_runs: 1, test: loses_data)}" == """
    1 run for 8 configurations: 0 passing, 1 failing, 7 unexplored
    Fails in 1 configuration: data lost
      cache=on and batch=on and fsync=on (1 configuration)
      Replay: cache=on, batch=on, fsync=on
    """

  report = explore_from_lines(store_options(), [all_on], test: loses_data)
  expect summary(report.counts) == "4 passing, 4 failing, 0 unexplored"
  expect report.kinds.map(kind => "{kind.name} ({kind.count})")
    == ["stale read (3)", "data lost (1)"]
}

test "lines beyond the limit aren't tried" {
  limit: Size = each(0, 1, 2)
  report = explore_from_lines(store_options(), ["cache=on", all_on], limit, loses_data)
  expect report.runs == limit
  expect report.kinds.map(kind => kind.name).join(", ")
    == ["", "stale read", "stale read, data lost"][limit]
}

test "a skipped line uses up none of the limit" {
  report = explore_from_lines(store_options(), ["", "batch=on", all_on], 2, loses_data)
  expect report.runs == 2 and report.kinds.map(kind => kind.name) == ["data lost"]
}

test "a line's kind wins a tie, but the overall sample is still the first configuration's" {
  space = Space([Option { name: "n", values: List.filled_by(12, at => "{at}") }])
  report = explore_from_lines(space, ["n=11"], test: (edit tracker) => {
    n = tracker.get("n")
    Outcome.failed(if n == "0" { "" } else { "m{n}" })
  })

  start = """
    12 runs for 12 configurations: 0 passing, 12 failing, 0 unexplored
    Fails:
      always (12 configurations)
    Fails in 1 configuration: m11
      n=11 (1 configuration)
      Replay: n=11
    Fails in 1 configuration:
      n=0 (1 configuration)
      Replay: n=0
    """

  middle = List.filled_by(8, at => {
    n = at + 1
    "Fails in 1 configuration: m{n}\n  n={n} (1 configuration)\n  Replay: n={n}"
  })

  expect "{report}" == "{start}\n{middle.join("\n")}\nAnd 2 more kinds (2 configurations)"
}

fn booms(edit tracker: Tracker) -> Outcome {
  is_on = List.filled_by(30, at => tracker.is_on("s{at}"))
  if is_on[10] and is_on[20] and is_on[27] { :failed("boom") } else { :passed }
}

test "a line finds a failure that a hundred runs miss" {
  space = Space(switches(30))
  line = "s10=on, s20=on, s27=on"
  expect explore(space, max_runs: 100, test: booms).kinds.is_empty()
  expect explore_from_lines(space, [line], max_runs: 1, test: booms).counts.failing == count(1)

  report = explore_from_lines(space, [line], max_runs: 100, test: booms)
  expect report.runs == 100 and report.kinds.map(kind => kind.name) == ["boom"]
  expect report.kinds[0].example.configuration
    == List.filled_by(30, at => ("s{at}", copy if at is 10 | 20 | 27 { "on" } else { "off" }))
}

// It still has the old failure, and has a new one that's a single change from the defaults.
fn booms_or_leaks(edit tracker: Tracker) -> Outcome {
  outcome = booms(edit tracker)
  if tracker.is_on("s29") and not tracker.is_on("s10") { :failed("leak") } else { outcome }
}

fn kinds_in_32_runs(lines: [Str]) -> List<Text> {
  explore_from_lines(Space(switches(30)), lines, 32, booms_or_leaks).kinds.map(kind => kind.name)
}

test "a line pushes back the single changes from the defaults, unless the empty line is first" {
  line = "s10=on, s20=on, s27=on"
  expect kinds_in_32_runs([]) == ["leak"]
  expect kinds_in_32_runs([line]) == ["boom"]
  expect kinds_in_32_runs(["", line]) == ["boom", "leak"]
}

test "an example has its line's values, even those that weren't read" {
  uses_port = each(false, true)
  report = explore_from_lines(web_options(), ["http2=on, verbose=on"], 1, (edit tracker) => {
    if uses_port { resets_through_port(edit tracker) } else { resets(edit tracker) }
  })

  expect summary(report.counts) == "0 passing, 2 failing, 4 unexplored"
  expect report.kinds[0].example == Example {
    message: "reset",
    configuration: [("tls", "on"), ("http2", "on"), ("verbose", "on")],
    line: "http2=on",
  }
}

test "an example has no values from a skipped line, or from another run's" {
  lines: List<Text> = ["s1=on", "s2=on"]
  report = explore_from_lines(
    Space(switches(3)),
    lines,
    test: (edit tracker) => :failed(tracker.get("s0")),
  )
  expect report.kinds.map(kind => kind.example.configuration.map(pair => pair.1).join(" "))
    == ["off on off", "on off off"]
}

test "a bad line beyond the limit is refused before the test is called" {
  limit: Size = each(0, 1)
  expect explore_from_lines(
    web_options(),
    ["http2=on", "http3=on", "tls"],
    limit,
    never_called,
  ) fails LineError { number: 2, line: "http3=on", reason: :unknown_option("http3") }

  forbidden = "http2=on, tls=off"
  expect explore_from_lines(
    web_options(),
    ["http2=on", forbidden, "tls"],
    limit,
    never_called,
  ) fails LineError { number: 2, reason: :no_valid_configuration, .. }
}

test "a report's lines bring its kinds into the next exploration, under any naming" {
  lines = explore(store_options(), test: loses_data).kinds.map(kind => kind.example.line)
  report = explore_from_lines(store_options(), lines, 2, loses_data, message => message.cut(' ').0)
  expect report.kinds.map(kind => kind.name) == ["stale", "data"]
}

// This wouldn't compile if a program without lines had a new failure to handle.
fn without_lines(space: Space) -> Int fails Inconsistent {
  Exploration(space).runs + explore(space, test: _ => :passed).runs
}

expect without_lines(store_options()) == 1

// A run that an exploration should make, and the whole configuration that it should have.
data Planned { run: Run, configuration: List<(Text, Text)> }

// The runs of an exploration, worked out from replays alone.
fn plan(problem: Problem, subject: Subject, lines: [Text], limit: Size) -> List<Planned> {
  space = Space(problem.options, problem.constraints)
  var planned = List<Planned>()
  for line in lines {
    next = planned_from(replay_line(space, line, _ => :passed), subject)
    if planned.all(earlier => earlier.run != next.run) { planned.push(next) }
  }

  while planned.size < limit
      and next_change(planned.map(each => each.run), problem) is some(pairs) {
    planned.push(planned_from(replay(space, pairs, _ => :passed), subject))
  }

  planned.first_items(limit)
}

fn planned_from(replayed: Replay, subject: Subject) -> Planned {
  configuration = replayed.configuration
  Planned { run: subject.run_under(Map.of_pairs(configuration)), configuration }
}

// The oldest read that has a value left to try, with that value and the reads before it.
fn next_change(runs: [Run], problem: Problem) -> List<(Text, Text)>? {
  if runs.is_empty() { return [] }
  valid = problem.valid_configurations()
  for run in runs {
    reads = pairs_in(run.reads)
    for at, (name, _) in reads {
      option = problem.options.first_where(each => each.name == name) else panic("it was read")
      for value in option.values {
        changed = reads[..at] + [(name, value)]
        if runs.any(each => has_values(each.reads, changed)) { continue }
        if valid.any(each => has_values(each, changed)) { return changed }
      }
    }
  }

  none
}

test "the runs and examples are those of replaying the lines, and then their changes" (seed: u64) {
  var rng = random.new(seed)
  for _ in 0..5 {
    problem = random_solvable_problem(edit rng)
    subject = random_subject(edit rng, problem.options)
    space = Space(problem.options, problem.constraints)
    lines = random_lines(edit rng, problem)
    limit = rng.below(12)

    var runs = List<Run>()
    report = explore_from_lines(
      space,
      lines,
      limit,
      (edit tracker) => subject.run_and_note(edit tracker, edit runs),
    )

    planned = plan(problem, subject, lines, limit)
    expect runs == planned.map(each => each.run) and report.runs == runs.size
    for kind in report.kinds {
      earliest = planned.first_where(each => each.run.outcome == :failed(kind.name))
      expect earliest?.configuration == kind.example.configuration
    }
  }
}

test "a line that fails in a replay fails in the report, with just a run for each line" (
  seed: u64,
) {
  var rng = random.new(seed)
  for _ in 0..5 {
    problem = random_solvable_problem(edit rng)
    subject = random_subject(edit rng, problem.options)
    space = Space(problem.options, problem.constraints)
    lines = random_lines(edit rng, problem)
    report = explore_from_lines(
      space,
      lines,
      lines.size,
      (edit tracker) => subject.run_through(edit tracker).outcome,
    )

    for line in lines {
      replayed =
        replay_line(space, line, (edit tracker) => subject.run_through(edit tracker).outcome)
      if replayed.outcome is :failed(message) {
        expect report.kinds.any(kind => kind.name == message)
      }
    }
  }
}

test "no lines give the same report as an ordinary exploration" (seed: u64) {
  var rng = random.new(seed)
  problem = random_solvable_problem(edit rng)
  subject = random_subject(edit rng, problem.options)
  space = Space(problem.options, problem.constraints)
  limit = rng.below(20)
  expect explore_from_lines(
    space,
    [],
    limit,
    (edit tracker) => subject.run_through(edit tracker).outcome,
  ) == explore(space, limit, (edit tracker) => subject.run_through(edit tracker).outcome)
}
