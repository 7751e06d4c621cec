// Which runs an exploration makes, in what order, and how it counts them.
import optiontrace {
  Exploration, Inconsistent, OptionError, Outcome, Report, Rule, Space, Tracker, explore,
  explore_from_lines,
}
import random
import ./model { Run, count, random_solvable_problem, random_subject, switches }
import ./samples { NoDatabase, a_and_b, fails_with_both }

test "each run is one that a valid configuration gives, and is counted for all that do" (
  seed: u64,
) {
  var rng = random.new(seed)
  for _ in 0..5 {
    problem = random_solvable_problem(edit rng)
    subject = random_subject(edit rng, problem.options)
    var unexplored = problem.valid_configurations().map(each => subject.run_under(each))
    var exploration = Exploration(Space(problem.options, problem.constraints))
    var passing = 0, failing = 0, runs = 0
    total = unexplored.size

    while not unexplored.is_empty() {
      expect not exploration.is_complete()
      var seen = List<Run>()
      outcome =
        exploration.run_next((edit tracker) => subject.run_and_note(edit tracker, edit seen))

      expect seen.size == 1 and outcome == seen[0].outcome

      // There are none if the run was forbidden, or was a repeat.
      alike = unexplored.count(run => run == seen[0])
      expect alike > 0
      unexplored.retain(run => run != seen[0])
      if outcome == :passed { passing += alike } else { failing += alike }
      runs += 1

      counts = exploration.counts
      expect counts.passing == count(passing) and counts.failing == count(failing)
      expect counts.unexplored == count(unexplored.size) and counts.total == count(total)
      expect exploration.runs == runs
    }

    expect exploration.is_complete()
    expect exploration.run_next(_ => panic("nothing is left to run")) is none
  }
}

fn first_of_three(edit tracker: Tracker) -> Outcome {
  if tracker.is_on("s3") and tracker.is_on("s7") and tracker.is_on("s19") { return :failed("all") }
  :passed
}

test "four runs settle a million configurations" {
  var exploration = Exploration(Space(switches(20)))
  while exploration.run_next(first_of_three) is not none {}
  expect exploration.runs == 4
  expect exploration.counts.failing == count(1 << 17)
    and exploration.counts.passing == count(7 << 17)
}

test "a value that only a chain of unread options rules out is skipped" {
  var exploration = Exploration(Space(switches(20), [
    Rule.on("s7").requires(Rule.on("s0")),
    Rule.on("s0").requires(Rule.on("s1")),
    Rule.on("s1").excludes(Rule.on("s19")),
  ]))

  while exploration.run_next(first_of_three) is not none {}
  expect exploration.runs == 3 and exploration.counts.failing.is_zero()
}

// The values that each run gets, for a test that reads all of three switches.
fn runs_of(take exploration: Exploration) -> List<Text> {
  var search = exploration, seen = List<Text>()
  while not search.is_complete() {
    _ = search.run_next((edit tracker) => {
      seen.push(["s0", "s1", "s2"].map(name => "{Int(tracker.is_on(name))}").join(""))
      :passed
    })
  }

  seen
}

test "single changes are tried before pairs" {
  space = Space(switches(3))
  exploration = each(Exploration(space), Exploration.from_lines(space, []))
  expect runs_of(exploration) == ["000", "100", "010", "001", "110", "101", "011", "111"]
}

test "after any lines, the oldest read that's left is changed" {
  expect runs_of(Exploration.from_lines(Space(switches(3)), ["s0=on, s1=on, s2=on", "s1=on"]))
    == ["111", "010", "100", "110", "000", "011", "101", "001"]
}

test "a run that breaks off records nothing, and can be tried again" {
  var exploration = Exploration(Space(switches(20)))
  _ = exploration.run_next(first_of_three)
  expect exploration.run_next((edit tracker) => {
    if tracker.is_on("s3") { fail NoDatabase {} }
    :passed
  }) fails NoDatabase {}

  expect exploration.run_next((edit tracker) => :failed(tracker.get("s20"))) fails :unknown_option(
    "s20"
  )
  expect exploration.runs == 1 and exploration.counts.unexplored == count(1 << 19)
  while exploration.run_next(first_of_three) is not none {}
  expect exploration.runs == 4 and exploration.counts.failing == count(1 << 17)
}

test "a test that doesn't repeat its reads is refused" {
  var exploration = Exploration(Space(switches(20)))
  _ = exploration.run_next(first_of_three)
  expect exploration.run_next(_ => :passed) fails Inconsistent { skipped: "s3" }
  expect exploration.run_next((edit tracker) => :failed(tracker.get("s4"))) fails Inconsistent {
    skipped: "s3",
  }

  expect exploration.runs == 1
}

expect "{Inconsistent { skipped: "a" }}"
  == "the test isn't repeatable: it skipped a, which it read before under the same values"

test "a test can run an exploration of its own, and each keeps its own values and reads" {
  var outer = Exploration(Space(switches(2), [Rule.on("s0").excludes(Rule.on("s1"))]))
  while not outer.is_complete() {
    _ = outer.run_next((edit first) => {
      was_on = first.is_on("s0")
      var inner = Exploration(Space(switches(2), [Rule.on("s0"), Rule.on("s1")]))
      _ = inner.run_next((edit second) => {
        expect second.is_on("s0") and first.is_on("s0") == was_on
        expect not (was_on and first.is_on("s1"))
        Outcome.passed
      })

      expect "{inner.decisions()}" == "s0=on: passed"
      Outcome.passed
    })
  }

  expect "{outer.decisions()}" == "s0=off: passed\ns0=on:\n  s1=off: passed"
}

// Explores the switches a and b, starting from this line if there is one.
fn explore_a_and_b<E>(
  line: Str?,
  max_runs: Size?,
  test: fn(edit Tracker) -> Outcome fails E,
) -> Report {
  if line is some(first) {
    explore_from_lines(a_and_b(), [first], max_runs, test)
  } else {
    explore(a_and_b(), max_runs, test)
  }
}

test "a whole exploration is refused if a rerun skips a read, with or without a line" {
  line: Str? = each(none, "b=on")
  var calls = 0
  expect explore_a_and_b(line, none, (edit tracker) => {
    calls += 1
    if calls == 1 { _ = tracker.get("a") }
    Outcome.passed
  }) fails Inconsistent { skipped: "a" }

  expect calls == 2
}

test "a whole exploration passes on the test's own error, with or without a line" {
  line: Str? = each(none, "b=on")
  expect explore_a_and_b(line, none, (edit tracker) => {
    _ = tracker.get("c")
    Outcome.passed
  }) fails OptionError(error) and "{error}" == "there's no option named c"
}

test "a limit of 0 shows nothing to pass, with or without a line" {
  line: Str? = each(none, "a=on")
  report = explore_a_and_b(line, 0, fails_with_both)
  expect not report.always_passes()
  expect "{report}" == """
    0 runs for 4 configurations: 0 passing, 0 failing, 4 unexplored
    Never read so far: a, b
    """
}
