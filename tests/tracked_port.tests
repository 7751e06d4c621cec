// Reads through the Tracked port, from the provider that `share` lends.
import optiontrace { Decision, Exploration, Outcome, Report, Rule, Space, Tracked, explore, share }
import random
import runtime
import sim
import tasks
import ./model { count, random_solvable_problem, random_subject, switches }

fn crash_with_both() -> Outcome {
  if Tracked.is_on("s1") and Tracked.equals("s2", "on") { panic("boom") }
  :passed
}

test "a panic can be reported as a failure, with the reads that led to it" {
  sim.allow_panics(1)
  report = explore(
    Space(switches(4)),
    test: (edit tracker) => share(edit tracker, (edit lent) => with Tracked = edit lent {
      tasks.isolated(() => crash_with_both()) catch tasks.StopReport(_) { :failed("panicked") }
    }),
  )

  expect report.runs == 3
    and report.fails_when.map(condition => "{condition}") == ["s1=on and s2=on"]
}

test "tasks that read at the same time all see one value" {
  simulate(only: [], () => {
    report = explore(
      Space(switches(4)),
      test: (edit tracker) => share(edit tracker, (edit lent) => with Tracked = edit lent {
        seen = tasks.map([1, 2, 3], _ => {
          first = Tracked.get("s0")
          _ = tasks.yield_now()
          first + Tracked.get("s1")
        })

        expect seen.all(values => values == seen[0])
        if seen[0] == "onoff" { Outcome.failed("") } else { :passed }
      }),
    )

    expect report.runs == 4 and report.counts.failing == count(4)
  })
}

test "reads count even if the shared part fails" {
  report = explore(Space(switches(4)), test: (edit tracker) => {
    _ = tracker.get("s3")
    share(edit tracker, (edit lent) => with Tracked = edit lent {
      if Tracked.is_on("s0") { _ = Tracked.get("typo") }
      Outcome.passed
    }) catch e {
      :failed("{e}")
    }
  })

  expect report.runs == 4 and report.fails_when.map(condition => "{condition}") == ["s0=on"]
}

test "tasks may read their options in another order on each run" (seed: u64) {
  var rng = random.new(seed)
  report = explore(Space(switches(6)), test: (edit tracker) => {
    var pairs = [("s0", "s1"), ("s2", "s3"), ("s4", "s5")]
    rng.shuffle(edit pairs)
    share(edit tracker, (edit lent) => with Tracked = edit lent {
      both_on = tasks.map(pairs, ((first, second)) => {
        is_on = Tracked.is_on(first)
        _ = tasks.yield_now()
        is_on and Tracked.is_on(second)
      })

      if both_on.has(true) { Outcome.failed("") } else { :passed }
    })
  })

  expect report.runs == 27 and report.counts.passing == count(27)
  expect report.fails_when.map(condition => "{condition}").sorted()
    == ["s0=on and s1=on", "s2=on and s3=on", "s4=on and s5=on"]
}

// Swaps what was lent to two runs, where only the inner one may have both switches on.
fn swap_providers() {
  apart = Space(switches(2), [Rule.on("s0").excludes(Rule.on("s1"))])
  together = Space(switches(2), [Rule.on("s0"), Rule.on("s1")])
  _ = explore(apart, test: (edit outer) => share(edit outer, (edit first) => {
    _ = explore(together, test: (edit inner) => share(edit inner, (edit second) => {
      swap(edit first, edit second)
      Outcome.passed
    }))

    Outcome.passed
  }))
}

test "a provider that was swapped with another run's is refused" {
  sim.allow_panics(1)
  expect tasks.isolated(() => swap_providers()) fails tasks.StopReport { .. }
  expect (try runtime.last_stop()).message.contains("swapped for another")
}

// Fails when s0 is on, and swaps away the provider that it read that from.
fn swap_with_twin() -> Report {
  space = Space(switches(1))
  explore(space, test: (edit outer) => share(edit outer, (edit first) => {
    is_on = with Tracked = edit first { Tracked.is_on("s0") }
    _ = explore(space, max_runs: 1, test: (edit inner) => share(edit inner, (edit second) => {
      swap(edit first, edit second)
      Outcome.passed
    }))

    if is_on { Outcome.failed("") } else { :passed }
  }))
}

test "it's refused even if that run has the same space and configuration" {
  sim.allow_panics(1)
  expect tasks.isolated(() => swap_with_twin().always_passes()) fails tasks.StopReport { .. }
  expect (try runtime.last_stop()).message.contains("swapped for another")
}

type Switch = Int where 0 <= it < 4

// What a test can do with the providers of two nested runs.
type Move = read_first(Switch) | read_second(Switch) | trade

// The options that were recorded for an exploration's only run, in order.
fn recorded_reads(decision: Decision) -> List<Text> {
  :read_option(name, arms) = decision else return []
  [name] + arms.flat_map(arm => recorded_reads(arm.then))
}

// Returns the reads that were recorded for the outer run, and then those for the inner one.
fn make_moves(moves: [Move], inner_rules: [Rule]) -> List<List<Text>> {
  var outer = Exploration(Space(switches(4))), inner = Exploration(Space(switches(4), inner_rules))
  _ = outer.run_next((edit around) => share(edit around, (edit first) => {
    _ = inner.run_next((edit within) => share(edit within, (edit second) => {
      for move in moves {
        match move {
          :read_first(at) => _ = with Tracked = edit first { Tracked.get("s{at}") }
          :read_second(at) => _ = with Tracked = edit second { Tracked.get("s{at}") }
          :trade => swap(edit first, edit second)
        }
      }

      Outcome.passed
    }))

    Outcome.passed
  }))

  [recorded_reads(outer.decisions()), recorded_reads(inner.decisions())]
}

test "a run is recorded with just the reads of the provider that it lent, or not at all" (
  moves: List<Move>,
  is_same_space: Bool,
) {
  var reads: List<List<Text>> = [[], []], first_is_of = 0
  for move in moves {
    match move {
      :read_first(at) => reads[first_is_of].push_unique("s{at}")
      :read_second(at) => reads[1 - first_is_of].push_unique("s{at}")
      :trade => first_is_of = 1 - first_is_of
    }
  }

  rules: List<Rule> = if is_same_space { [] } else { [Rule.on("s0")] }
  if first_is_of == 0 {
    expect make_moves(moves, rules) == reads
  } else {
    sim.allow_panics(1)
    expect tasks.isolated(() => make_moves(moves, rules)) fails tasks.StopReport { .. }
    expect (try runtime.last_stop()).message.contains("swapped for another")
  }
}

// No proof follows a read through the port all the way into the report.
test "it makes no difference which reads go through the port" (seed: u64) {
  var rng = random.new(seed)
  for _ in 0..5 {
    problem = random_solvable_problem(edit rng)
    subject = random_subject(edit rng, problem.options)
    space = Space(problem.options, problem.constraints)
    direct = explore(space, test: (edit tracker) => subject.run_through(edit tracker).outcome)
    mixed = explore(
      space,
      test: (edit tracker) => subject.run(name => {
        if rng.below(3) == 0 { return tracker.get(name) }
        share(edit tracker, (edit lent) => with Tracked = edit lent { Tracked.get(name) })
      }).outcome,
    )

    expect mixed == direct
  }
}

// A later read may depend on an earlier one, so the notes have to keep their order.
test "nor does it if the first few reads are direct, and one provider takes the rest" (seed: u64) {
  var rng = random.new(seed)
  for _ in 0..5 {
    problem = random_solvable_problem(edit rng)
    subject = random_subject(edit rng, problem.options)
    direct_reads = rng.below(3)
    var direct = Exploration(Space(problem.options, problem.constraints)), mixed = copy direct
    while not direct.is_complete() {
      var names = List<Text>()
      _ = direct.run_next((edit tracker) => {
        run = subject.run_through(edit tracker)
        names = run.reads.keys()
        run.outcome
      })

      _ = mixed.run_next((edit tracker) => {
        for name in names.first_items(direct_reads) { _ = tracker.get(name) }
        share(edit tracker, (edit lent) => with Tracked = edit lent {
          tasks.isolated(() => subject.run(name => Tracked.get(name)).outcome)
        })
      })
    }

    expect mixed.decisions() == direct.decisions() and mixed.counts == direct.counts
  }
}
