import optiontrace { Condition, Option, Outcome, Report, Rule, Space, Term, Tracker, explore }
import random
import ./model { Configuration, Problem, count, random_solvable_problem, random_subject, switches }

// A valid configuration, with its outcome if some run read only values that it has.
data Case { configuration: Configuration, known: Outcome? }

data Trial { problem: Problem, runs: List<model.Run>, cases: List<Case>, report: Report }

// Explores a random problem, and sometimes stops early.
fn random_trial(edit rng: random.Rng) -> Trial {
  problem = random_solvable_problem(edit rng)
  subject = random_subject(edit rng, problem.options)
  max_runs: Size? = if rng.below(3) == 0 { rng.below(8) } else { none }

  var runs = List<model.Run>()
  report = explore(Space(problem.options, problem.constraints), max_runs, (edit tracker) => {
    runs.push(subject.run(name => tracker.get(name)))
    runs[runs.size - 1].outcome
  })

  expect report.runs == runs.size
  cases = problem.valid_configurations().map(configuration => {
    run = subject.run_under(configuration)
    Case { configuration, known: if runs.has(run) { run.outcome } else { none } }
  })

  Trial { problem, runs, cases, report }
}

fn terms_of(condition: Condition) -> List<Term> { condition.terms.map(term => term.value) }

fn Case.meets(self, terms: [Term]) -> Bool {
  terms.all(term => term.values.any(value => @configuration.get(term.option) == value))
}

fn Case.is_known_to(self, pass: Bool) -> Bool {
  @known is some(outcome) and (outcome == :passed) == pass
}

fn Trial.conditions(self, pass: Bool) -> [Condition] {
  if pass { @report.passes_when } else { @report.fails_when }
}

test "the conditions cover just what's known to pass or to fail, and are counted" (seed: u64) {
  var rng = random.new(seed)
  for _ in 0..5 {
    trial = random_trial(edit rng)
    for pass in [false, true] {
      conditions = trial.conditions(pass)
      for case in trial.cases {
        expect conditions.any(condition => case.meets(terms_of(condition)))
          == case.is_known_to(pass)
      }

      for at, condition in conditions {
        covered = trial.cases.filter(case => case.meets(terms_of(condition)))
        expect condition.count == count(covered.size)
        expect covered.any(case => case.known == condition.sample)
        expect at == 0 or conditions[at - 1].count.compare(condition.count) >= 0
      }
    }
  }
}

test "no condition or term can be dropped, and no useful value added" (seed: u64) {
  var rng = random.new(seed)
  for _ in 0..5 {
    trial = random_trial(edit rng)
    for pass in [false, true] {
      conditions = trial.conditions(pass).map(terms_of)
      for terms in conditions {
        expect trial.cases.any(
          case => case.meets(terms) and conditions.count(each => case.meets(each)) == 1
        )
        for term in terms {
          others = terms.filter(each => each != term)
          outside = trial.cases.filter(case => case.meets(others) and not case.meets([term]))
          expect not outside.is_empty()
          for _, gained in outside.group_by(case => case.configuration.get(term.option) else "") {
            expect gained.any(case => not case.is_known_to(pass))
          }
        }
      }
    }
  }
}

test "options that never mattered can all change without changing an outcome" (seed: u64) {
  var rng = random.new(seed)
  for _ in 0..5 {
    Trial { problem, runs, cases, report } = random_trial(edit rng)
    names = problem.options.map(option => option.name)
    expect report.never_read == names.filter(name => runs.all(run => not run.reads.has(name)))
    expect report.never_read.all(name => report.never_mattered.has(name))
    expect report.always_passes() == cases.all(case => case.is_known_to(pass: true))
    expect decide_the_outcome(names.filter(name => not report.never_mattered.has(name)), cases)

    // Without constraints no option can stand in for another, so the list has to be complete.
    if problem.constraints.is_empty() {
      expect report.never_mattered
        == names.filter(name => decide_the_outcome(names.filter(other => other != name), cases))
    }
  }
}

// Whether cases that agree on these options always agree on passing, failing or being unexplored.
fn decide_the_outcome(names: [Text], cases: [Case]) -> Bool {
  groups = cases.group_by(case => names.map(name => copy (case.configuration.get(name) else "")))
  groups.all((_, alike) => alike.all(case => {
    [false, true].all(pass => case.is_known_to(pass) == alike[0].is_known_to(pass))
  }))
}

fn lines(conditions: [Condition]) -> List<Text> {
  conditions.map(condition => "{condition} ({condition.count})")
}

test "two separate bugs give two conditions" {
  space = Space(switches(4) + [Option.choice("db", ["sqlite", "pg", "mysql"])], [
    Rule.on("s3").excludes(Rule.equals("db", "sqlite")),
  ])

  report = explore(space, test: (edit tracker) => {
    _ = tracker.get("s2")
    if tracker.get("db") != "pg" and tracker.is_on("s3") { return :failed("first") }
    if tracker.is_on("s1") and tracker.is_on("s0") { return :failed("second") }
    :passed
  })

  expect lines(report.fails_when) == ["s0=on and s1=on (10)", "s3=on and db=mysql (8)"]
  expect report.fails_when.map(condition => condition.sample)
    == [:failed("second"), :failed("first")]
  expect report.counts.failing == count(16)
}

test "a test that reads nothing is run once" {
  report = explore(Space(switches(3)), test: _ => :failed("broken"))
  expect report.runs == 1
    and lines(report.fails_when) == ["always (8)"]
    and report.passes_when.is_empty()
}

test "a limit on runs leaves the rest unexplored" {
  limit: Size = each(0, 1, 2, 3)
  report =
    explore(Space(switches(3)), max_runs: limit, test: (edit tracker) => :failed(tracker.get("s1")))
  expect report.runs == min(limit, 2)
  expect report.counts.unexplored == count([8, 4, 0, 0][limit])
  expect lines(report.fails_when).join(", ")
    == ["", "s1=off (4)", "always (8)", "always (8)"][limit]
}

test "of two options that always change together, one is said to matter" {
  space = Space(switches(2), [
    Rule.on("s0").requires(Rule.on("s1")),
    Rule.on("s1").requires(Rule.on("s0")),
  ])
  report = explore(space, test: (edit tracker) => {
    if tracker.is_on("s0") and tracker.is_on("s1") { :failed("") } else { :passed }
  })

  expect report.runs == 2 and report.never_mattered.size == 1
}

fn needs_a_server(edit tracker: Tracker) -> Outcome {
  _ = tracker.get("s1")
  if tracker.equals("db", "sqlite") { :passed } else { :failed("no server") }
}

test "a report reads as text" {
  space = Space(switches(3) + [Option.choice("db", ["sqlite", "pg", "mysql"])])
  expect "{explore(space, test: needs_a_server)}" == """
    6 runs for 24 configurations: 8 passing, 16 failing, 0 unexplored
    Fails:
      db=pg|mysql (16 configurations), e.g. no server
    Passes:
      db=sqlite (8 configurations)
    Read but never mattered: s1
    Never read: s0, s2
    """

  expect "{explore(space, max_runs: 2, test: needs_a_server)}" == """
    2 runs for 24 configurations: 8 passing, 0 failing, 16 unexplored
    Passes:
      db=sqlite (8 configurations)
    Read but never mattered so far: s1
    Never read so far: s0, s2
    """

  expect "{explore(Space([]), test: _ => :failed(""))}" == """
    1 run for 1 configuration: 0 passing, 1 failing, 0 unexplored
    Fails:
      always (1 configuration)
    """
}

test "runs and configurations are written alike in the thousands" {
  report = explore(Space(switches(10)), test: (edit tracker) => {
    for at in 0..10 { _ = tracker.get("s{at}") }
    :passed
  })

  expect "{report}".starts_with("1024 runs for 1024 configurations: 1024 passing,")
}
