// A report's conditions, kinds and lists of options, compared with the model and in examples.
import optiontrace {
  Condition, Exploration, Option, Outcome, Report, Rule, Space, Term, Tracker, explore,
  explore_from_lines, replay_line,
}
import random
import ./model {
  Configuration, Problem, count, has_values, pairs_in, random_lines, random_solvable_problem,
  random_subject, switches,
}
import ./samples { a_and_b, fails_with_both }

// A valid configuration, with its outcome if some run read only values that it has.
data Case { configuration: Configuration, known: Outcome? }

// A subject's messages are "trigger 0", "trigger 1" and "trigger 2".
type Naming = whole | odd_or_even | all_alike

fn Naming.apply(self, message: Str) -> Text {
  match self {
    :whole => message
    :odd_or_even => if message.ends_with("1") { "odd" } else { "even" }
    :all_alike => "any"
  }
}

fn Naming.kind_of(self, outcome: Outcome?) -> Text? {
  if outcome is some(:failed(message)) { @apply(message) } else { none }
}

data Trial {
  problem: Problem,
  subject: model.Subject,
  runs: List<model.Run>,
  cases: List<Case>,
  naming: Naming,
  report: Report,
}

// Explores a random problem, and sometimes stops early.
fn random_trial(edit rng: random.Rng, has_lines: Bool) -> Trial {
  problem = random_solvable_problem(edit rng)
  subject = random_subject(edit rng, problem.options)
  max_runs: Size? = if rng.below(3) == 0 { rng.below(8) } else { none }
  naming = Naming.all[rng.below(3)]

  var runs = List<model.Run>()
  space = Space(problem.options, problem.constraints)
  report = if has_lines {
    explore_from_lines(
      space,
      random_lines(edit rng, problem),
      max_runs,
      (edit tracker) => subject.run_and_note(edit tracker, edit runs),
      name_of: message => naming.apply(message),
    )
  } else {
    explore(
      space,
      max_runs,
      (edit tracker) => subject.run_and_note(edit tracker, edit runs),
      name_of: message => naming.apply(message),
    )
  }

  expect report.runs == runs.size
  cases = problem.valid_configurations().map(configuration => {
    run = subject.run_under(configuration)
    Case { configuration, known: if runs.has(run) { run.outcome } else { none } }
  })

  Trial { problem, subject, runs, cases, naming, report }
}

fn terms_of(condition: Condition) -> List<Term> { condition.terms.map(term => term.value) }

fn Case.meets(self, terms: [Term]) -> Bool {
  terms.all(term => term.values.any(value => @configuration.get(term.option) == value))
}

fn Case.is_known_to(self, pass: Bool) -> Bool {
  @known is some(outcome) and (outcome == :passed) == pass
}

// Some of a report's conditions, and the cases that they should cover.
data Group { conditions: List<Condition>, members: List<Case> }

// There's one for failing, one for passing and one for each kind.
fn Trial.groups(self) -> List<Group> {
  var groups: List<Group> = [
    Group {
      conditions: @report.fails_when,
      members: @cases.filter(case => case.is_known_to(pass: false)),
    },
    Group {
      conditions: @report.passes_when,
      members: @cases.filter(case => case.is_known_to(pass: true)),
    },
  ]

  for kind in @report.kinds {
    groups.push(Group { conditions: kind.conditions, members: @failing_as(kind.name) })
  }

  groups
}

fn Trial.failing_as(self, name: Str) -> List<Case> {
  @cases.filter(case => @naming.kind_of(case.known) == name)
}

test "conditions cover just what's known to pass, fail or be of a kind, and are counted" (
  seed: u64,
) {
  has_lines = each(false, true)
  var rng = random.new(seed)
  for _ in 0..5 {
    trial = random_trial(edit rng, has_lines)
    for group in trial.groups() {
      conditions = group.conditions
      for case in trial.cases {
        expect conditions.any(condition => case.meets(terms_of(condition)))
          == group.members.has(case)
      }

      for at, condition in conditions {
        covered = trial.cases.filter(case => case.meets(terms_of(condition)))
        expect condition.count == count(covered.size)
        expect covered.any(case => case.known == condition.sample)
        expect at == 0 or conditions[at - 1].count.compare(condition.count) >= 0
      }
    }
  }
}

test "no condition or term can be dropped, and no useful value added" (seed: u64) {
  has_lines = each(false, true)
  var rng = random.new(seed)
  for _ in 0..5 {
    trial = random_trial(edit rng, has_lines)
    for group in trial.groups() {
      conditions = group.conditions.map(terms_of)
      for terms in conditions {
        expect trial.cases.any(
          case => case.meets(terms) and conditions.count(each => case.meets(each)) == 1
        )
        for term in terms {
          others = terms.filter(each => each != term)
          outside = trial.cases.filter(case => case.meets(others) and not case.meets([term]))
          expect not outside.is_empty()
          for _, gained in outside.group_by(case => case.configuration.get(term.option) else "") {
            expect gained.any(case => not group.members.has(case))
          }
        }
      }
    }
  }
}

test "each name has one kind, with its count, and the largest or earliest is first" (seed: u64) {
  has_lines = each(false, true)
  var rng = random.new(seed)
  for _ in 0..5 {
    trial = random_trial(edit rng, has_lines)
    names = Set.of(trial.runs.filter_map(run => trial.naming.kind_of(run.outcome))).keys()
    expect trial.report.kinds.map(kind => (kind.name, kind.count))
      == names
        .sorted_by(name => -trial.failing_as(name).size)
        .map(name => (name, count(trial.failing_as(name).size)))

    var sum = count(0)
    for kind in trial.report.kinds { sum = sum.add(kind.count) }
    expect sum == trial.report.counts.failing
  }
}

test "a kind's example is its earliest run, and its line replays that run" (seed: u64) {
  has_lines = each(false, true)
  var rng = random.new(seed)
  for _ in 0..5 {
    Trial { problem, subject, runs, cases, naming, report } = random_trial(edit rng, has_lines)
    space = Space(problem.options, problem.constraints)
    for kind in report.kinds {
      example = kind.example
      run = runs.first_where(each => naming.kind_of(each.outcome) == kind.name)
        else panic("no such run")
      expect run.outcome == :failed(example.message)
      expect cases.any(case => pairs_in(case.configuration) == example.configuration)
      expect has_values(Map.of_pairs(example.configuration), pairs_in(run.reads))

      consulted = example.configuration.filter(((name, _)) => run.reads.has(name))
      expect example.line == consulted.map(((name, value)) => "{name}={value}").join(", ")

      replayed = replay_line(
        space,
        example.line,
        (edit tracker) => subject.run_through(edit tracker).outcome,
      )

      expect replayed.outcome == run.outcome and replayed.reads == run.reads.keys()

      // A saved line may also set options that weren't read. saved_lines.tests covers that.
      expect has_lines or replayed.configuration == example.configuration
    }
  }
}

test "options that never mattered can all change without changing an outcome or its kind" (
  seed: u64,
) {
  has_lines = each(false, true)
  var rng = random.new(seed)
  for _ in 0..5 {
    Trial { problem, runs, cases, naming, report, .. } = random_trial(edit rng, has_lines)
    names = problem.options.map(option => option.name)
    expect report.never_read == names.filter(name => runs.all(run => not run.reads.has(name)))
    expect report.never_read.all(name => report.never_mattered.has(name))
    expect report.always_passes() == cases.all(case => case.is_known_to(pass: true))
    expect decide_the_outcome(
      names.filter(name => not report.never_mattered.has(name)),
      cases,
      naming,
    )

    // Without constraints no option can stand in for another, so the list has to be complete.
    if problem.constraints.is_empty() {
      expect report.never_mattered == names.filter(
        name => decide_the_outcome(names.filter(other => other != name), cases, naming)
      )
    }
  }
}

// Whether cases that agree on these options always agree on passing, failing or being unexplored,
// and on their kind.
fn decide_the_outcome(names: [Text], cases: [Case], naming: Naming) -> Bool {
  groups = cases.group_by(case => names.map(name => copy (case.configuration.get(name) else "")))
  groups.all((_, alike) => alike.all(case => {
    [false, true].all(pass => case.is_known_to(pass) == alike[0].is_known_to(pass))
      and naming.kind_of(case.known) == naming.kind_of(alike[0].known)
  }))
}

fn lines(conditions: [Condition]) -> List<Text> {
  conditions.map(condition => "{condition} ({condition.count})")
}

test "two separate bugs give two conditions" {
  space = Space(switches(4) + [Option.choice("db", ["sqlite", "pg", "mysql"])], [
    Rule.on("s3").excludes(Rule.equals("db", "sqlite")),
  ])

  report = explore(space, test: (edit tracker) => {
    _ = tracker.get("s2")
    if tracker.get("db") != "pg" and tracker.is_on("s3") { return :failed("first") }
    if tracker.is_on("s1") and tracker.is_on("s0") { return :failed("second") }
    :passed
  })

  expect lines(report.fails_when) == ["s0=on and s1=on (10)", "s3=on and db=mysql (8)"]
  expect report.fails_when.map(condition => condition.sample)
    == [:failed("second"), :failed("first")]
  expect report.counts.failing == count(16)
}

test "a test that reads nothing is run once" {
  report = explore(Space(switches(3)), test: _ => :failed("broken"))
  expect report.runs == 1
    and lines(report.fails_when) == ["always (8)"]
    and report.passes_when.is_empty()
}

test "a limit on runs leaves the rest unexplored" {
  limit: Size = each(0, 1, 2, 3)
  report =
    explore(Space(switches(3)), max_runs: limit, test: (edit tracker) => :failed(tracker.get("s1")))
  expect report.runs == min(limit, 2)
  expect report.counts.unexplored == count([8, 4, 0, 0][limit])
  expect lines(report.fails_when).join(", ")
    == ["", "s1=off (4)", "always (8)", "always (8)"][limit]
}

test "of two options that always change together, one is said to matter" {
  space = Space(switches(2), [
    Rule.on("s0").requires(Rule.on("s1")),
    Rule.on("s1").requires(Rule.on("s0")),
  ])
  report = explore(space, test: (edit tracker) => {
    if tracker.is_on("s0") and tracker.is_on("s1") { :failed("") } else { :passed }
  })

  expect report.runs == 2 and report.never_mattered.size == 1
}

fn needs_a_server(edit tracker: Tracker) -> Outcome {
  _ = tracker.get("s1")
  if tracker.equals("db", "sqlite") { :passed } else { :failed("no server") }
}

test "a report reads as text" {
  space = Space(switches(3) + [Option.choice("db", ["sqlite", "pg", "mysql"])])
  expect "{explore(space, test: needs_a_server)}" == """
    6 runs for 24 configurations: 8 passing, 16 failing, 0 unexplored
    Fails in 16 configurations: no server
      db=pg|mysql (16 configurations)
      Replay: s1=off, db=pg
    Passes:
      db=sqlite (8 configurations)
    Read but never mattered: s1
    Never read: s0, s2
    """

  expect "{explore(space, max_runs: 2, test: needs_a_server)}" == """
    2 runs for 24 configurations: 8 passing, 0 failing, 16 unexplored
    Passes:
      db=sqlite (8 configurations)
    Read but never mattered so far: s1
    Never read so far: s0, s2
    """

  expect "{explore(Space([]), test: _ => :failed(""))}" == """
    1 run for 1 configuration: 0 passing, 1 failing, 0 unexplored
    Fails in 1 configuration:
      always (1 configuration)
      Replay:
    """
}

test "runs and configurations are written alike in the thousands" {
  report = explore(Space(switches(10)), test: (edit tracker) => {
    for at in 0..10 { _ = tracker.get("s{at}") }
    :passed
  })

  expect "{report}".starts_with("1024 runs for 1024 configurations: 1024 passing,")
}

test "an option that the constraints keep off is read, but never matters" {
  (a, b) = (Rule.on("a"), Rule.on("b"))
  var exploration = Exploration(a_and_b([a.requires(b), a.excludes(b)]))
  while exploration.run_next(fails_with_both) is not none {}
  expect exploration.report().always_passes()
  expect "{exploration.decisions()}" == "a=off: passed"
  expect "{exploration.report()}" == """
    1 run for 2 configurations: 2 passing, 0 failing, 0 unexplored
    Passes:
      always (2 configurations)
    Read but never mattered: a
    Never read: b
    """
}

// Other lists and lines would be right too. These follow from the order that the diagram is in.
test "constraints on an option that's never read shape the runs and the conditions" {
  zones: List<Text> = ["x", "y", "z"]
  clashes = ["east", "west"].flat_map(side => {
    zones.map(zone => Rule.all_of([Rule.equals("hub", zone), Rule.equals(side, zone)]))
  })

  space = Space(
    [Option.switch("strict")] + ["hub", "east", "west"].map(name => Option { name, values: zones }),
    [Rule.on("strict").requires(Rule.any_of(clashes).negated())],
  )

  report = explore(space, test: (edit tracker) => {
    is_shared = tracker.is_on("strict") and tracker.get("east") == tracker.get("west")
    if is_shared { Outcome.failed("same zone") } else { :passed }
  })

  expect "{report}".starts_with(
    "10 runs for 39 configurations: 33 passing, 6 failing, 0 unexplored"
  )
  expect lines(report.fails_when) == [
    "strict=on and east=y and west=y (2)",
    "strict=on and east=x and west=x (2)",
    "strict=on and east=z and west=z (2)",
  ]

  expect report.kinds.map(kind => kind.example.line) == ["strict=on, east=y, west=y"]
  expect report.never_read == ["hub"]
}
