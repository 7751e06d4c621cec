// Laws that are about more than one function. Nothing here is compiled into a program.
import ./exploration { Exploration, Inconsistent, last_run_is_first, verdict_in }
import ./options { Option, OptionError }
import ./optiontrace {
  LineError, Replay, ReplayError, Report, Tracked, Tracker, explore, explore_from_lines, replay,
  share,
}
import ./rules { Rule }
import ./space { Space }
import ./tracker { Run }
import ./tree { Outcome }

pub proof fn rules_combine_as_named(a: Rule, b: Rule, values: [Size], options: [Option]) {
  spec first = a.is_met_by(values, options)
  spec second = b.is_met_by(values, options)
  claim a.negated().is_met_by(values, options) == not first
  claim a.requires(b).is_met_by(values, options) == (not first or second)
  claim a.excludes(b).is_met_by(values, options) == not (first and second)
}

pub proof fn exactly_one_counts(rules: List<Rule>, values: [Size], options: [Option]) {
  claim Rule.exactly_one(rules).is_met_by(values, options)
    == (rules.count(rule => rule.is_met_by(values, options)) == 1)
}

pub proof fn one_of_takes_any(name: Str, listed: [Str], values: [Size], options: [Option]) {
  claim Rule.one_of(name, listed).is_met_by(values, options)
    == any value in listed { Rule.equals(name, value).is_met_by(values, options) }
}

// A claim on a function that takes a test is only proved for the tests that it's passed. So this
// one does whatever a port says, and nothing is known of the port.
pub port Script {
  next_step() -> Step
}

pub type Step = get(Text) | equals(Text, Text) | is_on(Text) | lend | stop(Outcome)

// Nor is anything known of this naming, except that it gives equal messages equal names.
pub port Naming {
  name_of(message: Str) pure -> Text
}

pub fn explore_any_script(space: Space, max_runs: Size?) -> Report fails OptionError | Inconsistent
    uses Script, Naming, tasks {
  explore(
    space,
    max_runs,
    (edit tracker) => follow_script(edit tracker),
    message => Naming.name_of(message),
  )
}

pub fn explore_any_script_from(space: Space, lines: [Str], max_runs: Size?) -> Report
    fails OptionError | Inconsistent | LineError uses Script, Naming, tasks {
  explore_from_lines(
    space,
    lines,
    max_runs,
    (edit tracker) => follow_script(edit tracker),
    message => Naming.name_of(message),
  )
}

pub fn replay_any_script(space: Space, pairs: [(Text, Text)]) -> Replay
    fails OptionError | ReplayError uses Script, tasks {
  replay(space, pairs, (edit tracker) => follow_script(edit tracker))
}

fn follow_script(edit tracker: Tracker) -> Outcome fails OptionError {
  loop {
    match Script.next_step() {
      :get(name) => _ = tracker.get(name)
      :equals(name, value) => _ = tracker.equals(name, value)
      :is_on(name) => _ = tracker.is_on(name)
      :lend => share(edit tracker, (edit lent) => with Tracked = edit lent { read_through_port() })
      :stop(outcome) => return outcome
    }
  }
}

fn read_through_port() fails OptionError {
  loop {
    match Script.next_step() {
      :get(name) => _ = Tracked.get(name)
      :equals(name, value) => _ = Tracked.equals(name, value)
      :is_on(name) => _ = Tracked.is_on(name)
      :lend | :stop(_) => return
    }
  }
}

// Follows a run from the test's side. It reads any list of options, and this returns the values
// that it saw. Its outcome is then recorded for the valid configurations that have those values,
// which had none before, and nothing else changes.
pub fn run_that_reads(edit exploration: Exploration, names: [Text], outcome: Outcome) -> List<Text>?
    fails OptionError | Inconsistent {
  claim if succeeds and result is some(seen) {
    every values: List<Size> {
      if exploration.space.is_valid(values) {
        if gives_all(exploration.space, values, names, seen) {
          verdict_in((old exploration).history, values) is none
            and verdict_in(exploration.history, values) == outcome.verdict()
        } else {
          verdict_in(exploration.history, values) == verdict_in((old exploration).history, values)
        }
      }
    }
  }

  var seen = List<Text>()
  _ = try exploration.run_next((edit tracker) => {
    spec setup = tracker.setup
    for at, name in names {
      invariant identical(tracker.setup, setup)
      invariant gives_all(setup.space, setup.configuration, names[..at], seen)
      invariant every option: Size {
        tracker.notes.has(option) == is_named(setup.space, option, names[..at])
      }

      seen.push(tracker.get(name))
    }

    outcome
  })

  spec run = exploration.history[exploration.history.size - 1]
  spec space = exploration.space
  prove identical(exploration.history, (old exploration).history + [run]) and run.outcome == outcome
  prove gives_all(space, run.configuration, names, seen)
  prove every option: Size { run.consulted.has(option) == is_named(space, option, names) }
  prove every values: List<Size> {
    if space.is_valid(values) {
      run.stands_for(values) == gives_all(space, values, names, seen)
    }
  } by {
    stands_for_what_was_seen(run, space, names, seen, values)
  }

  proof last_run_is_first(exploration, (old exploration).history, run)
  seen
}

spec fn is_named(space: Space, option: Size, names: [Text]) -> Bool {
  any name in names { space.catalog.position_of(name) == option }
}

spec fn gives_all(space: Space, configuration: [Size], names: [Text], seen: [Text]) -> Bool {
  seen.size == names.size
    and every at, name in names { gives(space, configuration, name, seen[at]) }
}

spec fn gives(space: Space, configuration: [Size], name: Str, value: Str) -> Bool {
  option = space.catalog.position_of(name) else return false
  at = configuration.get(option) else return false
  space.catalog.options[option].values.get(at) == value
}

proof fn stands_for_what_was_seen(
  run: Run,
  space: Space,
  names: [Text],
  seen: [Text],
  values: [Size],
) {
  require space.is_valid(values) and gives_all(space, run.configuration, names, seen)
  require every option: Size { run.consulted.has(option) == is_named(space, option, names) }
  claim run.stands_for(values) == gives_all(space, values, names, seen)

  prove every at, name in names {
    space.catalog.position_of(name) is some(option)
      and run.consulted.has(option)
      and gives(space, values, name, seen[at])
        == (values.get(option) == run.configuration.get(option))
  }
}
