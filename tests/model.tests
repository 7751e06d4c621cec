// A slow, plain model that lists every configuration, and random small problems to compare on.
import optiontrace { Count, Option, Outcome, Rule, Tracker }
import random { Rng }

pub type Configuration = Map<Text, Text>

pub data Problem { options: List<Option>, constraints: List<Rule> }

pub fn count(n: Int) -> Count { Count.from_u64(u64(n)) }

// Switches named s0, s1 and so on.
pub fn switches(size: Size) -> List<Option> { List.filled_by(size, at => Option.switch("s{at}")) }

pub fn Problem.valid_configurations(self) -> List<Configuration> {
  var all: List<Configuration> = [Map()]
  for option in @options {
    all = all.flat_map(start => option.values.map(value => with_value(start, option.name, value)))
  }

  all.filter(configuration => @constraints.all(rule => holds(rule, configuration)))
}

pub fn with_value(take configuration: Configuration, name: Str, value: Str) -> Configuration {
  var changed = configuration
  changed[name] = value
  changed
}

// Whether a configuration has all of these values.
pub fn has_values(configuration: Configuration, pairs: [(Text, Text)]) -> Bool {
  pairs.all(((name, value)) => configuration.get(name) == value)
}

pub fn pairs_in(configuration: Configuration) -> List<(Text, Text)> {
  configuration.map((name, value) => (name, value))
}

fn holds(rule: Rule, configuration: Configuration) -> Bool {
  match rule {
    :equals(name, value) => configuration.get(name) == value
    :all_of(parts) => parts.count(part => holds(part, configuration)) == parts.size
    :any_of(parts) => parts.count(part => holds(part, configuration)) > 0
    :at_most(limit, parts) => parts.count(part => holds(part, configuration)) <= limit
  }
}

// Up to six options with up to four values each. The constraints may contradict each other.
pub fn random_problem(edit rng: Rng) -> Problem {
  var problem = Problem { options: [], constraints: [] }
  for at in 0..rng.between(1, 6) {
    size = [1, 2, 2, 2, 3, 4][rng.below(6)]
    problem.options.push(Option {
      name: "o{at}",
      values: List.filled_by(size, value => "v{value}"),
    })
  }

  for _ in 0..rng.below(4) {
    problem.constraints.push(random_rule(edit rng, problem.options, depth: 3))
  }

  problem
}

fn random_rule(edit rng: Rng, options: [Option], depth: Int) -> Rule {
  if depth == 0 or rng.below(8) < 3 - depth {
    option = options[rng.below(options.size)]
    return :equals(option.name, option.values[rng.below(option.values.size)])
  }

  var parts = List<Rule>()
  for _ in 0..rng.below(5) { parts.push(random_rule(edit rng, options, rng.below(depth))) }
  match rng.below(5) {
    0 => :all_of(parts)
    1 | 2 => :any_of(parts)
    else => :at_most(rng.below(3), parts)
  }
}

// A problem that has a valid configuration.
pub fn random_solvable_problem(edit rng: Rng) -> Problem {
  loop {
    problem = random_problem(edit rng)
    if not problem.valid_configurations().is_empty() { return problem }
  }
}

// Up to six replay lines. Each has some values of a valid configuration, in any order.
pub fn random_lines(edit rng: Rng, problem: Problem) -> List<Text> {
  valid = problem.valid_configurations()
  var lines = List<Text>()
  for _ in 0..rng.below(7) {
    var parts = valid[rng.below(valid.size)].map((name, value) => "{name}={value}")
    rng.shuffle(edit parts)
    lines.push(parts.first_items(rng.below(parts.size + 1)).join(", "))
  }

  lines
}

// A made-up test. It reads some options, which may depend on the values that it has seen and may
// repeat, and then fails if any of its triggers holds.
pub data Subject { seed: u64, options: List<Option>, triggers: List<Rule> }

pub data Run { reads: Configuration, outcome: Outcome }

pub fn random_subject(edit rng: Rng, options: [Option]) -> Subject {
  var subject = Subject { seed: rng.next(), options, triggers: [] }
  for _ in 0..rng.between(1, 3) {
    var parts = List<Rule>()
    for _ in 0..rng.between(1, 3) { parts.push(random_rule(edit rng, options, rng.below(2))) }
    subject.triggers.push(:all_of(parts))
  }

  subject
}

pub fn Subject.run<E>(self, get: fn(Str) -> Text fails E) -> Run fails E {
  var rng = random.new(@seed), reads: Configuration = Map()
  while rng.below(3) > 0 {
    name = @options[rng.below(@options.size)].name
    value = get(name)
    expect reads.get_or_insert(name, value) == value
    rng = random.new(rng.next() +% u64(value[1]))
  }

  for at, trigger in @triggers {
    for name in names_in(trigger) {
      value = get(name)
      expect reads.get_or_insert(name, value) == value
      if trigger is :all_of([:equals(first, wanted), ..]) and reads.get(first) != wanted { break }
    }

    if holds(trigger, reads) { return Run { reads, outcome: :failed("trigger {at}") } }
  }

  Run { reads, outcome: :passed }
}

// Runs it as a test that reads its options through a tracker.
pub fn Subject.run_through(self, edit tracker: Tracker) -> Run { @run(name => tracker.get(name)) }

// The same, but it adds the run to a list, and returns just its outcome.
pub fn Subject.run_and_note(self, edit tracker: Tracker, edit runs: List<Run>) -> Outcome {
  runs.push(@run_through(edit tracker))
  runs[runs.size - 1].outcome
}

// What the test does when it's simply given a whole configuration.
pub fn Subject.run_under(self, configuration: Configuration) -> Run {
  @run(name => configuration.get(name) else panic("every option has a value"))
}

fn names_in(rule: Rule) -> List<Text> {
  match rule {
    :equals(name, _) => [name]
    :all_of(parts) | :any_of(parts) | :at_most(_, parts) => parts.flat_map(names_in)
  }
}
