// Draws tests that pick one of many parts, and then read that part's own switches. They need few
// runs, but there are so many parts that work which doubled with each would never end.
import optiontrace { Condition, Option, Outcome, Report, Rule, Space, Tracker, explore }
import random { Rng }

const part_count = 32

// How a test finds out which part to use.
type Selector = one_choice | two_choices | address_bits | one_switch_each

fn numbered(prefix: Str, size: Size) -> List<Text> { List.filled_by(size, at => "{prefix}{at}") }

fn Selector.options(self) -> List<Option> {
  match self {
    :one_choice => [Option { name: "part", values: numbered("", part_count) }]
    :two_choices => [
      Option { name: "rack", values: numbered("", 4) },
      Option { name: "slot", values: numbered("", part_count / 4) },
    ]
    :address_bits => numbered("bit", 5).map(name => Option.switch(name))
    :one_switch_each => numbered("use", part_count).map(name => Option.switch(name))
  }
}

fn Selector.constraints(self) -> List<Rule> {
  if self is not :one_switch_each { return [] }
  [Rule.exactly_one(@options().map(option => Rule.on(option.name)))]
}

fn Selector.pick(self, edit tracker: Tracker) -> Int {
  match self {
    :one_choice => read_number(edit tracker, "part")
    :two_choices => read_number(edit tracker, "rack") + 4 * read_number(edit tracker, "slot")
    :address_bits => read_bits(edit tracker, "bit", 5)
    :one_switch_each =>
      numbered("use", part_count).find_where(name => tracker.is_on(name)) else panic("one is on")
  }
}

fn read_number(edit tracker: Tracker, name: Str) -> Int {
  tracker.get(name).to_int() else panic("its values are numbers")
}

fn read_bits(edit tracker: Tracker, prefix: Str, size: Size) -> Int {
  var bits = 0
  for name in numbered(prefix, size) { bits = 2 * bits + Int(tracker.is_on(name)) }
  bits
}

// Whether a part fails, for each setting of the two shared switches and then of its own.
type Faults = List<List<Bool>>

data Picker { selector: Selector, own_count: Size, parts: List<Faults> }

fn random_faults(edit rng: Rng, own_count: Size) -> Faults {
  List.filled_by(4, _ => List.filled_by(1 << own_count, _ => rng.below(2) == 0))
}

// Most parts are alike. A few have faults of their own, or always end the same way.
fn random_picker(edit rng: Rng) -> Picker {
  own_count = rng.between(1, 2)
  var parts = List.filled(part_count, random_faults(edit rng, own_count))
  for _ in 0..rng.below(4) {
    parts[rng.below(part_count)] = if rng.below(2) == 0 {
      random_faults(edit rng, own_count)
    } else {
      List.filled(4, List.filled(1 << own_count, rng.below(2) == 0))
    }
  }

  Picker { selector: Selector.all[rng.below(Selector.all.size)], own_count, parts }
}

fn Picker.options(self) -> List<Option> {
  own = numbered("part", part_count).flat_map(part => numbered("{part}.", @own_count))
  (own + numbered("shared", 2)).map(name => Option.switch(name)) + @selector.options()
}

fn Picker.report(self, declared: [Option]) -> Report {
  explore(Space(declared, @selector.constraints()), test: (edit tracker) => {
    shared = read_bits(edit tracker, "shared", 2)
    part = @selector.pick(edit tracker)
    own = read_bits(edit tracker, "part{part}.", @own_count)
    if @parts[part][shared][own] { Outcome.failed("") } else { :passed }
  })
}

// The conditions, without regard to the order of their terms.
fn terms_in(conditions: [Condition]) -> List<List<Text>> {
  conditions.map(condition => condition.terms.map(term => "{term.value}").sorted())
}

test "a test that picks a part gets the same report soon, in any declared order" (seed: u64) {
  var rng = random.new(seed)
  picker = random_picker(edit rng)
  var declared = picker.options()
  first = picker.report(declared)
  expect first.runs == (4 * part_count) << picker.own_count

  rng.shuffle(edit declared)
  second = picker.report(declared)
  expect second.counts == first.counts

  // Under constraints, the declared order may decide which run is first, and so what's widened.
  if not picker.selector.constraints().is_empty() { return }
  expect terms_in(second.fails_when) == terms_in(first.fails_when)
  expect terms_in(second.passes_when) == terms_in(first.passes_when)
}
