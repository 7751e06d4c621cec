// Draws tests that read many options which are tied together in small groups. There are enough that
// a report which walked the whole decision tree for each term wouldn't be over within a test's
// limit.
import optiontrace { Option, Outcome, Rule, Space, explore }
import random { Rng }

const group_count = 40

type Tie = equal | shifted | implied

// The rules that tie two options with the same values.
fn Tie.rules(self, first: Option, second: Option) -> List<Rule> {
  size = first.values.size
  List.filled_by(if self is :implied { 1 } else { size }, at => {
    partner = second.values[if self is :shifted { (at + 1) % size } else { at }]
    Rule.equals(first.name, first.values[at]).requires(Rule.equals(second.name, partner))
  })
}

type Reading = by_role | by_role_and_back | shuffled

// Each group has one option in each role.
fn Reading.names(self, roles: [List<Option>], edit rng: Rng) -> List<Text> {
  var options = List<Option>()
  for at, role in roles {
    options.extend(if self is :by_role_and_back and at % 2 == 1 { role.reversed() } else { role })
  }

  if self is :shuffled { rng.shuffle(edit options) }
  options.map(option => option.name)
}

test "a report is quick however far apart tied options are read" {
  reading = each(Reading.all)
  tie = each(Tie.all)
  role_count: Size = each(2, 3)
  var rng = random.new(u64(6 * Int(reading) + 2 * Int(tie) + role_count)), rules = List<Rule>()
  values = List.filled_by(rng.between(2, 3), at => "v{at}")
  roles = List.filled_by(role_count, role => {
    List.filled_by(group_count, group => Option { name: "o{group}.{role}", values })
  })

  for role in 1..roles.size {
    for group, option in roles[role] { rules.extend(tie.rules(roles[role - 1][group], option)) }
  }

  space = Space(roles.flat_map(role => role), rules)
  names = reading.names(roles, edit rng)
  culprit = names[rng.below(names.size)]
  report = explore(space, max_runs: 500, test: (edit tracker) => {
    for name in names { _ = tracker.get(name) }
    if tracker.equals(culprit, "v1") { Outcome.failed("") } else { :passed }
  })

  expect report.counts.passing.add(report.counts.failing).to_u64() == 500
}
