// Draws trees of constraints between options that have many values, as zones and versions do.
import optiontrace { Option, Outcome, Rule, Space, explore }
import random { Rng }
import tasks
import ./model { count }

const node_count = 250

type Shape = binary | wide | wild | chain_of_bushes

fn Shape.parent(self, at: Int, edit rng: Rng) -> Int {
  match self {
    :binary => (at - 1) / 2
    :wide => (at - 1) / 4
    :wild => rng.below(at)
    :chain_of_bushes => if at % 50 == 0 { at - 50 } else { at - at % 50 + (at % 50 - 1) / 2 }
  }
}

// Each of the parent's values rules out one of the child's.
data Link { parent: Int, child: Int, ruled_out: List<Int> }

type Wording = excluding | requiring | grouped | none_of | each_if_strict | all_if_strict

fn has(node: Int, value: Int) -> Rule { :equals("n{node}", "{value}") }

fn Wording.rules(self, link: Link) -> List<Rule> {
  size = link.ruled_out.size
  var rules = List<Rule>()
  for value, banned in link.ruled_out {
    others = List.filled_by(size - 1, at => has(link.child, (banned + 1 + at) % size))
    rules.push(
      if self is :requiring {
        has(link.parent, value).requires(:any_of(others))
      } else {
        has(link.parent, value).excludes(has(link.child, banned))
      }
    )
  }

  match self {
    :excluding | :requiring | :all_if_strict => rules
    :none_of => rules.map(rule => rule.negated())
    :grouped => [:all_of(rules)]
    :each_if_strict => rules.map(rule => Rule.on("strict").requires(rule))
  }
}

test "a tree of options with many values is explored in little memory" (seed: u64) {
  var rng = random.new(seed), rules = List<Rule>()
  shape = Shape.all[rng.below(Shape.all.size)]
  wording = Wording.all[rng.below(Wording.all.size)]
  size = rng.between(6, 10)
  for child in 1..node_count {
    parent = shape.parent(child, edit rng)
    ruled_out = List.filled_by(size, _ => rng.below(size))
    rules.extend(wording.rules(Link { parent, child, ruled_out }))
  }

  if wording is :none_of { rules = [Rule.any_of(rules).negated()] }
  if wording is :all_if_strict { rules = [Rule.on("strict").requires(:all_of(rules))] }

  values = List.filled_by(size, value => "{value}")
  var options = List.filled_by(node_count, at => Option { name: "n{at}", values })
  options.push(Option.switch("strict"))
  if rng.below(2) == 0 { rng.shuffle(edit options) }
  if rng.below(2) == 0 { rng.shuffle(edit rules) }

  report = tasks.isolated(limits: tasks.Limits { memory: 64 << 20 }, () => {
    explore(Space(options, rules), test: (edit tracker) => {
      if tracker.equals("n0", "0") { Outcome.failed("") } else { :passed }
    })
  })

  // Whatever the root's value is, each other node has one value fewer than it would have.
  strict = count(size - 1).pow(node_count - 1)
  lax = if wording is :each_if_strict | :all_if_strict {
    count(size).pow(node_count - 1)
  } else {
    strict
  }

  expect report.counts.failing == strict.add(lax)
  expect report.counts.total == strict.add(lax).mul(count(size))
}
