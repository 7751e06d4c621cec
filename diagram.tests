// These count the builder's steps, so they don't depend on how fast the machine is.
import random { Rng }

// Whether the diagram of some switches is built in about as many steps for each.
fn is_quick(formula: Formula, order: [Size], steps_each: Int) -> Bool {
  _ = build(
    formula,
    List.filled(order.size, 2),
    order,
    steps_each * order.size,
  ) catch OverBudget {} {
    return false
  }

  true
}

fn on(option: Size) -> Formula { :equals(option, 1) }

test "the example in layout.stet is laid out as it says" {
  formula = Formula.all_of([:at_most(1, [on(0), on(1)]), :at_most(1, [on(0), on(2)])])
  diagram = Diagram(formula, [2, 2, 2])
  Layout { order, spans, nodes, .. } = diagram.layout
  expect order == [0, 1, 2] and spans.map(span => span.end) == [3, 2, 3]

  b = nodes[diagram.root].children[1]
  c = nodes[b].next
  expect nodes[diagram.root]
    == Node { option: 0, children: [accepted, b], next: accepted, extent: 3 }
  expect nodes[b] == Node { option: 1, children: [accepted, rejected], next: c, extent: 3 }
  expect nodes[c] == Node { option: 2, children: [accepted, rejected], next: accepted, extent: 3 }
  expect diagram.count(Region.everything(3)).to_u64() == 5
}

// 600 switches, of which the first two and the last are master switches.
const in_turn: List<Size> = List.filled_by(600, option => option)

fn some_masters(edit rng: Rng) -> List<Formula> {
  [0, 1, 599].filter(_ => rng.below(2) == 0).map(option => on(option))
}

test "rules about the same few switches are quick, in whatever order they're listed" (seed: u64) {
  var rng = random.new(seed), rules = List<Formula>()
  for option in 2..599 { rules.push(:any_of(some_masters(edit rng) + [on(option)])) }
  rng.shuffle(edit rules)
  expect is_quick(:all_of(rules), in_turn, steps_each: 50)
}

test "so is a group whose members all mention the same few" (seed: u64) {
  var rng = random.new(seed), members = List<Formula>()
  masters = some_masters(edit rng)
  for option in 2..599 { members.push(:all_of(masters + [on(option)])) }
  rng.shuffle(edit members)
  expect is_quick(:any_of(members), in_turn, steps_each: 50)
  expect is_quick(:at_most(rng.below(3), members), in_turn, steps_each: 50)
}

type Shape = chain | star | bush | wild_tree | comb | ladder | groups

// The earlier switches that each one of a shape shares a rule with.
fn Shape.partners(self, at: Int, edit rng: Rng) -> List<Int> {
  match self {
    :chain => [at - 1]
    :star => [0]
    :bush => [(at - 1) / 2]
    :wild_tree => [rng.below(at)]
    :comb => [(at - 1) / 2 * 2]
    :ladder => if at % 2 == 1 and at > 1 { [at - 1, at - 2] } else { [max(at - 2, 0)] }
    :groups => if at % 5 == 0 { List.filled_by(5, back => at - 1 - back) } else { [] }
  }
}

test "any mixture of chains, trees and groups has a quick order" (seed: u64) {
  var rng = random.new(seed), rules = List<Formula>()
  var declared = copy in_turn
  if rng.below(2) == 0 { rng.shuffle(edit declared) }

  // Each hundred switches have a shape of their own, and may hang from an earlier switch.
  for start in 0..declared.size by 100 {
    shape = Shape.all[rng.below(Shape.all.size)]
    for at in 0..100 {
      partners: List<Int> = if at > 0 {
        shape.partners(at, edit rng).map(partner => start + partner)
      } else if start > 0 and rng.below(2) == 0 {
        [rng.below(start)]
      } else {
        []
      }

      members = (partners + [start + at]).map(place => on(declared[place]))
      rules.push(:at_most(1, members))
    }
  }

  rng.shuffle(edit rules)
  orders = candidate_orders(:all_of(rules), declared.size)
  expect orders.any(order => is_quick(:all_of(rules), order, steps_each: 100))
}

// Small parts about neighboring switches leave many spans side by side.
fn random_formula(edit rng: Rng, near: Int, depth: Int) -> Formula {
  if depth == 0 { return :equals((near + rng.below(2)) % 9, rng.below(2)) }

  var parts = List<Formula>()
  for _ in 0..rng.below(5) {
    parts.push(
      random_formula(edit rng, if depth > 1 { rng.below(9) } else { near }, rng.below(depth))
    )
  }

  match rng.below(5) {
    0 | 1 => :all_of(parts)
    2 | 3 => :any_of(parts)
    else => :at_most(rng.below(3), parts)
  }
}

test "any formula is counted, searched and narrowed in any order, however its spans fall" (
  seed: u64,
) {
  var rng = random.new(seed)
  all = List.filled_by(512, bits => List<Size>.filled_by(9, at => (bits >> at) & 1))
  for _ in 0..10 {
    formula = random_formula(edit rng, 0, depth: 4)
    var order = List<Size>.filled_by(9, option => option)
    if rng.below(2) == 0 { rng.shuffle(edit order) }
    diagram = build(formula, List.filled(9, 2), order, Int.max_value())

    var region = Region.everything(9)
    fixed = rng.below(9)
    region.allowed[fixed] = :only(1)
    valid = all.filter(values => values[fixed] == 1 and formula.holds(values))
    expect diagram.count(region).to_u64() == u64(valid.size)
    expect diagram.find(region) == valid.min_by(values => order.map(option => values[option]))

    narrow = diagram.narrowed(region)
    for option in 0..9 {
      expect narrow?.allowed[option]
        == Allowed.select(2, value => valid.any(values => values[option] == value))
    }
  }
}
