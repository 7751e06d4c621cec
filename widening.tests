import ./exploration { Exploration }
import ./options { Option }
import ./rules { Rule }
import ./space { Space }

// Explores a test that reads a, b and db, and widens the failing run that had these values.
fn widened(
  constraints: [Rule],
  values: [Size],
  max_runs: Int = 99,
  is_broken: fn(Bool, Bool, Str) -> Bool,
) -> List<Allowed> {
  options = [Option.switch("a"), Option.switch("b"), Option.choice("db", ["w", "x", "y", "z"])]
  var exploration = Exploration(Space(options, constraints))
  for _ in 0..max_runs {
    _ = exploration.run_next((edit tracker) => {
      if is_broken(tracker.is_on("a"), tracker.is_on("b"), tracker.get("db")) {
        :failed("")
      } else {
        :passed
      }
    })
  }

  chosen = exploration.tree.nodes.map(node => node.state is :finished(:failed(_)))
  goal = Goal { tree: exploration.tree, diagram: exploration.space.diagram, chosen }
  goal.widen(List.filled_by(3, option => Setting { option, value: values[option] })).allowed
}

test "options that were read but made no difference are dropped" {
  expect widened([], [0, 1, 2], is_broken: (_, b, _) => b) == [:anything, :only(1), :anything]
}

test "other values that fail too are added" {
  expect widened([], [1, 0, 1], is_broken: (a, _, db) => a and db != "y")
    == [:only(1), :anything, :among([true, true, false, true])]
}

test "a term that the constraints imply is dropped" {
  expect widened([Rule.on("b").requires(Rule.on("a"))], [1, 1, 0], is_broken: (a, b, _) => a and b)
    == [:anything, :only(1), :anything]
}

test "a value that the constraints rule out isn't listed" {
  rule = Rule.on("a").excludes(Rule.equals("db", "z"))
  expect widened([rule], [1, 0, 1], is_broken: (a, _, db) => a and db == "x")
    == [:only(1), :anything, :only(1)]
}

test "one term is preferred to two that say the same" {
  rule = Rule.exactly_one([Rule.on("a"), Rule.on("b"), Rule.equals("db", "z")])
  expect widened([rule], [1, 0, 0], is_broken: (a, _, _) => a) == [:only(1), :anything, :anything]
}

test "a region doesn't grow into what's unexplored" {
  expect widened([], [0, 0, 0], max_runs: 2, is_broken: (_, _, _) => true)
    == [:anything, :only(0), :only(0)]
}

test "a walk that gives up isn't taken for one that disagrees" {
  var exploration = Exploration(Space([Option.switch("a")]))
  for _ in 0..2 {
    _ = exploration.run_next((edit tracker) => :failed(tracker.get("a")))
  }

  // The nodes are the root, and the leaves for off and on.
  (chosen, steps, expected) = each(
    ([false, true, true], 3, Finding.agrees),
    ([false, true, true], 2, Finding.gave_up),
    ([false, true, false], 3, Finding.disagrees),
    ([false, true, false], 2, Finding.gave_up),
  )

  goal = Goal { tree: exploration.tree, diagram: exploration.space.diagram, chosen }
  var region = Region.everything(1), budget = Budget.steps(steps)
  expect goal.walk(root, edit region, edit budget) == expected and region == Region.everything(1)
}
