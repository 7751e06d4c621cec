// Sorts the known failures into kinds, by the names that their messages are given.
import big { Nat }
import ./conditions { Condenser, Condition }
import ./lines { write_line }
import ./region { Region }
import ./space { Space }
import ./tree { Tree }

// The failures that have one name.
pub data Kind {
  name: Text,
  // How many valid configurations are known to fail this way.
  count: Nat,
  // A valid configuration is known to fail this way if and only if one of these holds in it.
  conditions: List<Condition>,
  example: Example,
}

// The earliest run that failed in some way.
pub data Example {
  message: Text,
  // Every option with its value, in their declared order.
  configuration: List<(Text, Text)>,
  // The options that the run read, written for `replay_line`.
  line: Text,
}

// `fails_when` and `failing` are the conditions and the count for all of the failures together. The
// kind with the most configurations is first, and a tie goes to the earlier example.
internal fn kinds_of(
  edit condenser: Condenser,
  fails_when: [Condition],
  failing: Nat,
  name_of: pure fn(Str) -> Text,
) -> List<Kind> {
  groups = failures_by_name(condenser.tree, name_of)
  var kinds = List<Kind>()
  for name, leaves in groups {
    example = example_at(leaves[0], condenser.tree, condenser.space)
    if groups.size == 1 {
      return [Kind { name, count: failing, conditions: fails_when, example }]
    }

    count = count_at(leaves, condenser.tree, condenser.space)
    kinds.push(Kind { name, count, conditions: condenser.conditions_for(leaves), example })
  }

  kinds.sort_with((a, b) => a.count.compare(b.count) > 0)
  kinds
}

// The leaves of the failing runs. The names and each one's leaves are in the order of the runs.
fn failures_by_name(tree: Tree, name_of: pure fn(Str) -> Text) -> Map<Text, List<Size>> {
  var groups = Map<Text, List<Size>>()
  for leaf in tree.ends {
    if tree.nodes[leaf].state is :finished(:failed(message)) {
      groups.get_or_insert(name_of(message), []).push(leaf)
    }
  }

  groups
}

// How many valid configurations lead to these leaves.
fn count_at(leaves: [Size], tree: Tree, space: Space) -> Nat {
  var count = Nat.zero()
  for leaf in leaves {
    region = Region.of_settings(tree.path_to(leaf), tree.sizes.size)
    count = count.add(space.diagram.count(region))
  }

  count
}

fn example_at(leaf: Size, tree: Tree, space: Space) -> Example {
  :finished(:failed(message)) = tree.nodes[leaf].state else panic("an example is of a failure")
  reads = tree.path_to(leaf).sorted_by(setting => setting.option)

  // The run had the first valid configuration of a region that holds this one, so it's found again.
  found = space.diagram.find(Region.of_settings(reads, tree.sizes.size))
    else panic("the run had a valid configuration")
  Example {
    message,
    configuration: space.catalog.pairs_for(found),
    line: write_line(reads.map(setting => space.catalog.pair_for(setting.option, setting.value))),
  }
}
