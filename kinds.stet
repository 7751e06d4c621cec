// Sorts the known failures into kinds, by the names that their messages are given.
part proofs/kinds

import big { Nat }
import ./conditions { Condenser, Condition }
import ./configurations { all_configurations }
import ./lines { write_line }
import ./region { Region }
import ./space { Space }
import ./tree { State, Tree, are_distinct, leaf_for }

// The failures that have one name.
pub data Kind {
  name: Text,
  // How many valid configurations are known to fail this way.
  count: Nat,
  // A valid configuration is known to fail this way if and only if one of these holds in it.
  conditions: List<Condition>,
  example: Example,
}

// The earliest run that failed in some way.
pub data Example {
  message: Text,
  // Every option with its value, in their declared order.
  configuration: List<(Text, Text)>,
  // The options that the run read, written for `replay_line`.
  line: Text,
}

// The usual naming, under which each different message is a kind of its own.
pub fn whole_message(message: Str) -> Text { message }

// `fails_when` and `failing` are the conditions and the count for all of the failures together. The
// kind with the most configurations is first, and a tie goes to the earlier example.
internal fn kinds_of(
  edit condenser: Condenser,
  fails_when: [Condition],
  failing: Nat,
  name_of: pure fn(Str) -> Text,
) -> List<Kind> {
  spec tree = (old condenser).tree
  spec space = (old condenser).space
  proved require every condition in fails_when { condition.is_counted(space) }
  proved require every values: List<Size> {
    (any condition in fails_when { condition.covers(values, space) })
      == (space.is_valid(values) and tree.verdict_for(values) == :failing)
  }

  proved require failing.value() == all_configurations(space.diagram.sizes())
    .count(values => space.is_valid(values) and tree.verdict_for(values) == :failing)
  claim are_kinds_of(result, tree, space, name_of)

  groups = failures_by_name(condenser.tree, name_of)
  var kinds = List<Kind>()
  for name, leaves in groups {
    invariant identical(condenser.tree, tree) and identical(condenser.space, space)
    invariant every kind in kinds { kind.is_right(tree, space, name_of) }
    invariant every each: Text {
      kinds.count(kind => kind.name == each) == Int(groups.has(each) and not _rest.has(each))
    }

    prove every values: List<Size> {
      if space.is_valid(values) {
        tree.ends_in(leaves, values) == fails_as(tree.state_for(values), name, name_of)
      }
    }

    example = example_at(leaves[0], condenser.tree, condenser.space)
    kind = if groups.size == 1 {
      // Its conditions are the overall ones, and can take most of a report's time to work out.
      proof only_group_has_every_failure(groups, name, tree, space, name_of)
      Kind { name, count: failing, conditions: fails_when, example }
    } else {
      count = count_at(leaves, condenser.tree, condenser.space)
      Kind { name, count, conditions: condenser.conditions_for(leaves), example }
    }

    prove every values: List<Size> {
      kind.covers(values, space) == (space.is_valid(values) and tree.ends_in(leaves, values))
    }

    prove kind.count.value() == size_of(leaves, tree, space)
    prove kind.is_right(tree, space, name_of)
    kinds.push(kind)
  }

  proof groups_make_kinds(kinds, groups, tree, space, name_of)
  spec unsorted = kinds
  kinds.sort_with((a, b) => a.count.compare(b.count) > 0)
  proof order_is_ignored(unsorted, kinds, tree, space, name_of)
  kinds
}

// The leaves of the failing runs. The names and each one's leaves are in the order of the runs.
fn failures_by_name(tree: Tree, name_of: pure fn(Str) -> Text) -> Map<Text, List<Size>> {
  claim are_grouped(result, tree.ends, tree, name_of)

  var groups = Map<Text, List<Size>>()
  for done, leaf in tree.ends {
    invariant are_grouped(groups, tree.ends[..done], tree, name_of)

    if tree.nodes[leaf].state is :finished(:failed(message)) {
      groups.get_or_insert(name_of(message), []).push(leaf)
    }
  }

  groups
}

// How many valid configurations lead to these leaves.
fn count_at(leaves: [Size], tree: Tree, space: Space) -> Nat {
  proved require tree.is_for(space.diagram) and are_distinct(leaves)
  claim result.value() == size_of(leaves, tree, space)

  var count = Nat.zero()
  for done, leaf in leaves {
    invariant count.value() == size_of(leaves[..done], tree, space)

    region = Region.of_settings(tree.path_to(leaf), tree.sizes.size)
    prove every values in all_configurations(space.diagram.sizes()) {
      Int(space.is_valid(values) and tree.ends_in(leaves[..done + 1], values))
        == Int(space.is_valid(values) and tree.ends_in(leaves[..done], values))
          + Int(space.diagram.is_valid(values) and region.has(values))
    }

    count = count.add(space.diagram.count(region))
  }

  count
}

fn example_at(leaf: Size, tree: Tree, space: Space) -> Example {
  proved require tree.is_for(space.diagram)

  :finished(:failed(message)) = tree.nodes[leaf].state else panic("an example is of a failure")
  Example {
    message,
    configuration: space.catalog.pairs_for(tree.configuration_at(leaf, space.diagram)),
    line: write_line(reads_at(leaf, tree, space)),
  }
}

// What the run that ended at a leaf read, in the options' declared order.
fn reads_at(leaf: Size, tree: Tree, space: Space) -> List<(Text, Text)> {
  proved require tree.is_for(space.diagram)

  // However a replay fills in the other options, it gets to the same leaf.
  claim every values: List<Size> {
    if space.is_valid(values) and space.catalog.gives_all(values, result) {
      leaf_for(tree.nodes, values) == leaf
    }
  }

  reads = tree.path_to(leaf).sorted_by(setting => setting.option)
  reads.map(setting => space.catalog.pair_for(setting.option, setting.value))
}

// The claims above are written in terms of these definitions, which are never compiled.

// Whether each kind is right, no two have the same name, and no known failure is left out.
internal spec fn are_kinds_of(
  kinds: [Kind],
  tree: Tree,
  space: Space,
  name_of: fn(Str) -> Text,
) -> Bool {
  (every kind in kinds { kind.is_right(tree, space, name_of) })
    and (every name: Text { kinds.count(kind => kind.name == name) <= 1 })
    and every values: List<Size> {
      if space.is_valid(values) and tree.verdict_for(values) == :failing {
        any kind in kinds { kind.covers(values, space) }
      }
    }
}

// Whether its conditions cover just what's known to fail under its name, and its counts are exact.
spec fn Kind.is_right(self, tree: Tree, space: Space, name_of: fn(Str) -> Text) -> Bool {
  (every values: List<Size> {
    @covers(values, space)
      == (space.is_valid(values) and fails_as(tree.state_for(values), @name, name_of))
  })
    and @count.value()
      == all_configurations(space.diagram.sizes()).count(values => @covers(values, space))
    and every condition in @conditions { condition.is_counted(space) }
}

internal spec fn Kind.covers(self, configuration: [Size], space: Space) -> Bool {
  any condition in @conditions { condition.covers(configuration, space) }
}

spec fn fails_as(state: State, name: Str, name_of: fn(Str) -> Text) -> Bool {
  state is :finished(:failed(message)) and name_of(message) == name
}

// Whether each of these leaves that failed is listed once under its name, and nothing else is.
spec fn are_grouped(
  groups: Map<Text, List<Size>>,
  ends: [Size],
  tree: Tree,
  name_of: fn(Str) -> Text,
) -> Bool {
  (every name, leaves in groups {
    are_distinct(leaves) and every leaf in leaves {
      ends.has(leaf) and leaf < tree.nodes.size and fails_as(tree.nodes[leaf].state, name, name_of)
    }
  })
    and every leaf in ends {
      if leaf < tree.nodes.size and tree.nodes[leaf].state is :finished(:failed(message)) {
        groups.get(name_of(message)) is some(leaves) and leaves.has(leaf)
      }
    }
}

spec fn size_of(leaves: [Size], tree: Tree, space: Space) -> Int {
  all_configurations(space.diagram.sizes())
    .count(values => space.is_valid(values) and tree.ends_in(leaves, values))
}
