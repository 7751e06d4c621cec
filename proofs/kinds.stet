// Why a kind for each group of failures leaves none out, and counts none twice.
part of kinds

proof fn only_group_has_every_failure(
  groups: Map<Text, List<Size>>,
  name: Str,
  tree: Tree,
  space: Space,
  name_of: fn(Str) -> Text,
) {
  require are_grouped(groups, tree.ends, tree, name_of) and groups.size == 1 and groups.has(name)
  claim every values: List<Size> {
    if space.is_valid(values) {
      (tree.verdict_for(values) == :failing) == fails_as(tree.state_for(values), name, name_of)
    }
  }
}

proof fn groups_make_kinds(
  kinds: [Kind],
  groups: Map<Text, List<Size>>,
  tree: Tree,
  space: Space,
  name_of: fn(Str) -> Text,
) {
  require are_grouped(groups, tree.ends, tree, name_of)
  require every kind in kinds { kind.is_right(tree, space, name_of) }
  require every name: Text {
    kinds.count(kind => kind.name == name) == Int(groups.has(name))
  }

  claim are_kinds_of(kinds, tree, space, name_of)

  prove every name, _ in groups {
    any kind in kinds { kind.name == name }
  } by {
    count_range(kinds, kind => kind.name == name)
  }
}

proof fn order_is_ignored(
  before: [Kind],
  after: [Kind],
  tree: Tree,
  space: Space,
  name_of: fn(Str) -> Text,
) {
  require are_kinds_of(before, tree, space, name_of) and is_permutation(after, before)
  claim are_kinds_of(after, tree, space, name_of)
}

internal proof fn counts_add_up(kinds: [Kind], tree: Tree, space: Space, name_of: fn(Str) -> Text) {
  require are_kinds_of(kinds, tree, space, name_of)
  claim kinds.sum(kind => kind.count.value()) == all_configurations(space.diagram.sizes())
    .count(values => space.is_valid(values) and tree.verdict_for(values) == :failing)

  prove every later in 0..kinds.size {
    every earlier in 0..later { kinds[earlier].name != kinds[later].name }
  } by {
    repeat_is_counted(kinds, earlier, later, kinds[later].name)
  }

  disjoint_counts_add(kinds, space)
  prove every values in all_configurations(space.diagram.sizes()) {
    any_covers(kinds, values, space)
      == (space.is_valid(values) and tree.verdict_for(values) == :failing)
  }
}

proof fn repeat_is_counted(kinds: [Kind], earlier: Int, later: Int, name: Text) {
  require 0 <= earlier < later < kinds.size
  claim if kinds[earlier].name == name and kinds[later].name == name {
    kinds.count(kind => kind.name == name) > 1
  }
}

spec fn any_covers(kinds: [Kind], configuration: [Size], space: Space) -> Bool {
  any kind in kinds { kind.covers(configuration, space) }
}

proof fn disjoint_counts_add(kinds: [Kind], space: Space) {
  spec all = all_configurations(space.diagram.sizes())

  require every kind in kinds {
    kind.count.value() == all.count(values => kind.covers(values, space))
  }

  require every values in all {
    every later in 0..kinds.size {
      every earlier in 0..later {
        not (kinds[earlier].covers(values, space) and kinds[later].covers(values, space))
      }
    }
  }

  decreases kinds.size

  claim kinds.sum(kind => kind.count.value())
    == all.count(values => any_covers(kinds, values, space))

  if kinds.last() is some(last) {
    others = kinds[..kinds.size - 1]
    disjoint_counts_add(others, space)
    prove every values in all {
      Int(any_covers(kinds, values, space))
        == Int(any_covers(others, values, space)) + Int(last.covers(values, space))
    }
  }
}
