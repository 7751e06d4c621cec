// How the way down the tree agrees with the way up, and what each change to the tree does to it.
part of tree

// Whether a configuration has all the values that lead from the root to a node.
spec fn reaches(nodes: [Node], id: Size, configuration: [Size]) -> Bool {
  decreases id

  if id == root { return true }
  node = nodes.get(id) else return false
  node.parent < id
    and nodes[node.parent].state is :branch(branch)
    and configuration.get(branch.option) is some(value)
    and branch.first_child + value == id
    and reaches(nodes, node.parent, configuration)
}

proof fn leaf_is_reached(nodes: [Node], sizes: [Size], id: Size, values: [Size]) {
  require are_linked(nodes, sizes)
    and fits(values, sizes)
    and id < nodes.size
    and nodes.size <= Size.largest()
  require reaches(nodes, id, values)
  decreases nodes.size - id
  claim reaches(nodes, leaf_from(nodes, id, values), values)
  claim nodes[leaf_from(nodes, id, values)].state is not :branch(_)

  if nodes[id].state is :branch(branch) {
    leaf_is_reached(nodes, sizes, branch.first_child + values[branch.option], values)
  }
}

proof fn same_leaf_from(nodes: [Node], id: Size, values: [Size]) {
  decreases id
  claim if reaches(nodes, id, values) { leaf_for(nodes, values) == leaf_from(nodes, id, values) }

  if id != root and reaches(nodes, id, values) { same_leaf_from(nodes, nodes[id].parent, values) }
}

// Whether the only change is that a leaf has become a branch, with `count` new leaves so far.
spec fn is_split(before: [Node], after: [Node], leaf: Size, option: Size, count: Size) -> Bool {
  leaf < before.size
    and after.size == before.size + count
    and (every id in 0..before.size { id == leaf or after[id] == before[id] })
    and after[leaf].parent == before[leaf].parent
    and after[leaf].state is :branch(branch)
    and branch.option == option
    and branch.first_child == before.size
    and every id in before.size..after.size {
      after[id].parent == leaf and after[id].state is :unexplored | :impossible
    }
}

proof fn splitting_moves_one_leaf(
  before: [Node],
  after: [Node],
  sizes: [Size],
  leaf: Size,
  option: Size,
  id: Int,
  values: [Size],
) {
  require are_linked(before, sizes) and fits(values, sizes) and 0 <= id < before.size
  require option < sizes.size and is_split(before, after, leaf, option, sizes[option])
  require before[leaf].state is :unexplored
  decreases before.size - id
  claim leaf_from(after, id, values)
    == if leaf_from(before, id, values) == leaf {
      before.size + values[option]
    } else {
      leaf_from(before, id, values)
    }

  if before[id].state is :branch(branch) {
    splitting_moves_one_leaf(
      before,
      after,
      sizes,
      leaf,
      option,
      branch.first_child + values[branch.option],
      values,
    )
  }
}

proof fn finishing_moves_nothing(before: [Node], after: [Node], id: Int, values: [Size]) {
  require before.size == after.size and every at in 0..before.size {
    before[at] == after[at] or (before[at].state is :unexplored and after[at].state is :finished(_))
  }

  decreases before.size - id
  claim leaf_from(after, id, values) == leaf_from(before, id, values)

  if before.get(id) is some(node)
      and node.state is :branch(branch)
      and values.get(branch.option) is some(value)
      and id < branch.first_child + value < before.size {
    finishing_moves_nothing(before, after, branch.first_child + value, values)
  }
}
