// The decision tree of what a test read and how it ended. Every configuration leads to one leaf.
part proofs/tree

import ./configurations { fits }
import ./diagram { Diagram }
import ./region { Region, Setting, has_all }
import ./tracker { Run }

// How a run ended. A failure has a message for the report.
pub type Outcome = passed | failed(Text)

// An outcome without its message.
internal type Verdict = passing | failing

internal fn Outcome.verdict(self) -> Verdict {
  if self is :passed { :passing } else { :failing }
}

internal const root: Size = 0

// A branch has a child for each of its option's values, in a row that starts at `first_child`.
internal data Branch { option: Size, first_child: Size }

// A leaf is impossible if no valid configuration leads to it.
internal type State = unexplored | impossible | finished(Outcome) | branch(Branch)

internal data Node { parent: Size, state: State }

internal type Tree {
  // How many values each option has.
  internal readonly sizes: List<Size>,
  internal readonly nodes: List<Node>,
  // The leaf where each run ended, in the order of the runs.
  internal readonly ends: List<Size> = [],
  // By their leaves, the configurations that `configuration_at` couldn't find again.
  kept: Map<Size, List<Size>> = Map(),
  // The first node that's unexplored, or the number of nodes if none is.
  frontier: Size,
}
  claim are_linked(@nodes, @sizes)
  claim @frontier == @nodes.size
    or (@frontier < @nodes.size and @nodes[@frontier].state is :unexplored)
  claim every id in 0..@frontier { id < @nodes.size and @nodes[id].state is not :unexplored }
  claim lists_finished(@ends, @nodes)

internal fn Tree.new(sizes: [Size]) -> Tree {
  claim result.sizes == sizes
    and every values: List<Size> { result.state_for(values) is :unexplored }

  Tree { sizes, nodes: [Node { parent: root, state: :unexplored }], frontier: root }
}

// The oldest leaf that's unexplored. So the runs start with the first values, then change one
// option from those, and then two, which finds simple failures early.
internal fn Tree.next_unexplored(self) -> Size? {
  claim if result is some(leaf) { leaf < @nodes.size and @nodes[leaf].state is :unexplored }
  claim if result is none {
    every node in @nodes { node.state is not :unexplored }
  }

  if @frontier < @nodes.size { @frontier } else { none }
}

// The reads that lead from the root to a leaf.
internal fn Tree.path_to(self, leaf: Size) -> List<Setting> {
  require leaf < @nodes.size and @nodes[leaf].state is not :branch(_)
  claim every setting in result { setting.fits(@sizes) }
  claim every values: List<Size> {
    if fits(values, @sizes) {
      has_all(values, result) == (leaf_for(@nodes, values) == leaf)
    }
  }

  var path = List<Setting>(), at = leaf
  while at != root {
    decreases at
    invariant every values: List<Size> {
      reaches(@nodes, leaf, values) == (reaches(@nodes, at, values) and has_all(values, path))
    }

    parent = @nodes[at].parent
    :branch(branch) = @nodes[parent].state else panic("a parent is a branch")
    path.push(Setting { option: branch.option, value: at - branch.first_child })
    at = parent
  }

  prove every values: List<Size> {
    if fits(values, @sizes) { has_all(values, path) == (leaf_for(@nodes, values) == leaf) }
  } by {
    leaf_is_reached(@nodes, @sizes, root, values)
    same_leaf_from(@nodes, leaf, values)
  }

  path.reverse()
  path
}

// Records a run that reached an unexplored leaf. Each read that isn't on the way there becomes a
// branch. `region` comes in as the leaf's, and is narrowed to the run's.
internal fn Tree.record(edit self, leaf: Size, run: Run, diagram: Diagram, edit region: Region) {
  proved require @sizes == diagram.sizes() and is_open_leaf(@nodes, @sizes, leaf, region)
  proved require fits(run.configuration, @sizes) and run.has_read_terms_of(region)
  claim @sizes == old @sizes and region.fits(@sizes)
  claim every values: List<Size> {
    if fits(values, @sizes) { region.has(values) == run.stands_for(values) }
  }

  // The configurations that the run stands for get its outcome, and no others are touched.
  claim every values: List<Size> {
    if diagram.is_valid(values) {
      if run.stands_for(values) {
        (old self).state_for(values) is :unexplored and @state_for(values) == :finished(run.outcome)
      } else {
        @state_for(values) == (old self).state_for(values)
      }
    }
  }

  var at = leaf
  reads = run.reads()
  for done, setting in reads {
    invariant are_linked(@nodes, @sizes) and is_open_leaf(@nodes, @sizes, at, region)
    invariant run.has_read_terms_of(region) and lists_finished(@ends, @nodes)
    invariant every earlier in reads[..done] { region.allowed[earlier.option] is :only(_) }
    invariant every id in 0..@frontier { id < @nodes.size and @nodes[id].state is not :unexplored }
    invariant every values: List<Size> {
      if diagram.is_valid(values) { state_for(@nodes, values) == state_for(old @nodes, values) }
    }

    if region.allowed[setting.option] is :anything {
      at = split(edit @nodes, at, setting, diagram, edit region)
    }
  }

  spec before = @nodes
  @nodes[at].state = :finished(run.outcome)
  @ends.push(at)
  prove every values: List<Size> { leaf_for(@nodes, values) == leaf_for(before, values) } by {
    finishing_moves_nothing(before, @nodes, root, values)
  }

  while @frontier < @nodes.size and @nodes[@frontier].state is not :unexplored { @frontier += 1 }
}

// Turns an unexplored leaf into a branch, and returns the child that has this setting. `region`
// comes in as the leaf's, and is narrowed to that child's.
fn split(
  edit nodes: List<Node>,
  leaf: Size,
  setting: Setting,
  diagram: Diagram,
  edit region: Region,
) -> Size {
  proved require are_linked(nodes, diagram.sizes())
    and is_open_leaf(nodes, diagram.sizes(), leaf, region)
  proved require setting.fits(diagram.sizes()) and region.allowed[setting.option] is :anything
  claim are_linked(nodes, diagram.sizes()) and is_open_leaf(nodes, diagram.sizes(), result, region)
  claim region == (old region).with_allowed(setting.option, :only(setting.value))
  claim is_split(old nodes, nodes, leaf, setting.option, diagram.sizes()[setting.option])

  // No valid configuration is written off as impossible.
  claim every values: List<Size> {
    if diagram.is_valid(values) { state_for(nodes, values) == state_for(old nodes, values) }
  }

  first_child = nodes.size
  nodes[leaf].state = :branch(Branch { option: setting.option, first_child })
  for value in 0..diagram.sizes()[setting.option] {
    invariant is_split(old nodes, nodes, leaf, setting.option, value)
    invariant region.allowed.size == old region.allowed.size
      and every option in 0..region.allowed.size {
        option == setting.option or region.allowed[option] == (old region).allowed[option]
      }

    invariant setting.value >= value or nodes[first_child + setting.value].state is :unexplored
    invariant every values: List<Size> {
      if diagram.is_valid(values) and (old region).has(values) and values[setting.option] < value {
        nodes[first_child + values[setting.option]].state is :unexplored
      }
    }

    region.allowed[setting.option] = :only(value)
    is_possible =
      value == setting.value or not diagram.constrains(setting.option) or diagram.overlaps(region)
    nodes.push(Node { parent: leaf, state: if is_possible { :unexplored } else { :impossible } })
  }

  prove every values: List<Size> {
    if fits(values, diagram.sizes()) {
      leaf_for(nodes, values)
        == if leaf_for(old nodes, values) == leaf {
          first_child + values[setting.option]
        } else {
          leaf_for(old nodes, values)
        }
    }
  } by {
    splitting_moves_one_leaf(old nodes, nodes, diagram.sizes(), leaf, setting.option, root, values)
  }

  region.allowed[setting.option] = :only(setting.value)
  first_child + setting.value
}

// Keeps a recorded run's whole configuration. There's no need if it was the first valid one for its
// leaf, and keeping them all would take a value for each option in every run.
internal fn Tree.keep_configuration(edit self, configuration: [Size]) {
  @kept[@leaf_of(configuration)] = configuration
}

// The whole configuration of the run that ended at a leaf.
internal fn Tree.configuration_at(self, leaf: Size, diagram: Diagram) -> List<Size> {
  // The first valid configuration of a region is also the first of any part that holds it.
  @kept.get(leaf)
    else diagram.find(Region.of_settings(@path_to(leaf), @sizes.size))
    else panic("the run had a valid configuration")
}

// The leaves of the runs that had this verdict.
internal fn Tree.leaves_with(self, verdict: Verdict) -> List<Size> {
  claim every leaf in result {
    leaf < @nodes.size and verdict_of(@nodes[leaf].state) == verdict
  }

  claim every id, node in @nodes {
    if verdict_of(node.state) == verdict { result.has(id) }
  }

  var leaves = List<Size>()
  for id, node in @nodes {
    if node.state is :finished(outcome) and outcome.verdict() == verdict { leaves.push(id) }
  }

  leaves
}

// The outcome that's known for a configuration, if any.
internal fn Tree.outcome_of(self, configuration: [Size]) -> Outcome? {
  claim if result is some(outcome) { @state_for(configuration) == :finished(outcome) }
  claim if result is none { @state_for(configuration) is not :finished(_) }

  if @nodes[@leaf_of(configuration)].state is :finished(outcome) { outcome } else { none }
}

// The leaf that a configuration leads to.
internal fn Tree.leaf_of(self, configuration: [Size]) -> Size {
  claim result < @nodes.size and result == leaf_for(@nodes, configuration)

  var at = root
  while @nodes[at].state is :branch(branch) {
    invariant leaf_from(@nodes, at, configuration) == leaf_for(@nodes, configuration)
      or at >= @nodes.size

    at = branch.first_child + configuration[branch.option]
  }

  at
}

// The claims above are written in terms of these definitions, which are never compiled.

// Where a configuration ends up, when it's looked up from a node.
spec fn leaf_from(nodes: [Node], id: Int, configuration: [Size]) -> Int {
  decreases nodes.size - id
  claim if 0 <= id < nodes.size { id <= result < nodes.size }

  node = nodes.get(id) else return id
  :branch(branch) = node.state else return id
  value = configuration.get(branch.option) else return id
  child = branch.first_child + value
  if id < child < nodes.size { leaf_from(nodes, child, configuration) } else { id }
}

internal spec fn leaf_for(nodes: [Node], configuration: [Size]) -> Int {
  leaf_from(nodes, root, configuration)
}

spec fn state_from(nodes: [Node], id: Int, configuration: [Size]) -> State {
  if nodes.get(leaf_from(nodes, id, configuration)) is some(leaf) {
    leaf.state
  } else {
    :unexplored
  }
}

spec fn state_for(nodes: [Node], configuration: [Size]) -> State {
  state_from(nodes, root, configuration)
}

// What's recorded for a configuration.
internal spec fn Tree.state_for(self, configuration: [Size]) -> State {
  state_for(@nodes, configuration)
}

// The verdict that's recorded for a configuration.
internal spec fn Tree.verdict_for(self, configuration: [Size]) -> Verdict? {
  verdict_of(@state_for(configuration))
}

spec fn verdict_of(state: State) -> Verdict? {
  match state {
    :finished(:passed) => :passing
    :finished(:failed(_)) => :failing
    else => none
  }
}

// Whether each branch has a row of children, and each node but the root is in its parent's row.
spec fn are_linked(nodes: [Node], sizes: [Size]) -> Bool {
  nodes.size > root
    and (every id in 0..nodes.size { has_children(nodes, sizes, id) })
    and every id in root + 1..nodes.size { has_parent(nodes, sizes, id) }
}

spec fn has_children(nodes: [Node], sizes: [Size], id: Int) -> Bool {
  node = nodes.get(id) else return false
  :branch(Branch { option, first_child }) = node.state else return true
  option < sizes.size
    and id < first_child
    and first_child + sizes[option] <= nodes.size
    and every child in first_child..first_child + sizes[option] { nodes[child].parent == id }
}

spec fn has_parent(nodes: [Node], sizes: [Size], id: Int) -> Bool {
  node = nodes.get(id) else return false
  node.parent < id
    and nodes[node.parent].state is :branch(Branch { option, first_child })
    and option < sizes.size
    and first_child <= id < first_child + sizes[option]
}

// Whether the list has each finished leaf once, and nothing else.
spec fn lists_finished(ends: [Size], nodes: [Node]) -> Bool {
  are_distinct(ends)
    and (every leaf in ends { leaf < nodes.size and nodes[leaf].state is :finished(_) })
    and every id, node in nodes {
      if node.state is :finished(_) { ends.has(id) }
    }
}

internal spec fn are_distinct(leaves: [Size]) -> Bool {
  every later in 0..leaves.size {
    every earlier in 0..later { leaves[earlier] != leaves[later] }
  }
}

// Whether a leaf is unexplored, and the region has just the configurations that lead to it.
internal spec fn is_open_leaf(nodes: [Node], sizes: [Size], leaf: Size, region: Region) -> Bool {
  leaf < nodes.size
    and nodes[leaf].state is :unexplored
    and region.allowed.size == sizes.size
    and every values: List<Size> {
      if fits(values, sizes) { region.has(values) == (leaf_for(nodes, values) == leaf) }
    }
}

// Whether the tree is of this diagram's options, and has no valid configuration down as impossible.
internal spec fn Tree.is_for(self, diagram: Diagram) -> Bool {
  @sizes == diagram.sizes() and every values: List<Size> {
    if diagram.is_valid(values) { @state_for(values) is not :impossible }
  }
}

// Whether a configuration leads from a node to a chosen leaf. An impossible leaf counts as one,
// since no valid configuration gets there from the root.
internal spec fn Tree.leads_to(self, id: Int, configuration: [Size], chosen: [Bool]) -> Bool {
  state_from(@nodes, id, configuration) is :impossible
    or chosen.get(leaf_from(@nodes, id, configuration)) == true
}

// Whether a run ended at each of these nodes.
internal spec fn Tree.are_finished(self, leaves: [Size]) -> Bool {
  every leaf in leaves { leaf < @nodes.size and @nodes[leaf].state is :finished(_) }
}

// Whether a configuration leads from the root to one of these leaves.
internal spec fn Tree.ends_in(self, leaves: [Size], configuration: [Size]) -> Bool {
  any leaf in leaves { leaf == leaf_for(@nodes, configuration) }
}
