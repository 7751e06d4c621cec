// The decision tree of what a test read and how it ended. Every configuration leads to one leaf.
import ./diagram { Diagram }
import ./region { Region, Setting, has_all }

// How a run ended. A failure has a message for the report.
pub type Outcome = passed | failed(Text)

// An outcome without its message.
internal type Verdict = passing | failing

internal fn Outcome.verdict(self) -> Verdict {
  if self is :passed { :passing } else { :failing }
}

internal const root: Size = 0

// A branch has a child for each of its option's values, in a row that starts at `first_child`.
internal data Branch { option: Size, first_child: Size }

// A leaf is impossible if no valid configuration leads to it.
internal type State = unexplored | impossible | finished(Outcome) | branch(Branch)

internal data Node { parent: Size, state: State }

internal type Tree {
  internal readonly nodes: List<Node>,
  // No node before this one is unexplored.
  frontier: Size,
}
  claim every id in root + 1..@nodes.size { @nodes[id].parent < id }

internal fn Tree.new() -> Tree {
  Tree { nodes: [Node { parent: root, state: :unexplored }], frontier: root }
}

// The oldest leaf that's unexplored. So the runs start with the first values, then change one
// option from those, and then two, which finds simple failures early.
internal fn Tree.next_unexplored(self) -> Size? {
  if @frontier < @nodes.size { @frontier } else { none }
}

// The reads that lead from the root to a node.
internal fn Tree.path_to(self, id: Size) -> List<Setting> {
  require id < @nodes.size
  claim every values: List<Size> {
    if has_all(values, result) { @verdict_from(root, values) == @verdict_from(id, values) }
  }

  var path = List<Setting>(), at = id
  while at != root {
    decreases at
    invariant every values: List<Size> {
      if has_all(values, path) { @verdict_from(at, values) == @verdict_from(id, values) }
    }

    parent = @nodes[at].parent
    :branch(branch) = @nodes[parent].state else panic("a parent is a branch")
    path.push(Setting { option: branch.option, value: at - branch.first_child })
    at = parent
  }

  path.reverse()
  path
}

// Records a run that reached an unexplored leaf, and then made some more reads. Each of those
// becomes a branch. `region` comes in as the leaf's, and is narrowed to the run's.
internal fn Tree.record(
  edit self,
  leaf: Size,
  reads: [Setting],
  take outcome: Outcome,
  diagram: Diagram,
  edit region: Region,
) {
  var at = leaf
  for setting in reads {
    first_child = @nodes.size
    @nodes[at].state = :branch(Branch { option: setting.option, first_child })
    for value in 0..diagram.sizes[setting.option] {
      region.allowed[setting.option] = :only(value)
      is_possible =
        value == setting.value or not diagram.constrains(setting.option) or diagram.overlaps(region)
      @nodes.push(Node { parent: at, state: if is_possible { :unexplored } else { :impossible } })
    }

    region.allowed[setting.option] = :only(setting.value)
    at = first_child + setting.value
  }

  @nodes[at].state = :finished(outcome)
  while @frontier < @nodes.size and @nodes[@frontier].state is not :unexplored { @frontier += 1 }
}

// Whether every valid configuration in a region is known to have this verdict, when it's looked
// up from a node. The region is narrowed on the way down, and is put back afterward.
// allow(may-not-terminate): a path reads each option once at most
internal fn Tree.agrees(
  self,
  id: Size,
  edit region: Region,
  verdict: Verdict,
  diagram: Diagram,
) -> Bool {
  claim region == old region
  claim if result { @never_contradicts(id, region, verdict, diagram) }

  match @nodes[id].state {
    :impossible => true
    :unexplored => not diagram.overlaps(region)
    :finished(outcome) => outcome.verdict() == verdict or not diagram.overlaps(region)
    :branch(Branch { option, first_child }) => {
      if region.allowed[option] is :only(value) {
        return @agrees(first_child + value, edit region, verdict, diagram)
      }

      allowed = replace(edit region.allowed[option], :anything)
      var all_agree = true
      for value in 0..diagram.sizes[option] {
        invariant every values: List<Size> {
          if (old region).has(values) and diagram.is_valid(values) and values[option] < value {
            @verdict_from(id, values) is none or @verdict_from(id, values) == verdict
          }
        }

        if not allowed.has(value) { continue }
        region.allowed[option] = :only(value)
        all_agree = @agrees(first_child + value, edit region, verdict, diagram)
        if not all_agree { break }
      }

      region.allowed[option] = allowed
      all_agree
    }
  }
}

// The outcome that's known for a configuration, if any.
internal fn Tree.outcome_of(self, configuration: [Size]) -> Outcome? {
  var at = root
  while @nodes[at].state is :branch(branch) {
    at = branch.first_child + configuration[branch.option]
  }

  if @nodes[at].state is :finished(outcome) { outcome } else { none }
}

// The claims above are written in terms of these definitions, which are never compiled.

// The verdict that's recorded for a configuration, when it's looked up from a node.
internal spec fn Tree.verdict_from(self, id: Int, configuration: [Size]) -> Verdict? {
  decreases @nodes.size - id

  node = @nodes.get(id) else return none
  match node.state {
    :unexplored | :impossible => none
    :finished(:passed) => :passing
    :finished(:failed(_)) => :failing
    :branch(branch) => {
      value = configuration.get(branch.option) else return none
      child = branch.first_child + value
      if id < child < @nodes.size { @verdict_from(child, configuration) } else { none }
    }
  }
}

// Whether no valid configuration in a region has the opposite verdict.
internal spec fn Tree.never_contradicts(
  self,
  id: Int,
  region: Region,
  verdict: Verdict,
  diagram: Diagram,
) -> Bool {
  every values: List<Size> {
    if region.has(values) and diagram.is_valid(values) {
      @verdict_from(id, values) is none or @verdict_from(id, values) == verdict
    }
  }
}
