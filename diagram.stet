// The valid configurations as a decision diagram: a decision tree that asks about options in a
// fixed order, and shares its equal subtrees. It counts and searches them without listing them.
part builder, proofs/counting

import big { Nat }
import ./configurations { all_configurations, extended, fits }
import ./order { candidate_orders }
import ./region { Region, Setting, has_all }
import ./rules { Formula }

// The first two nodes are where every path ends, and ask nothing.
const rejected: Size = 0
const accepted: Size = 1

// Asks for an option's value, and has a child for each. Children come before their parents.
type Node { option: Size, children: List<Size> }

internal type Diagram {
  // How many values each option has.
  internal readonly sizes: List<Size>,
  // The options that paths may ask about, in the order that they do.
  order: List<Size>,
  // Each option's position in that order, or none if no constraint mentions it.
  levels: List<Size?>,
  nodes: List<Node>,
  root: Size,
}
  claim @levels.size == @sizes.size and lists_levels(@order, @levels)
  claim @root < @nodes.size and are_ordered(@nodes, @sizes, @levels)

// Nothing cheap tells which order will keep the diagram small, so they take turns with a growing
// budget, and the first to finish wins.
internal fn Diagram.new(formula: Formula, sizes: [Size]) -> Diagram {
  claim result.sizes == sizes
  claim every values: List<Size> {
    result.is_valid(values) == (fits(values, sizes) and formula.is_met_by(values))
  }

  orders = candidate_orders(formula, sizes.size)
  var budget = 1024
  loop {
    for order in orders {
      return build(formula, sizes, order, budget) catch OverBudget {} { continue }
    }

    budget *= 4
  }
}

// Whether any constraint mentions an option.
internal fn Diagram.constrains(self, option: Size) -> Bool { @levels[option] is not none }

// How many valid configurations the region has.
internal fn Diagram.count(self, region: Region) -> Nat {
  claim if region.fits(@sizes) { result.value() == @valid_count(region) }

  proof if region.fits(@sizes) { @completions_are_counted(region, region, 0, @root) }

  // For each node, the number of ways to reach it with the options so far.
  var ways = Map.of_pairs([(@root, Nat.from_u64(1))])
  for level in 0..@order.size {
    invariant @all_completions(region, level, ways.entry_list()) == @completions(region, 0, @root)

    ways = @step_down(ways, level, region)
  }

  var total = ways.swap_remove(accepted) else Nat.zero()
  spec paths = total.value()
  prove paths * @free_choices(region, @sizes.size) == @completions(region, 0, @root)
  for option, level in @levels {
    invariant if region.fits(@sizes) { total.value() == paths * @free_choices(region, option) }

    proof if region.fits(@sizes) { choices_are_counted(region, option, @sizes[option]) }
    choices = region.allowed[option].count(@sizes[option])
    if level is none and choices != 1 { total = total.mul(Nat.from_u64(u64(choices))) }
  }

  total
}

// The ways to reach each node once this level's option has a value too.
fn Diagram.step_down(self, ways: Map<Size, Nat>, level: Size, region: Region) -> Map<Size, Nat> {
  claim @all_completions(region, level + 1, result.entry_list())
    == @all_completions(region, level, ways.entry_list())

  option = @order[level]
  var next = Map<Size, Nat>()
  for id, paths in ways {
    invariant @all_completions(region, level + 1, next.entry_list())
        + @all_completions(region, level, _rest.entry_list())
      == @all_completions(region, level, ways.entry_list())

    spec before = @all_completions(region, level + 1, next.entry_list())
    for value in 0..@sizes[option] {
      invariant @all_completions(region, level + 1, next.entry_list())
        == before + paths.value() * @completions_below(region, level, option, id, value)

      child = follow(@nodes, id, option, value)
      proof @one_more_value(region, level, option, id, value, paths.value())
      if child == rejected or not region.allowed[option].has(value) { continue }
      spec earlier = next.entry_list()
      edit sum = next.get_or_insert(child, Nat.zero())
      sum = sum.add(paths)
      proof @more_paths(region, level + 1, earlier, child, sum, paths.value())
    }
  }

  next
}

// Whether the region has a valid configuration.
internal fn Diagram.overlaps(self, region: Region) -> Bool {
  claim every configuration: List<Size> {
    if region.has(configuration) and @is_valid(configuration) { result }
  }

  var dead_ends = Set<Size>(), path = List<Setting>()
  @search(@root, region, edit dead_ends, edit path)
}

// A valid configuration in the region, if there is one. Earlier values are preferred.
internal fn Diagram.find(self, region: Region) -> List<Size>? {
  claim if result is none {
    every values: List<Size> { not (region.has(values) and @is_valid(values)) }
  }

  claim if result is some(found) and region.fits(@sizes) { region.has(found) and @is_valid(found) }

  var dead_ends = Set<Size>(), path = List<Setting>()
  if not @search(@root, region, edit dead_ends, edit path) { return none }

  var configuration = region.allowed.map(allowed => allowed.first())
  for setting in path { configuration[setting.option] = setting.value }

  configuration
}

// Looks for a way from a node to `accepted` within the region, and adds its settings to `path`.
// allow(may-not-terminate): each child asks about a later option
fn Diagram.search(
  self,
  id: Size,
  region: Region,
  edit dead_ends: Set<Size>,
  edit path: List<Setting>,
) -> Bool {
  proved require id < @nodes.size and path.is_empty()
  proved require every end in dead_ends { is_dead_end(@nodes, end, region) }
  claim every end in dead_ends { is_dead_end(@nodes, end, region) }
  claim if result {
    @is_way_from(id, path, region)
  } else {
    path.is_empty() and is_dead_end(@nodes, id, region)
  }

  if id <= accepted { return id == accepted }
  if dead_ends.has(id) { return false }

  option = @nodes[id].option
  for value, child in @nodes[id].children {
    invariant every tried in 0..value {
      if region.allowed[option].has(tried) {
        is_dead_end(@nodes, @nodes[id].children[tried], region)
      }
    }

    if region.allowed[option].has(value) and @search(child, region, edit dead_ends, edit path) {
      path.push(Setting { option, value })
      return true
    }
  }

  dead_ends.add(id)
  false
}

// Where a node leads once an option has a value. That's the node itself if it asks about another.
fn follow(nodes: [Node], id: Size, option: Size, value: Size) -> Size {
  if id > accepted and nodes[id].option == option { nodes[id].children[value] } else { id }
}

// The claims above are written in terms of these definitions, which are never compiled.

internal spec fn Diagram.is_valid(self, configuration: [Size]) -> Bool {
  fits(configuration, @sizes) and accepts(@nodes, @root, configuration)
}

// How many valid configurations a region has.
internal spec fn Diagram.valid_count(self, region: Region) -> Int {
  all_configurations(@sizes).count(values => @is_valid(values) and region.has(values))
}

spec fn accepts(nodes: [Node], id: Size, configuration: [Size]) -> Bool {
  decreases id

  if id <= accepted { return id == accepted }
  node = nodes.get(id) else return false
  value = configuration.get(node.option) else return false
  child = node.children.get(value) else return false
  child < id and accepts(nodes, child, configuration)
}

spec fn is_dead_end(nodes: [Node], id: Size, region: Region) -> Bool {
  every configuration: List<Size> {
    not (region.has(configuration) and accepts(nodes, id, configuration))
  }
}

// Whether these settings, which are for different options, lead from a node to `accepted`.
spec fn Diagram.is_way_from(self, id: Size, path: [Setting], region: Region) -> Bool {
  (every setting in path {
    setting.option < @sizes.size
      and setting.value < @sizes[setting.option]
      and region.allowed.get(setting.option) is some(allowed)
      and allowed.has(setting.value)
      and level_of(@levels, setting.option) >= node_level(@nodes, @levels, id)
  })
    and (every later in 0..path.size {
      every earlier in 0..later { path[earlier].option != path[later].option }
    })
    and every values: List<Size> {
      if has_all(values, path) { accepts(@nodes, id, values) }
    }
}

// Whether each option's level is its position in the order.
spec fn lists_levels(order: [Size], levels: [Size?]) -> Bool {
  order.size <= levels.size
    and (every at, option in order { level_of(levels, option) == at })
    and every option, level in levels {
      if level is some(at) { order.get(at) == option }
    }
}

// An option that has no level comes after all those that do, and so do the two ends.
spec fn level_of(levels: [Size?], option: Size) -> Int {
  if option < levels.size and levels[option] is some(level) { level } else { levels.size }
}

spec fn node_level(nodes: [Node], levels: [Size?], id: Size) -> Int {
  if accepted < id < nodes.size { level_of(levels, nodes[id].option) } else { levels.size }
}

// Whether every path asks about options in the order of their levels.
spec fn are_ordered(nodes: [Node], sizes: [Size], levels: [Size?]) -> Bool {
  nodes.size > accepted and every id in accepted + 1..nodes.size {
    is_well_formed(nodes[id], id, sizes) and is_above_children(nodes[id], nodes, levels)
  }
}

spec fn is_above_children(node: Node, nodes: [Node], levels: [Size?]) -> Bool {
  level_of(levels, node.option) < levels.size and every child in node.children {
    level_of(levels, node.option) < node_level(nodes, levels, child)
  }
}
