// The valid configurations as a decision diagram: a decision tree that asks about options in a
// fixed order, and shares its equal subtrees. It counts and searches them without listing them.
//
// Where two spans of the order are independent, one's nodes are chained after the other's, and not
// repeated below each of them. That's what keeps a tree of constraints as small as a chain.
part builder, narrowing, proofs/counting

import big { Nat }
import ./configurations { all_configurations, extended, fits }
import ./order { candidate_orders }
import ./region { Allowed, Region, Setting, has_all }
import ./rules { Formula }
import ./spans { Span, are_nested, end_of, spans_for }

// The first two nodes are where every path ends, and ask nothing.
const rejected: Size = 0
const accepted: Size = 1

const one = Nat.from_u64(1)

// Asks for an option's value, and has a child for each. It accepts a configuration if that value's
// child does, and `next` does too. Both come before it in the list of nodes.
type Node {
  option: Size,
  // They only ask about the rest of the option's span.
  children: List<Size>,
  // This only asks about levels that are past that span. It's `accepted` if there's nothing to ask.
  next: Size,
  // Where the last span in the chain that starts here ends.
  end: Size,
}

internal type Diagram {
  // How many values each option has.
  internal readonly sizes: List<Size>,
  // The options that paths may ask about, in the order that they do.
  order: List<Size>,
  // Each option's position in that order, or none if no constraint mentions it.
  levels: List<Size?>,
  // The span of each level.
  spans: List<Span>,
  nodes: List<Node>,
  root: Size,
  // How many steps a pass over all of it takes. Many of the nodes were only needed to build it.
  pass_steps: Int = 0,
}
  claim @levels.size == @sizes.size and lists_levels(@order, @levels)
  claim @spans.size == @order.size and are_nested(@spans)
  claim @root < @nodes.size and are_ordered(@nodes, @sizes, @levels, @spans)

// Nothing cheap tells which order will keep the diagram small, so they take turns with a growing
// budget, and the first to finish wins. The budget is in proportion to the formula, so that the
// work which is thrown away grows smoothly too.
internal fn Diagram.new(formula: Formula, sizes: [Size]) -> Diagram {
  claim result.sizes == sizes
  claim every values: List<Size> {
    result.is_valid(values) == (fits(values, sizes) and formula.is_met_by(values))
  }

  orders = candidate_orders(formula, sizes.size)
  var budget = max(1024, formula.size())
  loop {
    for order in orders {
      return build(formula, sizes, order, budget) catch OverBudget {} { continue }
    }

    budget *= 2
  }
}

// Whether any constraint mentions an option.
internal fn Diagram.constrains(self, option: Size) -> Bool { @levels[option] is not none }

// How many valid configurations the region has.
internal fn Diagram.count(self, region: Region) -> Nat {
  claim if region.fits(@sizes) { result.value() == @valid_count(region) }

  proof if region.fits(@sizes) { @root_is_counted(region) }

  var total = @count_constrained(region)
  spec paths = total.value()
  for option, level in @levels {
    invariant if region.fits(@sizes) { total.value() == paths * @free_choices(region, option) }

    proof if region.fits(@sizes) { choices_are_counted(region, option, @sizes[option]) }
    choices = region.allowed[option].count(@sizes[option])
    if level is none and choices != 1 { total = total.mul(Nat.from_u64(u64(choices))) }
  }

  total
}

// In how many ways the options that have levels can have values that are allowed and valid.
fn Diagram.count_constrained(self, region: Region) -> Nat {
  claim result.value() == @completions(region, @root, 0, @order.size)

  if @order.is_empty() {
    return if @root == rejected { Nat.zero() } else { one }
  }

  reached = @reach(region, dead_ends: Set())
  var counts = List.filled(@order.size, Map<Size, Nat>())
  for level in reverse 0..@order.size {
    invariant @are_counts(counts, region)

    for id in reached[level] {
      found = @count_from(id, level, region, counts)
      counts[level][id] = found
    }

    // Nothing else needs these, and a long chain's counts would fill the memory.
    Span { end, limit, .. } = @spans[level]
    if level + 1 < end { counts[level + 1] = Map() }
    if end < limit { counts[end] = Map() }
  }

  counts[0].swap_remove(@root) else panic("the root is reached")
}

// The same for one node, and just the levels from here to the limit of this level's span. `counts`
// has that number for each node that's reached at the later levels which this one needs.
fn Diagram.count_from(
  self,
  id: Size,
  level: Size,
  region: Region,
  counts: [Map<Size, Nat>],
) -> Nat {
  proved require level < @order.size and @are_counts(counts, region)
  claim result.value() == @completions(region, id, level, @spans[level].limit)

  option = @order[level]
  Span { end, limit, .. } = @spans[level]
  var inside = Nat.zero()
  for value in 0..@sizes[option] {
    invariant inside.value() == @completions_below(region, id, level, value)

    child = follow(@nodes, id, option, value)
    if child == rejected or not region.allowed[option].has(value) { continue }
    inside = if level + 1 == end {
      inside.add(one)
    } else {
      inside.add(counts[level + 1].get(child) else panic("an allowed child is reached"))
    }
  }

  if end == limit { return inside }
  inside.mul(counts[end].get(@skip_to(end, id)) else panic("the rest of a chain is reached"))
}

// For each level, the nodes that the region's configurations may be at when they get there. A node
// may be for a later level, if the options before that make no difference.
fn Diagram.reach(self, region: Region, dead_ends: Set<Size>) -> List<Set<Size>> {
  proved require every end in dead_ends { is_dead_end(@nodes, end, region) }
  claim result.size == @order.size and every ids in result { @has_way_on(ids, region) }

  var reached = List<Set<Size>>()
  for level, span in @spans {
    ids = if level == 0 {
      Set.of([@root])
    } else if span.previous is some(previous) {
      @step_past(reached[previous], level)
    } else {
      @step_down(reached[level - 1], @order[level - 1], region, dead_ends)
    }

    reached.push(ids)
  }

  reached
}

// Where some nodes lead once an option has one of the values that the region allows.
fn Diagram.step_down(
  self,
  ids: Set<Size>,
  option: Size,
  region: Region,
  dead_ends: Set<Size>,
) -> Set<Size> {
  proved require option < @sizes.size
    and every end in dead_ends { is_dead_end(@nodes, end, region) }
  claim if @has_way_on(ids, region) { @has_way_on(result, region) }

  var children = Set<Size>()
  for id in ids {
    invariant every values: List<Size> {
      every done in ids {
        if not _rest.has(done)
            and region.has(values)
            and @is_valid(values)
            and accepts(@nodes, done, values) {
          any child in children { accepts(@nodes, child, values) }
        }
      }
    }

    spec before = children
    for value in 0..@sizes[option] {
      invariant every child in before { children.has(child) }
      invariant every values: List<Size> {
        if region.has(values)
            and @is_valid(values)
            and accepts(@nodes, id, values)
            and values[option] < value {
          any child in children { accepts(@nodes, child, values) }
        }
      }

      child = follow(@nodes, id, option, value)
      if child == rejected or dead_ends.has(child) { continue }
      if region.allowed[option].has(value) { children.add(child) }
    }
  }

  children
}

// What's left of some nodes' chains from a level on.
fn Diagram.step_past(self, ids: Set<Size>, level: Size) -> Set<Size> {
  claim every id in ids { result.has(@rest_from(level, id)) }

  var rests = Set<Size>()
  for id in ids { rests.add(@skip_to(level, id)) }
  rests
}

// What's left of a node's chain from a level on.
fn Diagram.skip_to(self, level: Size, id: Size) -> Size {
  claim result == @rest_from(level, id)

  var at = id
  while at > accepted and @levels[@nodes[at].option] is some(own) and own < level {
    decreases at
    invariant @rest_from(level, at) == @rest_from(level, id)

    at = @nodes[at].next
  }

  at
}

// Whether the region has a valid configuration.
internal fn Diagram.overlaps(self, region: Region) -> Bool {
  claim every configuration: List<Size> {
    if region.has(configuration) and @is_valid(configuration) { result }
  }

  var dead_ends = Set<Size>(), path = List<Setting>()
  @search(@root, region, edit dead_ends, edit path)
}

// A valid configuration in the region, if there is one. Earlier values are preferred.
internal fn Diagram.find(self, region: Region) -> List<Size>? {
  claim if result is none {
    every values: List<Size> { not (region.has(values) and @is_valid(values)) }
  }

  claim if result is some(found) and region.fits(@sizes) { region.has(found) and @is_valid(found) }

  var dead_ends = Set<Size>(), path = List<Setting>()
  if not @search(@root, region, edit dead_ends, edit path) { return none }

  var configuration = region.allowed.map(allowed => allowed.first())
  for setting in path { configuration[setting.option] = setting.value }

  configuration
}

// Looks for a way from a node to `accepted` within the region, and adds its settings to `path`.
// allow(may-not-terminate): each child, and the next node, asks about a later option
fn Diagram.search(
  self,
  id: Size,
  region: Region,
  edit dead_ends: Set<Size>,
  edit path: List<Setting>,
) -> Bool {
  proved require id < @nodes.size and @is_path(path, region)
  proved require every setting in path {
    level_of(@levels, setting.option) < node_level(@nodes, @levels, id)
  }

  proved require every end in dead_ends { is_dead_end(@nodes, end, region) }
  claim every end in dead_ends { is_dead_end(@nodes, end, region) }
  claim if result {
    @is_path(path, region) and @adds_way_from(id, old path, path)
  } else {
    path == old path and is_dead_end(@nodes, id, region)
  }

  if id <= accepted { return id == accepted }
  if dead_ends.has(id) { return false }

  option = @nodes[id].option
  start = path.size
  for value, child in @nodes[id].children {
    invariant path == old path
    invariant every tried in 0..value {
      if region.allowed[option].has(tried) {
        is_dead_end(@nodes, @nodes[id].children[tried], region)
      }
    }

    if region.allowed[option].has(value) and @search(child, region, edit dead_ends, edit path) {
      path.push(Setting { option, value })
      if @search(@nodes[id].next, region, edit dead_ends, edit path) { return true }

      // No other value would help with the next node.
      path.truncate(start)
      break
    }
  }

  dead_ends.add(id)
  false
}

// Where a node leads once an option has a value. That's the node itself if it asks about another.
fn follow(nodes: [Node], id: Size, option: Size, value: Size) -> Size {
  if id > accepted and nodes[id].option == option { nodes[id].children[value] } else { id }
}

// The claims above are written in terms of these definitions, which are never compiled.

internal spec fn Diagram.is_valid(self, configuration: [Size]) -> Bool {
  fits(configuration, @sizes) and accepts(@nodes, @root, configuration)
}

// How many valid configurations a region has.
internal spec fn Diagram.valid_count(self, region: Region) -> Int {
  all_configurations(@sizes).count(values => @is_valid(values) and region.has(values))
}

spec fn accepts(nodes: [Node], id: Size, configuration: [Size]) -> Bool {
  decreases id

  if id <= accepted { return id == accepted }
  node = nodes.get(id) else return false
  value = configuration.get(node.option) else return false
  child = node.children.get(value) else return false
  child < id
    and node.next < id
    and accepts(nodes, child, configuration)
    and accepts(nodes, node.next, configuration)
}

spec fn Diagram.rest_from(self, level: Int, id: Size) -> Size {
  decreases id
  claim result <= id and (result == rejected) == (id == rejected)
  claim node_level(@nodes, @levels, result) >= min(level, @levels.size)
  claim every values: List<Size> {
    if accepts(@nodes, id, values) { accepts(@nodes, result, values) }
  }

  if id <= accepted or id >= @nodes.size or node_level(@nodes, @levels, id) >= level { return id }
  @rest_from(level, @nodes[id].next)
}

spec fn is_dead_end(nodes: [Node], id: Size, region: Region) -> Bool {
  every configuration: List<Size> {
    not (region.has(configuration) and accepts(nodes, id, configuration))
  }
}

// Whether each of the region's valid configurations is accepted by one of these nodes.
spec fn Diagram.has_way_on(self, ids: Set<Size>, region: Region) -> Bool {
  every values: List<Size> {
    if region.has(values) and @is_valid(values) {
      any id in ids { accepts(@nodes, id, values) }
    }
  }
}

// Whether these settings are for different options, and the region allows them.
spec fn Diagram.is_path(self, path: [Setting], region: Region) -> Bool {
  (every setting in path {
    setting.option < @sizes.size
      and setting.value < @sizes[setting.option]
      and region.allowed.get(setting.option) is some(allowed)
      and allowed.has(setting.value)
  })
    and every later in 0..path.size {
      every earlier in 0..later { path[earlier].option != path[later].option }
    }
}

// Whether a path has only gained settings for a node's levels, and now leads from it to `accepted`.
spec fn Diagram.adds_way_from(self, id: Size, before: [Setting], path: [Setting]) -> Bool {
  before.size <= path.size
    and (every at, setting in path {
      if at < before.size {
        setting == before[at]
      } else {
        node_level(@nodes, @levels, id) <= level_of(@levels, setting.option) < node_end(@nodes, id)
      }
    })
    and every values: List<Size> {
      if has_all(values, path) { accepts(@nodes, id, values) }
    }
}

// Whether each option's level is its position in the order.
spec fn lists_levels(order: [Size], levels: [Size?]) -> Bool {
  order.size <= levels.size
    and (every at, option in order { level_of(levels, option) == at })
    and every option, level in levels {
      if level is some(at) { order.get(at) == option }
    }
}

// An option that has no level comes after all those that do, and so do the two ends.
spec fn level_of(levels: [Size?], option: Size) -> Int {
  if option < levels.size and levels[option] is some(level) { level } else { levels.size }
}

spec fn node_level(nodes: [Node], levels: [Size?], id: Size) -> Int {
  if accepted < id < nodes.size { level_of(levels, nodes[id].option) } else { levels.size }
}

spec fn node_end(nodes: [Node], id: Size) -> Int {
  if accepted < id < nodes.size { nodes[id].end } else { 0 }
}

// Whether every path asks about options in the order of their levels, and keeps to their spans.
spec fn are_ordered(nodes: [Node], sizes: [Size], levels: [Size?], spans: [Span]) -> Bool {
  nodes.size > accepted and every id in accepted + 1..nodes.size {
    is_well_formed(nodes[id], id, sizes) and keeps_to_span(nodes[id], nodes, levels, spans)
  }
}

spec fn keeps_to_span(node: Node, nodes: [Node], levels: [Size?], spans: [Span]) -> Bool {
  level = level_of(levels, node.option)
  end = end_of(spans, level)
  level < end
    and (every child in node.children {
      level < node_level(nodes, levels, child) and node_end(nodes, child) <= end
    })
    and end <= node_level(nodes, levels, node.next)
    and node.end == max(end, node_end(nodes, node.next))
    and node.end <= spans.size
}
