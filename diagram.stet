// The valid configurations as a decision diagram: a decision tree that asks about options in a
// fixed order, and shares its equal subtrees. It counts and searches them without listing them.
//
// Where two spans of the order are independent, one's nodes are chained after the other's, and not
// repeated below each of them. That's what keeps a tree of constraints as small as a chain.
// layout.stet has an example.
part layout, builder, narrowing, proofs/counting

import big { Nat }
import ./configurations { all_configurations, extended, fits }
import ./order { candidate_orders }
import ./region { Allowed, Region, Setting, has_all }
import ./rules { Formula }
import ./spans { Span, are_nested, end_of, spans_for }

const one = Nat.from_u64(1)

internal type Diagram {
  layout: Layout,
  root: Size,
  // How many steps a pass over all of it takes. Many of the nodes were only needed to build it.
  internal readonly pass_steps: Int,
}
  claim @root < @layout.nodes.size

// Nothing cheap tells which order will keep the diagram small, so they take turns with a growing
// budget, and the first to finish wins. The budget is in proportion to the formula, so that the
// work which is thrown away grows smoothly too.
internal fn Diagram.new(formula: Formula, sizes: [Size]) -> Diagram {
  claim result.sizes() == sizes
  claim every values: List<Size> {
    result.is_valid(values) == (fits(values, sizes) and formula.is_met_by(values))
  }

  orders = candidate_orders(formula, sizes.size)
  var budget = max(1024, formula.size())
  loop {
    for order in orders {
      return build(formula, sizes, order, budget) catch OverBudget {} { continue }
    }

    budget *= 2
  }
}

// Finishes a diagram whose nodes have all been built.
fn Diagram.of(take layout: Layout, root: Size) -> Diagram {
  proved require root < layout.nodes.size

  var pass_steps = 0
  for level, ids in layout.reach(root, Region.everything(layout.sizes.size)) {
    pass_steps += ids.size * layout.sizes[layout.order[level]]
  }

  Diagram { layout, root, pass_steps }
}

// How many values each option has.
internal fn Diagram.sizes(self) -> [Size] { @layout.sizes }

// How many options the constraints mention.
internal fn Diagram.level_count(self) -> Size { @layout.order.size }

// Whether any constraint mentions an option.
internal fn Diagram.constrains(self, option: Size) -> Bool { @layout.levels[option] is not none }

// How many valid configurations the region has.
internal fn Diagram.count(self, region: Region) -> Nat {
  claim if region.fits(@sizes()) { result.value() == @valid_count(region) }

  proof if region.fits(@sizes()) { @root_is_counted(region) }

  var total = @layout.count_constrained(@root, region)
  spec paths = total.value()
  sizes = @sizes()
  for option, level in @layout.levels {
    invariant if region.fits(sizes) {
      total.value() == paths * @layout.free_choices(region, option)
    }

    proof if region.fits(sizes) { choices_are_counted(region, option, sizes[option]) }
    choices = region.allowed[option].count(sizes[option])
    if level is none and choices != 1 { total = total.mul(Nat.from_u64(u64(choices))) }
  }

  total
}

// In how many ways the options that have levels can have allowed values that `root` accepts.
fn Layout.count_constrained(self, root: Size, region: Region) -> Nat {
  claim result.value() == @completions(region, root, 0, @order.size)

  if @order.is_empty() {
    return if root == rejected { Nat.zero() } else { one }
  }

  reached = @reach(root, region)
  var counts = List.filled(@order.size, Map<Size, Nat>())
  for level in reverse 0..@order.size {
    invariant @are_counts(counts, region)

    for id in reached[level] {
      found = @count_from(id, level, region, counts)
      counts[level][id] = found
    }

    // Nothing else needs these, and a long chain's counts would fill the memory.
    Span { end, limit, .. } = @spans[level]
    if level + 1 < end { counts[level + 1] = Map() }
    if end < limit { counts[end] = Map() }
  }

  counts[0].swap_remove(root) else panic("the root is reached")
}

// The same for one node, and just the levels from here to the limit of this level's span. `counts`
// has that number for each node that's reached at the later levels which this one needs.
fn Layout.count_from(self, id: Size, level: Size, region: Region, counts: [Map<Size, Nat>]) -> Nat {
  proved require level < @order.size and @are_counts(counts, region)
  claim result.value() == @completions(region, id, level, @spans[level].limit)

  option = @order[level]
  Span { end, limit, .. } = @spans[level]
  var inside = Nat.zero()
  for value in 0..@sizes[option] {
    invariant inside.value() == @completions_below(region, id, level, value)

    child = @follow(id, option, value)
    if child == rejected or not region.allowed[option].has(value) { continue }
    inside = if level + 1 == end {
      inside.add(one)
    } else {
      inside.add(counts[level + 1].get(child) else panic("an allowed child is reached"))
    }
  }

  if end == limit { return inside }
  inside.mul(counts[end].get(@skip_to(end, id)) else panic("the rest of a chain is reached"))
}

// For each level, the nodes that the region's configurations may be at when they get there from
// `root`. A node may be for a later level, if the options before that make no difference. Any dead
// ends that the caller knows of aren't entered.
fn Layout.reach(self, root: Size, region: Region, dead_ends: Set<Size> = Set()) -> List<Set<Size>> {
  proved require every dead in dead_ends { @is_dead_end(dead, region) }
  claim result.size == @order.size and every ids in result { @has_way_on(ids, root, region) }

  var reached = List<Set<Size>>()
  for level, span in @spans {
    ids = if level == 0 {
      Set.of([root])
    } else if span.previous is some(previous) {
      @step_past(reached[previous], level)
    } else {
      @step_down(reached[level - 1], @order[level - 1], region, dead_ends)
    }

    reached.push(ids)
  }

  reached
}

// Where some nodes lead once an option has one of the values that the region allows.
fn Layout.step_down(
  self,
  ids: Set<Size>,
  option: Size,
  region: Region,
  dead_ends: Set<Size>,
) -> Set<Size> {
  proved require option < @sizes.size and every dead in dead_ends { @is_dead_end(dead, region) }
  claim every values: List<Size> {
    if region.has(values) and fits(values, @sizes) and @any_accepts(ids, values) {
      @any_accepts(result, values)
    }
  }

  var children = Set<Size>()
  for id in ids {
    invariant every values: List<Size> {
      every done in ids {
        if not _rest.has(done)
            and region.has(values)
            and fits(values, @sizes)
            and @accepts(done, values) {
          @any_accepts(children, values)
        }
      }
    }

    spec before = children
    for value in 0..@sizes[option] {
      invariant every child in before { children.has(child) }
      invariant every values: List<Size> {
        if region.has(values)
            and fits(values, @sizes)
            and @accepts(id, values)
            and values[option] < value {
          @any_accepts(children, values)
        }
      }

      child = @follow(id, option, value)
      if child == rejected or dead_ends.has(child) { continue }
      if region.allowed[option].has(value) { children.add(child) }
    }
  }

  children
}

// What's left of some nodes' chains from a level on.
fn Layout.step_past(self, ids: Set<Size>, level: Size) -> Set<Size> {
  claim every id in ids { result.has(@rest_from(level, id)) }

  var rests = Set<Size>()
  for id in ids { rests.add(@skip_to(level, id)) }
  rests
}

// Whether the region has a valid configuration.
internal fn Diagram.overlaps(self, region: Region) -> Bool {
  claim every configuration: List<Size> {
    if region.has(configuration) and @is_valid(configuration) { result }
  }

  var dead_ends = Set<Size>(), path = List<Setting>()
  @layout.search(@root, region, edit dead_ends, edit path)
}

// A valid configuration in the region, if there is one. Earlier values are preferred.
internal fn Diagram.find(self, region: Region) -> List<Size>? {
  claim if result is none {
    every values: List<Size> { not (region.has(values) and @is_valid(values)) }
  }

  claim if result is some(found) and region.fits(@sizes()) {
    region.has(found) and @is_valid(found)
  }

  var dead_ends = Set<Size>(), path = List<Setting>()
  if not @layout.search(@root, region, edit dead_ends, edit path) { return none }

  var configuration = region.allowed.map(allowed => allowed.first())
  for setting in path { configuration[setting.option] = setting.value }

  configuration
}

// Looks for a way from a node to `accepted` within the region, and adds its settings to `path`.
// allow(may-not-terminate): each child, and the next node, asks about a later option
fn Layout.search(
  self,
  id: Size,
  region: Region,
  edit dead_ends: Set<Size>,
  edit path: List<Setting>,
) -> Bool {
  proved require id < @nodes.size and @is_path(path, region)
  proved require every setting in path { level_of(@levels, setting.option) < @node_level(id) }

  proved require every dead in dead_ends { @is_dead_end(dead, region) }
  claim every dead in dead_ends { @is_dead_end(dead, region) }
  claim if result {
    @is_path(path, region) and @adds_way_from(id, old path, path)
  } else {
    path == old path and @is_dead_end(id, region)
  }

  if id <= accepted { return id == accepted }
  if dead_ends.has(id) { return false }

  option = @nodes[id].option
  start = path.size
  for value, child in @nodes[id].children {
    invariant path == old path
    invariant every tried in 0..value {
      if region.allowed[option].has(tried) { @is_dead_end(@nodes[id].children[tried], region) }
    }

    if region.allowed[option].has(value) and @search(child, region, edit dead_ends, edit path) {
      path.push(Setting { option, value })
      if @search(@nodes[id].next, region, edit dead_ends, edit path) { return true }

      // No other value would help with the next node.
      path.truncate(start)
      break
    }
  }

  dead_ends.add(id)
  false
}

// The claims above are written in terms of these definitions, which are never compiled.

internal spec fn Diagram.is_valid(self, configuration: [Size]) -> Bool {
  fits(configuration, @sizes()) and @layout.accepts(@root, configuration)
}

// How many valid configurations a region has.
internal spec fn Diagram.valid_count(self, region: Region) -> Int {
  all_configurations(@sizes()).count(values => @is_valid(values) and region.has(values))
}

spec fn Layout.is_dead_end(self, id: Size, region: Region) -> Bool {
  every configuration: List<Size> {
    not (region.has(configuration) and @accepts(id, configuration))
  }
}

spec fn Layout.any_accepts(self, ids: Set<Size>, configuration: [Size]) -> Bool {
  any id in ids { @accepts(id, configuration) }
}

// Whether one of these nodes accepts each of the region's configurations that `root` does.
spec fn Layout.has_way_on(self, ids: Set<Size>, root: Size, region: Region) -> Bool {
  every values: List<Size> {
    if region.has(values) and fits(values, @sizes) and @accepts(root, values) {
      @any_accepts(ids, values)
    }
  }
}

// Whether these settings are for different options, and the region allows them.
spec fn Layout.is_path(self, path: [Setting], region: Region) -> Bool {
  (every setting in path {
    setting.option < @sizes.size
      and setting.value < @sizes[setting.option]
      and region.allowed.get(setting.option) is some(allowed)
      and allowed.has(setting.value)
  })
    and every later in 0..path.size {
      every earlier in 0..later { path[earlier].option != path[later].option }
    }
}

// Whether a path has only gained settings for a node's levels, and now leads from it to `accepted`.
spec fn Layout.adds_way_from(self, id: Size, before: [Setting], path: [Setting]) -> Bool {
  before.size <= path.size
    and (every at, setting in path {
      if at < before.size {
        setting == before[at]
      } else {
        @node_level(id) <= level_of(@levels, setting.option) < @node_extent(id)
      }
    })
    and every values: List<Size> {
      if has_all(values, path) { @accepts(id, values) }
    }
}
