// The valid configurations as a decision diagram: a decision tree that asks about options in a
// fixed order, and shares its equal subtrees. It counts and searches them without listing them.
import big { Nat }
import ./order { candidate_orders }
import ./region { Region, Setting }
import ./rules { Formula }

// The first two nodes are where every path ends, and ask nothing.
const rejected: Size = 0
const accepted: Size = 1

// Asks for an option's value, and has a child for each. Children come before their parents.
type Node { option: Size, children: List<Size> }

internal type Diagram {
  // How many values each option has.
  internal readonly sizes: List<Size>,
  // The options that paths may ask about, in the order that they do.
  order: List<Size>,
  // Each option's position in that order, or none if no constraint mentions it.
  levels: List<Size?>,
  nodes: List<Node>,
  root: Size,
}

// Nothing cheap tells which order will keep the diagram small, so they take turns with a growing
// budget, and the first to finish wins.
internal fn Diagram.new(formula: Formula, sizes: [Size]) -> Diagram {
  orders = candidate_orders(formula, sizes.size)
  var budget = 1024
  loop {
    for order in orders {
      return build(formula, sizes, order, budget) catch OverBudget {} { continue }
    }

    budget *= 4
  }
}

type OverBudget {}

fn build(formula: Formula, sizes: [Size], order: [Size], budget: Int) -> Diagram fails OverBudget {
  var levels = List<Size?>.filled(sizes.size, none)
  for level, option in order { levels[option] = level }

  ends = List.filled(2, Node { option: 0, children: [] })
  var builder = Builder { sizes, levels, budget, nodes: ends }
  root = builder.compile(formula)
  Diagram { sizes, order, levels, nodes: builder.nodes, root }
}

// Whether any constraint mentions an option.
internal fn Diagram.constrains(self, option: Size) -> Bool { @levels[option] is not none }

// How many valid configurations the region has.
internal fn Diagram.count(self, region: Region) -> Nat {
  // For each node, the number of ways to reach it with the options so far.
  var ways = Map.of_pairs([(@root, Nat.from_u64(1))])
  for option in @order {
    var next = Map<Size, Nat>()
    for id, paths in ways {
      for value in 0..@sizes[option] {
        child = follow(@nodes, id, option, value)
        if child == rejected or not region.allowed[option].has(value) { continue }
        edit sum = next.get_or_insert(child, Nat.zero())
        sum = sum.add(paths)
      }
    }

    ways = next
  }

  var total = ways.swap_remove(accepted) else Nat.zero()
  for option, level in @levels {
    choices = region.allowed[option].count(@sizes[option])
    if level is none and choices != 1 { total = total.mul(Nat.from_u64(u64(choices))) }
  }

  total
}

// Whether the region has a valid configuration.
internal fn Diagram.overlaps(self, region: Region) -> Bool {
  claim every configuration: List<Size> {
    if region.has(configuration) and @accepts(configuration) { result }
  }

  var dead_ends = Set<Size>(), path = List<Setting>()
  @search(@root, region, edit dead_ends, edit path)
}

// A valid configuration in the region, if there is one. Earlier values are preferred.
internal fn Diagram.find(self, region: Region) -> List<Size>? {
  var dead_ends = Set<Size>(), path = List<Setting>()
  if not @search(@root, region, edit dead_ends, edit path) { return none }

  var configuration = region.allowed.map(allowed => allowed.first())
  for setting in path { configuration[setting.option] = setting.value }
  configuration
}

// Looks for a way from a node to `accepted` within the region, and adds its settings to `path`.
fn Diagram.search(
  self,
  id: Size,
  region: Region,
  edit dead_ends: Set<Size>,
  edit path: List<Setting>,
) -> Bool {
  proved require every end in dead_ends { is_dead_end(@nodes, end, region) }
  claim every end in dead_ends { is_dead_end(@nodes, end, region) }
  claim result or is_dead_end(@nodes, id, region)

  if id <= accepted { return id == accepted }
  if dead_ends.has(id) { return false }

  option = @nodes[id].option
  for value, child in @nodes[id].children {
    invariant every end in dead_ends { is_dead_end(@nodes, end, region) }
    invariant every tried in 0..value {
      if region.allowed[option].has(tried) { is_dead_end(@nodes, @nodes[id].children[tried], region) }
    }

    if region.allowed[option].has(value) and @search(child, region, edit dead_ends, edit path) {
      path.push(Setting { option, value })
      return true
    }
  }

  dead_ends.add(id)
  false
}

// Where a node leads once an option has a value. That's the node itself if it asks about another.
fn follow(nodes: [Node], id: Size, option: Size, value: Size) -> Size {
  if id > accepted and nodes[id].option == option { nodes[id].children[value] } else { id }
}

type Builder {
  sizes: List<Size>,
  levels: List<Size?>,
  // How many results of `choose` may be worked out.
  budget: Int,
  nodes: List<Node>,
  ids: Map<Node, Size> = Map(),
  // The earlier results of `choose`. Without them it would walk every path.
  choices: Map<(Size, Size, Size), Size> = Map(),
}

// Returns a node that accepts just the configurations in which the formula holds.
fn Builder.compile(edit self, formula: Formula) -> Size {
  match formula {
    :equals(option, value) => {
      children =
        List.filled_by(@sizes[option], each => if each == value { accepted } else { rejected })
      @add(Node { option, children })
    }
    :all_of(parts) => {
      var all = accepted
      for part in @compile_each(parts) { all = @choose(part, all, rejected) }
      all
    }
    :any_of(parts) => {
      var any = rejected
      for part in @compile_each(parts) { any = @choose(part, accepted, any) }
      any
    }
    :at_most(limit, parts) => {
      if limit >= parts.size { return accepted }

      // within[n] accepts where at most n of the parts so far hold.
      var within = List.filled(limit + 1, accepted)
      for part in @compile_each(parts) {
        for n in reverse 1..limit + 1 { within[n] = @choose(part, within[n - 1], within[n]) }
        within[0] = @choose(part, rejected, within[0])
      }

      within[limit]
    }
  }
}

// The lowest nodes are put first. Joining a node on above is cheap, while joining it on below
// rebuilds all that's there.
fn Builder.compile_each(edit self, formulas: [Formula]) -> List<Size> {
  var ids = List<Size>()
  for formula in formulas { ids.push(@compile(formula)) }
  ids.sort_by(id => -@level(id))
  ids
}

// Returns a node that acts as `yes` where `condition` accepts, and elsewhere as `no`.
fn Builder.choose(edit self, condition: Size, yes: Size, no: Size) -> Size {
  if condition == accepted or yes == no { return yes }
  if condition == rejected { return no }
  if yes == accepted and no == rejected { return condition }
  if @choices.get((condition, yes, no)) is some(known) { return known }
  if @choices.size >= @budget { fail OverBudget {} }

  option = @nodes[@higher(@higher(condition, yes), no)].option
  var children = List<Size>()
  for value in 0..@sizes[option] {
    children.push(
      @choose(
        follow(@nodes, condition, option, value),
        follow(@nodes, yes, option, value),
        follow(@nodes, no, option, value),
      )
    )
  }

  id = @add(Node { option, children })
  @choices[(condition, yes, no)] = id
  id
}

fn Builder.higher(self, a: Size, b: Size) -> Size {
  if @level(b) < @level(a) { b } else { a }
}

fn Builder.level(self, id: Size) -> Size {
  if id <= accepted { return @levels.size }
  @levels[@nodes[id].option] else panic("the order has every option that the formula mentions")
}

// Adds a node, unless it's already there or its answer makes no difference.
fn Builder.add(edit self, take node: Node) -> Size {
  if node.children.all(child => child == node.children[0]) { return node.children[0] }
  if @ids.get(node) is some(id) { return id }
  @ids[node] = @nodes.size
  @nodes.push(node)
  @nodes.size - 1
}

// The claims above are written in terms of these definitions, which are never compiled.

internal spec fn Diagram.accepts(self, configuration: [Size]) -> Bool {
  leads_to_accepted(@nodes, @root, configuration)
}

spec fn leads_to_accepted(nodes: [Node], id: Size, configuration: [Size]) -> Bool {
  decreases id

  if id <= accepted { return id == accepted }
  node = nodes.get(id) else return false
  value = configuration.get(node.option) else return false
  child = node.children.get(value) else return false
  child < id and leads_to_accepted(nodes, child, configuration)
}

spec fn is_dead_end(nodes: [Node], id: Size, region: Region) -> Bool {
  every configuration: List<Size> {
    not (region.has(configuration) and leads_to_accepted(nodes, id, configuration))
  }
}
