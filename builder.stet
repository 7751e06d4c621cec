// Builds the diagram of a formula.
part of diagram

type OverBudget {}

fn build(formula: Formula, sizes: [Size], order: [Size], budget: Int) -> Diagram fails OverBudget {
  claim if succeeds { result.sizes == sizes }
  claim if succeeds {
    every values: List<Size> {
      result.is_valid(values) == (fits(values, sizes) and formula.is_met_by(values))
    }
  }

  var levels = List<Size?>.filled(sizes.size, none)
  for level, option in order {
    if level >= sizes.size or levels[option] is not none { panic("an order has no option twice") }
    levels[option] = level
  }

  ends = List.filled(2, Node { option: 0, children: [] })
  var builder = Builder { sizes, order: proof_only(order), levels, budget, nodes: ends }
  root = builder.compile(formula)
  Diagram { sizes, order, levels, nodes: builder.nodes, root }
}

type Builder {
  sizes: List<Size>,
  order: ProofOnly<List<Size>>,
  levels: List<Size?>,
  // How many results of `choose` may be worked out.
  budget: Int,
  nodes: List<Node>,
  ids: Map<Node, Size> = Map(),
  // The earlier results of `choose`. Without them it would walk every path.
  choices: Map<(Size, Size, Size), Size> = Map(),
}
  claim @levels.size == @sizes.size and lists_levels(@order, @levels)
  claim are_ordered(@nodes, @sizes, @levels)
  claim every node, id in @ids { accepted < id < @nodes.size and @nodes[id] == node }
  claim every key, id in @choices { is_choice(@nodes, @sizes, id, key.0, key.1, key.2) }
  claim every key, id in @choices {
    node_level(@nodes, @levels, id) >= top_level(@nodes, @levels, key.0, key.1, key.2)
  }

// Returns a node that accepts just the configurations in which the formula holds.
fn Builder.compile(edit self, formula: Formula) -> Size {
  claim @extends(old self)
  claim if succeeds { result < @nodes.size }
  claim if succeeds {
    every values: List<Size> {
      if fits(values, @sizes) { accepts(@nodes, result, values) == formula.is_met_by(values) }
    }
  }

  match formula {
    :equals(option, value) => {
      if @levels[option] is none {
        panic("the order has every option that the formula mentions")
      }

      children =
        List.filled_by(@sizes[option], each => if each == value { accepted } else { rejected })
      @add(Node { option, children })
    }
    :all_of(parts) => @all_of(@compile_each(parts))
    :any_of(parts) => @any_of(@compile_each(parts))
    :at_most(limit, parts) => @at_most(limit, @compile_each(parts))
  }
}

// The lowest nodes are put first. Joining a node on above is cheap, while joining it on below
// rebuilds all that's there.
fn Builder.compile_each(edit self, formulas: [Formula]) -> List<Size> {
  claim @extends(old self)
  claim if succeeds {
    result.size == formulas.size and every id in result { id < @nodes.size }
  }

  claim if succeeds {
    every values: List<Size> {
      if fits(values, @sizes) {
        accepting(@nodes, result, values) == formulas.count(formula => formula.is_met_by(values))
      }
    }
  }

  var ids = List<Size>()
  for formula in formulas { ids.push(@compile(formula)) }

  ids.sort_with((a, b) => @is_lower(a, than: b))
  ids
}

// Nodes that start with the same option, as rules about one master switch do, are compared by what
// they ask next.
fn Builder.is_lower(self, id: Size, than: Size) -> Bool {
  var a = id, b = than
  while a > accepted and @level(a) == @level(b) { (a, b) = (@highest_child(a), @highest_child(b)) }
  @level(a) > @level(b)
}

fn Builder.highest_child(self, id: Size) -> Size {
  @nodes[id].children.min_by(child => @level(child)) else panic("every option has a value")
}

fn Builder.all_of(edit self, parts: [Size]) -> Size {
  proved require every part in parts { part < @nodes.size }
  claim @extends(old self)
  claim if succeeds { result < @nodes.size }
  claim if succeeds {
    every values: List<Size> {
      if fits(values, @sizes) {
        accepts(@nodes, result, values) == (accepting(old @nodes, parts, values) == parts.size)
      }
    }
  }

  // Parts that start with the same option may each reach far down. So they're joined to each other
  // first, and what's below them is only rebuilt once.
  var all = accepted, start = 0
  for at, part in parts {
    invariant @extends(old self) and start <= at and all < @nodes.size
    invariant at < parts.size or start == at
    invariant every values: List<Size> {
      if fits(values, @sizes) {
        accepts(@nodes, all, values) == (accepting(old @nodes, parts[..start], values) == start)
      }
    }

    if parts.get(at + 1) is some(next) and @level(next) == @level(part) { continue }
    all = @choose(@all_by_halves(parts[start..at + 1]), all, rejected)
    start = at + 1
  }

  all
}

// Unlike joining them one at a time, this costs about the same in any order.
fn Builder.all_by_halves(edit self, parts: [Size]) -> Size {
  proved require every part in parts { part < @nodes.size }
  decreases parts.size
  claim @extends(old self)
  claim if succeeds { result < @nodes.size }
  claim if succeeds {
    every values: List<Size> {
      if fits(values, @sizes) {
        accepts(@nodes, result, values) == (accepting(old @nodes, parts, values) == parts.size)
      }
    }
  }

  if parts.size <= 1 { return parts.first() else accepted }
  lower = @all_by_halves(parts[..parts.size / 2])
  upper = @all_by_halves(parts[parts.size / 2..])
  @choose(upper, lower, rejected)
}

fn Builder.any_of(edit self, parts: [Size]) -> Size {
  proved require every part in parts { part < @nodes.size }
  claim @extends(old self)
  claim if succeeds { result < @nodes.size }
  claim if succeeds {
    every values: List<Size> {
      if fits(values, @sizes) {
        accepts(@nodes, result, values) == (accepting(old @nodes, parts, values) > 0)
      }
    }
  }

  var some_part = rejected
  for part in parts { some_part = @choose(part, accepted, some_part) }

  some_part
}

fn Builder.at_most(edit self, limit: Size, parts: [Size]) -> Size {
  proved require every part in parts { part < @nodes.size }
  claim @extends(old self)
  claim if succeeds { result < @nodes.size }
  claim if succeeds {
    every values: List<Size> {
      if fits(values, @sizes) {
        accepts(@nodes, result, values) == (accepting(old @nodes, parts, values) <= limit)
      }
    }
  }

  if limit >= parts.size { return accepted }

  // within[n] accepts where at most n of the parts so far hold.
  var within = List.filled(limit + 1, accepted)
  for at, part in parts {
    invariant @extends(old self) and within.size == limit + 1
    invariant every id in within { id < @nodes.size }
    invariant every values: List<Size> {
      every n in 0..within.size {
        if fits(values, @sizes) {
          accepts(@nodes, within[n], values) == (accepting(old @nodes, parts[..at], values) <= n)
        }
      }
    }

    within = @shift_where(part, within)
  }

  within[limit]
}

// Where `condition` accepts, each node is replaced by the one before it, and the first is rejected.
fn Builder.shift_where(edit self, condition: Size, ids: [Size]) -> List<Size> {
  proved require condition < @nodes.size and every id in ids { id < @nodes.size }
  claim @extends(old self)
  claim if succeeds {
    result.size == ids.size and every n in 0..ids.size {
      is_choice(
        @nodes,
        @sizes,
        result[n],
        condition,
        if n == 0 { rejected } else { ids[n - 1] },
        ids[n],
      )
    }
  }

  var shifted = List<Size>()
  for at, id in ids {
    invariant @extends(old self) and shifted.size == at
    invariant every n in 0..at {
      is_choice(
        @nodes,
        @sizes,
        shifted[n],
        condition,
        if n == 0 { rejected } else { ids[n - 1] },
        ids[n],
      )
    }

    shifted.push(@choose(condition, if at == 0 { rejected } else { ids[at - 1] }, id))
  }

  shifted
}

// Returns a node that acts as `yes` where `condition` accepts, and elsewhere as `no`.
// allow(may-not-terminate): each level is for a later option
fn Builder.choose(edit self, condition: Size, yes: Size, no: Size) -> Size {
  proved require condition < @nodes.size and yes < @nodes.size and no < @nodes.size
  claim @extends(old self)
  claim if succeeds { is_choice(@nodes, @sizes, result, condition, yes, no) }
  claim if succeeds {
    node_level(@nodes, @levels, result) >= top_level(old @nodes, @levels, condition, yes, no)
  }

  if condition == accepted or yes == no { return yes }
  if condition == rejected { return no }
  if yes == accepted and no == rejected { return condition }
  if @choices.get((condition, yes, no)) is some(known) { return known }
  if @choices.size >= @budget { fail OverBudget {} }

  option = @nodes[@higher(@higher(condition, yes), no)].option
  var children = List<Size>()
  for value in 0..@sizes[option] {
    invariant @extends(old self) and children.size == value
    invariant every child in children {
      child < @nodes.size and level_of(@levels, option) < node_level(@nodes, @levels, child)
    }

    invariant every values: List<Size> {
      if fits(values, @sizes) and values[option] < value {
        accepts(@nodes, children[values[option]], values)
          == chosen(old @nodes, condition, yes, no, values)
      }
    }

    children.push(
      @choose(
        follow(@nodes, condition, option, value),
        follow(@nodes, yes, option, value),
        follow(@nodes, no, option, value),
      )
    )
  }

  id = @add(Node { option, children })
  @choices[(condition, yes, no)] = id
  id
}

fn Builder.higher(self, a: Size, b: Size) -> Size {
  if @level(b) < @level(a) { b } else { a }
}

fn Builder.level(self, id: Size) -> Size {
  if id <= accepted { return @levels.size }
  @levels[@nodes[id].option] else panic("the order has every option that the formula mentions")
}

// Adds a node, unless it's already there or its answer makes no difference.
fn Builder.add(edit self, take node: Node) -> Size {
  proved require is_well_formed(node, @nodes.size, @sizes)
  proved require is_above_children(node, @nodes, @levels)
  claim @extends(old self) and result < @nodes.size
  claim node_level(@nodes, @levels, result) >= level_of(@levels, (old node).option)
  claim every values: List<Size> {
    if fits(values, @sizes) {
      accepts(@nodes, result, values)
        == accepts(old @nodes, (old node).children[values[(old node).option]], values)
    }
  }

  if node.children.all(child => child == node.children[0]) { return node.children[0] }
  if @ids.get(node) is some(id) { return id }
  @ids[node] = @nodes.size
  @nodes.push(node)
  prove every values: List<Size> {
    every id in 0..old @nodes.size {
      accepts(@nodes, id, values) == accepts(old @nodes, id, values)
    }
  }

  @nodes.size - 1
}

// The claims above are written in terms of these definitions, which are never compiled.

spec fn is_well_formed(node: Node, id: Int, sizes: [Size]) -> Bool {
  node.option < sizes.size
    and node.children.size == sizes[node.option]
    and every child in node.children { child < id }
}

// Whether the builder has only gained nodes, and the earlier ones mean what they did.
spec fn Builder.extends(self, before: Builder) -> Bool {
  @sizes == before.sizes
    and @levels == before.levels
    and @nodes.size >= before.nodes.size
    and (every id in 0..before.nodes.size {
      node_level(@nodes, @levels, id) == node_level(before.nodes, @levels, id)
    })
    and every values: List<Size> {
      every id in 0..before.nodes.size {
        accepts(@nodes, id, values) == accepts(before.nodes, id, values)
      }
    }
}

// The level of the highest of three nodes.
spec fn top_level(nodes: [Node], levels: [Size?], a: Size, b: Size, c: Size) -> Int {
  min(node_level(nodes, levels, a), min(node_level(nodes, levels, b), node_level(nodes, levels, c)))
}

// How many of these nodes accept a configuration.
spec fn accepting(nodes: [Node], ids: [Size], configuration: [Size]) -> Int {
  ids.count(id => accepts(nodes, id, configuration))
}

spec fn chosen(nodes: [Node], condition: Size, yes: Size, no: Size, configuration: [Size]) -> Bool {
  if accepts(nodes, condition, configuration) {
    accepts(nodes, yes, configuration)
  } else {
    accepts(nodes, no, configuration)
  }
}

spec fn is_choice(
  nodes: [Node],
  sizes: [Size],
  id: Size,
  condition: Size,
  yes: Size,
  no: Size,
) -> Bool {
  max(max(id, condition), max(yes, no)) < nodes.size and every values: List<Size> {
    if fits(values, sizes) {
      accepts(nodes, id, values) == chosen(nodes, condition, yes, no, values)
    }
  }
}
