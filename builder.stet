// Builds the diagram of a formula.
part of diagram

type OverBudget {}

fn build(formula: Formula, sizes: [Size], order: [Size], budget: Int) -> Diagram fails OverBudget {
  claim if succeeds { result.sizes == sizes }
  claim if succeeds {
    every values: List<Size> {
      result.is_valid(values) == (fits(values, sizes) and formula.is_met_by(values))
    }
  }

  var levels = List<Size?>.filled(sizes.size, none)
  for level, option in order {
    if level >= sizes.size or levels[option] is not none { panic("an order has no option twice") }
    levels[option] = level
  }

  spans = spans_for(formula, levels, order.size)
  ends = List.filled(2, Node { option: 0, children: [], next: accepted, end: 0 })
  var builder = Builder { sizes, order, levels, spans, budget, nodes: ends }
  root = builder.compile(formula)
  var diagram = Diagram { sizes, order, levels, spans, nodes: builder.nodes, root }
  for level, ids in diagram.reach(Region.everything(sizes.size), dead_ends: Set()) {
    diagram.pass_steps += ids.size * sizes[order[level]]
  }

  diagram
}

type Builder {
  sizes: List<Size>,
  order: List<Size>,
  levels: List<Size?>,
  spans: List<Span>,
  // How many results of `choose` may be worked out.
  budget: Int,
  nodes: List<Node>,
  ids: Map<Node, Size> = Map(),
  // The earlier results of `choose`. Without them it would walk every path.
  choices: Map<(Size, Size, Size), Size> = Map(),
}
  claim @levels.size == @sizes.size and lists_levels(@order, @levels)
  claim @spans.size == @order.size and are_nested(@spans)
  claim are_ordered(@nodes, @sizes, @levels, @spans)
  claim every node, id in @ids { accepted < id < @nodes.size and @nodes[id] == node }
  claim every key, id in @choices { is_choice(@nodes, @sizes, id, key.0, key.1, key.2) }
  claim every key, id in @choices { is_within(@nodes, @levels, id, key.0, key.1, key.2) }

// Returns a node that accepts just the configurations in which the formula holds.
fn Builder.compile(edit self, formula: Formula) -> Size {
  claim @extends(old self)
  claim if succeeds { result < @nodes.size }
  claim if succeeds {
    every values: List<Size> {
      if fits(values, @sizes) { accepts(@nodes, result, values) == formula.is_met_by(values) }
    }
  }

  match formula {
    :equals(option, value) => {
      if @levels[option] is none {
        panic("the order has every option that the formula mentions")
      }

      children =
        List.filled_by(@sizes[option], each => if each == value { accepted } else { rejected })
      @ask(option, children)
    }
    :all_of(parts) => @all_of(@compile_each(parts))
    :any_of(parts) => @any_of(@compile_each(parts))
    :at_most(limit, parts) => @at_most(limit, @compile_each(parts))
  }
}

// The lowest nodes are put first. Joining a node on above is cheap, while joining it on below
// rebuilds all that's there.
fn Builder.compile_each(edit self, formulas: [Formula]) -> List<Size> {
  claim @extends(old self)
  claim if succeeds {
    result.size == formulas.size and every id in result { id < @nodes.size }
  }

  claim if succeeds {
    every values: List<Size> {
      if fits(values, @sizes) {
        accepting(@nodes, result, values) == formulas.count(formula => formula.is_met_by(values))
      }
    }
  }

  var ids = List<Size>()
  for formula in formulas { ids.push(@compile(formula)) }

  ids.sort_with((a, b) => @is_lower(a, than: b))
  ids
}

// Nodes that start with the same option, as rules about one master switch do, are compared by what
// they ask next.
fn Builder.is_lower(self, id: Size, than: Size) -> Bool {
  var a = id, b = than
  while a > accepted and @level(a) == @level(b) { (a, b) = (@highest_child(a), @highest_child(b)) }
  @level(a) > @level(b)
}

fn Builder.highest_child(self, id: Size) -> Size {
  @nodes[id].children.min_by(child => @level(child)) else panic("every option has a value")
}

fn Builder.all_of(edit self, parts: [Size]) -> Size {
  proved require every part in parts { part < @nodes.size }
  claim @extends(old self)
  claim if succeeds { result < @nodes.size }
  claim if succeeds {
    every values: List<Size> {
      if fits(values, @sizes) {
        accepts(@nodes, result, values) == (accepting(old @nodes, parts, values) == parts.size)
      }
    }
  }

  // Parts that start with the same option may each reach far down. So they're joined to each other
  // first, and what's below them is only rebuilt once.
  var all = accepted, start = 0
  for at, part in parts {
    invariant @extends(old self) and start <= at and all < @nodes.size
    invariant at < parts.size or start == at
    invariant every values: List<Size> {
      if fits(values, @sizes) {
        accepts(@nodes, all, values) == (accepting(old @nodes, parts[..start], values) == start)
      }
    }

    if parts.get(at + 1) is some(next) and @level(next) == @level(part) { continue }
    all = @choose(@all_by_halves(parts[start..at + 1]), all, rejected)
    start = at + 1
  }

  all
}

// Unlike joining them one at a time, this costs about the same in any order.
fn Builder.all_by_halves(edit self, parts: [Size]) -> Size {
  proved require every part in parts { part < @nodes.size }
  decreases parts.size
  claim @extends(old self)
  claim if succeeds { result < @nodes.size }
  claim if succeeds {
    every values: List<Size> {
      if fits(values, @sizes) {
        accepts(@nodes, result, values) == (accepting(old @nodes, parts, values) == parts.size)
      }
    }
  }

  if parts.size <= 1 { return parts.first() else accepted }
  lower = @all_by_halves(parts[..parts.size / 2])
  upper = @all_by_halves(parts[parts.size / 2..])
  @choose(upper, lower, rejected)
}

fn Builder.any_of(edit self, parts: [Size]) -> Size {
  proved require every part in parts { part < @nodes.size }
  claim @extends(old self)
  claim if succeeds { result < @nodes.size }
  claim if succeeds {
    every values: List<Size> {
      if fits(values, @sizes) {
        accepts(@nodes, result, values) == (accepting(old @nodes, parts, values) > 0)
      }
    }
  }

  var some_part = rejected
  for part in parts { some_part = @choose(part, accepted, some_part) }

  some_part
}

fn Builder.at_most(edit self, limit: Size, parts: [Size]) -> Size {
  proved require every part in parts { part < @nodes.size }
  claim @extends(old self)
  claim if succeeds { result < @nodes.size }
  claim if succeeds {
    every values: List<Size> {
      if fits(values, @sizes) {
        accepts(@nodes, result, values) == (accepting(old @nodes, parts, values) <= limit)
      }
    }
  }

  if limit >= parts.size { return accepted }

  // within[n] accepts where at most n of the parts so far hold.
  var within = List.filled(limit + 1, accepted)
  for at, part in parts {
    invariant @extends(old self) and within.size == limit + 1
    invariant every id in within { id < @nodes.size }
    invariant every values: List<Size> {
      every n in 0..within.size {
        if fits(values, @sizes) {
          accepts(@nodes, within[n], values) == (accepting(old @nodes, parts[..at], values) <= n)
        }
      }
    }

    within = @shift_where(part, within)
  }

  within[limit]
}

// Where `condition` accepts, each node is replaced by the one before it, and the first is rejected.
fn Builder.shift_where(edit self, condition: Size, ids: [Size]) -> List<Size> {
  proved require condition < @nodes.size and every id in ids { id < @nodes.size }
  claim @extends(old self)
  claim if succeeds {
    result.size == ids.size and every n in 0..ids.size {
      is_choice(
        @nodes,
        @sizes,
        result[n],
        condition,
        if n == 0 { rejected } else { ids[n - 1] },
        ids[n],
      )
    }
  }

  var shifted = List<Size>()
  for at, id in ids {
    invariant @extends(old self) and shifted.size == at
    invariant every n in 0..at {
      is_choice(
        @nodes,
        @sizes,
        shifted[n],
        condition,
        if n == 0 { rejected } else { ids[n - 1] },
        ids[n],
      )
    }

    shifted.push(@choose(condition, if at == 0 { rejected } else { ids[at - 1] }, id))
  }

  shifted
}

// Returns a node that acts as `yes` where `condition` accepts, and elsewhere as `no`.
// allow(may-not-terminate): each level is for a later option
fn Builder.choose(edit self, condition: Size, yes: Size, no: Size) -> Size {
  proved require condition < @nodes.size and yes < @nodes.size and no < @nodes.size
  claim @extends(old self)
  claim if succeeds { is_choice(@nodes, @sizes, result, condition, yes, no) }
  claim if succeeds { is_within(@nodes, @levels, result, condition, yes, no) }

  if condition == accepted or yes == no { return yes }
  if condition == rejected { return no }
  if yes == accepted and no == rejected { return condition }
  if @choices.get((condition, yes, no)) is some(known) { return known }
  if @choices.size >= @budget { fail OverBudget {} }

  level = min(@level(condition), min(@level(yes), @level(no)))
  id = if max(@end(condition), max(@end(yes), @end(no))) <= @spans[level].end {
    @choose_by_value(level, condition, yes, no)
  } else {
    if no != rejected {
      panic("only `all_of` has parts in spans that are side by side")
    }

    @both_by_span(level, condition, yes)
  }

  @choices[(condition, yes, no)] = id
  id
}

// Does what `choose` does, for nodes that only ask about one level's span. It's inlined since the
// recursion can be as deep as a group is large, and a second frame would halve the largest group.
inline fn Builder.choose_by_value(
  edit self,
  level: Size,
  condition: Size,
  yes: Size,
  no: Size,
) -> Size {
  proved require level < @spans.size
  proved require every id in [condition, yes, no] { @is_inside(id, level) }
  claim @extends(old self)
  claim if succeeds {
    is_choice(@nodes, @sizes, result, condition, yes, no) and @is_inside(result, level)
  }

  option = @order[level]
  var children = List<Size>()
  for value in 0..@sizes[option] {
    invariant @extends(old self) and children.size == value
    invariant every child in children {
      child < @nodes.size
        and level < node_level(@nodes, @levels, child)
        and node_end(@nodes, child) <= @spans[level].end
    }

    invariant every values: List<Size> {
      if fits(values, @sizes) and values[option] < value {
        accepts(@nodes, children[values[option]], values)
          == chosen(old @nodes, condition, yes, no, values)
      }
    }

    children.push(
      @choose(
        follow(@nodes, condition, option, value),
        follow(@nodes, yes, option, value),
        follow(@nodes, no, option, value),
      )
    )
  }

  @ask(option, children)
}

// Returns a node that accepts where both of these do. What's inside a level's span is worked out
// apart from what's past it, so neither is repeated for each state of the other.
// allow(may-not-terminate): one part is inside the span, and the other is for a later option
fn Builder.both_by_span(edit self, level: Size, a: Size, b: Size) -> Size {
  proved require level < @spans.size and a < @nodes.size and b < @nodes.size
  proved require level <= node_level(@nodes, @levels, a) and level <= node_level(@nodes, @levels, b)
  claim @extends(old self)
  claim if succeeds { is_choice(@nodes, @sizes, result, a, b, rejected) }
  claim if succeeds {
    level <= node_level(@nodes, @levels, result)
      and node_end(@nodes, result)
        <= max(@spans[level].end, max(node_end(@nodes, a), node_end(@nodes, b)))
  }

  (a_inside, a_past) = @split(a, level)
  (b_inside, b_past) = @split(b, level)
  inside = @choose(a_inside, b_inside, rejected)
  past = @choose(a_past, b_past, rejected)
  @chain(inside, past)
}

// Cuts a chain into the part that's inside a level's span, and the part that's past it.
// allow(may-not-terminate): the next node asks about a later option
fn Builder.split(edit self, id: Size, level: Size) -> (Size, Size) {
  proved require level < @spans.size
    and id < @nodes.size
    and level <= node_level(@nodes, @levels, id)
  claim @extends(old self) and is_choice(@nodes, @sizes, id, result.0, result.1, rejected)
  claim @is_inside(result.0, level) and (result.0 == rejected) == (id == rejected)
  claim node_level(@nodes, @levels, result.0) >= node_level(@nodes, @levels, id)
  claim node_level(@nodes, @levels, result.1) >= @spans[level].end
  claim node_end(@nodes, result.1) <= node_end(@nodes, id)

  if @end(id) <= @spans[level].end { return (id, accepted) }
  if @level(id) >= @spans[level].end { return (accepted, id) }
  (inside, past) = @split(@nodes[id].next, level)
  (@with_next(id, inside), past)
}

// Puts one chain after another.
// allow(may-not-terminate): the next node asks about a later option
fn Builder.chain(edit self, first: Size, second: Size) -> Size {
  proved require first < @nodes.size and second < @nodes.size
  proved require node_end(@nodes, first) <= node_level(@nodes, @levels, second)
  claim @extends(old self) and is_choice(@nodes, @sizes, result, first, second, rejected)
  claim is_within(@nodes, @levels, result, first, second, rejected)
  claim (result == rejected) == (first == rejected or second == rejected)

  if first == rejected or second == rejected { return rejected }
  if first == accepted { return second }
  rest = @chain(@nodes[first].next, second)
  @with_next(first, rest)
}

// Returns a node with the same option and children as this one, and another chain after it.
fn Builder.with_next(edit self, id: Size, next: Size) -> Size {
  spec level = node_level(old @nodes, old @levels, id)
  proved require accepted < id < @nodes.size and accepted <= next < @nodes.size
  proved require end_of(@spans, level) <= node_level(@nodes, @levels, next)
  claim @extends(old self) and accepted < result < @nodes.size
  claim node_level(@nodes, @levels, result) == level
  claim node_end(@nodes, result) == max(end_of(@spans, level), node_end(old @nodes, next))
  claim every values: List<Size> {
    if fits(values, @sizes) {
      accepts(@nodes, result, values)
        == (child_accepts(old @nodes, (old @nodes)[id], values)
          and accepts(old @nodes, next, values))
    }
  }

  @add(Node { ..@nodes[id], next, end: max(@spans[@level(id)].end, @end(next)) })
}

fn Builder.level(self, id: Size) -> Size {
  if id <= accepted { return @levels.size }
  @levels[@nodes[id].option] else panic("the order has every option that the formula mentions")
}

fn Builder.end(self, id: Size) -> Size {
  if id <= accepted { 0 } else { @nodes[id].end }
}

// Returns a node that asks about an option, unless the answer makes no difference.
fn Builder.ask(edit self, option: Size, take children: List<Size>) -> Size {
  spec level = level_of(old @levels, option)
  proved require level < @spans.size and children.size == @sizes[option]
  proved require every child in children {
    @is_inside(child, level) and level < node_level(@nodes, @levels, child)
  }

  claim @extends(old self) and @is_inside(result, level)
  claim every values: List<Size> {
    if fits(values, @sizes) {
      accepts(@nodes, result, values) == accepts(old @nodes, (old children)[values[option]], values)
    }
  }

  if children.all(child => child == children[0]) { return children[0] }
  own = @levels[option] else panic("the order has every option that the formula mentions")
  @add(Node { option, children, next: accepted, end: @spans[own].end })
}

// Adds a node, unless it's already there.
fn Builder.add(edit self, take node: Node) -> Size {
  proved require is_well_formed(node, @nodes.size, @sizes)
  proved require keeps_to_span(node, @nodes, @levels, @spans)
  claim @extends(old self) and accepted < result < @nodes.size and @nodes[result] == old node
  claim every values: List<Size> {
    if fits(values, @sizes) {
      accepts(@nodes, result, values)
        == (child_accepts(old @nodes, old node, values)
          and accepts(old @nodes, (old node).next, values))
    }
  }

  if @ids.get(node) is some(id) { return id }
  @ids[node] = @nodes.size
  @nodes.push(node)
  prove every values: List<Size> {
    every id in 0..old @nodes.size {
      accepts(@nodes, id, values) == accepts(old @nodes, id, values)
    }
  }

  @nodes.size - 1
}

// The claims above are written in terms of these definitions, which are never compiled.

spec fn is_well_formed(node: Node, id: Int, sizes: [Size]) -> Bool {
  node.option < sizes.size
    and node.children.size == sizes[node.option]
    and accepted <= node.next < id
    and every child in node.children { child < id }
}

// Whether the child for a configuration's value accepts it.
spec fn child_accepts(nodes: [Node], node: Node, configuration: [Size]) -> Bool {
  configuration.get(node.option) is some(value)
    and node.children.get(value) is some(child)
    and accepts(nodes, child, configuration)
}

// Whether a node only asks about a level's span.
spec fn Builder.is_inside(self, id: Size, level: Int) -> Bool {
  id < @nodes.size
    and level <= node_level(@nodes, @levels, id)
    and node_end(@nodes, id) <= end_of(@spans, level)
}

// Whether the builder has only gained nodes, and the earlier ones mean what they did.
spec fn Builder.extends(self, before: Builder) -> Bool {
  @sizes == before.sizes
    and @order == before.order
    and @levels == before.levels
    and @spans == before.spans
    and @nodes.size >= before.nodes.size
    and (every id in 0..before.nodes.size { @nodes[id] == before.nodes[id] })
    and every values: List<Size> {
      every id in 0..before.nodes.size {
        accepts(@nodes, id, values) == accepts(before.nodes, id, values)
      }
    }
}

// Whether a node starts no higher than the highest of three others, and ends no later than the
// last.
spec fn is_within(nodes: [Node], levels: [Size?], id: Size, a: Size, b: Size, c: Size) -> Bool {
  node_level(nodes, levels, id) >= min(
    node_level(nodes, levels, a),
    min(node_level(nodes, levels, b), node_level(nodes, levels, c)),
  ) and node_end(nodes, id) <= max(node_end(nodes, a), max(node_end(nodes, b), node_end(nodes, c)))
}

// How many of these nodes accept a configuration.
spec fn accepting(nodes: [Node], ids: [Size], configuration: [Size]) -> Int {
  ids.count(id => accepts(nodes, id, configuration))
}

spec fn chosen(nodes: [Node], condition: Size, yes: Size, no: Size, configuration: [Size]) -> Bool {
  if accepts(nodes, condition, configuration) {
    accepts(nodes, yes, configuration)
  } else {
    accepts(nodes, no, configuration)
  }
}

spec fn is_choice(
  nodes: [Node],
  sizes: [Size],
  id: Size,
  condition: Size,
  yes: Size,
  no: Size,
) -> Bool {
  max(max(id, condition), max(yes, no)) < nodes.size and every values: List<Size> {
    if fits(values, sizes) {
      accepts(nodes, id, values) == chosen(nodes, condition, yes, no, values)
    }
  }
}
