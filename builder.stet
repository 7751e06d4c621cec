// Builds the diagram of a formula.
part of diagram

type OverBudget {}

fn build(formula: Formula, sizes: [Size], order: [Size], budget: Int) -> Diagram fails OverBudget {
  claim if succeeds { result.sizes() == sizes }
  claim if succeeds {
    every values: List<Size> {
      result.is_valid(values) == (fits(values, sizes) and formula.is_met_by(values))
    }
  }

  var builder = Builder { layout: Layout(formula, sizes, order), budget }
  root = builder.compile(formula)
  Diagram.of(builder.layout, root)
}

type Builder {
  // Building only adds to its nodes.
  layout: Layout,
  // How many results of `choose` may be worked out.
  budget: Int,
  ids: Map<Node, Size> = Map(),
  // The earlier results of `choose`. Without them it would walk every path.
  choices: Map<(Size, Size, Size), Size> = Map(),
}
  claim every node, id in @ids {
    accepted < id < @layout.nodes.size and @layout.nodes[id] == node
  }
  claim every key, id in @choices { @layout.is_choice(id, key.0, key.1, key.2) }
  claim every key, id in @choices { @layout.is_within(id, key.0, key.1, key.2) }

// Returns a node that accepts just the configurations in which the formula holds.
fn Builder.compile(edit self, formula: Formula) -> Size {
  claim @extends(old self)
  claim if succeeds { result < @layout.nodes.size }
  claim if succeeds {
    every values: List<Size> {
      if fits(values, @layout.sizes) {
        @layout.accepts(result, values) == formula.is_met_by(values)
      }
    }
  }

  match formula {
    :equals(option, value) => {
      level = @layout.option_level(option)
      size = @layout.sizes[option]
      @ask(level, List.filled_by(size, each => if each == value { accepted } else { rejected }))
    }
    :all_of(parts) => @all_of(@compile_each(parts))
    :any_of(parts) => @any_of(@compile_each(parts))
    :at_most(limit, parts) => @at_most(limit, @compile_each(parts))
  }
}

// The lowest nodes are put first. Joining a node on above is cheap, while joining it on below
// rebuilds all that's there.
fn Builder.compile_each(edit self, formulas: [Formula]) -> List<Size> {
  claim @extends(old self)
  claim if succeeds {
    result.size == formulas.size and every id in result { id < @layout.nodes.size }
  }

  claim if succeeds {
    every values: List<Size> {
      if fits(values, @layout.sizes) {
        @layout.accepting(result, values) == formulas.count(formula => formula.is_met_by(values))
      }
    }
  }

  var ids = List<Size>()
  for formula in formulas { ids.push(@compile(formula)) }

  ids.sort_with((a, b) => @is_lower(a, than: b))
  ids
}

// Nodes that start with the same option, as rules about one master switch do, are compared by what
// they ask next.
fn Builder.is_lower(self, id: Size, than: Size) -> Bool {
  var a = id, b = than
  while a > accepted and @layout.level(a) == @layout.level(b) {
    (a, b) = (@highest_child(a), @highest_child(b))
  }

  @layout.level(a) > @layout.level(b)
}

fn Builder.highest_child(self, id: Size) -> Size {
  @layout.nodes[id].children.min_by(child => @layout.level(child))
    else panic("every option has a value")
}

fn Builder.all_of(edit self, parts: [Size]) -> Size {
  proved require every part in parts { part < @layout.nodes.size }
  claim @extends(old self)
  claim if succeeds { result < @layout.nodes.size }
  claim if succeeds {
    every values: List<Size> {
      if fits(values, @layout.sizes) {
        @layout.accepts(result, values) == ((old @layout).accepting(parts, values) == parts.size)
      }
    }
  }

  // Parts that start with the same option may each reach far down. So they're joined to each other
  // first, and what's below them is only rebuilt once.
  var all = accepted, start = 0
  for at, part in parts {
    invariant @extends(old self) and start <= at and all < @layout.nodes.size
    invariant at < parts.size or start == at
    invariant every values: List<Size> {
      if fits(values, @layout.sizes) {
        @layout.accepts(all, values) == ((old @layout).accepting(parts[..start], values) == start)
      }
    }

    if parts.get(at + 1) is some(next) and @layout.level(next) == @layout.level(part) { continue }
    all = @choose(@all_by_halves(parts[start..at + 1]), all, rejected)
    start = at + 1
  }

  all
}

// Unlike joining them one at a time, this costs about the same in any order.
fn Builder.all_by_halves(edit self, parts: [Size]) -> Size {
  proved require every part in parts { part < @layout.nodes.size }
  decreases parts.size
  claim @extends(old self)
  claim if succeeds { result < @layout.nodes.size }
  claim if succeeds {
    every values: List<Size> {
      if fits(values, @layout.sizes) {
        @layout.accepts(result, values) == ((old @layout).accepting(parts, values) == parts.size)
      }
    }
  }

  if parts.size <= 1 { return parts.first() else accepted }
  lower = @all_by_halves(parts[..parts.size / 2])
  upper = @all_by_halves(parts[parts.size / 2..])
  @choose(upper, lower, rejected)
}

fn Builder.any_of(edit self, parts: [Size]) -> Size {
  proved require every part in parts { part < @layout.nodes.size }
  claim @extends(old self)
  claim if succeeds { result < @layout.nodes.size }
  claim if succeeds {
    every values: List<Size> {
      if fits(values, @layout.sizes) {
        @layout.accepts(result, values) == ((old @layout).accepting(parts, values) > 0)
      }
    }
  }

  var some_part = rejected
  for part in parts { some_part = @choose(part, accepted, some_part) }

  some_part
}

fn Builder.at_most(edit self, limit: Size, parts: [Size]) -> Size {
  proved require every part in parts { part < @layout.nodes.size }
  claim @extends(old self)
  claim if succeeds { result < @layout.nodes.size }
  claim if succeeds {
    every values: List<Size> {
      if fits(values, @layout.sizes) {
        @layout.accepts(result, values) == ((old @layout).accepting(parts, values) <= limit)
      }
    }
  }

  if limit >= parts.size { return accepted }

  // within[n] accepts where at most n of the parts so far hold.
  var within = List.filled(limit + 1, accepted)
  for at, part in parts {
    invariant @extends(old self) and within.size == limit + 1
    invariant every values: List<Size> {
      every n in 0..within.size {
        if fits(values, @layout.sizes) {
          @layout.accepts(within[n], values) == ((old @layout).accepting(parts[..at], values) <= n)
        }
      }
    }

    within = @shift_where(part, within)
  }

  within[limit]
}

// Where `condition` accepts, each node is replaced by the one before it, and the first is rejected.
fn Builder.shift_where(edit self, condition: Size, ids: [Size]) -> List<Size> {
  proved require condition < @layout.nodes.size and every id in ids { id < @layout.nodes.size }
  claim @extends(old self)
  claim if succeeds {
    result.size == ids.size and every n in 0..ids.size {
      @layout.is_choice(result[n], condition, if n == 0 { rejected } else { ids[n - 1] }, ids[n])
    }
  }

  var shifted = List<Size>()
  for at, id in ids {
    invariant @extends(old self) and shifted.size == at
    invariant every n in 0..at {
      @layout.is_choice(shifted[n], condition, if n == 0 { rejected } else { ids[n - 1] }, ids[n])
    }

    shifted.push(@choose(condition, if at == 0 { rejected } else { ids[at - 1] }, id))
  }

  shifted
}

// Returns a node that acts as `yes` where `condition` accepts, and elsewhere as `no`.
// allow(may-not-terminate): each level is for a later option
fn Builder.choose(edit self, condition: Size, yes: Size, no: Size) -> Size {
  proved require condition < @layout.nodes.size
    and yes < @layout.nodes.size
    and no < @layout.nodes.size
  claim @extends(old self)
  claim if succeeds { @layout.is_choice(result, condition, yes, no) }
  claim if succeeds { @layout.is_within(result, condition, yes, no) }

  if condition == accepted or yes == no { return yes }
  if condition == rejected { return no }
  if yes == accepted and no == rejected { return condition }
  if @choices.get((condition, yes, no)) is some(known) { return known }
  if @choices.size >= @budget { fail OverBudget {} }

  level = min(@layout.level(condition), min(@layout.level(yes), @layout.level(no)))
  extent = max(@layout.extent(condition), max(@layout.extent(yes), @layout.extent(no)))
  id = if extent <= @layout.spans[level].end {
    @choose_by_value(level, condition, yes, no)
  } else {
    if no != rejected {
      panic("only `all_of` has parts in spans that are side by side")
    }

    @both_by_span(level, condition, yes)
  }

  @choices[(condition, yes, no)] = id
  id
}

// Does what `choose` does, for nodes that only ask about one level's span. It's inlined since the
// recursion can be as deep as a group is large, and a second frame would halve the largest group.
inline fn Builder.choose_by_value(
  edit self,
  level: Size,
  condition: Size,
  yes: Size,
  no: Size,
) -> Size {
  proved require level < @layout.spans.size
  proved require every id in [condition, yes, no] { @layout.is_inside(id, level) }
  claim @extends(old self)
  claim if succeeds {
    @layout.is_choice(result, condition, yes, no) and @layout.is_inside(result, level)
  }

  option = @layout.order[level]
  var children = List<Size>()
  for value in 0..@layout.sizes[option] {
    invariant @extends(old self) and children.size == value
    invariant every child in children {
      child < @layout.nodes.size
        and level < @layout.node_level(child)
        and @layout.node_extent(child) <= @layout.spans[level].end
    }

    invariant every values: List<Size> {
      if fits(values, @layout.sizes) and values[option] < value {
        @layout.accepts(children[values[option]], values)
          == (old @layout).chosen(condition, yes, no, values)
      }
    }

    children.push(
      @choose(
        @layout.follow(condition, option, value),
        @layout.follow(yes, option, value),
        @layout.follow(no, option, value),
      )
    )
  }

  @ask(level, children)
}

// Returns a node that accepts where both of these do. What's inside a level's span is worked out
// apart from what's past it, so neither is repeated for each state of the other.
// allow(may-not-terminate): one part is inside the span, and the other is for a later option
fn Builder.both_by_span(edit self, level: Size, a: Size, b: Size) -> Size {
  proved require level < @layout.spans.size and a < @layout.nodes.size and b < @layout.nodes.size
  proved require level <= @layout.node_level(a) and level <= @layout.node_level(b)
  claim @extends(old self)
  claim if succeeds { @layout.is_choice(result, a, b, rejected) }
  claim if succeeds {
    level <= @layout.node_level(result)
      and @layout.node_extent(result)
        <= max(@layout.spans[level].end, max(@layout.node_extent(a), @layout.node_extent(b)))
  }

  (a_inside, a_past) = @split(a, level)
  (b_inside, b_past) = @split(b, level)
  inside = @choose(a_inside, b_inside, rejected)
  past = @choose(a_past, b_past, rejected)
  @chain(inside, past)
}

// Cuts a chain into the part that's inside a level's span, and the part that's past it.
// allow(may-not-terminate): the next node asks about a later option
fn Builder.split(edit self, id: Size, level: Size) -> (Size, Size) {
  proved require level < @layout.spans.size
    and id < @layout.nodes.size
    and level <= @layout.node_level(id)
  claim @extends(old self) and @layout.is_choice(id, result.0, result.1, rejected)
  claim @layout.is_inside(result.0, level) and (result.0 == rejected) == (id == rejected)
  claim @layout.node_level(result.0) >= @layout.node_level(id)
  claim @layout.node_level(result.1) >= @layout.spans[level].end
  claim @layout.node_extent(result.1) <= @layout.node_extent(id)

  if @layout.extent(id) <= @layout.spans[level].end { return (id, accepted) }
  if @layout.level(id) >= @layout.spans[level].end { return (accepted, id) }
  (inside, past) = @split(@layout.nodes[id].next, level)
  (@with_next(id, inside), past)
}

// Puts one chain after another.
// allow(may-not-terminate): the next node asks about a later option
fn Builder.chain(edit self, first: Size, second: Size) -> Size {
  proved require first < @layout.nodes.size and second < @layout.nodes.size
  proved require @layout.node_extent(first) <= @layout.node_level(second)
  claim @extends(old self) and @layout.is_choice(result, first, second, rejected)
  claim @layout.is_within(result, first, second, rejected)
  claim (result == rejected) == (first == rejected or second == rejected)

  if first == rejected or second == rejected { return rejected }
  if first == accepted { return second }
  rest = @chain(@layout.nodes[first].next, second)
  @with_next(first, rest)
}

// Returns a node with the same option and children as this one, and another chain after it.
fn Builder.with_next(edit self, id: Size, next: Size) -> Size {
  spec level = (old @layout).node_level(id)
  proved require accepted < id < @layout.nodes.size and accepted <= next < @layout.nodes.size
  proved require end_of(@layout.spans, level) <= @layout.node_level(next)
  claim @extends(old self) and accepted < result < @layout.nodes.size
  claim @layout.node_level(result) == level
  claim @layout.node_extent(result)
    == max(end_of(@layout.spans, level), (old @layout).node_extent(next))
  claim every values: List<Size> {
    if fits(values, @layout.sizes) {
      @layout.accepts(result, values)
        == ((old @layout).child_accepts((old @layout).nodes[id], values)
          and (old @layout).accepts(next, values))
    }
  }

  @add(Node {
    ..@layout.nodes[id],
    next,
    extent: max(@layout.spans[@layout.level(id)].end, @layout.extent(next)),
  })
}

// Returns a node that asks about a level's option, unless the answer makes no difference.
fn Builder.ask(edit self, level: Size, take children: List<Size>) -> Size {
  spec option = (old @layout).order[level]
  proved require level < @layout.spans.size and children.size == @layout.sizes[option]
  proved require every child in children {
    @layout.is_inside(child, level) and level < @layout.node_level(child)
  }

  claim @extends(old self) and @layout.is_inside(result, level)
  claim every values: List<Size> {
    if fits(values, @layout.sizes) {
      @layout.accepts(result, values)
        == (old @layout).accepts((old children)[values[option]], values)
    }
  }

  if children.all(child => child == children[0]) { return children[0] }
  @add(Node {
    option: @layout.order[level],
    children,
    next: accepted,
    extent: @layout.spans[level].end,
  })
}

// Adds a node, unless it's already there.
fn Builder.add(edit self, take node: Node) -> Size {
  proved require is_well_formed(node, @layout.nodes.size, @layout.sizes)
  proved require keeps_to_span(node, @layout.nodes, @layout.levels, @layout.spans)
  claim @extends(old self)
    and accepted < result < @layout.nodes.size
    and @layout.nodes[result] == old node
  claim every values: List<Size> {
    if fits(values, @layout.sizes) {
      @layout.accepts(result, values)
        == ((old @layout).child_accepts(old node, values)
          and (old @layout).accepts((old node).next, values))
    }
  }

  if @ids.get(node) is some(id) { return id }
  @ids[node] = @layout.nodes.size
  @layout.nodes.push(node)
  prove every values: List<Size> {
    every id in 0..old @layout.nodes.size {
      @layout.accepts(id, values) == (old @layout).accepts(id, values)
    }
  }

  @layout.nodes.size - 1
}

// The claims above are written in terms of these definitions, which are never compiled.

// Whether the builder has only gained nodes, and the earlier ones mean what they did.
spec fn Builder.extends(self, before: Builder) -> Bool { @layout.extends(before.layout) }

spec fn Layout.extends(self, before: Layout) -> Bool {
  @sizes == before.sizes
    and @order == before.order
    and @levels == before.levels
    and @spans == before.spans
    and @nodes.size >= before.nodes.size
    and (every id in 0..before.nodes.size { @nodes[id] == before.nodes[id] })
    and every values: List<Size> {
      every id in 0..before.nodes.size { @accepts(id, values) == before.accepts(id, values) }
    }
}

// Whether a node starts no higher than the highest of three others, and extends no further than the
// furthest.
spec fn Layout.is_within(self, id: Size, a: Size, b: Size, c: Size) -> Bool {
  @node_level(id) >= min(@node_level(a), min(@node_level(b), @node_level(c)))
    and @node_extent(id) <= max(@node_extent(a), max(@node_extent(b), @node_extent(c)))
}

// How many of these nodes accept a configuration.
spec fn Layout.accepting(self, ids: [Size], configuration: [Size]) -> Int {
  ids.count(id => @accepts(id, configuration))
}

spec fn Layout.chosen(self, condition: Size, yes: Size, no: Size, configuration: [Size]) -> Bool {
  if @accepts(condition, configuration) {
    @accepts(yes, configuration)
  } else {
    @accepts(no, configuration)
  }
}

spec fn Layout.is_choice(self, id: Size, condition: Size, yes: Size, no: Size) -> Bool {
  max(max(id, condition), max(yes, no)) < @nodes.size and every values: List<Size> {
    if fits(values, @sizes) { @accepts(id, values) == @chosen(condition, yes, no, values) }
  }
}
