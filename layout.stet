// The nodes of a diagram, and the order and the spans that they keep to.
//
// Say that the switch a excludes both b and c, and that the order is a, b, c. The value of a bears
// on both of the others, so its span has all three levels. Once a has a value, b and c are
// independent, so their spans are side by side:
//
//   level  option  span  node  child for off  child for on  next      extent
//   0      a       0..3  A     accepted       B             accepted  3
//   1      b       1..2  B     accepted       rejected      C         3
//   2      c       2..3  C     accepted       rejected      accepted  3
//
// B's children only ask about b's span, and so don't mention c. C is chained after B by `next`, and
// is there just once, however many ways lead through B. Counts multiply along a chain, and add up
// over a node's children, so there are 2 * 2 valid configurations with a off, and 1 * 1 with it on.
part of diagram

// The first two nodes are the terminals, which ask nothing. Every path leads to one of them.
const rejected: Size = 0
const accepted: Size = 1

// Asks for an option's value, and has a child for each. It accepts a configuration if that value's
// child does, and `next` does too. Both come before it in the list of nodes.
type Node {
  option: Size,
  // They only ask about the rest of the option's span.
  children: List<Size>,
  // This only asks about levels that are past that span. It's `accepted` if there's nothing to ask.
  next: Size,
  // The first level that's past every span of the chain that starts here.
  extent: Size,
}

type Layout {
  // How many values each option has.
  sizes: List<Size>,
  // The options that paths may ask about, in the order that they do.
  order: List<Size>,
  // Each option's position in that order, or none if no constraint mentions it.
  levels: List<Size?>,
  // The span of each level.
  spans: List<Span>,
  nodes: List<Node>,
}
  claim @levels.size == @sizes.size and lists_levels(@order, @levels)
  claim @spans.size == @order.size and are_nested(@spans)
  claim are_ordered(@nodes, @sizes, @levels, @spans)

// A layout for a formula, with no nodes yet but the terminals.
fn Layout.new(formula: Formula, sizes: [Size], order: [Size]) -> Layout {
  claim result.sizes == sizes

  var levels = List<Size?>.filled(sizes.size, none)
  for level, option in order {
    if level >= sizes.size or levels[option] is not none { panic("an order has no option twice") }
    levels[option] = level
  }

  terminals = List.filled(2, Node { option: 0, children: [], next: accepted, extent: 0 })
  Layout { sizes, order, levels, spans: spans_for(formula, levels, order.size), nodes: terminals }
}

fn Layout.option_level(self, option: Size) -> Size {
  @levels[option] else panic("the order has every option that the formula mentions")
}

// The level that a node asks about. The terminals come after every level.
fn Layout.level(self, id: Size) -> Size {
  if id <= accepted { @levels.size } else { @option_level(@nodes[id].option) }
}

fn Layout.extent(self, id: Size) -> Size {
  if id <= accepted { 0 } else { @nodes[id].extent }
}

// Where a node leads once an option has a value. That's the node itself if it asks about another.
fn Layout.follow(self, id: Size, option: Size, value: Size) -> Size {
  if id > accepted and @nodes[id].option == option { @nodes[id].children[value] } else { id }
}

// What's left of a node's chain from a level on.
fn Layout.skip_to(self, level: Size, id: Size) -> Size {
  claim result == @rest_from(level, id)

  var at = id
  while at > accepted and @levels[@nodes[at].option] is some(own) and own < level {
    decreases at
    invariant @rest_from(level, at) == @rest_from(level, id)

    at = @nodes[at].next
  }

  at
}

// The claims above are written in terms of these definitions, which are never compiled.

spec fn Layout.accepts(self, id: Size, configuration: [Size]) -> Bool {
  accepts(@nodes, id, configuration)
}

spec fn Layout.node_level(self, id: Size) -> Int { node_level(@nodes, @levels, id) }

spec fn Layout.node_extent(self, id: Size) -> Int { node_extent(@nodes, id) }

spec fn Layout.rest_from(self, level: Int, id: Size) -> Size {
  decreases id
  claim result <= id and (result == rejected) == (id == rejected)
  claim @node_level(result) >= min(level, @levels.size)
  claim every values: List<Size> {
    if @accepts(id, values) { @accepts(result, values) }
  }

  if id <= accepted or id >= @nodes.size or @node_level(id) >= level { return id }
  @rest_from(level, @nodes[id].next)
}

// Whether the child for a configuration's value accepts it.
spec fn Layout.child_accepts(self, node: Node, configuration: [Size]) -> Bool {
  configuration.get(node.option) is some(value)
    and node.children.get(value) is some(child)
    and @accepts(child, configuration)
}

// Whether a node only asks about a level's span.
spec fn Layout.is_inside(self, id: Size, level: Int) -> Bool {
  id < @nodes.size and level <= @node_level(id) and @node_extent(id) <= end_of(@spans, level)
}

// The rest take just the lists that they need, as the layout's own claims do.

spec fn accepts(nodes: [Node], id: Size, configuration: [Size]) -> Bool {
  decreases id

  if id <= accepted { return id == accepted }
  node = nodes.get(id) else return false
  value = configuration.get(node.option) else return false
  child = node.children.get(value) else return false
  child < id
    and node.next < id
    and accepts(nodes, child, configuration)
    and accepts(nodes, node.next, configuration)
}

// Whether each option's level is its position in the order.
spec fn lists_levels(order: [Size], levels: [Size?]) -> Bool {
  order.size <= levels.size
    and (every at, option in order { level_of(levels, option) == at })
    and every option, level in levels {
      if level is some(at) { order.get(at) == option }
    }
}

// An option that has no level comes after all those that do, and so do the terminals.
spec fn level_of(levels: [Size?], option: Size) -> Int {
  if option < levels.size and levels[option] is some(level) { level } else { levels.size }
}

spec fn node_level(nodes: [Node], levels: [Size?], id: Size) -> Int {
  if accepted < id < nodes.size { level_of(levels, nodes[id].option) } else { levels.size }
}

spec fn node_extent(nodes: [Node], id: Size) -> Int {
  if accepted < id < nodes.size { nodes[id].extent } else { 0 }
}

// Whether every path asks about options in the order of their levels, and keeps to their spans.
spec fn are_ordered(nodes: [Node], sizes: [Size], levels: [Size?], spans: [Span]) -> Bool {
  nodes.size > accepted and every id in accepted + 1..nodes.size {
    is_well_formed(nodes[id], id, sizes) and keeps_to_span(nodes[id], nodes, levels, spans)
  }
}

spec fn keeps_to_span(node: Node, nodes: [Node], levels: [Size?], spans: [Span]) -> Bool {
  level = level_of(levels, node.option)
  end = end_of(spans, level)
  level < end
    and (every child in node.children {
      level < node_level(nodes, levels, child) and node_extent(nodes, child) <= end
    })
    and end <= node_level(nodes, levels, node.next)
    and node.extent == max(end, node_extent(nodes, node.next))
    and node.extent <= spans.size
}

spec fn is_well_formed(node: Node, id: Int, sizes: [Size]) -> Bool {
  node.option < sizes.size
    and node.children.size == sizes[node.option]
    and accepted <= node.next < id
    and every child in node.children { child < id }
}
