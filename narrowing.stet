// Works out what a region's terms imply for the other options, all in one go. A search for each
// option and value would take as long as this does, many times over.
part of diagram

// The region without the values that none of its valid configurations has, or none if it has none.
internal fn Diagram.narrowed(self, region: Region) -> Region? {
  claim every values: List<Size> {
    if region.has(values) and @is_valid(values) { result is some(narrow) and narrow.has(values) }
  }

  if not @overlaps(region) { return none }

  dead_ends = @dead_ends_in(region)
  var narrow = copy region
  for level, ids in @reach(region, dead_ends) {
    invariant every values: List<Size> {
      if region.has(values) and @is_valid(values) { narrow.has(values) }
    }

    option = @order[level]
    allowed = region.allowed[option]
    if allowed is :only(_) { continue }
    narrow.allowed[option] = try Allowed.select(@sizes[option], value => {
      allowed.has(value) and ids.any(id => not dead_ends.has(follow(@nodes, id, option, value)))
    })
  }

  narrow
}

// Of the nodes that a region reaches, those that accept none of its configurations.
fn Diagram.dead_ends_in(self, region: Region) -> Set<Size> {
  claim every end in result { is_dead_end(@nodes, end, region) }

  var dead_ends = Set.of([rejected])
  for level, ids in reverse @reach(region, dead_ends: Set()) {
    for id in ids {
      if id <= accepted or @nodes[id].option != @order[level] { continue }
      Node { option, children, next, .. } = @nodes[id]
      var has_way = false
      for value, child in children {
        has_way = has_way or (region.allowed[option].has(value) and not dead_ends.has(child))
      }

      if not has_way or dead_ends.has(next) { dead_ends.add(id) }
    }
  }

  dead_ends
}

// Roughly what a search costs, in steps from one node to another.
internal fn Diagram.search_steps(self) -> Int { @order.size }

// The same for `narrowed`, which makes four passes, or none if there are no constraints to narrow
// by.
internal fn Diagram.narrowing_steps(self) -> Int? {
  if @order.is_empty() { none } else { 4 * @pass_steps + @sizes.size }
}
