// Works out what a region's terms imply for the other options, all in one go. A search for each
// option and value would take as long as this does, many times over.
part of diagram

// The region without the values that none of its valid configurations has, or none if it has none.
internal fn Diagram.narrowed(self, region: Region) -> Region? {
  claim every values: List<Size> {
    if region.has(values) and @is_valid(values) { result is some(narrow) and narrow.has(values) }
  }

  if not @overlaps(region) { return none }

  dead_ends = @layout.dead_ends_in(@root, region)
  var narrow = copy region
  for level, ids in @layout.reach(@root, region, dead_ends) {
    invariant every values: List<Size> {
      if region.has(values) and @is_valid(values) { narrow.has(values) }
    }

    option = @layout.order[level]
    allowed = region.allowed[option]
    if allowed is :only(_) { continue }
    narrow.allowed[option] = try Allowed.select(@layout.sizes[option], value => {
      allowed.has(value) and ids.any(id => not dead_ends.has(@layout.follow(id, option, value)))
    })
  }

  narrow
}

// Of the nodes that a region reaches from `root`, those that accept none of its configurations.
fn Layout.dead_ends_in(self, root: Size, region: Region) -> Set<Size> {
  claim every dead in result { @is_dead_end(dead, region) }

  var dead_ends = Set.of([rejected])
  for level, ids in reverse @reach(root, region) {
    for id in ids {
      if id <= accepted or @nodes[id].option != @order[level] { continue }
      Node { option, children, next, .. } = @nodes[id]
      var has_way = false
      for value, child in children {
        has_way = has_way or (region.allowed[option].has(value) and not dead_ends.has(child))
      }

      if not has_way or dead_ends.has(next) { dead_ends.add(id) }
    }
  }

  dead_ends
}
