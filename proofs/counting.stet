// Why `Diagram.count` is right. It chooses a value for one option after another, and
// `completions` says how many configurations each way of choosing so far will turn into.
part of diagram

// In how many ways the options from a level on, and those with no level, can have allowed values
// that lead from a node to `accepted`.
spec fn Diagram.completions(self, region: Region, level: Int, id: Size) -> Int {
  decreases @order.size - level
  claim if id == rejected { result == 0 }

  option = @order.get(level)
    else return if id == accepted { @free_choices(region, @sizes.size) } else { 0 }
  range_list(0, size_of(@sizes, option)).sum(value => if allows(region, option, value) {
    @completions(region, level + 1, child_of(@nodes, id, option, value))
  } else {
    0
  })
}

// The completions of all the ways to reach some nodes.
spec fn Diagram.all_completions(
  self,
  region: Region,
  level: Int,
  ways: [MapEntry<Size, Nat>],
) -> Int {
  ways.sum(entry => entry.value.value() * @completions(region, level, entry.key))
}

// The completions of a node in which the level's option has a value below `end`.
spec fn Diagram.completions_below(
  self,
  region: Region,
  level: Int,
  option: Size,
  id: Size,
  end: Int,
) -> Int {
  range_list(0, end).sum(value => if allows(region, option, value) {
    @completions(region, level + 1, child_of(@nodes, id, option, value))
  } else {
    0
  })
}

// In how many ways the options below `end` that have no level can have allowed values.
spec fn Diagram.free_choices(self, region: Region, end: Int) -> Int {
  decreases end

  if end <= 0 or end > @levels.size { return 1 }
  factor = if @levels[end - 1] is none {
    choice_count(region, end - 1, size_of(@sizes, end - 1))
  } else {
    1
  }

  @free_choices(region, end - 1) * factor
}

// In how many ways all of the options can have allowed values.
spec fn all_choices(region: Region, sizes: [Size]) -> Int {
  last = sizes.last() else return 1
  all_choices(region, sizes[..sizes.size - 1]) * choice_count(region, sizes.size - 1, last)
}

spec fn choice_count(region: Region, option: Int, size: Int) -> Int {
  range_list(0, size).count(value => allows(region, option, value))
}

spec fn allows(region: Region, option: Int, value: Int) -> Bool {
  0 <= value <= Size.largest()
    and region.allowed.get(option) is some(allowed)
    and allowed.has(value)
}

spec fn size_of(sizes: [Size], option: Int) -> Size { sizes.get(option) else 0 }

spec fn child_of(nodes: [Node], id: Size, option: Size, value: Int) -> Size {
  if accepted < id < nodes.size and nodes[id].option == option {
    nodes[id].children.get(value) else rejected
  } else {
    id
  }
}

// Whether a region allows the values that a configuration starts with.
spec fn allows_all(region: Region, start: [Size]) -> Bool {
  every option in 0..start.size { allows(region, option, start[option]) }
}

// How many of a region's configurations a node accepts.
spec fn Diagram.accepted_count(self, id: Size, region: Region) -> Int {
  all_configurations(@sizes).count(values => region.has(values) and accepts(@nodes, id, values))
}

// Whether `part` is the region, with one value chosen for each option above a level.
spec fn Diagram.is_chosen_above(self, part: Region, region: Region, level: Int) -> Bool {
  part.allowed.size == @sizes.size
    and region.allowed.size == @sizes.size
    and every option in 0..@sizes.size {
      if level_of(@levels, option) < level {
        part.allowed[option] is :only(value) and value < @sizes[option]
      } else {
        part.allowed[option] == region.allowed[option]
      }
    }
}

proof fn choices_are_counted(region: Region, option: Size, size: Size) {
  require option < region.allowed.size and region.allowed[option].fits(size)
  claim choice_count(region, option, size) == region.allowed[option].count(size)
}

proof fn extending_multiplies(region: Region, starts: [List<Size>], option: Int, size: Size) {
  require every start in starts { start.size == option }
  decreases size
  claim extended(starts, size).count(values => allows_all(region, values))
    == starts.count(start => allows_all(region, start)) * choice_count(region, option, size)

  if size > 0 {
    extending_multiplies(region, starts, option, size - 1)
    prove every start in starts {
      allows_all(region, start + [size - 1])
        == (allows_all(region, start) and allows(region, option, size - 1))
    }

    prove starts.map(start => start + [size - 1]).count(values => allows_all(region, values))
      == if allows(region, option, size - 1) {
        starts.count(start => allows_all(region, start))
      } else {
        0
      }
  }
}

proof fn choices_multiply(region: Region, sizes: [Size]) {
  decreases sizes.size
  claim all_configurations(sizes).count(values => allows_all(region, values))
    == all_choices(region, sizes)

  if sizes.last() is some(last) {
    earlier = sizes[..sizes.size - 1]
    choices_multiply(region, earlier)
    extending_multiplies(region, all_configurations(earlier), earlier.size, last)
  }
}

proof fn Diagram.only_free_choices_remain(self, part: Region, region: Region, end: Size) {
  require end <= @sizes.size and @is_chosen_above(part, region, @order.size)
  decreases end
  claim all_choices(part, @sizes[..end]) == @free_choices(region, end)

  if end > 0 {
    @only_free_choices_remain(part, region, end - 1)
    if part.allowed[end - 1] is :only(_) and @levels[end - 1] is not none {
      choices_are_counted(part, end - 1, @sizes[end - 1])
    }

    prove choice_count(part, end - 1, @sizes[end - 1])
      == if @levels[end - 1] is none { choice_count(region, end - 1, @sizes[end - 1]) } else { 1 }
  }
}

// Counts those of a node's configurations in which an option has this value.
spec fn Diagram.count_with_value(self, id: Size, region: Region, option: Size, value: Int) -> Int {
  all_configurations(@sizes).count(
    values => region.has(values)
      and accepts(@nodes, id, values)
      and option < values.size
      and values[option] == value
  )
}

proof fn Diagram.count_by_value(self, id: Size, region: Region, option: Size, end: Size) {
  decreases end
  claim range_list(0, end).sum(value => @count_with_value(id, region, option, value))
    == all_configurations(@sizes).count(
      values => region.has(values)
        and accepts(@nodes, id, values)
        and option < values.size
        and values[option] < end
    )

  if end > 0 { @count_by_value(id, region, option, end - 1) }
}

proof fn Diagram.completions_are_counted(
  self,
  part: Region,
  region: Region,
  level: Size,
  id: Size,
) {
  require level <= @order.size and id < @nodes.size and node_level(@nodes, @levels, id) >= level
  require @is_chosen_above(part, region, level)
  decreases @order.size - level
  claim @accepted_count(id, part) == @completions(region, level, id)

  if @order.get(level) is some(option) {
    @count_by_value(id, part, option, @sizes[option])
    prove every value in 0..@sizes[option] {
      @count_with_value(id, part, option, value)
        == if allows(region, option, value) {
          @completions(region, level + 1, child_of(@nodes, id, option, value))
        } else {
          0
        }
    } by {
      narrower = part.with_allowed(option, :only(value))
      child = child_of(@nodes, id, option, value)
      @completions_are_counted(narrower, region, level + 1, child)
      prove every values in all_configurations(@sizes) {
        (part.has(values) and accepts(@nodes, id, values) and values[option] == value)
          == (allows(region, option, value)
            and narrower.has(values)
            and accepts(@nodes, child, values))
      }
    }
  } else {
    prove id <= accepted
    choices_multiply(part, @sizes)
    @only_free_choices_remain(part, region, @sizes.size)
    prove every values in all_configurations(@sizes) {
      part.has(values) == allows_all(part, values)
    }
  }
}

proof fn Diagram.one_more_value(
  self,
  region: Region,
  level: Size,
  option: Size,
  id: Size,
  value: Size,
  paths: Int,
) {
  claim paths * @completions_below(region, level, option, id, value + 1)
    == paths * @completions_below(region, level, option, id, value)
      + if allows(region, option, value) {
        paths * @completions(region, level + 1, child_of(@nodes, id, option, value))
      } else {
        0
      }
}

proof fn Diagram.more_paths(
  self,
  region: Region,
  level: Int,
  ways: [MapEntry<Size, Nat>],
  id: Size,
  sum: Nat,
  paths: Int,
) {
  require sum.value() == paths + if map_get(ways, id) is some(was) { was.value() } else { 0 }
  claim @all_completions(region, level, map_with_entry(ways, id, sum))
    == @all_completions(region, level, ways) + paths * @completions(region, level, id)

  map_sum_with(ways, id, sum, entry => entry.value.value() * @completions(region, level, entry.key))
}
