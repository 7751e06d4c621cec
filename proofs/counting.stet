// Why `Diagram.count` is right. `completions` says what it works out for each node. The proof
// chooses a value for one option after another, and keeps a stack of the chains that are still to
// be met.
part of diagram

// In how many ways the options from a level up to `end` can have allowed values that a node's chain
// accepts that far.
spec fn Layout.completions(self, region: Region, id: Size, level: Int, end: Int) -> Int {
  decreases @order.size - level
  claim if id == rejected { result == 0 }

  if level >= end { return Int(id != rejected) }
  option = @order.get(level) else return 0
  span_end = @spans[level].end
  inside = range_list(0, size_of(@sizes, option)).sum(value => if allows(region, option, value) {
    @completions(region, child_of(@nodes, id, option, value), level + 1, span_end)
  } else {
    0
  })

  inside * @completions(region, @rest_from(span_end, id), span_end, end)
}

// The completions of just a level's span, in which the level's option has a value below `bound`.
spec fn Layout.completions_below(self, region: Region, id: Size, level: Int, bound: Int) -> Int {
  option = @order.get(level) else return 0
  range_list(0, bound).sum(value => if allows(region, option, value) {
    @completions(region, child_of(@nodes, id, option, value), level + 1, @spans[level].end)
  } else {
    0
  })
}

// Whether each count that's there is right.
spec fn Layout.are_counts(self, counts: [Map<Size, Nat>], region: Region) -> Bool {
  counts.size == @spans.size and every level, table in counts {
    every id, count in table {
      count.value() == @completions(region, id, level, @spans[level].limit)
    }
  }
}

// In how many ways the options below `bound` that have no level can have allowed values.
spec fn Layout.free_choices(self, region: Region, bound: Int) -> Int {
  decreases bound

  if bound <= 0 or bound > @levels.size { return 1 }
  factor = if @levels[bound - 1] is none {
    choice_count(region, bound - 1, size_of(@sizes, bound - 1))
  } else {
    1
  }

  @free_choices(region, bound - 1) * factor
}

// In how many ways all of the options can have allowed values.
spec fn all_choices(region: Region, sizes: [Size]) -> Int {
  last = sizes.last() else return 1
  all_choices(region, sizes[..sizes.size - 1]) * choice_count(region, sizes.size - 1, last)
}

spec fn choice_count(region: Region, option: Int, size: Int) -> Int {
  range_list(0, size).count(value => allows(region, option, value))
}

spec fn allows(region: Region, option: Int, value: Int) -> Bool {
  0 <= value <= Size.largest()
    and region.allowed.get(option) is some(allowed)
    and allowed.has(value)
}

spec fn size_of(sizes: [Size], option: Int) -> Size { sizes.get(option) else 0 }

spec fn child_of(nodes: [Node], id: Size, option: Size, value: Int) -> Size {
  if accepted < id < nodes.size and nodes[id].option == option {
    nodes[id].children.get(value) else rejected
  } else {
    id
  }
}

// Whether a region allows the values that a configuration starts with.
spec fn allows_all(region: Region, start: [Size]) -> Bool {
  every option in 0..start.size { allows(region, option, start[option]) }
}

// Whether the nodes of a chain that are above a level accept a configuration.
spec fn Layout.accepts_above(self, end: Int, id: Size, configuration: [Size]) -> Bool {
  decreases id

  if id <= accepted or id >= @nodes.size { return id == accepted }
  @node_level(id) >= end
    or (@child_accepts(@nodes[id], configuration)
      and @accepts_above(end, @nodes[id].next, configuration))
}

// A chain that has to be met as far as a level. The last frame of a stack is the next to be met.
spec data Frame { id: Size, end: Int }

// Whether the frames divide up all of the levels from this one on, as their spans do.
spec fn Layout.is_stack(self, frames: [Frame], level: Int) -> Bool {
  decreases frames.size

  top = frames.last() else return level == @order.size
  0 <= level <= top.end <= @order.size
    and (level == top.end or @spans[level].limit == top.end)
    and top.id < @nodes.size
    and @node_level(top.id) >= level
    and @is_stack(frames[..frames.size - 1], top.end)
}

spec fn Layout.stack_accepts(self, frames: [Frame], configuration: [Size]) -> Bool {
  every frame in frames { @accepts_above(frame.end, frame.id, configuration) }
}

spec fn Layout.stack_completions(self, region: Region, frames: [Frame], level: Int) -> Int {
  decreases frames.size

  top = frames.last() else return @free_choices(region, @sizes.size)
  @completions(region, top.id, level, top.end)
    * @stack_completions(region, frames[..frames.size - 1], top.end)
}

// How many of a region's configurations a stack accepts.
spec fn Layout.accepted_count(self, frames: [Frame], region: Region) -> Int {
  all_configurations(@sizes).count(values => region.has(values) and @stack_accepts(frames, values))
}

// Whether `part` is the region, with one value chosen for each option above a level.
spec fn Layout.is_chosen_above(self, part: Region, region: Region, level: Int) -> Bool {
  part.allowed.size == @sizes.size
    and region.allowed.size == @sizes.size
    and every option in 0..@sizes.size {
      if level_of(@levels, option) < level {
        part.allowed[option] is :only(value) and value < @sizes[option]
      } else {
        part.allowed[option] == region.allowed[option]
      }
    }
}

proof fn choices_are_counted(region: Region, option: Size, size: Size) {
  require option < region.allowed.size and region.allowed[option].fits(size)
  claim choice_count(region, option, size) == region.allowed[option].count(size)
}

proof fn extending_multiplies(region: Region, starts: [List<Size>], option: Int, size: Size) {
  require every start in starts { start.size == option }
  decreases size
  claim extended(starts, size).count(values => allows_all(region, values))
    == starts.count(start => allows_all(region, start)) * choice_count(region, option, size)

  if size > 0 {
    extending_multiplies(region, starts, option, size - 1)
    prove every start in starts {
      allows_all(region, start + [size - 1])
        == (allows_all(region, start) and allows(region, option, size - 1))
    }

    prove starts.map(start => start + [size - 1]).count(values => allows_all(region, values))
      == if allows(region, option, size - 1) {
        starts.count(start => allows_all(region, start))
      } else {
        0
      }
  }
}

proof fn choices_multiply(region: Region, sizes: [Size]) {
  decreases sizes.size
  claim all_configurations(sizes).count(values => allows_all(region, values))
    == all_choices(region, sizes)

  if sizes.last() is some(last) {
    earlier = sizes[..sizes.size - 1]
    choices_multiply(region, earlier)
    extending_multiplies(region, all_configurations(earlier), earlier.size, last)
  }
}

proof fn Layout.only_free_choices_remain(self, part: Region, region: Region, bound: Size) {
  require bound <= @sizes.size and @is_chosen_above(part, region, @order.size)
  decreases bound
  claim all_choices(part, @sizes[..bound]) == @free_choices(region, bound)

  if bound > 0 {
    @only_free_choices_remain(part, region, bound - 1)
    if part.allowed[bound - 1] is :only(_) and @levels[bound - 1] is not none {
      choices_are_counted(part, bound - 1, @sizes[bound - 1])
    }

    prove choice_count(part, bound - 1, @sizes[bound - 1])
      == if @levels[bound - 1] is none {
        choice_count(region, bound - 1, @sizes[bound - 1])
      } else {
        1
      }
  }
}

// Counts those of a stack's configurations in which an option has this value.
spec fn Layout.count_with_value(
  self,
  frames: [Frame],
  region: Region,
  option: Size,
  value: Int,
) -> Int {
  all_configurations(@sizes).count(
    values => region.has(values)
      and @stack_accepts(frames, values)
      and option < values.size
      and values[option] == value
  )
}

proof fn Layout.count_by_value(self, frames: [Frame], region: Region, option: Size, bound: Size) {
  decreases bound
  claim range_list(0, bound).sum(value => @count_with_value(frames, region, option, value))
    == all_configurations(@sizes).count(
      values => region.has(values)
        and @stack_accepts(frames, values)
        and option < values.size
        and values[option] < bound
    )

  if bound > 0 { @count_by_value(frames, region, option, bound - 1) }
}

proof fn Layout.whole_chain_is_above(self, end: Int, id: Size, values: [Size]) {
  require id < @nodes.size and @node_extent(id) <= end
  decreases id
  claim @accepts_above(end, id, values) == @accepts(id, values)

  if id > accepted { @whole_chain_is_above(end, @nodes[id].next, values) }
}

proof fn Layout.chain_splits(self, middle: Int, end: Int, id: Size, values: [Size]) {
  require id < @nodes.size and middle <= end
  decreases id
  claim @accepts_above(end, id, values)
    == (@accepts_above(middle, id, values) and @accepts_above(end, @rest_from(middle, id), values))

  if id > accepted { @chain_splits(middle, end, @nodes[id].next, values) }
}

proof fn Layout.value_leads_on(self, level: Size, end: Int, id: Size, values: [Size]) {
  require level < @order.size and @spans[level].end <= end and fits(values, @sizes)
  require id < @nodes.size and @node_level(id) >= level

  spec span_end = @spans[level].end
  spec child = child_of(@nodes, id, @order[level], values[@order[level]])
  claim @accepts_above(end, id, values)
    == (@accepts_above(span_end, child, values)
      and @accepts_above(end, @rest_from(span_end, id), values))

  // This is why the count is a product: the span and what's past it are met separately.
  @chain_splits(span_end, end, id, values)
  if @node_level(id) == level { @whole_chain_is_above(span_end, child, values) }
}

proof fn Layout.factor_comes_out(
  self,
  part: Region,
  region: Region,
  frames: [Frame],
  id: Size,
  level: Size,
  later: Int,
  bound: Size,
) {
  require level < @order.size

  spec option = @order[level]

  require every value in 0..bound {
    @count_with_value(frames, part, option, value)
      == later
        * if allows(region, option, value) {
          @completions(region, child_of(@nodes, id, option, value), level + 1, @spans[level].end)
        } else {
          0
        }
  }

  decreases bound

  claim range_list(0, bound).sum(value => @count_with_value(frames, part, option, value))
    == later * @completions_below(region, id, level, bound)

  if bound > 0 {
    @factor_comes_out(part, region, frames, id, level, later, bound - 1)
  }
}

proof fn Diagram.root_is_counted(self, region: Region) {
  spec level_count = @layout.order.size

  require region.fits(@sizes())

  claim @valid_count(region)
    == @layout.completions(region, @root, 0, level_count)
      * @layout.free_choices(region, @sizes().size)

  frames = [Frame { id: @root, end: level_count }]
  @layout.stack_is_counted(region, region, frames, 0)
  prove every values in all_configurations(@sizes()) {
    @layout.stack_accepts(frames, values) == @layout.accepts(@root, values)
  } by {
    @layout.whole_chain_is_above(level_count, @root, values)
  }
}

proof fn Layout.stack_is_counted(self, part: Region, region: Region, frames: [Frame], level: Size) {
  require @is_stack(frames, level) and @is_chosen_above(part, region, level)
  decreases 2 * (@order.size - level) + frames.size
  claim @accepted_count(frames, part) == @stack_completions(region, frames, level)

  if frames.last() is some(top) {
    below = frames[..frames.size - 1]
    if level == top.end {
      @stack_is_counted(part, region, below, level)
      prove every values in all_configurations(@sizes) {
        @stack_accepts(frames, values) == (top.id != rejected and @stack_accepts(below, values))
      }
    } else {
      option = @order[level]
      span_end = @spans[level].end
      waiting = below + [Frame { id: @rest_from(span_end, top.id), end: top.end }]
      later = @stack_completions(region, waiting, span_end)
      prove @is_stack(waiting, span_end)
      @count_by_value(frames, part, option, @sizes[option])
      prove every value in 0..@sizes[option] {
        @count_with_value(frames, part, option, value)
          == later
            * if allows(region, option, value) {
              @completions(region, child_of(@nodes, top.id, option, value), level + 1, span_end)
            } else {
              0
            }
      } by {
        narrower = part.with_allowed(option, :only(value))
        deeper = waiting + [Frame { id: child_of(@nodes, top.id, option, value), end: span_end }]
        @stack_is_counted(narrower, region, deeper, level + 1)
        prove every values in all_configurations(@sizes) {
          (part.has(values) and @stack_accepts(frames, values) and values[option] == value)
            == (allows(region, option, value)
              and narrower.has(values)
              and @stack_accepts(deeper, values))
        } by {
          @value_leads_on(level, top.end, top.id, values)
        }
      }

      prove @accepted_count(frames, part) == range_list(0, @sizes[option])
        .sum(value => @count_with_value(frames, part, option, value))
      @factor_comes_out(part, region, frames, top.id, level, later, @sizes[option])
      prove @stack_completions(region, frames, level)
        == later * @completions_below(region, top.id, level, @sizes[option])
    }
  } else {
    choices_multiply(part, @sizes)
    @only_free_choices_remain(part, region, @sizes.size)
    prove every values in all_configurations(@sizes) {
      part.has(values) == allows_all(part, values)
    }
  }
}
