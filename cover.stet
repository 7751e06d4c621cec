// A set of regions, which can say whether they cover another between them.
import ./diagram { Diagram }
import ./region { Allowed, Region }

// A node of a trie of the regions' terms, in the order that they were read. A test can have a
// condition for each of a million runs, which is too many to search one by one.
type Step {
  option: Size,
  allowed: Allowed,
  next: List<Size> = [],
  // The regions whose last term this is.
  region_ids: List<Size> = [],
}

internal type Cover {
  // A region that has been removed leaves none.
  internal readonly regions: List<Region?> = [],
  // The options that each region restricts, in the order that its run read them.
  options: List<List<Size>> = [],
  // The first step is the trie's root, and has no term.
  steps: List<Step> = [Step { option: 0, allowed: :anything }],
}
  claim @options.size == @regions.size and every id, kept in @regions {
    if kept is some(region) { region.only_restricts(@options[id]) }
  }

internal fn Cover.new() -> Cover { Cover {} }

// `reads` has the options that were read by the run that the region grew from.
internal fn Cover.add(edit self, take region: Region, reads: [Size]) {
  proved require region.only_restricts(reads)
  claim @regions == old @regions + [some(old region)]

  options = reads.filter(option => region.allowed[option] is not :anything)
  var at = 0
  for option in options {
    allowed = region.allowed[option]
    if @steps[at].next.first_where(
      id => @steps[id].option == option and @steps[id].allowed == allowed
    ) is some(id) {
      at = id
    } else {
      id = @steps.size
      @steps.push(Step { option, allowed })
      @steps[at].next.push(id)
      at = id
    }
  }

  @steps[at].region_ids.push(@regions.size)
  @regions.push(region)
  @options.push(options)
}

// Whether every valid configuration in a region is in one of these.
internal fn Cover.covers(self, region: Region, diagram: Diagram) -> Bool {
  proved require @is_for(diagram)
  claim if result {
    every values: List<Size> {
      if diagram.is_valid(values) and region.has(values) { @has(values) }
    }
  }

  @reason_for(region, diagram) is not none
}

// Why a region is covered, if it is. This takes one of its configurations, finds a region that
// holds that one, and then asks about what's outside that holder.
// allow(may-not-terminate): a piece is outside its holder, so each level has one region fewer to try
fn Cover.reason_for(self, region: Region, diagram: Diagram) -> Reason? {
  proved require @is_for(diagram)
  require region.allowed.size == diagram.sizes().size
  claim if result is some(reason) { @is_reason(reason, region, diagram) }

  // A region with no valid configuration has nothing to cover. But the search doesn't say which of
  // its terms the constraints rule out, and dropping any might let a configuration in.
  configuration = diagram.find(region) else return Reason.all_terms(diagram.sizes().size)
  @reason_around(try @find_holder(0, configuration), region, diagram)
}

// The same, given a holder that overlaps the region. Each of the holder's terms cuts off a piece
// that other regions have to cover, and what's left after the last cut is inside the holder.
//
// The cuts are in the order of the holder's reads. If one option decides which other is read,
// cutting by that other first would leave the same work to do in both halves. It's inlined so that
// the recursion takes one frame for each holder.
// allow(may-not-terminate): each piece is outside this holder
inline fn Cover.reason_around(self, id: Size, region: Region, diagram: Diagram) -> Reason? {
  proved require @is_for(diagram) and region.allowed.size == diagram.sizes().size
  claim if result is some(reason) { @is_reason(reason, region, diagram) }

  holder = @regions[id] else panic("a holder hasn't been removed")
  var rest = copy region, reason = Reason.no_terms(diagram.sizes().size)
  for done, option in @options[id] {
    invariant @leaves_only(rest, reason, region, diagram)
    invariant keeps_inside(rest, holder, @options[id][..done], diagram.sizes())

    size = diagram.sizes()[option]
    outside = rest.allowed[option].without(holder.allowed[option], size) else continue
    uncut = replace(edit rest.allowed[option], outside)
    for_piece = try @reason_for(rest, diagram)
    reason.add(for_piece)

    // If the cut made no difference, what covers this piece covers all of those that are left.
    if not for_piece.relies_on[option] { return reason }
    rest.allowed[option] = uncut.shared_with(holder.allowed[option], size)
      else panic("both regions hold the configuration")
  }

  reason.add_terms_of(holder)
  reason
}

// Which of a region's terms it took to show that it's covered, as a flag for each option. It would
// still be covered without its other terms.
type Reason { relies_on: List<Bool> }

fn Reason.no_terms(option_count: Size) -> Reason {
  Reason { relies_on: List.filled(option_count, false) }
}

fn Reason.all_terms(option_count: Size) -> Reason {
  Reason { relies_on: List.filled(option_count, true) }
}

fn Reason.add(edit self, other: Reason) {
  for at, edit flag in @relies_on { flag = flag or other.relies_on[at] }
}

fn Reason.add_terms_of(edit self, region: Region) {
  for at, edit flag in @relies_on { flag = flag or region.allowed[at] is not :anything }
}

// One of the regions that has a configuration, among those at or below a step.
// allow(may-not-terminate): a step's next steps were added after it
fn Cover.find_holder(self, at: Size, configuration: [Size]) -> Size? {
  for id in @steps[at].region_ids {
    if @regions[id] is not none { return id }
  }

  for next in @steps[at].next {
    if not @steps[next].allowed.has(configuration[@steps[next].option]) { continue }
    if @find_holder(next, configuration) is some(id) { return id }
  }

  none
}

// Returns enough of the regions to cover as much as all of them do, with none to spare. Those with
// the most terms are the first to go.
internal fn Cover.without_spares(take self, diagram: Diagram) -> List<Region> {
  proved require @is_for(diagram)
  claim every region in result { (old @regions).has(some(region)) }
  claim every values: List<Size> {
    if diagram.is_valid(values) and (old self).has(values) {
      any region in result { region.has(values) }
    }
  }

  var cover = take self
  var ids = List<Size>.filled_by(cover.regions.size, id => id)
  ids.sort_by_int(id => -(cover.regions[id]?.term_count() else panic("nothing is removed yet")))
  for id in ids {
    invariant every at, kept in cover.regions { kept is none or kept == (old @regions)[at] }
    invariant every values: List<Size> {
      if diagram.is_valid(values) and (old self).has(values) { cover.has(values) }
    }

    region = cover.regions[id].take() else panic("each region is tried once")
    if not cover.covers(region, diagram) { cover.regions[id] = region }
  }

  var remaining = List<Region>()
  spec left = cover.regions
  for at, region in take cover.regions {
    invariant every earlier in left[..at] {
      if earlier is some(kept) { remaining.has(kept) }
    }

    if take region is some(kept) { remaining.push(kept) }
  }

  remaining
}

// The claims above are written in terms of these definitions, which are never compiled.

// Whether one of the regions has a configuration.
internal spec fn Cover.has(self, configuration: [Size]) -> Bool {
  any kept in @regions { kept is some(region) and region.has(configuration) }
}

spec fn Cover.is_for(self, diagram: Diagram) -> Bool {
  every kept in @regions {
    if kept is some(region) { region.allowed.size == diagram.sizes().size }
  }
}

// Whether every valid configuration is covered that meets the region's terms which are relied on.
spec fn Cover.is_reason(self, reason: Reason, region: Region, diagram: Diagram) -> Bool {
  reason.relies_on.size == diagram.sizes().size and every values: List<Size> {
    if diagram.is_valid(values) and meets_terms(values, region, reason) { @has(values) }
  }
}

// Whether the same is true, apart from those that are in the rest of the region. That only differs
// from the region in terms that are relied on.
spec fn Cover.leaves_only(
  self,
  rest: Region,
  reason: Reason,
  region: Region,
  diagram: Diagram,
) -> Bool {
  reason.relies_on.size == diagram.sizes().size
    and rest.allowed.size == region.allowed.size
    and (every option, flag in reason.relies_on {
      flag or rest.allowed.get(option) == region.allowed.get(option)
    })
    and every values: List<Size> {
      if diagram.is_valid(values) and meets_terms(values, region, reason) and not @has(values) {
        meets_terms(values, rest, reason)
      }
    }
}

// Whether the holder allows every value of these options that the region does.
spec fn keeps_inside(region: Region, holder: Region, options: [Size], sizes: [Size]) -> Bool {
  every option in options {
    option < min(sizes.size, min(region.allowed.size, holder.allowed.size))
      and every value in 0..sizes[option] {
        if region.allowed[option].has(value) { holder.allowed[option].has(value) }
      }
  }
}

// Whether a configuration has a value that the region allows for each option that's relied on.
spec fn meets_terms(configuration: [Size], region: Region, reason: Reason) -> Bool {
  every option, allowed in region.allowed {
    if reason.relies_on.get(option) == true {
      configuration.get(option) is some(value) and allowed.has(value)
    }
  }
}
