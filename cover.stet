// A set of regions, which can say whether they cover another between them.
import ./diagram { Diagram }
import ./region { Allowed, Region }

// A node of a trie of the regions' terms, in the order that they were read. A test can have a
// condition for each of a million runs, which is too many to search one by one.
type Step { option: Size, allowed: Allowed, next: List<Size> = [], ends: List<Size> = [] }

internal type Cover {
  // A region that has been removed leaves none.
  internal readonly regions: List<Region?> = [],
  // The options that each region restricts, in the order that its run read them.
  terms: List<List<Size>> = [],
  // The first step is the trie's root, and has no term.
  steps: List<Step> = [Step { option: 0, allowed: :anything }],
}
  claim @terms.size == @regions.size and every id, kept in @regions {
    if kept is some(region) { region.only_restricts(@terms[id]) }
  }

internal fn Cover.new() -> Cover { Cover {} }

// `reads` has the options that were read by the run that the region grew from.
internal fn Cover.add(edit self, take region: Region, reads: [Size]) {
  proved require region.only_restricts(reads)
  claim @regions == old @regions + [some(old region)]

  terms = reads.filter(option => region.allowed[option] is not :anything)
  var at = 0
  for option in terms {
    allowed = region.allowed[option]
    if @steps[at].next.first_where(
      id => @steps[id].option == option and @steps[id].allowed == allowed
    ) is some(id) {
      at = id
    } else {
      id = @steps.size
      @steps.push(Step { option, allowed })
      @steps[at].next.push(id)
      at = id
    }
  }

  @steps[at].ends.push(@regions.size)
  @regions.push(region)
  @terms.push(terms)
}

// Whether every valid configuration in a region is in one of these.
internal fn Cover.covers(self, region: Region, diagram: Diagram) -> Bool {
  proved require @is_for(diagram)
  claim if result {
    every values: List<Size> {
      if diagram.is_valid(values) and region.has(values) { @has(values) }
    }
  }

  @terms_needed(region, diagram) is not none
}

// If a region is covered, this flags the options whose terms it took to show that. It takes one
// configuration, finds a region that holds it, and then asks about each piece that's outside that.
// allow(may-not-terminate): a piece is outside its holder, so each level has one region fewer to try
fn Cover.terms_needed(self, region: Region, diagram: Diagram) -> List<Bool>? {
  proved require @is_for(diagram)
  require region.allowed.size == diagram.sizes().size
  claim if result is some(needed) {
    needed.size == diagram.sizes().size and every values: List<Size> {
      if diagram.is_valid(values) and meets_terms(values, region, needed) { @has(values) }
    }
  }

  configuration = diagram.find(region) else return List.filled(diagram.sizes().size, true)
  id = try @find_holder(0, configuration)
  holder = @regions[id] else panic("a holder hasn't been removed")

  // The pieces are cut in the order of the holder's reads. If one option decides which other is
  // read, cutting by that other first would leave the same work to do in both halves.
  var rest = copy region, needed = List.filled(diagram.sizes().size, false)
  for done, option in @terms[id] {
    invariant needed.size == diagram.sizes().size and rest.allowed.size == region.allowed.size
    invariant every each, flag in needed {
      flag or rest.allowed.get(each) == region.allowed.get(each)
    }

    invariant every values: List<Size> {
      if diagram.is_valid(values) and meets_terms(values, region, needed) and not @has(values) {
        meets_terms(values, rest, needed)
      }
    }

    invariant every earlier in @terms[id][..done] {
      every value in 0..diagram.sizes()[earlier] {
        if rest.allowed[earlier].has(value) { holder.allowed[earlier].has(value) }
      }
    }

    allowed = copy rest.allowed[option]
    held = holder.allowed[option]
    if allowed is :only(one) and held.has(one) { continue }

    size = diagram.sizes()[option]
    outside =
      Allowed.select(size, value => allowed.has(value) and not held.has(value)) else continue
    rest.allowed[option] = outside
    for_piece = try @terms_needed(rest, diagram)
    needed = List.filled_by(needed.size, each => needed[each] or for_piece[each])

    // If the cut made no difference, what covers this piece covers all of those that are left.
    if not for_piece[option] { return needed }
    rest.allowed[option] = Allowed.select(size, value => allowed.has(value) and held.has(value))
      else panic("both regions hold the configuration")
  }

  List.filled_by(needed.size, each => needed[each] or holder.allowed[each] is not :anything)
}

// allow(may-not-terminate): each step is for a later option
fn Cover.find_holder(self, at: Size, configuration: [Size]) -> Size? {
  for id in @steps[at].ends {
    if @regions[id] is not none { return id }
  }

  for next in @steps[at].next {
    if not @steps[next].allowed.has(configuration[@steps[next].option]) { continue }
    if @find_holder(next, configuration) is some(id) { return id }
  }

  none
}

// Returns enough of the regions to cover as much as all of them do, with none to spare. Those with
// the most terms are the first to go.
internal fn Cover.into_needed(take self, diagram: Diagram) -> List<Region> {
  proved require @is_for(diagram)
  claim every region in result { (old @regions).has(some(region)) }
  claim every values: List<Size> {
    if diagram.is_valid(values) and (old self).has(values) {
      any region in result { region.has(values) }
    }
  }

  var cover = take self
  var ids = List<Size>.filled_by(cover.regions.size, id => id)
  ids.sort_by_int(id => -(cover.regions[id]?.term_count() else panic("nothing is removed yet")))
  for id in ids {
    invariant every at, kept in cover.regions { kept is none or kept == (old @regions)[at] }
    invariant every values: List<Size> {
      if diagram.is_valid(values) and (old self).has(values) { cover.has(values) }
    }

    region = cover.regions[id].take() else panic("each region is tried once")
    if not cover.covers(region, diagram) { cover.regions[id] = region }
  }

  var needed = List<Region>()
  spec left = cover.regions
  for at, region in take cover.regions {
    invariant every earlier in left[..at] {
      if earlier is some(kept) { needed.has(kept) }
    }

    if take region is some(kept) { needed.push(kept) }
  }

  needed
}

// The claims above are written in terms of these definitions, which are never compiled.

// Whether one of the regions has a configuration.
internal spec fn Cover.has(self, configuration: [Size]) -> Bool {
  any kept in @regions { kept is some(region) and region.has(configuration) }
}

spec fn Cover.is_for(self, diagram: Diagram) -> Bool {
  every kept in @regions {
    if kept is some(region) { region.allowed.size == diagram.sizes().size }
  }
}

// Whether a configuration has a value that the region allows for each option that's flagged.
spec fn meets_terms(configuration: [Size], region: Region, flags: [Bool]) -> Bool {
  every option, allowed in region.allowed {
    if flags.get(option) == true {
      configuration.get(option) is some(value) and allowed.has(value)
    }
  }
}
