// A set of regions, which can say whether they cover another between them.
import ./diagram { Diagram }
import ./region { Allowed, Region }

// A node of a trie of the regions' terms, in the order of their options. A test can have a
// condition for each of a million runs, which is too many to search one by one.
type Step { option: Size, allowed: Allowed, next: List<Size> = [], ends: List<Size> = [] }

internal type Cover {
  // A region that has been removed leaves none.
  internal readonly regions: List<Region?> = [],
  // The first step is the trie's root, and has no term.
  steps: List<Step> = [Step { option: 0, allowed: :anything }],
}

internal fn Cover.new() -> Cover { Cover {} }

internal fn Cover.add(edit self, take region: Region) {
  claim @regions == old @regions + [some(old region)]

  var at = 0
  for option, allowed in region.allowed {
    if allowed is :anything { continue }
    if @steps[at].next.first_where(
      id => @steps[id].option == option and @steps[id].allowed == allowed
    ) is some(id) {
      at = id
    } else {
      id = @steps.size
      @steps.push(Step { option, allowed })
      @steps[at].next.push(id)
      at = id
    }
  }

  @steps[at].ends.push(@regions.size)
  @regions.push(region)
}

// Whether every valid configuration in a region is in one of these. It takes one configuration,
// finds a region that holds it, and then asks again about each piece that's outside that region.
// allow(may-not-terminate): a piece is outside its holder, so each level has one region fewer to try
internal fn Cover.covers(self, region: Region, diagram: Diagram) -> Bool {
  proved require @is_for(diagram)
  claim if result {
    every values: List<Size> {
      if diagram.is_valid(values) and region.has(values) { @has(values) }
    }
  }

  configuration = diagram.find(region) else return true
  holder = @find_holder(0, configuration) else return false

  var rest = copy region
  for option, held in holder.allowed {
    invariant every values: List<Size> {
      if diagram.is_valid(values) and region.has(values) and not @has(values) {
        rest.has(values)
          and every earlier in 0..option { holder.allowed[earlier].has(values[earlier]) }
      }
    }

    allowed = region.allowed[option]
    if held is :anything or (allowed is :only(one) and held.has(one)) { continue }

    size = diagram.sizes[option]
    outside =
      Allowed.select(size, value => allowed.has(value) and not held.has(value)) else continue
    rest.allowed[option] = outside
    if not @covers(rest, diagram) { return false }
    rest.allowed[option] = Allowed.select(size, value => allowed.has(value) and held.has(value))
      else panic("both regions hold the configuration")
  }

  true
}

// allow(may-not-terminate): each step is for a later option
fn Cover.find_holder(self, at: Size, configuration: [Size]) -> read Region? {
  from self
  claim if result is some(region) { @regions.has(some(region)) }

  for id in @steps[at].ends {
    if @regions[id] is some(region) { return region }
  }

  for next in @steps[at].next {
    if not @steps[next].allowed.has(configuration[@steps[next].option]) { continue }
    if @find_holder(next, configuration) is some(region) { return region }
  }

  none
}

// Returns enough of the regions to cover as much as all of them do, with none to spare. Those with
// the most terms are the first to go.
internal fn Cover.into_needed(take self, diagram: Diagram) -> List<Region> {
  proved require @is_for(diagram)
  claim every region in result { (old @regions).has(some(region)) }
  claim every values: List<Size> {
    if diagram.is_valid(values) and (old self).has(values) {
      any region in result { region.has(values) }
    }
  }

  var cover = take self
  var ids = List<Size>.filled_by(cover.regions.size, id => id)
  ids.sort_by_int(id => -(cover.regions[id]?.term_count() else panic("nothing is removed yet")))
  for id in ids {
    invariant every at, kept in cover.regions { kept is none or kept == (old @regions)[at] }
    invariant every values: List<Size> {
      if diagram.is_valid(values) and (old self).has(values) { cover.has(values) }
    }

    region = cover.regions[id].take() else panic("each region is tried once")
    if not cover.covers(region, diagram) { cover.regions[id] = region }
  }

  var needed = List<Region>()
  spec left = cover.regions
  for at, region in take cover.regions {
    invariant every earlier in left[..at] {
      if earlier is some(kept) { needed.has(kept) }
    }

    if take region is some(kept) { needed.push(kept) }
  }

  needed
}

// The claims above are written in terms of these definitions, which are never compiled.

// Whether one of the regions has a configuration.
internal spec fn Cover.has(self, configuration: [Size]) -> Bool {
  any kept in @regions { kept is some(region) and region.has(configuration) }
}

spec fn Cover.is_for(self, diagram: Diagram) -> Bool {
  every kept in @regions {
    if kept is some(region) { region.allowed.size == diagram.sizes.size }
  }
}
