// Grows the region of one run into a short condition, without leaving the runs that were chosen.
part walk

import ./configurations { fits }
import ./diagram { Diagram }
import ./region { Allowed, Region, Setting, has_all }
import ./tree { Branch, Tree, root }

// What's known, and a flag for each node, which is set for the leaves that a region may lead to.
internal data Goal { tree: read Tree, diagram: read Diagram, chosen: [Bool] }

// Whether every valid configuration in a region leads to a chosen leaf.
internal spec fn Goal.permits(self, region: Region) -> Bool {
  region.fits(@diagram.sizes()) and @all_lead_from(root, region)
}

// Whether the same is true of those that have these settings.
internal spec fn Goal.permits_path(self, path: [Setting]) -> Bool {
  (every size in @diagram.sizes() { size > 0 })
    and (every setting in path { setting.fits(@diagram.sizes()) })
    and every values: List<Size> {
      if @diagram.is_valid(values) and has_all(values, path) {
        @tree.leads_to(root, values, @chosen)
      }
    }
}

// `path` leads to a chosen leaf. No term of the result can be dropped, and no
// value can be added to one, unless that value would add no valid configuration.
internal fn Goal.widen(self, path: [Setting]) -> Region {
  claim if @permits_path(path) { @permits(result) }
  claim every values: List<Size> {
    if fits(values, @diagram.sizes()) and has_all(values, path) { result.has(values) }
  }

  claim result.only_restricts(path.map(setting => setting.option))

  var start = Region.of_settings(path, @diagram.sizes().size)
  options = path.map(setting => setting.option)

  // A term that can't be dropped by itself never can be, and that's quickest to find out now.
  droppable = options.filter(option => @can_drop(edit start, option))

  // The latest reads are dropped first. Other runs share the early ones, so where two options are
  // tied together, all of the conditions then tend to name the same one.
  var best = @without_needless_terms(start, droppable.reversed())

  // If dropping one term made another necessary, it's worth starting from the other end too.
  if best.term_count() > options.size - droppable.size {
    other = @without_needless_terms(start, droppable)
    if other != best and @is_better(other, than: best) { best = other }
  }

  // A value that adds nothing now may add something once another option has gained one.
  while @add_values(edit best, options) {}
  best
}

fn Goal.is_better(self, region: Region, than: Region) -> Bool {
  if region.term_count() != than.term_count() { return region.term_count() < than.term_count() }
  @diagram.count(region).compare(@diagram.count(than)) > 0
}

fn Goal.without_needless_terms(self, start: Region, options: [Size]) -> Region {
  claim if @permits(start) { @permits(result) }
  claim start.is_within(result, @diagram.sizes())

  var region = copy start
  for option in options {
    if @can_drop(edit region, option) { region.allowed[option] = :anything }
  }

  region
}

fn Goal.can_drop(self, edit region: Region, option: Size) -> Bool {
  require option < region.allowed.size
  claim region == old region
  claim if result and @permits(region) { @permits(region.with_allowed(option, :anything)) }

  for value in 0..@diagram.sizes()[option] {
    invariant if @permits(region) {
      every earlier in 0..value { @permits(region.with_allowed(option, :only(earlier))) }
    }

    if not region.allowed[option].has(value) and not @can_add(edit region, option, value) {
      return false
    }
  }

  // A configuration that the wider region gains has one of the values that were just tried.
  prove every values: List<Size> {
    if @permits(region)
        and @diagram.is_valid(values)
        and region.with_allowed(option, :anything).has(values) {
      @tree.leads_to(root, values, @chosen)
    }
  } by {
    prove @permits(region.with_allowed(option, :only(values[option])))
  }

  true
}

// Whether the region would keep to the chosen leaves with one more value. It's left as it was.
fn Goal.can_add(self, edit region: Region, option: Size, value: Size) -> Bool {
  require option < @diagram.sizes().size
  claim region == old region
  claim if result and @permits(region) and value < @diagram.sizes()[option] {
    @permits(region.with_allowed(option, :only(value)))
  }

  allowed = replace(edit region.allowed[option], :only(value))
  agrees = @agrees(edit region)
  region.allowed[option] = allowed
  agrees
}

// Adds values to the terms that remain, and returns whether it added any.
fn Goal.add_values(self, edit region: Region, options: [Size]) -> Bool {
  claim if @permits(old region) { @permits(region) }
  claim (old region).is_within(region, @diagram.sizes())

  var has_grown = false
  for option in options {
    // To add a switch's other value is to drop its term, and that has been tried.
    size = @diagram.sizes()[option]
    if size <= 2 or region.allowed[option] is :anything { continue }

    var flags = List.filled_by(size, value => region.allowed[option].has(value))
    spec before = region
    for value in 0..size {
      invariant region == before and flags.size == size
      invariant every each, flag in flags { flag or not before.allowed[option].has(each) }
      invariant if @permits(before) {
        every each, flag in flags {
          if flag { @permits(before.with_allowed(option, :only(each))) }
        }
      }

      if flags[value] or not @can_add(edit region, option, value) { continue }

      // A condition shouldn't list a value that the constraints rule out.
      var added = copy region
      added.allowed[option] = :only(value)
      flags[value] = @diagram.overlaps(added)
      has_grown = has_grown or flags[value]
    }

    region.allowed[option] = Allowed.of_flags(flags) else panic("no value is removed")
  }

  has_grown
}
