// Condenses some of the runs into a few short conditions.
import big { Nat }
import ./configurations { all_configurations }
import ./cover { Cover }
import ./options { Option, has_distinct_names }
import ./printing { quoted_if_needed }
import ./region { Allowed, Region }
import ./space { Space }
import ./tree { Outcome, Tree }
import ./widening { Goal }

// Says that an option has one of these values.
pub data Term { option: Text, values: List<Text> }

// Holds where all of its terms do. So with no terms, it always holds.
pub data Condition {
  // They're in the order that the options were declared. Conditions share their equal terms.
  terms: List<Frozen<Term>>,
  // How many valid configurations it covers. Other conditions may cover some of them too.
  count: Nat,
  // The outcome of one of those. The others have the same verdict, but may have other messages.
  sample: Outcome,
}

Term is Shown {
  fn text(self) -> Text {
    "{quoted_if_needed(@option)}={@values.map(quoted_if_needed).join("|")}"
  }
}

Condition is Shown {
  fn text(self) -> Text {
    if @terms.is_empty() { "always" } else { @terms.map(term => "{term.value}").join(" and ") }
  }
}

// Keeps what a report's lists of conditions share. There may be a list for each of a million runs,
// so making one mustn't take a step for each node of the tree.
internal type Condenser {
  internal readonly tree: read Tree,
  internal readonly space: read Space,
  names: TermCache,
  // A flag for each node, which is only set while conditions are being made for it.
  chosen: List<Bool>,
}
  claim @tree.is_for(@space.diagram) and @names.options == @space.catalog.options
  claim @chosen.size == @tree.nodes.size and every flag in @chosen { not flag }
  claim every method {
    identical(@tree, old @tree) and identical(@space, old @space)
  }

internal fn Condenser.new(tree: Tree, space: Space) -> Condenser {
  proved require tree.is_for(space.diagram)

  names = TermCache { options: space.catalog.options }
  Condenser { tree, space, names, chosen: List.filled(tree.nodes.size, false) }
}

// Between them, the conditions cover just the valid configurations that lead to these leaves. The
// one that covers the most is first.
internal fn Condenser.conditions_for(edit self, leaves: [Size]) -> List<Condition> {
  proved require @tree.are_finished(leaves)
  claim describe_leaves(result, leaves, @tree, @space)

  set_flags(edit @chosen, leaves, true)
  regions = condense(Goal { tree: @tree, diagram: @space.diagram, chosen: @chosen }, leaves)
  set_flags(edit @chosen, leaves, false)
  conditions_of(regions, proof_only(leaves), @tree, @space, edit @names)
}

fn set_flags(edit flags: List<Bool>, ids: [Size], to: Bool) {
  claim flags.size == old flags.size
  claim every id, flag in flags {
    flag == if ids.has(id) { to } else { (old flags)[id] }
  }

  for id in ids { flags[id] = to }
}

fn conditions_of(
  take regions: List<Region>,
  leaves: ProofOnly<[Size]>,
  tree: Tree,
  space: Space,
  edit names: TermCache,
) -> List<Condition> {
  proved require names.options == space.catalog.options
  proved require every region in regions { region.fits(space.diagram.sizes()) }
  proved require every values: List<Size> {
    if space.is_valid(values) {
      tree.ends_in(leaves, values) == any region in regions { region.has(values) }
    }
  }

  claim names.options == old names.options and describe_leaves(result, leaves, tree, space)

  var conditions = List<Condition>()
  spec all = regions
  for at, region in take regions {
    invariant conditions.size == at and every values: List<Size> {
      every earlier in 0..at {
        if space.is_valid(values) and all[earlier].has(values) {
          conditions[earlier].covers(values, space)
        }
      }
    }

    invariant every condition in conditions { condition.is_right(leaves, tree, space) }

    terms = names.terms_for(region)
    example = space.diagram.find(region) else panic("a region holds the run that it grew from")
    sample = tree.outcome_of(example) else panic("all of a region has been explored")
    prove every values in all_configurations(space.diagram.sizes()) {
      (space.is_valid(values) and all_hold(terms, space.catalog.options, values))
        == (space.diagram.is_valid(values) and region.has(values))
    }

    prove space.is_valid(example) and all_hold(terms, space.catalog.options, example)
    conditions.push(Condition { terms, count: space.diagram.count(region), sample })
  }

  conditions.sort_with((a, b) => a.count.compare(b.count) > 0)
  conditions
}

// Widens each run that the earlier ones don't cover, and then drops what later ones made needless.
fn condense(goal: Goal, leaves: [Size]) -> List<Region> {
  proved require goal.tree.sizes == goal.diagram.sizes()
    and every size in goal.diagram.sizes() { size > 0 }
  proved require every leaf in leaves { goal.chosen.get(leaf) == true }
  claim every region in result { goal.permits(region) }
  claim every values: List<Size> {
    if goal.diagram.is_valid(values) and goal.tree.ends_in(leaves, values) {
      any region in result { region.has(values) }
    }
  }

  var cover = Cover()
  for done, leaf in leaves {
    invariant every kept in cover.regions {
      if kept is some(region) { goal.permits(region) }
    }

    invariant every values: List<Size> {
      if goal.diagram.is_valid(values) and goal.tree.ends_in(leaves[..done], values) {
        cover.has(values)
      }
    }

    path = goal.tree.path_to(leaf)
    if cover.covers(Region.of_settings(path, goal.diagram.sizes().size), goal.diagram) { continue }
    cover.add(goal.widen(path), path.map(setting => setting.option))
  }

  cover.without_spares(goal.diagram)
}

// Makes each term once, since a million conditions may have the same few.
type TermCache { options: [Option], terms: Map<(Size, Allowed), Frozen<Term>> = Map() }
  claim has_distinct_names(@options) and every option in @options { option.has_distinct_values() }
  claim every key, term in @terms {
    key.0 < @options.size and stands_for(term.value, @options[key.0], key.1)
  }

fn TermCache.terms_for(edit self, region: Region) -> List<Frozen<Term>> {
  require region.allowed.size == @options.size
  claim @options == old @options
  claim every values: List<Size> {
    if are_values_of(@options, values) { all_hold(result, @options, values) == region.has(values) }
  }

  var terms = List<Frozen<Term>>()
  for option, allowed in region.allowed {
    invariant every values: List<Size> {
      if are_values_of(@options, values) {
        all_hold(terms, @options, values)
          == every earlier in 0..option { region.allowed[earlier].has(values[earlier]) }
      }
    }

    if allowed is :anything { continue }
    terms.push(@term_for(option, allowed))
  }

  terms
}

fn TermCache.term_for(edit self, option: Size, allowed: Allowed) -> Frozen<Term> {
  require option < @options.size
  claim @options == old @options and stands_for(result.value, @options[option], allowed)

  if @terms.get((option, allowed)) is some(known) { return known }

  var values = List<Text>()
  for at, value in @options[option].values {
    invariant every each, name in @options[option].values {
      values.has(name) == (each < at and allowed.has(each))
    }

    if allowed.has(at) { values.push(value) }
  }

  term = Frozen.of(Term { option: @options[option].name, values })
  @terms[(option, allowed)] = term
  term
}

// The claims above are written in terms of these definitions, which are never compiled.

// Whether each condition is right, and no valid configuration that leads to the leaves is left out.
internal spec fn describe_leaves(
  conditions: [Condition],
  leaves: [Size],
  tree: Tree,
  space: Space,
) -> Bool {
  (every condition in conditions { condition.is_right(leaves, tree, space) })
    and every values: List<Size> {
      if space.is_valid(values) and tree.ends_in(leaves, values) {
        any condition in conditions { condition.covers(values, space) }
      }
    }
}

// Whether every valid configuration that meets the condition leads to one of the leaves, its count
// is the number of those, and its sample is the outcome of one.
spec fn Condition.is_right(self, leaves: [Size], tree: Tree, space: Space) -> Bool {
  (every values: List<Size> {
    if @covers(values, space) { tree.ends_in(leaves, values) }
  })
    and @is_counted(space)
    and any values: List<Size> {
      @covers(values, space) and tree.state_for(values) == :finished(@sample)
    }
}

// Whether a configuration is valid and meets the condition.
internal spec fn Condition.covers(self, configuration: [Size], space: Space) -> Bool {
  space.is_valid(configuration) and all_hold(@terms, space.catalog.options, configuration)
}

internal spec fn Condition.is_counted(self, space: Space) -> Bool {
  @count.value()
    == all_configurations(space.diagram.sizes()).count(values => @covers(values, space))
}

// Whether each option has a value that's listed by every term that names the option.
spec fn all_hold(terms: [Frozen<Term>], options: [Option], configuration: [Size]) -> Bool {
  are_values_of(options, configuration) and every at, option in options {
    every term in terms {
      if term.option == option.name { term.values.has(option.values[configuration[at]]) }
    }
  }
}

spec fn are_values_of(options: [Option], configuration: [Size]) -> Bool {
  configuration.size == options.size
    and every at, option in options { configuration[at] < option.values.size }
}

spec fn stands_for(term: Term, option: Option, allowed: Allowed) -> Bool {
  term.option == option.name
    and every at, value in option.values { term.values.has(value) == allowed.has(at) }
}
