// Condenses the runs that had one verdict into a few short conditions.
import big { Nat }
import ./configurations { all_configurations }
import ./cover { Cover }
import ./options { Option, has_distinct_names }
import ./region { Allowed, Region }
import ./space { Space }
import ./tree { Outcome, Tree, Verdict, leaf_for }
import ./widening { Goal }

// Says that an option has one of these values.
pub data Term { option: Text, values: List<Text> }

// Holds where all of its terms do. So with no terms, it always holds.
pub data Condition {
  // They're in the order that the options were declared. Conditions share their equal terms.
  terms: List<Frozen<Term>>,
  // How many valid configurations it covers. Other conditions may cover some of them too.
  count: Nat,
  // The outcome of one of those. The others have the same verdict, but may have other messages.
  sample: Outcome,
}

Term is Shown {
  fn text(self) -> Text { "{@option}={@values.join("|")}" }
}

Condition is Shown {
  fn text(self) -> Text {
    if @terms.is_empty() { "always" } else { @terms.map(term => "{term.value}").join(" and ") }
  }
}

// Between them, the conditions cover just the valid configurations that are known to have this
// verdict. The one that covers the most is first.
internal fn conditions_for(verdict: Verdict, tree: Tree, space: Space) -> List<Condition> {
  proved require tree.is_for(space.diagram)
  claim every condition in result { condition.is_right(verdict, tree, space) }
  claim every values: List<Size> {
    if space.is_valid(values) and tree.verdict_for(values) == verdict {
      any condition in result { condition.covers(values, space) }
    }
  }

  var names = TermCache { options: space.catalog.options }, conditions = List<Condition>()
  regions = condense(Goal { tree, diagram: space.diagram, verdict })
  spec all = regions
  for at, region in take regions {
    invariant conditions.size == at and every values: List<Size> {
      every earlier in 0..at {
        if space.is_valid(values) and all[earlier].has(values) {
          conditions[earlier].covers(values, space)
        }
      }
    }

    invariant every condition in conditions { condition.is_right(verdict, tree, space) }

    terms = names.terms_for(region)
    example = space.diagram.find(region) else panic("a region holds the run that it grew from")
    sample = tree.outcome_of(example) else panic("all of a region has been explored")
    prove every values in all_configurations(space.diagram.sizes) {
      (space.is_valid(values) and all_hold(terms, space.catalog.options, values))
        == (space.diagram.is_valid(values) and region.has(values))
    }

    prove space.is_valid(example) and all_hold(terms, space.catalog.options, example)
    conditions.push(Condition { terms, count: space.diagram.count(region), sample })
  }

  conditions.sort_with((a, b) => a.count.compare(b.count) > 0)
  conditions
}

// Widens each run that the earlier ones don't cover, and then drops what later ones made needless.
fn condense(goal: Goal) -> List<Region> {
  proved require goal.tree.sizes == goal.diagram.sizes
    and every size in goal.diagram.sizes { size > 0 }
  claim every region in result { goal.permits(region) }
  claim every values: List<Size> {
    if goal.diagram.is_valid(values) and goal.tree.verdict_for(values) == goal.verdict {
      any region in result { region.has(values) }
    }
  }

  var cover = Cover()
  for id, node in goal.tree.nodes {
    invariant every kept in cover.regions {
      if kept is some(region) { goal.permits(region) }
    }

    invariant every values: List<Size> {
      if goal.diagram.is_valid(values)
          and goal.tree.verdict_for(values) == goal.verdict
          and leaf_for(goal.tree.nodes, values) < id {
        cover.has(values)
      }
    }

    if not (node.state is :finished(outcome) and outcome.verdict() == goal.verdict) { continue }
    path = goal.tree.path_to(id)
    if cover.covers(Region.of_settings(path, goal.diagram.sizes.size), goal.diagram) { continue }
    cover.add(goal.widen(path))
  }

  cover.into_needed(goal.diagram)
}

// Makes each term once, since a million conditions may have the same few.
type TermCache { options: [Option], terms: Map<(Size, Allowed), Frozen<Term>> = Map() }
  claim has_distinct_names(@options) and every option in @options { option.has_distinct_values() }
  claim every key, term in @terms {
    key.0 < @options.size and stands_for(term.value, @options[key.0], key.1)
  }

fn TermCache.terms_for(edit self, region: Region) -> List<Frozen<Term>> {
  require region.allowed.size == @options.size
  claim @options == old @options
  claim every values: List<Size> {
    if are_values_of(@options, values) { all_hold(result, @options, values) == region.has(values) }
  }

  var terms = List<Frozen<Term>>()
  for option, allowed in region.allowed {
    invariant every values: List<Size> {
      if are_values_of(@options, values) {
        all_hold(terms, @options, values)
          == every earlier in 0..option { region.allowed[earlier].has(values[earlier]) }
      }
    }

    if allowed is :anything { continue }
    terms.push(@term_for(option, allowed))
  }

  terms
}

fn TermCache.term_for(edit self, option: Size, allowed: Allowed) -> Frozen<Term> {
  require option < @options.size
  claim @options == old @options and stands_for(result.value, @options[option], allowed)

  if @terms.get((option, allowed)) is some(known) { return known }

  var values = List<Text>()
  for at, value in @options[option].values {
    invariant every each, name in @options[option].values {
      values.has(name) == (each < at and allowed.has(each))
    }

    if allowed.has(at) { values.push(value) }
  }

  term = Frozen.of(Term { option: @options[option].name, values })
  @terms[(option, allowed)] = term
  term
}

// The claims above are written in terms of these definitions, which are never compiled.

// Whether every valid configuration that meets the condition is known to have this verdict, its
// count is the number of those, and its sample is the outcome of one.
spec fn Condition.is_right(self, verdict: Verdict, tree: Tree, space: Space) -> Bool {
  (every values: List<Size> {
    if @covers(values, space) { tree.verdict_for(values) == verdict }
  })
    and @is_counted(space)
    and any values: List<Size> {
      @covers(values, space) and tree.state_for(values) == :finished(@sample)
    }
}

// Whether a configuration is valid and meets the condition.
internal spec fn Condition.covers(self, configuration: [Size], space: Space) -> Bool {
  space.is_valid(configuration) and all_hold(@terms, space.catalog.options, configuration)
}

internal spec fn Condition.is_counted(self, space: Space) -> Bool {
  @count.value() == all_configurations(space.diagram.sizes).count(values => @covers(values, space))
}

// Whether each option has a value that's listed by every term that names the option.
spec fn all_hold(terms: [Frozen<Term>], options: [Option], configuration: [Size]) -> Bool {
  are_values_of(options, configuration) and every at, option in options {
    every term in terms {
      if term.option == option.name { term.values.has(option.values[configuration[at]]) }
    }
  }
}

spec fn are_values_of(options: [Option], configuration: [Size]) -> Bool {
  configuration.size == options.size
    and every at, option in options { configuration[at] < option.values.size }
}

spec fn stands_for(term: Term, option: Option, allowed: Allowed) -> Bool {
  term.option == option.name
    and every at, value in option.values { term.values.has(value) == allowed.has(at) }
}
