// Condenses the runs that had one verdict into a few short conditions.
import big { Nat }
import ./cover { Cover }
import ./options { Option }
import ./region { Allowed, Region }
import ./space { Space }
import ./tree { Outcome, Tree, Verdict }
import ./widening { Goal }

// Says that an option has one of these values.
pub data Term { option: Text, values: List<Text> }

// Holds where all of its terms do. So with no terms, it always holds.
pub data Condition {
  // They're in the order that the options were declared. Conditions share their equal terms.
  terms: List<Frozen<Term>>,
  // How many valid configurations it covers. Other conditions may cover some of them too.
  count: Nat,
  // The outcome of one of those. The others have the same verdict, but may have other messages.
  sample: Outcome,
}

Term is Shown {
  fn text(self) -> Text { "{@option}={@values.join("|")}" }
}

Condition is Shown {
  fn text(self) -> Text {
    if @terms.is_empty() { "always" } else { @terms.map(term => "{term.value}").join(" and ") }
  }
}

// Between them, the conditions cover just the valid configurations that are known to have this
// verdict. The one that covers the most is first.
internal fn conditions_for(verdict: Verdict, tree: Tree, space: Space) -> List<Condition> {
  var shared_terms = Map<(Size, Allowed), Frozen<Term>>(), conditions = List<Condition>()
  for region in take condense(Goal { tree, diagram: space.diagram, verdict }) {
    var terms = List<Frozen<Term>>()
    for option, allowed in region.allowed {
      if allowed is :anything { continue }
      terms.push(shared_terms.get_or_insert_by((option, allowed), () => {
        Frozen.of(term_for(space.catalog.options[option], allowed))
      }))
    }

    example = space.diagram.find(region) else panic("a region holds the run that it grew from")
    sample = tree.outcome_of(example) else panic("all of a region has been explored")
    conditions.push(Condition { terms, count: space.diagram.count(region), sample })
  }

  conditions.sort_with((a, b) => a.count.compare(b.count) > 0)
  conditions
}

// Widens each run that the earlier ones don't cover, and then drops what later ones made needless.
fn condense(goal: Goal) -> List<Region> {
  claim every region in result { goal.permits(region) }

  var cover = Cover()
  for id, node in goal.tree.nodes {
    invariant every kept in cover.regions {
      if kept is some(region) { goal.permits(region) }
    }

    if not (node.state is :finished(outcome) and outcome.verdict() == goal.verdict) { continue }
    path = goal.tree.path_to(id)
    if cover.covers(Region.of_settings(path, goal.diagram.sizes.size), goal.diagram) { continue }
    cover.add(goal.widen(path))
  }

  cover.into_needed(goal.diagram)
}

fn term_for(option: Option, allowed: Allowed) -> Term {
  var values = List<Text>()
  for at, value in option.values {
    if allowed.has(at) { values.push(value) }
  }

  Term { option: option.name, values }
}
