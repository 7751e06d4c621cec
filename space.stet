// The options and their constraints, checked and ready to explore.
import big { Nat }
import ./configurations { all_configurations, each_is_listed_once, fits }
import ./diagram { Diagram }
import ./options { Catalog, Option, OptionError }
import ./region { Region }
import ./rules { Formula, Rule, resolve_each }

pub type Space {
  internal readonly catalog: Catalog,
  internal readonly constraints: Formula,
  internal readonly diagram: Diagram,
  // How many configurations are valid.
  pub readonly total: Nat,
}
  claim @diagram.sizes() == @catalog.options.map(option => option.values.size)
  claim every size in @diagram.sizes() { size > 0 }
  claim every values: List<Size> { @diagram.is_valid(values) == @is_valid(values) }
  claim @total.value() == all_configurations(@diagram.sizes()).count(values => @is_valid(values))

// Whether a configuration gives each option one of its values, and meets every constraint.
internal spec fn Space.is_valid(self, configuration: [Size]) -> Bool {
  fits(configuration, @catalog.options.map(option => option.values.size))
    and @constraints.is_met_by(configuration)
}

// No configuration meets every constraint. It's refused since a test that's never run would seem
// never to fail.
pub data Contradiction {}

Contradiction is Shown {
  fn text(self) -> Text { "no configuration meets every constraint" }
}

// A configuration is valid if all of the constraints hold in it.
pub fn Space.new(options: [Option], constraints: [Rule] = []) -> Space
    fails OptionError | Contradiction {
  claim if succeeds {
    result.catalog.options == options and every values: List<Size> {
      result.is_valid(values) == is_allowed(values, options, constraints)
    }
  }

  claim if fails Contradiction(_) {
    every values: List<Size> { not is_allowed(values, options, constraints) }
  }

  catalog = Catalog.new(options)
  formula = Formula.all_of(resolve_each(constraints, catalog))
  diagram = Diagram.new(formula, catalog.sizes())
  total = diagram.count(Region.everything(options.size))
  prove every values: List<Size> {
    if diagram.is_valid(values) { all_configurations(diagram.sizes()).has(values) }
  } by {
    each_is_listed_once(values, diagram.sizes())
  }

  if total.is_zero() { fail Contradiction {} }
  Space { catalog, constraints: formula, diagram, total }
}

// What a valid configuration is, in terms of what the caller declared.
spec fn is_allowed(configuration: [Size], options: [Option], constraints: [Rule]) -> Bool {
  fits(configuration, options.map(option => option.values.size))
    and every rule in constraints { rule.is_met_by(configuration, options) }
}
