// The options and their constraints, checked and ready to explore.
import big { Nat }
import ./configurations { all_configurations, fits }
import ./diagram { Diagram }
import ./options { Catalog, Option, OptionError }
import ./region { Region }
import ./rules { Formula, Rule, resolve }

pub type Space {
  internal readonly catalog: Catalog,
  internal readonly constraints: Formula,
  internal readonly diagram: Diagram,
  // How many configurations are valid.
  pub readonly total: Nat,
}
  claim @diagram.sizes == @catalog.options.map(option => option.values.size)
  claim every size in @diagram.sizes { size > 0 }
  claim every values: List<Size> { @diagram.is_valid(values) == @is_valid(values) }
  claim @total.value() == all_configurations(@diagram.sizes).count(values => @is_valid(values))

// Whether a configuration gives each option one of its values, and meets every constraint.
internal spec fn Space.is_valid(self, configuration: [Size]) -> Bool {
  fits(configuration, @catalog.options.map(option => option.values.size))
    and @constraints.is_met_by(configuration)
}

// No configuration meets every constraint. It's refused since a test that's never run would seem
// never to fail.
pub data Contradiction {}

Contradiction is Shown {
  fn text(self) -> Text { "no configuration meets every constraint" }
}

// A configuration is valid if all of the constraints hold in it.
pub fn Space.new(options: [Option], constraints: [Rule] = []) -> Space
    fails OptionError | Contradiction {
  catalog = Catalog.new(options)
  formula = Formula.all_of(constraints.map(rule => resolve(rule, catalog)))
  diagram = Diagram.new(formula, catalog.sizes())
  total = diagram.count(Region.everything(options.size))
  if total.is_zero() { fail Contradiction {} }
  Space { catalog, constraints: formula, diagram, total }
}
