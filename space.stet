// The options and their constraints, checked and ready to explore.
import big { Nat }
import ./diagram { Diagram }
import ./options { Catalog, Option, OptionError }
import ./region { Region }
import ./rules { Formula, Rule, resolve }

pub type Space {
  internal readonly catalog: Catalog,
  constraints: Formula,
  internal readonly diagram: Diagram,
  // How many configurations are valid.
  pub readonly total: Nat,
}

// No configuration meets every constraint. It's refused since a test that's never run would seem
// never to fail.
pub data Contradiction {}

Contradiction is Shown {
  fn text(self) -> Text { "no configuration meets every constraint" }
}

// A configuration is valid if all of the constraints hold in it.
pub fn Space.new(options: [Option], constraints: [Rule] = []) -> Space
    fails OptionError | Contradiction {
  catalog = Catalog.new(options)
  formula = Formula.all_of(constraints.map(rule => resolve(rule, catalog)))
  diagram = Diagram.new(formula, catalog.sizes())
  total = diagram.count(Region.everything(options.size))
  if total.is_zero() { fail Contradiction {} }
  Space { catalog, constraints: formula, diagram, total }
}

// Whether a configuration is valid. This reads the constraints themselves, and not the diagram.
internal fn Space.allows(self, configuration: [Size]) -> Bool { @constraints.holds(configuration) }
