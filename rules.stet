// Constraints on which combinations of values are valid.
import ./options { Catalog, Option, OptionError }

// A statement about options. `Rule.equals("db", "postgres")` names an option and a value, and the
// other cases say how many of a list of rules hold.
pub type Rule =
  | equals(Text, Text)
  | all_of(List<Rule>)
  | any_of(List<Rule>)
  | at_most(Size, List<Rule>)

pub fn Rule.on(name: Str) -> Rule { :equals(name, "on") }

pub fn Rule.off(name: Str) -> Rule { :equals(name, "off") }

pub fn Rule.one_of(name: Str, values: [Str]) -> Rule {
  :any_of(values.map(value => Rule.equals(name, value)))
}

pub fn Rule.exactly_one(take rules: List<Rule>) -> Rule {
  :all_of([:any_of(rules), :at_most(1, rules)])
}

pub fn Rule.negated(take self) -> Rule { :at_most(0, [self]) }

// Wherever this rule holds, so does the other.
pub fn Rule.requires(take self, take other: Rule) -> Rule { :any_of([@negated(), other]) }

// This rule and the other never hold together.
pub fn Rule.excludes(take self, take other: Rule) -> Rule { :at_most(1, [self, other]) }

// This defines what a constraint means. A configuration has the position of each option's value.
internal spec fn Rule.is_met_by(self, configuration: [Size], options: [Option]) -> Bool {
  match self {
    :equals(name, value) => any at, option in options {
      option.name == name
        and configuration.get(at) is some(chosen)
        and option.values.get(chosen) == value
    }
    :all_of(parts) => parts.count(part => part.is_met_by(configuration, options)) == parts.size
    :any_of(parts) => parts.count(part => part.is_met_by(configuration, options)) > 0
    :at_most(limit, parts) => parts.count(part => part.is_met_by(configuration, options)) <= limit
  }
}

// A rule whose names have been replaced by positions.
internal type Formula =
  | equals(Size, Size)
  | all_of(List<Formula>)
  | any_of(List<Formula>)
  | at_most(Size, List<Formula>)

internal fn resolve(rule: Rule, catalog: Catalog) -> Formula fails OptionError {
  claim if succeeds {
    every values: List<Size> {
      result.is_met_by(values) == rule.is_met_by(values, catalog.options)
    }
  }

  match rule {
    :equals(name, value) => {
      option = catalog.find_option(name)
      :equals(option, catalog.find_value(option, value))
    }
    :all_of(parts) => :all_of(resolve_each(parts, catalog))
    :any_of(parts) => :any_of(resolve_each(parts, catalog))
    :at_most(0, parts) => none_of(resolve_each(parts, catalog))
    :at_most(limit, parts) => :at_most(limit, resolve_each(parts, catalog))
  }
}

internal fn resolve_each(rules: [Rule], catalog: Catalog) -> List<Formula> fails OptionError {
  claim if succeeds {
    result.size == rules.size and every values: List<Size> {
      result.count(formula => formula.is_met_by(values))
        == rules.count(rule => rule.is_met_by(values, catalog.options))
    }
  }

  var formulas = List<Formula>()
  for rule in rules { formulas.push(resolve(rule, catalog)) }
  formulas
}

// Says that each part is false. Said of all of them at once, it would tie their options together.
fn none_of(parts: [Formula]) -> Formula {
  claim every values: List<Size> {
    result.is_met_by(values) == (parts.count(part => part.is_met_by(values)) == 0)
  }

  var each_is_false = List<Formula>()
  for part in parts {
    each_is_false.push(if part is :any_of(inner) { none_of(inner) } else { :at_most(0, [part]) })
  }

  if each_is_false is [only] { only } else { :all_of(each_is_false) }
}

// The same meaning, by positions.
internal spec fn Formula.is_met_by(self, configuration: [Size]) -> Bool {
  match self {
    :equals(option, value) => option < configuration.size and configuration[option] == value
    :all_of(parts) => parts.count(part => part.is_met_by(configuration)) == parts.size
    :any_of(parts) => parts.count(part => part.is_met_by(configuration)) > 0
    :at_most(limit, parts) => parts.count(part => part.is_met_by(configuration)) <= limit
  }
}

internal fn Formula.holds(self, configuration: [Size]) -> Bool {
  claim result == @is_met_by(configuration)

  match self {
    :equals(option, value) => configuration.get(option) == value
    :all_of(parts) => parts.all(part => part.holds(configuration))
    :any_of(parts) => parts.any(part => part.holds(configuration))
    :at_most(limit, parts) => parts.count(part => part.holds(configuration)) <= limit
  }
}

// How many parts it has at any depth, including itself.
internal fn Formula.size(self) -> Int {
  match self {
    :equals(_, _) => 1
    :all_of(parts) | :any_of(parts) | :at_most(_, parts) => 1 + parts.sum(part => part.size())
  }
}
