// Laws that are about more than one function. Nothing here is compiled into a program.
import ./options { Option }
import ./rules { Rule }

pub proof fn rules_combine_as_named(a: Rule, b: Rule, values: [Size], options: [Option]) {
  spec first = a.is_met_by(values, options)
  spec second = b.is_met_by(values, options)
  claim a.negated().is_met_by(values, options) == not first
  claim a.requires(b).is_met_by(values, options) == (not first or second)
  claim a.excludes(b).is_met_by(values, options) == not (first and second)
}

pub proof fn exactly_one_counts(rules: List<Rule>, values: [Size], options: [Option]) {
  claim Rule.exactly_one(rules).is_met_by(values, options)
    == (rules.count(rule => rule.is_met_by(values, options)) == 1)
}

pub proof fn one_of_takes_any(name: Str, listed: [Str], values: [Size], options: [Option]) {
  claim Rule.one_of(name, listed).is_met_by(values, options)
    == any value in listed { Rule.equals(name, value).is_met_by(values, options) }
}
