import ./options { Option }

fn catalog() -> Catalog {
  Catalog.new([Option.switch("a"), Option.switch("b"), Option.choice("db", ["x", "y", "z"])])
}

// Whether the rule holds with neither switch on, with only b, with only a, and with both.
fn truth_table(rule: Rule) -> Text {
  formula = resolve(rule, catalog())
  List.filled_by(4, row => if formula.holds([row / 2, row % 2, 1]) { "T" } else { "F" }).join("")
}

test truth_table {
  Rule.on("a")                                   => "FFTT"
  Rule.off("b")                                  => "TFTF"
  Rule.on("a").negated()                         => "TTFF"
  Rule.on("a").requires(Rule.on("b"))            => "TTFT"
  Rule.on("a").excludes(Rule.on("b"))            => "TTTF"
  Rule.all_of([Rule.on("a"), Rule.on("b")])      => "FFFT"
  Rule.any_of([Rule.on("a"), Rule.on("b")])      => "FTTT"
  Rule.at_most(0, [Rule.on("a"), Rule.on("b")])  => "TFFF"
  Rule.exactly_one([Rule.on("a"), Rule.on("b")]) => "FTTF"
  Rule.one_of("db", ["y", "z"])                  => "TTTT"
  Rule.one_of("db", ["x", "z"])                  => "FFFF"
  Rule.all_of([])                                => "TTTT"
  Rule.any_of([])                                => "FFFF"
}

test "a misspelled name is refused, however deep it is" {
  expect resolve(Rule.on("a").requires(Rule.on("c")), catalog()) fails :unknown_option("c")
  expect resolve(Rule.on("db").negated(), catalog()) fails :unknown_value("db", "on")
}
