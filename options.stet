// The options that a test may read. Inside the package, an option is known by its position among
// the options, and a value by its position among that option's values.

pub data Option { name: Text, values: List<Text> }

// An option whose values are "off" and "on".
pub fn Option.switch(name: Str) -> Option { Option { name, values: ["off", "on"] } }

// An option with any values. Earlier values are tried first, so put the default at the front.
pub fn Option.choice(name: Str, values: [Str]) -> Option {
  Option { name, values: values.map(value => copy value) }
}

// A mistake in the options or the constraints, or in a name that a test asked for.
pub type OptionError =
  | repeated_option(Text)
  | no_values(Text)
  | repeated_value(Text, Text)
  | unknown_option(Text)
  | unknown_value(Text, Text)

OptionError is Shown {
  fn text(self) -> Text {
    match self {
      :repeated_option(name) => "there are two options named {name}"
      :no_values(name) => "the option {name} has no values"
      :repeated_value(name, value) => "the option {name} has the value {value} twice"
      :unknown_option(name) => "there's no option named {name}"
      :unknown_value(name, value) => "the option {name} has no value {value}"
    }
  }
}

// Options that have been checked, and can be found by name.
internal type Catalog { internal readonly options: List<Option>, positions: Map<Text, Size> }
  claim every option in @options { option.values.size > 0 and option.has_distinct_values() }
  claim has_distinct_names(@options)
  claim every name, position in @positions {
    position < @options.size and @options[position].name == name
  }

internal spec fn has_distinct_names(options: [Option]) -> Bool {
  every later in 0..options.size {
    every earlier in 0..later { options[earlier].name != options[later].name }
  }
}

internal spec fn Option.has_distinct_values(self) -> Bool {
  every later in 0..@values.size {
    every earlier in 0..later { @values[earlier] != @values[later] }
  }
}

internal fn Catalog.new(options: [Option]) -> Catalog fails OptionError {
  claim if succeeds { result.options == options }

  var positions = Map<Text, Size>()
  for position, option in options {
    invariant every earlier in options[..position] { positions.has(earlier.name) }

    if positions.has(option.name) { fail :repeated_option(option.name) }
    if option.values.is_empty() { fail :no_values(option.name) }
    positions[option.name] = position

    var seen = Set<Text>()
    for at, value in option.values {
      invariant every earlier in option.values[..at] { seen.has(earlier) }
      invariant every later in 0..at {
        every earlier in 0..later { option.values[earlier] != option.values[later] }
      }

      if seen.has(value) { fail :repeated_value(option.name, value) }
      seen.add(value)
    }
  }

  Catalog { options: copy options, positions }
}

internal spec fn Catalog.position_of(self, name: Str) -> Size? { @positions.get(name) }

internal fn Catalog.find_option(self, name: Str) -> Size fails OptionError {
  claim if succeeds {
    @position_of(name) == result and @options[result].name == name
  }

  @positions.get(name) else fail :unknown_option(name)
}

internal fn Catalog.find_value(self, option: Size, value: Str) -> Size fails OptionError {
  @options[option].values.find_where(each => each == value)
    else fail :unknown_value(@options[option].name, value)
}

// How many values each option has.
internal fn Catalog.sizes(self) -> List<Size> { @options.map(option => option.values.size) }

// An option and one of its values, by their names.
internal fn Catalog.pair_for(self, option: Size, value: Size) -> (Text, Text) {
  (@options[option].name, @options[option].values[value])
}

// A whole configuration, by its names.
internal fn Catalog.pairs_for(self, configuration: [Size]) -> List<(Text, Text)> {
  List.filled_by(@options.size, option => @pair_for(option, configuration[option]))
}

// Whether a configuration gives the option with this name the value with that one.
internal spec fn Catalog.gives(self, configuration: [Size], pair: (Text, Text)) -> Bool {
  any at, option in @options {
    option.name == pair.0
      and configuration.get(at) is some(value)
      and option.values.get(value) == pair.1
  }
}

internal spec fn Catalog.gives_all(self, configuration: [Size], pairs: [(Text, Text)]) -> Bool {
  every pair in pairs { @gives(configuration, pair) }
}
