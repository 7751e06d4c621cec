// Runs a test once, under values that the caller chooses.
import ./lines { Malformed, read_line }
import ./options { Catalog }
import ./region { Region }
import ./space { Space }
import ./tracker { Setup, Tracker }
import ./tree { Outcome }

pub data Replay {
  outcome: Outcome,
  // Every option with its value, in their declared order.
  configuration: List<(Text, Text)>,
  // The options that the test read, in the order of their first reads.
  reads: List<Text>,
}

// Why a replay was refused. An unknown name isn't reported as an OptionError, since the test's own
// reads can fail with one of those, and a caller has to be able to tell the two apart.
pub type ReplayError =
  | malformed_line(Text)
  | unknown_option(Text)
  | unknown_value(Text, Text)
  | given_twice(Text)
  | no_valid_configuration

ReplayError is Shown {
  fn text(self) -> Text {
    match self {
      :malformed_line(part) =>
        "the replay line is malformed: \"{part}\" can't be read as option=value"
      :unknown_option(name) => "there's no option named {name}"
      :unknown_value(name, value) => "the option {name} has no value {value}"
      :given_twice(name) => "the option {name} is given twice"
      :no_valid_configuration => "no valid configuration has these values together"
    }
  }
}

internal fn run_once<E>(
  space: Frozen<Space>,
  pairs: [(Text, Text)],
  test: fn(edit Tracker) -> Outcome fails E,
) -> Replay fails E | ReplayError {
  claim if succeeds { result.is_valid_for(pairs, space) }

  run = setup_for(pairs, space).run(test)
  Replay {
    outcome: run.outcome,
    configuration: space.catalog.pairs_for(run.configuration),
    reads: run.consulted.map(option => space.catalog.options[option].name),
  }
}

// The pairs of option and value in a replay line.
internal fn pairs_in(line: Str) -> List<(Text, Text)> fails ReplayError {
  read_line(line) catch Malformed { part } { fail :malformed_line(part) }
}

// What a replay of these pairs gives its test.
internal fn setup_for(pairs: [(Text, Text)], space: Frozen<Space>) -> Setup fails ReplayError {
  claim if succeeds {
    identical(result.space, space) and space.catalog.gives_all(result.configuration, pairs)
  }

  claim if fails :no_valid_configuration {
    every values: List<Size> {
      not (space.is_valid(values) and space.catalog.gives_all(values, pairs))
    }
  }

  region = region_for(pairs, space.catalog)
  if not space.diagram.overlaps(region) { fail :no_valid_configuration }
  Setup(space, region)
}

fn region_for(pairs: [(Text, Text)], catalog: Catalog) -> Region fails ReplayError {
  claim never fails :no_valid_configuration
  claim if succeeds { has_just(result, pairs, catalog) }

  var region = Region.everything(catalog.options.size)
  for done, (name, value) in pairs {
    invariant has_just(region, pairs[..done], catalog)

    option = catalog.find_option(name) catch _ { fail :unknown_option(name) }
    chosen = catalog.find_value(option, value) catch _ { fail :unknown_value(name, value) }
    if region.allowed[option] is not :anything { fail :given_twice(name) }
    region.allowed[option] = :only(chosen)
  }

  region
}

// The claims above are written in terms of these definitions, which are never compiled.

// Whether its configuration is a valid one that has all of these pairs.
internal spec fn Replay.is_valid_for(self, pairs: [(Text, Text)], space: Space) -> Bool {
  any values: List<Size> {
    space.is_valid(values)
      and space.catalog.gives_all(values, pairs)
      and @configuration.size == values.size
      and every at, option in space.catalog.options {
        @configuration[at].0 == option.name and @configuration[at].1 == option.values[values[at]]
      }
  }
}

// Whether a region has the configurations that have all of these pairs, and no others.
spec fn has_just(region: Region, pairs: [(Text, Text)], catalog: Catalog) -> Bool {
  region.fits(catalog.options.map(option => option.values.size)) and every values: List<Size> {
    if values.size == catalog.options.size {
      region.has(values) == catalog.gives_all(values, pairs)
    }
  }
}
