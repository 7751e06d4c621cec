// Gives a test its options' values, and notes which ones it asks for.
import ./options { OptionError }
import ./region { Region, Setting }
import ./space { Space }

// A whole valid configuration is chosen before the test starts, so no series of reads can lead to
// a dead end. A tracker can't be copied, since reads through the copy would be lost.
pub unique type Tracker {
  space: Frozen<Space>,
  configuration: List<Size>,
  // The options that have been read, in the order of their first reads.
  consulted: Set<Size> = Set(),
}
  claim @space.constraints.is_met_by(@configuration)
  claim every method { @is_same_run(old self) }

spec fn Tracker.is_same_run(self, other: Tracker) -> Bool {
  @configuration == other.configuration and identical(@space, other.space)
}

// Whether this run's configuration gives an option this value.
spec fn Tracker.gives(self, name: Str, value: Str) -> Bool {
  option = @space.catalog.position_of(name) else return false
  at = @configuration.get(option) else return false
  @space.catalog.options[option].values.get(at) == value
}

// Whether the read of an option has been noted.
spec fn Tracker.has_noted(self, name: Str) -> Bool {
  @space.catalog.position_of(name) is some(option) and @consulted.has(option)
}

// The region has to have a valid configuration.
internal fn Tracker.start(space: Frozen<Space>, region: Region) -> Tracker {
  configuration = space.diagram.find(region) else panic("a run starts in a region that's possible")
  if not space.constraints.holds(configuration) { panic("the diagram agrees with the constraints") }
  Tracker { space, configuration }
}

// Returns an option's value in this run.
pub fn Tracker.get(edit self, name: Str) -> Text fails OptionError {
  claim if succeeds { @gives(name, result) and @has_noted(name) }

  option = @space.catalog.find_option(name)
  @consulted.add(option)
  @space.catalog.options[option].values[@configuration[option]]
}

// Whether an option has this value. Unlike comparing what `get` returns, it fails on a misspelling.
pub fn Tracker.equals(edit self, name: Str, value: Str) -> Bool fails OptionError {
  claim if succeeds { result == @gives(name, value) and @has_noted(name) }

  option = @space.catalog.find_option(name)
  wanted = @space.catalog.find_value(option, value)
  @consulted.add(option)
  @configuration[option] == wanted
}

pub fn Tracker.is_on(edit self, name: Str) -> Bool fails OptionError {
  claim if succeeds { result == @gives(name, "on") and @has_noted(name) }

  @equals(name, "on")
}

internal fn Tracker.has_read(self, option: Size) -> Bool { @consulted.has(option) }

// What the test has read, in the order of its first reads.
internal fn Tracker.reads(self) -> List<Setting> {
  @consulted.map(option => Setting { option, value: @configuration[option] })
}

// Another tracker for the same run. What's read through it only counts once it has been merged.
internal fn Tracker.fork(self) -> Tracker {
  claim result.is_same_run(self)

  Tracker { space: @space, configuration: @configuration }
}

internal fn Tracker.merge(edit self, fork: Tracker) { @consulted.add_all(fork.consulted) }
