// Gives a test its options' values, and notes which ones it asks for.
import ./options { OptionError }
import ./region { Region, Setting }
import ./space { Space }

// A whole valid configuration is chosen before the test starts, so no series of reads can lead to
// a dead end. A tracker can't be copied, since reads through the copy would be lost.
pub unique type Tracker {
  space: Frozen<Space>,
  configuration: List<Size>,
  // The options that have been read, in the order of their first reads.
  consulted: Set<Size> = Set(),
}
  claim @space.constraints.is_met_by(@configuration)
  claim every pub method { @configuration == old @configuration }

// The region has to have a valid configuration.
internal fn Tracker.start(space: Frozen<Space>, region: Region) -> Tracker {
  configuration = space.diagram.find(region) else panic("a run starts in a region that's possible")
  if not space.constraints.holds(configuration) { panic("the diagram agrees with the constraints") }
  Tracker { space, configuration }
}

// Returns an option's value in this run.
pub fn Tracker.get(edit self, name: Str) -> Text fails OptionError {
  option = @space.catalog.find_option(name)
  @consulted.add(option)
  @space.catalog.options[option].values[@configuration[option]]
}

// Whether an option has this value. Unlike comparing what `get` returns, it fails on a misspelling.
pub fn Tracker.equals(edit self, name: Str, value: Str) -> Bool fails OptionError {
  option = @space.catalog.find_option(name)
  wanted = @space.catalog.find_value(option, value)
  @consulted.add(option)
  @configuration[option] == wanted
}

pub fn Tracker.is_on(edit self, name: Str) -> Bool fails OptionError { @equals(name, "on") }

internal fn Tracker.has_read(self, option: Size) -> Bool { @consulted.has(option) }

// What the test has read, in the order of its first reads.
internal fn Tracker.reads(self) -> List<Setting> {
  @consulted.map(option => Setting { option, value: @configuration[option] })
}

// Another tracker for the same run. What's read through it only counts once it has been merged.
internal fn Tracker.fork(self) -> Tracker {
  Tracker { space: @space, configuration: @configuration }
}

internal fn Tracker.merge(edit self, fork: Tracker) { @consulted.add_all(fork.consulted) }
