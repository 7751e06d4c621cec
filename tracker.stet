// Gives a test its options' values, and notes which ones it asks for.
import ./options { OptionError }
import ./region { Region, Setting }
import ./space { Space }
import ./tree { Outcome }

// A whole valid configuration is chosen before the test starts, so no series of reads can lead to
// a dead end.
internal type Setup {
  internal readonly space: Frozen<Space>,
  internal readonly configuration: List<Size>,
}
  claim @space.is_valid(@configuration)

// The options that have been read, in the order of their first reads. Reads that were noted in a
// copy would be lost. Code in a .tests file may copy a value that's only `unique`, but not one that
// has to be finished.
internal unique type Notes { consulted: Set<Size> = Set() } must finish

// A tracker borrows its setup, so it can't outlive its run. That's why the compiler refuses to swap
// it with another run's, which would change its answers and lose its notes.
pub unique type Tracker { internal readonly setup: read Setup, internal readonly notes: Notes }
  // Its answers never change, and it never forgets a read.
  claim every method { identical(@setup, old @setup) and @notes.has_all(old @notes) }

// What a test read, and how it ended.
internal data Run { configuration: List<Size>, consulted: Set<Size>, outcome: Outcome }

// The region has to have a valid configuration.
internal fn Setup.new(space: Frozen<Space>, region: Region) -> Setup {
  proved require region.fits(space.diagram.sizes())
  claim identical(result.space, space) and region.has(result.configuration)

  configuration = space.diagram.find(region) else panic("a run starts in a region that's possible")
  if not space.constraints.holds(configuration) { panic("the diagram agrees with the constraints") }
  Setup { space, configuration }
}

internal fn Setup.run<E>(self, test: fn(edit Tracker) -> Outcome fails E) -> Run fails E {
  claim if succeeds { result.configuration == @configuration }

  var tracker = Tracker { setup: self, notes: Notes() }
  outcome = test(edit tracker) catch e {
    _ = (take tracker.notes).finish()
    fail e
  }

  Run { configuration: @configuration, consulted: (take tracker.notes).finish(), outcome }
}

// Returns an option's value in this run.
pub fn Tracker.get(edit self, name: Str) -> Text fails OptionError {
  claim succeeds == @setup.has_option(name)
  claim if succeeds {
    @setup.gives(name, result) and @setup.adds_read(old @notes, name, @notes)
  }

  @setup.get(name, edit @notes)
}

// Whether an option has this value. Unlike comparing what `get` returns, it fails on a misspelling.
pub fn Tracker.equals(edit self, name: Str, value: Str) -> Bool fails OptionError {
  claim succeeds == @setup.has_value(name, value)
  claim if succeeds {
    result == @setup.gives(name, value) and @setup.adds_read(old @notes, name, @notes)
  }

  @setup.equals(name, value, edit @notes)
}

pub fn Tracker.is_on(edit self, name: Str) -> Bool fails OptionError {
  claim succeeds == @setup.has_value(name, "on")
  claim if succeeds {
    result == @setup.gives(name, "on") and @setup.adds_read(old @notes, name, @notes)
  }

  @equals(name, "on")
}

// Counts what was read from the same setup without this tracker.
internal fn Tracker.merge(edit self, take notes: Notes) {
  claim every option: Size {
    @notes.has(option) == ((old @notes).has(option) or (old notes).has(option))
  }

  @notes.consulted.add_all(notes.finish())
}

internal fn Setup.get(self, name: Str, edit notes: Notes) -> Text fails OptionError {
  option = @space.catalog.find_option(name)
  notes.consulted.add(option)
  @space.catalog.options[option].values[@configuration[option]]
}

internal fn Setup.equals(self, name: Str, value: Str, edit notes: Notes) -> Bool fails OptionError {
  option = @space.catalog.find_option(name)
  wanted = @space.catalog.find_value(option, value)
  notes.consulted.add(option)
  @configuration[option] == wanted
}

internal fn Notes.new() -> Notes { Notes {} }

fn Notes.finish(take self) -> Set<Size> {
  Notes { consulted } = take self
  consulted
}

// What the test read, in the order of its first reads.
internal fn Run.reads(self) -> List<Setting> {
  claim result.size == @consulted.size
  claim every setting in result {
    @consulted.has(setting.option) and @configuration.get(setting.option) == setting.value
  }

  claim every option in @consulted {
    any setting in result { setting.option == option }
  }

  @consulted.map(option => Setting { option, value: @configuration[option] })
}

// The claims above are written in terms of these definitions, which are never compiled.

// Whether a configuration has all the values that the run read. A repeatable test can't tell it
// from the run's own.
internal spec fn Run.stands_for(self, configuration: [Size]) -> Bool {
  every option in @consulted { configuration.get(option) == @configuration.get(option) }
}

// Whether each term of the region is a value that the run read.
internal spec fn Run.has_read_terms_of(self, region: Region) -> Bool {
  region.allowed.size == @configuration.size and every option, allowed in region.allowed {
    allowed is :anything or (allowed == :only(@configuration[option]) and @consulted.has(option))
  }
}

// Whether the configuration gives an option this value.
internal spec fn Setup.gives(self, name: Str, value: Str) -> Bool {
  option = @space.catalog.position_of(name) else return false
  at = @configuration.get(option) else return false
  @space.catalog.options[option].values.get(at) == value
}

spec fn Setup.has_option(self, name: Str) -> Bool { @space.catalog.position_of(name) is not none }

spec fn Setup.has_value(self, name: Str, value: Str) -> Bool {
  @space.catalog.position_of(name) is some(option)
    and any each in @space.catalog.options[option].values { each == value }
}

internal spec fn Notes.has(self, option: Size) -> Bool { @consulted.has(option) }

// Whether none of the other notes is missing from these.
internal spec fn Notes.has_all(self, other: Notes) -> Bool {
  every option in other.consulted { @has(option) }
}

// Whether the notes have gained the read of this option, and nothing else has changed.
internal spec fn Setup.adds_read(self, before: Notes, name: Str, after: Notes) -> Bool {
  @space.catalog.position_of(name) is some(named)
    and every option: Size { after.has(option) == (before.has(option) or option == named) }
}
