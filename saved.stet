// The replay lines that an exploration tries first, and how far it has got with them.
import ./replay { ReplayError, pairs_in, setup_for }
import ./space { Space }
import ./tracker { Setup }
import ./tree { Tree }

// A line in a list was refused, for the reason that a replay would give. The first is number 1.
pub data LineError { number: Int, line: Text, reason: ReplayError }

LineError is Shown {
  fn text(self) -> Text { "can't use line {@number}, \"{@line}\": {@reason}" }
}

internal type SavedLines {
  // What a replay of each line would give its test.
  internal readonly setups: List<Setup> = [],
  // How many of them have been run or skipped.
  internal readonly done: Size = 0,
}
  claim @done <= @setups.size

internal fn SavedLines.empty() -> SavedLines { SavedLines {} }

internal fn SavedLines.new(lines: [Str], space: Frozen<Space>) -> SavedLines fails LineError {
  claim if succeeds { result.are_read_from(lines, space) and result.done == 0 }

  var setups = List<Setup>()
  for at, line in lines {
    invariant setups.size == at
      and every earlier in 0..at { is_setup_for(setups[earlier], lines[earlier], space) }

    setup = setup_for(pairs_in(line), space) catch reason {
      fail LineError { number: at + 1, line, reason }
    }

    setups.push(setup)
  }

  SavedLines { setups }
}

// The setup of the line whose turn it is, if there are any left.
internal fn SavedLines.waiting(self) -> read Setup? { @setups.get(@done) }

// Moves past the line that was just run, and any after it that would only repeat a run.
internal fn SavedLines.skip_settled(edit self, tree: Tree) {
  proved require @are_settled_in(tree)
  claim identical(@setups, old @setups) and @done >= old @done and @are_settled_in(tree)
  claim if @waiting() is some(setup) { tree.state_for(setup.configuration) is not :finished(_) }

  while @waiting() is some(setup) and tree.outcome_of(setup.configuration) is not none {
    @done += 1
  }
}

// The claims above are written in terms of these definitions, which are never compiled.

// Whether they're these lines, as a replay would read them and fill them in.
internal spec fn SavedLines.are_read_from(self, lines: [Str], space: Frozen<Space>) -> Bool {
  @setups.size == lines.size and every at, line in lines { is_setup_for(@setups[at], line, space) }
}

// Whether some run stands for each line that's done.
internal spec fn SavedLines.are_settled_in(self, tree: Tree) -> Bool {
  every at, setup in @setups {
    if at < @done { tree.state_for(setup.configuration) is :finished(_) }
  }
}

internal spec fn SavedLines.are_all_done(self) -> Bool { @done == @setups.size }

// Whether a replay accepts this line, and gives its test this setup.
spec fn is_setup_for(setup: Setup, line: Str, space: Frozen<Space>) -> Bool {
  replayed = setup_for(pairs_in(line), space) catch _ { return false }
  identical(setup, replayed) and identical(setup.space, space)
}
