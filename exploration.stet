// Runs a test once for each combination of values that it can read.
import big { Nat }
import ./decisions { Decision, decision_at }
import ./region { Region }
import ./report { Report, report_on }
import ./space { Space }
import ./tracker { Setup, Tracker }
import ./tree { Outcome, Tree, root }

pub type Exploration {
  internal readonly space: Frozen<Space>,
  internal readonly tree: Tree,
  pub readonly runs: Int,
  pub readonly counts: Counts,
}
  claim @counts.total == @space.total and @tree.sizes == @space.diagram.sizes

// How many valid configurations are known to pass, known to fail, and neither.
pub type Counts {
  pub readonly passing: Nat,
  pub readonly failing: Nat,
  pub readonly unexplored: Nat,
  pub readonly total: Nat,
}
  claim @passing.value() + @failing.value() + @unexplored.value() == @total.value()

// A rerun didn't read an option that an earlier run had, though it was given the values that led up
// to that read. So the test depends on something besides its options, such as a value that it
// cached, and no run can stand for the configurations that weren't tried.
pub data Inconsistent { skipped: Text }

Inconsistent is Shown {
  fn text(self) -> Text {
    "the test isn't repeatable: it skipped {@skipped}, which it read before under the same values"
  }
}

pub fn Exploration.new(take space: Space) -> Exploration {
  counts = Counts {
    passing: Nat.zero(),
    failing: Nat.zero(),
    unexplored: space.total,
    total: space.total,
  }

  tree = Tree(space.diagram.sizes)
  Exploration { space: Frozen.of(space), tree, runs: 0, counts }
}

// Whether every valid configuration's outcome is known.
pub fn Exploration.is_complete(self) -> Bool { @tree.next_unexplored() is none }

// Runs the test under one more combination, or returns none if there are none left. If `test`
// itself fails, that's passed on and nothing is recorded, so the same combination is tried next.
pub fn Exploration.run_next<E>(edit self, test: fn(edit Tracker) -> Outcome fails E) -> Outcome?
    fails E | Inconsistent {
  claim if fails { identical(self, old self) }

  leaf = try @tree.next_unexplored()
  path = @tree.path_to(leaf)
  var region = Region.of_settings(path, @space.catalog.options.size)
  run = Setup(@space, region).run(test)

  // The order of the reads isn't compared, since a test's tasks may take turns differently.
  if path.first_where(earlier => not run.consulted.has(earlier.option)) is some(earlier) {
    fail Inconsistent { skipped: @space.catalog.options[earlier.option].name }
  }

  @tree.record(leaf, run, @space.diagram, edit region)
  @counts.settle(@space.diagram.count(region), run.outcome)
  @runs += 1
  if @is_complete() != @counts.unexplored.is_zero() { panic("the counts agree with the tree") }
  run.outcome
}

// Condenses the runs so far. The exploration can go on afterward.
pub fn Exploration.report(self) -> Report { report_on(self) }

// The decision tree of the runs so far.
pub fn Exploration.decisions(self) -> Decision { decision_at(@tree, root, @space.catalog.options) }

// Moves some configurations out of those that are unexplored.
fn Counts.settle(edit self, size: Nat, outcome: Outcome) {
  @unexplored = @unexplored.checked_sub(size) else panic("no configuration is settled twice")
  match outcome {
    :passed => @passing = @passing.add(size)
    :failed(_) => @failing = @failing.add(size)
  }
}
