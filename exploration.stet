// Runs a test once for each combination of values that it can read.
part proofs/exploration

import big { Nat }
import ./configurations { all_configurations }
import ./decisions { Decision, decision_at }
import ./kinds { whole_message }
import ./region { Region, Setting }
import ./report { Report, report_on }
import ./saved { LineError, SavedLines }
import ./space { Space }
import ./tracker { Run, Setup, Tracker }
import ./tree { Outcome, Tree, Verdict, is_open_leaf, root }

pub type Exploration {
  internal readonly space: Frozen<Space>,
  internal readonly tree: Tree,
  pub readonly runs: Int,
  pub readonly counts: Counts,
  internal readonly saved: SavedLines,
  // What each run read and returned. Only claims use it, so it isn't stored.
  internal readonly history: ProofOnly<List<Run>> = proof_only([]),
}
  claim @counts.total == @space.total and @tree.sizes == @space.diagram.sizes()
  claim @runs == @history.size and every run in @history { @space.is_valid(run.configuration) }
  // Each valid configuration has one run that stands for it and that run's outcome, or else it has
  // none and is waiting for one.
  claim every values: List<Size> {
    if @space.is_valid(values) { is_recorded(@tree, @history, values) }
  }
  claim @counts.passing.value() == known_count(@space, @history, :passing)
  claim @counts.failing.value() == known_count(@space, @history, :failing)
  claim @counts.unexplored.value() == unknown_count(@space, @history)
  // Each run takes care of at least one line, while there are any. A line is only done once some
  // run stands for it, and none stands for the next.
  claim every setup in @saved.setups { identical(setup.space, @space) }
  claim min(@runs, @saved.setups.size) <= @saved.done and @saved.are_settled_in(@tree)
  claim if @saved.waiting() is some(setup) { @tree.state_for(setup.configuration) is :unexplored }

// How many valid configurations are known to pass, known to fail, and neither.
pub type Counts {
  pub readonly passing: Nat,
  pub readonly failing: Nat,
  pub readonly unexplored: Nat,
  pub readonly total: Nat,
}
  claim @passing.value() + @failing.value() + @unexplored.value() == @total.value()

// A rerun didn't read an option that an earlier run had, though it was given the values that led up
// to that read. So the test depends on something besides its options, such as a value that it
// cached, and no run can stand for the configurations that weren't tried.
pub data Inconsistent { skipped: Text }

Inconsistent is Shown {
  fn text(self) -> Text {
    "the test isn't repeatable: it skipped {@skipped}, which it read before under the same values"
  }
}

pub fn Exploration.new(take space: Space) -> Exploration {
  claim identical(result.space.value, old space) and result.history.is_empty()

  counts = Counts {
    passing: Nat.zero(),
    failing: Nat.zero(),
    unexplored: space.total,
    total: space.total,
  }

  tree = Tree(space.diagram.sizes())
  Exploration { space: Frozen.of(space), tree, runs: 0, counts, saved: SavedLines.empty() }
}

// An exploration that starts with these replay lines, in order. A line is skipped if an earlier run
// already stands for its configuration.
pub fn Exploration.from_lines(take space: Space, lines: [Str]) -> Exploration fails LineError {
  claim if succeeds {
    identical(result.space.value, old space)
      and result.history.is_empty()
      and result.starts_with(lines)
  }

  var exploration = Exploration(space)
  exploration.saved = SavedLines(lines, exploration.space)
  exploration
}

// Whether every valid configuration's outcome is known.
pub fn Exploration.is_complete(self) -> Bool {
  claim if result { @counts.unexplored.value() == 0 and @saved.are_all_done() }

  prove if @tree.next_unexplored() is none {
    every values in all_configurations(@space.diagram.sizes()) {
      not (@space.is_valid(values) and verdict_in(@history, values) is none)
    }
  }

  @tree.next_unexplored() is none
}

// Runs the test under one more combination, or returns none if there are none left. If `test`
// itself fails, that's passed on and nothing is recorded, so the same combination is tried next.
pub fn Exploration.run_next<E>(edit self, test: fn(edit Tracker) -> Outcome fails E) -> Outcome?
    fails E | Inconsistent {
  claim identical(@space, old @space) and identical(@saved.setups, old @saved.setups)
  claim if fails or result is none { identical(self, old self) }
  claim if succeeds { (result is none) == (old self).is_complete() }
  claim @runs <= old @runs + 1

  // The history gains the run that was made, and the earlier ones stay as they were.
  claim if succeeds and result is some(outcome) {
    any Setup.run(_, _) returned run {
      identical(@history, old @history + [run]) and run.outcome == outcome
    }
  }

  // If a line is waiting, the run has its configuration.
  claim before Setup.run(setup, _) {
    if (old @saved).waiting() is some(line) { identical(setup, line) }
  }

  var turn = try @next_turn()
  run = turn.setup.run(test)

  // The order of the reads isn't compared, since a test's tasks may take turns differently.
  if turn.path.first_where(earlier => not run.consulted.has(earlier.option)) is some(earlier) {
    fail Inconsistent { skipped: @space.catalog.options[earlier.option].name }
  }

  @record(turn.leaf, run, edit turn.region)
  if @is_complete() != @counts.unexplored.is_zero() { panic("the counts agree with the tree") }
  run.outcome
}

// Makes runs until there are none left, or there have been `max_runs` in all.
internal fn Exploration.run_up_to<E>(
  edit self,
  max_runs: Size?,
  test: fn(edit Tracker) -> Outcome fails E,
) fails E | Inconsistent {
  claim identical(@space, old @space) and identical(@saved.setups, old @saved.setups)
  claim if max_runs is some(limit) and old @runs <= limit { @runs <= limit }
  claim if succeeds { @is_complete() or @runs == max_runs }

  while not @is_complete() and @runs != max_runs {
    // Without this the proof is found only by a long search.
    invariant if max_runs is some(limit) and old @runs <= limit { @runs <= limit }

    _ = @run_next(test)
  }
}

// A run that's about to be made, with the unexplored leaf that it will reach, the reads that lead
// there, and the configurations that have those values.
type Turn { setup: Setup, leaf: Size, path: List<Setting>, region: Region }

// A line that's waiting comes before the oldest unexplored leaf.
fn Exploration.next_turn(self) -> Turn? {
  if @saved.waiting() is some(setup) {
    leaf = @tree.leaf_of(setup.configuration)
    path = @tree.path_to(leaf)
    return Turn { setup, leaf, path, region: Region.of_settings(path, @tree.sizes.size) }
  }

  leaf = try @tree.next_unexplored()
  path = @tree.path_to(leaf)
  region = Region.of_settings(path, @tree.sizes.size)
  Turn { setup: Setup(@space, region), leaf, path, region }
}

// `region` comes in as the leaf's, and is narrowed to the run's.
fn Exploration.record(edit self, leaf: Size, run: Run, edit region: Region) {
  proved require is_open_leaf(@tree.nodes, @tree.sizes, leaf, region)
  proved require @space.is_valid(run.configuration) and run.has_read_terms_of(region)
  proved require if @saved.waiting() is some(line) { run.configuration == line.configuration }
  claim identical(@space, old @space) and identical(@history, old @history + [run])
  claim identical(@saved.setups, old @saved.setups) and @runs == old @runs + 1

  @tree.record(leaf, run, @space.diagram, edit region)
  prove every values in all_configurations(@space.diagram.sizes()) {
    if @space.is_valid(values) and region.has(values) { verdict_in(@history, values) is none }
  }

  proof run_settles_its_region(@space, @history, run, region)
  @counts.settle(@space.diagram.count(region), run.outcome)
  @runs += 1
  @history = proof_only(@history + [run])
  if @saved.waiting() is not none {
    // The line may have set options that the run didn't read.
    @tree.keep_configuration(run.configuration)
    @saved.skip_settled(@tree)
  }
}

// Condenses the runs so far. The exploration can go on afterward. Failures are of one kind if
// `name_of` gives their messages the same name.
pub fn Exploration.report(self, name_of: pure fn(Str) -> Text = whole_message) -> Report {
  claim result.is_true_of(self, name_of)

  report_on(self, name_of)
}

// The decision tree of the runs so far.
pub fn Exploration.decisions(self) -> Decision { decision_at(@tree, root, @space.catalog.options) }

// Moves some configurations out of those that are unexplored.
fn Counts.settle(edit self, size: Nat, outcome: Outcome) {
  @unexplored = @unexplored.checked_sub(size) else panic("no configuration is settled twice")
  match outcome {
    :passed => @passing = @passing.add(size)
    :failed(_) => @failing = @failing.add(size)
  }
}

// The claims above are written in terms of these definitions, which are never compiled.

// Whether its lines are these, as a replay would read them and fill them in.
internal spec fn Exploration.starts_with(self, lines: [Str]) -> Bool {
  @saved.are_read_from(lines, @space)
}

// How the first run that stands for a configuration ended, if there is one.
internal spec fn verdict_in(history: [Run], configuration: [Size]) -> Verdict? {
  run = history.first_where(run => run.stands_for(configuration)) else return none
  if run.outcome is :passed { :passing } else { :failing }
}

spec fn known_count(space: Space, history: [Run], verdict: Verdict) -> Int {
  all_configurations(space.diagram.sizes())
    .count(values => space.is_valid(values) and verdict_in(history, values) == verdict)
}

spec fn unknown_count(space: Space, history: [Run]) -> Int {
  all_configurations(space.diagram.sizes())
    .count(values => space.is_valid(values) and verdict_in(history, values) is none)
}

spec fn is_recorded(tree: Tree, history: [Run], configuration: [Size]) -> Bool {
  runs = history.count(run => run.stands_for(configuration))
  match tree.state_for(configuration) {
    :unexplored => runs == 0
    :finished(outcome) => runs == 1 and every run in history {
      if run.stands_for(configuration) { run.outcome == outcome }
    }
    :impossible | :branch(_) => false
  }
}
