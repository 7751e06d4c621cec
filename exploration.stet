// Runs a test once for each combination of values that it can read.
part proofs/exploration

import big { Nat }
import ./configurations { all_configurations }
import ./decisions { Decision, decision_at }
import ./kinds { whole_message }
import ./region { Region }
import ./replay { LineError, is_setup_for, setups_for }
import ./report { Report, report_on }
import ./space { Space }
import ./tracker { Run, Setup, Tracker }
import ./tree { Outcome, Tree, Verdict, is_open_leaf, root }

pub type Exploration {
  internal readonly space: Frozen<Space>,
  internal readonly tree: Tree,
  pub readonly runs: Int,
  pub readonly counts: Counts,
  // The replay lines to try first, and how many of them have been run or skipped.
  internal readonly lines: List<Setup> = [],
  internal readonly lines_done: Size = 0,
  // The configuration of each line that was run, by the leaf where it ended. The tree only has what
  // was read, and a line may have set other options too.
  internal readonly line_runs: Map<Size, List<Size>> = Map(),
  // What each run read and returned. Only claims use it, so it isn't stored.
  internal readonly history: ProofOnly<List<Run>> = proof_only([]),
}
  claim @counts.total == @space.total and @tree.sizes == @space.diagram.sizes()
  claim @runs == @history.size and every run in @history { @space.is_valid(run.configuration) }
  // Each valid configuration has one run that stands for it and that run's outcome, or else it has
  // none and is waiting for one.
  claim every values: List<Size> {
    if @space.is_valid(values) { is_recorded(@tree, @history, values) }
  }
  claim @counts.passing.value() == known_count(@space, @history, :passing)
  claim @counts.failing.value() == known_count(@space, @history, :failing)
  claim @counts.unexplored.value() == unknown_count(@space, @history)
  // Each run takes care of at least one line, while there are any. A line is only done once some
  // run stands for it, and none stands for the next.
  claim every line in @lines { identical(line.space, @space) }
  claim min(@runs, @lines.size) <= @lines_done <= @lines.size
  claim every at, line in @lines {
    if at < @lines_done { @tree.state_for(line.configuration) is :finished(_) }
  }
  claim if @lines.get(@lines_done) is some(next) {
    @tree.state_for(next.configuration) is :unexplored
  }

// How many valid configurations are known to pass, known to fail, and neither.
pub type Counts {
  pub readonly passing: Nat,
  pub readonly failing: Nat,
  pub readonly unexplored: Nat,
  pub readonly total: Nat,
}
  claim @passing.value() + @failing.value() + @unexplored.value() == @total.value()

// A rerun didn't read an option that an earlier run had, though it was given the values that led up
// to that read. So the test depends on something besides its options, such as a value that it
// cached, and no run can stand for the configurations that weren't tried.
pub data Inconsistent { skipped: Text }

Inconsistent is Shown {
  fn text(self) -> Text {
    "the test isn't repeatable: it skipped {@skipped}, which it read before under the same values"
  }
}

pub fn Exploration.new(take space: Space) -> Exploration {
  claim identical(result.space.value, old space) and result.history.is_empty()

  counts = Counts {
    passing: Nat.zero(),
    failing: Nat.zero(),
    unexplored: space.total,
    total: space.total,
  }

  tree = Tree(space.diagram.sizes())
  Exploration { space: Frozen.of(space), tree, runs: 0, counts }
}

// An exploration that starts with these replay lines, in order. A line is skipped if an earlier run
// already stands for its configuration.
pub fn Exploration.from_lines(take space: Space, lines: [Str]) -> Exploration fails LineError {
  claim if succeeds {
    identical(result.space.value, old space)
      and result.history.is_empty()
      and result.starts_with(lines)
  }

  var exploration = Exploration(space)
  exploration.lines = setups_for(lines, exploration.space)
  exploration
}

// Whether every valid configuration's outcome is known.
pub fn Exploration.is_complete(self) -> Bool {
  claim if result {
    @counts.unexplored.value() == 0 and @lines_done == @lines.size
  }

  prove if @tree.next_unexplored() is none {
    every values in all_configurations(@space.diagram.sizes()) {
      not (@space.is_valid(values) and verdict_in(@history, values) is none)
    }
  }

  @tree.next_unexplored() is none
}

// Runs the test under one more combination, or returns none if there are none left. If `test`
// itself fails, that's passed on and nothing is recorded, so the same combination is tried next.
pub fn Exploration.run_next<E>(edit self, test: fn(edit Tracker) -> Outcome fails E) -> Outcome?
    fails E | Inconsistent {
  claim identical(@space, old @space) and identical(@lines, old @lines)
  claim if fails or result is none { identical(self, old self) }
  claim if succeeds { (result is none) == (old self).is_complete() }
  claim @runs <= old @runs + 1

  // The history gains the run that was made, and the earlier ones stay as they were.
  claim if succeeds and result is some(outcome) {
    any Setup.run(_, _) returned run {
      identical(@history, old @history + [run]) and run.outcome == outcome
    }
  }

  // If a line is waiting, the run has its configuration.
  claim before Setup.run(setup, _) {
    if (old @lines).get(old @lines_done) is some(line) { identical(setup, line) }
  }

  oldest = try @tree.next_unexplored()
  line: read Setup? = @lines.get(@lines_done)
  leaf = if line is some(setup) { @tree.leaf_of(setup.configuration) } else { oldest }
  path = @tree.path_to(leaf)
  var region = Region.of_settings(path, @space.catalog.options.size)
  run = if line is some(setup) { setup.run(test) } else { Setup(@space, region).run(test) }

  // The order of the reads isn't compared, since a test's tasks may take turns differently.
  if path.first_where(earlier => not run.consulted.has(earlier.option)) is some(earlier) {
    fail Inconsistent { skipped: @space.catalog.options[earlier.option].name }
  }

  @record(leaf, run, edit region)
  if @is_complete() != @counts.unexplored.is_zero() { panic("the counts agree with the tree") }
  run.outcome
}

// `region` comes in as the leaf's, and is narrowed to the run's.
fn Exploration.record(edit self, leaf: Size, run: Run, edit region: Region) {
  proved require is_open_leaf(@tree.nodes, @tree.sizes, leaf, region)
  proved require @space.is_valid(run.configuration) and run.has_read_terms_of(region)
  proved require if @lines.get(@lines_done) is some(line) {
    run.configuration == line.configuration
  }

  claim identical(@space, old @space) and identical(@history, old @history + [run])
  claim identical(@lines, old @lines) and @runs == old @runs + 1

  @tree.record(leaf, run, @space.diagram, edit region)
  prove every values in all_configurations(@space.diagram.sizes()) {
    if @space.is_valid(values) and region.has(values) { verdict_in(@history, values) is none }
  }

  proof run_settles_its_region(@space, @history, run, region)
  @counts.settle(@space.diagram.count(region), run.outcome)
  @runs += 1
  @history = proof_only(@history + [run])
  if @lines_done < @lines.size {
    @line_runs[@tree.leaf_of(run.configuration)] = run.configuration
  }

  // This passes the run's own line, if it had one, and any after it that would only repeat a run.
  while @lines.get(@lines_done) is some(line) and @tree.outcome_of(line.configuration) is not none {
    invariant old @lines_done <= @lines_done <= @lines.size
    invariant every at, done in @lines {
      if at < @lines_done { @tree.state_for(done.configuration) is :finished(_) }
    }

    @lines_done += 1
  }
}

// Condenses the runs so far. The exploration can go on afterward. Failures are of one kind if
// `name_of` gives their messages the same name.
pub fn Exploration.report(self, name_of: pure fn(Str) -> Text = whole_message) -> Report {
  claim result.is_true_of(self, name_of)

  report_on(self, name_of)
}

// The decision tree of the runs so far.
pub fn Exploration.decisions(self) -> Decision { decision_at(@tree, root, @space.catalog.options) }

// Moves some configurations out of those that are unexplored.
fn Counts.settle(edit self, size: Nat, outcome: Outcome) {
  @unexplored = @unexplored.checked_sub(size) else panic("no configuration is settled twice")
  match outcome {
    :passed => @passing = @passing.add(size)
    :failed(_) => @failing = @failing.add(size)
  }
}

// The claims above are written in terms of these definitions, which are never compiled.

// Whether its lines are these, as a replay would read them and fill them in.
internal spec fn Exploration.starts_with(self, lines: [Str]) -> Bool {
  @lines.size == lines.size and every at, line in lines { is_setup_for(@lines[at], line, @space) }
}

// How the first run that stands for a configuration ended, if there is one.
internal spec fn verdict_in(history: [Run], configuration: [Size]) -> Verdict? {
  run = history.first_where(run => run.stands_for(configuration)) else return none
  if run.outcome is :passed { :passing } else { :failing }
}

spec fn known_count(space: Space, history: [Run], verdict: Verdict) -> Int {
  all_configurations(space.diagram.sizes())
    .count(values => space.is_valid(values) and verdict_in(history, values) == verdict)
}

spec fn unknown_count(space: Space, history: [Run]) -> Int {
  all_configurations(space.diagram.sizes())
    .count(values => space.is_valid(values) and verdict_in(history, values) is none)
}

spec fn is_recorded(tree: Tree, history: [Run], configuration: [Size]) -> Bool {
  runs = history.count(run => run.stands_for(configuration))
  match tree.state_for(configuration) {
    :unexplored => runs == 0
    :finished(outcome) => runs == 1 and every run in history {
      if run.stands_for(configuration) { run.outcome == outcome }
    }
    :impossible | :branch(_) => false
  }
}
