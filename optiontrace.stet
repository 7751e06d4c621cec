// Reruns a test only under the option combinations that it actually reads, and condenses the
// outcomes into short conditions for passing and failing.

pub module

import big
import tasks
import ./conditions
import ./decisions
import ./exploration
import ./kinds
import ./options
import ./replay as replaying
import ./report
import ./rules
import ./saved
import ./space
import ./tracker as tracking
import ./tree

// What you declare.
pub type Option = options.Option
pub type Rule = rules.Rule
pub type Space = space.Space

// What a test is given, and what it returns.
pub type Tracker = tracking.Tracker
pub type Outcome = tree.Outcome

// The runs so far.
pub type Exploration = exploration.Exploration
pub type Counts = exploration.Counts

// What they found.
pub type Report = report.Report
pub type Condition = conditions.Condition
pub type Term = conditions.Term
pub type Kind = kinds.Kind
pub type Example = kinds.Example
pub type Decision = decisions.Decision
pub type Arm = decisions.Arm

// One run under values that you chose.
pub type Replay = replaying.Replay

// A number of configurations. It has no limit, since 64 switches would overflow an Int.
pub type Count = big.Nat

// What can go wrong.
pub type OptionError = options.OptionError
pub type Contradiction = space.Contradiction
pub type Inconsistent = exploration.Inconsistent
pub type ReplayError = replaying.ReplayError
pub type LineError = saved.LineError

// Runs a test under every combination of values that it can read, or until it has been run
// `max_runs` times. To stop for another reason, or to go on later, use an Exploration.
//
// The test reports what it finds by returning an Outcome. If it fails instead, as a read of a
// misspelled option does, then so does this call.
//
// Failures are of one kind if `name_of` gives their messages the same name.
pub fn explore<E>(
  take configurations: Space,
  max_runs: Size? = none,
  test: fn(edit Tracker) -> Outcome fails E,
  name_of: pure fn(Str) -> Text = whole_message,
) -> Report fails E | Inconsistent {
  claim if succeeds {
    any Exploration.report(search, _) returned _ {
      is_result_of(result, search, old configurations, max_runs, name_of)
    }
  }

  var search = Exploration(configurations)
  search.run_up_to(max_runs, test)
  search.report(name_of)
}

// The same, but it starts with these replay lines, in order, and their runs count toward
// `max_runs`. All of the lines are checked before the test is called.
pub fn explore_from_lines<E>(
  take configurations: Space,
  lines: [Str],
  max_runs: Size? = none,
  test: fn(edit Tracker) -> Outcome fails E,
  name_of: pure fn(Str) -> Text = whole_message,
) -> Report fails E | Inconsistent | LineError {
  claim if succeeds {
    any Exploration.report(search, _) returned _ {
      is_result_of(result, search, old configurations, max_runs, name_of)
    }
  }

  // If there's a run to spare for each line, no line's failure is missing from the report.
  claim if succeeds and not (max_runs is some(limit) and limit < lines.size) {
    any Exploration.report(search, _) returned _ {
      search.starts_with(lines) and result.has_lines_of(search, name_of)
    }
  }

  var search = Exploration.from_lines(configurations, lines)
  search.run_up_to(max_runs, test)
  found = search.report(name_of)
  proof report.done_lines_are_reported(found, search, name_of)
  found
}

// Names a failure by its whole message. A report does this unless you give it another naming.
pub fn whole_message(message: Str) -> Text { kinds.whole_message(message) }

// Runs a test once, under these pairs of option and value. The other options get their first values
// where the constraints allow it. If the test itself fails, then so does this call.
pub fn replay<E>(
  take configurations: Space,
  pairs: [(Text, Text)],
  test: fn(edit Tracker) -> Outcome fails E,
) -> Replay fails E | ReplayError {
  claim if succeeds { result.is_valid_for(pairs, old configurations) }

  replaying.run_once(Frozen.of(configurations), pairs, test)
}

// The same, for a replay line from a report, such as `cache=on, batch=off`.
pub fn replay_line<E>(
  take configurations: Space,
  line: Str,
  test: fn(edit Tracker) -> Outcome fails E,
) -> Replay fails E | ReplayError {
  replay(configurations, replaying.pairs_in(line), test)
}

// Lets code read options without being passed the tracker.
pub port Tracked {
  get(name: Str) -> Text fails OptionError
  equals(name: Str, value: Str) -> Bool fails OptionError
  is_on(name: Str) -> Bool fails OptionError
}

// A shared type can't borrow, so it has a copy of the run's setup, and the compiler can't stop it
// from being swapped. Two runs may have equal setups, so it also has a key that no other has.
pub shared type SharedTracker { key: tasks.Notify, setup: tracking.Setup, notes: tracking.Notes }
  claim every method {
    @key == old @key and identical(@setup, old @setup) and @notes.has_all(old @notes)
  }

pub SharedTracker is Tracked {
  fn get(edit self, name: Str) -> Text fails OptionError {
    claim if succeeds {
      @setup.gives(name, result) and @setup.adds_read(old @notes, name, @notes)
    }

    @setup.get(name, edit @notes)
  }

  fn equals(edit self, name: Str, value: Str) -> Bool fails OptionError {
    claim if succeeds {
      result == @setup.gives(name, value) and @setup.adds_read(old @notes, name, @notes)
    }

    @setup.equals(name, value, edit @notes)
  }

  fn is_on(edit self, name: Str) -> Bool fails OptionError {
    claim if succeeds {
      result == @setup.gives(name, "on") and @setup.adds_read(old @notes, name, @notes)
    }

    @setup.equals(name, "on", edit @notes)
  }
}

// Lends `body` a provider of Tracked, as in `share(edit tracker, (edit lent) => with Tracked = edit
// lent { … })`. Other tasks can use it, and their reads count even if they then panic.
pub fn share<R: Owned, E>(edit tracker: Tracker, body: fn(edit SharedTracker) -> R fails E) -> R
    fails E uses tasks {
  claim identical(tracker.setup, old tracker.setup) and tracker.notes.has_all(old tracker.notes)

  // What was read through the provider counts, whether `body` returns or fails.
  claim any take_back(_, lent, _) returned _ { tracker.notes.has_all(lent.notes) }

  key = tasks.Notify.new()
  var lent = SharedTracker { key, setup: tracker.setup, notes: tracking.Notes() }
  answer = body(edit lent) catch e {
    take_back(edit tracker, lent, key)
    fail e
  }

  take_back(edit tracker, lent, key)
  answer
}

// This panics and doesn't fail, since a test could catch a failure and have its run recorded.
fn take_back(edit tracker: Tracker, take lent: SharedTracker, key: tasks.Notify) {
  claim identical(tracker.setup, old tracker.setup) and tracker.setup == old lent.setup
  claim every option: Size {
    tracker.notes.has(option) == ((old tracker.notes).has(option) or (old lent.notes).has(option))
  }

  // The key is enough, but no proof can see that it is, so the claim needs the setups compared too.
  if lent.key != key or lent.setup != tracker.setup {
    panic("the provider that `share` lent was swapped for another")
  }

  tracker.merge(take lent.notes)
}

// What `explore` and `explore_from_lines` both promise. They keep to the limit, only stop early
// when they've reached it, and return a report that's true of the runs that they made in this
// space.
spec fn is_result_of(
  found: Report,
  search: Exploration,
  configurations: Space,
  max_runs: Size?,
  name_of: fn(Str) -> Text,
) -> Bool {
  not (max_runs is some(limit) and found.runs > limit)
    and (found.counts.unexplored.value() == 0 or found.runs == max_runs)
    and identical(search.space.value, configurations)
    and found.is_true_of(search, name_of)
}
