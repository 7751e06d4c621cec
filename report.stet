// What an exploration has found so far.
part proofs/report

import big { Nat }
import ./configurations { all_configurations, each_is_listed_once }
import ./conditions { Condenser, Condition, describe_leaves }
import ./exploration { Counts, Exploration, verdict_in }
import ./kinds { Kind, are_kinds_of, counts_add_up, kinds_of }
import ./options { Option }
import ./printing { quoted_if_needed, with_margin }
import ./space { Space }
import ./tree { Verdict }

pub data Report {
  runs: Int,
  counts: Counts,
  // A valid configuration is known to fail if and only if one of these holds in it.
  fails_when: List<Condition>,
  // A valid configuration is known to pass if and only if one of these holds in it.
  passes_when: List<Condition>,
  // Each known failure is in one of these. The one with the most configurations is first.
  kinds: List<Kind>,
  // The options that no condition names, here or in a kind. Changing any number of them never
  // changes a known outcome or its kind, as long as the configuration stays valid. They may yet
  // matter in what's unexplored.
  never_mattered: List<Text>,
  // Those of them that no run even read.
  never_read: List<Text>,
}

// Whether the test is known to pass in every valid configuration. An empty `fails_when` doesn't
// show that, since a failure may be unexplored.
pub fn Report.always_passes(self) -> Bool { @counts.passing == @counts.total }

internal fn report_on(exploration: Exploration, name_of: pure fn(Str) -> Text) -> Report {
  claim result.is_true_of(exploration, name_of)

  var condenser = Condenser(exploration.tree, exploration.space)
  fails_when = condenser.conditions_for(exploration.tree.leaves_with(:failing))
  passes_when = condenser.conditions_for(exploration.tree.leaves_with(:passing))
  proof leaves_give_verdict(fails_when, :failing, exploration)
  proof leaves_give_verdict(passes_when, :passing, exploration)
  proof tree_agrees_with_history(exploration)
  kinds = kinds_of(edit condenser, fails_when, exploration.counts.failing, name_of)
  names = exploration.space.catalog.options.map(option => option.name)

  var consulted = Set<Text>()
  for node in exploration.tree.nodes {
    if node.state is :branch(branch) { consulted.add(names[branch.option]) }
  }

  named = named_options(fails_when, passes_when, kinds)
  never_mattered = names.filter(name => not named.has(name))
  proof counts_add_up(kinds, exploration.tree, exploration.space, name_of)
  proof unnamed_options_change_no_kind(kinds, never_mattered, exploration.space)
  proof unnamed_options_make_no_difference(fails_when, passes_when, never_mattered, exploration)
  proof full_count_is_everything(exploration)
  Report {
    runs: exploration.runs,
    counts: exploration.counts,
    fails_when,
    passes_when,
    kinds,
    never_mattered,
    never_read: names.filter(name => not consulted.has(name)),
  }
}

fn named_options(fails_when: [Condition], passes_when: [Condition], kinds: [Kind]) -> Set<Text> {
  claim every name: Text {
    result.has(name) == is_named(name, fails_when, passes_when, kinds)
  }

  var names = options_in(fails_when).union(options_in(passes_when))
  for at, kind in kinds {
    invariant every name: Text {
      names.has(name) == is_named(name, fails_when, passes_when, kinds[..at])
    }

    names.add_all(options_in(kind.conditions))
  }

  names
}

fn options_in(conditions: [Condition]) -> Set<Text> {
  claim every name: Text { result.has(name) == name_option(conditions, name) }

  var names = Set<Text>()
  for at, condition in conditions {
    invariant every name: Text { names.has(name) == name_option(conditions[..at], name) }

    for term in condition.terms { names.add(term.option) }
  }

  names
}

const max_printed_kinds = 10

Report is Shown {
  fn text(self) -> Text {
    Counts { passing, failing, unexplored, total } = @counts
    runs = if @runs == 1 { "1 run" } else { "{@runs} runs" }
    var lines: List<Text> = [
      "{runs} for {configurations(total)}: {passing} passing, {failing} failing, {unexplored} unexplored",
    ]

    add_failures(edit lines, @fails_when, @kinds)
    add_conditions(edit lines, "Passes", @passes_when)

    so_far = if unexplored.is_zero() { "" } else { " so far" }
    unread = Set.of(@never_read)
    add_names(
      edit lines,
      "Read but never mattered{so_far}",
      @never_mattered.filter(name => not unread.has(name)),
    )
    add_names(edit lines, "Never read{so_far}", @never_read)
    lines.join("\n")
  }
}

fn add_failures(edit lines: List<Text>, fails_when: [Condition], kinds: [Kind]) {
  printed = kinds.first_items(max_printed_kinds)
  rest = kinds[printed.size..]
  if not rest.is_empty() { add_conditions(edit lines, "Fails", fails_when) }
  for kind in printed { add_kind(edit lines, kind) }
  if rest.is_empty() { return }

  var count = Nat.zero()
  for kind in rest { count = count.add(kind.count) }
  noun = if rest.size == 1 { "kind" } else { "kinds" }
  lines.push("And {rest.size} more {noun} ({configurations(count)})")
}

fn add_kind(edit lines: List<Text>, kind: Kind) {
  lines.push(labeled("Fails in {configurations(kind.count)}", kind.name))
  for condition in kind.conditions { lines.push(condition_line(condition)) }
  if kind.example.message != kind.name { lines.push(labeled("  Example", kind.example.message)) }
  lines.push(labeled("  Replay", kind.example.line))
}

fn add_conditions(edit lines: List<Text>, title: Str, conditions: [Condition]) {
  if not conditions.is_empty() { lines.push("{title}:") }
  for condition in conditions {
    example = if condition.sample is :failed(message) and not message.is_empty() {
      ", e.g. {with_margin(message)}"
    } else {
      ""
    }

    lines.push(condition_line(condition) + example)
  }
}

fn add_names(edit lines: List<Text>, title: Str, names: [Text]) {
  if not names.is_empty() {
    lines.push("{title}: {names.map(quoted_if_needed).join(", ")}")
  }
}

fn condition_line(condition: Condition) -> Text {
  "  {condition} ({configurations(condition.count)})"
}

fn labeled(label: Str, text: Str) -> Text {
  if text.is_empty() { "{label}:" } else { "{label}: {with_margin(text)}" }
}

fn configurations(count: Nat) -> Text {
  if count.to_u64() == 1 { "1 configuration" } else { "{count} configurations" }
}

// The claims above are written in terms of these definitions, which are never compiled.

// What a report promises about the runs of its exploration.
internal spec fn Report.is_true_of(
  self,
  exploration: Exploration,
  name_of: fn(Str) -> Text,
) -> Bool {
  @runs == exploration.runs
    and @counts == exploration.counts
    and describe(@fails_when, :failing, exploration)
    and describe(@passes_when, :passing, exploration)
    and are_kinds_of(@kinds, exploration.tree, exploration.space, name_of)
    and @kinds.sum(kind => kind.count.value()) == @counts.failing.value()
    and @lists_unnamed(exploration.space.catalog.options)
    and make_no_difference(@never_mattered, exploration)
    and change_no_kind(@never_mattered, @kinds, exploration.space)
    and (not @always_passes() or all_pass(exploration))
}

// Whether some run stands for each of the exploration's lines, and there's a kind for it if it
// failed.
internal spec fn Report.has_lines_of(
  self,
  exploration: Exploration,
  name_of: fn(Str) -> Text,
) -> Bool {
  every line in exploration.saved.setups {
    (any run in exploration.history { run.stands_for(line.configuration) })
      and every run in exploration.history {
        if run.stands_for(line.configuration) and run.outcome is :failed(message) {
          any kind in @kinds { kind.name == name_of(message) }
        }
      }
  }
}

// Whether the conditions cover all of the valid configurations whose run had this verdict, and no
// others, and each has the right count and a sample with that verdict.
spec fn describe(conditions: [Condition], verdict: Verdict, exploration: Exploration) -> Bool {
  (every condition in conditions {
    condition.is_counted(exploration.space)
      and (condition.sample is :passed) == (verdict == :passing)
  })
    and every values: List<Size> {
      (any condition in conditions { condition.covers(values, exploration.space) })
        == (exploration.space.is_valid(values)
          and verdict_in(exploration.history, values) == verdict)
    }
}

spec fn name_option(conditions: [Condition], name: Str) -> Bool {
  any condition in conditions {
    any term in condition.terms { term.option == name }
  }
}

spec fn is_named(
  name: Str,
  fails_when: [Condition],
  passes_when: [Condition],
  kinds: [Kind],
) -> Bool {
  name_option(fails_when, name)
    or name_option(passes_when, name)
    or any kind in kinds { name_option(kind.conditions, name) }
}

// Whether `never_mattered` has just those options that no condition names.
spec fn Report.lists_unnamed(self, options: [Option]) -> Bool {
  every option in options {
    @never_mattered.has(option.name) == not is_named(option.name, @fails_when, @passes_when, @kinds)
  }
}

// Whether two valid configurations that only differ in these options are always both known to pass,
// both known to fail, or both unexplored.
spec fn make_no_difference(names: [Text], exploration: Exploration) -> Bool {
  every a: List<Size> {
    every b: List<Size> {
      if only_differ_in(names, a, b, exploration.space) {
        verdict_in(exploration.history, a) == verdict_in(exploration.history, b)
      }
    }
  }
}

// Whether two such configurations are always of the same kind too.
spec fn change_no_kind(names: [Text], kinds: [Kind], space: Space) -> Bool {
  every a: List<Size> {
    every b: List<Size> {
      if only_differ_in(names, a, b, space) {
        every kind in kinds { kind.covers(a, space) == kind.covers(b, space) }
      }
    }
  }
}

spec fn only_differ_in(names: [Text], a: [Size], b: [Size], space: Space) -> Bool {
  space.is_valid(a)
    and space.is_valid(b)
    and every at, option in space.catalog.options { a[at] == b[at] or names.has(option.name) }
}

spec fn all_pass(exploration: Exploration) -> Bool {
  every values: List<Size> {
    if exploration.space.is_valid(values) { verdict_in(exploration.history, values) == :passing }
  }
}
