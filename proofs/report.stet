// What follows from conditions and counts that are exact.
part of report

proof fn tree_agrees_with_history(exploration: Exploration) {
  claim every values: List<Size> {
    if exploration.space.is_valid(values) {
      exploration.tree.verdict_for(values) == verdict_in(exploration.history, values)
    }
  }
}

proof fn leaves_give_verdict(conditions: [Condition], verdict: Verdict, exploration: Exploration) {
  spec leaves = exploration.tree.leaves_with(verdict)

  require describe_leaves(conditions, leaves, exploration.tree, exploration.space)

  claim describe(conditions, verdict, exploration)

  tree_agrees_with_history(exploration)
}

proof fn unnamed_options_make_no_difference(
  fails_when: [Condition],
  passes_when: [Condition],
  names: [Text],
  exploration: Exploration,
) {
  require describe(fails_when, :failing, exploration)
    and describe(passes_when, :passing, exploration)
  require every name in names {
    not name_option(fails_when, name) and not name_option(passes_when, name)
  }

  claim make_no_difference(names, exploration)

  space = exploration.space
  prove every a: List<Size> {
    every b: List<Size> {
      if only_differ_in(names, a, b, space) {
        (every condition in fails_when { condition.covers(a, space) == condition.covers(b, space) })
          and every condition in passes_when {
            condition.covers(a, space) == condition.covers(b, space)
          }
      }
    }
  }
}

proof fn unnamed_options_change_no_kind(kinds: [Kind], names: [Text], space: Space) {
  require every name in names {
    every kind in kinds { not name_option(kind.conditions, name) }
  }

  claim change_no_kind(names, kinds, space)
}

proof fn full_count_is_everything(exploration: Exploration) {
  claim if exploration.counts.passing == exploration.counts.total { all_pass(exploration) }

  prove every values: List<Size> {
    if exploration.space.is_valid(values) {
      all_configurations(exploration.space.diagram.sizes()).has(values)
    }
  } by {
    each_is_listed_once(values, exploration.space.diagram.sizes())
  }
}

internal proof fn done_lines_are_reported(
  report: Report,
  exploration: Exploration,
  name_of: fn(Str) -> Text,
) {
  require are_kinds_of(report.kinds, exploration.tree, exploration.space, name_of)
  claim if exploration.saved.are_all_done() { report.has_lines_of(exploration, name_of) }

  prove every line in exploration.saved.setups { exploration.space.is_valid(line.configuration) }

  prove every line in exploration.saved.setups {
    if exploration.tree.state_for(line.configuration) is :finished(:failed(message)) {
      any kind in report.kinds { kind.name == name_of(message) }
    }
  }
}
