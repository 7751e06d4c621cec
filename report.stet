// What an exploration has found so far.
import ./conditions { Condition, conditions_for }
import ./exploration { Counts, Exploration }

pub data Report {
  runs: Int,
  counts: Counts,
  // A valid configuration is known to fail if and only if one of these holds in it.
  fails_when: List<Condition>,
  // A valid configuration is known to pass if and only if one of these holds in it.
  passes_when: List<Condition>,
}

internal fn report_on(exploration: Exploration) -> Report {
  Report {
    runs: exploration.runs,
    counts: exploration.counts,
    fails_when: conditions_for(:failing, exploration.tree, exploration.space),
    passes_when: conditions_for(:passing, exploration.tree, exploration.space),
  }
}
