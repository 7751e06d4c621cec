// Why the counts stay right when a run is added.
part of exploration

proof fn run_settles_its_region(space: Space, history: [Run], run: Run, region: Region) {
  require every values in all_configurations(space.diagram.sizes()) {
    if space.is_valid(values) {
      region.has(values) == run.stands_for(values)
        and (not region.has(values) or verdict_in(history, values) is none)
    }
  }

  spec size = space.diagram.valid_count(region)
  claim known_count(space, history + [run], :passing)
    == known_count(space, history, :passing) + if run.outcome is :passed { size } else { 0 }
  claim known_count(space, history + [run], :failing)
    == known_count(space, history, :failing) + if run.outcome is :passed { 0 } else { size }
  claim unknown_count(space, history + [run]) == unknown_count(space, history) - size

  prove every values in all_configurations(space.diagram.sizes()) {
    space.diagram.is_valid(values) == space.is_valid(values)
      and verdict_in(history + [run], values)
        == if verdict_in(history, values) is none and run.stands_for(values) {
          run.outcome.verdict()
        } else {
          verdict_in(history, values)
        }
  }
}

// No earlier run stands for any of the configurations that the latest one does.
internal proof fn last_run_is_first(exploration: Exploration, earlier: [Run], run: Run) {
  require identical(exploration.history, earlier + [run])
  claim every values: List<Size> {
    if exploration.space.is_valid(values) and run.stands_for(values) {
      verdict_in(earlier, values) is none
    }
  }
}
