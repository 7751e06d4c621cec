// Gives the lines of a report with 16,383 kinds to the next exploration, backward and twice over.
import optiontrace { Option, Outcome, Space, Tracker, explore, explore_from_lines }

fn fails_by_values(edit tracker: Tracker, names: [Text]) -> Outcome {
  values = names.map(name => tracker.get(name))
  if values.has("on") { :failed(values.join(" ")) } else { :passed }
}

fn main() -> u8 {
  names = List.filled_by(14, at => "s{at}")
  space = Space.new(names.map(name => Option.switch(name)))
  kinds =
    explore(space, test: (edit tracker) => fails_by_values(edit tracker, names)).kinds.reversed()
  lines = kinds.flat_map(kind => List.filled(2, kind.example.line))

  start = Clock.monotonic()
  report = explore_from_lines(
    space,
    lines,
    kinds.size,
    (edit tracker) => fails_by_values(edit tracker, names),
  )
  elapsed = Clock.monotonic() - start
  Console.print("{lines.size} lines took {report.runs} runs and {elapsed}")

  is_right = report.runs == 16_383
    and report.counts.unexplored.to_u64() == 1
    and report.kinds.map(kind => kind.example) == kinds.map(kind => kind.example)

  if is_right and elapsed < 10s { 0 } else { 1 }
}
