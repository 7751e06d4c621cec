// Reports on a test that reads 14 switches, and fails differently in all but one configuration.
import optiontrace { Option, Outcome, Space, explore }

fn main() -> u8 {
  names = List.filled_by(14, at => "s{at}")
  var messages = List<Text>()
  start = Clock.monotonic()
  report = explore(Space.new(names.map(name => Option.switch(name))), test: (edit tracker) => {
    values = names.map(name => tracker.get(name))
    if not values.has("on") { return Outcome.passed }
    messages.push(values.join(" "))
    :failed(values.join(" "))
  })

  text = "{report}"
  elapsed = Clock.monotonic() - start
  Console.print("{text}\nIt took {elapsed}")

  lines = text.lines()
  is_right = report.runs == 16_384
    and messages.size == 16_383
    and report.kinds.map(kind => kind.name) == messages
    and report.kinds.all(kind => kind.count.to_u64() == 1)
    and lines[1] == "Fails:"
    and lines.count(line => line.contains("=on (8192 configurations), e.g. ")) == 14
    and lines.filter_map(line => line.strip_prefix("Fails in 1 configuration: ")).join("\n")
      == messages[..10].join("\n")
    and lines[lines.size - 3] == "And 16373 more kinds (16373 configurations)"

  if is_right and elapsed < 10s { 0 } else { 1 }
}
