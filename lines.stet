// Replay lines, such as `cache=on, db=sqlite`. Names and values are percent-encoded. That leaves no
// quotes, backslashes or braces, so a line survives a log, and can be pasted into a string literal.
import ./replay { ReplayError }

internal fn write_line(pairs: [(Text, Text)]) -> Text { pairs.map(write_pair).join(", ") }

fn write_pair(pair: (Text, Text)) -> Text { "{pair.0.percent_encode()}={pair.1.percent_encode()}" }

internal fn read_line(line: Str) -> List<(Text, Text)> fails ReplayError {
  var pairs = List<(Text, Text)>()
  if line.trim().is_empty() { return pairs }
  for part in line.split(',') {
    pairs.push(read_pair(part) else fail :malformed_line(part.trim()))
  }

  pairs
}

fn read_pair(part: Str) -> (Text, Text)? {
  (name, rest) = part.cut('=')
  value = try rest
  if value.has('=') { return none }
  (try name.trim().percent_decode(), try value.trim().percent_decode())
}
