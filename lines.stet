// Replay lines, such as `cache=on, db=sqlite`. Names and values are percent-encoded. That leaves no
// quotes, backslashes or braces, so a line survives a log, and can be pasted into a string literal.
part proofs/lines

// A part of a line that can't be read as option=value.
internal data Malformed { part: Text }

internal fn write_line(pairs: [(Text, Text)]) -> Text {
  claim result == line_for(pairs)

  var line = ""
  for at, pair in pairs {
    if at > 0 { line.add(", ") }
    line.add(write_pair(pair))
  }

  line
}

fn write_pair(pair: (Text, Text)) -> Text { "{pair.0.percent_encode()}={pair.1.percent_encode()}" }

internal fn read_line(line: Str) -> List<(Text, Text)> fails Malformed {
  // Any line that was written reads back as its pairs.
  claim every written: List<(Text, Text)> {
    if line == line_for(written) { succeeds and result == written }
  }

  prove every written: List<(Text, Text)> {
    if line == line_for(written) { has_parts_for(line, written) }
  } by {
    line_splits(written)
  }

  var pairs = List<(Text, Text)>()
  if line.trim().is_empty() { return pairs }
  for part in line.split(',') {
    invariant pairs.size <= line.bytes.parts(',').size
      and _rest.remaining() == line.bytes.parts(',')[pairs.size..]
    invariant every written: List<(Text, Text)> {
      if has_parts_for(line, written) {
        pairs.size <= written.size and pairs == written[..pairs.size]
      }
    }

    pairs.push(read_pair(part) else fail Malformed { part: part.trim() })
  }

  pairs
}

fn read_pair(part: Str) -> (Text, Text)? {
  claim every pair: (Text, Text) {
    if is_part_for(part, pair) { result == pair }
  }

  prove every pair: (Text, Text) {
    if is_part_for(part, pair) { has_halves_for(part, pair) }
  } by {
    part_is_cut(part, pair)
  }

  (name, rest) = part.cut('=')
  value = try rest
  if value.has('=') { return none }
  (try name.trim().percent_decode(), try value.trim().percent_decode())
}

// The claims above are written in terms of these definitions, which are never compiled.

spec fn line_for(pairs: [(Text, Text)]) -> [u8] {
  claim every c in result { c is ' '..='~' }

  last = pairs.last() else return []
  if pairs.size == 1 {
    text_for(last)
  } else {
    line_for(pairs[..pairs.size - 1]) + [','] + ([' '] + text_for(last))
  }
}

spec fn text_for(pair: (Text, Text)) -> [u8] {
  claim every c in result { c is '!'..='~' and c != ',' }

  proof url_coded_plain(pair.0.bytes)
  proof url_coded_plain(pair.1.bytes)

  pair.0.bytes.url_coded() + ['='] + pair.1.bytes.url_coded()
}
