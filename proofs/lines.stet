// Why a line comes apart just where it was joined.
part of lines

spec fn is_part_for(part: [u8], pair: (Text, Text)) -> Bool {
  part == text_for(pair) or part == [' '] + text_for(pair)
}

spec fn has_parts_for(line: [u8], pairs: [(Text, Text)]) -> Bool {
  if pairs.is_empty() { return line.trim().is_empty() }
  not line.trim().is_empty()
    and line.parts(',').size == pairs.size
    and every at, pair in pairs { is_part_for(line.parts(',')[at], pair) }
}

spec fn has_halves_for(part: [u8], pair: (Text, Text)) -> Bool {
  part.cut('=').0.trim().percent_decoded(false) == some(pair.0.bytes)
    and part.cut('=').1 is some(value)
    and not value.has('=')
    and value.trim().percent_decoded(false) == some(pair.1.bytes)
}

proof fn part_is_cut(part: [u8], pair: (Text, Text)) {
  require is_part_for(part, pair)
  claim has_halves_for(part, pair)

  name = pair.0.bytes.url_coded()
  value = pair.1.bytes.url_coded()
  url_coded_plain(pair.0.bytes)
  cut_join(name, '=', value)
  cut_join([' '] + name, '=', value)
  trim_keeps_word(name)
  decoding_undoes_encoding(pair.0.bytes)
}

proof fn decoding_undoes_encoding(bytes: [u8]) {
  claim bytes.url_coded().percent_decoded(false) == some(bytes)
}

proof fn trim_keeps_word(word: [u8]) {
  require every c in word { c > ' ' }
  claim word.trim() == word
  claim ([' '] + word).trim() == word
}

proof fn line_splits(pairs: [(Text, Text)]) {
  decreases pairs.size
  claim pairs.is_empty() or (line_for(pairs).first() is some(c) and c > ' ')
  claim has_parts_for(line_for(pairs), pairs)

  if pairs.last() is some(last) {
    others = pairs[..pairs.size - 1]
    line_splits(others)
    parts_join(line_for(others), ',', [' '] + text_for(last))
  }
}
