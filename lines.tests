expect write_line([]) == ""
expect write_line([("cache", "on"), ("log_level", "v1.2-rc")]) == "cache=on, log_level=v1.2-rc"
expect write_line([("a=b, c", ""), ("", " é\n")]) == "a%3Db%2C%20c=, =%20%C3%A9%0A"

fn expect_round_trip(pairs: List<(Text, Text)>) {
  line = write_line(pairs)
  expect line.bytes.all(c => c is ' '..='~' and c is not '"' | '\\' | '{')
  expect read_line(line) == pairs
  expect read_line("  {line}\r\n") == pairs
}

test "any pairs read back from one plain line" (pairs: List<(Text, Text)>) {
  expect_round_trip(pairs)
}

const awkward: List<Text> = ["", " ", ",", "=", "%", "%41", "+", "\n", "\r", "\"\\\{", "\u{2028}"]

test "awkward names and values read back" {
  for name in awkward {
    for value in awkward {
      expect_round_trip([(name, value)])
      expect_round_trip([(name, value), (value, name)])
    }
  }
}

test "a line that's typed by hand needs little encoding" {
  expect read_line("log level = très haut,path=/a+b")
    == [("log level", "très haut"), ("path", "/a+b")]
}

test "a malformed line's error has the part that's wrong" {
  part = each("http2", "", "a=on b=on", "a==on", "a=50%", "%zz=on", "a=%FF")
  expect read_line("tls=on, {part}") fails Malformed { part: wrong } and wrong == part
}
