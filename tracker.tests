import ./options { Option }
import ./rules { Rule }

fn space() -> Space {
  Space.new(
    [Option.switch("tls"), Option.switch("cache"), Option.choice("db", ["sqlite", "pg", "mysql"])],
    [Rule.on("tls").excludes(Rule.equals("db", "sqlite"))],
  )
}

test "each option gets its first value if nothing rules that out" {
  var tracker = Tracker.start(Frozen.of(space()), Region.everything(3))
  expect not tracker.is_on("tls")
    and tracker.get("cache") == "off"
    and tracker.get("db") == "sqlite"
}

test "an option that's read first leaves room for one that's read later" {
  var tracker =
    Tracker.start(Frozen.of(space()), Region.of_settings([Setting { option: 0, value: 1 }], 3))
  expect tracker.equals("db", "pg") and tracker.is_on("tls")
}

test "only the first read of an option is noted" {
  var tracker = Tracker.start(Frozen.of(space()), Region.everything(3))
  for name in ["db", "tls", "db", "tls"] { _ = tracker.get(name) }
  expect tracker.reads() == [Setting { option: 2, value: 0 }, Setting { option: 0, value: 0 }]
}

test "a misspelled read fails, and isn't noted" {
  var tracker = Tracker.start(Frozen.of(space()), Region.everything(3))
  expect tracker.get("ssl") fails :unknown_option("ssl")
  expect tracker.equals("db", "postgres") fails :unknown_value("db", "postgres")
  expect tracker.is_on("db") fails :unknown_value("db", "on")
  expect tracker.reads().is_empty()
}
