import ./options { Option }
import ./rules { Rule }

fn space() -> Space {
  Space.new(
    [Option.switch("tls"), Option.switch("cache"), Option.choice("db", ["sqlite", "pg", "mysql"])],
    [Rule.on("tls").excludes(Rule.equals("db", "sqlite"))],
  )
}

// Runs some reads under the first valid configuration with these settings, and lists what's noted.
fn noted<E>(settings: [Setting] = [], reads: fn(edit Tracker) fails E) -> List<Setting> {
  setup = Setup(Frozen.of(space()), Region.of_settings(settings, 3))
  run = setup.run((edit tracker) => {
    reads(edit tracker)
    Outcome.passed
  })

  run.reads()
}

test "each option gets its first value if nothing rules that out" {
  _ = noted(reads: (edit tracker) => {
    expect not tracker.is_on("tls")
      and tracker.get("cache") == "off"
      and tracker.get("db") == "sqlite"
  })
}

test "an option that's read first leaves room for one that's read later" {
  _ = noted([Setting { option: 0, value: 1 }], (edit tracker) => {
    expect tracker.equals("db", "pg") and tracker.is_on("tls")
  })
}

test "only the first read of an option is noted" {
  reads = noted(reads: (edit tracker) => {
    for name in ["db", "tls", "db", "tls"] { _ = tracker.get(name) }
  })

  expect reads == [Setting { option: 2, value: 0 }, Setting { option: 0, value: 0 }]
}

test "a misspelled read fails, and isn't noted" {
  reads = noted(reads: (edit tracker) => {
    expect tracker.get("ssl") fails :unknown_option("ssl")
    expect tracker.equals("db", "postgres") fails :unknown_value("db", "postgres")
    expect tracker.is_on("db") fails :unknown_value("db", "on")
  })

  expect reads.is_empty()
}
