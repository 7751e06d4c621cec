// Examples of sorting failures into kinds. reports.tests compares kinds with the model.
import optiontrace {
  Example, Exploration, Option, Outcome, Report, Space, Tracker, explore, replay_line,
}
import ./model { count, switches }
import ./samples { loses_data, resets, resets_through_port, store_options, web_options }

// Each kind's name and count, its conditions with theirs, and its replay line.
fn summaries(report: Report) -> List<Text> {
  report.kinds.map(kind => {
    conditions = kind.conditions.map(condition => "{condition} ({condition.count})")
    "{kind.name} ({kind.count}): {conditions.join(" or ")}; {kind.example.line}"
  })
}

const stale_read =
  "stale read (3): cache=on and batch=off (2) or cache=on and fsync=off (2); cache=on, batch=off"

const data_lost =
  "data lost (1): cache=on and batch=on and fsync=on (1); cache=on, batch=on, fsync=on"

test "a common bug doesn't hide a rare one" {
  report = explore(store_options(), test: loses_data)
  expect summaries(report) == [stale_read, data_lost] and report.never_mattered.is_empty()
  expect report.fails_when.map(each => "{each} ({each.count})") == ["cache=on (4)"]
  expect replay_line(store_options(), report.kinds[1].example.line, loses_data).outcome
    == :failed("data lost")
}

test "a kind leaves out what's unexplored, even once that has been replayed" {
  var exploration = Exploration(store_options())
  for _ in 0..3 { _ = exploration.run_next(loses_data) }
  early = exploration.report()
  expect early.counts.passing == count(4) and early.counts.failing == count(3)
  expect summaries(early) == [stale_read]

  expect replay_line(store_options(), "cache=on, batch=on, fsync=on", loses_data).outcome
    == :failed("data lost")
  expect exploration.runs == 3 and exploration.counts.unexplored == count(1)

  _ = exploration.run_next(loses_data)
  expect exploration.report() == explore(store_options(), test: loses_data)
}

test "one exploration can be reported under several namings" {
  var exploration =
    Exploration(Space([Option.switch("tls"), Option.choice("db", ["sqlite", "postgres", "mysql"])]))
  var calls = 0
  while not exploration.is_complete() {
    _ = exploration.run_next((edit tracker) => {
      calls += 1
      if not tracker.is_on("tls") { return :passed }
      :failed(match tracker.get("db") {
        "sqlite" => "timeout after 31 ms"
        "postgres" => "refused by server"
        else => "timeout after 45 ms"
      })
    })
  }

  expect summaries(exploration.report()) == [
    "timeout after 31 ms (1): tls=on and db=sqlite (1); tls=on, db=sqlite",
    "refused by server (1): tls=on and db=postgres (1); tls=on, db=postgres",
    "timeout after 45 ms (1): tls=on and db=mysql (1); tls=on, db=mysql",
  ]

  by_first_word = exploration.report(message => message.cut(' ').0)
  expect by_first_word.kinds[0].example.message == "timeout after 31 ms"
  expect summaries(by_first_word) == [
    "timeout (2): tls=on and db=sqlite|mysql (2); tls=on, db=sqlite",
    "refused (1): tls=on and db=postgres (1); tls=on, db=postgres",
  ]

  as_one = exploration.report(_ => "broken")
  expect summaries(as_one) == ["broken (3): tls=on (3); tls=on, db=sqlite"]
  expect as_one.never_mattered == ["db"] and as_one.never_read.is_empty()
  expect calls == 4
}

test "a tie goes to the earlier run, even if a later one ends nearer the root" {
  report = explore(Space(switches(2)), test: (edit tracker) => {
    if tracker.is_on("s0") { return :failed("second") }
    _ = tracker.get("s1")
    :failed("first")
  })

  expect summaries(report)
    == ["first (2): s0=off (2); s0=off, s1=off", "second (2): s0=on (2); s0=on"]
}

test "an example has its whole configuration, and its line only what was read" {
  uses_port = each(false, true)
  report = explore(web_options(), test: (edit tracker) => {
    if uses_port { resets_through_port(edit tracker) } else { resets(edit tracker) }
  })

  expect summaries(report) == ["reset (2): http2=on (2); http2=on"]
  expect report.kinds[0].example == Example {
    message: "reset",
    configuration: [("tls", "on"), ("http2", "on"), ("verbose", "off")],
    line: "http2=on",
  }
}

fn fails_by_awkward_value(edit tracker: Tracker) -> Outcome {
  :failed(match tracker.get("a=b, c") {
    "" => "first"
    "x, y=z" => "second"
    else => "third"
  })
}

test "a line replays its kind whatever the names and values contain" {
  space = Space([Option.choice("a=b, c", ["", "x, y=z", " \"q\"\\\n"])])
  kinds = explore(space, test: fails_by_awkward_value).kinds
  expect kinds.map(kind => kind.name) == ["first", "second", "third"]
  for kind in kinds {
    expect not kind.example.line.has('\n')
    expect replay_line(space, kind.example.line, fails_by_awkward_value).outcome
      == :failed(kind.name)
  }
}

test "the kinds are printed in place of the overall conditions" {
  expect "{explore(store_options(), test: loses_data)}" == """
    4 runs for 8 configurations: 4 passing, 4 failing, 0 unexplored
    Fails in 3 configurations: stale read
      cache=on and batch=off (2 configurations)
      cache=on and fsync=off (2 configurations)
      Replay: cache=on, batch=off
    Fails in 1 configuration: data lost
      cache=on and batch=on and fsync=on (1 configuration)
      Replay: cache=on, batch=on, fsync=on
    Passes:
      cache=off (4 configurations)
    """
}

// The printed report on a test that fails with this message when the switch a is on.
fn printed_with(message: Str, name_of: pure fn(Str) -> Text) -> Text {
  report = explore(Space([Option.switch("a")]), none, (edit tracker) => {
    if tracker.is_on("a") { Outcome.failed(message) } else { :passed }
  }, name_of)

  "{report}"
}

test "a name's later lines are marked" {
  expect printed_with("expected 1\nPasses:\ngot 2", optiontrace.whole_message) == """
    2 runs for 2 configurations: 1 passing, 1 failing, 0 unexplored
    Fails in 1 configuration: expected 1
        | Passes:
        | got 2
      a=on (1 configuration)
      Replay: a=on
    Passes:
      a=off (1 configuration)
    """
}

test "an example's message is printed if it isn't the name" {
  expect printed_with("lost\r\n\nrow 7\n", _ => "lost").contains(
    ": lost\n  a=on (1 configuration)\n  Example: lost\r\n    | \n    | row 7\n    | \n  Replay: a=on\n"
  )
}

// The printed lines of a report with this many kinds, each of two configurations.
fn printed_with_kinds(size: Size) -> List<Text> {
  space = Space([Option { name: "n", values: List.filled_by(size, at => "{at}") }] + switches(1))
  report = explore(space, test: (edit tracker) => :failed("got\n{tracker.get("n")}"))
  expect report.kinds.size == size
  text = "{report}"
  text.lines().map(line => copy line)
}

test "only ten kinds are printed, and any more bring back the overall conditions" {
  ten = printed_with_kinds(10)
  expect ten[1] == "Fails in 2 configurations: got"
  expect ten[40..] == ["  Replay: n=9", "Never read: s0"]

  eleven = printed_with_kinds(11)
  expect eleven[1..4].join("\n") == "Fails:\n  always (22 configurations), e.g. got\n    | 0"
  expect eleven[4..44] == ten[1..41]
  expect eleven[44..] == ["And 1 more kind (2 configurations)", "Never read: s0"]
  expect printed_with_kinds(12)[44] == "And 2 more kinds (4 configurations)"
}
