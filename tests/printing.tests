// What's printed for names, values and messages that could be taken for something else.
import optiontrace {
  Exploration, Option, Outcome, ReplayError, Space, Tracker, explore, replay_line,
}

test "a value with a bar isn't taken for two" {
  report = explore(Space([Option.choice("cc", ["a|b", "a", "b"])]), test: (edit tracker) => {
    if tracker.equals("cc", "a|b") { Outcome.failed("x") } else { :passed }
  })

  expect "{report}" == """
    3 runs for 3 configurations: 2 passing, 1 failing, 0 unexplored
    Fails in 1 configuration: x
      cc="a|b" (1 configuration)
      Replay: cc=a%7Cb
    Passes:
      cc=a|b (2 configurations)
    """
}

test "separators, line ends and the empty text are quoted" {
  space =
    Space([Option.choice("sep", [",", "|", ";", "\t", ""]), Option.choice("eol", ["\n", "\r\n"])])

  report = explore(space, test: (edit tracker) => {
    is_bad = tracker.get("sep") is "|" | "\t" and tracker.equals("eol", "\r\n")
    if is_bad { Outcome.failed("bad row") } else { :passed }
  })

  expect "{report}" == """
    7 runs for 10 configurations: 8 passing, 2 failing, 0 unexplored
    Fails in 2 configurations: bad row
      sep="|"|"\\t" and eol="\\r\\n" (2 configurations)
      Replay: sep=%7C, eol=%0D%0A
    Passes:
      sep=","|;|"" (6 configurations)
      eol="\\n" (5 configurations)
    """
}

fn explored(
  space: Space,
  test: fn(edit Tracker) -> Outcome fails optiontrace.OptionError,
) -> Exploration {
  var exploration = Exploration(space)
  while not exploration.is_complete() { _ = exploration.run_next(test) }
  exploration
}

test "names are quoted in conditions, in lists and in the tree" {
  tool = Option.choice("build tool", ["g++", "Visual Studio", "café"])
  space = Space([tool] + ["a, b", `say"hi`, "c"].map(name => Option.switch(name)))
  exploration = explored(space, (edit tracker) => {
    _ = tracker.is_on("a, b")
    if tracker.equals("build tool", "Visual Studio") { :failed("no link") } else { :passed }
  })

  expect "{exploration.report()}" == """
    6 runs for 24 configurations: 16 passing, 8 failing, 0 unexplored
    Fails in 8 configurations: no link
      "build tool"="Visual Studio" (8 configurations)
      Replay: build%20tool=Visual%20Studio, a%2C%20b=off
    Passes:
      "build tool"=g++|café (16 configurations)
    Read but never mattered: "a, b"
    Never read: "say\\"hi", c
    """

  expect "{exploration.decisions()}".starts_with("""
    "a, b"=off:
      "build tool"=g++: passed
      "build tool"="Visual Studio": failed (no link)
    """)
}

test "a message's later lines aren't taken for arms" {
  exploration = explored(Space([Option.switch("a"), Option.switch("b")]), (edit tracker) => {
    if not tracker.is_on("a") { return :failed("expected 1\na=on: failed\ngot 2") }
    if tracker.is_on("b") { :failed("x\ny") } else { :passed }
  })

  expect "{exploration.decisions()}" == """
    a=off: failed (expected 1
        | a=on: failed
        | got 2)
    a=on:
      b=off: passed
      b=on: failed (x
          | y)
    """
}

test "every line feed starts a line, even in a tree with no arms" {
  exploration = explored(Space([]), _ => :failed("x\r\n\n"))
  expect "{exploration.decisions()}" == "failed (x\r\n    | \n    | )"
}

fn needs_a_short_path(edit tracker: Tracker) -> Outcome {
  if tracker.equals("install dir", `C:\My Apps`) { :failed("no such file") } else { :passed }
}

test "a backslash is only escaped inside quotes, and an error has no quotes" {
  space = Space([Option.choice("install dir", [`C:\tmp`, `C:\My Apps`])])
  expect replay_line(space, "install dir=D:", needs_a_short_path) fails ReplayError(error)
    and "{error}" == "the option install dir has no value D:"

  expect "{explore(space, test: needs_a_short_path)}" == """
    2 runs for 2 configurations: 1 passing, 1 failing, 0 unexplored
    Fails in 1 configuration: no such file
      "install dir"="C:\\\\My Apps" (1 configuration)
      Replay: install%20dir=C%3A%5CMy%20Apps
    Passes:
      "install dir"=C:\\tmp (1 configuration)
    """
}
