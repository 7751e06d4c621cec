// Single runs under chosen pairs or a replay line.
import optiontrace {
  OptionError, Outcome, Replay, ReplayError, Space, Tracker, replay, replay_line,
}
import random
import ./model { has_values, pairs_in, random_solvable_problem, random_subject, with_value }
import ./samples { never_called, resets, resets_through_port, web_options }

const reset = Replay {
  outcome: :failed("reset"),
  configuration: [("tls", "on"), ("http2", "on"), ("verbose", "off")],
  reads: ["http2"],
}

const all_off = Replay {
  outcome: :passed,
  configuration: [("tls", "off"), ("http2", "off"), ("verbose", "off")],
  reads: ["http2"],
}

test "options that are left out get their first values, where the constraints allow it" {
  expect replay(web_options(), [("http2", "on")], resets) == reset
  expect replay(web_options(), [], resets) == all_off
  expect replay(web_options(), [("http2", "on")], resets_through_port) == reset
  expect replay(web_options(), [], resets_through_port) == all_off
}

test "bad pairs are refused before the test is called" {
  space = web_options()
  expect replay(space, [("htp2", "on")], never_called) fails :unknown_option("htp2")
  expect replay(space, [("http2", "yes")], never_called) fails :unknown_value("http2", "yes")
  expect replay(space, [("tls", "on"), ("tls", "on")], never_called) fails :given_twice("tls")
  expect replay(space, [("tls", "on"), ("tls", "off")], never_called) fails :given_twice("tls")

  forbidden: List<(Text, Text)> = [("http2", "on"), ("tls", "off")]
  expect replay(space, forbidden, never_called) fails :no_valid_configuration
}

test "a line is replayed as its pairs are" {
  expect replay_line(web_options(), "http2=on", resets) == reset
  expect replay_line(web_options(), "", resets) == all_off
  expect replay_line(web_options(), "http2=on", resets_through_port) == reset
  expect replay_line(web_options(), "", resets_through_port) == all_off
}

test "bad lines are refused before the test is called" {
  space = web_options()
  expect replay_line(space, "http2", never_called) fails :malformed_line("http2")
  expect replay_line(space, "htp2=on, tls", never_called) fails :malformed_line("tls")
  expect replay_line(space, "htp2=on", never_called) fails :unknown_option("htp2")
  expect replay_line(space, "http2=yes", never_called) fails :unknown_value("http2", "yes")
  expect replay_line(space, "http2=on, http2=on", never_called) fails :given_twice("http2")
  expect replay_line(space, "http2=on, tls=off", never_called) fails :no_valid_configuration
}

expect "{ReplayError.malformed_line("a")}"
  == `the replay line is malformed: "a" can't be read as option=value`

expect "{ReplayError.unknown_option("a")}" == "there's no option named a"
expect "{ReplayError.unknown_value("a", "b")}" == "the option a has no value b"
expect "{ReplayError.given_twice("a")}" == "the option a is given twice"
expect "{ReplayError.no_valid_configuration}" == "no valid configuration has these values together"

fn misspells(edit tracker: Tracker) -> Outcome { :failed(tracker.get("htp2")) }

test "the test's own error is passed on, and isn't taken for a refusal" {
  expect replay(web_options(), [], misspells) fails OptionError(:unknown_option("htp2"))
  expect replay(web_options(), [("tsl", "on")], misspells) fails ReplayError(:unknown_option("tsl"))
}

test "a replay runs a valid configuration with the chosen values, if there is one" (seed: u64) {
  var rng = random.new(seed)
  for _ in 0..5 {
    problem = random_solvable_problem(edit rng)
    subject = random_subject(edit rng, problem.options)
    space = Space(problem.options, problem.constraints)
    var pairs =
      problem.options.map(option => (option.name, option.values[rng.below(option.values.size)]))
    rng.shuffle(edit pairs)
    pairs.truncate(rng.below(pairs.size + 1))

    fitting = problem.valid_configurations().filter(each => has_values(each, pairs))
    if fitting.is_empty() {
      expect replay(space, pairs, never_called) fails :no_valid_configuration
      continue
    }

    var runs = List<model.Run>()
    replayed = replay(space, pairs, (edit tracker) => subject.run_and_note(edit tracker, edit runs))

    used = fitting.first_where(each => pairs_in(each) == replayed.configuration)
      else panic("the configuration is forbidden, or lacks a chosen value")
    expect runs == [subject.run_under(used)]
    expect replayed.outcome == runs[0].outcome and replayed.reads == runs[0].reads.keys()
    for option in problem.options {
      with_first = with_value(used, option.name, option.values[0])
      expect with_first == used or not fitting.has(with_first)
    }
  }
}
