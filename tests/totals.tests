// How many configurations are valid, and which options and constraints are refused.
import optiontrace { Contradiction, Count, Option, Rule, Space }
import random
import tasks
import ./model { count, random_problem, switches }

test "the total is the number of valid configurations" (seed: u64) {
  var rng = random.new(seed)
  for _ in 0..10 {
    problem = random_problem(edit rng)
    valid = problem.valid_configurations()
    if valid.is_empty() {
      expect Space.new(problem.options, problem.constraints) fails Contradiction {}
    } else {
      expect Space.new(problem.options, problem.constraints).total == count(valid.size)
    }
  }
}

test "with no options there's one configuration" { expect Space.new([]).total == count(1) }

test "a total can be larger than an Int" {
  expect "{Space.new(switches(100)).total}" == "1267650600228229401496703205376"
}

test "at most three of a hundred switches" {
  rule = Rule.at_most(3, List.filled_by(100, at => Rule.on("s{at}")))
  expect Space.new(switches(100), [rule]).total == count(1 + 100 + 4950 + 161_700)
}

test "a limit far above the number of rules allows everything" {
  expect Space.new(switches(1), [Rule.at_most(1 << 50, [Rule.on("s0")])]).total == count(2)
}

test "mistakes are refused, with a message" {
  expect refusal([Option.switch("a")], [Rule.on("b")]) == "there's no option named b"
  expect refusal([Option.switch("a")], [Rule.equals("a", "1")]) == "the option a has no value 1"
  expect refusal([Option.choice("a", [])], []) == "the option a has no values"
  expect refusal([Option.choice("a", ["x", "x"])], []) == "the option a has the value x twice"
  expect refusal(switches(1) + switches(1), []) == "there are two options named s0"
  expect refusal(switches(1), [Rule.on("s0"), Rule.off("s0")])
    == "no configuration meets every constraint"
}

fn refusal(options: [Option], constraints: [Rule]) -> Text? {
  _ = Space.new(options, constraints) catch e { return "{e}" }
  none
}

fn requires(a: Int, b: Int) -> Rule { Rule.on("s{a}").requires(Rule.on("s{b}")) }

// The total for some switches. It fails if that takes far more memory than it should.
fn modest_total(size: Size, constraints: [Rule]) -> Count {
  tasks.isolated(
    limits: tasks.Limits { memory: 64 << 20 },
    () => Space.new(switches(size), constraints).total,
  )
}

test "thousands of switches that all require the first" {
  expect modest_total(3000, List.filled_by(2999, at => requires(at + 1, 0)))
    == Space.new(switches(2999)).total.add(count(1))
}

// In each of the next tests, the diagram would have billions of nodes in the declared order.

test "options that are declared far from their partners" {
  some_are_on = Rule.any_of(List.filled_by(35, at => Rule.on("s{at}")))
  space = Space.new(switches(70), [some_are_on] + List.filled_by(35, at => requires(at, 35 + at)))
  expect space.total == count(3.pow(35) - 2.pow(35))
}

test "a tree of features, each of which requires its parent" {
  space = Space.new(switches(127), List.filled_by(126, at => requires(at + 1, at / 2)))

  // A subtree is all off, or else its top is on and its halves are free.
  var expected = count(2)
  for _ in 0..6 { expected = expected.mul(expected).add(count(1)) }
  expect space.total == expected
}

test "a row of switches that exclude their neighbors, and each require another" {
  apart = List.filled_by(39, at => Rule.on("s{at}").excludes(Rule.on("s{at + 1}")))
  space = Space.new(switches(80), apart + List.filled_by(40, at => requires(at, 40 + at)))

  // These count the ways for a row to end in a switch that's off, and in one that's on.
  var off = 2, on = 1
  for _ in 0..39 { (off, on) = (2 * (off + on), off) }
  expect space.total == count(off + on)
}

test "such a tree and such a row together" {
  tree = List.filled_by(126, at => requires(at + 1, at / 2))
  row = List.filled_by(39, at => Rule.on("s{127 + at}").excludes(Rule.on("s{128 + at}")))
    + List.filled_by(40, at => requires(127 + at, 167 + at))

  // They have no switch in common, so each only leaves the other's switches free.
  expect modest_total(207, tree + row).mul(modest_total(207, []))
    == modest_total(207, tree).mul(modest_total(207, row))
}
