// The decision tree that an exploration returns, as data and as text.
import json
import optiontrace { Decision, Exploration, Option, Rule, Space }
import random
import ./model { Configuration, Run, Subject, random_solvable_problem, random_subject, switches }

// `reaching` has the valid configurations that lead to this decision, by way of `depth` reads, and
// `made` has the runs so far.
fn expect_tree(
  decision: Decision,
  reaching: [Configuration],
  depth: Int,
  subject: Subject,
  made: [Run],
) {
  expect not reaching.is_empty()
  runs = reaching.map(configuration => subject.run_under(configuration))
  match decision {
    :unexplored => expect runs.all(run => not made.has(run))
    :finished(outcome) =>
      expect runs.all(run => run.reads.size == depth and run.outcome == outcome and made.has(run))
    :read_option(name, arms) => {
      expect runs.all(run => run.reads.keys()[depth] == name)
      expect reaching.all(each => arms.count(arm => each.get(name) == arm.value) == 1)
      for arm in arms {
        expect_tree(
          arm.then,
          reaching.filter(each => each.get(name) == arm.value),
          depth + 1,
          subject,
          made,
        )
      }
    }
  }
}

test "each valid configuration leads through its own reads to its own outcome" (seed: u64) {
  var rng = random.new(seed)
  for _ in 0..5 {
    problem = random_solvable_problem(edit rng)
    subject = random_subject(edit rng, problem.options)
    var exploration = Exploration(Space(problem.options, problem.constraints))
    var made = List<Run>()
    valid = problem.valid_configurations()
    while not exploration.is_complete() {
      // The first few trees have the most that's unexplored, and are the quickest to check.
      if made.size <= 4 {
        expect_tree(exploration.decisions(), valid, 0, subject, made)
      }

      _ = exploration.run_next((edit tracker) => subject.run_and_note(edit tracker, edit made))
    }

    expect valid.all(configuration => made.has(subject.run_under(configuration)))
    expect_tree(exploration.decisions(), valid, 0, subject, made)
  }
}

test "a tree reads as text, without its impossible arms" {
  var exploration = Exploration(
    Space(switches(1) + [Option.choice("db", ["sqlite", "pg", "mysql"])], [
      Rule.on("s0").excludes(Rule.equals("db", "sqlite")),
    ])
  )

  expect "{exploration.decisions()}" == "unexplored"
  for _ in 0..3 {
    _ = exploration.run_next((edit tracker) => {
      if not tracker.is_on("s0") { return :passed }
      :failed(if tracker.get("db") == "pg" { "locked" } else { "" })
    })

    if exploration.runs == 2 {
      expect "{exploration.decisions()}" == """
        s0=off: passed
        s0=on:
          db=pg: failed (locked)
          db=mysql: unexplored
        """
    }
  }

  expect "{exploration.decisions()}".ends_with("\n  db=mysql: failed")
}

// The text of the tree for a test that reads just this switch.
fn text_after_reading(name: Str) -> Text {
  var exploration = Exploration(Space([Option.switch(name)]))
  _ = exploration.run_next((edit tracker) => :failed(tracker.get(name)))
  "{exploration.decisions()}"
}

test "a name keeps its leading space" {
  expect text_after_reading(" a") == "\" a\"=off: failed (off)\n\" a\"=on: unexplored"
}

test "every line has the name as it was declared, or else as a JSON string" (name: Text) {
  is_plain = not name.is_empty() and name.bytes.all(c => c > ' ' and not `|=,"`.bytes.has(c))
  shown = if is_plain { name } else { json.encode(name) }
  expect text_after_reading(name) == "{shown}=off: failed (off)\n{shown}=on: unexplored"
}
