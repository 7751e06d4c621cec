import optiontrace { Decision, Exploration, Option, Rule, Space }
import random
import ./model { Configuration, Subject, random_solvable_problem, random_subject, switches }

// `reaching` has the valid configurations that lead to this decision, by way of `depth` reads.
fn expect_tree(decision: Decision, reaching: [Configuration], depth: Int, subject: Subject) {
  expect not reaching.is_empty()
  runs = reaching.map(configuration => subject.run_under(configuration))
  match decision {
    :unexplored => panic("the exploration is complete")
    :finished(outcome) => expect runs.all(run => run.reads.size == depth and run.outcome == outcome)
    :read_option(name, arms) => {
      expect runs.all(run => run.reads.keys()[depth] == name)
      expect reaching.all(each => arms.count(arm => each.get(name) == arm.value) == 1)
      for arm in arms {
        expect_tree(
          arm.then,
          reaching.filter(each => each.get(name) == arm.value),
          depth + 1,
          subject,
        )
      }
    }
  }
}

test "each valid configuration leads through its own reads to its own outcome" (seed: u64) {
  var rng = random.new(seed)
  for _ in 0..5 {
    problem = random_solvable_problem(edit rng)
    subject = random_subject(edit rng, problem.options)
    var exploration = Exploration(Space(problem.options, problem.constraints))
    while not exploration.is_complete() {
      _ = exploration.run_next((edit tracker) => subject.run(name => tracker.get(name)).outcome)
    }

    expect_tree(exploration.decisions(), problem.valid_configurations(), 0, subject)
  }
}

test "a tree reads as text, without its impossible arms" {
  var exploration = Exploration(
    Space(switches(1) + [Option.choice("db", ["sqlite", "pg", "mysql"])], [
      Rule.on("s0").excludes(Rule.equals("db", "sqlite")),
    ])
  )

  expect "{exploration.decisions()}" == "unexplored"
  for _ in 0..3 {
    _ = exploration.run_next((edit tracker) => {
      if not tracker.is_on("s0") { return :passed }
      :failed(if tracker.get("db") == "pg" { "locked" } else { "" })
    })

    if exploration.runs == 2 {
      expect "{exploration.decisions()}" == """
        s0=off: passed
        s0=on:
          db=pg: failed (locked)
          db=mysql: unexplored
        """
    }
  }

  expect "{exploration.decisions()}".ends_with("\n  db=mysql: failed")
}
