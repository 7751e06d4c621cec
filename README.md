# optiontrace
Reruns a test only under the option combinations that it actually reads, and condenses the outcomes into short conditions for passing and failing. Twenty switches allow a million configurations, but a test that reads three of them needs eight runs at most.

Add it to a Stet program with `stet add PATH/TO/THIS/FOLDER local/optiontrace`.

```stet
import local/optiontrace { Option, Outcome, Rule, Space, Tracker, explore }

fn login_test(edit options: Tracker) -> Outcome {
  if options.is_on("verbose") { Log.line("logging in") }
  if options.is_on("tls") and not options.equals("db", "postgres") { return :failed("no certificate") }
  :passed
}

fn main() {
  space = Space.new(
    [
      Option.switch("tls"),
      Option.switch("http2"),
      Option.switch("verbose"),
      Option.choice("db", ["sqlite", "postgres", "mysql"]),
    ],
    [Rule.on("http2").requires(Rule.on("tls"))],
  )

  Console.print("{explore(space, test: login_test)}")
}
```
```text
8 runs for 18 configurations: 10 passing, 8 failing, 0 unexplored
Fails:
  tls=on and db=sqlite|mysql (8 configurations), e.g. no certificate
Passes:
  tls=off (6 configurations)
  db=postgres (6 configurations)
Read but never mattered: verbose
Never read: http2
```
demo/main.stet is a longer example, which finds two bugs among 786,432 configurations in 36 runs.

## The calls
| To | Write |
|-|-|
| Declare an option | `Option.switch(name)`, which is `"off"` or `"on"`, or `Option.choice(name, values)` |
| Say something of one option | `Rule.on(name)`, `Rule.off(name)`, `Rule.equals(name, value)`, `Rule.one_of(name, values)` |
| Combine rules | `a.requires(b)`, `a.excludes(b)`, `a.negated()`, `Rule.all_of(rules)`, `Rule.any_of(rules)`, `Rule.at_most(n, rules)`, `Rule.exactly_one(rules)` |
| Check them, and count the valid configurations | `Space.new(options, constraints)`, and its `total` |
| Read an option in a test | `tracker.is_on(name)`, `tracker.equals(name, value)`, `tracker.get(name)` |
| Run the test, and get a `Report` | `explore(space, test: …)`, with `max_runs: n` to stop early |
| Go one run at a time | `Exploration.new(space)`, then `run_next(test)`, `is_complete()`, `counts` and `report()` |
| See the decision tree | `exploration.decisions()`, which you can match on or print |

A `Report` prints as above, and has these parts:
- `runs`, and `counts.passing`, `.failing`, `.unexplored` and `.total`. A count is a `big.Nat`, so it can't overflow.
- `fails_when` and `passes_when`, which are lists of conditions. Each has its `terms`, the `count` of valid configurations that it covers and a `sample` outcome. Conditions can overlap, so their counts needn't add up to the total. They never include what's unexplored. No term or condition can be left out, though a shorter list may exist.
- `never_mattered`, the options that no condition names, and `never_read`, those of them that no run read.
- `always_passes()`, which is the thing to assert. An empty `fails_when` may only mean that you stopped early.

## What a test has to do
- **Get every option from the tracker, on every run, and depend on nothing else that changes.** A run stands for all of the configurations that agree with what it read. If a rerun skips a read that it should repeat, as it would with a cached value, the call fails with `Inconsistent`. A flaky outcome isn't noticed, since each combination is run once.
- **Return `:passed` or `:failed(message)`.** If the test itself fails, as a read of a misspelled option does, that's passed on to you and isn't counted. To count an error as a failure, catch it and return `:failed("{e}")`.

To read options without passing the tracker around, or from several tasks, use the `Tracked` port. Its reads survive a panic, so this is also how to count one as a failure:
```stet
import local/optiontrace { Option, Outcome, Space, Tracked, explore, share }
import tasks

fn risky_test() -> Outcome {
  if Tracked.is_on("cache") { panic("the cache is empty") }
  :passed
}

fn main() {
  report = explore(Space.new([Option.switch("cache")]), test: (edit tracker) => {
    share(edit tracker, (edit lent) => with Tracked = edit lent {
      tasks.isolated(() => risky_test()) catch tasks.StopReport(_) { :failed("it panicked") }
    })
  })

  Console.print("Fails when {report.fails_when[0]}")  // Fails when cache=on
}
```

## Speed
With twenty switches, the package adds 1 to 3 µs to each run. With 2,000 options that are all constrained, it adds about 1 ms. A report with a few conditions takes under a second, even after a million runs. The slowest that we found takes about a minute: a majority vote of twenty switches, which has 350,000 conditions. slow/large.stet times these.

Counting valid configurations is hard in general. Chains, trees and groups of constraints are quick with thousands of options, but many options that are tangled together at random can take time and memory that grow exponentially. Declaring related options next to each other helps.

## What's proved, checked and tested
**Proved,** for every call that returns:
- A failure condition never includes a valid configuration that the decision tree records as passing, nor a passing condition one that it records as failing. That each run is recorded in the right place is only tested.
- Every read through a tracker answers from one configuration, which never changes during the run.
- The diagram that's used for counting and searching accepts exactly the configurations that meet the constraints, once their names have been looked up. That lookup, and helpers such as `requires`, are only tested.
- The passing, failing and unexplored counts add up to the space's `total`, since each run moves its share out of the unexplored count. That each of those numbers is right is only tested.

**Checked as it runs,** where a bug in the package would cause a panic and not a wrong answer:
- Before each run, its configuration is checked against the constraints themselves, so a forbidden one never reaches your test.
- After each run, the unexplored count is checked to be zero just when no combination is left.

**Only tested,** on random small problems, against a model that lists every configuration (tests/model.tests):
- The counts are exact after every run, and each combination that the test can read is run once.
- The decision tree matches the runs.
- The conditions cover all that's known and nothing that's unexplored, are counted exactly and have nothing to spare.
- Changing options that never mattered never changes a known outcome.
