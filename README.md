# optiontrace
This Stet package finds out which settings make a test fail. It reruns your test only under the combinations of options that the test actually reads, and condenses the outcomes into short conditions for passing and failing. Twenty switches allow a million configurations, but a test that reads three of them needs eight runs at most.

## Exploring a test
Add the package to your program with `stet add PATH/TO/THIS/FOLDER local/optiontrace`. Then declare your options and the constraints on them, write a test that reads its options from a `Tracker`, and pass both to `explore`. A *configuration* gives every option a value, and it's *valid* if it meets the constraints.

Save this as src/main.stet, and run it with `stet run src/main.stet`:
```stet
import local/optiontrace { Option, Outcome, Rule, Space, Tracker, explore }

fn login_test(edit options: Tracker) -> Outcome {
  if options.is_on("verbose") { Log.line("logging in") }
  if options.is_on("tls") and not options.equals("db", "postgres") { return :failed("no certificate") }
  :passed
}

fn main() {
  space = Space.new(
    [
      Option.switch("tls"),
      Option.switch("http2"),
      Option.switch("verbose"),
      Option.choice("db", ["sqlite", "postgres", "mysql"]),
    ],
    [Rule.on("http2").requires(Rule.on("tls"))],
  )

  Console.print("{explore(space, test: login_test)}")
}
```
It prints this report:
```text
8 runs for 18 configurations: 10 passing, 8 failing, 0 unexplored
Fails in 8 configurations: no certificate
  tls=on and db=sqlite|mysql (8 configurations)
  Replay: tls=on, verbose=off, db=sqlite
Passes:
  tls=off (6 configurations)
  db=postgres (6 configurations)
Read but never mattered: verbose
Never read: http2
```
The first run gives each option its first value, where the constraints allow it. Each later run changes one read of an earlier run, oldest first, keeps the reads before it, and fills in the other options as a replay does. So single changes from the defaults are tried before pairs.

demo/main.stet is a longer example, which finds two bugs among 786,432 configurations in 36 runs. You can run it from this folder with `stet run demo/main.stet`.

## The calls
| To | Write |
|-|-|
| Declare an option | `Option.switch(name)`, which is `"off"` or `"on"`, or `Option.choice(name, values)` |
| Say something of one option | `Rule.on(name)`, `Rule.off(name)`, `Rule.equals(name, value)`, `Rule.one_of(name, values)` |
| Combine rules | `a.requires(b)`, `a.excludes(b)`, `a.negated()`, `Rule.all_of(rules)`, `Rule.any_of(rules)`, `Rule.at_most(n, rules)`, `Rule.exactly_one(rules)` |
| Check them, and count the valid configurations | `Space.new(options, constraints)`, and its `total` |
| Read an option in a test | `tracker.is_on(name)`, `tracker.equals(name, value)`, `tracker.get(name)` |
| Run the test, and get a `Report` | `explore(space, test: …)`, with `max_runs: n` to stop early |
| Go one run at a time | `Exploration.new(space)`, then `run_next(test)`, `is_complete()`, `counts` and `report()` |
| Try saved replay lines first | `explore_from_lines(space, lines, test: …)`, or `Exploration.from_lines(space, lines)` |
| Say which failures are alike | `name_of: message => …`, in `explore`, `explore_from_lines` or `report` |
| Run the test once | `replay(space, pairs, test)` or `replay_line(space, line, test)` |
| See the decision tree | `exploration.decisions()`, which you can match on or print |

A `Report` prints as above, and has these parts:
- `runs` is the number of runs, and `counts` has the `passing`, `failing`, `unexplored` and `total` numbers of configurations. A count is a `big.Nat`, so it can't overflow.
- `fails_when` and `passes_when` are lists of conditions. Each has its `terms`, the `count` of valid configurations that it covers and a `sample` outcome. Conditions can overlap, so their counts needn't add up to the total. They never include what's unexplored. No term or condition can be left out, though a shorter list may exist.
- `kinds` sorts the failures by name, with the largest kind first. Each has its `name`, its exact `count`, its own `conditions` and an `example` from its earliest run, with that run's `message`, whole `configuration` and replay `line`. If there are more than ten, `fails_when` is printed with just the first ten, but `kinds` has them all.
- `never_mattered` lists the options that no condition names, even a kind's, and `never_read` lists those of them that no run read. **Where constraints tie options together, one that's listed as never having mattered may be the real cause.** If a and b always change together, the report may name either.
- `always_passes()` is the thing to assert. An empty `fails_when` may only mean that you stopped early.

A name or value is printed in double quotes, as a JSON string, if it's empty or has a space, a character below U+0020, or any of `|`, `=`, `,` and `"`. So `cc=a|b` allows two values, and `cc="a|b"` just one. That goes for terms, conditions, a report's lists of names and the decision tree's arms, but not for data, replay lines, messages or errors.

## From a report to a replay
To debug a failure, copy what follows `Replay:` in the report, and run the same test under it:
```stet
replayed = replay_line(space, "tls=on, verbose=off, db=sqlite", login_test)
// replayed.outcome is :failed("no certificate")
// replayed.configuration is [("tls", "on"), ("http2", "off"), ("verbose", "off"), ("db", "sqlite")]
// replayed.reads is ["verbose", "tls", "db"]
```
In code, that line is `report.kinds[0].example.line`. To choose values yourself, write `replay(space, [("http2", "on")], login_test)`. An option that you leave out misses its first value only if changing it alone to that value would break a constraint, as it would for tls here. Beyond that the package picks, the same each time. A replay needs no exploration, and changes none.

Names and values in a line are percent-encoded, apart from ASCII letters, digits and `-._~`. So `mode=a%2C%20b` gives mode the value "a, b", and `mode=` gives it the empty text.

Bad input fails with a `ReplayError` before the test is called: `:malformed_line`, `:unknown_option`, `:unknown_value`, `:given_twice` or `:no_valid_configuration`. The test's own errors are passed on as they are.

A kind's name is its failures' message. If your messages hold details that vary, give a pure function that turns a message into a name. This makes one kind of "timeout after 31 ms" and "timeout after 45 ms", and runs no test:
```stet
report = exploration.report(name_of: message => message.cut(' ').0)
```

## From a report to the next exploration
A short exploration can miss a failure that took a long one thousands of runs to find. So take the lines from the long one's report, and have the short one try them first:
```stet
nightly = explore(space, test: login_test)
lines = nightly.kinds.map(kind => kind.example.line)

report = explore_from_lines(space, lines, max_runs: 100, test: login_test)
```
To keep them in a file, save `lines.join("\n")`, and pass that text's `lines()` later. To go one run at a time, begin with `Exploration.from_lines(space, lines)`.

**Saved lines push back the single changes from the defaults, so a short exploration can miss a new failure** that it would have found without them. That's because the next runs change the first line's reads, and not the defaults. It helps to put the empty line first, which is a run of the defaults: their single changes then come straight after your lines.

- The lines are tried in order, each read and filled in as in a replay. They're ordinary runs, which count toward `max_runs` and show in the report and the decision tree. If `max_runs` is at least the number of lines, the report has the kind of each line that fails.
- A line is skipped, and uses up no run, if it has all the values that an earlier run read. Your test would only do the same again.
- After the lines, the exploration goes on as usual, by changing one read of an earlier run, oldest first. The reads after that one are filled in afresh, and don't keep a line's values.
- An example from a line's run has that run's whole `configuration`, but its `line` only has what the test read.
- Saved lines go stale, so all of them are checked before the test is called, even those beyond the limit. The first that a replay would refuse fails with a `LineError`, which has its `number`, counting from 1, the `line` itself, and the `ReplayError` as its `reason`.

## What a test has to do
- **Get every option from the tracker, on every run, and depend on nothing else that changes.** A run stands for all of the configurations that agree with what it read. If a rerun skips a read that it should repeat, as it would with a cached value, the call fails with `Inconsistent`. That takes a rerun which changes the skipped option, so a cache goes unnoticed if you stop early or the constraints allow no such rerun. Nor is a flaky outcome noticed, since each combination is run once.
- **Return `:passed` or `:failed(message)`.** If the test itself fails, as a read of a misspelled option does, that's passed on to you and isn't counted. To count an error as a failure, catch it and return `:failed("{e}")`.

To read options without passing the tracker around, or from several tasks, use the `Tracked` port. Its reads survive a panic, so this is also how to count one as a failure:
```stet
import local/optiontrace { Option, Outcome, Space, Tracked, explore, share }
import tasks

fn risky_test() -> Outcome {
  if Tracked.is_on("cache") { panic("the cache is empty") }
  :passed
}

fn main() {
  report = explore(Space.new([Option.switch("cache")]), test: (edit tracker) => {
    share(edit tracker, (edit lent) => with Tracked = edit lent {
      tasks.isolated(() => risky_test()) catch tasks.StopReport(_) { :failed("it panicked") }
    })
  })

  Console.print("Fails when {report.fails_when[0]}")  // Fails when cache=on
}
```
A program that calls `share` needs the line `may use tasks` under this package's entry in its package.stet. The package only uses that to give each provider a key of its own.

## Speed
These times are for a built program. test/quick.stet and slow/large.stet have most of the inputs.

With twenty switches, the package adds 1 to 3 µs to each run. With 2,000 options that are all constrained, of which the test reads ten, it adds under 1 ms. For such tests, a report with a few conditions takes under a second, even after a million runs. These are quick too, and grow gradually:

| Input | Runs and report |
|-|-|
| A test that picks one of 200 hosts and reads that host's own switch, in any declared order | 0.02 s, or 2 s for 2,000 hosts |
| 1,000 runs that read 50 tied pairs, all of the clients before the servers | 1.5 s, or 0.6 s a pair at a time |
| 100 runs over a tree of constraints between 1,023 options with ten values | 0.3 s and 40 MB, or 2 s and 140 MB for 4,095 |
| 5,000 runs of 25 reads, scattered over a tree of 300 switches | 3 s |
| 16,383 kinds of failure | 0.1 s |

Chains, trees and groups of constraints are quick with thousands of options, alone or side by side. So is a tree that one switch turns on, or that has a few rules across it.

**These are slow,** because there's much to report or the test reads many options:

| Input | Time |
|-|-|
| A majority vote of twenty switches, which has 350,000 conditions | 30 s |
| A million kinds of failure, which a naming avoids | 11 s and 3 GB |
| A million lines to start with, over twenty switches | 4 s and 600 MB |
| One option with 100,000 values, each failing with its own message | 95 s |
| A test that reads all of a chain of 1,000 switches, with a condition for each run | 6 ms a run, and 12 s for the report |
| `exactly_one` of 2,000 switches, where the test reads until it finds the one, and fails for every second | 70 s |
| 10,000 runs that read all of 1,000 switches | 75 s and 1.2 GB |

**These can grow exponentially,** since counting valid configurations and finding a needless condition are both hard in general:

| Input | Time |
|-|-|
| 150 switches that are tangled by 225 random `excludes` rules | 4 s for `Space.new` |
| A tree of 1,023 options with ten values, and ten random links across it | 15 s for 100 runs and their report |
| A tree of 100 such options, and one `at_most` that names them all | 15 s and 600 MB for the same |
| A tree of 127 groups, where ten switches stand in for each option with ten values | 30 s and 1.4 GB for `Space.new` |
| One mode that always fails, and 325 that each fail for one setting of three of 65 switches | 10 s for the report |

The last of those is slow because a report never keeps a needless condition. Declaring related options next to each other helps a tangle. Give `any_of` and `all_of` a whole list, since a rule that's wrapped once for each of 3,000 options takes seconds.

## What's proved, checked and tested
It's proved that your test is never given a combination that your constraints forbid, and that an option keeps one value throughout a run. It's also proved that a report is true of the runs that were made. Its counts are exact and add up to the total, its failure conditions cover all of the known failures and nothing else, and each known failure is in exactly one kind.

It's only tested that the conditions have nothing to spare, that a kind's replay line brings its failure back, that good input is accepted and bad input gets the right error, and that an exploration ends. The order of the runs, the printed report and the speed are only tested too. So is the whole way from a read to its recorded run, unless you use `tracker.get` with `run_next`, though each step of it is proved.

All of this assumes that your test is repeatable. A run *stands for* the configurations that have all the values that it read. The package believes that your test would end the same way in each of them, and nothing can check that.

### Where the checks are
`stet prove --thorough` checks the proofs, and `stet test --thorough --scripts` runs all of the tests but those in slow/.

| Sort of check | Where it is |
|-|-|
| Claims and their proofs | Each claim is beside its code. proved.stet has those that span several calls, and proofs/ has the lemmas. |
| Tests of one module | They're beside it, as cover.tests is beside cover.stet. |
| Examples, and comparisons with a model on random small problems | tests/ has a file for each subject, such as reports, kinds, replays and saved lines. The model is in tests/model.tests, and the shared examples are in tests/samples.tests. |
| Tests that what's printed reads back | They're in tests/printing_round_trips.tests. |
| Tests that awkward shapes stay quick | They're in diagram.tests, and in constraint_trees.tests, one_of_many_parts.tests and tied_options.tests under tests/. |
| Large inputs, and misuses that mustn't compile | They're the scripts in test/. |
| The slowest inputs, with their times | Build them with `stet build slow/large.stet -o tmp/large`. Then `tmp/large` takes about seven minutes, or you can name one case, as in `tmp/large parity`. |

### In detail
**These are proved,** for any options, constraints and naming, and a test that makes any series of reads:
- The valid configurations are just those that meet your rules, including the ones made by `requires`, `excludes`, `negated`, `one_of` and `exactly_one`. `Contradiction` means that there are none.
- Each run is given one valid configuration, and every read answers from it, through the tracker or through `Tracked`.
- Each successful read is remembered as a read of that option and no other. None is forgotten, and reads inside `share` count whether its body returns or fails.
- A run's outcome is recorded for just the valid configurations that it stands for. No earlier run stood for any of them, and no later run changes them. A run that breaks off or is refused changes nothing.
- When an exploration is complete, some run stands for each valid configuration. `explore` and `explore_from_lines` only return before that if they have made `max_runs` runs, and they never make more.
- The total is the number of valid configurations. Each is counted once: as passing or failing if a run that ended that way stands for it, and otherwise as unexplored. So the three counts add up to the total.
- A valid configuration meets some condition in `fails_when` if and only if a failing run stands for it, and the same goes for `passes_when`. Each condition's count is exact, and its sample is a failure in `fails_when` and a pass in `passes_when`.
- A valid configuration meets one of a kind's conditions if and only if the run that stands for it failed with a message of that name. Each known failure is in exactly one kind. The counts of a kind and of its conditions are exact, and the kinds' counts add up to the failing count.
- `never_mattered` lists every option that no condition names, and no other option. If two valid configurations differ only in those options, then both pass, both fail with the same kind or both are unexplored.
- If `always_passes()` is true, a passing run stands for each valid configuration.
- A replay never gives your test an invalid configuration. The configuration that `replay` returns is valid, and has all the values that you chose. `:no_valid_configuration` means that no valid one has them.
- An exploration runs your lines in order, before any other run, each under a valid configuration that has the line's values. A line is only skipped if an earlier run stands for that configuration.
- If `explore_from_lines` may make at least as many runs as there are lines, some run stands for each line's configuration. If that run failed, the report has a kind with its message's name.
- A replay line that the package writes is one line of printable ASCII, and reads back as the same options and values.

**The proofs have these limits:**
- They cover the calls that return. They don't show that a call ends or doesn't panic, or that good options, good lines and a repeatable test are never refused.
- The whole way from a test's read to the recorded run is proved for `tracker.get` in `run_next` (proved.stet). For `equals`, `is_on`, `Tracked`, `explore` and `explore_from_lines`, each step is proved, but it's only tested that the steps fit together.
- It's only tested that a replay runs your test under the configuration that it returns, that `replay_line` uses all of its line's values, and that an exploration gives a line the same configuration as a replay. So it's also only tested that a kind's line gives its example's message again.
- Reading a line that you wrote or edited by hand is only tested.
- If `max_runs` is less than the number of lines, it's only tested that `explore_from_lines` checks your lines and runs them first.
- The proofs rely on the claims of `big` and the standard library.

**The compiler refuses** to swap a tracker with another run's, or to copy a tracker or the provider that `share` lends. test/misuse.sh tries each of those.

**These are checked as it runs,** with a panic and not a wrong answer:
- `share` checks that the provider which it gets back is the one that it lent.
- Each combination that's waiting for a run has a valid configuration, and the unexplored count is zero just when none is waiting.
- The order that the diagram is built in has each constrained option once, and the stretches of it that are counted apart nest properly and share no constraint. The proof of the counts relies on those checks.
- Each run's configuration is checked against the constraints again when it's chosen.

**These are only tested,** mostly on random small problems, against a model that lists every configuration:
- `Option.switch`, `Option.choice`, `Rule.on` and `Rule.off` make what their names say.
- Reads are recorded in the order that they were first made.
- Chains, trees and groups of constraints take few steps to count (diagram.tests). Picking one of many parts, reading tied options far apart, and trees of options with many values stay within limits on time or memory.
- Good options and a repeatable test are accepted, the test is called once in each run, and the exploration ends.
- No condition or term can be left out, and no useful value added. Without constraints, `never_mattered` has every option that makes no difference.
- No kind is empty. Its example has the message and the configuration of its earliest run, and a line with just what that run read, in declared order.
- A replay accepts good input, refuses bad input with the right error before the test is called, fills in first values, and returns the test's outcome and reads.
- An exploration accepts good lines, and refuses the first bad one with its number and a replay's reason before the test is called.
- Two different conditions or decision trees never print alike, and a condition is one line. The tests read them back into data, with awkward names, values and messages.
- `never_read`, the tree that `decisions()` returns, the order of runs after any lines, the order of conditions and kinds, and all else that's printed are as described above and in NOTES.md.
