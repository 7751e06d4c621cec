# Reviews

## 2027-01-09, at bbcc5da
I found one bug, which is slowness. I found no wrong count, condition or kind for a repeatable test.

**What I tried,** from a separate program that imports the package:
- 33,493 random problems, against a new model that lists every configuration. They had odd names and values, saved and hand-written lines, limits, runs that break off, and reads through the port. I checked the conditions and their counts, spare terms and conditions, the tree, `never_read`, each example's replay, and that no line's failure is lost. All agreed.
- Malformed lines, no options, a limit of 0, reads from several tasks, and the gaps that README.md and NOTES.md name.
- Times for about 40 shapes of constraints and tests, with up to 30,000 options or 100,000 values, changing the declared order, the order of reads and the limit one at a time.

### Bug 1: a report on 1,000 runs takes 3.5 minutes if the test reads tied options far apart
Each of 50 client switches has to match its server switch. The test reads the client's settings and then the server's, and always passes:
```stet
import local/optiontrace { Option, Rule, Space, explore }

fn main() {
  clients = List.filled_by(50, at => "client{at}")
  servers = List.filled_by(50, at => "server{at}")
  var options = List<Option>(), rules = List<Rule>()
  for at in 0..50 {
    options.extend([Option.switch(clients[at]), Option.switch(servers[at])])
    rules.push(Rule.on(clients[at]).requires(Rule.on(servers[at])))
    rules.push(Rule.on(servers[at]).requires(Rule.on(clients[at])))
  }

  report = explore(Space.new(options, rules), max_runs: 1000, test: (edit tracker) => {
    for name in clients + servers { _ = tracker.is_on(name) }
    :passed
  })

  Console.print("{report.passes_when.size} conditions")
}
```
**Right answer:** about a second. If the test reads each server switch straight after its client switch, it makes as many runs and gets as many conditions, 949, in 0.8 s. README.md says that the slowest report found takes about a minute, and that one is for a million runs.

**What it did:** it took 213 s, built with `stet build`. Other sizes show the same, even with the hundred runs that the ticket's owner can afford on each commit:

| Pairs | `max_runs` | Clients, then servers | A pair at a time |
|-|-|-|-|
| 20 | 10,000 | 271 s | 0.6 s |
| 100 | 100 | 37 s | 0.4 s |
| 150 | 100 | 127 s | 2.3 s |

README.md's advice to declare related options next to each other doesn't help: the times are the same either way. It also happens when `exactly_one` ties each pair. There I timed the parts, and 100 runs over 100 pairs took 0.03 s, and their report 38 s.

### For the owner to decide
1. **A cached read can make a failing test seem always to pass.** README.md warns of this. Let a and b require each other, and let the test read a, cache b on its first call, and fail if b is on. The exploration completes with `always_passes()` true, even when given the line `b=on`. A short exploration is exposed without any constraints: with the empty line, the line `a=on, b=on` and a limit of 2, it reports that all of `a=on` passes.
2. **A left-out option can miss a first value that the constraints allow.** Declare cluster, db (sqlite, postgres or mysql) and tls, where cluster excludes sqlite and postgres requires tls. The line `cluster=on` gets postgres with tls on, though mysql with tls off is valid, and is what it gets if tls is declared before db. NOTES.md only excuses a choice between two first values, and here db can't have its own. Preferring postgres is reasonable, so either the rule's words or the choice could change.
3. **A saved failure can be missing from the printed report.** Only the ten largest kinds are printed, as an earlier ticket asked. With twelve larger kinds, a line's "data lost" is in `kinds`, but its message isn't printed anywhere.
4. **Three larger inputs also have slow reports,** though their runs take under a second:
   - One option with 100,000 values, each failing with its own message, takes 84 s. With 10,000 it takes 1 s.
   - `exactly_one` of 2,000 switches, where the test reads until it finds the one that's on and fails for every second one, takes 89 s. With 500 it takes 1.6 s.
   - 5,000 runs that each make 25 reads, scattered over a tree of 150 constrained switches, take 43 s. With 300 switches I stopped it after a minute.
5. **Tangled constraints are slow at a modest size.** README.md warns of this without a number. With 1.5 random `excludes` rules for each switch, `Space.new` takes 0.3 s for 100 switches and 39 s for 150.
6. **A printed condition doesn't quote its values.** `cc=a|b` may mean the one value "a|b" or either of "a" and "b". The report's data and its replay lines are exact.

## 2027-01-09, at 4933abf
I found two more bugs, both slowness, and no wrong answer. The code hasn't changed since the review above, so its bug is still open. These two are numbered after it.

**What I tried,** from programs that import the package, built with `stet build`:
- The ticket's promise to programs that give no lines. On 5,000 random problems, their runs, reports, examples and decision trees are byte for byte those of 0f6037b, the commit before the ticket. A million runs take as long.
- Times for tests where one option's value decides which other is read, for random decision trees, for constraints between options with many values, and for many calls of `share` and `replay_line`.
- Files of saved lines with CR LF, a byte order mark, blank lines, comments or a last line that's cut short.
- An exploration that's copied midway, several at once in tasks, and one whose deadline passes.
- The stack, with a chain of 100,000 constraints and a decision tree that's 100,000 reads deep.

### Bug 2: a report on 240 runs of four reads takes 13 minutes, with no constraints
Each of 30 hosts uses IPv4 or IPv6. The test fails if the chosen host's protocol is turned off:
```stet
import local/optiontrace { Option, Outcome, Space, explore }

fn main() {
  hosts = List.filled_by(30, at => "host{at}")
  var options = hosts.map(host => Option.switch("{host}.v6"))
  options.extend([
    Option { name: "host", values: hosts },
    Option.switch("ipv4"),
    Option.switch("ipv6"),
  ])

  report = explore(Space.new(options), test: (edit tracker) => {
    ipv4 = tracker.is_on("ipv4")
    ipv6 = tracker.is_on("ipv6")
    host = tracker.get("host")
    is_reachable = if tracker.is_on("{host}.v6") { ipv6 } else { ipv4 }
    if is_reachable { Outcome.passed } else { :failed("unreachable") }
  })

  Console.print("{report.runs} runs, {report.fails_when.size} failure conditions")
}
```
**Right answer:** `240 runs, 60 failure conditions`, at once. It prints that in under 0.1 s if host, ipv4 and ipv6 are declared before the hosts' switches. A test that reads a few of many options is just what SPEC.md is about, and README.md's only warning of exponential time is for tangled constraints.

**What it did:** it printed that after 809 s. Each added host doubles the time, so 40 hosts would take over a week. The time is all in the report, since the runs take under a millisecond.

| Hosts | 20 | 24 | 28 | 30 |
|-|-|-|-|-|
| Runs | 160 | 192 | 224 | 240 |
| Time | 0.7 s | 11 s | 190 s | 809 s |

### Bug 3: a tree of constraints takes minutes and gigabytes if its options have ten values
Each of 511 nodes has to be in another zone than its parent. The test reads two of them:
```stet
import local/optiontrace { Option, Outcome, Rule, Space, explore }

fn main() {
  nodes = List.filled_by(511, at => "node{at}")
  zones = List.filled_by(10, at => "zone{at}")
  var rules = List<Rule>()
  for at in 1..nodes.size {
    parent = nodes[(at - 1) / 2]
    for zone in zones {
      rules.push(Rule.equals(parent, zone).excludes(Rule.equals(nodes[at], zone)))
    }
  }

  space = Space.new(nodes.map(name => Option { name, values: zones }), rules)
  report = explore(space, test: (edit tracker) => {
    is_shared = tracker.get("node1") == tracker.get("node510")
    if is_shared { Outcome.failed("same zone") } else { :passed }
  })

  Console.print("{report.runs} runs, {report.fails_when.size} failure conditions")
}
```
**Right answer:** `100 runs, 10 failure conditions`, in about a second. README.md says that "chains, trees and groups of constraints are quick with thousands of options", and doesn't limit that to switches. A chain of 1,023 nodes with the same rules takes 0.5 s and 27 MB.

**What it did:** it took 205 s and 5.9 GB. Other sizes and rules show the same:

| Tree, with ten values for each option | `Space.new` | 100 runs | Report | Memory |
|-|-|-|-|-|
| 255 nodes | 2 s | 17 s | 3 s | 0.4 GB |
| 511 nodes | 36 s | 138 s | 31 s | 5.9 GB |
| 1,023 nodes | stopped after 75 s | | | over 14 GB |
| 300 packages in a random tree, where each version works with about 8 of a dependency's 10 | 13 s | 64 s | 14 s | 1.5 GB |
| 1,000 such packages | stopped after 60 s | | | over 6 GB |

With four values, the tree of 1,023 takes 2 s in all.

### For the owner to decide
7. **A test that reads every option, as a settings loader does, has a slow report even without constraints.** With 1,000 switches and `max_runs: 10_000`, the runs take 0.8 s and the report 87 s. With 2,000 switches and 2,000 runs, it's 0.3 s and 72 s. With 100 runs, that report takes 1 s.
8. **A message with several lines can pass for part of the printed decision tree.** A report puts "| " before a message's later lines, but the tree doesn't. So "expected 1\na=on: failed\ngot 2" prints the line `a=on: failed` above the real `a=on: passed`. The ticket only asked for the margin in reports, and the tree's data is exact.
