# Reviews

## 2027-01-09, at bbcc5da
I found one bug, which is slowness. I found no wrong count, condition or kind for a repeatable test.

**What I tried,** from a separate program that imports the package:
- 33,493 random problems, against a new model that lists every configuration. They had odd names and values, saved and hand-written lines, limits, runs that break off, and reads through the port. I checked the conditions and their counts, spare terms and conditions, the tree, `never_read`, each example's replay, and that no line's failure is lost. All agreed.
- Malformed lines, no options, a limit of 0, reads from several tasks, and the gaps that README.md and NOTES.md name.
- Times for about 40 shapes of constraints and tests, with up to 30,000 options or 100,000 values, changing the declared order, the order of reads and the limit one at a time.

### Bug 1: a report on 1,000 runs takes 3.5 minutes if the test reads tied options far apart
Each of 50 client switches has to match its server switch. The test reads the client's settings and then the server's, and always passes:
```stet
import local/optiontrace { Option, Rule, Space, explore }

fn main() {
  clients = List.filled_by(50, at => "client{at}")
  servers = List.filled_by(50, at => "server{at}")
  var options = List<Option>(), rules = List<Rule>()
  for at in 0..50 {
    options.extend([Option.switch(clients[at]), Option.switch(servers[at])])
    rules.push(Rule.on(clients[at]).requires(Rule.on(servers[at])))
    rules.push(Rule.on(servers[at]).requires(Rule.on(clients[at])))
  }

  report = explore(Space.new(options, rules), max_runs: 1000, test: (edit tracker) => {
    for name in clients + servers { _ = tracker.is_on(name) }
    :passed
  })

  Console.print("{report.passes_when.size} conditions")
}
```
**Right answer:** about a second. If the test reads each server switch straight after its client switch, it makes as many runs and gets as many conditions, 949, in 0.8 s. README.md says that the slowest report found takes about a minute, and that one is for a million runs.

**What it did:** it took 213 s, built with `stet build`. Other sizes show the same, even with the hundred runs that the ticket's owner can afford on each commit:

| Pairs | `max_runs` | Clients, then servers | A pair at a time |
|-|-|-|-|
| 20 | 10,000 | 271 s | 0.6 s |
| 100 | 100 | 37 s | 0.4 s |
| 150 | 100 | 127 s | 2.3 s |

README.md's advice to declare related options next to each other doesn't help: the times are the same either way. It also happens when `exactly_one` ties each pair. There I timed the parts, and 100 runs over 100 pairs took 0.03 s, and their report 38 s.

### For the owner to decide
1. **A cached read can make a failing test seem always to pass.** README.md warns of this. Let a and b require each other, and let the test read a, cache b on its first call, and fail if b is on. The exploration completes with `always_passes()` true, even when given the line `b=on`. A short exploration is exposed without any constraints: with the empty line, the line `a=on, b=on` and a limit of 2, it reports that all of `a=on` passes.
2. **A left-out option can miss a first value that the constraints allow.** Declare cluster, db (sqlite, postgres or mysql) and tls, where cluster excludes sqlite and postgres requires tls. The line `cluster=on` gets postgres with tls on, though mysql with tls off is valid, and is what it gets if tls is declared before db. NOTES.md only excuses a choice between two first values, and here db can't have its own. Preferring postgres is reasonable, so either the rule's words or the choice could change.
3. **A saved failure can be missing from the printed report.** Only the ten largest kinds are printed, as an earlier ticket asked. With twelve larger kinds, a line's "data lost" is in `kinds`, but its message isn't printed anywhere.
4. **Three larger inputs also have slow reports,** though their runs take under a second:
   - One option with 100,000 values, each failing with its own message, takes 84 s. With 10,000 it takes 1 s.
   - `exactly_one` of 2,000 switches, where the test reads until it finds the one that's on and fails for every second one, takes 89 s. With 500 it takes 1.6 s.
   - 5,000 runs that each make 25 reads, scattered over a tree of 150 constrained switches, take 43 s. With 300 switches I stopped it after a minute.
5. **Tangled constraints are slow at a modest size.** README.md warns of this without a number. With 1.5 random `excludes` rules for each switch, `Space.new` takes 0.3 s for 100 switches and 39 s for 150.
6. **A printed condition doesn't quote its values.** `cc=a|b` may mean the one value "a|b" or either of "a" and "b". The report's data and its replay lines are exact.
