// Runs explorations that are small but awkward. Each gets 10 s and 500 MB, from declaring its
// options to having its report.
import optiontrace { Count, Option, Outcome, Space, explore }
import random
import tasks

fn count(n: Int) -> Count { Count.from_u64(u64(n)) }

type Order = as_listed | reversed | shuffled

// Each host has a switch of its own, and the test reads just the chosen host's.
fn chooses_a_host(size: Size, order: Order) -> Bool {
  hosts = List.filled_by(size, at => "host{at}")
  var options = hosts.map(host => Option.switch("{host}.v6"))
  options.extend([
    Option { name: "host", values: hosts },
    Option.switch("ipv4"),
    Option.switch("ipv6"),
  ])

  var rng = random.new(1)
  match order {
    :as_listed => {}
    :reversed => options.reverse()
    :shuffled => rng.shuffle(edit options)
  }

  report = explore(Space(options), test: (edit tracker) => {
    ipv4 = tracker.is_on("ipv4")
    ipv6 = tracker.is_on("ipv6")
    is_reachable = if tracker.is_on("{tracker.get("host")}.v6") { ipv6 } else { ipv4 }
    if is_reachable { Outcome.passed } else { :failed("unreachable") }
  })

  half = count(2 * size).shl(size)
  report.runs == 8 * size
    and report.counts.passing == half
    and report.counts.failing == half
    and report.fails_when.size == 2 * size
    and report.fails_when.all(each => each.terms.size == 3 and each.count == count(1).shl(size))
}

data WrongAnswer { title: Text }

fn check<E: Copy>(title: Str, is_right: concurrent fn() -> Bool fails E) {
  Log.line("trying {title}")
  limits = tasks.Limits { cpu: :total(10s), memory: 500_000_000 }
  if not tasks.isolated(limits: limits, is_right) { fail WrongAnswer { title } }
}

fn main() {
  for size in [30, 200] {
    for order in Order.all {
      check("{size} hosts, {order}", () => chooses_a_host(size, order))
    }
  }
}
