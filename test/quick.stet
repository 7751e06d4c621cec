// Runs explorations that are small but awkward. Each gets 10 s and 500 MB, from declaring its
// options to having its report.
import optiontrace { Count, Option, Outcome, Rule, Space, explore }
import random
import tasks

fn count(n: Int) -> Count { Count.from_u64(u64(n)) }

type Order = as_listed | reversed | shuffled

// Each host has a switch of its own, and the test reads just the chosen host's.
fn chooses_a_host(size: Size, order: Order) -> Bool {
  hosts = List.filled_by(size, at => "host{at}")
  var options = hosts.map(host => Option.switch("{host}.v6"))
  options.extend([
    Option { name: "host", values: hosts },
    Option.switch("ipv4"),
    Option.switch("ipv6"),
  ])

  var rng = random.new(1)
  match order {
    :as_listed => {}
    :reversed => options.reverse()
    :shuffled => rng.shuffle(edit options)
  }

  report = explore(Space(options), test: (edit tracker) => {
    ipv4 = tracker.is_on("ipv4")
    ipv6 = tracker.is_on("ipv6")
    is_reachable = if tracker.is_on("{tracker.get("host")}.v6") { ipv6 } else { ipv4 }
    if is_reachable { Outcome.passed } else { :failed("unreachable") }
  })

  half = count(2 * size).shl(size)
  report.runs == 8 * size
    and report.counts.passing == half
    and report.counts.failing == half
    and report.fails_when.size == 2 * size
    and report.fails_when.all(each => each.terms.size == 3 and each.count == count(1).shl(size))
}

type Tie = both_or_neither | exactly_one

// Each client is tied to its server, and the test reads all of the clients first.
fn reads_pairs_apart(size: Size, tie: Tie, max_runs: Size) -> Bool {
  clients = List.filled_by(size, at => "client{at}")
  servers = List.filled_by(size, at => "server{at}")
  var options = List<Option>(), rules = List<Rule>()
  for at in 0..size {
    options.extend([Option.switch(clients[at]), Option.switch(servers[at])])
    (client, server) = (Rule.on(clients[at]), Rule.on(servers[at]))
    match tie {
      :both_or_neither => rules.extend([client.requires(server), server.requires(client)])
      :exactly_one => rules.push(Rule.exactly_one([client, server]))
    }
  }

  report = explore(Space(options, rules), max_runs, test: (edit tracker) => {
    for name in clients + servers { _ = tracker.is_on(name) }
    :passed
  })

  report.counts.passing == count(max_runs)
    and report.counts.failing.is_zero()
    and report.counts.unexplored.add(count(max_runs)) == count(1).shl(size)
}

// Each node of a binary tree is in one of ten zones, and not in its parent's.
fn spreads_a_tree(size: Size, failing: Count) -> Bool {
  nodes = List.filled_by(size, at => "node{at}")
  zones = List.filled_by(10, at => "zone{at}")
  var rules = List<Rule>()
  for at in 1..size {
    for zone in zones {
      rules.push(Rule.equals(nodes[(at - 1) / 2], zone).excludes(Rule.equals(nodes[at], zone)))
    }
  }

  space = Space(nodes.map(name => Option { name, values: zones }), rules)
  report = explore(space, test: (edit tracker) => {
    is_shared = tracker.get("node1") == tracker.get(nodes[size - 1])
    if is_shared { Outcome.failed("same zone") } else { :passed }
  })

  report.runs == 100
    and report.fails_when.size == 10
    and report.counts.total == count(10).mul(count(9).pow(size - 1))
    and report.counts.failing == failing
}

data WrongAnswer { title: Text }

fn check<E: Copy>(title: Str, is_right: concurrent fn() -> Bool fails E) {
  Log.line("trying {title}")
  limits = tasks.Limits { cpu: :total(10s), memory: 500_000_000 }
  if not tasks.isolated(limits: limits, is_right) { fail WrongAnswer { title } }
}

fn main() {
  for size in [30, 200] {
    for order in Order.all {
      check("{size} hosts, {order}", () => chooses_a_host(size, order))
    }
  }

  for tie in Tie.all {
    check("50 pairs, {tie}", () => reads_pairs_apart(50, tie, max_runs: 1000))
    check("100 pairs, {tie}", () => reads_pairs_apart(100, tie, max_runs: 100))
  }

  check("511 nodes", () => spreads_a_tree(511, count(9.pow(9) - 9).mul(count(9).pow(501))))
  check("1,023 nodes", () => spreads_a_tree(1023, count(9.pow(10) + 9).mul(count(9).pow(1012))))
}
