// Times the package on its hardest inputs, and checks the answers. Give it the name of one case, or
// nothing to run them all.
import optiontrace {
  Count, Exploration, Option, OptionError, Outcome, Report, Rule, Space, Tracker, explore,
  explore_from_lines, replay_line,
}
import random

type Case =
  | parity
  | majority
  | noise
  | constrained
  | many_options
  | long_chain
  | deep
  | many_values
  | stopped_early
  | many_kinds
  | many_lines
  | wide_tree
  | chain_read_whole
  | message_for_each_value
  | one_of_many
  | scattered_reads
  | settings_loader
  | tangled
  | capped_tree
  | crossed_tree
  | tree_of_groups
  | mode_for_each_fault

fn main() -> u8 {
  for case in Case.all {
    if Env.args() is [name] and name != case.name { continue }
    Console.print(case.name)
    if not is_right(case) {
      Log.line("{case.name} gave a wrong answer")
      return 1
    }
  }

  0
}

fn is_right(case: Case) -> Bool {
  match case {
    :parity => parity()
    :majority => majority()
    :noise => noise()
    :constrained => constrained()
    :many_options => many_options()
    :long_chain => long_chain()
    :deep => deep()
    :many_values => many_values()
    :stopped_early => reads_every_switch(200)
    :many_kinds => many_kinds()
    :many_lines => many_lines()
    :wide_tree => wide_tree()
    :chain_read_whole => chain_read_whole()
    :message_for_each_value => message_for_each_value()
    :one_of_many => one_of_many()
    :scattered_reads => scattered_reads()
    :settings_loader => reads_every_switch(1000)
    :tangled => tangled()
    :capped_tree => capped_tree()
    :crossed_tree => crossed_tree()
    :tree_of_groups => tree_of_groups()
    :mode_for_each_fault => mode_for_each_fault()
  }
}

// These cases take a run for every valid configuration of twenty switches.

const twenty: List<Text> = numbered("s", 20)

fn parity() -> Bool {
  report = timed_bits(switches(20), twenty, is_broken: bits => bits.count_ones() % 2 == 1)
  report.fails_when.size == 1 << 19 and report.counts.failing.to_u64() == 1 << 19
}

fn majority() -> Bool {
  report = timed_bits(switches(20), twenty, is_broken: bits => bits.count_ones() >= 10)
  report.fails_when.size == 184_756 and report.passes_when.size == 167_960
}

fn noise() -> Bool {
  report = timed_bits(switches(20), twenty, is_broken: bits => scramble(bits) >> 63 == 1)
  failing = List.filled_by(1 << 20, bits => scramble(u64(bits)) >> 63).sum()
  report.counts.failing.to_u64() == failing
}

fn constrained() -> Bool {
  space = switches(20, [Rule.at_most(10, List.filled_by(20, on))])
  report = timed_bits(space, twenty, is_broken: bits => (bits & 5) == 5)
  report.fails_when.map(condition => "{condition}") == ["s17=on and s19=on"]
}

fn many_kinds() -> Bool {
  space = switches(20)
  report = timed("the runs and the report", () => explore(space, test: fail_with_bits))
  report.kinds.size == 1 << 20 and report.kinds.last_items(1000).all(kind => {
    replay_line(copy space, kind.example.line, fail_with_bits).outcome == :failed(kind.name)
  })
}

fn many_lines() -> Bool {
  space = switches(20)
  lines = List.filled_by(1 << 20, bits => line_for(scramble(u64(bits)), twenty))
  report = timed("the lines, the runs and the report", () => {
    explore_from_lines(space, lines, test: (edit tracker) => {
      outcome_for(is_broken: (read_all(edit tracker, twenty) & 5) == 5)
    })
  })

  report.runs == 1 << 20
    and report.fails_when.map(condition => "{condition}") == ["s17=on and s19=on"]
}

// These have many options, or many values.

fn many_options() -> Bool {
  space = switches(2000, List.filled_by(1999, at => on(at + 1).requires(on(at / 3))))
  few = List.filled_by(10, at => "s{1000 + 97 * at}")
  report = timed_bits(space, few, is_broken: bits => (bits & 3) == 3)
  report.runs == 1024 and report.never_mattered.size == 1998
}

fn long_chain() -> Bool {
  report = timed_report(
    chain(10_000),
    is_broken: (edit tracker) => tracker.is_on("s5000") and not tracker.is_on("s9999"),
  )
  report.counts.failing == Count.from_u64(4999)
}

fn chain_read_whole() -> Bool {
  all = numbered("s", 1000)
  report = timed_report(chain(1000), is_broken: (edit tracker) => {
    all.count(name => tracker.is_on(name)) % 2 == 1
  })

  report.fails_when.size == 500
}

fn deep() -> Bool {
  all = numbered("s", 1000)
  report =
    timed_report(switches(1000), is_broken: (edit tracker) => all.any(name => tracker.is_on(name)))
  report.fails_when.size == 1000 and report.counts.passing == Count.from_u64(1)
}

fn one_of_many() -> Bool {
  all = numbered("s", 2000)
  space = switches(2000, [Rule.exactly_one(List.filled_by(2000, on))])
  report = timed_report(space, is_broken: (edit tracker) => {
    all.find_where(name => tracker.is_on(name)) is some(at) and at % 2 == 1
  })

  report.fails_when.size == 1000
}

fn scattered_reads() -> Bool {
  space = switches(300, List.filled_by(299, at => on(at + 1).requires(on(at / 2))))
  report = timed_report(space, max_runs: 5000, is_broken: (edit tracker) => {
    var bits: u64 = 1
    for _ in 0..25 {
      bits = (bits <<% 1) | u64(Int(tracker.is_on("s{(scramble(bits) >> 32) % 300}")))
    }

    scramble(bits) >> 63 == 1
  })

  report.runs == 5000
}

fn reads_every_switch(size: Size) -> Bool {
  report = timed_bits(
    switches(size),
    numbered("s", size),
    max_runs: 10_000,
    is_broken: bits => (bits & 1) == 1,
  )
  report.counts.passing.add(report.counts.failing) == Count.from_u64(10_000)
}

fn many_values() -> Bool {
  values = numbered("v", 300)
  space = timed_space([Option { name: "a", values }, Option { name: "b", values }])
  report = timed_report(space, is_broken: (edit tracker) => tracker.get("a") == tracker.get("b"))
  report.fails_when.size == 300
}

fn message_for_each_value() -> Bool {
  space = timed_space([Option { name: "a", values: numbered("v", 100_000) }])
  report = timed("the runs and the report", () => {
    explore(space, test: (edit tracker) => :failed(tracker.get("a")))
  })

  report.kinds.size == 100_000
}

// These put each node of a binary tree in one of ten zones, and not in its parent's.

fn wide_tree() -> Bool {
  timed_tree(4095).counts.total == Count.from_u64(9).pow(4094).mul(Count.from_u64(10))
}

fn capped_tree() -> Bool {
  timed_tree(100, [Rule.at_most(3, List.filled_by(100, node => in_zone(node, 0)))]).runs == 100
}

fn crossed_tree() -> Bool {
  var rng = random.new(1)
  links = List.filled_by(10, _ => apart(rng.below(511), 511 + rng.below(512)))
  timed_tree(1023, links.flat_map(each => each)).runs == 100
}

// Here a node has a switch for each zone.
fn tree_of_groups() -> Bool {
  groups =
    List.filled_by(127, node => Rule.exactly_one(List.filled_by(10, zone => on(10 * node + zone))))
  links = List.filled_by(1260, at => on(10 + at).excludes(on(at / 20 * 10 + at % 10)))
  switches(1270, groups + links).total == Count.from_u64(9).pow(126).mul(Count.from_u64(10))
}

// The test reads two of the nodes.
fn timed_tree(size: Size, more: [Rule] = []) -> Report {
  options = numbered("node", size).map(name => Option { name, values: numbered("zone", 10) })
  rules = List.filled_by(size - 1, at => apart(at / 2, at + 1)).flat_map(each => each) + more
  timed_report(timed_space(options, rules), is_broken: (edit tracker) => {
    tracker.get("node1") == tracker.get("node{size - 1}")
  })
}

fn in_zone(node: Int, zone: Int) -> Rule { :equals("node{node}", "zone{zone}") }

fn apart(a: Int, b: Int) -> List<Rule> {
  List.filled_by(10, zone => in_zone(a, zone).excludes(in_zone(b, zone)))
}

// These are random tangles.

fn tangled() -> Bool {
  var rng = random.new(1)
  rules = List.filled_by(225, _ => on(rng.below(150)).excludes(on(rng.below(150))))
  not switches(150, rules).total.is_zero()
}

// The first mode always fails, and each other fails for one setting of three switches. To ask
// whether the first needs a condition of its own is to solve a hard puzzle.
fn mode_for_each_fault() -> Bool {
  var rng = random.new(1), all = numbered("s", 65)
  faults = List.filled_by(325, _ => {
    rng.shuffle(edit all)
    (copy all[..3], u64(rng.below(8)))
  })

  modes = Option { name: "mode", values: numbered("", faults.size + 1) }
  space = timed_space(all.map(name => Option.switch(name)) + [modes])
  report = timed_report(space, is_broken: (edit tracker) => {
    mode = tracker.get("mode").to_int() else panic("its values are numbers")
    mode == 0 or read_all(edit tracker, faults[mode - 1].0) == faults[mode - 1].1
  })

  report.runs == 1 + 8 * faults.size
}

// The rest is shared by the cases.

fn timed<R: Owned, E>(title: Str, work: fn() -> R fails E) -> R fails E {
  start = Clock.monotonic()
  answer = work()
  Console.print("  {title}: {Clock.monotonic() - start}")
  answer
}

fn timed_space(options: [Option], constraints: [Rule] = []) -> Space {
  timed("the space", () => Space(options, constraints))
}

// Times the runs of a test, and then their report.
fn timed_report(
  space: Space,
  max_runs: Size? = none,
  is_broken: fn(edit Tracker) -> Bool fails OptionError,
) -> Report {
  var exploration = Exploration(space)
  timed("the runs", () => {
    while not exploration.is_complete() and exploration.runs != max_runs {
      _ = exploration.run_next((edit tracker) => outcome_for(is_broken(edit tracker)))
    }
  })

  report = timed("the report", () => exploration.report())
  Console.print(
    "  {report.runs} runs, {report.fails_when.size} + {report.passes_when.size} conditions"
  )
  report
}

// The same, for a test that reads all of these switches.
fn timed_bits(
  space: Space,
  names: [Text],
  max_runs: Size? = none,
  is_broken: fn(u64) -> Bool,
) -> Report {
  timed_report(space, max_runs, (edit tracker) => is_broken(read_all(edit tracker, names)))
}

fn outcome_for(is_broken: Bool) -> Outcome {
  if is_broken { :failed("") } else { :passed }
}

fn numbered(prefix: Str, size: Size) -> List<Text> { List.filled_by(size, at => "{prefix}{at}") }

// The switches s0, s1 and so on.
fn switches(size: Size, constraints: [Rule] = []) -> Space {
  timed_space(numbered("s", size).map(name => Option.switch(name)), constraints)
}

// The same, where each requires the one before it.
fn chain(size: Size) -> Space {
  switches(size, List.filled_by(size - 1, at => on(at + 1).requires(on(at))))
}

fn on(at: Int) -> Rule { Rule.on("s{at}") }

// Reads all of the switches, as the bits of a number.
fn read_all(edit tracker: Tracker, all: [Text]) -> u64 {
  var bits: u64 = 0
  for name in all { bits = (bits <<% 1) | u64(Int(tracker.is_on(name))) }
  bits
}

fn fail_with_bits(edit tracker: Tracker) -> Outcome { :failed("{read_all(edit tracker, twenty)}") }

// A replay line that turns on the switches whose bits are set.
fn line_for(bits: u64, all: [Text]) -> Text {
  var parts = List<Text>()
  for at, name in all {
    if ((bits >> at) & 1) == 1 { parts.push("{name}=on") }
  }

  parts.join(", ")
}

fn scramble(bits: u64) -> u64 {
  mixed = bits *% 0x9e37_79b9_7f4a_7c15
  (mixed ^ (mixed >> 32)) *% 0xbf58_476d_1ce4_e5b9
}
