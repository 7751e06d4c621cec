// Times the package on its hardest inputs, and checks the answers. Give it the name of one case, or
// nothing to run them all.
import optiontrace {
  Count, Exploration, Option, Outcome, Report, Rule, Space, Tracker, explore, explore_from_lines,
  replay_line,
}
import random

type Case =
  | parity
  | majority
  | noise
  | constrained
  | many_options
  | long_chain
  | deep
  | many_values
  | stopped_early
  | many_kinds
  | many_lines
  | wide_tree
  | chain_read_whole
  | message_for_each_value
  | one_of_many
  | scattered_reads
  | settings_loader
  | tangled
  | capped_tree
  | crossed_tree
  | tree_of_groups
  | mode_for_each_fault

fn names(size: Size) -> List<Text> { List.filled_by(size, at => "s{at}") }

fn switches(size: Size, constraints: [Rule] = []) -> Space {
  Space(names(size).map(name => Option.switch(name)), constraints)
}

fn on(at: Int) -> Rule { Rule.on("s{at}") }

fn in_zone(node: Int, zone: Int) -> Rule { :equals("s{node}", "s{zone}") }

fn apart(a: Int, b: Int) -> List<Rule> {
  List.filled_by(10, zone => in_zone(a, zone).excludes(in_zone(b, zone)))
}

// A binary tree of options with ten values, where each differs from its parent. The test reads two.
fn timed_tree(size: Size, more: [Rule] = []) -> Report {
  start = Clock.monotonic()
  rules = List.filled_by(size - 1, at => apart(at / 2, at + 1)).flat_map(each => each) + more
  space = Space(names(size).map(name => Option { name, values: names(10) }), rules)
  Console.print("  a space in {Clock.monotonic() - start}")
  timed(space, is_broken: (edit tracker) => tracker.get("s1") == tracker.get("s{size - 1}"))
}

// Reads all of the switches, as the bits of a number.
fn read_all(edit tracker: Tracker, all: [Text]) -> u64 {
  var bits: u64 = 0
  for name in all { bits = (bits <<% 1) | u64(Int(tracker.is_on(name))) }
  bits
}

fn fail_with_bits(edit tracker: Tracker, all: [Text]) -> Outcome {
  :failed("{read_all(edit tracker, all)}")
}

// A replay line that turns on the switches whose bits are set.
fn line_for(bits: u64, all: [Text]) -> Text {
  var parts = List<Text>()
  for at, name in all {
    if ((bits >> at) & 1) == 1 { parts.push("{name}=on") }
  }

  parts.join(", ")
}

fn scramble(bits: u64) -> u64 {
  mixed = bits *% 0x9e37_79b9_7f4a_7c15
  (mixed ^ (mixed >> 32)) *% 0xbf58_476d_1ce4_e5b9
}

fn timed(
  space: Space,
  max_runs: Int = Int.max_value(),
  is_broken: fn(edit Tracker) -> Bool fails optiontrace.OptionError,
) -> Report {
  start = Clock.monotonic()
  var exploration = Exploration(space)
  while not exploration.is_complete() and exploration.runs < max_runs {
    _ = exploration.run_next((edit tracker) => if is_broken(edit tracker) {
      Outcome.failed("")
    } else {
      :passed
    })
  }

  explored = Clock.monotonic()
  report = exploration.report()
  Console.print("  {report.runs} runs in {explored - start}")
  Console.print(
    "  {report.fails_when.size} + {report.passes_when.size} conditions in {Clock.monotonic() - explored}"
  )
  report
}

fn is_right(case: Case) -> Bool {
  twenty = names(20)
  var rng = random.new(1)
  match case {
    :parity => {
      report = timed(
        switches(20),
        is_broken: (edit tracker) => read_all(edit tracker, twenty).count_ones() % 2 == 1,
      )
      report.fails_when.size == 1 << 19 and report.counts.failing.to_u64() == 1 << 19
    }
    :majority => {
      report = timed(
        switches(20),
        is_broken: (edit tracker) => read_all(edit tracker, twenty).count_ones() >= 10,
      )
      report.fails_when.size == 184_756 and report.passes_when.size == 167_960
    }
    :noise => {
      report = timed(
        switches(20),
        is_broken: (edit tracker) => scramble(read_all(edit tracker, twenty)) >> 63 == 1,
      )
      failing = List.filled_by(1 << 20, bits => scramble(u64(bits)) >> 63).sum()
      report.counts.failing.to_u64() == failing
    }
    :constrained => {
      space = switches(20, [Rule.at_most(10, twenty.map(name => Rule.on(name)))])
      report = timed(space, is_broken: (edit tracker) => (read_all(edit tracker, twenty) & 5) == 5)
      report.fails_when.map(condition => "{condition}") == ["s17=on and s19=on"]
    }
    :many_options => {
      space = switches(
        2000,
        List.filled_by(1999, at => Rule.on("s{at + 1}").requires(Rule.on("s{at / 3}"))),
      )
      few = List.filled_by(10, at => "s{1000 + 97 * at}")
      report = timed(space, is_broken: (edit tracker) => (read_all(edit tracker, few) & 3) == 3)
      report.runs == 1024 and report.never_mattered.size == 1998
    }
    :long_chain => {
      space = switches(
        10_000,
        List.filled_by(9999, at => Rule.on("s{at + 1}").requires(Rule.on("s{at}"))),
      )
      report = timed(
        space,
        is_broken: (edit tracker) => tracker.is_on("s5000") and not tracker.is_on("s9999"),
      )
      report.counts.failing == Count.from_u64(4999)
    }
    :deep => {
      all = names(1000)
      report =
        timed(switches(1000), is_broken: (edit tracker) => all.any(name => tracker.is_on(name)))
      report.fails_when.size == 1000 and report.counts.passing == Count.from_u64(1)
    }
    :many_values => {
      values = names(300)
      space = Space([Option { name: "a", values }, Option { name: "b", values }])
      report = timed(space, is_broken: (edit tracker) => tracker.get("a") == tracker.get("b"))
      report.fails_when.size == 300
    }
    :stopped_early => {
      all = names(200)
      report = timed(
        switches(200),
        max_runs: 10_000,
        is_broken: (edit tracker) => (read_all(edit tracker, all) & 1) == 1,
      )
      report.counts.passing.add(report.counts.failing) == Count.from_u64(10_000)
    }
    :many_kinds => {
      start = Clock.monotonic()
      report = explore(switches(20), test: (edit tracker) => fail_with_bits(edit tracker, twenty))
      Console.print("  {report.kinds.size} runs and kinds in {Clock.monotonic() - start}")
      report.kinds.size == 1 << 20 and report.kinds.last_items(1000).all(kind => {
        replayed = replay_line(
          switches(20),
          kind.example.line,
          (edit tracker) => fail_with_bits(edit tracker, twenty),
        )
        replayed.outcome == :failed(kind.name)
      })
    }
    :many_lines => {
      lines = List.filled_by(1 << 20, bits => line_for(scramble(u64(bits)), twenty))
      start = Clock.monotonic()
      report = explore_from_lines(switches(20), lines, test: (edit tracker) => {
        if (read_all(edit tracker, twenty) & 5) == 5 { Outcome.failed("") } else { :passed }
      })

      Console.print("  {lines.size} lines and {report.runs} runs in {Clock.monotonic() - start}")
      report.runs == 1 << 20
        and report.fails_when.map(condition => "{condition}") == ["s17=on and s19=on"]
    }
    :wide_tree =>
      timed_tree(4095).counts.total == Count.from_u64(9).pow(4094).mul(Count.from_u64(10))
    :chain_read_whole => {
      all = names(1000)
      space = switches(1000, List.filled_by(999, at => on(at + 1).requires(on(at))))
      report =
        timed(space, is_broken: (edit tracker) => all.count(name => tracker.is_on(name)) % 2 == 1)
      report.fails_when.size == 500
    }
    :message_for_each_value => {
      start = Clock.monotonic()
      space = Space([Option { name: "a", values: names(100_000) }])
      report = explore(space, test: (edit tracker) => :failed(tracker.get("a")))
      Console.print("  {report.kinds.size} runs and kinds in {Clock.monotonic() - start}")
      report.kinds.size == 100_000
    }
    :one_of_many => {
      all = names(2000)
      space = switches(2000, [Rule.exactly_one(List.filled_by(2000, on))])
      report = timed(space, is_broken: (edit tracker) => {
        all.find_where(name => tracker.is_on(name)) is some(at) and at % 2 == 1
      })

      report.fails_when.size == 1000
    }
    :scattered_reads => {
      space = switches(300, List.filled_by(299, at => on(at + 1).requires(on(at / 2))))
      report = timed(space, max_runs: 5000, is_broken: (edit tracker) => {
        var bits: u64 = 1
        for _ in 0..25 {
          bits = (bits <<% 1) | u64(Int(tracker.is_on("s{(scramble(bits) >> 32) % 300}")))
        }

        scramble(bits) >> 63 == 1
      })

      report.runs == 5000
    }
    :settings_loader => {
      all = names(1000)
      report = timed(
        switches(1000),
        max_runs: 10_000,
        is_broken: (edit tracker) => (read_all(edit tracker, all) & 1) == 1,
      )
      report.counts.passing.add(report.counts.failing) == Count.from_u64(10_000)
    }
    :tangled => {
      start = Clock.monotonic()
      space =
        switches(150, List.filled_by(225, _ => on(rng.below(150)).excludes(on(rng.below(150)))))
      Console.print("  a space in {Clock.monotonic() - start}")
      not space.total.is_zero()
    }
    :capped_tree =>
      timed_tree(100, [Rule.at_most(3, List.filled_by(100, node => in_zone(node, 0)))]).runs == 100
    :crossed_tree => {
      links = List.filled_by(10, _ => apart(rng.below(511), 511 + rng.below(512)))
      timed_tree(1023, links.flat_map(each => each)).runs == 100
    }
    :tree_of_groups => {
      start = Clock.monotonic()
      groups = List.filled_by(
        127,
        node => Rule.exactly_one(List.filled_by(10, zone => on(10 * node + zone))),
      )
      links = List.filled_by(1260, at => on(10 + at).excludes(on(at / 20 * 10 + at % 10)))
      space = switches(1270, groups + links)
      Console.print("  a space in {Clock.monotonic() - start}")
      space.total == Count.from_u64(9).pow(126).mul(Count.from_u64(10))
    }
    :mode_for_each_fault => {
      // The first mode always fails, and each other fails for one setting of three switches. To ask
      // whether the first needs a condition of its own is to solve a hard puzzle.
      var all = names(65)
      faults = List.filled_by(325, _ => {
        rng.shuffle(edit all)
        (copy all[..3], u64(rng.below(8)))
      })

      modes = Option { name: "mode", values: List.filled_by(faults.size + 1, at => "{at}") }
      report = timed(
        Space(all.map(name => Option.switch(name)) + [modes]),
        is_broken: (edit tracker) => {
          mode = tracker.get("mode").to_int() else panic("its values are numbers")
          mode == 0 or read_all(edit tracker, faults[mode - 1].0) == faults[mode - 1].1
        },
      )

      report.runs == 1 + 8 * faults.size
    }
  }
}

fn main() -> u8 {
  for case in Case.all {
    if Env.args() is [name] and name != case.name { continue }
    Console.print(case.name)
    if not is_right(case) {
      Log.line("{case.name} gave a wrong answer")
      return 1
    }
  }

  0
}
