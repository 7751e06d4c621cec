// Times the package on its hardest inputs, and checks the answers. Give it the name of one case, or
// nothing to run them all.
import optiontrace {
  Count, Exploration, Option, Outcome, Report, Rule, Space, Tracker, explore, explore_from_lines,
  replay_line,
}

type Case =
  | parity
  | majority
  | noise
  | constrained
  | many_options
  | long_chain
  | deep
  | many_values
  | stopped_early
  | many_kinds
  | many_lines

fn names(size: Size) -> List<Text> { List.filled_by(size, at => "s{at}") }

fn switches(size: Size, constraints: [Rule] = []) -> Space {
  Space(names(size).map(name => Option.switch(name)), constraints)
}

// Reads all of the switches, as the bits of a number.
fn read_all(edit tracker: Tracker, all: [Text]) -> u64 {
  var bits: u64 = 0
  for name in all { bits = (bits <<% 1) | u64(Int(tracker.is_on(name))) }
  bits
}

fn fail_with_bits(edit tracker: Tracker, all: [Text]) -> Outcome {
  :failed("{read_all(edit tracker, all)}")
}

// A replay line that turns on the switches whose bits are set.
fn line_for(bits: u64, all: [Text]) -> Text {
  var parts = List<Text>()
  for at, name in all {
    if ((bits >> at) & 1) == 1 { parts.push("{name}=on") }
  }

  parts.join(", ")
}

fn scramble(bits: u64) -> u64 {
  mixed = bits *% 0x9e37_79b9_7f4a_7c15
  (mixed ^ (mixed >> 32)) *% 0xbf58_476d_1ce4_e5b9
}

fn timed(
  space: Space,
  max_runs: Int = Int.max_value(),
  is_broken: fn(edit Tracker) -> Bool fails optiontrace.OptionError,
) -> Report {
  start = Clock.monotonic()
  var exploration = Exploration(space)
  while not exploration.is_complete() and exploration.runs < max_runs {
    _ = exploration.run_next((edit tracker) => if is_broken(edit tracker) {
      Outcome.failed("")
    } else {
      :passed
    })
  }

  explored = Clock.monotonic()
  report = exploration.report()
  Console.print("  {report.runs} runs in {explored - start}")
  Console.print(
    "  {report.fails_when.size} + {report.passes_when.size} conditions in {Clock.monotonic() - explored}"
  )
  report
}

fn is_right(case: Case) -> Bool {
  twenty = names(20)
  match case {
    :parity => {
      report = timed(
        switches(20),
        is_broken: (edit tracker) => read_all(edit tracker, twenty).count_ones() % 2 == 1,
      )
      report.fails_when.size == 1 << 19 and report.counts.failing.to_u64() == 1 << 19
    }
    :majority => {
      report = timed(
        switches(20),
        is_broken: (edit tracker) => read_all(edit tracker, twenty).count_ones() >= 10,
      )
      report.fails_when.size == 184_756 and report.passes_when.size == 167_960
    }
    :noise => {
      report = timed(
        switches(20),
        is_broken: (edit tracker) => scramble(read_all(edit tracker, twenty)) >> 63 == 1,
      )
      failing = List.filled_by(1 << 20, bits => scramble(u64(bits)) >> 63).sum()
      report.counts.failing.to_u64() == failing
    }
    :constrained => {
      space = switches(20, [Rule.at_most(10, twenty.map(name => Rule.on(name)))])
      report = timed(space, is_broken: (edit tracker) => (read_all(edit tracker, twenty) & 5) == 5)
      report.fails_when.map(condition => "{condition}") == ["s17=on and s19=on"]
    }
    :many_options => {
      space = switches(
        2000,
        List.filled_by(1999, at => Rule.on("s{at + 1}").requires(Rule.on("s{at / 3}"))),
      )
      few = List.filled_by(10, at => "s{1000 + 97 * at}")
      report = timed(space, is_broken: (edit tracker) => (read_all(edit tracker, few) & 3) == 3)
      report.runs == 1024 and report.never_mattered.size == 1998
    }
    :long_chain => {
      space = switches(
        10_000,
        List.filled_by(9999, at => Rule.on("s{at + 1}").requires(Rule.on("s{at}"))),
      )
      report = timed(
        space,
        is_broken: (edit tracker) => tracker.is_on("s5000") and not tracker.is_on("s9999"),
      )
      report.counts.failing == Count.from_u64(4999)
    }
    :deep => {
      all = names(1000)
      report =
        timed(switches(1000), is_broken: (edit tracker) => all.any(name => tracker.is_on(name)))
      report.fails_when.size == 1000 and report.counts.passing == Count.from_u64(1)
    }
    :many_values => {
      values = names(300)
      space = Space([Option { name: "a", values }, Option { name: "b", values }])
      report = timed(space, is_broken: (edit tracker) => tracker.get("a") == tracker.get("b"))
      report.fails_when.size == 300
    }
    :stopped_early => {
      all = names(200)
      report = timed(
        switches(200),
        max_runs: 10_000,
        is_broken: (edit tracker) => (read_all(edit tracker, all) & 1) == 1,
      )
      report.counts.passing.add(report.counts.failing) == Count.from_u64(10_000)
    }
    :many_kinds => {
      start = Clock.monotonic()
      report = explore(switches(20), test: (edit tracker) => fail_with_bits(edit tracker, twenty))
      Console.print("  {report.kinds.size} runs and kinds in {Clock.monotonic() - start}")
      report.kinds.size == 1 << 20 and report.kinds.last_items(1000).all(kind => {
        replayed = replay_line(
          switches(20),
          kind.example.line,
          (edit tracker) => fail_with_bits(edit tracker, twenty),
        )
        replayed.outcome == :failed(kind.name)
      })
    }
    :many_lines => {
      lines = List.filled_by(1 << 20, bits => line_for(scramble(u64(bits)), twenty))
      start = Clock.monotonic()
      report = explore_from_lines(switches(20), lines, test: (edit tracker) => {
        if (read_all(edit tracker, twenty) & 5) == 5 { Outcome.failed("") } else { :passed }
      })

      Console.print("  {lines.size} lines and {report.runs} runs in {Clock.monotonic() - start}")
      report.runs == 1 << 20
        and report.fails_when.map(condition => "{condition}") == ["s17=on and s19=on"]
    }
  }
}

fn main() -> u8 {
  for case in Case.all {
    if Env.args() is [name] and name != case.name { continue }
    Console.print(case.name)
    if not is_right(case) {
      Log.line("{case.name} gave a wrong answer")
      return 1
    }
  }

  0
}
