// Explores a test that reads all of twenty switches, which takes a run for each valid
// configuration.
import optiontrace { Option, Outcome, Rule, Space, explore }

fn main() -> u8 {
  names = List.filled_by(20, at => "s{at}")
  options = names.map(name => Option.switch(name))
  space = Space.new(options, [Rule.at_most(19, names.map(name => Rule.on(name)))])
  report = explore(space, test: (edit tracker) => {
    is_on = names.map(name => tracker.is_on(name))
    if is_on[4] and not is_on[17] { Outcome.failed("") } else { :passed }
  })

  Console.print("{report}")
  is_right = report.runs == (1 << 20) - 1
    and report.counts.failing.to_u64() == 1 << 18
    and report.counts.passing.to_u64() == (3 << 18) - 1
    and report.fails_when.map(condition => "{condition}") == ["s4=on and s17=off"]
    and report.never_mattered.size == 18

  if is_right { 0 } else { 1 }
}
