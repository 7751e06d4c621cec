import ./rules { Formula }

// Switches, written as in "1-0", where a dash allows either value.
fn region(pattern: Str) -> Region {
  Region {
    allowed: pattern.bytes.map(c => if c == '-' { Allowed.anything } else { :only(c - '0') }),
  }
}

fn cover_of(patterns: [Str]) -> Cover {
  var cover = Cover()
  for pattern in patterns {
    cover.add(region(pattern), List.filled_by(pattern.size, option => option))
  }

  cover
}

fn unconstrained() -> Diagram { Diagram(:all_of([]), [2, 2, 2]) }

test "regions can cover one that neither covers alone" {
  cover = cover_of(["11-", "0-1"])
  expect cover.covers(region("-11"), unconstrained())
  expect not cover.covers(region("-1-"), unconstrained())
}

test "only valid configurations have to be covered" {
  first_requires_second = Formula.any_of([:equals(0, 0), :equals(1, 1)])
  expect cover_of(["-1-"]).covers(region("1--"), Diagram(first_requires_second, [2, 2, 2]))
  expect not cover_of(["-1-"]).covers(region("1--"), unconstrained())
}

test "a reason leaves out a term that no holder has, unless nothing is valid" {
  cover = cover_of(["11-", "10-"])
  expect cover.reason_for(region("1-0"), unconstrained())?.relies_on == [true, true, false]
  expect cover.reason_for(region("0-0"), unconstrained()) is none

  first_is_on = Diagram(:equals(0, 1), [2, 2, 2])
  expect cover.reason_for(region("0-0"), first_is_on)?.relies_on == [true, true, true]
}

test "a region that the others cover is dropped" {
  expect cover_of(["-11", "11-", "0-1"]).without_spares(unconstrained())
    == [region("11-"), region("0-1")]
}

test "one of two equal regions is kept" {
  expect cover_of(["1--", "1--"]).without_spares(unconstrained()) == [region("1--")]
}

test "regions that are no help don't each double the work" {
  pairs = List.filled_by(50, at => "{"--".repeat(at)}00".pad_end(101, '-'))
  cover = cover_of(pairs + ["0".pad_start(101, '-'), "1".pad_start(101, '-')])
  expect cover.covers(region("-".repeat(101)), Diagram(:all_of([]), List.filled(101, 2)))
}
