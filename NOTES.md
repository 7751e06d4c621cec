# Notes

## Open questions about the spec
- **May a condition include unexplored configurations?** The spec only rules out those known to pass. We rule out unexplored ones too, so a condition is never a guess. The price is longer conditions when an exploration is stopped early.
- **What does "never mattered" mean under constraints?** If two options always change together, neither changes the outcome by itself, yet one of them is the cause. We list the options that no condition names. All of those can be changed at once without changing a known outcome. Of options that are tied together, the one that's named may only stand in for the real cause, which is then listed as never having mattered. Now and then both are named, and neither is listed. The alternative is to list only options that can't be the cause, which would leave out every tied option that the test read.

## Rules that must always hold
1. My test is never run with a combination that my constraints forbid.
2. An option keeps one value throughout a run.
3. The passing, failing and unexplored counts are exact, and add up to the valid total.
4. A failure condition never includes a configuration that's known to pass, nor a passing condition one that's known to fail.
5. No failure goes missing: every configuration that's known to fail is in some failure condition.
6. My test is run once for each combination that it can read, and no more.
7. An option that's said never to have mattered can't change a known outcome.

## Other rules
- Options are refused if two share a name, or if one has no values or the same value twice. Names and values are compared exactly.
- Constraints that no configuration meets are refused, since a test that's never run would seem never to fail.
- The first run gets the first value of each option where the constraints allow it. Later runs change one read from an earlier run, oldest first, so single changes are tried before pairs.
- Any read of an option branches on all of its values, even `equals`, which only asks about one.
- A rerun may make its reads in another order.
- A test may run an exploration of its own. Swapping the two runs' trackers doesn't compile, and nor does copying a tracker or what `share` lends.
- `share` panics if what it lent was swapped for another run's.
- A run that breaks off, or is refused as inconsistent, records nothing, and its combination is tried next.
- Failures with different messages can share a condition. Its sample is one of them.
- Conditions are listed with the one that covers the most first. Terms, values and options are listed in their declared order.
- In the decision tree, a value that the constraints rule out has no arm.
