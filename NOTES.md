# Notes

## Open questions about the spec
1. May a report keep a condition that it can't quickly show to be needless? Today none is kept, and deciding that is hard in general. So a test that makes four reads can still be slow, if its parts share their switches in a tangle, as in the last row of README.md's "Speed".

## Rules that must always hold
1. My test is never run or replayed with a combination that my constraints forbid.
2. An option keeps one value throughout a run.
3. The passing, failing and unexplored counts are exact, and add up to the valid total.
4. A failure condition never includes a configuration that's known to pass, nor a passing condition one that's known to fail.
5. No failure goes missing: every configuration that's known to fail is in some failure condition.
6. An exploration runs my test once for each combination that it can read, and no more.
7. An option that's said never to have mattered can't change a known outcome, or its kind.
8. Every configuration that's known to fail is in exactly one kind, so the kinds' counts add up to the failing count.
9. No condition includes a configuration that's unexplored, and no kind's condition includes one that passes or fails another way.
10. Replaying a kind's line gives a repeatable test its example's message again.
11. If one of the lines that I give to try first makes a repeatable test fail, the report has that kind of failure, so long as my limit is at least the number of lines.
12. Two different conditions never print alike, nor do two different decision trees, and a condition is always one line.
13. One more option never doubles the time or the memory for a test that picks one of many parts and reads that part's own options, for one that reads tied options in any order, or for a tree of constraints between options with many values.

## Other rules
- Options are refused if two share a name, or if one has no values or the same value twice. Names and values are compared exactly.
- Constraints that no configuration meets are refused, since a test that's never run would seem never to fail.
- An exploration starts with the lines that it's given, in order, each filled in as in a replay. Without any, the first run gets the first value of each option where the constraints allow it.
- Later runs change one read from an earlier run, oldest first, so single changes are tried before pairs. They keep the reads before that one, and fill in the rest as a replay does, even after a line's run.
- A line is skipped if an earlier run stands for its configuration, and uses none of the limit.
- All of an exploration's lines are checked before the test is called, even those beyond the limit. The first bad one is refused for a replay's reason, with its number, counting from 1.
- Any read of an option branches on all of its values, even `equals`, which only asks about one.
- A rerun may make its reads in another order.
- A test may run an exploration of its own. Swapping the two runs' trackers doesn't compile, and nor does copying a tracker or what `share` lends.
- `share` panics if what it lent was swapped for another run's.
- A run that breaks off, or is refused as inconsistent, records nothing, and its combination or line is tried next.
- Failures of different kinds can share an overall condition. Its sample is one of them.
- Failures are one kind if their names are exactly equal. A name is the message, or what the caller's naming makes of it.
- The kind with the most configurations comes first, and a tie goes to the earlier example. A kind's example is the earliest run that failed that way.
- An example from a line's run has all of that line's values in its configuration, but its own replay line has just what the run read.
- An option never mattered if no condition names it, whether overall or a kind's. Of options that the constraints tie together, a report may name either, and now and then both.
- Conditions are listed with the one that covers the most first. Terms, values and options are listed in their declared order.
- In the decision tree, a value that the constraints rule out has no arm.
- A report prints only the ten largest kinds, even if a saved line found another. If there are more, it prints the "Fails:" list before them, and a line for the rest after them.
- A kind prints its example's message, after "Example:", only if that differs from its name. A label that's followed by nothing has no trailing space.
- In a report, each later line of a message or a kind's name begins with four spaces and "| ". In the decision tree, its arm's indentation comes before those. Every line feed starts a line, even one at the very end.
- A replay line percent-encodes each name and value, so it's one line of plain ASCII. Reading one ignores ASCII whitespace around names and values, and only needs `%`, `,`, `=` and such whitespace to be encoded.
- An option that's left out of a replay misses its first value only if changing it alone to that value would break a constraint. Beyond that the package picks, the same each time.
- A replay is refused before the test is called. A malformed line is reported first, then the first pair that's unknown or repeats an option, and then values that no valid configuration has together.
