# Notes

## Open questions about the spec
There are none.

## Rules that must always hold
1. My test is never run or replayed with a combination that my constraints forbid.
2. An option keeps one value throughout a run.
3. The passing, failing and unexplored counts are exact, and add up to the valid total.
4. A condition only includes configurations that are known to end as it says: passing, failing, or failing with its kind. So it never includes one that's unexplored.
5. No failure goes missing. Every configuration that's known to fail is in some failure condition and in exactly one kind, so the kinds' counts add up to the failing count.
6. A report never keeps a needless condition, even where it's slow to find out which are needless.
7. An exploration runs my test once for each combination that it can read, and no more.
8. An option that's said never to have mattered can't change a known outcome, or its kind.
9. Replaying a kind's line gives a repeatable test its example's message again.
10. If one of the lines that I give to try first makes a repeatable test fail, the report has that kind of failure, so long as my limit is at least the number of lines.
11. Two different conditions never print alike, nor do two different decision trees, and a condition is always one line.
12. One more option never doubles the time or the memory for a test that picks one of many parts and reads that part's own options, for one that reads tied options in any order, or for a tree of constraints between options with many values.

## Other rules
- Options are refused if two share a name, or if one has no values or the same value twice.
- Options' names, their values and kinds' names are compared exactly.
- Constraints that no configuration meets are refused, since a test that's never run would seem never to fail.
- Any read of an option branches on all of its values, even `equals`, which only asks about one.
- A rerun may make its reads in another order.
- A test may run an exploration of its own.
- After a run that breaks off, or is refused as inconsistent, the same combination or line is tried next.
- Failures of different kinds can share an overall condition. Its sample is one of them.
- Of two kinds with as many configurations, the one with the earlier example comes first.
- Of options that the constraints tie together, a report's conditions now and then name both.
- Conditions are listed with the one that covers the most first. Terms, values and options are listed in their declared order.
- In the decision tree, a value that the constraints rule out has no arm.
- A report with more than ten kinds prints the "Fails:" list before the ten largest, and a line for the rest after them.
- A kind prints its example's message, after "Example:", only if that differs from its name. A label that's followed by nothing has no trailing space.
- In a report, each later line of a message or a kind's name begins with four spaces and "| ". In the decision tree, its arm's indentation comes before those. Every line feed starts a line, even one at the very end.
- Reading a replay line ignores ASCII whitespace around names and values, and only needs `%`, `,`, `=` and such whitespace to be encoded.
- If a replay has several faults, a malformed line is reported first, then the first pair that's unknown or repeats an option, and then values that no valid configuration has together.
