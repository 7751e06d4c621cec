# Notes

## Open questions about the spec
- **May a condition include unexplored configurations?** The spec only rules out those known to pass. We rule out unexplored ones too, so a condition is never a guess. The price is longer conditions when an exploration is stopped early.
- **What does "never mattered" mean under constraints?** If two options always change together, neither changes the outcome by itself, yet one of them is the cause. We list the options that no condition names. All of those can be changed at once without changing a known outcome. Of options that are tied together, the one that's named may only stand in for the real cause.

## Rules that must always hold
1. My test is never run with a combination that my constraints forbid.
2. An option keeps one value throughout a run.
3. The passing, failing and unexplored counts are exact, and add up to the valid total.
4. A failure condition never includes a configuration that's known to pass, nor a passing condition one that's known to fail.
5. No failure goes missing: every configuration that's known to fail is in some failure condition.
6. My test is run once for each combination that it can read, and no more.
7. An option that's said never to have mattered can't change a known outcome.
