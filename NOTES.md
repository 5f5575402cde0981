# Notes

## Open questions
None.

## Rules that must always hold
1. Raising a trial's percentage never takes it away from a tester, whether a later stage raises it,
   the plan's percentages are edited, or it's raised in any edit that's checked by `--in-use` and
   `--at`. Changing another trial's percentage doesn't either.
2. Nobody is in two trials that are declared mutually exclusive.
3. A protected tester keeps their old group, or the plan is refused with the conflict named.
4. The usual slots, with the exceptions applied, give exactly the members, and no exception is
   needless.
5. The report names everyone who changes groups, and nobody else.
6. A trial at N% has N of the 100 slots, and the sign of a checksum favors nobody's usual slot.
7. If a checked edit is accepted, then at that stage nobody loses a trial whose percentage didn't
   fall, and nobody gains one that both plans list unless its percentage rose.
8. An accepted, checked edit takes no trial from a protected tester.
9. The check names every trial that the edit drops, gives another `old_percent` or reshuffles, and
   no other. It never refuses an edit to the stages' percentages alone.
10. At or below its carry, a trial goes to no existing tester who lacks it today. Carries don't apply
    to staff.
11. At or above its carry, every existing tester who has a trial today keeps it, unless they also have
    another carried trial of its set today.
12. No staff tester has a trial that's at 0%.
13. Making one tester staff changes no other tester's groups.
14. No edit passes by being checked against its own file, and no option is silently dropped.
15. In an accepted list, every line after the header that isn't empty is exactly one tester, whose ID
    has no white space at either end.

## Other rules
- The move from the old module to the first stage isn't a raise, even if the percentage goes up. It
  may take a trial from any tester who isn't kept in it by protection, a carry or being staff, and
  each such change is reported.
- A protected tester's old group is all that the old module gave them. So they keep a trial that's at
  0%, stay out of one that's at 100%, and join no new trial, until their protection is removed.
- The plan is the only record of the old module's features. One that it leaves out is neither
  compared nor protected, so list a retired trial with 0% at each stage. `old_percent` describes the
  old module, and isn't updated as stages pass.
- Percentages and weights are whole numbers, and a weight is at least 1. A percentage is a share of
  the whole ring, even in an exclusive set. It may go down, and the testers who joined last leave
  first.
- Protected testers and staff don't use up a trial's percentage, so a group can be above or below its
  plan.
- A trial can be in only one exclusive set. If A excludes B and B excludes C, put all three in one.
- A set may have a trial's name only if it lists that trial. If that trial comes first, it keeps the
  testers that it had by itself, so long as the set brings no other carry.
- A trial that's in no set has no weight, so its carry can be anything up to 99. A carry of `null` is
  a mistake, like any other that isn't a whole number.
- A carry that doesn't suit its trial or its set is named after the plan's other mistakes, and ahead
  of any overlap. Trials come first, in plan order, and then sets.
- Two exclusive trials are a conflict for a protected tester who has both, even if one is at 0%.
- A staff tester has every trial that's above 0%. So two exclusive trials are a conflict for each of
  them if both are above 0% at any one stage, even one that's past. The first such stage is named.
  Staff aren't exempt from exclusive sets, and aren't seated in slot 0.
- A refusal names the first overlap of slots, by trials and then by stage, and nothing else. If
  there's none, it names every protected or staff tester's conflict, by trials and then by tester.
- A run with several faults stops at the first of these: the options, the plan, the testers, their
  conflicts, the plan in use, a stage that it lacks, a stage that the edited plan lacks, the check of
  the edit, and `--out` naming an input. So a plan with an overlap or a conflict exits with 1 even if
  the plan in use can't be read.
- `--in-use` naming the plan itself is a fault in the plan in use.
- An overlap in the plan in use is a mistake at any of its stages, and not just the one compared.
- An unknown field in the plan is a mistake, and an extra column in the testers is ignored. A field
  or a column that's repeated is a mistake.
- A CR outside quotes with no LF after it, or a quote that's never closed, has a message of its own,
  and not that of a line break in a cell. A list that isn't UTF-8 is a mistake ahead of any row's.
- IDs and names are compared byte for byte, and can't be blank or repeated. IDs with the same
  checksum, such as Aa and BB, always share their usual slots.
- A new tester has no old group, so each trial that they get at the first stage counts as joining. The
  old module's shares in `compare` leave them out.
- A share in `compare` has one decimal place, and a tie is rounded up.
- CSV rows are ordered by stage, trial and tester, each as in its input.
- IDs and names go into a CSV report unchanged, so a spreadsheet may run one that starts with `=`.
- `--out` can't name one of the inputs, and the plan in use is one. A run that's killed while it
  saves may leave a hidden file beside it, which the next save there removes.
