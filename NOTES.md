# Notes

## Open questions
None.

## Rules that must always hold
1. Raising a trial's percentage never takes it away from a tester, whether a later stage raises it or
   the plan's percentages are edited. Changing another trial's percentage doesn't either.
2. Nobody is in two trials that are declared mutually exclusive.
3. A protected tester keeps their old group, or the plan is refused with the conflict named.
4. The usual slots, with the exceptions applied, give exactly the members, and no exception is
   needless.
5. The report names everyone who changes groups, and nobody else.
6. A trial at N% has N of the 100 slots, and the sign of a checksum favors nobody's usual slot.
7. If a checked edit is accepted, then at that stage no protected tester loses a trial, nobody else
   loses one whose percentage didn't fall, and nobody gains one that both plans list unless its
   percentage rose.
8. The check names every trial that the edit drops, gives another `old_percent` or reshuffles, and
   no other. It never refuses an edit to the stages' percentages alone.
9. At or below its carry, a trial goes to no existing or protected tester who lacks it today. At or
   above, each who has it today keeps it, unless they also have another carried trial of its set today.
10. No staff tester has a trial that's at 0%, and making one tester staff changes no other tester's
    groups.
11. No edit passes by being checked against its own file, and no option is silently dropped.
12. In an accepted list, every line after the header that isn't empty is exactly one tester, whose ID
    has no white space at either end.

## Other rules
**Groups**
- A protected tester keeps a trial that's at 0%, stays out of one that's at 100%, and joins no new
  trial, until their protection is removed.
- Protected testers don't use up a trial's percentage, so a group can be above or below its plan.
- A percentage may go down, and the testers who joined last leave first.

**Inputs**
- `old_percent` describes the old module, and isn't updated as stages pass.
- Percentages and weights are whole numbers, and a weight is at least 1.
- A trial can be in only one exclusive set. If A excludes B and B excludes C, put all three in one.
- A trial that's in no set has no weight, so its carry can be anything up to 99. A carry of `null` is
  a mistake.
- An unknown field in the plan is a mistake, and an extra column in the testers is ignored. A field
  or a column that's repeated is a mistake.
- A CR outside quotes with no LF after it, or a quote that's never closed, has a message of its own,
  and not that of a line break in a cell.
- IDs and names are compared byte for byte. IDs with the same checksum, such as Aa and BB, always
  share their usual slots.

**Faults**
- Two exclusive trials are a conflict for a protected tester who has both, even if one is at 0%.
- A run with several faults stops at the first of these:
  1. A mistake in the options.
  2. A mistake in the plan. A carry that doesn't suit its trial or its set comes after the others:
     the trials' in plan order, and then the sets'.
  3. An overlap. Only the first is named, by trials and then by stage.
  4. A mistake in the testers. A list that isn't UTF-8 comes ahead of any row's mistake.
  5. Conflicts. All are named, by trials and then by tester.
  6. A fault in the plan in use, which includes being the plan itself, or having an overlap at any
     stage.
  7. A stage that the plan in use lacks, and then one that the edited plan lacks.
  8. A failed check of the edit.
  9. `--out` naming an input.

**Reports**
- A share in `compare` has one decimal place, and a tie is rounded up.
- CSV rows are ordered by stage, trial and tester, each as in its input.
- IDs and names go into a CSV report unchanged, so a spreadsheet may run one that starts with `=`.
- A run that's killed while it saves may leave a hidden file beside the one that `--out` names. The
  next save there removes it.
