# Notes

## Open questions
1. **May the move from the old module take a feature away?** The old bug gave a 20% trial to about
   60% of testers, so the bias can't go unless some of them leave. We take "raising never takes it
   away" to be about the new slots. The move to the first stage may change any tester who isn't
   protected, and each such change is reported. That's so even if the first stage is a raise: from an
   old 20% to 70%, about 17% of all testers leave. The alternative is to write an exception for each
   existing tester who would leave, which keeps the group above its plan.
2. **What is a protected tester's "old group"?** We take it to be the whole set of trials that the
   old module gave them. So they keep a trial that's at 0%, stay out of one that's at 100%, and join
   no new trial, until their protection is removed. It also means that protecting someone partway
   through a rollout takes away any trial that only the slots gave them, and `changes` doesn't show
   that. The alternative is to record the stage at which they were protected, and keep that group.
3. **Should a plan with an overlap of slots also have its protected testers' conflicts named?** Today
   it's refused for the overlap alone, and the conflicts are named once that's mended.
4. **Should an edited plan be checked against the one that's in use?** Each run sees one plan, so an
   edit that moves a trial's slots isn't refused or reported. Say two rivals have weights of 30 and
   are at 30%. Raising them to 50% and 40% takes a weight of 50 for the first, and then two thirds of
   the second's testers lose it, though it was raised. The alternative is to take the earlier plan
   as a third input, and refuse such an edit.
5. **Should the old module's features be checked against a list of their own?** Today a trial's name
   and `old_percent` are taken on trust. If one is mistyped, or a feature is left out, protected
   testers are kept in the wrong old group with no warning.

## Rules that must always hold
1. Raising a trial's percentage never takes it away from a tester, whether a later stage raises it
   or the plan's percentages are edited. Changing another trial's percentage doesn't either.
   Questions 1, 2 and 4 say what this leaves out.
2. Nobody is in two trials that are declared mutually exclusive.
3. A protected tester keeps their old group, or the plan is refused with the conflict named.
4. The exceptions are just what it takes to keep protected testers in their old groups.
5. The report names everyone who changes groups, and nobody else.
6. A trial at N% has N of the 100 slots, and the sign of a checksum favors nobody.

## Other rules
- The plan is the only record of the old module's features. One that it leaves out is neither
  compared nor protected, so list a retired trial with 0% at each stage. `old_percent` describes the
  old module, and isn't updated as stages pass.
- Percentages and weights are whole numbers, and a weight is at least 1. A percentage is a share of
  all testers, even in an exclusive set. It may go down, and the testers who joined last leave first.
- Protected testers don't use up a trial's percentage, so a group can be above or below its plan.
- A trial can be in only one exclusive set. If A excludes B and B excludes C, put all three in one.
- A set may have a trial's name only if it lists that trial. If that trial comes first, it keeps the
  testers that it had by itself.
- Two exclusive trials are a conflict for a protected tester who has both, even if one is at 0%.
- A refusal names the first overlap of slots, by trials and then by stage. If there's none, it names
  every protected tester's conflict, by trials and then by tester.
- An unknown field in the plan is a mistake, and an extra column in the testers is ignored. A field
  or a column that's repeated is a mistake.
- IDs and names are compared byte for byte, and can't be blank or repeated. IDs with the same
  checksum, such as Aa and BB, always share their slots.
- A new tester has no old group, so each trial that they get at the first stage counts as joining. The
  old module's shares in `compare` leave them out.
- A share in `compare` has one decimal place, and a tie is rounded up.
- CSV rows are ordered by stage, trial and tester, each as in its input.
- IDs and names go into a CSV report unchanged, so a spreadsheet may run one that starts with `=`.
- `--out` can't name one of the inputs. A run that's killed while it saves may leave a hidden file
  beside it, which the next save there removes.
