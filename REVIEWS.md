# Reviews

## 2027-01-07, after staff were added (0ede705)
**No bug found.**

### What was tried
- All four commands against a new model of README.md's rules, on 600 random plans with sets, carries
  and every status, and IDs with quotes, line breaks, NULs and emoji. It agreed on which 267 to refuse,
  and on every CSV row and group count of the rest. Of 1,332 checked edits, none that was accepted
  moved a tester against its percentage. README.md's table of carries and its spare trial are right.
- About 60 odd inputs: empty, cut short, doubled, with a BOM, CR or CRLF, not UTF-8, with repeated
  columns, fields or IDs, and with fractions or huge numbers. None panicked or was misread.
- `--out` naming an input through a link, a hard link or standard input, a full disk, a run killed
  while it saves, two saves at once, a list replaced during a run, and a report piped back in. Nothing
  was lost or mixed.
- Size: `compare` takes 16 s for the example's plan and 10 million testers. Its time goes by testers ×
  trials × stages, so an extreme of a million testers, 99 carried trials in one set and 10 stages
  takes 92 s and 1 GB.

### Gaps for the owner to decide
Each was seen, and could hurt a user. "5,000 testers" are tester-0 to tester-4999.

1. **One staff tester stops every report,** if two exclusive trials ever run together. With
   `dev,staff`, example/plan.json exits with 1. The ticket and SPEC.md clash here, so refusing is fair,
   but staff can't be used with an A/B trial. A stage that's past counts too: with tabs at `[10, 100]`
   and sidebar at `[10, 0]`, `--at` the second stage is refused over the first, until that stage is
   deleted from the plan. This is the open question in NOTES.md.
2. **A new colleague gets an old group that they never had.** With dark-mode at an old 20% and a
   first stage of 0%, `ann,staff` gives `pilot,dark-mode,ann,leaves`, and `ann,new` gives no row. The
   ticket asks for this, and nobody can be both new and staff.
3. **Nobody can be both protected and staff.** With dark-mode at an old 20% and `[1, 20, 0]`, ann keeps
   it at the last stage if she's protected, and loses it if she's staff. `changes` does list that
   loss, though README.md said that no report does.
4. **A plan that's checked against itself passes.** `members plan.json testers.csv --in-use plan.json
   --at pilot` exits with 0 and no warning, so someone who edited the plan in place has checked nothing.
5. **An ID is taken as it's written.** A stray space makes another tester, so `a` and `a ` are both
   accepted, and protecting one doesn't protect the other. The ID `=1+1` goes into a report unchanged,
   for a spreadsheet to run.
6. **A carry can starve the other trials in its set, even at 0%.** Give tabs an old 10%, a carry of 10
   and 0%, and the example's set. Sidebar at 40% then reaches 19.7% of 5,000 existing testers.
   `compare` shows the figure, with no warning.

The tickets have already accepted these, and README.md or NOTES.md warns of each:
- **A change of status takes trials away unseen.** With the plan in 3, dev loses dark-mode at two
  stages by going from `staff` to `existing`. In the example, bob loses it at all three by becoming
  `protected`. `changes` has no row for either. At an old 20%, a stage of 20% and a carry of 60, making
  5,000 `new` testers `existing` takes it from 419 of its 985 members.
- **An unchecked edit can take away a trial that it raises.** Swapping the example's weights while
  sidebar goes from 10% to 15% takes it from all of its 515 members among 5,000. The check refuses that.
- **A mistyped `old_percent` defeats protection.** With 25 for dark-mode's 20, it's taken from 1,061 of
  5,000 protected testers, and the exit code is 0.
- **The first stage isn't a raise.** From an old 20% to 50% without a carry, 1,521 of 5,000 existing
  testers lose dark-mode. That is reported.
