# Reviews
Each review describes the code of its day. Since the second, the owner has chosen to keep the refusal
in gap 1. These are now mistakes: the plan checked against itself in 4, the stray space in 5, the
repeated option in 7 and the ditto marks in 10. README.md warns of 8. The other gaps stay.

## 2027-01-07, after staff were added (0ede705)
**No bug found.**

### What was tried
- All four commands against a new model of README.md's rules, on 600 random plans with sets, carries
  and every status, and IDs with quotes, line breaks, NULs and emoji. It agreed on which 267 to refuse,
  and on every CSV row and group count of the rest. Of 1,332 checked edits, none that was accepted
  moved a tester against its percentage. README.md's table of carries and its spare trial are right.
- About 60 odd inputs: empty, cut short, doubled, with a BOM, CR or CRLF, not UTF-8, with repeated
  columns, fields or IDs, and with fractions or huge numbers. None panicked or was misread.
- `--out` naming an input through a link, a hard link or standard input, a full disk, a run killed
  while it saves, two saves at once, a list replaced during a run, and a report piped back in. Nothing
  was lost or mixed.
- Size: `compare` takes 16 s for the example's plan and 10 million testers. Its time goes by testers ×
  trials × stages, so an extreme of a million testers, 99 carried trials in one set and 10 stages
  takes 92 s and 1 GB.

### Gaps for the owner to decide
Each was seen, and could hurt a user. "5,000 testers" are tester-0 to tester-4999.

1. **One staff tester stops every report,** if two exclusive trials ever run together. With
   `dev,staff`, example/plan.json exits with 1. The ticket and SPEC.md clash here, so refusing is fair,
   but staff can't be used with an A/B trial. A stage that's past counts too: with tabs at `[10, 100]`
   and sidebar at `[10, 0]`, `--at` the second stage is refused over the first, until that stage is
   deleted from the plan. This is the open question in NOTES.md.
2. **A new colleague gets an old group that they never had.** With dark-mode at an old 20% and a
   first stage of 0%, `ann,staff` gives `pilot,dark-mode,ann,leaves`, and `ann,new` gives no row. The
   ticket asks for this, and nobody can be both new and staff.
3. **Nobody can be both protected and staff.** With dark-mode at an old 20% and `[1, 20, 0]`, ann keeps
   it at the last stage if she's protected, and loses it if she's staff. `changes` does list that
   loss, though README.md said that no report does.
4. **A plan that's checked against itself passes.** `members plan.json testers.csv --in-use plan.json
   --at pilot` exits with 0 and no warning, so someone who edited the plan in place has checked nothing.
5. **An ID is taken as it's written.** A stray space makes another tester, so `a` and `a ` are both
   accepted, and protecting one doesn't protect the other. The ID `=1+1` goes into a report unchanged,
   for a spreadsheet to run.
6. **A carry can starve the other trials in its set, even at 0%.** Give tabs an old 10%, a carry of 10
   and 0%, and the example's set. Sidebar at 40% then reaches 19.7% of 5,000 existing testers.
   `compare` shows the figure, with no warning.

The tickets have already accepted these, and README.md or NOTES.md warns of each:
- **A change of status takes trials away unseen.** With the plan in 3, dev loses dark-mode at two
  stages by going from `staff` to `existing`. In the example, bob loses it at all three by becoming
  `protected`. `changes` has no row for either. At an old 20%, a stage of 20% and a carry of 60, making
  5,000 `new` testers `existing` takes it from 419 of its 985 members.
- **An unchecked edit can take away a trial that it raises.** Swapping the example's weights while
  sidebar goes from 10% to 15% takes it from all of its 515 members among 5,000. The check refuses that.
- **A mistyped `old_percent` defeats protection.** With 25 for dark-mode's 20, it's taken from 1,061 of
  5,000 protected testers, and the exit code is 0.
- **The first stage isn't a raise.** From an old 20% to 50% without a carry, 1,521 of 5,000 existing
  testers lose dark-mode. That is reported.

## 2027-01-07, a second look at the same code (ed2a5cb)
**No bug found.** This review kept to what the one above didn't try.

### What was tried
- All 512 combinations of the nine faults that NOTES.md puts in order. Each run with a fault stopped
  at the first, with its exit code, and changed no file. Also empty, misplaced and repeated options.
- The Go side killed, paused or missing, the command run through a link, and its standard streams
  closed. A saved report was always the old one or the whole new one. If the Go side is killed during
  a call, the exit code is 101, and if it's missing, 2.
- Inputs, reports and a refusal of 50,000 conflicts through pipes that stall for 75 s. No line was
  lost. `--out` naming a pipe, a folder, a dangling link, a private file and oddly named files.
- Nine kinds of ID, such as UUIDs, addresses and Chinese names, with ten trials at 20%. In the eight
  lists of 100,000, each trial reached 19.4% to 20.7%, and any two shared 3.6% to 4.4%.
- README.md's way to choose a carry, repeated until `carry` and `seated` agree, on 80 sets of one to
  three trials. It always settled, and up to their carries the groups were within 0.8 points of plan.
- Unknown and repeated fields inside a set, escaped names, JSON a million levels deep, and control
  characters in the tables. A stage named `(old)` is accepted, and has the old module's label there.
- Size, by `compare` on 1,000 testers: a checked plan of 20,000 trials takes 13 s, and 100 trials over
  3,650 stages take 20 s. A list of long IDs needs about four times its size in memory. One of 2.2 GB
  worked, and one of 4.4 GB was killed when it had reached 16 GB.

### More gaps for the owner to decide
Each was seen, and exits with 0 and no warning. The 5,000 testers are those above, all `existing`.

7. **A wrong `--at` passes a harmful edit.** README.md's edit to weights of 50 is refused `--at pilot`,
   and accepted `--at final`, where sidebar is at 0%. If testers are really at the pilot, all 515 of
   its members among 5,000 lose it. The last of a repeated option wins, so `--at pilot --at final`
   looks as if it checks both, and passes too. So does a second `--in-use` that names the edited plan.
8. **A large carry can flood the other trials in its set,** which is 6 in reverse. In a set named
   layout, give tabs a weight and a carry of 90, an old 10% and 0%, and then a new sidebar a weight of
   10. Sidebar's 10% pilot reaches 45.0% of 5,000. `compare` shows that, but README.md only warns that
   the other groups can come out smaller.
9. **Deleting a past stage makes `changes` list moves that won't happen.** Delete the example's pilot,
   and check the edit `--at wide`. That stage is now compared with the old module, so it has 5,108
   `leaves` rows for 5,000 testers, where it had none. That's the cost of the way round 1.
10. **A list can lose a protected tester unseen.** Take dark-mode at an old 20% and a stage of 0%, so
    that a protected ann needs an `include`. Under the header `id,status,note`, the lines
    `bob,existing,"` and `ann,protected,"` have ditto marks for notes. By CSV's rules they're one row,
    so ann's exception is gone. So it is if the list is cut off at the line before hers, even in a
    checked edit. Only the headcount in `compare` gives a hint.
11. **A checked edit can drop a set before its trials start.** Put new trials tabs and sidebar at
    `[0, 50]` in a set named layout, with weights of 50. An edit that leaves out `exclusive` passes at
    the first stage, and 1,238 of 5,000 have both at the second. The ticket compares just one stage.
