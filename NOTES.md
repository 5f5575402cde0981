# Notes

## Open questions
1. **May the move from the old module take a feature away?** The old bug gave a 20% trial to about
   60% of testers, so the bias can't go unless some of them leave. We take "raising never takes it
   away" to be about the new slots. The move to the first stage may change any tester who isn't
   protected, and each such change is reported.
2. **What is a protected tester's "old group"?** We take it to be the whole set of trials that the
   old module gave them. So they keep a trial that's at 0%, stay out of one that's at 100%, and join
   no new trial, until their protection is removed.

## Rules that must always hold
1. Raising a trial's percentage never takes it away from a tester, whether a later stage raises it
   or the plan is edited. Changing another trial's percentage doesn't either.
2. Nobody is in two trials that are declared mutually exclusive.
3. A protected tester keeps their old group, or the plan is refused with the conflict named.
4. The exceptions are just what it takes to keep protected testers in their old groups.
5. The report names everyone who changes groups, and nobody else.
6. A trial at N% has N of the 100 slots, and the sign of a checksum favors nobody.

## Other rules
