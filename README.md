# betagroups

betagroups decides which beta testers get which trial features. You give it a rollout plan and a list
of testers. It shows how large each group would be at each stage of the plan, names everyone who would
change groups, and writes a file of exceptions for the tool that serves the trials.

It replaces the arithmetic of an old Go module, in legacy/, which has two faults. That module lets in
every tester whose number has a negative remainder, so a 20% trial reaches about 60% of them. It also
reshuffles people whenever a percentage changes. betagroups still calls it, for each tester's checksum
and for the trials that they have today, which are their *old group*. It then uses the checksum to put
each tester in one of the 100 slots on a trial's *ring*, and a trial at N% fills N of those.

It makes three promises, each of which is proved:
- Once testers are on the plan, raising a trial's percentage never takes it away from one of them.
- Nobody is in two trials that the plan makes mutually exclusive.
- A protected tester keeps their old group, or the plan is refused with the conflict named.

Start with the example below, and read [Warnings and limits](#warnings-and-limits) before you use a
plan of your own. After those come [the rules in detail](#the-rules-in-detail),
[what's proved](#whats-proved), [what's only tested](#whats-only-tested) and
[a guide to the code](#working-on-the-code).

## From a plan to saved exceptions
### 1. Build the command
Run `stet build` in this folder. It needs Go 1.23 or later and a C compiler. It writes the command as
tmp/main, and also the folder tmp/main.foreign, which has to stay beside it.

### 2. List the testers
The list is a CSV file with the columns `id` and `status`.

```console
$ cat example/testers.csv
id,status
ann,protected
bob,existing
cleo,existing
dev,existing
eli,existing
fay,existing
gus,existing
hana,new
ivan,new
jo,existing
```

Each tester has one of four statuses:
- An `existing` tester has an old group, and may be moved out of it.
- A `protected` tester is an existing one who must keep just the trials that they have today.
- A `new` tester has no old group.
- A `staff` tester has an old group too, and [gets every trial](#staff) as soon as it's above 0%.

### 3. Write the plan
The plan is a JSON file that names the stages of the rollout, and the trials.

```console
$ cat example/plan.json
{
  "stages": ["pilot", "wide", "final"],
  "trials": [
    {"name": "dark-mode", "old_percent": 20, "percents": [20, 50, 100]},
    {"name": "tabs", "old_percent": 10, "percents": [10, 40, 100]},
    {"name": "sidebar", "old_percent": 10, "percents": [10, 30, 0]}
  ],
  "exclusive": [
    {"name": "layout", "trials": [{"name": "tabs", "weight": 60}, {"name": "sidebar", "weight": 40}]}
  ]
}
```

A trial's `old_percent` is the percentage that the old module gives it today, which is 0 for a new
trial. Its `percents` has a percentage for each stage. The list under `exclusive` is optional. Here it
says that nobody may have both tabs and sidebar, and sets aside 60 slots for one and 40 for the other.

### 4. Compare the groups
```console
$ tmp/main compare example/plan.json example/testers.csv
testers: 2 new, 7 existing, 1 protected

trial      stage  planned  actual  members  joined  left  exceptions
dark-mode  (old)      20%   50.0%        4
dark-mode  pilot      20%   40.0%        4       2     2           1
dark-mode  wide       50%   90.0%        9       5     0           1
dark-mode  final     100%  100.0%       10       1     0           0
tabs       (old)      10%   62.5%        5
tabs       pilot      10%   10.0%        1       0     4           0
tabs       wide       40%   40.0%        4       3     0           1
tabs       final     100%   90.0%        9       5     0           1
sidebar    (old)      10%   75.0%        6
sidebar    pilot      10%   20.0%        2       1     5           1
sidebar    wide       30%   40.0%        4       2     0           1
sidebar    final       0%   10.0%        1       0     3           1

stage  testers who change groups
pilot                          8
wide                           7
final                          6
```

Each trial has a row marked `(old)` for its group today, and then a row for each stage.
- `planned` is the percentage in the plan. `members` is how many testers have the trial, and `actual`
  is their share of the list. With only ten testers, that can be far from the plan.
- `joined` and `left` count those who gain or lose the trial since the row above.
- `exceptions` counts those who have to be put in the trial, or kept out of it, against their slot.

The old module never saw the new testers. So the `(old)` shares leave them out, and each trial that
they get at the first stage counts as joining.

Here dark-mode has four members today and four at the pilot, but two of them are different people. The
last table counts a tester once, however many of their trials change, so the pilot moves eight of the
ten. If that's too many, protect more testers, or give a trial a [carry](#carries), which keeps its
first places for those who have it today. To see who moves, run `changes`:

```console
$ tmp/main changes example/plan.json example/testers.csv | head -n 5
stage,trial,tester,change
pilot,dark-mode,bob,joins
pilot,dark-mode,cleo,leaves
pilot,dark-mode,fay,joins
pilot,dark-mode,jo,leaves
```

### 5. Save the exceptions
The tool that serves the trials knows only the slot that each tester's checksum gives, which is their
*usual slot*. The exceptions tell it whom to `include` or `exclude` in spite of that.

```console
$ tmp/main exceptions example/plan.json example/testers.csv --out tmp/exceptions.csv
$ cat tmp/exceptions.csv
stage,trial,tester,exception
pilot,dark-mode,ann,include
pilot,sidebar,ann,include
wide,dark-mode,ann,include
wide,tabs,ann,exclude
wide,sidebar,ann,include
final,tabs,ann,exclude
final,sidebar,ann,include
```

Ann is protected, and has dark-mode and sidebar today. So she's included in those wherever her slots
would leave her out, and excluded from tabs once it reaches her slot.

### If the plan is refused
A refused plan writes no report, and the command says why. For instance, dev has both tabs and sidebar
today, so protecting dev conflicts with this plan:

```console
$ sed 's/dev,existing/dev,protected/' example/testers.csv > tmp/testers.csv
$ tmp/main compare example/plan.json tmp/testers.csv
betagroups: dev is protected, and has both tabs and sidebar today, which the plan makes exclusive
betagroups: the plan is refused
```

## Warnings and limits
### Before the first stage
**In a first plan, the names and each `old_percent` are taken on trust.** Nothing compares them with
what the old module really gives out. If one is mistyped, or a feature is left out, the old groups
are wrong, with no warning: protected testers can lose a trial or gain one, a conflict can be missed,
and the reports misstate who changes groups. The same goes for a trial that an edit adds. Mending the
slip later moves testers again, and a checked edit can't change an `old_percent`.

**Nothing checks that the list of testers is complete.** If it's cut off between two lines or leaves
someone out, they get no exception and no warning, even if they're protected and the edit is checked.

**The move from the old module to the first stage isn't a raise,** even if the percentage goes up. It
may take a trial from any tester who isn't kept in it by protection, a carry or being staff. Each such
change is reported.

### Changing a tester's status
The check of an edit doesn't see edits to the list of testers, so it catches none of these.

**Protect testers before the first stage.** A protected tester's group is all that the old module
gave them, and nothing else. So protecting someone partway through puts them back in that group, and
takes away any trial that only the slots gave them. No report shows that as a change.

**Changing a tester from `new` to `existing` can move them,** on any ring with a [carry](#carries),
from their usual slot to a seat. They can lose a trial that way, and no report shows it as a change.

**Taking `staff` from someone can take trials from them,** since they go back to what their slot or
their protection gives. No report shows that as a change. Making a protected tester staff ends their
protection, so they lose any trial that's at 0%. `changes` lists that under the stage at which the
trial went to 0%, which may be past.

### Editing a plan that's in use
**An edit is only [checked](#checking-an-edit) if you give `--in-use` and `--at`.** An unchecked one can
take a trial from its testers even as it's raised. Editing a stage's percentages reshuffles nobody. But
renaming a trial or a set, putting a trial in a set, changing a set's order or weights, or changing a
carry or the `old_percent` of a trial that has one can move testers, and no report shows such a move.
If a set has slots to spare, a new trial without a carry can be added at its end without moving anyone.

The check has these limits, and warns of none:
- **The stage in `--at` is taken on trust.** Changing both of the example's weights to 50 passes with
  `--at final`. If testers are really at the pilot, it takes sidebar from them.
- **A separate file with the same text passes,** so make the copy before the edit.
- **The edited plan alone says what's exclusive.** So a checked edit can drop a set whose trials
  haven't started, and testers can then have them together at a later stage.
- **Once the first stage is deleted, `changes` compares the next with the old module,** and not with
  the stage that was deleted. So it can list moves that won't happen, and `compare` counts them.

### Listing staff
**Even staff can't have two exclusive trials.** So if anyone is staff, a plan is refused if any
stage, even one that's past, has two trials of one set above 0%, as the example's plan does:

    betagroups: dev is staff, and would have both tabs and sidebar at the stage pilot, which the plan makes exclusive
    betagroups: the plan is refused

Run such trials at different stages, or list nobody as staff while they run together.

**A new colleague who's listed as staff gets an old group,** since nobody can be both `new` and `staff`.
So `changes` can show them leaving a trial that they never had.

### Using carries
A [carry](#carries) keeps some of a trial's slots for those who have it today. `compare` shows the share
of existing testers who sit in those slots as its `seated`.

**Settle carries before the first stage.** Adding, changing or removing one later reshuffles every
trial on its ring that's at 1% to 99%, and a checked edit is refused for it.

**A carry that's below its `seated` can starve the other trials in its set.** It seats testers for them
too, even while its own trial is at 0%. So it leaves fewer testers for them, and their groups come out
smaller than planned.

**A carry that's above its `seated` can flood the other trials in its set,** since every existing
tester who has no carried trial today is squeezed into the slots that are left. In a set named layout,
give tabs a weight and a carry of 90, an old 10% and a pilot of 0%. Follow it with a new sidebar, with a
weight of 10. Sidebar's 10% pilot then reaches 2,248 of the 5,000 existing testers from tester-0 on.

To spot either, run `compare` before the first stage. Look for a `carry` that's far from its `seated`,
and check each `actual` against `planned` for every trial in that set, even those with no carry:

    trial    stage  planned  actual  members  joined  left  exceptions
    sidebar  pilot      10%   45.0%     2248    2248     0        2279

    trial  carry  seated
    tabs     90%   55.0%

Then move the carry toward its `seated`. With a carry of 55, this pilot reaches 10.0%.

### Large inputs
**The time that a run takes goes by testers × trials × stages.** With the example's plan, `compare`
took about 1.5 seconds for a million testers, and 16 seconds for 10 million. For a million testers, 99
carried trials in one set and 10 stages, it took 92 seconds and 1 GB. A list of long IDs needs about
four times its size in memory.

## The rules in detail
### Commands and exit codes
| Command | Reports |
|-|-|
| `compare` | A table of each trial's size under the old module and at each stage, how many testers change groups, and the share that's `seated` in each carry |
| `changes` | CSV of who `joins` or `leaves` each trial at each stage. The first stage is compared with the old module |
| `members` | CSV of who is in each trial at each stage, with the exceptions applied |
| `exceptions` | CSV of whom to `include` or `exclude`, against their usual slots, which are all that the tool that serves trials knows. It lists protected testers, staff, and existing testers whom a carry seats elsewhere |

`--out FILE` saves any of these reports, all or nothing. It can't name one of the inputs. Giving
`--at`, `--in-use` or `--out` twice is a mistake, in any spelling and even with the same value.

The exit code is 1 if the plan is refused, 2 for a mistake in an input or an option, and 3 if the
output can't be written. It's also 2 if the Go side, in main.foreign, is missing, and it's 101 if that
is killed during a call.

### The list of testers
Each line after the header is one tester, unless it's empty. So a line break (LF or CR) inside any
cell is a mistake, even in the header or a column that's ignored. That catches ditto marks in a column
of notes, which CSV reads as quotes around the lines between them. The first faulty row is the one
that's named, by the line where it starts, for any one of its faults.

    betagroups: testers.csv: line 2: a cell has a line break

An ID isn't trimmed, and one that starts or ends with white space is a mistake. That's any character
that makes an ID blank, such as a tab, a no-break space or a zero-width space. Spaces inside an ID are
fine.

    betagroups: testers.csv: line 2: the ID starts or ends with white space

### Slots and exclusive sets
Each trial has a ring of 100 slots, and the trials in an exclusive set share one. A tester's
*usual slot* comes from their checksum and the ring's name, by `slot_of` in src/slots.stet, and they
sit there unless the ring has a carry. A trial at N% fills N slots, going up from its first one.

A set's weights, which add up to at most 100, say how many slots are set aside for each trial. In the
example, tabs starts at slot 0 and sidebar at slot 60. A trial can outgrow its weight only into
unclaimed slots, or those of trials that are at 0%, as tabs does at the last stage. A plan in which
two would share a slot is refused.

### Carries
Usual slots ignore who has a trial today, so even a trial that keeps its size swaps many of its
testers. To prevent that, give it a carry:

    {"name": "dark-mode", "old_percent": 20, "percents": [20, 60, 80], "carry": 60}

Its first 60 slots are then *carried*. Up to 60%, it goes to no existing tester who lacks it today.
From 60% on, all who have it today keep it, unless they also have another carried trial of its set.

An `existing` tester's open slots on a ring are those carried by the trials that they have today, or
if that makes none, those that no trial carries. With N of them in rising order, counted from 0, and
usual slot S, their *seat* is the one at S × N / 100, rounded down. They have whichever trial fills
it. So here usual slot 75 becomes 45 for someone who has dark-mode today, and 90 for someone who
doesn't. Carries don't affect `new`, `protected` or `staff` testers.

A carry is a whole number from 1 to 99, and needs an `old_percent` above 0. In a set it's at most the
trial's weight, and the set's carries add up to at most 99. Anything else is a mistake.

**To choose a carry,** start from the trial's `actual` share in the `(old)` row of `compare`. Then run
`compare` again, which now ends with the share of `existing` testers who sit in the carried slots:

    trial      carry  seated
    dark-mode    60%   59.4%

Groups come out near their planned sizes when `carry` and `seated` agree. A smaller carry keeps
today's testers at the cost of a larger group. For the 5,000 testers from tester-0 on, of whom 2,968
have dark-mode today:

| `carry` | `seated` | Size at 20% | Size at 60% | Size at 80% | Lose it at 20% |
|-|-|-|-|-|-|
| 20 | 59.4% | 59.4% | 80.2% | 89.9% | 0 |
| 60 | 59.4% | 19.7% | 59.4% | 80.2% | 1,984 |
| 80 | 59.4% | 14.2% | 44.6% | 59.4% | 2,257 |

In a set, a carry also changes the size of the other trials, so see the warnings under
[Using carries](#using-carries).

### Staff
At each stage, a `staff` tester has every trial that's above 0%, whatever their slot, and none that's
at 0%. They have an old group, as `existing` testers do, and count like any other member. They don't
use up a trial's percentage, so a group can be above its plan. `exceptions` includes them wherever
their usual slot misses a trial, and `seated` leaves them out. If anyone is staff, the first line of
`compare` ends with their count. Staff [can't be listed](#listing-staff) while two exclusive trials run
together.

### Checking an edit
Once testers are on a plan, edit a copy. Give any command the copy as its plan, with the plan that
they're on as `--in-use`, and the stage that they've reached as `--at`.

```console
$ sed -E 's/"weight": [0-9]+/"weight": 50/g' example/plan.json > tmp/edited.json
$ tmp/main compare tmp/edited.json example/testers.csv --in-use example/plan.json --at pilot
betagroups: at the stage pilot, the edit reshuffles sidebar
betagroups: the plan is refused
```

The edited plan takes over at its stage of that name, and only that stage is compared. Each trial of
the plan in use gets a line for the first of these that the edit does to it, and any line refuses the
plan.

1. It drops or renames the trial, whose `old_percent` or percentage at that stage is above 0. To
   retire a trial, list it at 0%.
2. It changes the trial's `old_percent`.
3. It reshuffles the trial: that's at 1% to 99% in both plans, and its ring has another name, or
   each plan fills a slot for it that the other doesn't, or some trial on its ring, itself included,
   carries other slots there than it did. Gaining or losing a carry counts, and so does joining or
   leaving the ring with one.

So the first slot of a trial without a carry may move, if the larger group keeps all the slots of the
smaller. Say tabs and sidebar have weights of 30 and are at 30%. To raise them to 50% and 40%, add a
trial named spare at 0%, and list spare, sidebar and tabs with weights of 30, 50 and 20. Sidebar still
starts at slot 30, and tabs runs from slot 80 round to 29.

An accepted edit gives the same report as it does without the options, so `changes` doesn't compare
the two plans. A plan with an overlap, or a protected or staff tester's conflict, is refused for that
alone. The exit code is 2 for one option without the other, a stage that either plan lacks, a plan in
use that can't be read or has a mistake or an overlap, and `--out` naming the plan in use.

It's also 2 if `--in-use` names the same file as the plan, by any path or link, since an edit that's
made in place leaves nothing to compare it with.

    betagroups: --in-use names the plan itself: edit a copy

## What's proved
`stet prove` shows that the rules in this section hold for every input. They all have the same limits:
- They're about the plan and the testers once they've been read, and stop short of the text of a
  report or a message.
- A tester's old group, or what they have "today", is what the Go module answers for their ID and each
  listed trial's name and `old_percent`. A new tester has none. It's proved that Go's answers and
  checksums are the ones used, but not that the plan describes the old module truly.
- A rule that compares two runs is about a tester whose status is the same in both. It assumes that Go
  gives the same answer to the same question.

**Who is in a trial, in an accepted plan**
- A trial at N% fills just N of the 100 slots. By itself it has the first N on its own ring, and in a
  set it starts after the weights that are listed before it.
- A protected tester has just their old group, at every stage.
- Staff have every trial that's above 0%, and none that's at 0%.
- Everyone else has the trials that fill their seats. An existing tester's seat on a ring with a carry
  is the one that's described under "Carries". Any other seat is the tester's usual slot.
- Making one tester staff changes no other tester's groups, though it can get the plan refused.
- At or below its carry, a trial goes to no existing or protected tester who lacks it today. At or
  above, each who has it today keeps it, unless they also have another carried trial of its set today.
- At no stage is anyone in two trials of one exclusive set, and no ID belongs to two testers.
- No ID in an accepted list is blank, or starts or ends with white space.
- From one stage to another, raising a trial's percentage takes it from nobody, and keeping it the
  same moves nobody. This doesn't cover the move from the old module to the first stage.
- Raising or keeping a percentage is just as safe in an edit, even an unchecked one, that leaves alone
  the trial's ring, its first slot, the carries on that ring and every `old_percent`.
- A trial keeps its ring and its first slot when an edit changes the stages' percentages, adds or
  edits other sets, adds trials at the end of its set, or takes it from no set to the first place in a
  new set of its own name. But a trial that joins its ring with a carry can still move its testers.

**Which plans are accepted**
- A plan that has been read is accepted just when it has none of these:
  - A *mistake*: a repeated name, a wrong number of percentages, a trial that's unknown or listed
    twice under `exclusive`, a set named after a trial that isn't in it, a carry with an `old_percent`
    of 0 or above its trial's weight, or carries in one set that add up to more than 99.
  - An *overlap*: two exclusive trials would share a slot.
  - A *conflict*: a protected tester has two exclusive trials today, or someone is staff and two
    exclusive trials are above 0% at one stage.
  - A failed check, if it's checked as an edit.
- A plan in which no trial goes above its weight has no overlap.
- The mistake or the overlap that's named is one that the plan really has.
- A refusal over conflicts lists every protected or staff tester's, and only real ones. A staff
  tester's has the first stage at which both trials are above 0%.
- No report is printed or saved until the plan has been accepted. The exit code is 1 just when it's
  refused for an overlap, a conflict or a failed check.

**Checked edits**
- If an edit is accepted, then at that stage nobody loses a trial whose percentage didn't fall, and
  nobody gains one that both plans list unless its percentage rose. A protected tester loses none.
  This assumes that Go gives nobody a trial at 0%.
- The check names each trial that breaks one of the three rules under "Checking an edit", and no
  other. It names each once, for the first rule that it breaks, in the order of the plan in use.
- The check never refuses an edit to the stages' percentages alone, though an overlap or a staff
  tester's conflict still can.
- With `--in-use`, no report is printed or saved until the check has accepted the edit at the stage
  that `--at` names. Once the edited plan has passed by itself, a fault in the plan in use, or a stage
  that either plan lacks, exits with 2.
- With `--in-use`, no report is printed or saved unless the library's `io.is_same_file` has said that
  it and the plan aren't one file.

**What the reports are made from**
- The usual slots, with the exceptions applied, give exactly the members, and no exception is
  needless. A new tester has none, and on a ring without a carry only protected testers and staff do.
  Staff only ever get an `include`.
- A tester is found to join or leave a trial just when their membership differs from the same plan's
  previous stage, or at the first stage from their old group. After the first stage, they only leave a
  trial whose percentage was lowered.
- The counts of old members, members, joins, leaves, exceptions, seated testers and testers who change
  groups are exact. Each stage's members are the last one's, plus those who joined, less those who
  left.

## What's only tested
Tests cover these, but nothing proves them.
- **The inputs.** The files are read rightly, and what's in them is handed to the proved code. Each
  line of a list is one tester, and its first faulty row is the one that's named. A repeated option is
  a mistake.
- **The Go side.** The Go module, and the Go code that calls it, give the right answers. They give the
  same answer to the same question, and give nobody a trial at 0%, as some of the proofs assume.
- **The usual slots.** A checksum and a ring's name become the right usual slot. Testers are spread
  evenly over those, and a group comes near its planned size.
- **Refusals and exit codes.** The overlap that's named is the first one. Conflicts come in order, and
  none is listed twice. A mistake in the plan or the testers exits with 2, and a failed write with 3.
- **The reports.** The results are turned into the right rows and messages, and the headcount and the
  percentages in `compare` are right.
- **The files.** `--out` is saved all or nothing, and never over an input. `io.is_same_file` sees
  through paths and links.

All four commands are compared with a separate model on 1,600 random plans. That covers every row and
its order, every figure, and every line of a refusal. The model also checks 2,600 random edits, and who
gains or loses a trial in each that's accepted. Of these, 400 plans and 600 edits are drawn with staff,
and about half of each with carries. Each command is run on a million testers, with and without the
check, with carries and with staff, and so is a refusal with a million conflicts.

## What's checked at run time
The program checks the size of each answer from Go. As it reads the plan, it checks that there's a
stage, that no name is blank, that percentages, weights and carries are in range, and that a set's
weights add up to at most 100.

## Working on the code
A change has to pass `stet prove --thorough`, and then `stet test --thorough --scripts`. NOTES.md has
the rules that must always hold, and the smaller ones that this page leaves out.

| Job | Modules in src/ |
|-|-|
| Reading the options and the files | main, testers |
| Checking a plan, and saying which slots a trial has | plans, which uses drafts, mistakes, overlaps and carries |
| The arithmetic of a ring | slots, places, seats |
| Asking the Go module | baselines, legacy |
| Saying who is in each trial | rollouts, which uses conflicts and seating |
| Stating what testers can rely on | promises, a part of rollouts |
| Checking an edit | edits, plan_pairs |
| Writing the reports | comparison, reports |

The lemmas behind the claims are mostly in src/proofs/. A module's tests are beside it, and build
their plans with src/sample_plans.tests. The tests of the whole command are in src/main.tests and
src/end_to_end/. The scripts in test/ run the built command, and test/model.py is the model that two of
them compare it with. test/readme.py runs each command that this page shows after a `$`.
