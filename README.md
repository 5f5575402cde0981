# betagroups

Moves beta testers off an old Go module's biased arithmetic, and shows who would change groups.

The old module, in legacy/, lets in every tester whose number has a negative remainder, so a 20%
trial reaches about 60% of them. It also reshuffles people whenever a percentage changes. This
command still calls that module for its checksum and for today's groups, and assigns trials by
weighted slots instead.

## Running it
Build it with `stet build`, which needs Go 1.23 or later and a C compiler. That writes tmp/main, and
the folder tmp/main.foreign, which has to stay beside it.

    tmp/main compare example/plan.json example/testers.csv
    tmp/main changes example/plan.json example/testers.csv
    tmp/main members example/plan.json example/testers.csv
    tmp/main exceptions example/plan.json example/testers.csv --out tmp/exceptions.csv

| Command | Reports |
|-|-|
| `compare` | A table of each trial's size under the old module and at each stage, and how many testers change groups |
| `changes` | CSV of who `joins` or `leaves` each trial at each stage. The first stage is compared with the old module |
| `members` | CSV of who is in each trial at each stage, with the exceptions applied |
| `exceptions` | CSV of whom to `include` or `exclude`, against their slots, so that protected testers keep their old groups |

`--out FILE` saves any of them, all or nothing. The exit code is 1 if the plan is refused, 2 for a
mistake in an input or an option, and 3 if the output can't be written. A refused plan writes no
report, and says why:

    betagroups: dev is protected, and has both tabs and sidebar today, which the plan makes exclusive
    betagroups: the plan is refused

## The inputs
**The testers** are a CSV file with the columns `id` and `status`. A status is `existing`,
`protected` (an existing tester who must keep just the trials that they have today) or `new`.

**The plan** is JSON. Each trial has the percentage that the old module gives it today, which is 0
for a new trial, and one for each stage. `exclusive` is optional.

```json
{
  "stages": ["pilot", "wide", "final"],
  "trials": [
    {"name": "dark-mode", "old_percent": 20, "percents": [20, 50, 100]},
    {"name": "tabs", "old_percent": 10, "percents": [10, 40, 100]},
    {"name": "sidebar", "old_percent": 10, "percents": [10, 30, 0]}
  ],
  "exclusive": [
    {"name": "layout", "trials": [{"name": "tabs", "weight": 60}, {"name": "sidebar", "weight": 40}]}
  ]
}
```

## How slots work
Each trial has a ring of 100 slots, and the trials in an exclusive set share one. A tester's slot
comes from their checksum and the ring's name, by `slot_of` in src/slots.stet. A trial at N% fills N
slots, going up from its first one.

A set's weights, which add up to at most 100, say how many slots are set aside for each trial. Above,
tabs starts at slot 0 and sidebar at slot 60. A trial can outgrow its weight only into unclaimed
slots, or those of trials that are at 0%, as tabs does at the last stage. A plan in which two would
share a slot is refused.

Editing a stage's percentages reshuffles nobody. But renaming a trial or a set, putting a trial in a
set, or changing a set's order or weights moves testers, so settle those before the first stage. If a
set has slots to spare, a new trial can be added at its end without moving anyone.

## What's proved
These hold for every accepted plan, whatever the Go module answers.
- Raising a trial's percentage takes it from nobody, whether at a later stage or in an edited plan
  with the same exclusive sets, given the same status, checksum and old group for the tester. This
  doesn't cover the move from the old module to the first stage.
- Nobody is in two trials of one exclusive set.
- A protected tester has just the trials that the old module gave them, at every stage. A valid plan
  is refused over protection only if such a tester has two exclusive trials.
- A tester has an exception just when they're protected and their slots disagree with the old module.
- A tester is found to join or leave a trial just when they do.

## What's only tested
Reading the two files, the Go module and what's passed to it, the even spread of testers over slots,
where the weights put each trial, which names a refusal gives, the counts in `compare`, and writing
the reports. The three CSV reports are compared with a separate model on 300 random plans, and each
command is run on a million testers, which takes about 1.5 seconds. The size of each answer from Go is
checked at run time.
