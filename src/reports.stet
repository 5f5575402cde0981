// What each command prints.
import csv
import io
import unicode
import ./comparison
import ./rollouts { Rollout }
import ./testers { Status }

pub fn compare(rollout: Rollout, add: fn([u8]) fails io.Error) {
  add("{headcount(rollout)}\n\n{size_table(rollout)}\n{stage_table(rollout)}")
  if rollout.plan().trials.any(trial => trial.carry is not none) { add("\n{carry_table(rollout)}") }
}

fn headcount(rollout: Rollout) -> Text {
  counts = Status.all.filter_map(status => {
    count = rollout.testers().count(tester => tester.status == status)
    if status == :staff and count == 0 { none } else { "{count} {status.name}" }
  })

  "testers: {counts.join(", ")}"
}

fn size_table(rollout: Rollout) -> Text {
  // The old module never saw the new testers, so its shares leave them out.
  old_total = rollout.testers().count(tester => tester.status != :new)
  var rows: List<List<Text>> = [
    ["trial", "stage", "planned", "actual", "members", "joined", "left", "exceptions"],
  ]
  for trial, details in rollout.plan().trials {
    old_size = comparison.old_size(rollout, trial)
    rows.push([
      details.name,
      "(old)",
      "{details.old_percent}%",
      share(old_size, old_total),
      "{old_size}",
    ])
    for stage, stage_name in rollout.plan().stages {
      tally = comparison.tally(rollout, trial, stage)
      rows.push([
        details.name,
        stage_name,
        "{details.percents[stage]}%",
        share(tally.members, rollout.testers().size),
        "{tally.members}",
        "{tally.joined}",
        "{tally.left}",
        "{tally.exceptions}",
      ])
    }
  }

  unicode.format_table(rows, [:left, :left, :right, :right, :right, :right, :right, :right])
}

fn stage_table(rollout: Rollout) -> Text {
  var rows: List<List<Text>> = [["stage", "testers who change groups"]]
  for stage, name in rollout.plan().stages {
    rows.push([name, "{comparison.count_changed(rollout, stage)}"])
  }

  unicode.format_table(rows, [:left, :right])
}

fn carry_table(rollout: Rollout) -> Text {
  existing = rollout.testers().count(tester => tester.status == :existing)
  var rows: List<List<Text>> = [["trial", "carry", "seated"]]
  for trial, details in rollout.plan().trials {
    carry = details.carry else continue
    rows.push([details.name, "{carry}%", share(comparison.count_seated(rollout, trial), existing)])
  }

  unicode.format_table(rows, [:left, :right, :right])
}

type Percentage = Decimal(1)

fn share(part: Int, whole: Int) -> Text {
  if whole == 0 { return "-" }
  percentage =
    Percentage.from_ratio(100 * part, whole, :half_up) else panic("a share is at most 100%")
  "{percentage}%"
}

pub fn members(rollout: Rollout, add: fn([u8]) fails io.Error) {
  write_csv(rollout, [], add, (tester, trial, stage) => {
    if rollout.has(tester, trial, stage) { [] } else { none }
  })
}

pub fn changes(rollout: Rollout, add: fn([u8]) fails io.Error) {
  write_csv(rollout, ["change"], add, (tester, trial, stage) => {
    [(try comparison.change(rollout, tester, trial, stage)).name]
  })
}

pub fn exceptions(rollout: Rollout, add: fn([u8]) fails io.Error) {
  write_csv(rollout, ["exception"], add, (tester, trial, stage) => {
    [(try rollout.exception(tester, trial, stage)).name]
  })
}

// Goes through every stage, trial and tester, and writes a row for each that `extra_cells` answers.
fn write_csv(
  rollout: Rollout,
  extra_columns: [Text],
  add: fn([u8]) fails io.Error,
  extra_cells: fn(Size, Size, Size) -> List<Text>?,
) {
  var writer = csv.Writer.for_programs(',', line_ending: :lf)
  writer.write_row(["stage", "trial", "tester"] + extra_columns)
  add(writer.take_text())
  for stage, stage_name in rollout.plan().stages {
    for trial, details in rollout.plan().trials {
      for tester, person in rollout.testers() {
        cells = extra_cells(tester, trial, stage) else continue
        writer.write_row([stage_name, details.name, person.id] + cells)
        add(writer.take_text())
      }
    }
  }
}
