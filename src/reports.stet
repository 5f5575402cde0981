// What each command prints.
import csv
import io
import ./comparison
import ./rollouts { Rollout }

pub fn members(rollout: Rollout, add: fn([u8]) fails io.Error) {
  write_csv(rollout, [], add, (tester, trial, stage) => {
    if rollout.has(tester, trial, stage) { [] } else { none }
  })
}

pub fn changes(rollout: Rollout, add: fn([u8]) fails io.Error) {
  write_csv(rollout, ["change"], add, (tester, trial, stage) => {
    [(try comparison.change(rollout, tester, trial, stage)).name]
  })
}

pub fn exceptions(rollout: Rollout, add: fn([u8]) fails io.Error) {
  write_csv(rollout, ["exception"], add, (tester, trial, stage) => {
    [(try rollout.exception(tester, trial, stage)).name]
  })
}

// Goes through every stage, trial and tester, and writes a row for each that `extra_cells` answers.
fn write_csv(
  rollout: Rollout,
  extra_columns: [Text],
  add: fn([u8]) fails io.Error,
  extra_cells: fn(Size, Size, Size) -> List<Text>?,
) {
  var writer = csv.Writer.for_programs(',', line_ending: :lf)
  writer.write_row(["stage", "trial", "tester"] + extra_columns)
  add(writer.take_text())
  for stage, stage_name in rollout.plan.stages {
    for trial, details in rollout.plan.trials {
      for tester, person in rollout.testers {
        cells = extra_cells(tester, trial, stage) else continue
        writer.write_row([stage_name, details.name, person.id] + cells)
        add(writer.take_text())
      }
    }
  }
}
