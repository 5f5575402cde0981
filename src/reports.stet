// What each command prints.
import csv
import io
import ./rollouts { Rollout }

fn write_row(cells: [Text], add: fn([u8]) fails io.Error) {
  var writer = csv.Writer.for_programs(',', line_ending: :lf)
  writer.write_row(cells)
  add(writer.take_text())
}

pub fn members(rollout: Rollout, add: fn([u8]) fails io.Error) {
  write_row(["stage", "trial", "tester"], add)
  for stage, stage_name in rollout.plan.stages {
    for trial, details in rollout.plan.trials {
      for tester, person in rollout.testers {
        if rollout.has(tester, trial, stage) {
          write_row([stage_name, details.name, person.id], add)
        }
      }
    }
  }
}
