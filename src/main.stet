// betagroups COMMAND PLAN TESTERS
//
// Checks a rollout plan against a list of testers, and writes one report about it.
import cli
import csv
import io
import json
import system
import ./plans { Plan }
import ./reports
import ./rollouts
import ./testers { Tester }

// Assigns testers to trials, and shows what a rollout plan would change.
data Options { command: Command }

type Command =
  | members(Inputs)  // list who is in each trial at each stage

data Inputs {
  plan: cli.File,     // the rollout plan, in JSON
  testers: cli.File,  // a CSV file with the columns id and status
}

Options is cli.Cli { command as "COMMAND" }
Inputs is cli.Cli { plan as "PLAN", testers as "TESTERS" }

// The ways that a run can fail. Each one holds what to tell the user.
type Failure = refused(reasons: List<Text>) | bad_input(Text) | write_failed(Text)

fn read_plan(file: cli.File) -> Plan {
  plans.parse(io.read(file.path())) catch e {
    fail match e {
      io.Error(error) => Failure.bad_input("{error.unquoted()}")
      json.Error(error) => Failure.bad_input("{file}: {error}")
      plans.Mistake(mistake) => Failure.bad_input("{file}: {mistake.message()}")
      plans.Overlap(overlap) => Failure.refused([overlap.message()])
    }
  }
}

fn read_testers(file: cli.File) -> List<Tester> {
  testers.parse(io.read_text(file.path())) catch e {
    fail Failure.bad_input(match e {
      io.Error(error) => "{error.unquoted()}"
      csv.ParseError(error) => "{file}: {error}"
      csv.RecordError(error) => "{file}: {error}"
      testers.Mistake(mistake) => "{file}: {mistake.message()}"
    })
  }
}

fn run(options: Options) {
  :members(inputs) = options.command
  plan = read_plan(inputs.plan)
  people = read_testers(inputs.testers)
  rollout = rollouts.apply(plan, people) catch conflicts {
    fail Failure.refused(conflicts.all.map(conflict => conflict.message()))
  }

  io.with_stdout(add => reports.members(rollout, add)) catch e {
    fail Failure.write_failed("the output is incomplete: {e.unquoted()}")
  }
}

// Prints the message on standard error, with any control characters escaped, and returns the code.
fn report_error(exit_code: u8, message: Str) -> u8 {
  io.report(exit_code, "betagroups: {system.unquoted_line(message)}")
}

fn report_refusal(reasons: [Text]) -> u8 {
  for reason in reasons { _ = report_error(1, reason) }
  report_error(1, "the plan is refused")
}

fn main() -> u8 {
  options = cli.read<Options>("betagroups") catch e { return cli.report(e) }
  run(options) catch failure {
    return match failure {
      :refused(reasons) => report_refusal(reasons)
      :bad_input(message) => report_error(2, message)
      :write_failed(message) => report_error(3, message)
    }
  }

  0
}
