// betagroups COMMAND PLAN TESTERS [--in-use FILE --at STAGE] [--out FILE]
//
// Checks a rollout plan against a list of testers, and writes one report about it.
import cli
import csv
import io
import json
import system
import ./edits
import ./mistakes
import ./overlaps
import ./plans { Plan }
import ./reports
import ./rollouts { Rollout }
import ./testers { Tester }

// **No report is printed or saved until the whole plan has been accepted.**
claim before io.save_or_print(_, _) { rollouts.apply returned _ and check_edit returned _ }
claim never uses files except [files.read, io.save_or_print]
claim never uses Stdout except [io.save_or_print, cli.read, cli.report]

// Assigns testers to trials, and shows what a rollout plan would change.
data Options { command: Command }

type Command =
  | compare(Files)     // show each group's size, from the old module to the last stage
  | changes(Files)     // list who joins or leaves each trial at each stage
  | members(Files)     // list who is in each trial at each stage
  | exceptions(Files)  // list whose groups differ from what their usual slots give

data Files {
  plan: cli.File,     // the rollout plan, in JSON
  testers: cli.File,  // a CSV file with the columns id and status
  out: cli.File?,     // save the report here instead of printing it
  in_use: cli.File?,  // check PLAN as an edit of this plan, which testers are on today
  stage: Text?,       // the stage that they've reached, where PLAN takes over
} where (in_use is none) == (stage is none), "--in-use and --at have to be given together"

Options is cli.Cli { command as "COMMAND" }

Files is cli.Cli {
  plan as "PLAN",
  testers as "TESTERS",
  out as "-o --out FILE",
  in_use as "--in-use FILE",
  stage as "--at STAGE"
}

// The ways that a run can fail. Each one holds what to tell the user.
type Failure = refused(reasons: List<Text>) | bad_input(Text) | write_failed(Text)

fn read_plan(file: cli.File) -> Plan {
  plans.parse(io.read(file.path())) catch e {
    fail match e {
      io.Error(error) => Failure.bad_input("{error.unquoted()}")
      json.Error(error) => Failure.bad_input("{file}: {error}")
      mistakes.Mistake(mistake) => Failure.bad_input("{file}: {mistake.message()}")
      overlaps.Overlap(overlap) => Failure.refused([overlap.message()])
    }
  }
}

fn read_testers(file: cli.File) -> List<Tester> {
  testers.parse(io.read_text(file.path())) catch e {
    fail Failure.bad_input(match e {
      io.Error(error) => "{error.unquoted()}"
      csv.ParseError(error) => "{file}: {error}"
      csv.RecordError(error) => "{file}: {error}"
      testers.Mistake(mistake) => "{file}: {mistake.message()}"
    })
  }
}

fn read_rollout(files: Files) -> Rollout {
  plan = read_plan(files.plan)
  people = read_testers(files.testers)
  rollouts.apply(plan, people) catch conflicts {
    fail Failure.refused(conflicts.all.map(conflict => conflict.message()))
  }
}

fn read_plan_in_use(file: cli.File, edited: cli.File) -> Plan {
  is_itself = io.is_same_file(file.path(), edited.path()) catch error {
    fail Failure.bad_input("{error.unquoted()}")
  }

  if is_itself {
    fail Failure.bad_input("--in-use names the plan itself: edit a copy")
  }

  // The plan in use isn't up for approval, so an overlap in it is a mistake and not a refusal.
  read_plan(file) catch :refused(reasons) { fail Failure.bad_input("{file}: {reasons.join("; ")}") }
}

fn check_edit(files: Files, edited: Plan) {
  file = files.in_use else return
  stage = files.stage else panic("--in-use comes with --at")
  in_use = read_plan_in_use(file, files.plan)
  edits.check(in_use, edited, stage) catch e {
    fail match e {
      edits.MissingStage(:in_use) => Failure.bad_input("{file}: no stage is named {stage}")
      edits.MissingStage(:edited) => Failure.bad_input("{files.plan}: no stage is named {stage}")
      edits.Breaches(breaches) => Failure.refused(breaches.all.map(breach => breach.message()))
    }
  }
}

fn write_report(files: Files, report: fn(Rollout, fn([u8]) fails io.Error) fails io.Error) {
  // **With --in-use, there's no report until the edit has been accepted,** from that file's plan to
  // the one that's reported on, at the stage that was given.
  claim before io.save_or_print(_, _) {
    if files.in_use is some(file) {
      any edits.check(in_use, edited, stage) returned _ {
        files.stage == stage
          and (any read_plan_in_use(source, _) returned plan { source == file and plan == in_use })
          and any rollouts.apply returned applied { applied.plan() == edited }
      }
    }
  }

  // **No edit passes by being checked against its own file.**
  claim before io.save_or_print(_, _) {
    if files.in_use is some(file) {
      any io.is_same_file(first, second) returned false {
        identical(first, file.path()) and identical(second, files.plan.path())
      }
    }
  }

  rollout = read_rollout(files)
  check_edit(files, rollout.plan())
  {
    if overwrites_an_input(files) { fail Failure.bad_input("--out names one of the inputs") }
    io.save_or_print(files.out?.path(), add => report(rollout, add))
  } catch io.Error(error) {
    fail Failure.write_failed("couldn't write the output: {error.unquoted()}")
  }
}

fn overwrites_an_input(files: Files) -> Bool {
  out = files.out else return false
  io.is_same_file(out.path(), files.plan.path())
    or io.is_same_file(out.path(), files.testers.path())
    or (files.in_use is some(in_use) and io.is_same_file(out.path(), in_use.path()))
}

fn run(options: Options) {
  match options.command {
    :compare(files) => write_report(files, reports.compare)
    :changes(files) => write_report(files, reports.changes)
    :members(files) => write_report(files, reports.members)
    :exceptions(files) => write_report(files, reports.exceptions)
  }
}

// Prints the message on standard error, with any control characters escaped, and returns the code.
fn report_error(exit_code: u8, message: Str) -> u8 {
  io.report(exit_code, "betagroups: {system.unquoted_line(message)}")
}

fn report_refusal(reasons: [Text]) -> u8 {
  for reason in reasons { _ = report_error(1, reason) }
  report_error(1, "the plan is refused")
}

fn main() -> u8 {
  // **A refusal never passes for success,** or for any other failure. An overlap is a refusal
  // unless it's in the plan in use.
  claim (result == 1)
    == (rollouts.apply failed _
      or edits.check failed edits.Breaches(_)
      or (Plan.new failed overlaps.Overlap(_) and read_plan_in_use never failed))
  claim if read_plan_in_use failed _ or edits.check failed edits.MissingStage(_) { result == 2 }

  options = cli.read<Options>("betagroups", reject_repeats: true) catch e { return cli.report(e) }
  run(options) catch failure {
    return match failure {
      :refused(reasons) => report_refusal(reasons)
      :bad_input(message) => report_error(2, message)
      :write_failed(message) => report_error(3, message)
    }
  }

  0
}
