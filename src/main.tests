// The end-to-end tests run the real main, and the real Go module, on a simulated machine. This file
// has the helpers that they share, and then the tests of options and of saving a report. The rest
// are in end_to_end/, by subject, where sample_testers.tests has a table that explains the answers.
import server/scenarios {
  CommandResult, check_all_or_nothing, read_file, run_command, start_command, write_file,
}
import ./drafts { Draft, Stages, Trial }
import ./end_to_end/sample_testers { eight_testers, five_testers }
import ./places { ExclusiveSet, Weight }
import ./sample_plans { set, trial }
import ./slots { Percent }

pub const plan_json = """
  \{
    "stages": ["pilot", "wide"],
    "trials": [
      \{"name": "dark-mode", "old_percent": 20, "percents": [20, 50]},
      \{"name": "tabs", "old_percent": 10, "percents": [10, 40]},
      \{"name": "sidebar", "old_percent": 10, "percents": [10, 30]}
    ],
    "exclusive": [
      \{"name": "layout", "trials": [\{"name": "tabs", "weight": 60}, \{"name": "sidebar", "weight": 40}]}
    ]
  }
  """

// Starts with plan_json in the file plan, and five_testers in the file testers.
pub fn with_tool(scene: fn()) {
  files: List<(Str, [u8])> = [("plan", plan_json.bytes), ("testers", five_testers.bytes)]
  scenarios.run(main, autostart: false, files: files, scene)
}

// Starts with eight_testers, and both rivals at 30% in the files live and plan.
pub fn with_plan_in_use(scene: fn()) {
  with_tool(() => {
    write_file("testers", eight_testers)
    write_rivals("live", ["pilot"], [30], [30], layout(30, 30))
    write_rivals("plan", ["pilot"], [30], [30], layout(30, 30))
    scene()
  })
}

pub fn write_plan(
  file: Str,
  stages: Stages,
  trials: List<Trial>,
  exclusive: List<ExclusiveSet> = [],
) {
  write_file(file, json.encode(Draft { stages, trials, exclusive }))
}

// The set that makes tabs and sidebar exclusive, with these weights.
pub fn layout(tabs: Weight, sidebar: Weight) -> ExclusiveSet {
  set("layout", [("tabs", tabs), ("sidebar", sidebar)])
}

// Writes a plan of two new trials, tabs and sidebar, at these percentages.
pub fn write_rivals(
  file: Str,
  stages: Stages,
  tabs: List<Percent>,
  sidebar: List<Percent>,
  their_set: ExclusiveSet,
) {
  write_plan(file, stages, [trial("tabs", 0, tabs), trial("sidebar", 0, sidebar)], [their_set])
}

// Runs the command on the file plan, as an edit of the file live.
pub fn run_checked(command: Str, stage: Str = "pilot") -> CommandResult {
  run_command("{command} plan testers --in-use live --at {stage}")
}

pub fn printed(lines: [Text]) -> CommandResult { CommandResult { stdout: lines.join("\n") + "\n" } }

pub fn failed(exit_code: u8, message: Str) -> CommandResult {
  CommandResult { exit_code, stderr: "betagroups: {message}\n" }
}

pub fn refused(reasons: [Text]) -> CommandResult {
  stderr = reasons.map(reason => "betagroups: {reason}\n").join("")
  CommandResult { exit_code: 1, stderr: stderr + "betagroups: the plan is refused\n" }
}

// The reasons for which a plan with tabs and sidebar in one set can be refused.
pub fn overlap_at(stage: Str) -> Text {
  "at the stage {stage}, tabs and sidebar are exclusive but would share slots: a trial can only "
    + "outgrow its weight into unclaimed slots, or those of trials that are at 0%"
}

pub fn protected_conflict(id: Str) -> Text {
  "{id} is protected, and has both tabs and sidebar today, which the plan makes exclusive"
}

pub fn staff_conflict(id: Str, stage: Str) -> Text {
  "{id} is staff, and would have both tabs and sidebar at the stage {stage}, which the plan makes "
    + "exclusive"
}

fn is_repeat_of(option: Str, outcome: CommandResult) -> Bool {
  outcome.exit_code == 2
    and outcome.stdout == ""
    and outcome.stderr.contains("{option} was given twice")
}

// Ann's slots never give her dark-mode or sidebar, and give her tabs at the second stage.
const exceptions_csv = """
  stage,trial,tester,exception
  pilot,dark-mode,ann,include
  pilot,sidebar,ann,include
  wide,dark-mode,ann,include
  wide,tabs,ann,exclude
  wide,sidebar,ann,include

  """

test "--in-use and --at need each other" with scenarios {
  with_plan_in_use(() => {
    outcome = run_command("members plan testers {each("--in-use live", "--at pilot")}")
    expect outcome.exit_code == 2 and outcome.stdout == ""
    expect outcome.stderr.contains("--in-use and --at have to be given together")
  })
}

test "a second --at or --in-use doesn't get a refused edit through" with scenarios {
  with_tool(() => {
    for (file, weight) in [("live", 60), ("plan", 50), ("copy", 50)] {
      write_rivals(file, ["pilot", "final"], [10, 100], [10, 0], layout(weight, 100 - weight))
    }

    command = "members plan testers --in-use live --at pilot"
    expect run_command(command) == refused(["at the stage pilot, the edit reshuffles sidebar"])
    expect is_repeat_of("--at", run_command("{command} --at final"))
    expect is_repeat_of("--in-use", run_command("{command} --in-use copy"))
  })
}

test "an option can't be given twice, in any spelling, even with one value" with scenarios {
  command = each("compare", "changes", "members", "exceptions")
  (option, value, others) = each(
    ("--at", "pilot", "--in-use live --out saved"),
    ("--in-use", "live", "--at pilot --out saved"),
    ("--out", "saved", "--in-use live --at pilot"),
  )
  var spellings: List<Text> = ["{option} {value}", "{option}={value}"]
  if option == "--out" { spellings += ["-o {value}", "-o{value}"] }
  with_plan_in_use(() => {
    for first in spellings {
      for second in spellings {
        expect is_repeat_of(option, run_command("{command} {first} plan testers {others} {second}"))
      }
    }

    expect read_file("saved") is none
  })
}

test "exceptions are printed or saved" with scenarios {
  with_tool(() => {
    expect run_command("exceptions plan testers") == CommandResult { stdout: exceptions_csv }
    expect run_command("exceptions plan testers --out saved") == CommandResult {}
    expect read_file("saved") == exceptions_csv
  })
}

test "whatever fails, the saved exceptions are the old ones or the new ones" with scenarios {
  with_tool(() => {
    write_file("saved", "the last plan's")
    check_all_or_nothing("exceptions plan testers --out saved")
  })
}

test "a refused plan leaves the saved exceptions alone" with scenarios {
  with_tool(() => {
    write_file("saved", "the last plan's")
    write_file("testers", "id,status\ndev,protected\n")
    expect run_command("exceptions plan testers --out saved").exit_code == 1
    expect read_file("saved") == "the last plan's"
  })
}

test "an input isn't overwritten, and output that can't be saved is reported" with scenarios {
  with_tool(() => {
    for input in ["plan", "./testers"] {
      expect run_command("exceptions plan testers --out {input}")
        == failed(2, "--out names one of the inputs")
    }

    expect read_file("plan") == plan_json and read_file("testers") == five_testers
    expect run_command("exceptions plan testers --out nowhere/saved")
      == failed(3, "couldn't write the output: nowhere/saved: no such file or folder")
  })
}

test "a protected tester's exceptions aren't saved over the list" with scenarios {
  with_tool(() => {
    write_plan("plan", ["pilot"], [trial("dark-mode", 20, [20])])
    write_file("testers", "id,status\nann,protected\n")
    expect run_command("exceptions plan testers --out ./testers")
      == failed(2, "--out names one of the inputs")
    expect read_file("testers") == "id,status\nann,protected\n"
  })
}

test "the plan in use isn't overwritten" with scenarios {
  with_plan_in_use(() => {
    live = read_file("live")
    expect run_checked("members --out ./live") == failed(2, "--out names one of the inputs")
    expect read_file("live") == live
  })
}

test "a reader that goes away ends the tool with 141" with scenarios {
  with_tool(() => {
    process = start_command("members plan testers")
    process.close_output()
    expect process.wait_for_exit(1m) == 141
  })
}
