// These tests run the real main, and the real Go module, on a simulated machine.
import tasks
import server/scenarios {
  CommandResult, check_all_or_nothing, read_file, run_command, start_command, write_file,
}
import ./end_to_end/sample_testers {
  eight_testers, five_testers, ten_testers, ten_testers_with_staff,
}
import ./places { ExclusiveSet, Weight }
import ./plans { Draft, Stages, Trial }
import ./sample_plans { set, trial }
import ./slots { Percent }

pub const plan_json = """
  \{
    "stages": ["pilot", "wide"],
    "trials": [
      \{"name": "dark-mode", "old_percent": 20, "percents": [20, 50]},
      \{"name": "tabs", "old_percent": 10, "percents": [10, 40]},
      \{"name": "sidebar", "old_percent": 10, "percents": [10, 30]}
    ],
    "exclusive": [
      \{"name": "layout", "trials": [\{"name": "tabs", "weight": 60}, \{"name": "sidebar", "weight": 40}]}
    ]
  }
  """

// Starts with plan_json in the file plan, and five_testers in the file testers.
pub fn with_tool(scene: fn()) {
  files: List<(Str, [u8])> = [("plan", plan_json.bytes), ("testers", five_testers.bytes)]
  scenarios.run(main, autostart: false, files: files, scene)
}

// Starts with eight_testers, and both rivals at 30% in the files live and plan.
pub fn with_plan_in_use(scene: fn()) {
  with_tool(() => {
    write_file("testers", eight_testers)
    write_rivals("live", ["pilot"], [30], [30], layout(30, 30))
    write_rivals("plan", ["pilot"], [30], [30], layout(30, 30))
    scene()
  })
}

pub fn write_plan(
  file: Str,
  stages: Stages,
  trials: List<Trial>,
  exclusive: List<ExclusiveSet> = [],
) {
  write_file(file, json.encode(Draft { stages, trials, exclusive }))
}

// The set that makes tabs and sidebar exclusive, with these weights.
pub fn layout(tabs: Weight, sidebar: Weight) -> ExclusiveSet {
  set("layout", [("tabs", tabs), ("sidebar", sidebar)])
}

// Writes a plan of two new trials, tabs and sidebar, at these percentages.
pub fn write_rivals(
  file: Str,
  stages: Stages,
  tabs: List<Percent>,
  sidebar: List<Percent>,
  their_set: ExclusiveSet,
) {
  write_plan(file, stages, [trial("tabs", 0, tabs), trial("sidebar", 0, sidebar)], [their_set])
}

// Runs the command on the file plan, as an edit of the file live.
pub fn run_checked(command: Str, stage: Str = "pilot") -> CommandResult {
  run_command("{command} plan testers --in-use live --at {stage}")
}

pub fn printed(lines: [Text]) -> CommandResult { CommandResult { stdout: lines.join("\n") + "\n" } }

pub fn failed(exit_code: u8, message: Str) -> CommandResult {
  CommandResult { exit_code, stderr: "betagroups: {message}\n" }
}

pub fn refused(reasons: [Text]) -> CommandResult {
  stderr = reasons.map(reason => "betagroups: {reason}\n").join("")
  CommandResult { exit_code: 1, stderr: stderr + "betagroups: the plan is refused\n" }
}

// The reasons for which a plan with tabs and sidebar in one set can be refused.
pub fn overlap_at(stage: Str) -> Text {
  "at the stage {stage}, tabs and sidebar are exclusive but would share slots: a trial can only "
    + "outgrow its weight into unclaimed slots, or those of trials that are at 0%"
}

pub fn protected_conflict(id: Str) -> Text {
  "{id} is protected, and has both tabs and sidebar today, which the plan makes exclusive"
}

pub fn staff_conflict(id: Str, stage: Str) -> Text {
  "{id} is staff, and would have both tabs and sidebar at the stage {stage}, which the plan makes "
    + "exclusive"
}

// Ann's slots never give her dark-mode or sidebar, and give her tabs at the second stage.
const exceptions_csv = """
  stage,trial,tester,exception
  pilot,dark-mode,ann,include
  pilot,sidebar,ann,include
  wide,dark-mode,ann,include
  wide,tabs,ann,exclude
  wide,sidebar,ann,include

  """

test "exceptions are printed or saved" with scenarios {
  with_tool(() => {
    expect run_command("exceptions plan testers") == CommandResult { stdout: exceptions_csv }
    expect run_command("exceptions plan testers --out saved") == CommandResult {}
    expect read_file("saved") == exceptions_csv
  })
}

test "whatever fails, the saved exceptions are the old ones or the new ones" with scenarios {
  with_tool(() => {
    write_file("saved", "the last plan's")
    check_all_or_nothing("exceptions plan testers --out saved")
  })
}

test "a refused plan leaves the saved exceptions alone" with scenarios {
  with_tool(() => {
    write_file("saved", "the last plan's")
    write_file("testers", "id,status\ndev,protected\n")
    expect run_command("exceptions plan testers --out saved").exit_code == 1
    expect read_file("saved") == "the last plan's"
  })
}

test "an input isn't overwritten, and output that can't be saved is reported" with scenarios {
  with_tool(() => {
    for input in ["plan", "./testers"] {
      expect run_command("exceptions plan testers --out {input}")
        == failed(2, "--out names one of the inputs")
    }

    expect read_file("plan") == plan_json and read_file("testers") == five_testers
    expect run_command("exceptions plan testers --out nowhere/saved")
      == failed(3, "couldn't write the output: nowhere/saved: no such file or folder")
  })
}

test "--in-use and --at need each other" with scenarios {
  with_plan_in_use(() => {
    outcome = run_command("members plan testers {each("--in-use live", "--at pilot")}")
    expect outcome.exit_code == 2 and outcome.stdout == ""
    expect outcome.stderr.contains("--in-use and --at have to be given together")
  })
}

test "the plan in use isn't overwritten" with scenarios {
  with_plan_in_use(() => {
    live = read_file("live")
    expect run_checked("members --out ./live") == failed(2, "--out names one of the inputs")
    expect read_file("live") == live
  })
}

fn is_repeat_of(option: Str, outcome: CommandResult) -> Bool {
  outcome.exit_code == 2
    and outcome.stdout == ""
    and outcome.stderr.contains("{option} was given twice")
}

test "a second --at or --in-use doesn't get a refused edit through" with scenarios {
  with_tool(() => {
    for (file, weight) in [("live", 60), ("plan", 50), ("copy", 50)] {
      write_rivals(file, ["pilot", "final"], [10, 100], [10, 0], layout(weight, 100 - weight))
    }

    command = "members plan testers --in-use live --at pilot"
    expect run_command(command) == refused(["at the stage pilot, the edit reshuffles sidebar"])
    expect is_repeat_of("--at", run_command("{command} --at final"))
    expect is_repeat_of("--in-use", run_command("{command} --in-use copy"))
  })
}

test "an option can't be given twice, in any spelling, even with one value" with scenarios {
  command = each("compare", "changes", "members", "exceptions")
  (option, value, others) = each(
    ("--at", "pilot", "--in-use live --out saved"),
    ("--in-use", "live", "--at pilot --out saved"),
    ("--out", "saved", "--in-use live --at pilot"),
  )
  var spellings: List<Text> = ["{option} {value}", "{option}={value}"]
  if option == "--out" { spellings += ["-o {value}", "-o{value}"] }
  with_plan_in_use(() => {
    for first in spellings {
      for second in spellings {
        expect is_repeat_of(option, run_command("{command} {first} plan testers {others} {second}"))
      }
    }

    expect read_file("saved") is none
  })
}

test "the headcount ends with staff, if there are any" with scenarios {
  with_tool(() => {
    write_file("testers", ten_testers_with_staff)
    write_plan("plan", ["pilot", "even", "wide"], [trial("dark-mode", 20, [24, 60, 72], carry: 60)])
    expect run_command("compare plan testers").stdout.lines()[0]
      == "testers: 2 new, 5 existing, 1 protected, 2 staff"
  })
}

test "staff is written in lower case, like the other statuses" with scenarios {
  with_tool(() => {
    write_file("testers", "id,status\ndev,Staff\n")
    expect run_command("members plan testers") == failed(
      2,
      "testers: status: must be one of the allowed values (new, existing, protected, staff), "
        + "on line 2",
    )
  })
}

test "with no staff, compare doesn't mention them" with scenarios {
  with_tool(() => {
    write_file("testers", ten_testers)
    write_plan("plan", ["pilot", "wide"], [trial("dark-mode", 20, [24, 60], carry: 60)])
    expect run_command("compare plan testers") == printed([
      "testers: 2 new, 7 existing, 1 protected",
      "",
      "trial      stage  planned  actual  members  joined  left  exceptions",
      "dark-mode  (old)      20%   50.0%        4",
      "dark-mode  pilot      24%   30.0%        3       0     1           3",
      "dark-mode  wide       60%   60.0%        6       3     0           4",
      "",
      "stage  testers who change groups",
      "pilot                          1",
      "wide                           3",
      "",
      "trial      carry  seated",
      "dark-mode    60%   42.9%",
    ])
  })
}

// Dark-mode ends at 0%, and cards starts there.
fn write_two_lone_trials() {
  write_plan(
    "plan",
    ["pilot", "wide", "final"],
    [trial("dark-mode", 20, [1, 20, 0]), trial("cards", 0, [0, 5, 50])],
  )
}

test "staff have every trial that's above 0%, and none that's at 0%" with scenarios {
  with_tool(() => {
    write_file("testers", ten_testers_with_staff)
    write_two_lone_trials()
    expect run_command("members plan testers") == printed([
      "stage,trial,tester",
      "pilot,dark-mode,ann",
      "pilot,dark-mode,dev",
      "pilot,dark-mode,gus",
      "wide,dark-mode,ann",
      "wide,dark-mode,bob",
      "wide,dark-mode,dev",
      "wide,dark-mode,fay",
      "wide,dark-mode,gus",
      "wide,cards,cleo",
      "wide,cards,dev",
      "wide,cards,gus",
      "final,dark-mode,ann",
      "final,cards,cleo",
      "final,cards,dev",
      "final,cards,eli",
      "final,cards,fay",
      "final,cards,gus",
      "final,cards,hana",
      "final,cards,ivan",
    ])
  })
}

test "staff's first stage is compared with their old group" with scenarios {
  with_tool(() => {
    write_file("testers", ten_testers_with_staff)
    write_two_lone_trials()
    expect run_command("changes plan testers") == printed([
      "stage,trial,tester,change",
      "pilot,dark-mode,cleo,leaves",
      "pilot,dark-mode,dev,joins",
      "pilot,dark-mode,jo,leaves",
      "wide,dark-mode,bob,joins",
      "wide,dark-mode,fay,joins",
      "wide,cards,cleo,joins",
      "wide,cards,dev,joins",
      "wide,cards,gus,joins",
      "final,dark-mode,bob,leaves",
      "final,dark-mode,dev,leaves",
      "final,dark-mode,fay,leaves",
      "final,dark-mode,gus,leaves",
      "final,cards,eli,joins",
      "final,cards,fay,joins",
      "final,cards,hana,joins",
      "final,cards,ivan,joins",
    ])
  })
}

test "staff have an exception wherever their usual slot misses a trial" with scenarios {
  with_tool(() => {
    write_file("testers", ten_testers_with_staff)
    write_two_lone_trials()
    expect run_command("exceptions plan testers") == printed([
      "stage,trial,tester,exception",
      "pilot,dark-mode,ann,include",
      "pilot,dark-mode,dev,include",
      "pilot,dark-mode,gus,include",
      "wide,dark-mode,ann,include",
      "wide,dark-mode,dev,include",
      "wide,cards,dev,include",
      "wide,cards,gus,include",
      "final,dark-mode,ann,include",
      "final,cards,ann,exclude",
    ])
  })
}

test "compare counts staff as members, and leaves them out of seated" with scenarios {
  with_tool(() => {
    write_file("testers", ten_testers_with_staff)
    write_plan("plan", ["pilot", "wide"], [trial("dark-mode", 20, [24, 60], carry: 60)])
    expect run_command("compare plan testers") == printed([
      "testers: 2 new, 5 existing, 1 protected, 2 staff",
      "",
      "trial      stage  planned  actual  members  joined  left  exceptions",
      "dark-mode  (old)      20%   50.0%        4",
      "dark-mode  pilot      24%   40.0%        4       1     1           4",
      "dark-mode  wide       60%   70.0%        7       3     0           5",
      "",
      "stage  testers who change groups",
      "pilot                          2",
      "wide                           3",
      "",
      "trial      carry  seated",
      "dark-mode    60%   40.0%",
    ])

    write_file("testers", "id,status\ndev,staff\ngus,staff\n")
    expect run_command("compare plan testers") == printed([
      "testers: 0 new, 0 existing, 0 protected, 2 staff",
      "",
      "trial      stage  planned  actual  members  joined  left  exceptions",
      "dark-mode  (old)      20%   50.0%        1",
      "dark-mode  pilot      24%  100.0%        2       1     0           1",
      "dark-mode  wide       60%  100.0%        2       0     0           1",
      "",
      "stage  testers who change groups",
      "pilot                          1",
      "wide                           0",
      "",
      "trial      carry  seated",
      "dark-mode    60%       -",
    ])
  })
}

test "a checked edit may turn one trial off for staff, and another on" with scenarios {
  with_tool(() => {
    write_file("testers", ten_testers_with_staff)
    write_plan("live", ["pilot"], [trial("dark-mode", 20, [20]), trial("cards", 0, [0])])
    write_plan("plan", ["pilot"], [trial("dark-mode", 20, [0]), trial("cards", 0, [1])])
    expect run_checked("members") == printed([
      "stage,trial,tester",
      "pilot,dark-mode,ann",
      "pilot,cards,dev",
      "pilot,cards,gus",
    ])
  })
}

test "staff have each of two exclusive trials that take turns" with scenarios {
  with_tool(() => {
    write_file("testers", "id,status\ndev,staff\n")
    write_rivals("plan", ["pilot", "wide", "final"], [1, 0, 0], [0, 1, 0], layout(60, 40))
    expect run_command("members plan testers")
      == printed(["stage,trial,tester", "pilot,tabs,dev", "wide,sidebar,dev"])
  })
}

test "with staff, a plan is refused if two exclusive trials are on at once" with scenarios {
  command = each("compare", "changes", "members", "exceptions")
  with_tool(() => {
    write_file("testers", ten_testers_with_staff)
    write_rivals("live", ["pilot", "wide", "final"], [0, 0, 0], [1, 1, 40], layout(60, 40))
    write_rivals("plan", ["pilot", "wide", "final"], [0, 1, 60], [1, 1, 40], layout(60, 40))
    refusal = refused([staff_conflict("dev", "wide"), staff_conflict("gus", "wide")])
    expect run_command("{command} plan testers") == refusal
    expect run_checked(command) == refusal
  })
}

test "with staff, a plan is refused even over a stage that's past" with scenarios {
  with_tool(() => {
    for file in ["plan", "live"] {
      write_rivals(file, ["pilot", "final"], [10, 100], [10, 0], layout(60, 40))
    }

    write_file("testers", "id,status\ndev,staff\nbob,existing\n")
    expect run_checked("members", "final") == refused([staff_conflict("dev", "pilot")])
  })
}

test "staff get a set's second trial, which slot 0 wouldn't give them" with scenarios {
  with_tool(() => {
    write_rivals("plan", ["pilot", "final"], [10, 0], [0, 40], layout(60, 40))
    write_file("testers", "id,status\ndev,staff\nann,existing\nbob,existing\ncy,new\n")
    expect run_command("members plan testers") == printed([
      "stage,trial,tester",
      "pilot,tabs,dev",
      "pilot,tabs,bob",
      "final,sidebar,dev",
      "final,sidebar,cy",
    ])
  })
}

test "staff and protected testers' conflicts are named together, in order" with scenarios {
  with_tool(() => {
    write_file("testers", "id,status\ndev,protected\nbob,staff\neli,existing\njo,protected\n")
    expect run_command("members plan testers") == refused([
      protected_conflict("dev"),
      staff_conflict("bob", "pilot"),
      protected_conflict("jo"),
    ])
  })
}

test "a reader that goes away ends the tool with 141" with scenarios {
  with_tool(() => {
    process = start_command("members plan testers")
    process.close_output()
    expect process.wait_for_exit(1m) == 141
  })
}
