// These tests run the real main, and the real Go module, on a simulated machine.
import tasks
import server/scenarios {
  CommandResult, check_all_or_nothing, read_file, run_command, start_command, write_file,
}

// The answers in these tests were worked out from this table, which was made in Python. A star
// marks a trial that the old module gave the tester.
//
//           slot on the ring of       old trials
//           dark-mode  layout    dark-mode  tabs  sidebar
//   ann        60        39          *               *
//   bob         3         3                  *
//   cleo       40        78          *               *
//   dev        70        14                  *       *
//   eli        31        91                  *       *
//   hana       31        63
//   jo         22        78          *       *       *
const testers_csv = """
  id,status
  ann,protected
  bob,existing
  cleo,existing
  dev,existing
  hana,new
  """

const plan_json = """
  \{
    "stages": ["pilot", "wide"],
    "trials": [
      \{"name": "dark-mode", "old_percent": 20, "percents": [20, 50]},
      \{"name": "tabs", "old_percent": 10, "percents": [10, 40]},
      \{"name": "sidebar", "old_percent": 10, "percents": [10, 30]}
    ],
    "exclusive": [
      \{"name": "layout", "trials": [\{"name": "tabs", "weight": 60}, \{"name": "sidebar", "weight": 40}]}
    ]
  }
  """

fn with_tool(scene: fn()) {
  files: List<(Str, [u8])> = [("plan", plan_json.bytes), ("testers", testers_csv.bytes)]
  scenarios.run(main, autostart: false, files: files, scene)
}

fn printed(lines: [Text]) -> CommandResult { CommandResult { stdout: lines.join("\n") + "\n" } }

fn failed(exit_code: u8, message: Str) -> CommandResult {
  CommandResult { exit_code, stderr: "betagroups: {message}\n" }
}

fn refused(reasons: [Text]) -> CommandResult {
  stderr = reasons.map(reason => "betagroups: {reason}\n").join("")
  CommandResult { exit_code: 1, stderr: stderr + "betagroups: the plan is refused\n" }
}

test "members lists each trial's testers at each stage" with scenarios {
  with_tool(() => {
    expect run_command("members plan testers") == printed([
      "stage,trial,tester",
      "pilot,dark-mode,ann",
      "pilot,dark-mode,bob",
      "pilot,tabs,bob",
      "pilot,sidebar,ann",
      "pilot,sidebar,hana",
      "wide,dark-mode,ann",
      "wide,dark-mode,bob",
      "wide,dark-mode,cleo",
      "wide,dark-mode,hana",
      "wide,tabs,bob",
      "wide,tabs,dev",
      "wide,sidebar,ann",
      "wide,sidebar,cleo",
      "wide,sidebar,hana",
    ])
  })
}

test "compare shows each group's size from the old module on" with scenarios {
  with_tool(() => {
    expect run_command("compare plan testers") == printed([
      "testers: 1 new, 3 existing, 1 protected",
      "",
      "trial      stage  planned  actual  members  joined  left  exceptions",
      "dark-mode  (old)      20%   50.0%        2",
      "dark-mode  pilot      20%   40.0%        2       1     1           1",
      "dark-mode  wide       50%   80.0%        4       2     0           1",
      "tabs       (old)      10%   50.0%        2",
      "tabs       pilot      10%   20.0%        1       0     1           0",
      "tabs       wide       40%   40.0%        2       1     0           1",
      "sidebar    (old)      10%   75.0%        3",
      "sidebar    pilot      10%   40.0%        2       1     2           1",
      "sidebar    wide       30%   60.0%        3       1     0           1",
      "",
      "stage  testers who change groups",
      "pilot                          4",
      "wide                           3",
    ])
  })
}

test "with no testers, there are no shares to show" with scenarios {
  with_tool(() => {
    write_file("testers", "id,status\n")
    expect run_command("compare plan testers").stdout.lines()[3..5] == [
      "dark-mode  (old)      20%       -        0",
      "dark-mode  pilot      20%       -        0       0     0           0",
    ]
  })
}

// 3 of 2,000 is just 0.15%.
test "a share that's halfway between two tenths is rounded up" with scenarios {
  with_tool(() => {
    rows = List.filled_by(2_000, n => "t{n},{if n < 3 { "protected" } else { "existing" }}\n")
    write_file("testers", "id,status\n" + rows.join(""))
    write_file(
      "plan",
      `{"stages": ["s"], "trials": [{"name": "x", "old_percent": 100, "percents": [0]}]}`,
    )
    expect run_command("compare plan testers").stdout.lines()[4]
      == "x      s           0%    0.2%        3       0  1997           3"
  })
}

test "changes lists who joins and who leaves, starting from the old module" with scenarios {
  with_tool(() => {
    expect run_command("changes plan testers") == printed([
      "stage,trial,tester,change",
      "pilot,dark-mode,bob,joins",
      "pilot,dark-mode,cleo,leaves",
      "pilot,tabs,dev,leaves",
      "pilot,sidebar,cleo,leaves",
      "pilot,sidebar,dev,leaves",
      "pilot,sidebar,hana,joins",
      "wide,dark-mode,cleo,joins",
      "wide,dark-mode,hana,joins",
      "wide,tabs,dev,joins",
      "wide,sidebar,cleo,joins",
    ])
  })
}

// Ann's slots never give her dark-mode or sidebar, and give her tabs at the second stage.
const exceptions_csv = """
  stage,trial,tester,exception
  pilot,dark-mode,ann,include
  pilot,sidebar,ann,include
  wide,dark-mode,ann,include
  wide,tabs,ann,exclude
  wide,sidebar,ann,include

  """

test "exceptions are printed or saved" with scenarios {
  with_tool(() => {
    expect run_command("exceptions plan testers") == CommandResult { stdout: exceptions_csv }
    expect run_command("exceptions plan testers --out saved") == CommandResult {}
    expect read_file("saved") == exceptions_csv
  })
}

test "whatever fails, the saved exceptions are the old ones or the new ones" with scenarios {
  with_tool(() => {
    write_file("saved", "the last plan's")
    check_all_or_nothing("exceptions plan testers --out saved")
  })
}

test "a refused plan leaves the saved exceptions alone" with scenarios {
  with_tool(() => {
    write_file("saved", "the last plan's")
    write_file("testers", "id,status\ndev,protected\n")
    expect run_command("exceptions plan testers --out saved").exit_code == 1
    expect read_file("saved") == "the last plan's"
  })
}

test "an input isn't overwritten, and output that can't be saved is reported" with scenarios {
  with_tool(() => {
    for input in ["plan", "./testers"] {
      expect run_command("exceptions plan testers --out {input}")
        == failed(2, "--out names one of the inputs")
    }

    expect read_file("plan") == plan_json and read_file("testers") == testers_csv
    expect run_command("exceptions plan testers --out nowhere/saved")
      == failed(3, "couldn't write the output: nowhere/saved: no such file or folder")
  })
}

test "a plan whose exclusive trials would meet is refused" with scenarios {
  with_tool(() => {
    write_file("plan", plan_json.replace("[10, 40]", "[10, 61]"))
    expect run_command("members plan testers") == refused([
      "at the stage wide, tabs and sidebar are exclusive but would share slots: a trial can only "
        + "outgrow its weight into unclaimed slots, or those of trials that are at 0%",
    ])
  })
}

test "a refusal doesn't rule out unclaimed slots, which a trial can grow into" with scenarios {
  with_tool(() => {
    // This leaves 20 slots unclaimed, after sidebar's.
    plan = plan_json.replace(`"weight": 40`, `"weight": 20`)
    write_file("plan", plan.replace("[10, 30]", "[10, 40]"))
    expect run_command("members plan testers").exit_code == 0

    write_file("plan", plan.replace("[10, 30]", "[10, 41]"))
    expect run_command("members plan testers") == refused([
      "at the stage wide, tabs and sidebar are exclusive but would share slots: a trial can only "
        + "outgrow its weight into unclaimed slots, or those of trials that are at 0%",
    ])
  })
}

test "a plan that a protected tester can't keep is refused, with each conflict" with scenarios {
  with_tool(() => {
    write_file("testers", "id,status\nann,protected\ndev,protected\neli,existing\njo,protected\n")
    expect run_command("members plan testers") == refused([
      "dev is protected, and has both tabs and sidebar today, which the plan makes exclusive",
      "jo is protected, and has both tabs and sidebar today, which the plan makes exclusive",
    ])
  })
}

test "an overlap is named ahead of a protected tester's conflict" with scenarios {
  with_tool(() => {
    write_file("plan", plan_json.replace("[10, 40]", "[61, 61]"))
    write_file("testers", "id,status\ndev,protected\n")
    expect run_command("members plan testers") == refused([
      "at the stage pilot, tabs and sidebar are exclusive but would share slots: a trial can only "
        + "outgrow its weight into unclaimed slots, or those of trials that are at 0%",
    ])
  })
}

test "a mistake in an input is reported with its file" with scenarios {
  with_tool(() => {
    expect run_command("members x testers") == failed(2, "x: no such file or folder")
    write_file("x", `{"stages": ["a", "a"], "trials": []}`)
    expect run_command("members x testers") == failed(2, "x: two stages are named a")
    write_file("x", "id,status\nann,new\nann,new\n")
    expect run_command("members plan x") == failed(2, "x: line 3: ann is listed twice")
  })
}

test "each mistake in a plan is named" with scenarios {
  (right, wrong, message) = each(
    (`"dark-mode"`, `"tabs"`, "two trials are named tabs"),
    ("[10, 40]", "[10]", "the trial tabs needs one percentage for each stage"),
    (
      `"exclusive": [`,
      `"exclusive": [{"name": "layout", "trials": []},`,
      "two exclusive sets are named layout",
    ),
    (
      `"sidebar", "weight"`,
      `"sidbar", "weight"`,
      "the exclusive set layout lists sidbar, which isn't a trial",
    ),
    (
      `"sidebar", "weight"`,
      `"tabs", "weight"`,
      "tabs is listed twice under exclusive, and can only be in one set",
    ),
    (
      `"layout"`,
      `"dark-mode"`,
      "the exclusive set dark-mode has the name of a trial that isn't in it",
    ),
    // If either copy won, the other's exclusive sets would be lost.
    (`"stages"`, `"exclusive": [], "stages"`, `"exclusive": appears twice`),
  )
  with_tool(() => {
    write_file("plan", plan_json.replace(right, wrong))
    expect run_command("members plan testers") == failed(2, "plan: {message}")
  })
}

test "a file that could hide a tester's protection is turned down" with scenarios {
  (source, message) = each(
    ("id,state\ndev,protected\n", "the first line has no column named status"),
    ("id,status,status\ndev,existing,protected\n", "two columns have the same name, on line 1"),
    ("id,status\n ,protected\n", "line 2: the ID is blank"),
    ("id,status\ndev\n", "a row has a different number of cells than the header, on line 2"),
    ("id,status,note\nann,new,\"x\ndev,protected,y\n", "a quote isn't closed, on line 2"),
    (
      "id,status\ndev, protected\n",
      "status: must be one of the allowed values (new, existing, protected), on line 2",
    ),
  )
  with_tool(() => {
    write_file("testers", source)
    expect run_command("members plan testers") == failed(2, "testers: {message}")
  })
}

test "a byte-order mark or a blank line hides no conflict" with scenarios {
  with_tool(() => {
    write_file("testers", "\u{feff}id,status\n\ndev,protected")
    expect run_command("members plan testers") == refused([
      "dev is protected, and has both tabs and sidebar today, which the plan makes exclusive",
    ])
  })
}

test "an ID with a line break is quoted in a report, and escaped in a refusal" with scenarios {
  with_tool(() => {
    write_file("testers", "id,status\n\"a\nb\",protected\n")
    write_file(
      "plan",
      `{"stages": ["s"], "trials": [{"name": "x", "old_percent": 100, "percents": [0]}]}`,
    )
    expect run_command("members plan testers") == printed(["stage,trial,tester", "s,x,\"a\nb\""])

    write_file("plan", plan_json.replace(`"old_percent": 10`, `"old_percent": 100`))
    expect run_command("members plan testers") == refused([
      `a\x0ab is protected, and has both tabs and sidebar today, which the plan makes exclusive`,
    ])
  })
}

// Changes one byte of a valid input, or truncates the input there.
test "a damaged input is read or refused, without a panic or a hang" (
  position: u16,
  new_byte: u8?,
) {
  var input = copy each(plan_json, testers_csv).bytes
  index = Int(position) % input.size
  if new_byte is some(byte) { input[index] = byte } else { input.truncate(index) }
  tasks.isolated(limits: tasks.Limits { cpu: :total(1s), memory: 1 << 28 }, () => {
    _ = plans.parse(input) catch _ {}
    _ = testers.parse(input.utf8_lossy()) catch _ {}
  })
}

test "a reader that goes away ends the tool with 141" with scenarios {
  with_tool(() => {
    process = start_command("members plan testers")
    process.close_output()
    expect process.wait_for_exit(1m) == 141
  })
}
