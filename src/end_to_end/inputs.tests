// Mistakes in the plan and in the list of testers, and odd inputs that aren't mistakes.
import tasks
import server/scenarios { run_command, write_file }
import ../main {
  failed, layout, plan_json, printed, protected_conflict, refused, run_checked, with_tool,
  write_plan,
}
import ../plans
import ../sample_plans { set, trial }
import ../testers
import ./sample_testers { five_testers }

// The old module gave dark-mode to ann, so she needs an exception if she's protected.
fn with_dark_mode_retired(scene: fn()) {
  with_tool(() => {
    for file in ["plan", "live"] { write_plan(file, ["pilot"], [trial("dark-mode", 20, [0])]) }
    scene()
  })
}

test "a mistake in an input is reported with its file" with scenarios {
  with_tool(() => {
    expect run_command("members x testers") == failed(2, "x: no such file or folder")
    write_file("x", `{"stages": ["a", "a"], "trials": []}`)
    expect run_command("members x testers") == failed(2, "x: two stages are named a")
    write_file("x", "id,status\nann,new\nann,new\n")
    expect run_command("members plan x") == failed(2, "x: line 3: ann is listed twice")
  })
}

test "each mistake in a plan is named" with scenarios {
  (right, wrong, message) = each(
    (`"dark-mode"`, `"tabs"`, "two trials are named tabs"),
    ("[10, 40]", "[10]", "the trial tabs needs one percentage for each stage"),
    (
      `"exclusive": [`,
      `"exclusive": [{"name": "layout", "trials": []},`,
      "two exclusive sets are named layout",
    ),
    (
      `"sidebar", "weight"`,
      `"sidbar", "weight"`,
      "the exclusive set layout lists sidbar, which isn't a trial",
    ),
    (
      `"sidebar", "weight"`,
      `"tabs", "weight"`,
      "tabs is listed twice under exclusive, and can only be in one set",
    ),
    (
      `"layout"`,
      `"dark-mode"`,
      "the exclusive set dark-mode has the name of a trial that isn't in it",
    ),
    // If either copy won, the other's exclusive sets would be lost.
    (`"stages"`, `"exclusive": [], "stages"`, `"exclusive": appears twice`),
  )
  with_tool(() => {
    write_file("plan", plan_json.replace(right, wrong))
    expect run_command("members plan testers") == failed(2, "plan: {message}")
  })
}

test "a trial can't be in two sets" with scenarios {
  with_tool(() => {
    write_plan(
      "plan",
      ["pilot"],
      [trial("tabs", 0, [10]), trial("sidebar", 0, [10]), trial("cards", 0, [10])],
      [layout(60, 40), set("index", [("sidebar", 50), ("cards", 50)])],
    )
    write_file("testers", "id,status\nann,existing\n")
    expect run_command("members plan testers")
      == failed(2, "plan: sidebar is listed twice under exclusive, and can only be in one set")
  })
}

test "a file that could hide a tester's protection is turned down" with scenarios {
  (source, message) = each(
    ("id,state\ndev,protected\n", "the first line has no column named status"),
    ("id,status,status\ndev,existing,protected\n", "two columns have the same name, on line 1"),
    ("id,status\n ,protected\n", "line 2: the ID is blank"),
    ("id,status\ndev\n", "a row has a different number of cells than the header, on line 2"),
    ("id,status,note\nann,new,\"x\ndev,protected,y\n", "a quote isn't closed, on line 2"),
    (
      "id,status\ndev, protected\n",
      "status: must be one of the allowed values (new, existing, protected, staff), on line 2",
    ),
  )
  with_tool(() => {
    write_file("testers", source)
    expect run_command("members plan testers") == failed(2, "testers: {message}")
  })
}

test "a line break in any cell is a mistake, on the line where its row starts" with scenarios {
  (source, line) = each(
    ("id,status,note\ncy,existing,key account\nbob,existing,\"\nann,protected,\"\n", 3),
    ("id,status,note\r\n\r\nann,protected,\"two\r\nlines\"\r\n", 3),
    ("id,status,\nann,protected,\"a\rb\"\n", 2),
    ("id,status\n\"a\nb\",protected\n", 2),
    ("id,status\nann,\"protected\n\"\n", 2),
    ("id,status,\"\nann,protected,\"\n", 1),
    ("\u{feff}\n\nid,status,\"a\rb\"\n", 3),
    // In these, the ditto mark leaves the next line's quotes misplaced.
    ("id,status,note\nbob,existing,\"\nann,protected,\"key, old\"\n", 2),
    ("id,status,\"\nann,protected,\"key, old\"\n", 1),
  )
  with_dark_mode_retired(() => {
    write_file("testers", source)
    expect run_command("exceptions plan testers")
      == failed(2, "testers: line {line}: a cell has a line break")
  })
}

test "an ID that starts or ends with white space is a mistake" with scenarios {
  space = each(" ", "\t", "\u{a0}", "\u{200b}", "\u{3000}", "\u{feff}")
  (id, message) = each(
    ("ann{space}", "the ID starts or ends with white space"),
    ("{space}ann", "the ID starts or ends with white space"),
    ("\"é{space}\"", "the ID starts or ends with white space"),
    ("{space}{space}", "the ID is blank"),
  )
  with_dark_mode_retired(() => {
    write_file("testers", "id,status\nbob,existing\n{id},protected\n")
    expect run_command("exceptions plan testers") == failed(2, "testers: line 3: {message}")
  })
}

test "a note may have quotes, commas and spaces, and an ID may have a space inside" with scenarios {
  with_dark_mode_retired(() => {
    lines: List<Text> = [
      "id,status,note",
      `bob,existing,"13"" laptop, old"`,
      `ann,protected,""""`,
      "jo ann,protected, key account ",
    ]
    write_file("testers", lines.join("\r\n") + "\r\n")
    expect run_checked("exceptions") == printed([
      "stage,trial,tester,exception",
      "pilot,dark-mode,ann,include",
      "pilot,dark-mode,jo ann,include",
    ])
  })
}

test "a byte-order mark or a blank line hides no conflict" with scenarios {
  with_tool(() => {
    write_file("testers", "\u{feff}id,status\n\ndev,protected")
    expect run_command("members plan testers") == refused([protected_conflict("dev")])
  })
}

test "a list from a spreadsheet may have its columns in any order, and quoted IDs" with scenarios {
  with_tool(() => {
    write_plan("plan", ["pilot, EU"], [trial("dark-mode", 0, [100])])
    lines: List<Text> = [
      "\u{feff}status,team,id",
      `existing,a,"bob, jr"`,
      "",
      "protected,b,ann",
      `new,c,"jo ""jj"" li"`,
      "new,d,Ann",
    ]
    write_file("testers", lines.join("\r\n") + "\r\n")
    expect run_command("members plan testers") == printed([
      "stage,trial,tester",
      `"pilot, EU",dark-mode,"bob, jr"`,
      `"pilot, EU",dark-mode,"jo ""jj"" li"`,
      `"pilot, EU",dark-mode,Ann`,
    ])
  })
}

test "odd IDs and names are quoted in a report, and escaped in a refusal" with scenarios {
  with_tool(() => {
    write_file("testers", "id,status\n\"a,\u{b}b\",protected\n")
    write_file(
      "plan",
      `{"stages": ["s"], "trials": [{"name": "x\ny", "old_percent": 100, "percents": [0]}]}`,
    )
    expect run_command("members plan testers")
      == printed(["stage,trial,tester", "s,\"x\ny\",\"a,\u{b}b\""])

    plan = plan_json.replace(`"old_percent": 10`, `"old_percent": 100`)
    write_file("plan", plan.replace("tabs", `x\ny`))
    expect run_command("members plan testers") == refused([
      `a,\x0bb is protected, and has both x\x0ay and sidebar today, which the plan makes exclusive`,
    ])
  })
}

// Changes one byte of a valid input, or truncates the input there.
test "a damaged input is read or refused, without a panic or a hang" (
  position: u16,
  new_byte: u8?,
) {
  var input = copy each(plan_json, five_testers).bytes
  index = Int(position) % input.size
  if new_byte is some(byte) { input[index] = byte } else { input.truncate(index) }
  tasks.isolated(limits: tasks.Limits { cpu: :total(1s), memory: 1 << 28 }, () => {
    _ = plans.parse(input) catch _ {}
    _ = testers.parse(input.utf8_lossy()) catch _ {}
  })
}
