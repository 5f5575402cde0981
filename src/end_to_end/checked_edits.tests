// Checking an edit against the plan in use, by --in-use and --at.
import server/scenarios { CommandResult, read_file, run_command, write_file }
import ../drafts { Trial }
import ../main {
  failed, layout, overlap_at, plan_json, printed, protected_conflict, refused, run_checked,
  with_plan_in_use, with_tool, write_plan, write_rivals,
}
import ../sample_plans { set, trial }

test "raising two rivals with weights to match is refused, if it's checked" with scenarios {
  command = each("compare", "changes", "members", "exceptions")
  with_plan_in_use(() => {
    write_rivals("plan", ["pilot"], [50], [40], layout(50, 40))
    write_file("saved", "the last plan's")
    refusal = refused(["at the stage pilot, the edit reshuffles sidebar"])
    expect run_checked(command) == refusal
    expect run_checked("{command} --out saved") == refusal
    expect read_file("saved") == "the last plan's"
    expect run_command("{command} plan testers").exit_code == 0
  })
}

test "the same raise is accepted if each rival keeps its slots" with scenarios {
  with_plan_in_use(() => {
    write_plan(
      "plan",
      ["pilot"],
      [trial("tabs", 0, [50]), trial("sidebar", 0, [40]), trial("spare", 0, [0])],
      [set("layout", [("spare", 30), ("sidebar", 50), ("tabs", 20)])],
    )
    expect run_checked("members") == printed([
      "stage,trial,tester",
      "pilot,tabs,bob",
      "pilot,tabs,dev",
      "pilot,tabs,eli",
      "pilot,tabs,fay",
      "pilot,tabs,gus",
      "pilot,sidebar,hana",
    ])

    for command in ["compare", "changes", "members", "exceptions"] {
      expect run_checked(command) == run_command("{command} plan testers")
    }
  })
}

test "renaming a set reshuffles a lowered trial, even with no testers" with scenarios {
  with_plan_in_use(() => {
    write_file("testers", "id,status\n")
    write_rivals("plan", ["pilot"], [29], [0], set("look", [("tabs", 30), ("sidebar", 30)]))
    expect run_checked("compare") == refused(["at the stage pilot, the edit reshuffles tabs"])
  })
}

test "an edit may drop past stages and unused trials, and move those at 0% or 100%" with scenarios {
  with_plan_in_use(() => {
    write_plan(
      "live",
      ["pilot", "wide", "final"],
      [
        trial("tabs", 0, [10, 30, 30]),
        trial("sidebar", 0, [10, 0, 0]),
        trial("dark-mode", 20, [20, 100, 100]),
        trial("cards", 0, [0, 0, 50]),
      ],
      [layout(30, 30)],
    )
    write_plan(
      "plan",
      ["wide", "final"],
      [
        trial("sidebar", 0, [20, 40]),
        trial("tabs", 0, [30, 50]),
        trial("dark-mode", 20, [60, 100]),
      ],
      [layout(50, 40), set("theme", [("dark-mode", 100)])],
    )
    expect run_checked("changes", "wide") == printed([
      "stage,trial,tester,change",
      "wide,sidebar,hana,joins",
      "wide,tabs,bob,joins",
      "wide,tabs,dev,joins",
      "wide,tabs,fay,joins",
      "wide,dark-mode,bob,joins",
      "wide,dark-mode,cleo,leaves",
      "wide,dark-mode,gus,leaves",
      "final,sidebar,cleo,joins",
      "final,dark-mode,cleo,joins",
      "final,dark-mode,dev,joins",
      "final,dark-mode,eli,joins",
      "final,dark-mode,fay,joins",
      "final,dark-mode,gus,joins",
      "final,dark-mode,hana,joins",
    ])
  })
}

test "an edit can't drop a trial that the old module gave out, even at 0%" with scenarios {
  with_plan_in_use(() => {
    write_plan("live", ["pilot"], [trial("tabs", 0, [30]), trial("sidebar", 10, [0])])
    write_plan("plan", ["pilot"], [trial("tabs", 0, [30])])
    expect run_checked("exceptions")
      == refused(["the edit drops sidebar: list it at 0% to retire it"])
  })
}

test "an edit can't change an old_percent" with scenarios {
  with_plan_in_use(() => {
    write_plan("live", ["pilot"], [trial("sidebar", 10, [30])])
    write_plan("plan", ["pilot"], [trial("sidebar", 30, [50])])
    expect run_checked("members")
      == refused(["the edit changes the old_percent of sidebar from 10 to 30"])
  })
}

test "a plan with an overlap or a conflict is refused as if it weren't checked" with scenarios {
  with_plan_in_use(() => {
    write_file("plan", plan_json.replace("[10, 40]", each("[10, 40]", "[10, 61]")))
    write_file("testers", "id,status\ndev,protected\n")
    refusal = run_command("members plan testers")
    expect refusal.exit_code == 1
    expect run_checked("members") == refusal
    expect run_command("members plan testers --in-use missing --at pilot") == refusal
  })
}

test "a protected tester's conflict in the plan in use doesn't count" with scenarios {
  with_plan_in_use(() => {
    trials: List<Trial> = [trial("tabs", 100, [0]), trial("sidebar", 100, [0])]
    write_plan("live", ["pilot"], trials, [layout(30, 30)])
    write_plan("plan", ["pilot"], trials)
    expect run_command("members live testers").exit_code == 1
    expect run_checked("members")
      == printed(["stage,trial,tester", "pilot,tabs,ann", "pilot,sidebar,ann"])
  })
}

test "a fault in the plan in use is a mistake, even if it's an overlap" with scenarios {
  with_plan_in_use(() => {
    expect run_command("members plan testers --in-use x --at pilot")
      == failed(2, "x: no such file or folder")
    write_file("live", `{"stages": ["pilot"], "trials": [], "trials": []}`)
    expect run_checked("members") == failed(2, `live: "trials": appears twice`)
    write_plan("live", ["pilot", "pilot"], [])
    expect run_checked("members") == failed(2, "live: two stages are named pilot")

    write_rivals("live", ["pilot"], [31], [30], layout(30, 30))
    expect run_checked("members") == failed(2, "live: {overlap_at("pilot")}")
  })
}

test "a stage that either plan lacks is named with that plan's file" with scenarios {
  (longer, shorter) = each(("plan", "live"), ("live", "plan"))
  with_plan_in_use(() => {
    write_rivals(longer, ["pilot", "wide"], [30, 30], [30, 60], layout(30, 30))
    expect run_checked("members", "wide") == failed(2, "{shorter}: no stage is named wide")
  })
}

test "a plan can't be checked against its own file, but can against a copy" with scenarios {
  command = each("compare", "changes", "members", "exceptions")
  with_tool(() => {
    write_rivals("plan", ["pilot", "final"], [10, 100], [10, 0], layout(50, 50))
    write_file("saved", "the last plan's")
    for options in ["--in-use plan", "--in-use ./plan", "--in-use plan --out saved"] {
      expect run_command("{command} plan testers {options} --at pilot")
        == failed(2, "--in-use names the plan itself: edit a copy")
    }

    expect read_file("saved") == "the last plan's"

    write_rivals("live", ["pilot", "final"], [10, 100], [10, 0], layout(50, 50))
    expect run_checked(command)
      == CommandResult { stdout: run_command("{command} plan testers").stdout }
  })
}

test "naming the plan itself ranks as a fault in the plan in use" with scenarios {
  with_tool(() => {
    command = "members plan testers --in-use plan --at unknown --out testers"
    expect run_command(command) == failed(2, "--in-use names the plan itself: edit a copy")

    write_file("testers", "id,status\ndev,protected\n")
    expect run_command(command) == refused([protected_conflict("dev")])
  })
}
