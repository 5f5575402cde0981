// Plans that are refused for an overlap, or for a protected tester's conflict.
import server/scenarios { run_command, write_file }
import ../main {
  layout, overlap_at, plan_json, printed, protected_conflict, refused, with_tool, write_plan,
  write_rivals,
}
import ../sample_plans { trial }
import ./sample_testers { ten_testers }

test "a plan whose exclusive trials would meet is refused" with scenarios {
  with_tool(() => {
    write_file("plan", plan_json.replace("[10, 40]", "[10, 61]"))
    expect run_command("members plan testers") == refused([overlap_at("wide")])
  })
}

test "a refusal doesn't rule out unclaimed slots, which a trial can grow into" with scenarios {
  with_tool(() => {
    // This leaves 20 slots unclaimed, after sidebar's.
    plan = plan_json.replace(`"weight": 40`, `"weight": 20`)
    write_file("plan", plan.replace("[10, 30]", "[10, 40]"))
    expect run_command("members plan testers").exit_code == 0

    write_file("plan", plan.replace("[10, 30]", "[10, 41]"))
    expect run_command("members plan testers") == refused([overlap_at("wide")])
  })
}

test "a trial that grows into unclaimed slots gains the testers in them" with scenarios {
  with_tool(() => {
    write_rivals("plan", ["pilot", "wide"], [10, 10], [20, 40], layout(60, 20))
    write_file("testers", ten_testers)
    expect run_command("changes plan testers") == printed([
      "stage,trial,tester,change",
      "pilot,tabs,bob,joins",
      "pilot,sidebar,cleo,joins",
      "pilot,sidebar,hana,joins",
      "pilot,sidebar,jo,joins",
      "wide,sidebar,eli,joins",
      "wide,sidebar,gus,joins",
    ])
  })
}

test "a plan that a protected tester can't keep is refused, with each conflict" with scenarios {
  with_tool(() => {
    write_file("testers", "id,status\nann,protected\ndev,protected\neli,existing\njo,protected\n")
    expect run_command("members plan testers")
      == refused([protected_conflict("dev"), protected_conflict("jo")])
  })
}

test "a protected tester has a conflict even if one of the trials is at 0%" with scenarios {
  with_tool(() => {
    write_plan(
      "plan",
      ["pilot"],
      [trial("tabs", 10, [10]), trial("sidebar", 10, [0])],
      [layout(60, 40)],
    )
    write_file("testers", "id,status\nann,protected\ndev,protected\n")
    expect run_command("exceptions plan testers") == refused([protected_conflict("dev")])
  })
}

test "an overlap is named ahead of a protected tester's conflict" with scenarios {
  with_tool(() => {
    write_file("plan", plan_json.replace("[10, 40]", "[61, 61]"))
    write_file("testers", "id,status\ndev,protected\n")
    expect run_command("members plan testers") == refused([overlap_at("pilot")])
  })
}

test "an overlap at a later stage is named ahead of a conflict too" with scenarios {
  with_tool(() => {
    write_plan(
      "plan",
      ["pilot", "wide"],
      [trial("tabs", 10, [60, 61]), trial("sidebar", 10, [40, 1])],
      [layout(60, 40)],
    )
    write_file("testers", "id,status\nann,existing\ndev,protected\n")
    expect run_command("compare plan testers") == refused([overlap_at("wide")])
  })
}
