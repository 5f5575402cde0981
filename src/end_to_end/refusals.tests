// Plans that are refused for an overlap, or for a protected tester's conflict.
import server/scenarios { run_command, write_file }
import ../main { overlap_at, plan_json, protected_conflict, refused, with_tool }

test "a plan whose exclusive trials would meet is refused" with scenarios {
  with_tool(() => {
    write_file("plan", plan_json.replace("[10, 40]", "[10, 61]"))
    expect run_command("members plan testers") == refused([overlap_at("wide")])
  })
}

test "a refusal doesn't rule out unclaimed slots, which a trial can grow into" with scenarios {
  with_tool(() => {
    // This leaves 20 slots unclaimed, after sidebar's.
    plan = plan_json.replace(`"weight": 40`, `"weight": 20`)
    write_file("plan", plan.replace("[10, 30]", "[10, 40]"))
    expect run_command("members plan testers").exit_code == 0

    write_file("plan", plan.replace("[10, 30]", "[10, 41]"))
    expect run_command("members plan testers") == refused([overlap_at("wide")])
  })
}

test "a plan that a protected tester can't keep is refused, with each conflict" with scenarios {
  with_tool(() => {
    write_file("testers", "id,status\nann,protected\ndev,protected\neli,existing\njo,protected\n")
    expect run_command("members plan testers")
      == refused([protected_conflict("dev"), protected_conflict("jo")])
  })
}

test "an overlap is named ahead of a protected tester's conflict" with scenarios {
  with_tool(() => {
    write_file("plan", plan_json.replace("[10, 40]", "[61, 61]"))
    write_file("testers", "id,status\ndev,protected\n")
    expect run_command("members plan testers") == refused([overlap_at("pilot")])
  })
}
