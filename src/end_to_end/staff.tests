// Staff, who have every trial that's above 0%.
import server/scenarios { run_command, write_file }
import ../main {
  failed, layout, printed, protected_conflict, refused, run_checked, staff_conflict, with_tool,
  write_plan, write_rivals,
}
import ../sample_plans { trial }
import ./sample_testers { ten_testers, ten_testers_with_staff }

// Dark-mode ends at 0%, and cards starts there.
fn write_two_lone_trials() {
  write_plan(
    "plan",
    ["pilot", "wide", "final"],
    [trial("dark-mode", 20, [1, 20, 0]), trial("cards", 0, [0, 5, 50])],
  )
}

test "staff is written in lower case, like the other statuses" with scenarios {
  with_tool(() => {
    write_file("testers", "id,status\ndev,Staff\n")
    expect run_command("members plan testers") == failed(
      2,
      "testers: status: must be one of the allowed values (new, existing, protected, staff), "
        + "on line 2",
    )
  })
}

test "staff have every trial that's above 0%, and none that's at 0%" with scenarios {
  with_tool(() => {
    write_file("testers", ten_testers_with_staff)
    write_two_lone_trials()
    expect run_command("members plan testers") == printed([
      "stage,trial,tester",
      "pilot,dark-mode,ann",
      "pilot,dark-mode,dev",
      "pilot,dark-mode,gus",
      "wide,dark-mode,ann",
      "wide,dark-mode,bob",
      "wide,dark-mode,dev",
      "wide,dark-mode,fay",
      "wide,dark-mode,gus",
      "wide,cards,cleo",
      "wide,cards,dev",
      "wide,cards,gus",
      "final,dark-mode,ann",
      "final,cards,cleo",
      "final,cards,dev",
      "final,cards,eli",
      "final,cards,fay",
      "final,cards,gus",
      "final,cards,hana",
      "final,cards,ivan",
    ])
  })
}

test "staff's first stage is compared with their old group" with scenarios {
  with_tool(() => {
    write_file("testers", ten_testers_with_staff)
    write_two_lone_trials()
    expect run_command("changes plan testers") == printed([
      "stage,trial,tester,change",
      "pilot,dark-mode,cleo,leaves",
      "pilot,dark-mode,dev,joins",
      "pilot,dark-mode,jo,leaves",
      "wide,dark-mode,bob,joins",
      "wide,dark-mode,fay,joins",
      "wide,cards,cleo,joins",
      "wide,cards,dev,joins",
      "wide,cards,gus,joins",
      "final,dark-mode,bob,leaves",
      "final,dark-mode,dev,leaves",
      "final,dark-mode,fay,leaves",
      "final,dark-mode,gus,leaves",
      "final,cards,eli,joins",
      "final,cards,fay,joins",
      "final,cards,hana,joins",
      "final,cards,ivan,joins",
    ])
  })
}

test "staff have an exception wherever their usual slot misses a trial" with scenarios {
  with_tool(() => {
    write_file("testers", ten_testers_with_staff)
    write_two_lone_trials()
    expect run_command("exceptions plan testers") == printed([
      "stage,trial,tester,exception",
      "pilot,dark-mode,ann,include",
      "pilot,dark-mode,dev,include",
      "pilot,dark-mode,gus,include",
      "wide,dark-mode,ann,include",
      "wide,dark-mode,dev,include",
      "wide,cards,dev,include",
      "wide,cards,gus,include",
      "final,dark-mode,ann,include",
      "final,cards,ann,exclude",
    ])
  })
}

test "the headcount ends with staff, if there are any" with scenarios {
  with_tool(() => {
    write_file("testers", ten_testers_with_staff)
    write_plan("plan", ["pilot", "even", "wide"], [trial("dark-mode", 20, [24, 60, 72], carry: 60)])
    expect run_command("compare plan testers").stdout.lines()[0]
      == "testers: 2 new, 5 existing, 1 protected, 2 staff"
  })
}

test "with no staff, compare doesn't mention them" with scenarios {
  with_tool(() => {
    write_file("testers", ten_testers)
    write_plan("plan", ["pilot", "wide"], [trial("dark-mode", 20, [24, 60], carry: 60)])
    expect run_command("compare plan testers") == printed([
      "testers: 2 new, 7 existing, 1 protected",
      "",
      "trial      stage  planned  actual  members  joined  left  exceptions",
      "dark-mode  (old)      20%   50.0%        4",
      "dark-mode  pilot      24%   30.0%        3       0     1           3",
      "dark-mode  wide       60%   60.0%        6       3     0           4",
      "",
      "stage  testers who change groups",
      "pilot                          1",
      "wide                           3",
      "",
      "trial      carry  seated",
      "dark-mode    60%   42.9%",
    ])
  })
}

test "compare counts staff as members, and leaves them out of seated" with scenarios {
  with_tool(() => {
    write_file("testers", ten_testers_with_staff)
    write_plan("plan", ["pilot", "wide"], [trial("dark-mode", 20, [24, 60], carry: 60)])
    expect run_command("compare plan testers") == printed([
      "testers: 2 new, 5 existing, 1 protected, 2 staff",
      "",
      "trial      stage  planned  actual  members  joined  left  exceptions",
      "dark-mode  (old)      20%   50.0%        4",
      "dark-mode  pilot      24%   40.0%        4       1     1           4",
      "dark-mode  wide       60%   70.0%        7       3     0           5",
      "",
      "stage  testers who change groups",
      "pilot                          2",
      "wide                           3",
      "",
      "trial      carry  seated",
      "dark-mode    60%   40.0%",
    ])

    write_file("testers", "id,status\ndev,staff\ngus,staff\n")
    expect run_command("compare plan testers") == printed([
      "testers: 0 new, 0 existing, 0 protected, 2 staff",
      "",
      "trial      stage  planned  actual  members  joined  left  exceptions",
      "dark-mode  (old)      20%   50.0%        1",
      "dark-mode  pilot      24%  100.0%        2       1     0           1",
      "dark-mode  wide       60%  100.0%        2       0     0           1",
      "",
      "stage  testers who change groups",
      "pilot                          1",
      "wide                           0",
      "",
      "trial      carry  seated",
      "dark-mode    60%       -",
    ])
  })
}

test "a checked edit may turn one trial off for staff, and another on" with scenarios {
  with_tool(() => {
    write_file("testers", ten_testers_with_staff)
    write_plan("live", ["pilot"], [trial("dark-mode", 20, [20]), trial("cards", 0, [0])])
    write_plan("plan", ["pilot"], [trial("dark-mode", 20, [0]), trial("cards", 0, [1])])
    expect run_checked("members") == printed([
      "stage,trial,tester",
      "pilot,dark-mode,ann",
      "pilot,cards,dev",
      "pilot,cards,gus",
    ])
  })
}

test "staff have each of two exclusive trials that take turns" with scenarios {
  with_tool(() => {
    write_file("testers", "id,status\ndev,staff\n")
    write_rivals("plan", ["pilot", "wide", "final"], [1, 0, 0], [0, 1, 0], layout(60, 40))
    expect run_command("members plan testers")
      == printed(["stage,trial,tester", "pilot,tabs,dev", "wide,sidebar,dev"])
  })
}

test "staff get a set's second trial, which slot 0 wouldn't give them" with scenarios {
  with_tool(() => {
    write_rivals("plan", ["pilot", "final"], [10, 0], [0, 40], layout(60, 40))
    write_file("testers", "id,status\ndev,staff\nann,existing\nbob,existing\ncy,new\n")
    expect run_command("members plan testers") == printed([
      "stage,trial,tester",
      "pilot,tabs,dev",
      "pilot,tabs,bob",
      "final,sidebar,dev",
      "final,sidebar,cy",
    ])
  })
}

test "with staff, a plan is refused if two exclusive trials are on at once" with scenarios {
  command = each("compare", "changes", "members", "exceptions")
  with_tool(() => {
    write_file("testers", ten_testers_with_staff)
    write_rivals("live", ["pilot", "wide", "final"], [0, 0, 0], [1, 1, 40], layout(60, 40))
    write_rivals("plan", ["pilot", "wide", "final"], [0, 1, 60], [1, 1, 40], layout(60, 40))
    refusal = refused([staff_conflict("dev", "wide"), staff_conflict("gus", "wide")])
    expect run_command("{command} plan testers") == refusal
    expect run_checked(command) == refusal
  })
}

test "with staff, a plan is refused even over a stage that's past" with scenarios {
  with_tool(() => {
    for file in ["plan", "live"] {
      write_rivals(file, ["pilot", "final"], [10, 100], [10, 0], layout(60, 40))
    }

    write_file("testers", "id,status\ndev,staff\nbob,existing\n")
    expect run_checked("members", "final") == refused([staff_conflict("dev", "pilot")])
  })
}

test "staff and protected testers' conflicts are named together, in order" with scenarios {
  with_tool(() => {
    write_file("testers", "id,status\ndev,protected\nbob,staff\neli,existing\njo,protected\n")
    expect run_command("members plan testers") == refused([
      protected_conflict("dev"),
      staff_conflict("bob", "pilot"),
      protected_conflict("jo"),
    ])
  })
}
