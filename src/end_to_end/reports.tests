// What each command reports, for a plan with no carries and a list with no staff.
import server/scenarios { run_command, write_file }
import ../main { printed, with_tool, write_plan }
import ../sample_plans { trial }

test "members lists each trial's testers at each stage" with scenarios {
  with_tool(() => {
    expect run_command("members plan testers") == printed([
      "stage,trial,tester",
      "pilot,dark-mode,ann",
      "pilot,dark-mode,bob",
      "pilot,tabs,bob",
      "pilot,sidebar,ann",
      "pilot,sidebar,hana",
      "wide,dark-mode,ann",
      "wide,dark-mode,bob",
      "wide,dark-mode,cleo",
      "wide,dark-mode,hana",
      "wide,tabs,bob",
      "wide,tabs,dev",
      "wide,sidebar,ann",
      "wide,sidebar,cleo",
      "wide,sidebar,hana",
    ])
  })
}

test "changes lists who joins and who leaves, starting from the old module" with scenarios {
  with_tool(() => {
    expect run_command("changes plan testers") == printed([
      "stage,trial,tester,change",
      "pilot,dark-mode,bob,joins",
      "pilot,dark-mode,cleo,leaves",
      "pilot,tabs,dev,leaves",
      "pilot,sidebar,cleo,leaves",
      "pilot,sidebar,dev,leaves",
      "pilot,sidebar,hana,joins",
      "wide,dark-mode,cleo,joins",
      "wide,dark-mode,hana,joins",
      "wide,tabs,dev,joins",
      "wide,sidebar,cleo,joins",
    ])
  })
}

test "compare shows each group's size from the old module on" with scenarios {
  with_tool(() => {
    expect run_command("compare plan testers") == printed([
      "testers: 1 new, 3 existing, 1 protected",
      "",
      "trial      stage  planned  actual  members  joined  left  exceptions",
      "dark-mode  (old)      20%   50.0%        2",
      "dark-mode  pilot      20%   40.0%        2       1     1           1",
      "dark-mode  wide       50%   80.0%        4       2     0           1",
      "tabs       (old)      10%   50.0%        2",
      "tabs       pilot      10%   20.0%        1       0     1           0",
      "tabs       wide       40%   40.0%        2       1     0           1",
      "sidebar    (old)      10%   75.0%        3",
      "sidebar    pilot      10%   40.0%        2       1     2           1",
      "sidebar    wide       30%   60.0%        3       1     0           1",
      "",
      "stage  testers who change groups",
      "pilot                          4",
      "wide                           3",
    ])
  })
}

test "with no testers, there are no shares to show" with scenarios {
  with_tool(() => {
    write_file("testers", "id,status\n")
    expect run_command("compare plan testers").stdout.lines()[3..5] == [
      "dark-mode  (old)      20%       -        0",
      "dark-mode  pilot      20%       -        0       0     0           0",
    ]
  })
}

test "with no testers, compare still has its headcount and both tables" with scenarios {
  with_tool(() => {
    write_plan("plan", ["pilot"], [trial("dark-mode", 20, [20])])
    write_file("testers", "id,status\n")
    expect run_command("compare plan testers") == printed([
      "testers: 0 new, 0 existing, 0 protected",
      "",
      "trial      stage  planned  actual  members  joined  left  exceptions",
      "dark-mode  (old)      20%       -        0",
      "dark-mode  pilot      20%       -        0       0     0           0",
      "",
      "stage  testers who change groups",
      "pilot                          0",
    ])
  })
}

// 3 of 2,000 is just 0.15%.
test "a share that's halfway between two tenths is rounded up" with scenarios {
  with_tool(() => {
    rows = List.filled_by(2_000, n => "t{n},{if n < 3 { "protected" } else { "existing" }}\n")
    write_file("testers", "id,status\n" + rows.join(""))
    write_plan("plan", ["s"], [trial("x", 100, [0])])
    expect run_command("compare plan testers").stdout.lines()[4]
      == "x      s           0%    0.2%        3       0  1997           3"
  })
}

// 1 of 16 is just 6.25%.
test "a retired trial's share counts the protected tester who keeps it" with scenarios {
  with_tool(() => {
    rows = List.filled_by(16, n => "t{n},{if n == 0 { "protected" } else { "existing" }}\n")
    write_file("testers", "id,status\n" + rows.join(""))
    write_plan("plan", ["retired"], [trial("dark-mode", 100, [0])])
    expect run_command("compare plan testers") == printed([
      "testers: 0 new, 15 existing, 1 protected",
      "",
      "trial      stage    planned  actual  members  joined  left  exceptions",
      "dark-mode  (old)       100%  100.0%       16",
      "dark-mode  retired       0%    6.3%        1       0    15           1",
      "",
      "stage    testers who change groups",
      "retired                         15",
    ])
  })
}
