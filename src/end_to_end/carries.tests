// Carries, which give today's testers the first places in a trial.
import server/scenarios { run_command, write_file }
import ../main { failed, layout, printed, refused, run_checked, with_tool, write_plan }
import ../places { Weight }
import ../sample_plans { set, trial }
import ../seats { Carry }
import ../slots { Percent }
import ./sample_testers { ten_testers }

// Dark-mode is below its carry, then at it, and then above it.
fn write_carried_dark_mode() {
  write_plan("plan", ["pilot", "even", "wide"], [trial("dark-mode", 20, [24, 60, 72], carry: 60)])
}

test "a carry gives today's testers the first places in a trial" with scenarios {
  with_tool(() => {
    write_file("testers", ten_testers)
    write_carried_dark_mode()
    expect run_command("members plan testers") == printed([
      "stage,trial,tester",
      "pilot,dark-mode,ann",
      "pilot,dark-mode,gus",
      "pilot,dark-mode,jo",
      "even,dark-mode,ann",
      "even,dark-mode,cleo",
      "even,dark-mode,gus",
      "even,dark-mode,hana",
      "even,dark-mode,ivan",
      "even,dark-mode,jo",
      "wide,dark-mode,ann",
      "wide,dark-mode,bob",
      "wide,dark-mode,cleo",
      "wide,dark-mode,fay",
      "wide,dark-mode,gus",
      "wide,dark-mode,hana",
      "wide,dark-mode,ivan",
      "wide,dark-mode,jo",
    ])
  })
}

test "an existing tester has an exception where their seat and usual slot disagree" with scenarios {
  with_tool(() => {
    write_file("testers", ten_testers)
    write_carried_dark_mode()
    expect run_command("exceptions plan testers") == printed([
      "stage,trial,tester,exception",
      "pilot,dark-mode,ann,include",
      "pilot,dark-mode,bob,exclude",
      "pilot,dark-mode,fay,exclude",
      "even,dark-mode,ann,include",
      "even,dark-mode,bob,exclude",
      "even,dark-mode,eli,exclude",
      "even,dark-mode,fay,exclude",
      "wide,dark-mode,dev,exclude",
      "wide,dark-mode,eli,exclude",
    ])
  })
}

test "a carry seats testers for its rivals too, even once its trial is at 0%" with scenarios {
  with_tool(() => {
    write_file("testers", ten_testers)
    write_plan(
      "plan",
      ["pilot", "wide", "final"],
      [trial("tabs", 10, [10, 50, 80]), trial("sidebar", 10, [20, 50, 0], carry: 30)],
      [layout(50, 50)],
    )
    expect run_command("changes plan testers") == printed([
      "stage,trial,tester,change",
      "pilot,tabs,dev,leaves",
      "pilot,tabs,eli,leaves",
      "pilot,tabs,fay,leaves",
      "pilot,tabs,jo,leaves",
      "pilot,sidebar,cleo,leaves",
      "pilot,sidebar,eli,leaves",
      "pilot,sidebar,gus,leaves",
      "pilot,sidebar,hana,joins",
      "pilot,sidebar,jo,leaves",
      "wide,tabs,fay,joins",
      "wide,tabs,ivan,joins",
      "wide,sidebar,cleo,joins",
      "wide,sidebar,eli,joins",
      "wide,sidebar,gus,joins",
      "wide,sidebar,jo,joins",
      "final,tabs,cleo,joins",
      "final,tabs,dev,joins",
      "final,tabs,eli,joins",
      "final,tabs,gus,joins",
      "final,tabs,hana,joins",
      "final,tabs,jo,joins",
      "final,sidebar,cleo,leaves",
      "final,sidebar,dev,leaves",
      "final,sidebar,eli,leaves",
      "final,sidebar,gus,leaves",
      "final,sidebar,hana,leaves",
      "final,sidebar,jo,leaves",
    ])
  })
}

test "compare ends with each carry, and the share that's seated in it" with scenarios {
  with_tool(() => {
    write_file("testers", ten_testers)
    write_plan(
      "plan",
      ["pilot", "final"],
      [
        trial("sidebar", 10, [40, 0], carry: 40),
        trial("dark-mode", 20, [20, 100]),
        trial("tabs", 10, [40, 100], carry: 40),
      ],
      [layout(60, 40)],
    )
    expect run_command("compare plan testers") == printed([
      "testers: 2 new, 7 existing, 1 protected",
      "",
      "trial      stage  planned  actual  members  joined  left  exceptions",
      "sidebar    (old)      10%   75.0%        6",
      "sidebar    pilot      40%   60.0%        6       1     1           1",
      "sidebar    final       0%   10.0%        1       0     5           1",
      "dark-mode  (old)      20%   50.0%        4",
      "dark-mode  pilot      20%   40.0%        4       2     2           1",
      "dark-mode  final     100%  100.0%       10       6     0           0",
      "tabs       (old)      10%   62.5%        5",
      "tabs       pilot      40%   40.0%        4       1     2           1",
      "tabs       final     100%   90.0%        9       5     0           1",
      "",
      "stage  testers who change groups",
      "pilot                          8",
      "final                          7",
      "",
      "trial    carry  seated",
      "sidebar    40%   57.1%",
      "tabs       40%   42.9%",
    ])
  })
}

test "a carry that doesn't suit its trial or its set is a mistake" with scenarios {
  (old_percent, tabs_weight, carries, message): (Percent, Weight, (Carry?, Carry?), Str) = each(
    (0, 60, (60, none), "the trial tabs has a carry, but its old_percent is 0"),
    (10, 50, (none, 41), "the trial sidebar has a carry that's above its weight"),
    (10, 60, (60, 40), "the carries in the exclusive set layout add up to more than 99"),
  )
  with_tool(() => {
    write_plan(
      "plan",
      ["pilot"],
      [trial("tabs", old_percent, [10], carries.0), trial("sidebar", 10, [10], carries.1)],
      [layout(tabs_weight, 40)],
    )
    expect run_command("members plan testers") == failed(2, "plan: {message}")
  })
}

test "changing the carry of a rival at 0% reshuffles a trial" with scenarios {
  with_tool(() => {
    write_file("testers", ten_testers)
    for (file, tabs, carry) in [("live", 30, 30), ("plan", 40, 31)] {
      write_plan(
        file,
        ["pilot"],
        [trial("tabs", 10, [tabs]), trial("sidebar", 10, [0], carry)],
        [layout(60, 40)],
      )
    }

    expect run_checked("members") == refused(["at the stage pilot, the edit reshuffles tabs"])
  })
}

test "a carried trial may head a set of its name, and one at 0% may gain a carry" with scenarios {
  with_tool(() => {
    write_file("testers", "id,status\nbob,protected\nhana,new\nivan,new\n")
    write_plan(
      "live",
      ["pilot"],
      [trial("dark-mode", 20, [20], carry: 60), trial("tabs", 10, [0]), trial("sidebar", 10, [0])],
    )
    write_plan(
      "plan",
      ["pilot"],
      [
        trial("dark-mode", 20, [50], carry: 60),
        trial("tabs", 10, [30], carry: 55),
        trial("sidebar", 10, [0]),
      ],
      [set("dark-mode", [("dark-mode", 60), ("sidebar", 40)])],
    )
    expect run_checked("compare") == printed([
      "testers: 2 new, 0 existing, 1 protected",
      "",
      "trial      stage  planned  actual  members  joined  left  exceptions",
      "dark-mode  (old)      20%    0.0%        0",
      "dark-mode  pilot      50%   66.7%        2       2     0           1",
      "tabs       (old)      10%  100.0%        1",
      "tabs       pilot      30%   33.3%        1       0     0           0",
      "sidebar    (old)      10%    0.0%        0",
      "sidebar    pilot       0%    0.0%        0       0     0           0",
      "",
      "stage  testers who change groups",
      "pilot                          2",
      "",
      "trial      carry  seated",
      "dark-mode    60%       -",
      "tabs         55%       -",
    ])
  })
}
