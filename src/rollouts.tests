import ./places { Share }
import ./plans { Draft, Trial }
import ./slots { Percent }

test "a new tester has no old group" {
  trial = Trial { name: "dark-mode", old_percent: 100, percents: [0] }
  rollout = apply(Plan(Draft { stages: ["a"], trials: [trial] }), [
    Tester { id: "ann", status: :existing },
    Tester { id: "bob", status: :new },
  ])
  expect rollout.had(0, 0) and not rollout.had(1, 0)
}

test "a protected tester stays in at 0%, and out at 100%" (id: Text) {
  trials: List<Trial> = [
    Trial { name: "retired", old_percent: 100, percents: [0] },
    Trial { name: "launched", old_percent: 0, percents: [100] },
  ]
  rollout = apply(Plan(Draft { stages: ["a"], trials }), [Tester { id, status: :protected }])
  expect rollout.has(0, 0, 0) and not rollout.has(0, 1, 0)
}

// The exclusive trials x, y and z, with these old percentages. The plan gives everyone z.
fn three_rivals(x: Percent, y: Percent, z: Percent) -> Plan {
  trials: List<Trial> = [
    Trial { name: "x", old_percent: x, percents: [0] },
    Trial { name: "y", old_percent: y, percents: [0] },
    Trial { name: "z", old_percent: z, percents: [100] },
  ]
  set = ExclusiveSet {
    name: "s",
    trials: trials.map(trial => Share { name: trial.name, weight: 30 }),
  }

  Plan(Draft { stages: ["a"], trials, exclusive: [set] })
}

test "a protected tester isn't given the rival of a trial that they keep" {
  rollout = apply(three_rivals(100, 0, 0), [Tester { id: "ann", status: :protected }])
  expect rollout.has(0, 0, 0) and not rollout.has(0, 2, 0)
}

test "each pair that a protected tester can't keep is a conflict" {
  people: List<Tester> = [
    Tester { id: "ann", status: :existing },
    Tester { id: "bob", status: :protected },
  ]
  plan = three_rivals(100, 100, 100)
  _ = apply(plan, people) catch conflicts {
    expect conflicts.all == [
      Conflict { tester: "bob", first: "x", second: "y" },
      Conflict { tester: "bob", first: "x", second: "z" },
      Conflict { tester: "bob", first: "y", second: "z" },
    ]
    return
  }

  panic("the plan was accepted")
}
