import ./plans { Draft, Trial }

test "a new tester has no old group" {
  trial = Trial { name: "dark-mode", old_percent: 100, percents: [0] }
  rollout = apply(Plan(Draft { stages: ["a"], trials: [trial] }), [
    Tester { id: "ann", status: :existing },
    Tester { id: "bob", status: :new },
  ])
  expect rollout.had(0, 0) and not rollout.had(1, 0)
}
