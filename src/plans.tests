fn trial(name: Name, percents: List<Percent>) -> Trial { Trial { name, old_percent: 0, percents } }

test "a plan is read from JSON" {
  plan = parse(
    `{"stages": ["a", "b"], "trials": [{"name": "x", "old_percent": 5, "percents": [10, 100]}]}`
  )
  expect plan.stages == ["a", "b"]
  expect plan.trials == [Trial { name: "x", old_percent: 5, percents: [10, 100] }]
}

test "a value that's out of range, missing or misspelled is refused" {
  source = each(
    `{"stages": [], "trials": []}`,
    `{"stages": [" "], "trials": []}`,
    `{"stages": ["a"], "trials": [], "exclusiv": []}`,
    `{"stages": ["a"], "trials": [{"name": "x", "percents": [10]}]}`,
    `{"stages": ["a"], "trials": [{"name": "x", "old_percent": 0, "percents": [101]}]}`,
    `{"stages": ["a"], "trials": [{"name": "x", "old_percent": -1, "percents": [10]}]}`,
    `{"stages": ["a"], "trials": [{"name": "x", "old_percent": 0, "percents": [0.5]}]}`,
  )
  expect parse(source) fails json.Error { .. }
}

test "names are unique, and each stage has a percentage" {
  expect Plan(Draft { stages: ["a", "a"], trials: [] }) fails Mistake.repeated_stage("a")
  expect Plan(Draft {
    stages: ["a"],
    trials: [trial("x", [1]), trial("x", [2])],
  }) fails Mistake.repeated_trial("x")

  expect Plan(Draft {
    stages: ["a"],
    trials: [trial("x", [1, 2])],
  }) fails Mistake.wrong_percent_count("x")
}

// The checksum 0 is in slot 39 of this trial's ring.
test "a tester is selected once the percentage passes their slot" {
  plan = Plan(Draft { stages: ["a", "b"], trials: [trial("dark-mode", [39, 40])] })
  expect not plan.selects(0, 0, 0) and plan.selects(0, 0, 1)
}
