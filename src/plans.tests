import ./places { Weight }
import ./sample_plans { carrier, plan_of, set, trial }
import ./seats { Carry }
import ./slots { Percent }

test "a plan is read from JSON" {
  plan = parse(
    `{"stages": ["a", "b"], "trials": [{"name": "x", "old_percent": 5, "percents": [10, 100]}]}`
  )
  expect plan.stages == ["a", "b"]
  expect plan.trials == [Trial { name: "x", old_percent: 5, percents: [10, 100] }]
}

test "a value that's out of range, missing or misspelled is refused" {
  source = each(
    `{"stages": [], "trials": []}`,
    `{"stages": [" "], "trials": []}`,
    `{"stages": ["a"], "trials": [], "exclusiv": []}`,
    `{"stages": ["a"], "trials": [{"name": "x", "percents": [10]}]}`,
    `{"stages": ["a"], "trials": [{"name": "x", "old_percent": 0, "percents": [101]}]}`,
    `{"stages": ["a"], "trials": [{"name": "x", "old_percent": -1, "percents": [10]}]}`,
    `{"stages": ["a"], "trials": [{"name": "x", "old_percent": 0, "percents": [0.5]}]}`,
  )
  expect parse(source) fails json.Error { .. }
}

test "names are unique, and each stage has a percentage" {
  expect plan_of([], stages: ["a", "a"]) fails Mistake.repeated_stage("a")
  expect plan_of([trial("x", 0, [1]), trial("x", 0, [2])]) fails Mistake.repeated_trial("x")
  expect plan_of([trial("x", 0, [1, 2])]) fails Mistake.wrong_percent_count("x")
}

// The checksum 0 is in slot 39 of this trial's ring.
test "a tester is selected once the percentage passes their slot" {
  plan = plan_of([trial("dark-mode", 0, [39, 40])], stages: ["a", "b"])
  expect not plan.selects(0, 0, 0) and plan.selects(0, 0, 1)
}

fn with_sets(exclusive: List<ExclusiveSet>) -> Plan {
  plan_of([trial("x", 0, [1]), trial("y", 0, [1])], exclusive)
}

test "a set lists real trials, each of them once" {
  expect with_sets([set("s", [("x", 50), ("z", 50)])]) fails Mistake.unknown_trial("s", "z")
  expect with_sets([set("s", [("x", 50), ("x", 50)])]) fails Mistake.listed_twice("x")
  expect with_sets([set("s", [("x", 50)]), set("t", [("x", 50)])]) fails Mistake.listed_twice("x")
  expect with_sets([set("s", []), set("s", [])]) fails Mistake.repeated_set("s")
  expect with_sets([set("y", [("x", 50)])]) fails Mistake.borrowed_name("y")
}

test "weights can't add up to more than the ring" {
  shares = `[{"name": "x", "weight": 50}, {"name": "y", "weight": 51}]`
  source = `{"stages": ["a"], "trials": [], "exclusive": [{"name": "s", "trials": ` + shares + "}]}"
  expect parse(source) fails json.Error { path: "exclusive[0]", .. }
}

test "a trial keeps its testers when it heads a new set of the same name" (
  checksum: i32,
  percent: Percent,
) {
  trials: List<Trial> = [trial("x", 0, [percent]), trial("y", 0, [0])]
  in_set = plan_of(trials, [set("x", [("x", 50), ("y", 50)])])
  expect in_set.selects(checksum, 0, 0) == plan_of(trials).selects(checksum, 0, 0)
}

// The trials x and y have 30 and 70 slots, and these percentages at the second stage.
fn rivals_at(x: Percent, y: Percent) -> Plan {
  trials: List<Trial> = [trial("x", 0, [0, x]), trial("y", 0, [0, y])]
  plan_of(trials, [set("s", [("x", 30), ("y", 70)])], stages: ["a", "b"])
}

test "a plan gives each trial's ring, and its slots at a stage" {
  plan = rivals_at(20, 40)
  expect plan.ring_of(1) == "s" and plan.span_of(1, 1) == Span { first: 30, size: 40 }
  expect with_sets([]).ring_of(1) == "y"
}

test "a trial outgrows its weight only while its rival is off" {
  for x in 0..=100 {
    for y in 0..=100 {
      if (x <= 30 and y <= 70) or x == 0 or y == 0 {
        expect rivals_at(x, y).are_exclusive(0, 1)
      } else {
        expect rivals_at(x, y) fails Overlap { stage: "b", first: "x", second: "y" }
      }
    }
  }
}

test "a trial can grow into just the slots that a refusal says it can" (
  x_weight: Weight,
  y_weight: Weight,
  x: Percent,
  y: Percent,
) {
  // The weights are cut down to fit the ring.
  (x_end, y_end) = (min(x_weight, 99), min(x_weight + y_weight, 100))
  advice = Overlap { stage: "a", first: "x", second: "y" }.message()
  follows_advice = List.filled_by(100, slot => slot).all(slot => {
    x_fills = slot < x
    y_fills = (slot - x_end).floor_mod(100) < y
    if slot < x_end {
      not y_fills or (x == 0 and advice.contains("trials that are at 0%"))
    } else if slot < y_end {
      not x_fills or (y == 0 and advice.contains("trials that are at 0%"))
    } else {
      not (x_fills or y_fills) or advice.contains("unclaimed slots")
    }
  })

  trials: List<Trial> = [trial("x", 0, [x]), trial("y", 0, [y])]
  rivals = set("s", [("x", x_end), ("y", y_end - x_end)])
  if follows_advice {
    expect plan_of(trials, [rivals]).are_exclusive(0, 1)
  } else {
    expect plan_of(trials, [rivals]) fails Overlap { .. }
  }
}

test "rivals that fill their ring have every tester just once" (checksum: i32) {
  plan = rivals_at(30, 70)
  expect plan.selects(checksum, 0, 1) != plan.selects(checksum, 1, 1)
}

test "a carry is a whole number from 1 to 99" {
  before = `{"stages": ["a"], "trials": [{"name": "x", "old_percent": 5, "percents": [0], "carry": `
  for carry in [1, 99] {
    expect parse(before + "{carry}" + "}]}").trials[0].carry == carry
  }

  for carry in ["0", "100", "-1", "1.5", `"60"`, "true", "null"] {
    expect parse(before + carry + "}]}") fails json.Error { path: "trials[0].carry", .. }
  }
}

test "a carry needs an old_percent above 0" {
  expect plan_of([trial("x", 0, [0], carry: 1)]) fails Mistake.nothing_to_carry("x")
}

// The trials x and y have 30 and 70 slots, and z is by itself.
fn rivals_carrying(x: Carry?, y: Carry?, percent: Percent = 0) -> Plan {
  plan_of(
    [carrier("y", y, percent), carrier("z", 99), carrier("x", x, percent)],
    [set("s", [("x", 30), ("y", 70)])],
  )
}

test "a carry is at most its trial's weight, and a set's carries leave a slot over" {
  expect rivals_carrying(30, 69).are_exclusive(0, 2)
  expect rivals_carrying(none, 70).are_exclusive(0, 2)
  expect rivals_carrying(31, none) fails Mistake.carry_above_weight("x")
  expect rivals_carrying(30, 70) fails Mistake.too_much_carried("s")
}

test "a trial's carry is named ahead of its set's, and both ahead of an overlap" {
  expect rivals_carrying(31, 71, 50) fails Mistake.carry_above_weight("y")
  expect rivals_carrying(30, 70, 50) fails Mistake.too_much_carried("s")
  expect rivals_carrying(30, 69, 50) fails Overlap { .. }
}

test "a ring's carried slots come in rising order, whatever the order of the trials" {
  plan = rivals_carrying(20, 69)
  expect plan.carried_on_ring(each(0, 2)) == [
    Carried { trial: 2, span: Span { first: 0, size: 20 } },
    Carried { trial: 0, span: Span { first: 30, size: 69 } },
  ]
  expect plan.carried_on_ring(1) == [Carried { trial: 1, span: Span { first: 0, size: 99 } }]
  expect rivals_carrying(none, none).carried_on_ring(0).is_empty()
}
