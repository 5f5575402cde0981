import ./conflicts { Conflict }
import ./sample_plans { carrier, plan_of, set, trial }
import ./slots { Percent }

test "a new tester has no old group" {
  rollout = apply(plan_of([trial("dark-mode", 100, [0])]), [
    Tester { id: "ann", status: :existing },
    Tester { id: "bob", status: :new },
  ])
  expect rollout.had(0, 0) and not rollout.had(1, 0)
}

test "a protected tester stays in at 0%, and out at 100%" (id: Text) {
  plan = plan_of([trial("retired", 100, [0]), trial("launched", 0, [100])])
  rollout = apply(plan, [Tester { id, status: :protected }])
  expect rollout.has(0, 0, 0) and not rollout.has(0, 1, 0)
}

// The exclusive trials x, y and z, with these old percentages. The plan gives everyone z.
fn three_rivals(x: Percent, y: Percent, z: Percent) -> Plan {
  plan_of(
    [trial("x", x, [0]), trial("y", y, [0]), trial("z", z, [100])],
    [set("s", [("x", 30), ("y", 30), ("z", 30)])],
  )
}

test "a protected tester isn't given the rival of a trial that they keep" {
  rollout = apply(three_rivals(100, 0, 0), [Tester { id: "ann", status: :protected }])
  expect rollout.has(0, 0, 0) and not rollout.has(0, 2, 0)
}

test "each pair that a protected tester can't keep is a conflict" {
  people: List<Tester> = [
    Tester { id: "ann", status: :existing },
    Tester { id: "bob", status: :protected },
  ]
  plan = three_rivals(100, 100, 100)
  _ = apply(plan, people) catch refusal {
    expect refusal.all == [
      Conflict { tester: "bob", first: "x", second: "y", cause: :protected },
      Conflict { tester: "bob", first: "x", second: "z", cause: :protected },
      Conflict { tester: "bob", first: "y", second: "z", cause: :protected },
    ]
    return
  }

  panic("the plan was accepted")
}

test "staff have no conflict over what they have today, or over rivals that are at 0%" {
  rollout = apply(three_rivals(100, 100, 0), [Tester { id: "ann", status: :staff }])
  expect rollout.had(0, 0) and rollout.had(0, 1)
  expect not rollout.has(0, 0, 0) and not rollout.has(0, 1, 0) and rollout.has(0, 2, 0)
}

fn crowd() -> List<Tester> {
  List.filled_by(600, n => Tester {
    id: "tester-{n}",
    status: if n % 3 == 0 { :new } else { :existing },
  })
}

test "a trial at its carry has just today's testers, and new ones by their usual slots" (
  carry: Carry,
) {
  rollout = apply(plan_of([trial("x", 20, [carry], carry)]), crowd())
  for tester, person in rollout.testers() {
    expect rollout.has(tester, 0, 0)
      == if person.status == :new {
        rollout.is_selected(tester, 0, 0)
      } else {
        rollout.had(tester, 0)
      }
  }
}

test "rivals at their carries give each of today's testers just one that they had" {
  (x, y): (Carry, Carry) = each((1, 1), (60, 39), (1, 40))
  plan = plan_of([carrier("y", y, y), carrier("x", x, x)], [set("s", [("x", 60), ("y", 40)])])
  rollout = apply(plan, crowd())
  for tester, person in rollout.testers() {
    if person.status == :new { continue }
    had = [0, 1].filter(trial => rollout.had(tester, trial))
    has = [0, 1].filter(trial => rollout.has(tester, trial, 0))
    expect has.size == min(had.size, 1) and has.all(trial => had.has(trial))
  }
}
