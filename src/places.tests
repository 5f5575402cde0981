import ./sample_plans { set }

test "a set's trials share its ring, in the order that they're listed" {
  sets = [set("layout", [("tabs", 30), ("sidebar", 69), ("cards", 1)])]
  (name, first) = each(("tabs", 0), ("sidebar", 30), ("cards", 99))
  expect place_of(name, sets)
    == Place { set: 0, ring: "layout", seed: slots.seed_for("layout"), first }
}

test "any other trial has a ring of its own" {
  expect place_of("dark-mode", [set("layout", [("tabs", 30)])])
    == Place { set: none, ring: "dark-mode", seed: slots.seed_for("dark-mode"), first: 0 }
}

test "a trial that's added at the end of a set moves no other" {
  before = [set("layout", [("tabs", 30), ("sidebar", 30)])]
  after = [set("layout", [("tabs", 30), ("sidebar", 30), ("cards", 40)])]
  name = each("tabs", "sidebar")
  expect place_of(name, before) == place_of(name, after)
}
