import ./rules { Rule }

// Two groups and two pots, where teams 0 and 1 are in the first pot.
fn two_by_two(rule: Rule) -> Rules {
  pots = [Rule.pot("1", Set.of([0, 1]), 2), Rule.pot("2", Set.of([2, 3]), 2)]
  Rules { group_count: 2, all: [pots[0], pots[1], rule] }
}

test "finds the only ending" {
  rules = two_by_two(Rule.maximum("Asia", Set.of([0, 2]), 2, 1))
  expect look_ahead(rules, [0, none, none, none], () => true) == :ending([0, 1, 1, 0])
}

test "sees that a legal placement leaves the last team without a place" {
  rules = two_by_two(Rule.maximum("Asia", Set.of([0, 2]), 2, 1))
  expect look_ahead(rules, [0, 1, none, 1], () => true) == :dead_end
}

test "sees that a group can't reach its minimum" {
  rules = two_by_two(Rule.minimum("Asia", Set.of([0, 2]), 2, 1))
  expect look_ahead(rules, [0, 1, none, 1], () => true) == :dead_end
}

test "gives no verdict once it's told to stop" {
  rules = two_by_two(Rule.maximum("Asia", Set.of([0, 2]), 2, 1))
  expect look_ahead(rules, [0, none, none, none], () => false) == :unknown
}
