fn only(rule: Rule) -> Rules { Rules { group_count: rule.zones.zone_of.size, all: [rule] } }

test "a pot puts exactly one team in each group" {
  rules = only(Rule.pot("1", Set.of([0, 1]), Zones.groups(2)))
  expect rules.are_met_by([0, 1]) and rules.are_met_by([1, 0])
  expect not rules.are_met_by([0, 0])
}

test "a draw isn't finished while a team is waiting, or is in a group that doesn't exist" {
  rules = Rules { group_count: 2, all: [] }
  expect rules.are_met_by([0, 1])
  expect not rules.are_met_by([0, none]) and not rules.are_met_by([0, 2])
}

test "a region's limits only count that region's teams" {
  at_most_two = only(Rule.maximum("Europe", Set.of([0, 1, 2]), Zones.groups(2), 2))
  expect at_most_two.are_met_by([0, 0, 1, 0]) and not at_most_two.are_met_by([0, 0, 0, 1])

  at_least_one = only(Rule.minimum("Europe", Set.of([0, 1, 2]), Zones.groups(2), 1))
  expect at_least_one.are_met_by([0, 0, 1, 0]) and not at_least_one.are_met_by([0, 0, 0, 1])
}

test "paired teams can't share a half, even in different groups" {
  rules =
    only(Rule.pairing(Set.of([0, 1]), Zones { scope: :half, zone_of: [0, 0, 1, 1], count: 2 }))
  expect rules.are_met_by([1, 2]) and not rules.are_met_by([0, 1])
}

test "a waiting team's options leave out the groups that a rule bars it from" {
  pot = Rule.pot("1", Set.of([0, 1, 2, 3]), Zones.groups(4))
  halves = Rule.pairing(Set.of([0, 1]), Zones { scope: :half, zone_of: [0, 0, 1, 1], count: 2 })
  options = Rules { group_count: 4, all: [pot, halves] }.options([0, none, none, 3])
  expect options[0] == [true, false, false, false]
  expect options[1] == [false, false, true, false]
  expect options[2] == [false, true, true, false]
}
