import ./rules { Zones }

const nobody: Places = [none, none, none]

fn is_ruled_out(rule: Rule, places: Places, prices: List<Int>) -> Bool {
  rules = Rules { group_count: rule.zone_of.size, all: [rule] }
  rule_out(rules, rules.options(places), [prices], proof_only(places))
}

test "three teams don't fit in two groups that take one each" {
  rule = Rule.maximum("Africa", Set.of([0, 1, 2]), Zones.groups(2), 1)
  expect is_ruled_out(rule, nobody, [1, 1])
  expect not is_ruled_out(rule, nobody, [1, 0])
}

test "a negative price shows that two teams can't supply three groups" {
  expect is_ruled_out(Rule.minimum("Europe", Set.of([0, 1]), Zones.groups(3), 1), nobody, [
    -1, -1, -1,
  ])
}

test "a team with no options needs no prices" {
  expect is_ruled_out(
    Rule.maximum("Africa", Set.of([0, 1, 2]), Zones.groups(2), 1),
    [0, 1, none],
    [0, 0],
  )
}

test "no prices rule out a draw that can finish" (a: i32, b: i32, c: i32) {
  expect not is_ruled_out(Rule.pot("1", Set.of([0, 1, 2]), Zones.groups(3)), nobody, [a, b, c])
}
