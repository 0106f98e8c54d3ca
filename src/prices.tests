import ./fixtures { numbered_pots }
import ./rules { Zones }
import ./trips { Trip }

const nobody: Places = [none, none, none]

fn is_ruled_out(rule: Rule, places: Places, prices: List<Int>) -> Bool {
  rules = Rules { group_count: rule.zones.zone_of.size, all: [rule] }
  rule_out(rules, rules.options(places), [prices], proof_only(places))
}

test "three teams don't fit in two groups that take one each" {
  rule = Rule.maximum("Africa", Set.of([0, 1, 2]), Zones.groups(2), 1)
  expect is_ruled_out(rule, nobody, [1, 1])
  expect not is_ruled_out(rule, nobody, [1, 0])
}

test "a negative price shows that two teams can't supply three groups" {
  expect is_ruled_out(Rule.minimum("Europe", Set.of([0, 1]), Zones.groups(3), 1), nobody, [
    -1, -1, -1,
  ])
}

test "a team with no options needs no prices" {
  expect is_ruled_out(
    Rule.maximum("Africa", Set.of([0, 1, 2]), Zones.groups(2), 1),
    [0, 1, none],
    [0, 0],
  )
}

test "no prices rule out a draw that can finish" (a: i32, b: i32, c: i32) {
  expect not is_ruled_out(Rule.pot("1", Set.of([0, 1, 2]), Zones.groups(3)), nobody, [a, b, c])
}

// Two groups and three pots, where team t is in pot t / 2. Team 5 is far from these teams.
fn are_lineups_ruled_out(far: List<Team>, prices: Prices, purses: List<Int>) -> Bool {
  rules = numbered_pots(2, 3, long_trips: far.map(team => Trip { first: team, second: 5 }))
  places: Places = List.filled(6, none)
  lineups = Lineups.of(rules, 6, 100) else panic("there are few lineups")
  rule_out_lineups(rules, rules.options(places), lineups, prices, purses, proof_only(places))
}

test "a purse shows that a team is in no lineup" {
  free: Prices = List.filled(3, [0, 0])
  expect are_lineups_ruled_out([0, 1, 2, 3], free, [0, 0, 0, 0, 0, 1])
  expect not are_lineups_ruled_out([0, 1, 2, 3], free, [1, 1, 1, 1, 1, 1])
}

test "no prices and purses rule out lineups that can finish" (
  prices: [[i8; 2]; 3],
  purses: [i8; 6],
) {
  expect not are_lineups_ruled_out(
    [0, 1, 2],
    prices.map(row => row.map(it => Int(it))),
    purses.map(it => Int(it)),
  )
}
