// Why no ending can pay more than `most_collected`, whatever the prices are.
part of prices

spec fn price(prices: Prices, at: Int, zone: Int) -> Int {
  if 0 <= at < prices.size and 0 <= zone < prices[at].size { prices[at][zone] } else { 0 }
}

// What the rule at position `at` charges a team for being in a group.
spec fn charge(rules: Rules, prices: Prices, at: Int, team: Int, group: Int) -> Int {
  if not (0 <= at < rules.all.size and 0 <= group < rules.group_count) { return 0 }
  if rules.all[at].teams.has(team) {
    price(prices, at, rules.all[at].zones.zone_of[group])
  } else {
    0
  }
}

spec fn bill(rules: Rules, prices: Prices, team: Int, group: Int) -> Int {
  range_list(0, rules.all.size).sum(at => charge(rules, prices, at, team, group))
}

spec fn group_in(ending: [Group?], team: Int) -> Int {
  if 0 <= team < ending.size and ending[team] is some(group) { group } else { -1 }
}

spec fn paid_by(rules: Rules, prices: Prices, ending: [Group?], team: Int) -> Int {
  bill(rules, prices, team, group_in(ending, team))
}

spec fn paid_to(rules: Rules, prices: Prices, ending: [Group?], at: Int) -> Int {
  range_list(0, ending.size).sum(team => charge(rules, prices, at, team, group_in(ending, team)))
}

spec fn zone_limit(rule: Rule, zone: Int, each_pays: Int) -> Int {
  if not 0 <= zone < rule.zones.count { return 0 }
  each_pays * if each_pays > 0 { rule.most[zone] } else { rule.least }
}

spec fn rule_limit(rules: Rules, prices: Prices, at: Int) -> Int {
  if not 0 <= at < rules.all.size { return 0 }
  rule = rules.all[at]
  range_list(0, rule.zones.count).sum(zone => zone_limit(rule, zone, price(prices, at, zone)))
}

spec fn income_limit(rules: Rules, prices: Prices) -> Int {
  range_list(0, rules.all.size).sum(at => rule_limit(rules, prices, at))
}

// What the teams pay is the same whether it's added up by team or by rule.
proof fn income_is_limited(rules: Rules, prices: Prices, ending: [Group?]) {
  require is_finished(rules, ending)
  claim range_list(0, ending.size).sum(team => paid_by(rules, prices, ending, team))
    <= income_limit(rules, prices)

  positions = range_list(0, rules.all.size)
  sum_by_rows_or_columns(
    range_list(0, ending.size),
    positions,
    (team, at) => charge(rules, prices, at, team, group_in(ending, team)),
    team => paid_by(rules, prices, ending, team),
    at => paid_to(rules, prices, ending, at),
  )
  prove every at in 0..rules.all.size {
    paid_to(rules, prices, ending, at) <= rule_limit(rules, prices, at)
  } by {
    rule_income_is_limited(rules, prices, ending, at)
  }
}

spec fn paid_in(rule: Rule, each_pays: Int, ending: [Group?], team: Int, zone: Int) -> Int {
  if is_in(rule, ending, team, zone) { each_pays } else { 0 }
}

// What one rule collects is the same whether it's added up by team or by zone.
proof fn rule_income_is_limited(rules: Rules, prices: Prices, ending: [Group?], at: Int) {
  require is_finished(rules, ending), 0 <= at < rules.all.size
  claim paid_to(rules, prices, ending, at) <= rule_limit(rules, prices, at)

  rule = rules.all[at]
  teams = range_list(0, ending.size)
  zones = range_list(0, rule.zones.count)
  prove every team in 0..ending.size {
    charge(rules, prices, at, team, group_in(ending, team))
      == zones.sum(zone => paid_in(rule, price(prices, at, zone), ending, team, zone))
  } by {
    pays_one_zone(rule, prices, at, ending, team, rule.zones.count)
  }

  prove every zone in 0..rule.zones.count {
    price(prices, at, zone) * count_in(rule, ending, zone)
      == teams.sum(team => paid_in(rule, price(prices, at, zone), ending, team, zone))
  } by {
    all_pay_the_same(rule, price(prices, at, zone), ending, zone, ending.size)
  }

  sum_by_rows_or_columns(
    teams,
    zones,
    (team, zone) => paid_in(rule, price(prices, at, zone), ending, team, zone),
    team => charge(rules, prices, at, team, group_in(ending, team)),
    zone => price(prices, at, zone) * count_in(rule, ending, zone),
  )
  sum_le(
    zones,
    zone => price(prices, at, zone) * count_in(rule, ending, zone),
    zone => zone_limit(rule, zone, price(prices, at, zone)),
  )
}

proof fn pays_one_zone(rule: Rule, prices: Prices, at: Int, ending: [Group?], team: Int, end: Int) {
  require 0 <= group_in(ending, team) < rule.zones.zone_of.size
  claim range_list(0, end).sum(zone => paid_in(rule, price(prices, at, zone), ending, team, zone))
    == if rule.teams.has(team) and rule.zones.zone_of[group_in(ending, team)] < end {
      price(prices, at, rule.zones.zone_of[group_in(ending, team)])
    } else {
      0
    }
}

proof fn all_pay_the_same(rule: Rule, each_pays: Int, ending: [Group?], zone: Int, end: Int) {
  claim range_list(0, end).sum(team => paid_in(rule, each_pays, ending, team, zone))
    == each_pays * range_list(0, end).count(team => is_in(rule, ending, team, zone))
}

// What the team hands to a group, once it has paid its bill.
spec fn left_by(
  rules: Rules,
  prices: Prices,
  purses: [Int],
  ending: [Group?],
  team: Int,
  group: Int,
) -> Int {
  if is_at(ending, team, group) and purses.get(team) is some(purse) {
    purse - bill(rules, prices, team, group)
  } else {
    0
  }
}

spec fn left_to(rules: Rules, prices: Prices, purses: [Int], ending: [Group?], group: Int) -> Int {
  range_list(0, ending.size).sum(team => left_by(rules, prices, purses, ending, team, group))
}

// Every purse goes to the zones and the groups.
proof fn purses_are_spent(rules: Rules, prices: Prices, purses: [Int], ending: [Group?]) {
  require is_finished(rules, ending), purses.size == ending.size
  claim purses.sum()
    == range_list(0, ending.size).sum(team => paid_by(rules, prices, ending, team))
      + range_list(0, rules.group_count).sum(group => left_to(rules, prices, purses, ending, group))

  teams = range_list(0, ending.size)
  groups = range_list(0, rules.group_count)
  prove every team in 0..ending.size {
    (purses.get(team) else 0) - paid_by(rules, prices, ending, team)
      == groups.sum(group => left_by(rules, prices, purses, ending, team, group))
  } by {
    leaves_to_one_group(rules, prices, purses, ending, team, rules.group_count)
  }

  sum_by_rows_or_columns(
    teams,
    groups,
    (team, group) => left_by(rules, prices, purses, ending, team, group),
    team => (purses.get(team) else 0) - paid_by(rules, prices, ending, team),
    group => left_to(rules, prices, purses, ending, group),
  )
}

proof fn leaves_to_one_group(
  rules: Rules,
  prices: Prices,
  purses: [Int],
  ending: [Group?],
  team: Int,
  end: Int,
) {
  require 0 <= team < purses.size, 0 <= group_in(ending, team)
  claim range_list(0, end).sum(group => left_by(rules, prices, purses, ending, team, group))
    == if group_in(ending, team) < end {
      purses[team] - paid_by(rules, prices, ending, team)
    } else {
      0
    }
}
