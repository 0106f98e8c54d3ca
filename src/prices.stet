// Shows by counting that a draw can't finish, without trying any placements.
//
// Put a price on each zone of each rule, and charge each team for the zones that it ends up in. The
// rules limit how many teams a zone has, and so how much can be collected. If the teams would pay
// more than that even in their cheapest groups, there's no ending. A price of 1 on the last two
// groups with room for Africa shows that three African teams don't fit, and other prices add up
// such arguments over several pots, regions and pairings. Any prices at all are safe to try.
//
// That's `rule_out`, which takes each team by itself, and so misses teams that can't share a group.
// `rule_out_lineups` takes each group's whole lineup instead, which is slower but sees long trips.
part prices_proof

import ./lineups { Lineups, are_priced, worth_in, worth_of }
import ./rules { Group, Places, Rule, Rules, Team }
import ./rules {
  are_options, count_in, endings_use_options, is_dead_end, is_ending, is_finished, is_in,
}
import ./trips { is_at }

// A row for each rule, with a price for each of its zones. A price may be negative.
pub type Prices = List<List<Int>>

// `options` is `rules.options(places)`.
pub fn rule_out(
  rules: Rules,
  options: [List<Bool>],
  prices: Prices,
  places: ProofOnly<Places>,
) -> Bool {
  proved require are_options(options, rules, places)
  claim if result { is_dead_end(rules, places) }

  var least_paid = 0
  for team, is_option in options {
    invariant every ending: Places {
      if is_ending(rules, places, ending) {
        least_paid <= range_list(0, team).sum(other => paid_by(rules, prices, ending, other))
      }
    }

    prove every ending: Places {
      if is_ending(rules, places, ending) {
        ending[team] is some(group) and group < is_option.size and is_option[group]
      }
    } by {
      endings_use_options(rules, places, ending, team)
    }

    least_paid += cheapest(bills(rules, prices, team), is_option) else return true
  }

  prove every ending: Places {
    if is_ending(rules, places, ending) { least_paid <= income_limit(rules, prices) }
  } by {
    income_is_limited(rules, prices, ending)
  }

  least_paid > most_collected(rules, prices)
}

// Give each team a purse, from which it pays its bill and hands what's left to its group. A group
// can get no more than it would from its best lineup. If the purses hold more than the zones and
// the groups can take between them, there's no ending. Any purses at all are safe to try.
pub fn rule_out_lineups(
  rules: Rules,
  options: [List<Bool>],
  lineups: Lineups,
  prices: Prices,
  purses: [Int],
  places: ProofOnly<Places>,
) -> Bool {
  require purses.size == options.size
  proved require are_options(options, rules, places) and lineups.cover(rules, places)
  claim if result { is_dead_end(rules, places) }

  all_bills = List.filled_by(options.size, team => bills(rules, prices, Size(team)))
  var most_left = 0
  for group in 0..rules.group_count {
    invariant every ending: Places {
      if is_ending(rules, places, ending) {
        range_list(0, group).sum(done => left_to(rules, prices, purses, ending, done)) <= most_left
      }
    }

    left = List<Int?>.filled_by(options.size, team => if options[team][group] {
      purses[team] - all_bills[team][group]
    } else {
      none
    })

    prove every ending: Places {
      if is_ending(rules, places, ending) {
        lineups.have(ending, group)
          and are_priced(left, ending, group)
          and worth_in(left, ending, group, ending.size)
            == left_to(rules, prices, purses, ending, group)
      }
    } by {
      prove every team in 0..ending.size {
        not is_at(ending, team, group) or options[team][group]
      } by {
        endings_use_options(rules, places, ending, team)
      }

      sum_same(
        range_list(0, ending.size),
        team => worth_of(left, ending, group, team),
        team => left_by(rules, prices, purses, ending, team, group),
      )
    }

    most_left += lineups.highest_worth(left) else return true
  }

  prove every ending: Places {
    if is_ending(rules, places, ending) { purses.sum() - most_left <= income_limit(rules, prices) }
  } by {
    income_is_limited(rules, prices, ending)
    purses_are_spent(rules, prices, purses, ending)
  }

  purses.sum() - most_left > most_collected(rules, prices)
}

// Returns what the team would pay in each group.
fn bills(rules: Rules, prices: Prices, team: Team) -> List<Int> {
  claim result.size == rules.group_count
  claim every group in 0..rules.group_count { result[group] == bill(rules, prices, team, group) }

  var totals = List.filled(rules.group_count, 0)
  for at, rule in rules.all {
    if not rule.teams.has(team) { continue }
    for group, zone in rule.zones.zone_of { totals[group] += prices[at][zone] }
  }

  totals
}

fn cheapest(totals: [Int], is_option: [Bool]) -> Int? {
  require totals.size == is_option.size
  claim every group in 0..totals.size {
    if is_option[group] { result is some(lowest) and lowest <= totals[group] }
  }

  var lowest: Int? = none
  for group, total in totals {
    if is_option[group] { lowest = min(total, lowest else total) }
  }

  lowest
}

// The organizers choose the limits, so a price times a limit may not fit in an Int.
fn most_collected(rules: Rules, prices: Prices) -> i128 {
  claim result == income_limit(rules, prices)

  var total: i128 = 0
  for at, rule in rules.all {
    var from_rule: i128 = 0
    for zone in 0..rule.zones.count {
      invariant from_rule
        == range_list(0, zone).sum(other => zone_limit(rule, other, price(prices, at, other)))

      limit = if prices[at][zone] > 0 { rule.most[zone] } else { rule.least }
      from_rule += i128(prices[at][zone]) * i128(limit)
    }

    total += from_rule
  }

  total
}
