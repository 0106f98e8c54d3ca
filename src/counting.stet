// The two ways in which a step of the search tries to show a dead end without going deeper. In
// both, a round on the shares suggests prices, and a proved count decides whether they show it.
import ./prices
import ./rules { Group, Places, Rules, are_options, is_dead_end }
import ./shares { Shares, WeightedLineups }

// Counting by team is quick. Counting by lineup also sees the long trips, but takes time for every
// fork, and has weights that it improves as it goes.
pub type Counting = by_team | by_lineup(WeightedLineups)

// It overlooks no way to finish from these places.
pub spec fn Counting.covers(self, rules: Rules, places: [Group?]) -> Bool {
  match self {
    :by_team => true
    :by_lineup(weighted) => weighted.lineups.cover(rules, places)
  }
}

// Runs one round on the shares, and returns whether that showed a dead end. Shares that have
// settled keep the rules, so their prices aren't worth trying.
pub fn Counting.rule_out(
  edit self,
  edit shares: Shares,
  rules: Rules,
  options: [List<Bool>],
  places: ProofOnly<Places>,
) -> Bool {
  proved require are_options(options, rules, places) and @covers(rules, places)
  claim @covers(rules, places)
  claim if result { is_dead_end(rules, places) }

  match edit self {
    :by_team => {
      suggested = shares.run_round(rules)
      not shares.is_settled and prices.rule_out(rules, options, suggested, places)
    }
    :by_lineup(weighted) => {
      (suggested, purses) = shares.run_lineup_round(rules, options, edit weighted)
      not shares.is_settled
        and prices.rule_out_lineups(rules, options, weighted.lineups, suggested, purses, places)
    }
  }
}
