// Guides the search, by spreading each waiting team over its options in fractions.
//
// A sweep scales the shares in each zone to fit that zone's rule, and then scales each team's
// shares to add up to 1 (iterative proportional fitting). If some fractions keep all the rules, the
// sweeps settle on them, and a large share marks a promising placement. If none do, the same zones
// are scaled in every sweep, and the logarithms of those factors are prices that show the dead end.
//
// That sees little of the long trips, so there's a second kind of round. Each of its sweeps starts
// from the teams' chances of being in each group's lineup, which keeps the rule on long trips. It
// scales them in the same way, and passes the factors on to the lineups' weights. The teams' own
// factors then give the purses that go with the prices.
//
// Nothing here has to be right. A poor guess or a rounding error can only slow the search down.
import ./lineups { Lineups }
import ./prices { Prices }
import ./rules { Group, Rule, Rules, Team }

const sweeps_in_a_round = 8

// Keeps the numbers finite when a zone needs a team that can't reach it.
const largest_factor = 16.0

// No option's share falls below this, so that it can still grow back.
const smallest_share = 1e-9

// The shares have settled when the zones are off by less than this many teams in all.
const tolerance = 0.05

// A lineup's teams are all weighted anew at once, so they divide a step between them. From 2 up,
// the weights could swing back and forth forever.
const lineup_step = 1.9

// Prices are whole numbers, so that they can be checked exactly.
const price_unit = 1e6

// One rule's waiting teams, and how many of them each zone needs and has room for.
type Remainder { teams: List<Team>, needs: List<F64>, room: List<F64> }

pub type Shares {
  rows: List<List<F64>>,
  remainders: List<Remainder>,
  pub readonly is_settled: Bool = false,
}

// The lineups, with a weight for each team in each group that says how likely it is there. The
// weights are handed down from one step of the search to the next, which then has less to fit.
pub type WeightedLineups { pub readonly lineups: Frozen<Lineups>, weights: List<List<F64>> }

pub fn WeightedLineups.new(
  take lineups: Lineups,
  group_count: Size,
  team_count: Size,
) -> WeightedLineups {
  WeightedLineups {
    lineups: Frozen.of(lineups),
    weights: List.filled(group_count, List.filled(team_count, 1.0)),
  }
}

// A placed team's row is empty.
pub fn Shares.new(rules: Rules, places: [Group?], options: [List<Bool>]) -> Shares {
  var rows = List<List<F64>>()
  for team, place in places {
    rows.push(if place is none { options[team].map(is_option => F64(Int(is_option))) } else { [] })
  }

  for edit row in rows { normalize(edit row) }
  Shares { rows, remainders: rules.all.map(rule => remainder(rule, places)) }
}

fn remainder(rule: Rule, places: [Group?]) -> Remainder {
  counts = rule.counts(places)
  Remainder {
    teams: rule.teams.keys().filter(team => places[team] is none),
    needs: counts.map(count => F64(rule.least - count)),
    room: List.filled_by(rule.zones.count, zone => F64(rule.most[zone] - counts[zone])),
  }
}

// Runs a few sweeps, and returns the prices that they suggest.
pub fn Shares.run_round(edit self, rules: Rules) -> Prices {
  @run_sweeps(rules, tolerance, (edit shares, edit products) => {
    error = shares.fit_rules(rules, edit products)
    for edit row in shares.rows { normalize(edit row) }
    error
  })
}

// Runs a few sweeps that start from the lineups, and returns the prices and purses that they
// suggest. A team's purse is larger the more that its shares had to be scaled up.
pub fn Shares.run_lineup_round(
  edit self,
  rules: Rules,
  options: [List<Bool>],
  edit weighted: WeightedLineups,
) -> (Prices, List<Int>) {
  var team_products = List.filled(@rows.size, 1.0)

  // The teams can be off here, as well as the zones, so there's twice the tolerance.
  prices = @run_sweeps(rules, 2.0 * tolerance, (edit shares, edit products) => {
    chances = List.filled_by(rules.group_count, group => weighted.chances(options, group))
    shares.start_from(chances)
    zone_error = shares.fit_rules(rules, edit products)
    team_error = shares.fit_teams(edit team_products)
    weighted.move_toward(shares.rows, chances)
    zone_error + team_error
  })

  (prices, team_products.map(product => -price_for(product)))
}

// Sweeps until the round is over or the shares have settled, and returns a price for each zone. A
// sweep multiplies each zone's product by its factor, and returns how many teams it was off by.
fn Shares.run_sweeps(
  edit self,
  rules: Rules,
  allowed_error: F64,
  sweep: fn(edit Shares, edit [List<F64>]) -> F64,
) -> Prices {
  var products = rules.all.map(rule => List.filled(rule.zones.count, 1.0))
  for _ in 0..sweeps_in_a_round {
    error = sweep(edit self, edit products)
    @is_settled = error < allowed_error
    if @is_settled { break }
  }

  products.map(row => row.map(product => price_for(product)))
}

// `chances` has a row for each group.
fn Shares.start_from(edit self, chances: [List<F64>]) {
  for team, edit row in @rows {
    for group, edit share in row { share = chances[group][team] }
  }
}

// Scales each waiting team's shares toward a total of 1, multiplies `products` by the factors that
// it used, and returns how much the totals were off by.
fn Shares.fit_teams(edit self, edit products: [F64]) -> F64 {
  var error = 0.0
  for team, edit row in @rows {
    if row.is_empty() { continue }
    var total = 0.0
    for share in row { total += share }
    error += (total - 1.0).abs()
    factor = (1.0 / total).clamp(1.0 / largest_factor, largest_factor)
    products[team] *= factor
    for edit share in row { share *= factor }
  }

  error
}

// Returns each team's chance of being in the group.
fn WeightedLineups.chances(self, options: [List<Bool>], group: Group) -> List<F64> {
  var weights = copy @weights[group]
  for team, is_option in options {
    if not is_option[group] { weights[team] = 0.0 }
  }

  @lineups.chances(weights)
}

// Changes the weights that gave these `chances`, so that the next ones are nearer to the shares.
fn WeightedLineups.move_toward(edit self, rows: [List<F64>], chances: [List<F64>]) {
  step = lineup_step * F64(chances.size) / F64(rows.size)
  for team, row in rows {
    for group, share in row {
      if share > 0.0 {
        @weights[group][team] *= (share / chances[group][team]).pow(step)
      }
    }
  }
}

fn price_for(product: F64) -> Int {
  (-product.ln() * price_unit).to_int() else panic("each factor is positive and finite")
}

fn Shares.fit_rules(edit self, rules: Rules, edit products: [List<F64>]) -> F64 {
  var error = 0.0
  for at, rule in rules.all {
    error += fit(edit @rows, rule, @remainders[at], edit products[at])
  }

  error
}

// Scales the shares to fit one rule, multiplies `products` by the factors that it used, and returns
// how many teams the zones were off by.
fn fit(edit rows: [List<F64>], rule: Rule, remainder: Remainder, edit products: [F64]) -> F64 {
  var totals = List.filled(rule.zones.count, 0.0)
  for team in remainder.teams {
    for group, share in rows[team] { totals[rule.zones.zone_of[group]] += share }
  }

  var factors = List.filled(rule.zones.count, 1.0), error = 0.0
  for zone, total in totals {
    // A need comes first, so that it's priced even if the rule hasn't enough teams to meet it.
    target = max(min(total, remainder.room[zone]), remainder.needs[zone])
    error += (target - total).abs()
    if target != total {
      factors[zone] =
        (target / max(total, smallest_share)).clamp(1.0 / largest_factor, largest_factor)
      products[zone] *= factors[zone]
    }
  }

  if error == 0.0 { return error }
  for team in remainder.teams {
    for group, zone in rule.zones.zone_of { rows[team][group] *= factors[zone] }
  }

  error
}

fn normalize(edit row: [F64]) {
  var total = 0.0
  for share in row { total += share }
  for edit share in row {
    if share > 0.0 { share = max(share / total, smallest_share) }
  }
}

// How sure the shares are of where a waiting team belongs, from 0 to 1.
pub fn Shares.certainty(self, team: Team) -> F64 {
  var largest = 0.0
  for share in @rows[team] { largest = max(largest, share) }
  largest
}

// Returns every group, with the most promising for a waiting team first.
pub fn Shares.ranking(self, team: Team, group_count: Size) -> List<Group> {
  claim result.size == group_count
  claim every group in 0..group_count { result.has(group) }

  List<Group>.filled_by(group_count, group => Size(group)).sorted_by(group => -@rows[team][group])
}
