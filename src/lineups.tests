import random
import ./fixtures { numbered_pots }
import ./model { Model, Per, numbers }
import ./tournament

// Days, halves or quarters may happen to be the groups themselves.
fn is_each_group(small: Model, per: Per) -> Bool { small.parts(per).size == small.groups }

// Returns every way to take a team from each pot that keeps the model's rules within one group.
fn listed_lineups(small: Model) -> List<List<Int>> {
  var lineups: List<List<Int>> = [[]]
  for pot in 0..small.pots {
    lineups =
      lineups.flat_map(start => numbers(small.groups).map(at => start + [pot * small.groups + at]))
  }

  lineups.filter(teams => small.rules().all(rule => {
    count = teams.count(team => small.is_under(rule, team))
    match rule {
      :at_most(_, per, most) if is_each_group(small, per) => count <= most
      :at_least(_, per, least) if is_each_group(small, per) => count >= least
      :pairing(per, _) if is_each_group(small, per) => count <= 1
      :long_trips => small.distant_pairs(teams).size <= 1
      else => true
    }
  }))
}

test "the highest worth and the chances are those of a list of every lineup" {
  var empty = 0
  for seed in 0..1000 {
    var rng = random.new(seed)
    small = if seed % 4 == 0 {
      Model.generate_tight(edit rng)
    } else {
      Model.generate_special(edit rng)
    }

    cup = tournament.parse(small.file()) catch _ { continue }
    lineups = Lineups.of(cup.rules(), cup.entries.size, 10_000) else panic("it's small")
    worths = cup.entries.map(_ => if rng.chance(0.85) { some(rng.between(-9, 9)) } else { none })
    listed = listed_lineups(small).filter(teams => teams.all(team => worths[team] is not none))
    totals = listed.map(teams => teams.filter_map(team => worths[team]).sum())
    expect lineups.highest_worth(worths) == totals.max()

    // A lineup's weight is 2 to the power of its worth.
    chances = lineups.chances(worths.map(worth => worth.map(it => F64(2).powi(it)) else 0.0))
    var whole = 0.0, parts = List.filled(chances.size, 0.0)
    for at, teams in listed {
      whole += F64(2).powi(totals[at])
      for team in teams { parts[team] += F64(2).powi(totals[at]) }
    }

    for team, chance in chances {
      expect (chance - if listed.is_empty() { 0.0 } else { parts[team] / whole }).abs() < 1e-9
    }

    if listed.is_empty() { empty += 1 }
  }

  expect 20 < empty < 500
}

// Each of 30 pots has two teams, and the first two teams of all are far from the last.
fn thirty_pots() -> Rules {
  numbered_pots(2, 30, long_trips: [Trip { first: 0, second: 59 }, Trip { first: 1, second: 59 }])
}

test "a billion lineups of teams that are alike take few forks, and no more than are allowed" {
  lineups = Lineups.of(thirty_pots(), 60, 100) else panic("the paths merge")
  expect Lineups.of(thirty_pots(), 60, lineups.fork_count()) == lineups
  expect Lineups.of(thirty_pots(), 60, lineups.fork_count() - 1) is none
}

test "weights that overflow or vanish give no chances" {
  lineups = Lineups.of(thirty_pots(), 60, 100) else panic("the paths merge")
  weight = each(0.0, 1e-20, 1e20, F64.infinity())
  expect lineups.chances(List.filled(60, weight)) == List.filled(60, 0.0)
}
