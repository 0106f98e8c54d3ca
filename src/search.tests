import random
import ./fixtures { Steps, numbered_pots, team_range }
import ./model { Model }
import ./tournament
import ./rules { Rule, Zones }
import ./trips { Trip }

test "finds the only ending" {
  rules = numbered_pots(2, 2, [Rule.maximum("Asia", Set.of([0, 2]), Zones.groups(2), 1)])
  expect look_ahead(rules, [0, none, none, none], () => true) == :ending([0, 1, 1, 0])
}

test "sees that a legal placement leaves the last team without a place" {
  rules = numbered_pots(2, 2, [Rule.maximum("Asia", Set.of([0, 2]), Zones.groups(2), 1)])
  expect look_ahead(rules, [0, 1, none, 1], () => true) == :dead_end
}

test "sees that a group can't reach its minimum" {
  rules = numbered_pots(2, 2, [Rule.minimum("Asia", Set.of([0, 2]), Zones.groups(2), 1)])
  expect look_ahead(rules, [0, 1, none, 1], () => true) == :dead_end
}

test "gives no verdict once it's told to stop" {
  rules = numbered_pots(2, 2, [Rule.maximum("Asia", Set.of([0, 2]), Zones.groups(2), 1)])
  expect look_ahead(rules, [0, none, none, none], () => false) == :unknown
}

fn within_steps(left: Int, rules: Rules, places: Places) -> Outlook {
  var steps = Steps { left }
  look_ahead(rules, places, () => steps.may_go_on())
}

// Backtracking alone would try about 16! arrangements in each of the next four tests.
test "sees at once that a region has one team too many" {
  rules = numbered_pots(16, 4, [Rule.maximum("Africa", team_range(24, 41), Zones.groups(16), 1)])
  expect within_steps(20, rules, List.filled(64, none)) == :dead_end
}

test "sees at once that a region has one team too few" {
  rules = numbered_pots(16, 4, [Rule.minimum("Europe", team_range(24, 39), Zones.groups(16), 1)])
  expect within_steps(20, rules, List.filled(64, none)) == :dead_end
}

test "sees at once that a minimum is out of reach, however far" {
  teams = each(team_range(0, 0), team_range(0, 20))
  rules = numbered_pots(16, 4, [
    Rule.minimum("Europe", teams, Zones.groups(16), each(2, 70_000_000_000_000_000)),
  ])
  expect within_steps(20, rules, List.filled(64, none)) == :dead_end
}

test "sees at once that two regions need the same place" {
  // The last pot is half African and half Asian, and its place in group 0 is open to neither.
  africa = Rule.maximum("Africa", team_range(48, 56).union(Set.of([0])), Zones.groups(16), 1)
  asia = Rule.maximum("Asia", team_range(56, 64).union(Set.of([16])), Zones.groups(16), 1)
  var places: Places = List.filled(64, none)
  (places[0], places[16]) = (0, 0)
  expect within_steps(20, numbered_pots(16, 4, [africa, asia]), places) == :dead_end
  places[16] = 1
  expect within_steps(500, numbered_pots(16, 4, [africa, asia]), places) is :ending(_)
}

test "refutes a triangle of pairings, which counting can't" {
  half_of = List.filled_by(16, group => Size(group / 8))
  pairs: List<List<Team>> = [[20, 40], [40, 60], [60, 20], [1, 2], [3, 17]]
  pairings = pairs.map(pair => Rule.pairing(Set.of(pair), Zones {
    scope: :half,
    zone_of: half_of,
    count: 2,
  }))

  expect within_steps(500, numbered_pots(16, 4, pairings), List.filled(64, none)) == :dead_end
}

fn with_remote_team(remote: Team, others: Set<Team>) -> Rules {
  numbered_pots(16, 4, long_trips: others.map(other => Trip { first: other, second: remote }))
}

test "soon sees that a team can't be far from the whole of two pots" {
  nobody: Places = List.filled(64, none)
  expect within_steps(500, with_remote_team(63, team_range(0, 32)), nobody) == :dead_end
  expect within_steps(500, with_remote_team(63, team_range(0, 31)), nobody) is :ending(ending)
    and ending[31] == ending[63]
}

test "sees at once that hosts have filled a group with two long trips" {
  var places: Places = List.filled(64, none)
  for host in [0, 16, 32, 48] { places[host] = 0 }
  expect within_steps(2, with_remote_team(48, Set.of([0, 16])), places) == :dead_end
}

// A small tournament seldom gets as far as the lineups, so this starts with them.
test "an attempt with lineups agrees with a model that lists every draw" {
  set_time_limit(120s)
  var endings = 0, dead_ends = 0
  for seed in 0..2000 {
    var rng = random.new(seed)
    small = Model.generate_special(edit rng)
    cup = tournament.parse(small.file()) catch _ { continue }
    (rules, places) = (cup.rules(), cup.hosts())
    if rules.long_trips.is_empty() { continue }
    draws = small.all_draws().filter(draw => small.keeps(small.rules(), draw))
    effort = Effort { difficulty: List.filled(places.size, 0), rounds: 8 }
    outlook = explore_lineups(rules, places, effort, 10, () => true)
    if outlook is :ending(ending) {
      expect draws.has(ending.filter_map(place => place.map(group => Int(group))))
      endings += 1
    } else {
      expect outlook is :dead_end and draws.is_empty()
      dead_ends += 1
    }
  }

  expect endings > 100 and dead_ends > 100
}
