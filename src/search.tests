import random
import ./model { Model }
import ./tournament
import ./rules { Rule, Zones }
import ./trips { Trip }

// Two groups and two pots, where teams 0 and 1 are in the first pot.
fn two_by_two(rule: Rule) -> Rules {
  pots = [
    Rule.pot("1", Set.of([0, 1]), Zones.groups(2)),
    Rule.pot("2", Set.of([2, 3]), Zones.groups(2)),
  ]
  Rules { group_count: 2, all: [pots[0], pots[1], rule] }
}

test "finds the only ending" {
  rules = two_by_two(Rule.maximum("Asia", Set.of([0, 2]), Zones.groups(2), 1))
  expect look_ahead(rules, [0, none, none, none], () => true) == :ending([0, 1, 1, 0])
}

test "sees that a legal placement leaves the last team without a place" {
  rules = two_by_two(Rule.maximum("Asia", Set.of([0, 2]), Zones.groups(2), 1))
  expect look_ahead(rules, [0, 1, none, 1], () => true) == :dead_end
}

test "sees that a group can't reach its minimum" {
  rules = two_by_two(Rule.minimum("Asia", Set.of([0, 2]), Zones.groups(2), 1))
  expect look_ahead(rules, [0, 1, none, 1], () => true) == :dead_end
}

test "gives no verdict once it's told to stop" {
  rules = two_by_two(Rule.maximum("Asia", Set.of([0, 2]), Zones.groups(2), 1))
  expect look_ahead(rules, [0, none, none, none], () => false) == :unknown
}

fn teams_in(from: Size, to: Size) -> Set<Team> {
  Set.of(List.filled_by(to - from, at => Size(from + at)))
}

// Sixteen groups and four pots, where team t is in pot t / 16.
fn sixteen_by_four(others: List<Rule>) -> Rules {
  pots =
    List.filled_by(4, pot => Rule.pot("{pot}", teams_in(16 * pot, 16 * pot + 16), Zones.groups(16)))
  Rules { group_count: 16, all: pots + others }
}

fn within_steps(steps: Int, rules: Rules, places: Places) -> Outlook {
  var left = steps
  look_ahead(rules, places, () => {
    left -= 1
    left >= 0
  })
}

// Backtracking alone would try about 16! arrangements in each of the next four tests.
test "sees at once that a region has one team too many" {
  rules = sixteen_by_four([Rule.maximum("Africa", teams_in(24, 41), Zones.groups(16), 1)])
  expect within_steps(20, rules, List.filled(64, none)) == :dead_end
}

test "sees at once that a region has one team too few" {
  rules = sixteen_by_four([Rule.minimum("Europe", teams_in(24, 39), Zones.groups(16), 1)])
  expect within_steps(20, rules, List.filled(64, none)) == :dead_end
}

test "sees at once that a minimum is out of reach, however far" {
  teams = each(teams_in(0, 0), teams_in(0, 20))
  rules = sixteen_by_four([
    Rule.minimum("Europe", teams, Zones.groups(16), each(2, 70_000_000_000_000_000)),
  ])
  expect within_steps(20, rules, List.filled(64, none)) == :dead_end
}

test "sees at once that two regions need the same place" {
  // The last pot is half African and half Asian, and its place in group 0 is open to neither.
  africa = Rule.maximum("Africa", teams_in(48, 56).union(Set.of([0])), Zones.groups(16), 1)
  asia = Rule.maximum("Asia", teams_in(56, 64).union(Set.of([16])), Zones.groups(16), 1)
  var places: Places = List.filled(64, none)
  (places[0], places[16]) = (0, 0)
  expect within_steps(20, sixteen_by_four([africa, asia]), places) == :dead_end
  places[16] = 1
  expect within_steps(500, sixteen_by_four([africa, asia]), places) is :ending(_)
}

test "refutes a triangle of pairings, which counting can't" {
  half_of = List.filled_by(16, group => Size(group / 8))
  pairs: List<List<Team>> = [[20, 40], [40, 60], [60, 20], [1, 2], [3, 17]]
  pairings = pairs.map(pair => Rule.pairing(Set.of(pair), Zones {
    scope: :half,
    zone_of: half_of,
    count: 2,
  }))

  expect within_steps(500, sixteen_by_four(pairings), List.filled(64, none)) == :dead_end
}

fn with_remote_team(remote: Team, others: Set<Team>) -> Rules {
  Rules {
    ..sixteen_by_four([]),
    long_trips: others.map(other => Trip { first: other, second: remote }),
  }
}

test "soon sees that a team can't be far from the whole of two pots" {
  nobody: Places = List.filled(64, none)
  expect within_steps(500, with_remote_team(63, teams_in(0, 32)), nobody) == :dead_end
  expect within_steps(500, with_remote_team(63, teams_in(0, 31)), nobody) is :ending(ending)
    and ending[31] == ending[63]
}

test "sees at once that hosts have filled a group with two long trips" {
  var places: Places = List.filled(64, none)
  for host in [0, 16, 32, 48] { places[host] = 0 }
  expect within_steps(2, with_remote_team(48, Set.of([0, 16])), places) == :dead_end
}

// A small tournament seldom gets as far as the lineups, so this starts with them.
test "an attempt with lineups agrees with a model that lists every draw" {
  set_time_limit(120s)
  var endings = 0, dead_ends = 0
  for seed in 0..2000 {
    var rng = random.new(seed)
    small = Model.generate_special(edit rng)
    cup = tournament.parse(small.file()) catch _ { continue }
    (rules, places) = (cup.rules(), cup.hosts())
    if rules.long_trips.is_empty() { continue }
    draws = small.all_draws().filter(draw => small.keeps(small.rules(), draw))
    effort = Effort { difficulty: List.filled(places.size, 0), rounds: 8 }
    outlook = explore_lineups(rules, places, effort, 10, () => true)
    if outlook is :ending(ending) {
      expect draws.has(ending.filter_map(place => place.map(group => Int(group))))
      endings += 1
    } else {
      expect outlook is :dead_end and draws.is_empty()
      dead_ends += 1
    }
  }

  expect endings > 100 and dead_ends > 100
}
