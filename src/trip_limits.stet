// Turns the rule on long trips into limits on teams, which the search can count.
//
// Of the waiting teams that are far from someone in a group, at most one can join that group.
// Without this, the search would try every order of two pots to learn that a remote team's group
// can't be filled from both.
import ./rules { Group, Places, Rule, Rules, Team, Zones }
import ./rules { count_in, is_ending, is_in, keeps, zone_is_within_set }
import ./trips { Trip, is_at, trips_are_apart }

// Returns none if there are no long trips, which spares each step a copy of the rules.
pub fn with_trip_limits(rules: Rules, places: [Group?]) -> Rules? {
  claim if result is some(limited) { limited.group_count == rules.group_count }
  claim if result is some(limited) {
    every ending: Places {
      is_ending(limited, places, ending) == is_ending(rules, places, ending)
    }
  }

  if rules.long_trips.is_empty() { return none }
  var limits = List<Rule>()
  for group in 0..rules.group_count {
    limit = limit_for(rules, places, group)
    if limit.teams.size > 1 { limits.push(limit) }
  }

  Rules { ..rules, all: rules.all + limits }
}

// This group is zone 0, and the others take any number of the teams. Only the search sees this
// rule.
fn limit_for(rules: Rules, places: [Group?], group: Group) -> Rule {
  require group < rules.group_count
  claim every ending: Places {
    if is_ending(rules, places, ending) { keeps(result, ending) }
  }

  teams = far_from(rules.long_trips, places, group)
  zone_of = List<Size>.filled_by(rules.group_count, other => if other == group { 0 } else { 1 })
  limit = Rule {
    kind: :trip_limit,
    teams,
    zones: Zones { scope: none, zone_of, count: 2 },
    least: 0,
    most: [1, teams.size],
  }

  prove every ending: Places {
    if is_ending(rules, places, ending) { keeps(limit, ending) }
  } by {
    one_can_join(rules, places, ending, group, limit)
    zone_is_within_set(limit, ending, 1)
  }

  limit
}

// Returns the waiting teams that are far from a team in this group.
fn far_from(trips: [Trip], places: [Group?], group: Group) -> Set<Team> {
  claim every team in result {
    any trip in trips { would_bring(team, trip, places, group) }
  }

  var teams = Set<Team>()
  for trip in trips {
    if places[trip.first] == group and places[trip.second] is none { teams.add(trip.second) }
    if places[trip.second] == group and places[trip.first] is none { teams.add(trip.first) }
  }

  teams
}

// The team is waiting at one end of the trip, and the other end is in the group.
spec fn would_bring(team: Int, trip: Trip, places: [Group?], group: Int) -> Bool {
  0 <= team < places.size
    and places[team] is none
    and ((trip.first == team and is_at(places, trip.second, group))
      or (trip.second == team and is_at(places, trip.first, group)))
}

// Two of these teams would each bring a trip of their own.
proof fn one_can_join(rules: Rules, places: [Group?], ending: [Group?], group: Group, limit: Rule) {
  require is_ending(rules, places, ending), group < rules.group_count
  require every other, zone in limit.zones.zone_of { zone != 0 or other == group }
  require every team in limit.teams {
    any trip in rules.long_trips { would_bring(team, trip, places, group) }
  }

  claim count_in(limit, ending, 0) <= 1

  joined = range_list(0, ending.size).filter(team => is_in(limit, ending, team, 0))
  if joined.size > 1 {
    prove joined[0] != joined[1]
    prove is_in(limit, ending, joined[0], 0) and is_in(limit, ending, joined[1], 0)
    if rules.long_trips.first_where(trip => would_bring(joined[0], trip, places, group))
          is some(one)
        and rules.long_trips.first_where(trip => would_bring(joined[1], trip, places, group))
          is some(other) {
      trips_are_apart(rules.long_trips, ending, group, one, other)
    }
  }
}
