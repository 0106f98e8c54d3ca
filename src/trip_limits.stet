// Turns the rule on long trips into limits on teams, which the search can count.
//
// Of the waiting teams that are far from someone in a group, at most one can join that group.
// Without this, the search would try every order of two pots to learn that a remote team's group
// can't be filled from both.
import ./rules { Group, Places, Rule, Rules, Team, is_ending }

pub fn with_trip_limits(rules: Rules, places: [Group?]) -> Rules {
  claim result.group_count == rules.group_count
  claim every ending: Places {
    is_ending(result, places, ending) == is_ending(rules, places, ending)
  }

  var limits = List<Rule>()
  for group in 0..rules.group_count {
    teams = far_from(rules, places, group)
    if teams.size > 1 { limits.push(one_in(group, teams, rules.group_count)) }
  }

  Rules { ..rules, all: rules.all + limits }
}

// Returns the waiting teams that are far from a team in this group.
fn far_from(rules: Rules, places: [Group?], group: Group) -> Set<Team> {
  var teams = Set<Team>()
  for trip in rules.long_trips {
    if places[trip.first] == group and places[trip.second] is none { teams.add(trip.second) }
    if places[trip.second] == group and places[trip.first] is none { teams.add(trip.first) }
  }

  teams
}

// This group takes at most one of the teams, and the others take any number. Only the search sees
// this rule, so it's never put into words.
fn one_in(group: Group, teams: Set<Team>, group_count: Size) -> Rule {
  zone_of = List<Size>.filled_by(group_count, other => if other == group { 0 } else { 1 })
  Rule { kind: :pairing(:group), teams, zone_of, zone_count: 2, least: 0, most: [1, teams.size] }
}
