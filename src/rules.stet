// The rules of a draw, and the checks of them. Teams and groups are numbered from 0.
part rules_spec, rules_proof

import ./trips { Trip, keeps_trips, trips_bar }

pub type Team = Size
pub type Group = Size

// The group of each team, or none for a team that's still waiting.
pub type Places = List<Group?>

// What a rule divides the groups into, and what a pairing over those parts is called.
pub table Scope | pairing: Str {
  group         | "different groups"
  day           | "different days"
  half          | "opposite halves"
  quarter       | "different quarters"
}

// The zone that each group is in. The zones are usually a scope's groups, days, halves or quarters.
// They have no scope if they just set some groups apart from all the others, as a restriction's do.
pub data Zones { scope: Scope?, zone_of: List<Size>, count: Size }
  where every zone in zone_of { zone < count }

// Each group is its own zone.
pub fn Zones.groups(count: Size) -> Zones {
  Zones { scope: :group, zone_of: List<Size>.filled_by(count, group => Size(group)), count }
}

// Where a rule came from, which only matters when it's put into words. A `trip_limit` is one that
// the search works out from the long trips.
pub type Kind =
  | pot(Text)
  | restriction(List<Group>)
  | maximum(Text)
  | minimum(Text)
  | pairing
  | trip_limit

// Every rule has the same form. It divides the groups into zones, and each zone has to end up with
// between `least` and its own `most` of the rule's teams.
pub data Rule { kind: Kind, teams: Set<Team>, zones: Zones, least: Size, most: List<Size> }
  where most.size == zones.count

// `all` has every rule but the one on long trips, which comes after them in an explanation.
pub data Rules { group_count: Size, all: List<Rule>, long_trips: List<Trip> = [] }
  where every rule in all { rule.zones.zone_of.size == group_count }

// Each group gets exactly one of these teams.
pub fn Rule.pot(name: Str, teams: Set<Team>, groups: Zones) -> Rule {
  claim every places: Places {
    keeps(result, places)
      == every group in 0..groups.count { in_zone(teams, groups, places, group) == 1 }
  }

  for_each_zone(:pot(name), teams, groups, 1, 1)
}

// No zone gets more than `most` of these teams.
pub fn Rule.maximum(name: Str, teams: Set<Team>, zones: Zones, most: Size) -> Rule {
  claim every places: Places {
    keeps(result, places)
      == every zone in 0..zones.count { in_zone(teams, zones, places, zone) <= most }
  }

  for_each_zone(:maximum(name), teams, zones, 0, most)
}

// Each zone gets at least `least` of these teams.
pub fn Rule.minimum(name: Str, teams: Set<Team>, zones: Zones, least: Size) -> Rule {
  claim every places: Places {
    keeps(result, places)
      == every zone in 0..zones.count { in_zone(teams, zones, places, zone) >= least }
  }

  rule = for_each_zone(:minimum(name), teams, zones, least, teams.size)
  prove every places: Places {
    every zone in 0..zones.count { in_zone(teams, zones, places, zone) <= teams.size }
  } by {
    zone_is_within_set(rule, places, zone)
  }

  rule
}

// No two of these teams share a zone.
pub fn Rule.pairing(teams: Set<Team>, zones: Zones) -> Rule {
  claim result.teams == teams and result.zones == zones
  claim result.least == 0 and every most in result.most { most == 1 }

  for_each_zone(:pairing, teams, zones, 0, 1)
}

// The team is in none of the other groups.
pub fn Rule.restriction(team: Team, groups: List<Group>, group_count: Size) -> Rule {
  claim every places: Places {
    keeps(result, places)
      == if places.get(team) is some(some(own)) and own < group_count {
        groups.has(own)
      } else {
        true
      }
  }

  zone_of = List<Size>.filled_by(group_count, group => if groups.has(Size(group)) { 1 } else { 0 })
  rule = Rule {
    kind: :restriction(groups),
    teams: Set.of([team]),
    zones: Zones { scope: none, zone_of, count: 2 },
    least: 0,
    most: [0, 1],
  }

  prove every places: Places {
    count_in(rule, places, 0) == Int(is_in(rule, places, team, 0))
      and count_in(rule, places, 1) <= 1
  } by {
    counts_one_team(rule, places, team, 0)
  }

  rule
}

fn for_each_zone(kind: Kind, teams: Set<Team>, zones: Zones, least: Size, most: Size) -> Rule {
  claim every places: Places {
    keeps(result, places)
      == every zone in 0..zones.count { least <= in_zone(teams, zones, places, zone) <= most }
  }

  Rule { kind, teams, zones, least, most: List.filled(zones.count, most) }
}

// Returns how many of the rule's teams have been placed in each zone.
pub fn Rule.counts(self, places: [Group?]) -> List<Int> {
  claim result.size == @zones.count
  claim every zone in 0..@zones.count { result[zone] == count_in(self, places, zone) }

  var counts = List.filled(@zones.count, 0)
  for team, place in places {
    invariant every zone in 0..@zones.count {
      counts[zone] == range_list(0, team).count(other => is_in(self, places, other, zone))
    }

    if place is some(group) and @teams.has(team) { counts[@zones.zone_of[group]] += 1 }
  }

  counts
}

pub fn Rules.are_met_by(self, places: [Group?]) -> Bool {
  claim result == is_finished(self, places)

  if not places.all(place => place is some(group) and group < @group_count) { return false }
  for rule in @all {
    counts = rule.counts(places)
    for zone in 0..rule.zones.count {
      if not rule.least <= counts[zone] <= rule.most[zone] { return false }
    }
  }

  trips.are_kept(@long_trips, places, @group_count)
}

// Returns a row for each team, which says for each group whether it's one of the team's options.
pub fn Rules.options(self, places: [Group?]) -> List<List<Bool>> {
  claim are_options(result, self, places)

  counts = @all.map(rule => rule.counts(places))
  var options = List<List<Bool>>()
  for team, place in places {
    if place is some(own) {
      options.push(List.filled_by(@group_count, group => group == own))
    } else {
      options.push(@legal_groups(counts, team, places))
    }
  }

  options
}

fn Rules.legal_groups(self, counts: [List<Int>], team: Team, places: [Group?]) -> List<Bool> {
  proved require counts.size == @all.size
  proved require every at, rule in @all {
    counts[at].size == rule.zones.count
      and every zone in 0..rule.zones.count { counts[at][zone] == count_in(rule, places, zone) }
  }

  claim result.size == @group_count
  claim every group in 0..@group_count {
    result[group]
      == (not trips_bar(@long_trips, places, team, group)
        and every rule in @all { not bars(rule, places, team, group) })
  }

  var is_legal = trips.open_groups(@long_trips, places, team, @group_count)
  for at, rule in @all {
    if not rule.teams.has(team) { continue }
    for group, zone in rule.zones.zone_of {
      if counts[at][zone] >= rule.most[zone] { is_legal[group] = false }
    }
  }

  is_legal
}
