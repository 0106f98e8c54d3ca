// Lemmas about counting a rule's teams in its zones.
part of rules

// Looking only at the options loses no ending.
pub proof fn endings_use_options(rules: Rules, places: [Group?], ending: [Group?], team: Int) {
  require is_ending(rules, places, ending), 0 <= team < places.size
  claim ending[team] is some(group) and is_option(rules, places, team, group)

  if places[team] is none and ending[team] is some(group) {
    prove rules.long_trips.count(trip => trips.would_hold(trip, places, team, group))
      <= trips.trips_in(rules.long_trips, ending, group)
    prove every rule in rules.all { not bars(rule, places, team, group) } by {
      if rule.teams.has(team) {
        count_grows(rule, places, ending, team, rule.zones.zone_of[group])
      }
    }
  }
}

proof fn count_grows(rule: Rule, places: [Group?], ending: [Group?], team: Int, zone: Int) {
  require follows(ending, places), is_in(rule, ending, team, zone), places[team] is none
  claim count_in(rule, places, zone) < count_in(rule, ending, zone)

  placed = places.with_item_at(team, ending[team])
  teams = range_list(0, places.size)
  count_differs_at(
    teams,
    team,
    t => is_in(rule, places, t, zone),
    t => is_in(rule, placed, t, zone),
  )
}

proof fn counts_one_team(rule: Rule, places: [Group?], team: Team, zone: Int) {
  require every member in rule.teams { member == team }
  claim count_in(rule, places, zone) == Int(is_in(rule, places, team, zone))

  if is_in(rule, places, team, zone) {
    count_differs_at(
      range_list(0, places.size),
      team,
      _ => false,
      t => is_in(rule, places, t, zone),
    )
  }
}

pub proof fn zone_is_within_set(rule: Rule, places: [Group?], zone: Int) {
  claim count_in(rule, places, zone) <= rule.teams.size

  members = range_list(0, places.size).filter(team => is_in(rule, places, team, zone))
  pigeonhole(members, team => team, rule.teams.keys().map(team => Int(team)))
}

// Two teams from one pot never share a group, and two paired teams never share a zone.
pub proof fn are_kept_apart(rule: Rule, places: [Group?], first: Team, second: Team, zone: Int) {
  require keeps(rule, places), every most in rule.most { most == 1 }, first != second
  claim not (is_in(rule, places, first, zone) and is_in(rule, places, second, zone))

  if is_in(rule, places, first, zone) and is_in(rule, places, second, zone) {
    earlier = places.with_item_at(second, none)
    count_grows(rule, earlier, places, second, zone)
    prove is_in(rule, earlier, first, zone)
    prove count_in(rule, earlier, zone) >= 1
  }
}

// A pairing is kept exactly when no two of its teams share a zone.
pub proof fn pairing_means_apart(rule: Rule, places: Places) {
  require rule.least == 0, every most in rule.most { most == 1 }
  claim keeps(rule, places) == every first: Team {
    every second: Team {
      first == second or not share_zone(rule, places, first, second)
    }
  }

  if keeps(rule, places) {
    prove every first: Team {
      every second: Team {
        first == second or not share_zone(rule, places, first, second)
      }
    } by {
      if first != second
          and first < places.size
          and places[first] is some(group)
          and group < rule.zones.zone_of.size {
        are_kept_apart(rule, places, first, second, rule.zones.zone_of[group])
      }
    }
  } else if range_list(0, rule.zones.count).find_where(zone => count_in(rule, places, zone) > 1)
      is some(zone) {
    present = range_list(0, places.size).filter(team => is_in(rule, places, team, zone))
    prove present[0] != present[1]
  }
}

pub spec fn share_zone(rule: Rule, places: [Group?], first: Int, second: Int) -> Bool {
  0 <= first < places.size
    and rule.teams.has(first)
    and places[first] is some(group)
    and group < rule.zones.zone_of.size
    and is_in(rule, places, second, rule.zones.zone_of[group])
}
