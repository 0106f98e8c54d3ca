// What it means to keep the rules, to finish a draw and to have an option. Only claims use this.
part of rules

pub spec fn is_member(
  teams: Set<Team>,
  zones: Zones,
  places: [Group?],
  team: Int,
  zone: Int,
) -> Bool {
  0 <= team < places.size
    and teams.has(team)
    and places[team] is some(group)
    and group < zones.zone_of.size
    and zones.zone_of[group] == zone
}

// How many of these teams are in a zone.
pub spec fn in_zone(teams: Set<Team>, zones: Zones, places: [Group?], zone: Int) -> Int {
  range_list(0, places.size).count(team => is_member(teams, zones, places, team, zone))
}

// Whether the team is one of the rule's, and has been placed in this zone.
pub spec fn is_in(rule: Rule, places: [Group?], team: Int, zone: Int) -> Bool {
  is_member(rule.teams, rule.zones, places, team, zone)
}

pub spec fn count_in(rule: Rule, places: [Group?], zone: Int) -> Int {
  range_list(0, places.size).count(team => is_in(rule, places, team, zone))
}

pub spec fn keeps(rule: Rule, places: [Group?]) -> Bool {
  every zone in 0..rule.zones.count {
    rule.least <= count_in(rule, places, zone) <= rule.most[zone]
  }
}

// Every team is in a group, and every rule is kept.
pub spec fn is_finished(rules: Rules, places: [Group?]) -> Bool {
  (every place in places { place is some(group) and group < rules.group_count })
    and keeps_trips(rules.long_trips, places, rules.group_count)
    and every rule in rules.all { keeps(rule, places) }
}

// No team that has a group in `earlier` has been moved in `later`.
pub spec fn follows(later: [Group?], earlier: [Group?]) -> Bool {
  later.size == earlier.size
    and every team in 0..earlier.size { earlier[team] is none or later[team] == earlier[team] }
}

pub spec fn is_ending(rules: Rules, places: [Group?], ending: [Group?]) -> Bool {
  follows(ending, places) and is_finished(rules, ending)
}

// There's no way at all to place the waiting teams.
pub spec fn is_dead_end(rules: Rules, places: [Group?]) -> Bool {
  every ending: Places { not is_ending(rules, places, ending) }
}

// A waiting team can't enter a group whose zone already has all that the rule allows.
pub spec fn bars(rule: Rule, places: [Group?], team: Int, group: Int) -> Bool {
  rule.teams.has(team)
    and 0 <= group < rule.zones.zone_of.size
    and count_in(rule, places, rule.zones.zone_of[group]) >= rule.most[rule.zones.zone_of[group]]
}

// A team's options are its own group if it has one, and otherwise those that no rule bars it from.
pub spec fn is_option(rules: Rules, places: [Group?], team: Int, group: Int) -> Bool {
  if not 0 <= team < places.size { return false }
  if places[team] is some(own) { return own == group }
  not trips_bar(rules.long_trips, places, team, group)
    and every rule in rules.all { not bars(rule, places, team, group) }
}

pub spec fn are_options(options: [List<Bool>], rules: Rules, places: [Group?]) -> Bool {
  options.size == places.size
    and (every row in options { row.size == rules.group_count })
    and every team in 0..places.size {
      every group in 0..rules.group_count {
        options[team][group] == is_option(rules, places, team, group)
      }
    }
}
