// A draw in progress, which places one team at a time.
import ./rules { Group, Places, Rules, Team, bars, is_dead_end, is_ending }
import ./search
import ./trips { trips_bar }

pub type Draw {
  pub readonly rules: Rules,
  pub readonly places: Places,
  pub readonly ending: Places,
}
  // A draw is never stuck, because it always knows one way to finish.
  claim is_ending(@rules, @places, @ending)

pub type Impossible {}
pub type OutOfTime {}

// Why a team didn't enter a group. `barred` holds the position of a rule in `Rules.all`.
pub type Skip = barred(Size) | long_trips | dead_end

// `skipped` has an entry for each group before the one that the team entered.
pub data Placement { group: Group, skipped: List<Skip> }

pub spec fn is_true(skip: Skip, rules: Rules, places: [Group?], team: Team, group: Group) -> Bool {
  match skip {
    :barred(at) => at < rules.all.size and bars(rules.all[at], places, team, group)
    :long_trips => trips_bar(rules.long_trips, places, team, group)
    :dead_end => is_dead_end(rules, places.with_item_at(team, group))
  }
}

// Starts with the hosts in their groups.
pub fn Draw.start(rules: Rules, hosts: Places, may_go_on: fn() -> Bool) -> Draw {
  claim if succeeds { identical(result.rules, rules) and result.places == hosts }
  claim if fails Impossible(_) { is_dead_end(rules, hosts) }

  match search.look_ahead(rules, hosts, may_go_on) {
    :ending(ending) => Draw { rules, places: hosts, ending }
    :dead_end => fail Impossible {}
    :unknown => fail OutOfTime {}
  }
}

// Puts a waiting team in the first group that's legal and still lets the draw finish.
pub fn Draw.place(edit self, team: Team, may_go_on: fn() -> Bool) -> Placement {
  require team < @places.size and @places[team] is none
  claim identical(@rules, old @rules)
  claim if fails { @places == old @places }

  // This team is placed, and no other is placed or moved.
  claim if succeeds { @places == (old @places).with_item_at(team, result.group) }

  // However the draw might have finished, it wouldn't have had the team in an earlier group.
  claim if succeeds {
    every ending: Places {
      if is_ending(@rules, old @places, ending) and ending[team] is some(group) {
        result.group <= group
      }
    }
  }

  claim if succeeds {
    result.skipped.size == result.group and every group in 0..result.group {
      is_true(result.skipped[group], @rules, old @places, team, group)
    }
  }

  known_group = @ending[team] else panic("an ending places every team")
  var skipped = List<Skip>(), ending = copy @ending, group: Group = 0
  while group < known_group {
    invariant skipped.size == group and group <= known_group and ending == @ending
    invariant every earlier in 0..group {
      is_true(skipped[earlier], @rules, @places, team, earlier)
    }

    if barring_rule(@rules, @places, team, group) is some(at) {
      skipped.push(:barred(at))
    } else if not trips.open_groups(@rules.long_trips, @places, team, @rules.group_count)[group] {
      skipped.push(:long_trips)
    } else {
      var trial = copy @places
      trial[team] = group
      match search.look_ahead(@rules, trial, may_go_on) {
        :ending(found) => {
          ending = found
          break
        }
        :dead_end => skipped.push(:dead_end)
        :unknown => fail OutOfTime {}
      }
    }

    group += 1
  }

  prove every other: Places {
    if is_ending(@rules, @places, other) and other[team] is some(own) { group <= own }
  } by {
    rules.endings_use_options(@rules, @places, other, team)
    if other[team] is some(own) {
      prove is_ending(@rules, @places.with_item_at(team, own), other)
    }
  }

  @places[team] = group
  @ending = ending
  Placement { group, skipped }
}

// Returns the position of the first rule that keeps the team out of this group.
fn barring_rule(rules: Rules, places: [Group?], team: Team, group: Group) -> Size? {
  claim if result is some(at) {
    at < rules.all.size and bars(rules.all[at], places, team, group)
  }

  claim if result is none {
    every rule in rules.all { not bars(rule, places, team, group) }
  }

  for at, rule in rules.all {
    zone = rule.zones.zone_of[group]
    if rule.teams.has(team) and rule.counts(places)[zone] >= rule.most[zone] { return at }
  }

  none
}

pub fn Draw.is_complete(self) -> Bool {
  claim result == rules.is_finished(@rules, @places)

  @places.all(place => place is not none)
}
