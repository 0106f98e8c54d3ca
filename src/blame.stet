// Finds the few rules that cause a dead end, so that it can be explained.
part blame_proof

import ./draw { Placement }
import ./rules { Group, Places, Rules, Team, follows, is_dead_end, is_ending, keeps }
import ./search { Outlook }
import ./trips { keeps_trips }

// The rules that cause a dead end. If the search for them `is_cut_short`, some may play no part.
pub data Culprits { rules: Rules, is_cut_short: Bool }

// The places that a team would have left by entering a group, and why they can't be finished.
pub data DeadEnd { places: Places, culprits: Culprits }

// Finds the culprits for each group that the team skipped as a dead end. `before` is from before it
// was placed.
pub fn dead_ends(
  rules: Rules,
  before: [Group?],
  team: Team,
  placed: Placement,
  may_go_on: fn() -> Bool,
) -> Map<Group, DeadEnd> {
  var found = Map<Group, DeadEnd>()
  for group, skip in placed.skipped {
    if skip is not :dead_end { continue }
    var places = copy before
    places[team] = group
    found[group] = DeadEnd { culprits: culprits(rules, places, may_go_on), places }
  }

  found
}

// Drops each rule that the dead end doesn't need. The pots always stay, and so does a
// rule that there's no time to try.
pub fn culprits(rules: Rules, places: [Group?], may_go_on: fn() -> Bool) -> Culprits {
  claim if is_dead_end(rules, places) { is_dead_end(result.rules, places) }
  claim result.rules.group_count == rules.group_count
  claim every rule in result.rules.all { rules.all.has(rule) }
  claim result.rules.long_trips.is_empty() or result.rules.long_trips == rules.long_trips
  claim every rule in rules.all {
    if rule.kind is :pot(_) { result.rules.all.has(rule) }
  }

  // Unless it's cut short, the dead end needs every rule that's left, apart from the pots.
  claim result.is_cut_short or are_needed_from(result.rules, places, 0)
  claim result.is_cut_short or are_trips_needed(result.rules, places)
  claim if result.is_cut_short { search.has_time returned false }

  var found = Culprits { rules, is_cut_short: false }
  if not rules.long_trips.is_empty() {
    _ = found.try_fewer(Rules { ..rules, long_trips: [] }, places, may_go_on)
  }

  for at in reverse 0..rules.all.size {
    invariant found.is_cut_short or are_needed_from(found.rules, places, at)

    if found.rules.all[at].kind is :pot(_) { continue }
    var others = copy found.rules.all
    _ = others.remove(at)
    fewer = Rules {
      group_count: rules.group_count,
      all: others,
      long_trips: found.rules.long_trips,
    }

    spec tried = fewer
    outlook = found.try_fewer(fewer, places, may_go_on)
    proof if outlook is :ending(ending) {
      ending_shows_need(found.rules, tried, places, at, ending)
    }
  }

  found
}

// Goes on with `fewer` rules if they still cause the dead end. Otherwise the rule that they leave
// out stays, either because it's needed or because there was no time to tell.
fn Culprits.try_fewer(
  edit self,
  take fewer: Rules,
  places: [Group?],
  may_go_on: fn() -> Bool,
) -> Outlook {
  outlook = search.look_ahead(fewer, places, may_go_on)
  match outlook {
    :dead_end => @rules = fewer
    :ending(_) => {}
    :unknown => @is_cut_short = true
  }

  outlook
}
