// Finds the few rules that cause a dead end, so that it can be explained.
import ./rules { Group, Places, Rules, follows, is_dead_end, is_ending, keeps }
import ./search
import ./trips { keeps_trips }

// The rules that cause a dead end. If the search for them `is_cut_short`, some may play no part.
pub data Culprits { rules: Rules, is_cut_short: Bool }

// Drops each rule that the dead end doesn't need. The pots always stay, and so does a
// rule that there's no time to try.
pub fn culprits(rules: Rules, places: [Group?], may_go_on: fn() -> Bool) -> Culprits {
  claim if is_dead_end(rules, places) { is_dead_end(result.rules, places) }
  claim result.rules.group_count == rules.group_count
  claim every rule in result.rules.all { rules.all.has(rule) }
  claim result.rules.long_trips.is_empty() or result.rules.long_trips == rules.long_trips
  claim every rule in rules.all {
    if rule.kind is :pot(_) { result.rules.all.has(rule) }
  }

  // Unless it's cut short, the dead end needs every rule that's left, apart from the pots.
  claim result.is_cut_short or are_needed_from(result.rules, places, 0)
  claim result.is_cut_short or are_trips_needed(result.rules, places)
  claim if result.is_cut_short { search.has_time returned false }

  var needed = copy rules, is_cut_short = false
  if not rules.long_trips.is_empty() {
    fewer = Rules { ..rules, long_trips: [] }
    outlook = search.look_ahead(fewer, places, may_go_on)
    if outlook is :dead_end { needed = fewer }
    if outlook is :unknown { is_cut_short = true }
  }

  for at in reverse 0..rules.all.size {
    invariant is_cut_short or are_needed_from(needed, places, at)

    if needed.all[at].kind is :pot(_) { continue }
    var others = copy needed.all
    _ = others.remove(at)
    fewer = Rules { group_count: rules.group_count, all: others, long_trips: needed.long_trips }
    outlook = search.look_ahead(fewer, places, may_go_on)
    proof if outlook is :ending(ending) { ending_shows_need(needed, fewer, places, at, ending) }
    if outlook is :dead_end { needed = fewer }
    if outlook is :unknown { is_cut_short = true }
  }

  Culprits { rules: needed, is_cut_short }
}

// The draw could finish if it didn't have to keep the rule at this position.
spec fn is_needed(rules: Rules, places: [Group?], at: Int) -> Bool {
  any ending: Places {
    follows(ending, places)
      and (every place in ending { place is some(group) and group < rules.group_count })
      and keeps_trips(rules.long_trips, ending, rules.group_count)
      and every other, rule in rules.all { other == at or keeps(rule, ending) }
  }
}

spec fn are_needed_from(rules: Rules, places: [Group?], first: Int) -> Bool {
  every at, rule in rules.all {
    at < first or rule.kind is :pot(_) or is_needed(rules, places, at)
  }
}

// If there's a rule on long trips, the draw could finish without it.
spec fn are_trips_needed(rules: Rules, places: [Group?]) -> Bool {
  rules.long_trips.is_empty() or any ending: Places {
    follows(ending, places)
      and (every place in ending { place is some(group) and group < rules.group_count })
      and every rule in rules.all { keeps(rule, ending) }
  }
}

proof fn ending_shows_need(rules: Rules, fewer: Rules, places: [Group?], at: Int, ending: Places) {
  require 0 <= at < rules.all.size, fewer.all == rules.all[..at] + rules.all[at + 1..]
  require fewer.group_count == rules.group_count, is_ending(fewer, places, ending)
  require fewer.long_trips == rules.long_trips
  claim is_needed(rules, places, at)

  prove every other, rule in rules.all { other == at or keeps(rule, ending) } by {
    if other < at { prove rule == fewer.all[other] }
    if other > at { prove rule == fewer.all[other - 1] }
  }
}

// With no time limit, no rule is blamed needlessly. Nothing calls this, since it's only
// here for its claims.
pub fn culprits_given_time(rules: Rules, places: [Group?]) -> Rules {
  claim every at, rule in result.all { rule.kind is :pot(_) or is_needed(result, places, at) }
  claim are_trips_needed(result, places)

  culprits(rules, places, () => true).rules
}
