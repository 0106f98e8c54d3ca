// What it means for a dead end to need a rule, and why no rule is blamed needlessly.
part of blame

// The draw could finish if it didn't have to keep the rule at this position.
spec fn is_needed(rules: Rules, places: [Group?], at: Int) -> Bool {
  any ending: Places {
    follows(ending, places)
      and (every place in ending { place is some(group) and group < rules.group_count })
      and keeps_trips(rules.long_trips, ending, rules.group_count)
      and every other, rule in rules.all { other == at or keeps(rule, ending) }
  }
}

spec fn are_needed_from(rules: Rules, places: [Group?], first: Int) -> Bool {
  every at, rule in rules.all {
    at < first or rule.kind is :pot(_) or is_needed(rules, places, at)
  }
}

// If there's a rule on long trips, the draw could finish without it.
spec fn are_trips_needed(rules: Rules, places: [Group?]) -> Bool {
  rules.long_trips.is_empty() or any ending: Places {
    follows(ending, places)
      and (every place in ending { place is some(group) and group < rules.group_count })
      and every rule in rules.all { keeps(rule, ending) }
  }
}

proof fn ending_shows_need(rules: Rules, fewer: Rules, places: [Group?], at: Int, ending: Places) {
  require 0 <= at < rules.all.size, fewer.all == rules.all[..at] + rules.all[at + 1..]
  require fewer.group_count == rules.group_count, is_ending(fewer, places, ending)
  require fewer.long_trips == rules.long_trips
  claim is_needed(rules, places, at)

  prove every other, rule in rules.all { other == at or keeps(rule, ending) } by {
    if other < at { prove rule == fewer.all[other] }
    if other > at { prove rule == fewer.all[other - 1] }
  }
}

// The claims of `culprits` only tie being cut short to a no from `has_time`, and would still hold
// if it asked with a limit of its own. These add that only the caller's `may_go_on` can cut it
// short, so with no time limit every rule is needed. Nothing calls this.
pub fn culprits_given_time(rules: Rules, places: [Group?]) -> Rules {
  claim every at, rule in result.all { rule.kind is :pot(_) or is_needed(result, places, at) }
  claim are_trips_needed(result, places)

  culprits(rules, places, () => true).rules
}
