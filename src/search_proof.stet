// Why the search can't just go round in circles until its time is up.
part of search

// With no time limit, the search comes to an end, and has an answer unless it has crashed. Nothing
// calls this, since it's only here for its claims.
pub fn answers_given_time(rules: Rules, places: [Group?]) -> Bool {
  claim terminates
  claim result

  look_ahead(rules, places, () => true) is not :unknown
}

spec fn waiting_count(places: [Group?]) -> Int { places.count(place => place is none) }

// How many placements it would take to try every waiting team in every group.
spec fn tree_size(group_count: Size, waiting: Int) -> Int {
  claim result >= 0

  if waiting <= 0 { 0 } else { group_count * (1 + tree_size(group_count, waiting - 1)) }
}
