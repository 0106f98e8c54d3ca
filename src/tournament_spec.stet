// What a valid draw is, in the organizers' terms. Only claims use this. It says nothing of rules
// and zones, and must share no helper with `Tournament.rules`, which is proved against it.
part of tournament

pub spec fn Tournament.is_valid_draw(self, places: [Group?]) -> Bool {
  @keeps_hosts(places)
    and @places_everyone(places)
    and @keeps_pots(places)
    and @keeps_restrictions(places)
    and @keeps_limits(places)
    and @keeps_pairings(places)
    and @keeps_long_trips(places)
}

pub spec fn Tournament.keeps_hosts(self, places: [Group?]) -> Bool {
  places.size == @entries.size
    and every team, entry in @entries { entry.host_of is none or places[team] == entry.host_of }
}

spec fn Tournament.places_everyone(self, places: [Group?]) -> Bool {
  every place in places { place is some(group) and group < @groups.all.size }
}

spec fn Tournament.keeps_pots(self, places: [Group?]) -> Bool {
  every pot in 0..@pots.all.size { @keeps_pot(places, pot) }
}

spec fn Tournament.keeps_restrictions(self, places: [Group?]) -> Bool {
  every restriction in @restrictions {
    if places.get(restriction.team) is some(some(group)) { restriction.groups.has(group) }
  }
}

spec fn Tournament.keeps_limits(self, places: [Group?]) -> Bool {
  every quota in @quotas {
    @keeps_maximum(places, quota) and @keeps_minimum(places, quota)
  }
}

spec fn Tournament.keeps_pairings(self, places: [Group?]) -> Bool {
  every pairing in @pairings { @keeps_pairing(places, pairing) }
}

spec fn Tournament.keeps_long_trips(self, places: [Group?]) -> Bool {
  every group in 0..@groups.all.size { @distant_pairs(places, group) <= 1 }
}

spec fn Tournament.distant_pairs(self, places: [Group?], group: Int) -> Int {
  @long_trips.keys().count(
    trip => @is_in_part(places, trip.first, :group, group)
      and @is_in_part(places, trip.second, :group, group)
  )
}

spec fn Tournament.keeps_pot(self, places: [Group?], pot: Int) -> Bool {
  every group in 0..@groups.all.size { @from_pot(places, pot, group) == 1 }
}

spec fn Tournament.from_pot(self, places: [Group?], pot: Int, group: Int) -> Int {
  range_list(0, places.size)
    .count(team => @member(places, team, group) is some(entry) and entry.pot == pot)
}

spec fn Tournament.keeps_maximum(self, places: [Group?], quota: Quota) -> Bool {
  most = quota.limit.most else return true
  every part in 0..@part_count(quota.scope) { @possibly_from(places, quota, part) <= most }
}

spec fn Tournament.keeps_minimum(self, places: [Group?], quota: Quota) -> Bool {
  every part in 0..@part_count(quota.scope) {
    @certainly_from(places, quota, part) >= quota.limit.least
  }
}

spec fn Tournament.possibly_from(self, places: [Group?], quota: Quota, part: Int) -> Int {
  range_list(0, places.size)
    .count(team => @is_in_part(places, team, quota.scope, part) and @may_count(team, quota))
}

spec fn Tournament.certainly_from(self, places: [Group?], quota: Quota, part: Int) -> Int {
  range_list(0, places.size)
    .count(team => @is_in_part(places, team, quota.scope, part) and @must_count(team, quota))
}

spec fn Tournament.may_count(self, team: Int, quota: Quota) -> Bool {
  match quota.subject {
    :region(region) => 0 <= team < @entries.size and may_be_from(@entries[team], region)
    :set(set) => @is_in_set(team, set)
  }
}

spec fn Tournament.must_count(self, team: Int, quota: Quota) -> Bool {
  match quota.subject {
    :region(region) => 0 <= team < @entries.size and must_be_from(@entries[team], region)
    :set(set) => @is_in_set(team, set)
  }
}

spec fn Tournament.is_in_set(self, team: Int, set: Size) -> Bool {
  set < @set_teams.size and any named in @set_teams[set] { named == team }
}

spec fn may_be_from(entry: Entry, region: Int) -> Bool {
  any own in entry.regions { own == region }
}

spec fn must_be_from(entry: Entry, region: Int) -> Bool {
  entry.regions.size > 0 and every own in entry.regions { own == region }
}

spec fn Tournament.is_in_part(self, places: [Group?], team: Int, scope: Scope, part: Int) -> Bool {
  0 <= team < places.size
    and places[team] is some(group)
    and group < @groups.all.size
    and @part_of(scope, group) is some(own)
    and own == part
}

// The team's entry, if it's in this group.
spec fn Tournament.member(self, places: [Group?], team: Int, group: Int) -> Entry? {
  if 0 <= team < places.size
      and team < @entries.size
      and places[team] is some(own)
      and own == group {
    @entries[team]
  } else {
    none
  }
}

spec fn Tournament.keeps_pairing(self, places: [Group?], pairing: Pairing) -> Bool {
  every first in pairing.teams {
    every second in pairing.teams {
      first == second or not @share_part(pairing.scope, places, first, second)
    }
  }
}

spec fn Tournament.share_part(
  self,
  scope: Scope,
  places: [Group?],
  first: Team,
  second: Team,
) -> Bool {
  first < places.size
    and second < places.size
    and places[first] is some(one)
    and places[second] is some(other)
    and @part_of(scope, one) == @part_of(scope, other)
}

spec fn Tournament.part_of(self, scope: Scope, group: Group) -> Size? {
  match scope {
    :group => group
    :day => @days.part_of.get(group)
    :half => @halves.part_of.get(group)
    :quarter => @quarters.part_of.get(group)
  }
}

spec fn Tournament.part_count(self, scope: Scope) -> Int {
  match scope {
    :group => @groups.all.size
    :day => @days.parts.all.size
    :half => @halves.parts.all.size
    :quarter => @quarters.parts.all.size
  }
}
