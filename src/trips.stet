// The rule on long trips, which counts pairs of teams where every other rule counts teams.
import ./rules { Group, Team }

// Two teams that are far apart. They're in order, so that each pair has just one form.
pub data Trip { first: Team, second: Team } where first < second

pub spec fn is_at(places: [Group?], team: Int, group: Int) -> Bool {
  0 <= team < places.size and places[team] is some(own) and own == group
}

pub spec fn holds(trip: Trip, places: [Group?], group: Int) -> Bool {
  is_at(places, trip.first, group) and is_at(places, trip.second, group)
}

pub spec fn trips_in(trips: [Trip], places: [Group?], group: Int) -> Int {
  trips.count(trip => holds(trip, places, group))
}

pub spec fn keeps_trips(trips: [Trip], places: [Group?], group_count: Size) -> Bool {
  every group in 0..group_count { trips_in(trips, places, group) <= 1 }
}

// Both ends of the trip would be in the group, if this team were.
pub spec fn would_hold(trip: Trip, places: [Group?], team: Int, group: Int) -> Bool {
  (trip.first == team or is_at(places, trip.first, group))
    and (trip.second == team or is_at(places, trip.second, group))
}

pub spec fn trips_bar(trips: [Trip], places: [Group?], team: Int, group: Int) -> Bool {
  trips.count(trip => would_hold(trip, places, team, group)) > 1
}

// Returns the group that has both teams.
fn Trip.group(self, places: [Group?]) -> Group? {
  if places[@first] == places[@second] { places[@first] } else { none }
}

// Returns the group that would have both teams, if this waiting team entered it.
pub fn Trip.group_with(self, places: [Group?], team: Team) -> Group? {
  if team == @first {
    places[@second]
  } else if team == @second {
    places[@first]
  } else {
    @group(places)
  }
}

pub fn are_kept(trips: [Trip], places: [Group?], group_count: Size) -> Bool {
  claim result == keeps_trips(trips, places, group_count)

  var counts = List.filled(group_count, 0)
  for at, trip in trips {
    invariant every group in 0..group_count {
      counts[group] == trips_in(trips[..at], places, group)
    }

    if trip.group(places) is some(group) { counts[group] += 1 }
  }

  counts.all(count => count <= 1)
}

// Says for each group whether it has room for the trips that this waiting team would bring.
pub fn open_groups(trips: [Trip], places: [Group?], team: Team, group_count: Size) -> List<Bool> {
  claim result.size == group_count
  claim every group in 0..group_count { result[group] == not trips_bar(trips, places, team, group) }

  var counts = List.filled(group_count, 0)
  for at, trip in trips {
    invariant every group in 0..group_count {
      counts[group] == trips[..at].count(done => would_hold(done, places, team, group))
    }

    if trip.group_with(places, team) is some(group) { counts[group] += 1 }
  }

  counts.map(count => count <= 1)
}

// No group holds two different trips, whether or not they share a team.
pub proof fn trips_are_apart(trips: [Trip], places: [Group?], group: Int, one: Trip, other: Trip) {
  require trips_in(trips, places, group) <= 1, trips.has(one), trips.has(other), one != other
  claim not (holds(one, places, group) and holds(other, places, group))
}
