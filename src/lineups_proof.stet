// Why each group of each finished draw has a path.
part of lineups

// Every way to finish from these places has a path for each of its groups.
pub spec fn Lineups.cover(self, rules: Rules, places: [Group?]) -> Bool {
  @turns.size == places.size and every ending: Places {
    every group: Group {
      if is_ending(rules, places, ending) and group < rules.group_count { @have(ending, group) }
    }
  }
}

pub spec fn Lineups.have(self, ending: [Group?], group: Int) -> Bool {
  path_end(@turns, ending, group) is not none
}

// Where the group's path is after these turns, or none if it has been cut off.
spec fn path_end(turns: [Turn], ending: [Group?], group: Int) -> Size? {
  last = turns.last() else return 0
  at = try path_end(turns[..turns.size - 1], ending, group)
  (try last.forks.get(at)).taken(is_at(ending, turns.size - 1, group))
}

spec fn Fork.taken(self, joins: Bool) -> Size? {
  if joins { @if_in } else { @if_out }
}

// What the group's teams are worth, up to but not including `end`.
pub spec fn worth_in(worths: [Int?], ending: [Group?], group: Int, end: Int) -> Int {
  range_list(0, end).sum(team => worth_of(worths, ending, group, team))
}

pub spec fn worth_of(worths: [Int?], ending: [Group?], group: Int, team: Int) -> Int {
  if is_at(ending, team, group) and worths.get(team) is some(some(worth)) { worth } else { 0 }
}

pub spec fn are_priced(worths: [Int?], ending: [Group?], group: Int) -> Bool {
  every team, worth in worths { worth is not none or not is_at(ending, team, group) }
}

// How many of the rule's teams the group has, from `first` on.
spec fn counted_from(rule: Rule, ending: [Group?], group: Int, first: Int) -> Int {
  range_list(first, ending.size).count(team => rule.teams.has(team) and is_at(ending, team, group))
}

// The group's long trips between teams that come before `end`.
spec fn trips_before(trips: [Trip], ending: [Group?], group: Int, end: Int) -> Int {
  trips.count(trip => trip.second < end and holds(trip, ending, group))
}

// The long trips to this team from the group's teams that come before `end`.
spec fn trips_to(trips: [Trip], ending: [Group?], group: Int, end: Int, team: Int) -> Int {
  trips.count(trip => trip.second == team and trip.first < end and is_at(ending, trip.first, group))
}

// The group's teams from `first` on fit in the room.
spec fn Room.fits(
  self,
  limits: [Rule],
  trips: [Trip],
  ending: [Group?],
  group: Int,
  first: Int,
) -> Bool {
  trips_in(trips, ending, group) <= 1
    and @gaps.size == limits.size
    and @brings.size == ending.size
    and (every at, gap in @gaps {
      gap.least <= counted_from(limits[at], ending, group, first) <= gap.most
    })
    and @trips <= trips_before(trips, ending, group, first)
    and every team, count in @brings {
      team < first or count <= trips_to(trips, ending, group, first, team)
    }
}

// A fork that's `found` leads to a room that the rest of the group fits in.
spec fn leads_on(
  found: Size?,
  rooms: [Room],
  limits: [Rule],
  trips: [Trip],
  ending: [Group?],
  group: Int,
  first: Int,
) -> Bool {
  found is some(at) and at < rooms.size and rooms[at].fits(limits, trips, ending, group, first)
}

// Any group that fitted in the room goes on from the fork to a room that it still fits in.
spec fn Entrant.passes(self, room: Room, fork: Fork, next: [Room]) -> Bool {
  every ending: Places {
    every group: Group {
      if room.fits(@limits, @trips, ending, group, @team) and @team < ending.size {
        leads_on(
          fork.taken(is_at(ending, @team, group)),
          next,
          @limits,
          @trips,
          ending,
          group,
          @team + 1,
        )
      }
    }
  }
}

spec fn reaches(highest: [Int?], at: Int, worth: Int) -> Bool {
  0 <= at < highest.size and highest[at] is some(most) and worth <= most
}

// What a path was worth `before` the fork is carried along both of its branches.
spec fn carries(fork: Fork, before: Int??, worth: Int?, onward: [Int?]) -> Bool {
  some(some(so_far)) = before else return true
  (if fork.if_out is some(next) { reaches(onward, next, so_far) } else { true })
    and if fork.if_in is some(next) and worth is some(added) {
      reaches(onward, next, so_far + added)
    } else {
      true
    }
}

// The teams from this one on are this one and the later ones, which the rule has only so many of.
spec fn counts_move(rule: Rule, ending: [Group?], group: Int, team: Int) -> Bool {
  counted_from(rule, ending, group, team)
      == counted_from(rule, ending, group, team + 1)
        + Int(rule.teams.has(team) and is_at(ending, team, group))
    and counted_from(rule, ending, group, team + 1)
      <= rule.teams.keys().count(other => other > team)
}

proof fn counting_moves_on(rule: Rule, ending: [Group?], group: Int, team: Int) {
  require 0 <= team
  claim counts_move(rule, ending, group, team)

  members = range_list(team + 1, ending.size)
    .filter(other => rule.teams.has(other) and is_at(ending, other, group))
  pigeonhole(
    members,
    other => other,
    rule.teams.keys().filter(other => other > team).map(other => Int(other)),
  )
}

// A team that joins adds the trips that it brings.
proof fn trips_move_on(trips: [Trip], ending: [Group?], group: Int, team: Int) {
  claim trips_before(trips, ending, group, team + 1)
    == trips_before(trips, ending, group, team)
      + if is_at(ending, team, group) { trips_to(trips, ending, group, team, team) } else { 0 }
  claim trips_before(trips, ending, group, team + 1) <= trips_in(trips, ending, group)
}

proof fn trips_to_move_on(trips: [Trip], ending: [Group?], group: Int, team: Int, other: Int) {
  claim trips_to_move(trips, ending, group, team, other)
}

// A team that joins adds its own trips to what another would bring.
spec fn trips_to_move(trips: [Trip], ending: [Group?], group: Int, team: Int, other: Int) -> Bool {
  trips_to(trips, ending, group, team + 1, other)
    == trips_to(trips, ending, group, team, other)
      + if is_at(ending, team, group) {
        trips.count(trip => trip.first == team and trip.second == other)
      } else {
        0
      }
}

proof fn limit_is_kept(rule: Rule, ending: [Group?], group: Group) {
  require keeps(rule, ending), group < rule.zones.zone_of.size
  require every other, zone in rule.zones.zone_of { zone == other }
  claim group < rule.most.size
    and rule.least <= counted_from(rule, ending, group, 0) <= rule.most[group]

  prove counted_from(rule, ending, group, 0) == count_in(rule, ending, group)
}
