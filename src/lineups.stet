// Every lineup that one group could have, under its limits and the rule on long trips together.
//
// There are too many to list, so they're kept as paths. A path takes each team in turn, and either
// lets it join or leaves it out. Paths merge wherever they leave the same room for the later teams,
// so teams that are alike, such as a region's, add few forks.
part lineups_proof

import ./rules { Group, Places, Rule, Rules, Team, count_in, is_ending, is_finished, keeps }
import ./trips { Trip, holds, is_at, trips_in }

// Which of the next team's forks a path goes on to, or none if that choice would break a rule.
data Fork { if_out: Size?, if_in: Size? }

// One team's forks, and how many they lead to.
data Turn { forks: List<Fork>, next_count: Size }

// Has a turn for each team. Every path starts at the first turn's one fork.
pub type Lineups { turns: List<Turn> }

// How many of a rule's later teams a group can end up with.
data Gap { least: Int, most: Int }

// What a path leaves for the later teams. It has a gap for each limit, the long trips that it has
// so far, and those that each later team would bring.
data Room { gaps: List<Gap>, trips: Int, brings: List<Int> }

// How a team bears on the room. For each limit, it says whether that counts the team, and how many
// later teams it counts. `far` has the number of long trips to each later team. The last two
// fields only tell proofs what the others were worked out from.
type Entrant {
  team: Team,
  is_counted: List<Bool>,
  later: List<Int>,
  far: List<Int>,
  limits: ProofOnly<List<Rule>>,
  trips: ProofOnly<List<Trip>>,
}
  claim @is_counted.size == @limits.size and @later.size == @limits.size
  claim every at, rule in @limits {
    @is_counted[at] == rule.teams.has(@team)
      and @later[at] == rule.teams.keys().count(other => other > @team)
  }

  claim every other, count in @far {
    count == @trips.count(trip => trip.first == @team and trip.second == other)
  }

// The different rooms that one team's forks lead to.
type Rooms { all: List<Room> = [], positions: Map<Room, Size> = Map() }
  claim every room, at in @positions { at < @all.size and @all[at] == room }

// Returns none if that would take more than `most_forks`.
pub fn Lineups.of(rules: Rules, team_count: Size, most_forks: Int) -> Lineups? {
  claim if result is some(lineups) {
    every places: Places {
      if places.size == team_count { lineups.cover(rules, places) }
    }
  }

  limits = rules.all.filter(rule => is_per_group(rule))
  gaps = limits.map(rule => Gap { least: rule.least, most: rule.most.max() else 0 })
  var rooms: List<Room> = [Room { gaps, trips: 0, brings: List.filled(team_count, 0) }]
  var turns = List<Turn>(), fork_count = 0
  prove every ending: Places {
    every group: Group {
      if is_finished(rules, ending) and ending.size == team_count and group < rules.group_count {
        rooms[0].fits(limits, rules.long_trips, ending, group, 0)
      }
    }
  } by {
    prove every at, gap in rooms[0].gaps {
      gap.least <= counted_from(limits[at], ending, group, 0) <= gap.most
    } by {
      limit_is_kept(limits[at], ending, group)
    }
  }

  for team in 0..team_count {
    invariant turns.size == team and every ending: Places {
      every group: Group {
        if is_finished(rules, ending) and ending.size == team_count and group < rules.group_count {
          leads_on(
            path_end(turns, ending, group),
            rooms,
            limits,
            rules.long_trips,
            ending,
            group,
            team,
          )
        }
      }
    }

    fork_count += rooms.size
    if fork_count > most_forks { return none }
    (forks, next_rooms) = fork_each(rooms, Entrant(limits, rules.long_trips, team, team_count))
    turns.push(Turn { forks, next_count: next_rooms.size })
    rooms = next_rooms
  }

  Lineups { turns }
}

fn is_per_group(rule: Rule) -> Bool {
  claim result == every group, zone in rule.zones.zone_of { zone == group }

  for group, zone in rule.zones.zone_of {
    if zone != group { return false }
  }

  true
}

fn Entrant.new(limits: [Rule], trips: [Trip], team: Team, team_count: Size) -> Entrant {
  claim result.team == team and identical(result.limits, limits) and result.trips == trips

  var far = List.filled(team_count, 0)
  for trip in trips {
    if trip.first == team { far[trip.second] += 1 }
  }

  Entrant {
    team,
    is_counted: limits.map(rule => rule.teams.has(team)),
    later: limits.map(rule => rule.teams.keys().count(other => other > team)),
    far,
    limits: proof_only(limits),
    trips: proof_only(trips),
  }
}

// Returns a fork for each room, and the different rooms that those lead to.
fn fork_each(rooms: [Room], entrant: Entrant) -> (List<Fork>, List<Room>) {
  claim result.0.size == rooms.size
  claim every at, fork in result.0 { entrant.passes(rooms[at], fork, result.1) }

  var next = Rooms {}, forks = List<Fork>()
  for room in rooms {
    if_out = next.add(room.after(entrant, joins: false))
    if_in = next.add(room.after(entrant, joins: true))
    forks.push(Fork { if_out, if_in })
  }

  (forks, next.all)
}

// Returns the room's position, which is new only if the room is.
fn Rooms.add(edit self, found: Room?) -> Size? {
  claim @all.size >= old @all.size and every at, room in old @all { @all[at] == room }
  claim if found is some(room) { result is some(at) and at < @all.size and @all[at] == room }

  room = try found
  if @positions.get(room) is some(at) { return at }
  @positions[room] = @all.size
  @all.push(room)
  @all.size - 1
}

// Forgets whatever no later team could notice, so that more paths merge.
fn Room.after(self, entrant: Entrant, joins: Bool) -> Room? {
  claim every ending: Places {
    every group: Group {
      if @fits(entrant.limits, entrant.trips, ending, group, entrant.team)
          and joins == is_at(ending, entrant.team, group)
          and entrant.team < ending.size {
        result is some(next)
          and next.fits(entrant.limits, entrant.trips, ending, group, entrant.team + 1)
      }
    }
  } by {
    trips_move_on(entrant.trips, ending, group, entrant.team)
    prove every rule in entrant.limits { counts_move(rule, ending, group, entrant.team) } by {
      counting_moves_on(rule, ending, group, entrant.team)
    }

    prove every other in 0..ending.size {
      trips_to_move(entrant.trips, ending, group, entrant.team, other)
    } by {
      trips_to_move_on(entrant.trips, ending, group, entrant.team, other)
    }
  }

  trips = @trips + if joins { @brings[entrant.team] } else { 0 }
  if trips > 1 { return none }

  gaps = List.filled_by(@gaps.size, at => {
    taken = Int(joins and entrant.is_counted[at])
    Gap {
      least: max(@gaps[at].least - taken, 0),
      most: min(@gaps[at].most - taken, entrant.later[at]),
    }
  })

  if gaps.any(gap => gap.least > gap.most) { return none }

  brings = List.filled_by(@brings.size, other => {
    count = @brings[other] + if joins { entrant.far[other] } else { 0 }
    if other > entrant.team { min(count, 2 - trips) } else { 0 }
  })

  Room { gaps, trips, brings }
}

pub fn Lineups.fork_count(self) -> Int { @turns.sum(turn => turn.forks.size) }

// Returns the most that the teams of a lineup are worth together, or none if there's no lineup. A
// team can only join if it has a worth.
pub fn Lineups.highest_worth(self, worths: [Int?]) -> Int? {
  claim every ending: Places {
    every group: Group {
      if @have(ending, group) and are_priced(worths, ending, group) {
        result is some(most) and worth_in(worths, ending, group, @turns.size) <= most
      }
    }
  }

  var highest: List<Int?> = [0]
  for team, turn in @turns {
    invariant every ending: Places {
      every group: Group {
        if path_end(@turns[..team], ending, group) is some(at)
            and are_priced(worths, ending, group) {
          reaches(highest, at, worth_in(worths, ending, group, team))
        }
      }
    }

    highest = turn.highest_after(highest, worths[team])
  }

  highest.filter_map(it => it).max()
}

// Given the highest worth of a path to each of these forks, returns the same for the next team's.
fn Turn.highest_after(self, highest: [Int?], worth: Int?) -> List<Int?> {
  claim every at, fork in @forks { carries(fork, highest.get(at), worth, result) }

  var onward = List<Int?>.filled(@next_count, none)
  for at, fork in @forks {
    so_far = highest[at] else continue
    if fork.if_out is some(next) { onward[next] = max(so_far, onward[next] else so_far) }
    if fork.if_in is some(next) and worth is some(added) {
      onward[next] = max(so_far + added, onward[next] else (so_far + added))
    }
  }

  onward
}

// Returns each team's chance of being in a lineup that's picked at random, in proportion to the
// product of its teams' weights. They're all 0 if there's no lineup, or the weights overflow.
pub fn Lineups.chances(self, weights: [F64]) -> List<F64> {
  // For each fork, the weight of all the ways to go on from it.
  var rest = List<List<F64>>.filled(@turns.size + 1, [])
  rest[@turns.size] = List.filled(@turns.last()?.next_count else 1, 1.0)
  for team, turn in reverse @turns {
    (after, weight) = (rest[team + 1], weights[team])
    totals =
      turn.forks.map(fork => weight_at(after, fork.if_out) + weight * weight_at(after, fork.if_in))
    rest[team] = totals
  }

  var chances = List.filled(@turns.size, 0.0), reached: List<F64> = [1.0]
  if not 0.0 < rest[0][0] < F64.infinity() { return chances }
  for team, turn in @turns {
    var onward = List.filled(turn.next_count, 0.0)
    for at, fork in turn.forks {
      if reached[at] == 0.0 { continue }
      joining =
        reached[at] * (weights[team] * weight_at(rest[team + 1], fork.if_in) / rest[team][at])
      chances[team] += joining
      if fork.if_in is some(next) { onward[next] += joining }
      if fork.if_out is some(next) {
        onward[next] += reached[at] * (rest[team + 1][next] / rest[team][at])
      }
    }

    reached = onward
  }

  chances
}

fn weight_at(weights: [F64], at: Size?) -> F64 {
  if at is some(fork) { weights[fork] } else { 0.0 }
}
