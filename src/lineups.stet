// Every lineup that one group could have, under its limits and the rule on long trips together.
//
// There are too many to list, so they're kept as paths. A path takes each team in turn, and either
// lets it join or leaves it out. Paths merge wherever they leave the same room for the later teams,
// so teams that are alike, such as a region's, add few forks.
import ./rules { Group, Rule, Rules, Team }
import ./trips { Trip }

// Which of the next team's forks a path goes on to, or none if that choice would break a rule.
data Fork { if_out: Size?, if_in: Size? }

// One team's forks, and how many they lead to.
data Turn { forks: List<Fork>, next_count: Size }

// Has a turn for each team. Every path starts at the first turn's one fork.
pub type Lineups { turns: List<Turn> }

// How many of a rule's later teams a group can end up with.
data Gap { least: Int, most: Int }

// What a path leaves for the later teams. It has a gap for each limit, the long trips that it has
// so far, and those that each later team would bring.
data Room { gaps: List<Gap>, trips: Int, brings: List<Int> }

// How a team bears on the room. For each limit, it says whether that counts the team, and how many
// later teams it counts. `far` has the number of long trips to each later team.
data Entrant { team: Team, is_counted: List<Bool>, later: List<Int>, far: List<Int> }

// Returns none if that would take more than `most_forks`.
pub fn Lineups.of(rules: Rules, team_count: Size, most_forks: Int) -> Lineups? {
  limits = rules.all.filter(rule => is_per_group(rule))
  gaps = limits.map(rule => Gap { least: rule.least, most: rule.most.max() else 0 })
  var rooms: List<Room> = [Room { gaps, trips: 0, brings: List.filled(team_count, 0) }]
  var turns = List<Turn>(), fork_count = 0
  for team in 0..team_count {
    fork_count += rooms.size
    if fork_count > most_forks { return none }
    (forks, next_rooms) = fork_each(rooms, Entrant(limits, rules.long_trips, team, team_count))
    turns.push(Turn { forks, next_count: next_rooms.size })
    rooms = next_rooms
  }

  Lineups { turns }
}

fn is_per_group(rule: Rule) -> Bool {
  for group, zone in rule.zone_of {
    if zone != group { return false }
  }

  true
}

fn Entrant.new(limits: [Rule], trips: [Trip], team: Team, team_count: Size) -> Entrant {
  var far = List.filled(team_count, 0)
  for trip in trips {
    if trip.first == team { far[trip.second] += 1 }
  }

  Entrant {
    team,
    is_counted: limits.map(rule => rule.teams.has(team)),
    later: limits.map(rule => rule.teams.keys().count(other => other > team)),
    far,
  }
}

// Returns a fork for each room, and the different rooms that those lead to.
fn fork_each(rooms: [Room], entrant: Entrant) -> (List<Fork>, List<Room>) {
  var positions = Map<Room, Size>(), forks = List<Fork>()
  for room in rooms {
    if_out = position_of(room.after(entrant, joins: false), edit positions)
    if_in = position_of(room.after(entrant, joins: true), edit positions)
    forks.push(Fork { if_out, if_in })
  }

  (forks, positions.keys())
}

fn position_of(room: Room?, edit positions: Map<Room, Size>) -> Size? {
  next = positions.size
  positions.get_or_insert(try room, next)
}

// Forgets whatever no later team could notice, so that more paths merge.
fn Room.after(self, entrant: Entrant, joins: Bool) -> Room? {
  trips = @trips + if joins { @brings[entrant.team] } else { 0 }
  if trips > 1 { return none }

  var gaps = List<Gap>()
  for at, gap in @gaps {
    taken = Int(joins and entrant.is_counted[at])
    left = Gap { least: max(gap.least - taken, 0), most: min(gap.most - taken, entrant.later[at]) }
    if left.least > left.most { return none }
    gaps.push(left)
  }

  brings = List.filled_by(@brings.size, other => {
    count = @brings[other] + if joins { entrant.far[other] } else { 0 }
    if other > entrant.team { min(count, 2 - trips) } else { 0 }
  })

  Room { gaps, trips, brings }
}

pub fn Lineups.fork_count(self) -> Int { @turns.sum(turn => turn.forks.size) }

// Returns the most that the teams of a lineup are worth together, or none if there's no lineup. A
// team can only join if it has a worth.
pub fn Lineups.highest_worth(self, worths: [Int?]) -> Int? {
  var highest: List<Int?> = [0]
  for team, turn in @turns {
    var onward = List<Int?>.filled(turn.next_count, none)
    for at, fork in turn.forks {
      so_far = highest[at] else continue
      if fork.if_out is some(next) { onward[next] = max(so_far, onward[next] else so_far) }
      if fork.if_in is some(next) and worths[team] is some(worth) {
        onward[next] = max(so_far + worth, onward[next] else (so_far + worth))
      }
    }

    highest = onward
  }

  highest.filter_map(it => it).max()
}

// Returns each team's chance of being in a lineup that's picked at random, in proportion to the
// product of its teams' weights. They're all 0 if there's no lineup, or the weights overflow.
pub fn Lineups.chances(self, weights: [F64]) -> List<F64> {
  // For each fork, the weight of all the ways to go on from it.
  var rest = List<List<F64>>.filled(@turns.size + 1, [])
  rest[@turns.size] = List.filled(@turns.last()?.next_count else 1, 1.0)
  for team, turn in reverse @turns {
    (after, weight) = (rest[team + 1], weights[team])
    totals =
      turn.forks.map(fork => weight_at(after, fork.if_out) + weight * weight_at(after, fork.if_in))
    rest[team] = totals
  }

  var chances = List.filled(@turns.size, 0.0), reached: List<F64> = [1.0]
  if not 0.0 < rest[0][0] < F64.infinity() { return chances }
  for team, turn in @turns {
    var onward = List.filled(turn.next_count, 0.0)
    for at, fork in turn.forks {
      if reached[at] == 0.0 { continue }
      joining =
        reached[at] * (weights[team] * weight_at(rest[team + 1], fork.if_in) / rest[team][at])
      chances[team] += joining
      if fork.if_in is some(next) { onward[next] += joining }
      if fork.if_out is some(next) {
        onward[next] += reached[at] * (rest[team + 1][next] / rest[team][at])
      }
    }

    reached = onward
  }

  chances
}

fn weight_at(weights: [F64], at: Size?) -> F64 {
  if at is some(fork) { weights[fork] } else { 0.0 }
}
