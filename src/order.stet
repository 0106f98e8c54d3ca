// The order in which teams come out of the pots.
import random
import unicode
import ./names { Mistake }
import ./rules { Group, Team }
import ./tournament { Tournament }

// Empties the pots in the file's order, leaving out the hosts. Published seeds depend on this exact
// use of the generator.
pub fn from_seed(tournament: Tournament, seed: u64) -> List<Team> {
  var generator = random.new(seed), order = List<Team>()
  for pot in 0..tournament.pots.all.size {
    var teams = tournament.teams_in(pot).filter(team => tournament.entries[team].host_of is none)
    generator.shuffle(edit teams)
    order.append(teams)
  }

  order
}

// Returns the team that a line of a live draw names. It's none for a blank line, a comment or a
// host, whose ball may be drawn for show although its group is fixed.
pub fn read_line(tournament: Tournament, places: [Group?], line: [u8]) -> Team? {
  claim if succeeds and result is some(team) { team < places.size and places[team] is none }

  name = unicode.trim(line.utf8() else fail Mistake { message: "the line isn't UTF-8" })
  if name.is_empty() or name.starts_with("#") { return none }
  team = tournament.teams.find(name)
  if tournament.entries[team].host_of is not none { return none }
  if places[team] is some(group) {
    message = "{tournament.teams.all[team]} is already in group {tournament.groups.all[group]}"
    fail Mistake { message }
  }

  team
}
