// The order in which teams come out of the pots.
import random
import ./rules { Team }
import ./tournament { Tournament }

// Empties the pots in the file's order, leaving out the hosts. Published seeds depend on this exact
// use of the generator.
pub fn from_seed(tournament: Tournament, seed: u64) -> List<Team> {
  var generator = random.new(seed), order = List<Team>()
  for pot in 0..tournament.pots.all.size {
    var teams = tournament.teams_in(pot).filter(team => tournament.entries[team].host_of is none)
    generator.shuffle(edit teams)
    order.append(teams)
  }

  order
}
