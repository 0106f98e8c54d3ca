// A tournament as its organizers describe it. tournament_file.stet reads one, and
// tournament_rules.stet turns it into rules.
part tournament_file, tournament_rules, tournament_spec, play_offs_proof, replacements_proof

import unicode
import ./names { Mistake, Name, Names }
import ./split { Split }
import ./trips { Trip }
import ./rules { Group, Places, Rule, Rules, Scope, Team, Zones }
import ./rules { follows, in_zone, is_finished, keeps, pairing_means_apart }

// A play-off winner that isn't known yet has every region that it may come from.
pub data Entry { pot: Size, regions: List<Size>, host_of: Group? = none }
  where every at, region in regions { not regions[..at].has(region) }

type Limit { least: Size = 0, most: Size? = none }

type Subject = region(Size) | set(Size)

// A limit on the teams of a region or a set, in each group, day, half or quarter.
type Quota { subject: Subject, scope: Scope, limit: Limit }

type Restriction { team: Team, groups: List<Group> }

type Pairing { scope: Scope, teams: List<Team> }

// Once the draw is complete, the newcomer, who is from these regions, takes this team's place.
pub data Replacement { team: Team, newcomer: Name, regions: List<Size> }

// `entries` has an item for each team, and `set_teams` for each set. `quotas` has each region's
// own, and then the limit lines.
pub type Tournament {
  pub readonly groups: Names = Names("group"),
  pub readonly regions: Names = Names("region"),
  pub readonly pots: Names = Names("pot"),
  pub readonly teams: Names = Names("team"),
  pub readonly entries: List<Entry> = [],
  pub readonly days: Split = Split("day"),
  pub readonly halves: Split = Split("half"),
  pub readonly quarters: Split = Split("quarter"),
  pub readonly replacements: List<Replacement> = [],
  sets: Names = Names("set"),
  set_teams: List<List<Team>> = [],
  restrictions: List<Restriction> = [],
  quotas: List<Quota> = [],
  pairings: List<Pairing> = [],
  long_trips: Set<Trip> = Set(),
}

// Returns the names of a scope's zones.
pub fn Tournament.parts(self, scope: Scope) -> read Names {
  match scope {
    :group => @groups
    :day => @days.parts
    :half => @halves.parts
    :quarter => @quarters.parts
  }
}

pub fn Tournament.group_count(self) -> Size { @groups.all.size }

pub fn Tournament.teams_in(self, pot: Size) -> List<Team> {
  @teams_where(entry => entry.pot == pot)
}

// The places before any team is drawn.
pub fn Tournament.hosts(self) -> Places {
  claim every places: Places { follows(places, result) == @keeps_hosts(places) }

  @entries.map(entry => entry.host_of)
}

// The tournament once its replacements are made. A newcomer has the old team's number, and so its
// group, its pot and its part in every line that names it.
pub fn Tournament.with_newcomers(self) -> Tournament {
  claim @turns_into(result)

  var teams = copy @teams, entries = copy @entries
  for at, replacement in @replacements {
    // The replacements so far have been made, and no other team has changed.
    invariant entries.size == @entries.size and every team, entry in @entries {
      entries[team].pot == entry.pot
        and entries[team].host_of == entry.host_of
        and @is_held_by(at, team, teams, entries[team])
    }

    teams.rename(replacement.team, replacement.newcomer)
    entries[replacement.team].regions = replacement.regions
  }

  Tournament { ..self, teams, entries, replacements: [] }
}

fn Tournament.teams_where(self, is_wanted: fn(Entry) -> Bool) -> List<Team> {
  claim every team: Team {
    result.has(team) == (team < @entries.size and is_wanted(@entries[team]))
  }

  var teams = List<Team>()
  for team, entry in @entries {
    if is_wanted(entry) { teams.push(team) }
  }

  teams
}
