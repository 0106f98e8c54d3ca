// What the tests of the draw, the search and their parts have in common.
import ./rules { Rule, Rules, Team, Zones }
import ./trips { Trip }

// The teams from `start` up to but not including `end`.
pub fn team_range(start: Size, end: Size) -> Set<Team> {
  Set.of(List.filled_by(end - start, at => Size(start + at)))
}

// Rules that begin with the pots, where team t is in pot t / groups.
pub fn numbered_pots(
  groups: Size,
  pots: Size,
  others: List<Rule> = [],
  long_trips: List<Trip> = [],
) -> Rules {
  pot_rules = List.filled_by(pots, pot => {
    Rule.pot("{pot}", team_range(pot * groups, (pot + 1) * groups), Zones.groups(groups))
  })

  Rules { group_count: groups, all: pot_rules + others, long_trips }
}

// Time is simulated in a test, so this limits a search by how often it asks to go on.
pub data Steps { left: Int }

pub fn Steps.may_go_on(edit self) -> Bool {
  @left -= 1
  @left >= 0
}
