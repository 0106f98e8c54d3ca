// What it means to make the replacements, and why they can't affect the draw.
part of tournament

// `later` has a newcomer in place of each replaced team, and all the same conditions.
pub spec fn Tournament.turns_into(self, later: Tournament) -> Bool {
  @has_same_draw(Tournament { ..later, teams: @teams, entries: @entries })
    and later.entries.size == @entries.size
    and every team, entry in @entries {
      later.entries[team].pot == entry.pot
        and later.entries[team].host_of == entry.host_of
        and @is_held_by(@replacements.size, team, later.teams, later.entries[team])
    }
}

// After the first `count` replacements, a team's place has the name and the regions of its
// newcomer, or its own if it has none.
spec fn Tournament.is_held_by(self, count: Int, team: Int, teams: Names, entry: Entry) -> Bool {
  if any at, replacement in @replacements { at < count and replacement.team == team } {
    any replacement in @replacements {
      replacement.team == team
        and teams.all.get(team) == replacement.newcomer
        and entry.regions == replacement.regions
    }
  } else {
    teams.all.get(team) == @teams.all.get(team) and @entries.get(team) == entry
  }
}

// The two differ in nothing but their replace lines.
spec fn Tournament.has_same_draw(self, other: Tournament) -> Bool {
  identical(self, Tournament { ..other, replacements: @replacements })
}

// A team goes to the first group that it has in any valid draw still open. So with the same valid
// draws, an order gives every team the same group.
pub proof fn replacements_change_no_draw(one: Tournament, other: Tournament, places: Places) {
  require one.has_same_draw(other)
  claim one.is_valid_draw(places) == other.is_valid_draw(places)
  claim one.hosts() == other.hosts()
}

// Newcomers always fit if each is from regions that its old team listed, as a play-off's winner is.
pub proof fn winners_always_fit(drawn: Tournament, later: Tournament, places: Places) {
  require drawn.is_valid_draw(places), drawn.turns_into(later)
  require every replacement in drawn.replacements {
    drawn.entries.get(replacement.team) is some(entry)
      and replacement.regions.size > 0
      and every region in replacement.regions { entry.regions.has(region) }
  }

  claim later.is_valid_draw(places)

  prove every quota in drawn.quotas {
    every part in 0..drawn.part_count(quota.scope) {
      later.possibly_from(places, quota, part) <= drawn.possibly_from(places, quota, part)
        and later.certainly_from(places, quota, part) >= drawn.certainly_from(places, quota, part)
    }
  } by {
    prove every team in 0..places.size {
      if later.may_count(team, quota) { drawn.may_count(team, quota) }
    }

    prove every team in 0..places.size {
      if drawn.must_count(team, quota) { later.must_count(team, quota) }
    }

    prove every team in 0..places.size {
      later.is_in_part(places, team, quota.scope, part)
        == drawn.is_in_part(places, team, quota.scope, part)
    }
  }
}
