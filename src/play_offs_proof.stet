// A valid draw keeps the regional limits whoever wins the play-offs, and counting a play-off winner
// toward each maximum and no minimum refuses no draw that would.
part of tournament

// The region that each team turns out to be from. It's none in a tournament without regions.
pub type Outcome = List<Size?>

pub proof fn limits_hold_whoever_wins(tournament: Tournament, places: Places) {
  claim tournament.keeps_limits(places) == tournament.is_safe(places)

  if tournament.keeps_limits(places) {
    prove every outcome: Outcome {
      if tournament.may_have(outcome) { tournament.is_within_limits(places, outcome) }
    } by {
      prove every region in 0..tournament.limits.size {
        every group in 0..tournament.groups.all.size {
          tournament.certainly_from(places, region, group)
            <= really_from(outcome, places, region, group)
            <= tournament.possibly_from(places, region, group)
        }
      }
    }
  }

  if tournament.is_safe(places) {
    prove every region, limit in tournament.limits {
      tournament.keeps_maximum(places, region, limit)
        and tournament.keeps_minimum(places, region, limit)
    } by {
      region_may_win_all(tournament, places, region)
      region_may_lose_all(tournament, places, region)
    }
  }
}

// However the play-offs turn out, each group is within every region's limits.
spec fn Tournament.is_safe(self, places: [Group?]) -> Bool {
  every outcome: Outcome {
    if @may_have(outcome) { @is_within_limits(places, outcome) }
  }
}

spec fn Tournament.may_have(self, outcome: [Size?]) -> Bool {
  outcome.size == @entries.size and every team, entry in @entries {
    if outcome[team] is some(region) { entry.regions.has(region) } else { entry.regions.is_empty() }
  }
}

spec fn Tournament.is_within_limits(self, places: [Group?], outcome: [Size?]) -> Bool {
  every region, limit in @limits {
    every group in 0..@groups.all.size {
      count = really_from(outcome, places, region, group)
      limit.least <= count and if limit.most is some(most) { count <= most } else { true }
    }
  }
}

spec fn really_from(outcome: [Size?], places: [Group?], region: Int, group: Int) -> Int {
  range_list(0, places.size)
    .count(team => has_at(places, team, group) and has_at(outcome, team, region))
}

spec fn has_at(items: [Size?], at: Int, value: Int) -> Bool {
  0 <= at < items.size and items[at] is some(item) and item == value
}

spec fn best_for(entry: Entry, region: Size) -> Size? {
  if entry.regions.has(region) { region } else { entry.regions.first() }
}

spec fn worst_for(entry: Entry, region: Size) -> Size? {
  entry.regions.first_where(own => own != region) else entry.regions.first()
}

proof fn region_may_win_all(tournament: Tournament, places: Places, region: Size) {
  require tournament.is_safe(places), region < tournament.limits.size
  claim tournament.keeps_maximum(places, region, tournament.limits[region])

  outcome = tournament.entries.map(entry => best_for(entry, region))
  prove tournament.may_have(outcome)
  prove tournament.is_within_limits(places, outcome)

  // This one outcome reaches the bound in every group at once.
  prove every group in 0..tournament.groups.all.size {
    really_from(outcome, places, region, group) == tournament.possibly_from(places, region, group)
  }
}

proof fn region_may_lose_all(tournament: Tournament, places: Places, region: Size) {
  require tournament.is_safe(places), region < tournament.limits.size
  claim tournament.keeps_minimum(places, region, tournament.limits[region])

  outcome = tournament.entries.map(entry => worst_for(entry, region))
  prove tournament.may_have(outcome)
  prove tournament.is_within_limits(places, outcome)

  // This one outcome reaches the bound in every group at once.
  prove every group in 0..tournament.groups.all.size {
    really_from(outcome, places, region, group) == tournament.certainly_from(places, region, group)
  }
}
