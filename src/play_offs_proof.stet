// A valid draw keeps the limits whoever wins the play-offs, and counting a play-off winner
// toward each maximum and no minimum refuses no draw that would.
part of tournament

// The region that each team turns out to be from. It's none in a tournament without regions.
pub type Outcome = List<Size?>

pub proof fn limits_hold_whoever_wins(tournament: Tournament, places: Places) {
  claim tournament.keeps_limits(places) == tournament.is_safe(places)

  if tournament.keeps_limits(places) {
    prove every outcome: Outcome {
      if tournament.may_have(outcome) { tournament.is_within_limits(places, outcome) }
    } by {
      prove every quota in tournament.quotas {
        every part in 0..tournament.part_count(quota.scope) {
          tournament.certainly_from(places, quota, part)
            <= tournament.really_from(outcome, places, quota, part)
            <= tournament.possibly_from(places, quota, part)
        }
      }
    }
  }

  if tournament.is_safe(places) {
    prove every quota in tournament.quotas {
      tournament.keeps_maximum(places, quota) and tournament.keeps_minimum(places, quota)
    } by {
      subject_may_win_all(tournament, places, quota)
      subject_may_lose_all(tournament, places, quota)
    }
  }
}

// However the play-offs turn out, each group, day, half and quarter is within its limits.
spec fn Tournament.is_safe(self, places: [Group?]) -> Bool {
  every outcome: Outcome {
    if @may_have(outcome) { @is_within_limits(places, outcome) }
  }
}

spec fn Tournament.may_have(self, outcome: [Size?]) -> Bool {
  outcome.size == @entries.size and every team, entry in @entries {
    if outcome[team] is some(region) { entry.regions.has(region) } else { entry.regions.is_empty() }
  }
}

spec fn Tournament.is_within_limits(self, places: [Group?], outcome: [Size?]) -> Bool {
  every quota in @quotas {
    every part in 0..@part_count(quota.scope) {
      count = @really_from(outcome, places, quota, part)
      quota.limit.least <= count
        and if quota.limit.most is some(most) { count <= most } else { true }
    }
  }
}

spec fn Tournament.really_from(
  self,
  outcome: [Size?],
  places: [Group?],
  quota: Quota,
  part: Int,
) -> Int {
  range_list(0, places.size).count(
    team => @is_in_part(places, team, quota.scope, part) and @really_counts(outcome, team, quota)
  )
}

spec fn Tournament.really_counts(self, outcome: [Size?], team: Int, quota: Quota) -> Bool {
  match quota.subject {
    :region(region) => has_at(outcome, team, region)
    :set(set) => @is_in_set(team, set)
  }
}

spec fn has_at(items: [Size?], at: Int, value: Int) -> Bool {
  0 <= at < items.size and items[at] is some(item) and item == value
}

spec fn best_for(entry: Entry, subject: Subject) -> Size? {
  :region(region) = subject else return entry.regions.first()
  if entry.regions.has(region) { region } else { entry.regions.first() }
}

spec fn worst_for(entry: Entry, subject: Subject) -> Size? {
  :region(region) = subject else return entry.regions.first()
  entry.regions.first_where(own => own != region) else entry.regions.first()
}

proof fn subject_may_win_all(tournament: Tournament, places: Places, quota: Quota) {
  require tournament.is_safe(places), tournament.quotas.has(quota)
  claim tournament.keeps_maximum(places, quota)

  outcome = tournament.entries.map(entry => best_for(entry, quota.subject))
  prove tournament.may_have(outcome)
  prove tournament.is_within_limits(places, outcome)

  // This one outcome reaches the bound in every part at once.
  prove every part in 0..tournament.part_count(quota.scope) {
    tournament.really_from(outcome, places, quota, part)
      == tournament.possibly_from(places, quota, part)
  }
}

proof fn subject_may_lose_all(tournament: Tournament, places: Places, quota: Quota) {
  require tournament.is_safe(places), tournament.quotas.has(quota)
  claim tournament.keeps_minimum(places, quota)

  outcome = tournament.entries.map(entry => worst_for(entry, quota.subject))
  prove tournament.may_have(outcome)
  prove tournament.is_within_limits(places, outcome)

  // This one outcome reaches the bound in every part at once.
  prove every part in 0..tournament.part_count(quota.scope) {
    tournament.really_from(outcome, places, quota, part)
      == tournament.certainly_from(places, quota, part)
  }
}
