// Turns a tournament into rules, which are proved to ask for just what tournament_spec.stet does.
part of tournament

// A skip is explained by the first rule that bars the group, so their order matters.
pub fn Tournament.rules(self) -> Rules {
  // Together with the hosts, these ask for all that the tournament does, and for nothing more.
  claim every places: Places {
    (@keeps_hosts(places) and is_finished(result, places)) == @is_valid_draw(places)
  }

  all = @pot_rules() + @restriction_rules() + @limit_rules() + @pairing_rules()
  Rules { group_count: @group_count(), all, long_trips: @long_trips.keys() }
}

spec fn keeps_all(all: [Rule], places: [Group?]) -> Bool {
  every rule in all { keeps(rule, places) }
}

fn Tournament.pot_rules(self) -> List<Rule> {
  claim every places: Places { keeps_all(result, places) == @keeps_pots(places) }

  var all = List<Rule>()
  for pot in 0..@pots.all.size { all.push(@pot_rule(pot)) }
  all
}

fn Tournament.restriction_rules(self) -> List<Rule> {
  claim every places: Places {
    if @places_everyone(places) { keeps_all(result, places) == @keeps_restrictions(places) }
  }

  @restrictions.map(it => Rule.restriction(it.team, it.groups, @group_count()))
}

fn Tournament.limit_rules(self) -> List<Rule> {
  claim every places: Places { keeps_all(result, places) == @keeps_limits(places) }

  var all = List<Rule>()
  for at, quota in @quotas {
    invariant every places: Places {
      keeps_all(all, places) == every done in 0..at {
        @keeps_maximum(places, @quotas[done]) and @keeps_minimum(places, @quotas[done])
      }
    }

    if quota.limit.most is some(most) { all.push(@maximum_rule(quota, most)) }
    if quota.limit.least > 0 { all.push(@minimum_rule(quota, quota.limit.least)) }
  }

  all
}

fn Tournament.pairing_rules(self) -> List<Rule> {
  claim every places: Places {
    if @places_everyone(places) { keeps_all(result, places) == @keeps_pairings(places) }
  }

  @pairings.map(pairing => @pairing_rule(pairing))
}

fn Tournament.pot_rule(self, pot: Size) -> Rule {
  claim every places: Places { keeps(result, places) == @keeps_pot(places, pot) }

  teams = Set.of(@teams_in(pot))
  groups = @zones(:group)
  prove every places: Places {
    every group in 0..@groups.all.size {
      in_zone(teams, groups, places, group) == @from_pot(places, pot, group)
    }
  }

  Rule.pot(@pots.all[pot], teams, groups)
}

// A limit has to hold whoever wins a play-off. So a team with several regions counts toward the
// maximum of each, and toward the minimum of none. It counts toward both for a set that names it.
fn Tournament.maximum_rule(self, quota: Quota, most: Size) -> Rule {
  claim every places: Places {
    keeps(result, places)
      == every part in 0..@part_count(quota.scope) { @possibly_from(places, quota, part) <= most }
  }

  possible = match quota.subject {
    :region(region) => Set.of(@teams_where(entry => entry.regions.has(region)))
    :set(set) => Set.of(@set_teams[set])
  }

  zones = @zones(quota.scope)
  prove every places: Places {
    every zone in 0..zones.count {
      in_zone(possible, zones, places, zone) == @possibly_from(places, quota, zone)
    }
  }

  Rule.maximum(@name_of(quota.subject), possible, zones, most)
}

fn Tournament.minimum_rule(self, quota: Quota, least: Size) -> Rule {
  claim every places: Places {
    keeps(result, places)
      == every part in 0..@part_count(quota.scope) { @certainly_from(places, quota, part) >= least }
  }

  certain = match quota.subject {
    :region(region) => Set.of(@teams_where(entry => entry.regions == [region]))
    :set(set) => Set.of(@set_teams[set])
  }

  zones = @zones(quota.scope)
  prove every places: Places {
    every zone in 0..zones.count {
      in_zone(certain, zones, places, zone) == @certainly_from(places, quota, zone)
    }
  }

  Rule.minimum(@name_of(quota.subject), certain, zones, least)
}

fn Tournament.pairing_rule(self, pairing: Pairing) -> Rule {
  claim every places: Places {
    if @places_everyone(places) { keeps(result, places) == @keeps_pairing(places, pairing) }
  } by {
    pairing_means_apart(result, places)
  }

  Rule.pairing(Set.of(pairing.teams), @zones(pairing.scope))
}

fn Tournament.zones(self, scope: Scope) -> Zones {
  claim result.count == @part_count(scope) and result.zone_of.size == @groups.all.size
  claim every group: Group {
    if group < @groups.all.size { @part_of(scope, group) == result.zone_of[group] }
  }

  zone_of = match scope {
    :group => return Zones.groups(@group_count())
    :day => @days.zones(@group_count())
    :half => @halves.zones(@group_count())
    :quarter => @quarters.zones(@group_count())
  }

  Zones { scope, zone_of, count: @parts(scope).all.size }
}

fn Tournament.name_of(self, subject: Subject) -> Str {
  match subject {
    :region(region) => @regions.all[region]
    :set(set) => @sets.all[set]
  }
}
