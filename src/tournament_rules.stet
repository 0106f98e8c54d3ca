// Turns a tournament into rules, which are proved to ask for just what tournament_spec.stet does.
part of tournament

// A skip is explained by the first rule that bars the group, so their order matters.
pub fn Tournament.rules(self) -> Rules {
  // Together with the hosts, these ask for all that the tournament does, and for nothing more.
  claim every places: Places {
    (@keeps_hosts(places) and is_finished(result, places)) == @is_valid_draw(places)
  }

  all = @pot_rules() + @restriction_rules() + @limit_rules() + @pairing_rules()
  Rules { group_count: @group_count(), all, long_trips: @long_trips.keys() }
}

spec fn keeps_all(all: [Rule], places: [Group?]) -> Bool {
  every rule in all { keeps(rule, places) }
}

fn Tournament.pot_rules(self) -> List<Rule> {
  claim every places: Places { keeps_all(result, places) == @keeps_pots(places) }

  var all = List<Rule>()
  for pot in 0..@pots.all.size { all.push(@pot_rule(pot)) }
  all
}

fn Tournament.restriction_rules(self) -> List<Rule> {
  claim every places: Places {
    if @places_everyone(places) { keeps_all(result, places) == @keeps_restrictions(places) }
  }

  @restrictions.map(it => Rule.restriction(it.team, it.groups, @group_count()))
}

fn Tournament.limit_rules(self) -> List<Rule> {
  claim every places: Places { keeps_all(result, places) == @keeps_limits(places) }

  var all = List<Rule>()
  for at, quota in @quotas {
    invariant every places: Places {
      keeps_all(all, places) == every done in 0..at {
        @keeps_maximum(places, @quotas[done]) and @keeps_minimum(places, @quotas[done])
      }
    }

    if quota.limit.most is some(most) { all.push(@limit_rule(quota, :at_most(most))) }
    if quota.limit.least > 0 { all.push(@limit_rule(quota, :at_least(quota.limit.least))) }
  }

  all
}

fn Tournament.pairing_rules(self) -> List<Rule> {
  claim every places: Places {
    if @places_everyone(places) { keeps_all(result, places) == @keeps_pairings(places) }
  }

  @pairings.map(pairing => @pairing_rule(pairing))
}

fn Tournament.pot_rule(self, pot: Size) -> Rule {
  claim every places: Places { keeps(result, places) == @keeps_pot(places, pot) }

  teams = Set.of(@teams_in(pot))
  groups = @zones(:group)
  prove every places: Places {
    every group in 0..@groups.all.size {
      in_zone(teams, groups, places, group) == @from_pot(places, pot, group)
    }
  }

  Rule.pot(@pots.all[pot], teams, groups)
}

// One end of a limit, which gets a rule of its own.
type Bound = at_most(Size) | at_least(Size)

fn Tournament.limit_rule(self, quota: Quota, bound: Bound) -> Rule {
  claim every places: Places {
    keeps(result, places) == every part in 0..@part_count(quota.scope) {
      match bound {
        :at_most(most) => @possibly_from(places, quota, part) <= most
        :at_least(least) => @certainly_from(places, quota, part) >= least
      }
    }
  }

  teams = @counted_teams(quota.subject, bound)
  zones = @zones(quota.scope)
  prove every places: Places {
    every zone in 0..zones.count {
      in_zone(teams, zones, places, zone) == match bound {
        :at_most(_) => @possibly_from(places, quota, zone)
        :at_least(_) => @certainly_from(places, quota, zone)
      }
    }
  }

  match bound {
    :at_most(most) => Rule.maximum(@name_of(quota.subject), teams, zones, most)
    :at_least(least) => Rule.minimum(@name_of(quota.subject), teams, zones, least)
  }
}

// A limit has to hold whoever wins a play-off. So a team with several regions counts toward the
// maximum of each, and toward the minimum of none. It counts toward both for a set that names it.
fn Tournament.counted_teams(self, subject: Subject, bound: Bound) -> Set<Team> {
  match (subject, bound) {
    (:region(region), :at_most(_)) => Set.of(@teams_where(entry => entry.regions.has(region)))
    (:region(region), :at_least(_)) => Set.of(@teams_where(entry => entry.regions == [region]))
    (:set(set), _) => Set.of(@set_teams[set])
  }
}

fn Tournament.pairing_rule(self, pairing: Pairing) -> Rule {
  claim every places: Places {
    if @places_everyone(places) { keeps(result, places) == @keeps_pairing(places, pairing) }
  } by {
    pairing_means_apart(result, places)
  }

  Rule.pairing(Set.of(pairing.teams), @zones(pairing.scope))
}

fn Tournament.zones(self, scope: Scope) -> Zones {
  claim result.count == @part_count(scope) and result.zone_of.size == @groups.all.size
  claim every group: Group {
    if group < @groups.all.size { @part_of(scope, group) == result.zone_of[group] }
  }

  zone_of = match scope {
    :group => return Zones.groups(@group_count())
    :day => @days.zones(@group_count())
    :half => @halves.zones(@group_count())
    :quarter => @quarters.zones(@group_count())
  }

  Zones { scope, zone_of, count: @parts(scope).all.size }
}

fn Tournament.name_of(self, subject: Subject) -> Str {
  match subject {
    :region(region) => @regions.all[region]
    :set(set) => @sets.all[set]
  }
}
