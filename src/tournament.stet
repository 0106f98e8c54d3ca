// Reads a tournament file, whose form README.md describes, and turns it into rules.
part tournament_spec, play_offs_proof, replacements_proof

import unicode
import ./names { Mistake, Names }
import ./split { Split }
import ./trips { Trip }
import ./rules { Group, Places, Rule, Rules, Scope, Team, Zones }
import ./rules { follows, in_zone, is_finished, keeps, pairing_means_apart }

// A play-off winner that isn't known yet has every region that it may come from.
pub data Entry { pot: Size, regions: List<Size>, host_of: Group? = none }
  where every at, region in regions { not regions[..at].has(region) }

type Limit { least: Size = 0, most: Size? = none }

type Subject = region(Size) | set(Size)

// A limit on the teams of a region or a set, in each group, day, half or quarter.
type Quota { subject: Subject, scope: Scope, limit: Limit }

type Restriction { team: Team, groups: List<Group> }

type Pairing { scope: Scope, teams: List<Team> }

// Once the draw is complete, a newcomer from these regions takes this team's place.
pub data Replacement { team: Team, regions: List<Size> }

// `entries` has an item for each team, `replacements` for each newcomer, and `set_teams` for each
// set. `quotas` has each region's own, and then the limit lines.
pub type Tournament {
  pub readonly groups: Names = Names("group"),
  pub readonly regions: Names = Names("region"),
  pub readonly pots: Names = Names("pot"),
  pub readonly teams: Names = Names("team"),
  pub readonly entries: List<Entry> = [],
  pub readonly days: Split = Split("day"),
  pub readonly halves: Split = Split("half"),
  pub readonly quarters: Split = Split("quarter"),
  pub readonly replacements: List<Replacement> = [],
  newcomers: Names = Names("newcomer"),
  sets: Names = Names("set"),
  set_teams: List<List<Team>> = [],
  restrictions: List<Restriction> = [],
  quotas: List<Quota> = [],
  pairings: List<Pairing> = [],
  long_trips: Set<Trip> = Set(),
}

pub fn parse(text: Str) -> Tournament {
  var tournament = Tournament {}, open_pot: Size? = none
  for index, written in text.trim_prefix("\u{feff}").lines() {
    line = unicode.trim(written)
    if line.is_empty() or line.starts_with("#") { continue }
    tournament.read_line(line, edit open_pot) catch e {
      fail Mistake { message: "line {index + 1}: {e.message}" }
    }
  }

  tournament.check_is_whole()
  tournament
}

const spaces = ascii_set(" \t")

// A line with no colon is a team, and any other line ends the pot that was open.
fn Tournament.read_line(edit self, line: Str, edit open_pot: Size?) {
  if line.split_in(spaces).has("#") {
    fail Mistake { message: "a comment needs a line of its own" }
  }

  (heading, some(rest)) = line.cut(':') else {
    pot = open_pot else fail Mistake { message: "expected a colon, or a pot above this team" }
    @add_team(line, pot)
    return
  }

  open_pot = none
  (keyword, name) = heading.trim().cut(' ')
  match (keyword, name) {
    ("groups", none) => for group in rest.split(',') { _ = @groups.add(group) }
    ("region", some(regions)) => @add_regions(regions, parse_limit(rest))
    ("pot", some(pot)) => {
      if not rest.is_blank() {
        fail Mistake { message: "each team goes on a line of its own" }
      }

      open_pot = @pots.add(pot)
    }
    ("host", some(team)) => @add_host(@teams.find(team), @groups.find(rest))
    ("only", some(team)) => @add_restriction(@teams.find(team), rest)
    ("replace", some(team)) => @add_replacement(@teams.find(team), rest)
    ("set", some(set)) => @add_set(set, rest)
    ("limit", some(what)) => @add_limit(what, parse_limit(rest))
    ("day", some(day)) => @days.add(day, @groups, rest)
    ("half", some(half)) => @halves.add(half, @groups, rest)
    ("quarter", some(quarter)) => @quarters.add(quarter, @groups, rest)
    ("different", some("groups")) => @add_pairing(:group, rest)
    ("different", some("days")) => @add_pairing(:day, rest)
    ("opposite", some("halves")) => @add_pairing(:half, rest)
    ("different", some("quarters")) => @add_pairing(:quarter, rest)
    ("long", some(words)) if words.starts_with("trip ") =>
      @add_trips(@teams.find(words.trim_prefix("trip ")), rest)
    else => fail Mistake { message: "\"{heading}:\" isn't a kind of line that a tournament has" }
  }
}

fn parse_limit(text: Str) -> Limit {
  limit = match text.words().list()[..] {
    ["no", "limit"] => Limit {}
    ["at", "most", most] => Limit { most: parse_count(most) }
    ["at", "least", least] => Limit { least: parse_count(least) }
    ["exactly", count] => Limit { least: parse_count(count), most: parse_count(count) }
    [least, "to", most] => Limit { least: parse_count(least), most: parse_count(most) }
    else => fail Mistake {
      message: "expected \"at most 1\", \"at least 1\", \"exactly 1\", \"1 to 2\" or \"no limit\"",
    }
  }

  if limit.most is some(most) and most < limit.least {
    fail Mistake { message: "the minimum is above the maximum" }
  }

  limit
}

fn parse_count(word: Str) -> Size {
  if word.parse_digits(10) is some(number) and Size.of(number) is some(count) { return count }
  fail Mistake { message: "\"{word}\" isn't a number of teams" }
}

fn Tournament.add_regions(edit self, list: Str, limit: Limit) {
  for name in list.split(',') {
    @sets.check_is_new(name)
    region = @regions.add(name)
    @quotas.insert(region, Quota { subject: :region(region), scope: :group, limit })
  }
}

fn Tournament.add_set(edit self, name: Str, list: Str) {
  @regions.check_is_new(name)
  _ = @sets.add(name)
  @set_teams.push(@teams.find_each(list))
}

fn Tournament.find_subject(self, name: Str) -> Subject {
  if @regions.position_of(name) is some(region) { return :region(region) }
  if @sets.position_of(name) is some(set) { return :set(set) }
  fail Mistake { message: "no set or region is named \"{unicode.trim(name)}\"" }
}

fn Tournament.name_of(self, subject: Subject) -> Str {
  match subject {
    :region(region) => @regions.all[region]
    :set(set) => @sets.all[set]
  }
}

// The heading is like "Europe per half". It's read from its end, since a name may have any words.
fn Tournament.add_limit(edit self, heading: Str, limit: Limit) {
  if heading.cut_last(' ') is (start, some(noun))
      and Scope.from_name(noun) is some(scope)
      and start.trim_end().strip_suffix(" per") is some(name) {
    subject = @find_subject(name)
    @check_is_given(scope)
    @quotas.push(Quota { subject, scope, limit })
  } else {
    fail Mistake {
      message: "a limit needs a name, and \"per group\", \"per day\", \"per half\" or \"per quarter\"",
    }
  }
}

// Reads "Name", "Name (Region)" or "Name (Region, Region)".
fn Tournament.parse_team(self, text: Str) -> (Text, List<Size>) {
  (name, list) = cut_last_brackets(text) else return (text, [])
  (name, @regions.find_each(list))
}

fn Tournament.add_team(edit self, line: Str, pot: Size) {
  (name, regions) = @parse_team(line)
  @newcomers.check_is_new(name)
  _ = @teams.add(name)
  @entries.push(Entry { pot, regions })
}

fn Tournament.add_replacement(edit self, team: Team, text: Str) {
  if @replacements.any(replacement => replacement.team == team) {
    fail Mistake { message: "\"{@teams.all[team]}\" is already replaced" }
  }

  (name, regions) = @parse_team(text)
  @teams.check_is_new(name)
  newcomer = @newcomers.add(name)
  if regions.is_empty() and not @regions.all.is_empty() {
    fail Mistake { message: "newcomer \"{@newcomers.all[newcomer]}\" has no region" }
  }

  @replacements.push(Replacement { team, regions })
}

// If the line ends in a pair of brackets, returns what's before them and what's inside them.
fn cut_last_brackets(line: Str) -> (Str, Str)? {
  rest = try line.strip_suffix(")")
  var depth = 1
  for at, byte in reverse rest.bytes {
    if byte == ')' { depth += 1 }
    if byte == '(' { depth -= 1 }
    if depth == 0 { return (rest[..at], rest[at + 1..]) }
  }

  none
}

fn Tournament.add_host(edit self, team: Team, group: Group) {
  if @entries[team].host_of is not none {
    fail Mistake { message: "\"{@teams.all[team]}\" is already a host" }
  }

  pot = @entries[team].pot
  if @entries.any(entry => entry.pot == pot and entry.host_of == group) {
    fail Mistake {
      message: "group {@groups.all[group]} already has a host from pot {@pots.all[pot]}",
    }
  }

  @entries[team].host_of = group
}

fn Tournament.add_restriction(edit self, team: Team, list: Str) {
  if @restrictions.any(restriction => restriction.team == team) {
    fail Mistake { message: "\"{@teams.all[team]}\" is already restricted" }
  }

  @restrictions.push(Restriction { team, groups: @groups.find_each(list) })
}

fn Tournament.add_pairing(edit self, scope: Scope, list: Str) {
  teams = @teams.find_each(list)
  if teams.size < 2 {
    fail Mistake { message: "a pairing needs at least two teams" }
  }

  @check_is_given(scope)
  @pairings.push(Pairing { scope, teams })
}

fn Tournament.add_trips(edit self, team: Team, list: Str) {
  for other in @teams.find_each(list) {
    if other == team {
      fail Mistake { message: "\"{@teams.all[team]}\" can't be far from itself" }
    }

    @long_trips.add(Trip { first: min(team, other), second: max(team, other) })
  }
}

fn Tournament.check_is_given(self, scope: Scope) {
  if scope is not :group and @parts(scope).all.is_empty() {
    fail Mistake { message: "no line above says which groups are in each {scope.name}" }
  }
}

// Returns the names of a scope's zones.
pub fn Tournament.parts(self, scope: Scope) -> read Names {
  match scope {
    :group => @groups
    :day => @days.parts
    :half => @halves.parts
    :quarter => @quarters.parts
  }
}

fn Tournament.zones(self, scope: Scope) -> Zones {
  claim result.count == @part_count(scope) and result.zone_of.size == @groups.all.size
  claim every group: Group {
    if group < @groups.all.size { @part_of(scope, group) == result.zone_of[group] }
  }

  zone_of = match scope {
    :group => return Zones.groups(@group_count())
    :day => @days.zones(@group_count())
    :half => @halves.zones(@group_count())
    :quarter => @quarters.zones(@group_count())
  }

  Zones { scope, zone_of, count: @parts(scope).all.size }
}

fn Tournament.check_is_whole(self) {
  if @group_count() == 0 { fail Mistake { message: "there are no groups" } }
  if @pots.all.is_empty() { fail Mistake { message: "there are no pots" } }
  for pot, name in @pots.all {
    size = @teams_in(pot).size
    if size != @group_count() {
      has = size.with_noun("team", "teams")
      fail Mistake {
        message: "pot {name} has {has}, but needs {@group_count()}, one for each group",
      }
    }
  }

  @days.check_covers(@groups)
  @halves.check_covers(@groups)
  if @halves.parts.all.size is not 0 | 2 { fail Mistake { message: "a bracket has two halves" } }
  if @quarters.parts.all.size is not 0 | 4 {
    fail Mistake { message: "a bracket has four quarters" }
  }

  @quarters.check_covers(@groups)
  @quarters.check_lies_within(@halves)

  for set, name in @sets.all {
    if not @quotas.any(quota => quota.subject == :set(set)) {
      fail Mistake { message: "set \"{name}\" has no limit line" }
    }
  }

  // A team whose region was forgotten would slip past that region's limit.
  if not @regions.all.is_empty()
      and @entries.find_where(it => it.regions.is_empty()) is some(team) {
    fail Mistake { message: "team \"{@teams.all[team]}\" has no region" }
  }
}

pub fn Tournament.group_count(self) -> Size { @groups.all.size }

pub fn Tournament.teams_in(self, pot: Size) -> List<Team> {
  @teams_where(entry => entry.pot == pot)
}

// The places before any team is drawn.
pub fn Tournament.hosts(self) -> Places {
  claim every places: Places { follows(places, result) == @keeps_hosts(places) }

  @entries.map(entry => entry.host_of)
}

// The tournament once its replacements are made. A newcomer has the old team's number, and so its
// group, its pot and its part in every line that names it.
pub fn Tournament.with_newcomers(self) -> Tournament {
  claim @turns_into(result)

  var teams = copy @teams, entries = copy @entries
  for newcomer, replacement in @replacements {
    invariant entries.size == @entries.size and every team, entry in @entries {
      entries[team].pot == entry.pot
        and entries[team].host_of == entry.host_of
        and @is_held_by(newcomer, team, teams, entries[team])
    }

    teams.rename(replacement.team, @newcomers.all[newcomer])
    entries[replacement.team].regions = replacement.regions
  }

  Tournament { ..self, teams, entries, replacements: [], newcomers: Names("newcomer") }
}

fn Tournament.teams_where(self, is_wanted: fn(Entry) -> Bool) -> List<Team> {
  claim every team: Team {
    result.has(team) == (team < @entries.size and is_wanted(@entries[team]))
  }

  var teams = List<Team>()
  for team, entry in @entries {
    if is_wanted(entry) { teams.push(team) }
  }

  teams
}

// A skip is explained by the first rule that bars the group, so their order matters.
pub fn Tournament.rules(self) -> Rules {
  // Together with the hosts, these ask for all that the tournament does, and for nothing more.
  claim every places: Places {
    (@keeps_hosts(places) and is_finished(result, places)) == @is_valid_draw(places)
  }

  all = @pot_rules() + @restriction_rules() + @limit_rules() + @pairing_rules()
  Rules { group_count: @group_count(), all, long_trips: @long_trips.keys() }
}

spec fn keeps_all(all: [Rule], places: [Group?]) -> Bool {
  every rule in all { keeps(rule, places) }
}

fn Tournament.pot_rules(self) -> List<Rule> {
  claim every places: Places { keeps_all(result, places) == @keeps_pots(places) }

  var all = List<Rule>()
  for pot in 0..@pots.all.size { all.push(@pot_rule(pot)) }
  all
}

fn Tournament.restriction_rules(self) -> List<Rule> {
  claim every places: Places {
    if @places_everyone(places) { keeps_all(result, places) == @keeps_restrictions(places) }
  }

  @restrictions.map(it => Rule.restriction(it.team, it.groups, @group_count()))
}

fn Tournament.limit_rules(self) -> List<Rule> {
  claim every places: Places { keeps_all(result, places) == @keeps_limits(places) }

  var all = List<Rule>()
  for at, quota in @quotas {
    invariant every places: Places {
      keeps_all(all, places) == every done in 0..at {
        @keeps_maximum(places, @quotas[done]) and @keeps_minimum(places, @quotas[done])
      }
    }

    if quota.limit.most is some(most) { all.push(@maximum_rule(quota, most)) }
    if quota.limit.least > 0 { all.push(@minimum_rule(quota, quota.limit.least)) }
  }

  all
}

fn Tournament.pairing_rules(self) -> List<Rule> {
  claim every places: Places {
    if @places_everyone(places) { keeps_all(result, places) == @keeps_pairings(places) }
  }

  @pairings.map(pairing => @pairing_rule(pairing))
}

fn Tournament.pot_rule(self, pot: Size) -> Rule {
  claim every places: Places { keeps(result, places) == @keeps_pot(places, pot) }

  teams = Set.of(@teams_in(pot))
  groups = @zones(:group)
  prove every places: Places {
    every group in 0..@groups.all.size {
      in_zone(teams, groups, places, group) == @from_pot(places, pot, group)
    }
  }

  Rule.pot(@pots.all[pot], teams, groups)
}

// A limit has to hold whoever wins a play-off. So a team with several regions counts toward the
// maximum of each, and toward the minimum of none. It counts toward both for a set that names it.
fn Tournament.maximum_rule(self, quota: Quota, most: Size) -> Rule {
  claim every places: Places {
    keeps(result, places)
      == every part in 0..@part_count(quota.scope) { @possibly_from(places, quota, part) <= most }
  }

  possible = match quota.subject {
    :region(region) => Set.of(@teams_where(entry => entry.regions.has(region)))
    :set(set) => Set.of(@set_teams[set])
  }

  zones = @zones(quota.scope)
  prove every places: Places {
    every zone in 0..zones.count {
      in_zone(possible, zones, places, zone) == @possibly_from(places, quota, zone)
    }
  }

  Rule.maximum(@name_of(quota.subject), possible, zones, most)
}

fn Tournament.minimum_rule(self, quota: Quota, least: Size) -> Rule {
  claim every places: Places {
    keeps(result, places)
      == every part in 0..@part_count(quota.scope) { @certainly_from(places, quota, part) >= least }
  }

  certain = match quota.subject {
    :region(region) => Set.of(@teams_where(entry => entry.regions == [region]))
    :set(set) => Set.of(@set_teams[set])
  }

  zones = @zones(quota.scope)
  prove every places: Places {
    every zone in 0..zones.count {
      in_zone(certain, zones, places, zone) == @certainly_from(places, quota, zone)
    }
  }

  Rule.minimum(@name_of(quota.subject), certain, zones, least)
}

fn Tournament.pairing_rule(self, pairing: Pairing) -> Rule {
  claim every places: Places {
    if @places_everyone(places) { keeps(result, places) == @keeps_pairing(places, pairing) }
  } by {
    pairing_means_apart(result, places)
  }

  Rule.pairing(Set.of(pairing.teams), @zones(pairing.scope))
}
