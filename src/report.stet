// Puts a draw into words.
import unicode
import ./blame { Culprits, DeadEnd }
import ./draw { Placement }
import ./rules { Group, Rule, Rules, Scope, Team }
import ./tournament { Tournament }

const long_trip_wording = "at most 1 long trip in a group"
const cut_short_wording = "Time ran out, so some of these rules may play no part."
pub const nobody_replaced = "No team has been replaced."

pub fn hosts(tournament: Tournament) -> Text {
  var text = ""
  for team, entry in tournament.entries {
    group = entry.host_of else continue
    text.add("{label(tournament, team)} is a host, in group {tournament.groups.all[group]}.\n")
  }

  text
}

// Says where a team went and why it skipped each earlier group. `before` is from before it went.
pub fn placement(
  tournament: Tournament,
  rules: Rules,
  before: [Group?],
  team: Team,
  placed: Placement,
  dead_ends: Map<Group, DeadEnd>,
) -> Text {
  var filled = List<Group>(), reasons = ""
  for group, skip in placed.skipped {
    skipped = "  Skipped {tournament.groups.all[group]}"
    match skip {
      :barred(at) if rules.all[at].kind is :pot(_) => filled.push(group)
      :barred(at) => reasons.add("{skipped}: {clash(tournament, rules.all[at], before, group)}.\n")
      :long_trips => {
        present = tournament.teams.list(travelers(rules, before, team, group))
        reasons.add("{skipped}: it has {present}, and the rule is {long_trip_wording}.\n")
      }
      :dead_end => reasons.add("{skipped}: {explanation(tournament, dead_ends[group])}")
    }
  }

  var text = "{label(tournament, team)} goes to group {tournament.groups.all[placed.group]}.\n"
  if not filled.is_empty() {
    pot = tournament.pots.all[tournament.entries[team].pot]
    text.add("  Skipped {tournament.groups.list(filled)}: already filled from pot {pot}.\n")
  }

  text + reasons
}

// Announces the replacements in a complete draw. `replaced` is the tournament once they're made.
pub fn replacements(drawn: Tournament, replaced: Tournament, places: [Group?]) -> Text {
  var text = ""
  for replacement in drawn.replacements {
    team = replacement.team
    group = drawn.groups.all[places[team] else panic("the draw is complete")]
    text.add("{label(replaced, team)} replaces {drawn.teams.all[team]} in group {group}.\n")
  }

  text
}

// Names the first limit that the replacements would break, and the newcomers that it's due to.
pub fn misfits(drawn: Tournament, replaced: Tournament, places: [Group?]) -> Text {
  // Both tournaments have each rule at the same position. Their lines decide which rules there are,
  // and a newcomer's regions only change which teams a limit counts.
  for at, rule in replaced.rules().all {
    if rule.kind is not :maximum(_) | :minimum(_) { continue }
    for zone, count in rule.counts(places) {
      if rule.least <= count <= rule.most[zone] { continue }
      before = teams_in_zone(drawn.rules().all[at], places, zone)
      after = teams_in_zone(rule, places, zone)
      (teams, outcome) = if count < rule.least {
        (before.filter(team => not after.has(team)), copy "fall short")
      } else {
        (after.filter(team => not before.has(team)), "have {replaced.teams.list(after)}")
      }

      scope = scope_of(rule)
      return "{replaced.teams.list(teams)} can't replace {drawn.teams.list(teams)}: "
        + "{scope.name} {drawn.parts(scope).all[zone]} would {outcome}, "
        + "and the rule is {wording(replaced, rule)}. {nobody_replaced}"
    }
  }

  panic("newcomers can only break a limit")
}

// Says why the draw can't start.
pub fn impossible(tournament: Tournament, culprits: Culprits) -> Text {
  has_hosts = tournament.entries.any(entry => entry.host_of is not none)
  given = if has_hosts { "these pots and hosts" } else { "these pots" }
  message = "no draw of {given} can have {wordings(tournament, culprits.rules)}"
  if culprits.is_cut_short { "{message}. {cut_short_wording}" } else { message }
}

// Names the rules that cause a dead end, with their effects on the lines below.
fn explanation(tournament: Tournament, dead_end: DeadEnd) -> Text {
  culprits = dead_end.culprits
  text = "the draw couldn't finish with {wordings(tournament, culprits.rules)}.\n"
    + room_left(tournament, culprits.rules, dead_end.places)
  if culprits.is_cut_short { "{text}    {cut_short_wording}\n" } else { text }
}

// Shows what the culprits would leave open, with the tightest squeeze first.
fn room_left(tournament: Tournament, culprits: Rules, places: [Group?]) -> Text {
  options = culprits.options(places)
  var limited = Set<Team>(), shortages = ""
  for rule in without_pots(culprits) {
    if rule.kind is :minimum(name) {
      shortages.add(shortage(tournament, name, rule, places, options))
    } else {
      limited.add_all(rule.teams)
    }
  }

  for trip in culprits.long_trips { limited.extend([trip.first, trip.second]) }

  var teams_by_groups = Map<List<Group>, List<Team>>(), text = ""
  for team, place in places {
    if place is none and limited.has(team) and options[team].has(false) {
      teams_by_groups.get_or_insert(positions_where(options[team], it => it), []).push(team)
    }
  }

  for open in teams_by_groups.keys().sorted_by(open => open.size) {
    left = if open.is_empty() { copy "no group" } else { "only {tournament.groups.list(open)}" }
    text.add("    {tournament.teams.list(teams_by_groups[open])} would have {left} left.\n")
  }

  text + shortages
}

// How many more teams a zone needs from a region or a set, and the waiting teams that could go
// there. `caveat` says which of those are in each other's way.
data Need { count: Int, candidates: List<Team>, caveat: Text }

// Names the zones that are below a minimum, and the teams that could make it up. Zones only share a
// line if they have the same need, or one with teams to spare could hide one without.
fn shortage(
  tournament: Tournament,
  name: Str,
  rule: Rule,
  places: [Group?],
  options: [List<Bool>],
) -> Text {
  var zones_by_need = Map<Need, List<Size>>(), text = ""
  for zone, present in rule.counts(places) {
    count = rule.least - present
    if count <= 0 { continue }
    inside = positions_where(rule.zones.zone_of, own => own == zone)
    candidates = rule.teams.keys()
      .filter(team => places[team] is none and inside.any(group => options[team][group]))
    caveat = shared_pots(tournament, candidates, inside, options, count)
    zones_by_need.get_or_insert(Need { count, candidates, caveat }, []).push(zone)
  }

  for need in zones_by_need.keys().sorted_by(need => need.candidates.size - need.count) {
    short = zones_by_need[need]
    var wanted = copy "a team", who = copy "none"
    if not need.candidates.is_empty() { who = "only {tournament.teams.list(need.candidates)}" }
    if need.count > 1 {
      wanted = if short.size > 1 { "{need.count} teams each" } else { "{need.count} teams" }
    }

    zones = tournament.parts(scope_of(rule)).list(short)
    text.add("    {zones} would still need {wanted} from {name}, ")
    text.add("and {who} could go there{need.caveat}.\n")
  }

  text
}

// A group can't take two teams from one pot, so a list of candidates may be shorter than it looks.
// That only matters if a pot's teams have fewer groups `inside` the zone than it needs teams.
fn shared_pots(
  tournament: Tournament,
  teams: [Team],
  inside: [Group],
  options: [List<Bool>],
  needed: Int,
) -> Text {
  var clauses = List<Text>()
  for pot, rivals in teams.group_by(team => tournament.entries[team].pot) {
    room = inside.count(group => rivals.any(team => options[team][group]))
    if room < min(rivals.size, needed) {
      clauses.push("{tournament.teams.list(rivals)} share pot {tournament.pots.all[pot]}")
    }
  }

  if clauses.is_empty() { "" } else { ", but {clauses.join(", and ")}" }
}

fn positions_where<T>(items: [T], is_wanted: fn(T) -> Bool) -> List<Size> {
  var positions = List<Size>()
  for at, item in items {
    if is_wanted(item) { positions.push(at) }
  }

  positions
}

fn without_pots(rules: Rules) -> List<Rule> { rules.all.filter(rule => rule.kind is not :pot(_)) }

fn wordings(tournament: Tournament, rules: Rules) -> Text {
  var worded = without_pots(rules).map(rule => wording(tournament, rule))
  if not rules.long_trips.is_empty() { worded.push(long_trip_wording) }
  worded.join(", and ")
}

fn label(tournament: Tournament, team: Team) -> Text {
  entry = tournament.entries[team]
  var details = "pot {tournament.pots.all[entry.pot]}"
  if not entry.regions.is_empty() {
    details.add(", " + entry.regions.map(region => copy tournament.regions.all[region]).join("/"))
  }

  "{tournament.teams.all[team]} ({details})"
}

// Names the teams that leave no room under this rule.
fn clash(tournament: Tournament, rule: Rule, places: [Group?], group: Group) -> Text {
  zone = rule.zones.zone_of[group]
  present = teams_in_zone(rule, places, zone)
  if present.is_empty() { return "the rule is {wording(tournament, rule)}" }
  scope = scope_of(rule)
  holder = if scope is :group {
    copy "it"
  } else {
    "its {scope.name} ({tournament.parts(scope).all[zone]})"
  }

  "{holder} has {tournament.teams.list(present)}, and the rule is {wording(tournament, rule)}"
}

// Returns the group's teams that would be on a long trip if this team joined them.
fn travelers(rules: Rules, places: [Group?], team: Team, group: Group) -> List<Team> {
  var ends = Set<Team>()
  for trip in rules.long_trips {
    if trip.group_with(places, team) == group { ends.extend([trip.first, trip.second]) }
  }

  ends.keys().filter(other => other != team).sorted()
}

fn teams_in_zone(rule: Rule, places: [Group?], zone: Size) -> List<Team> {
  rule.teams
    .filter(team => places[team] is some(group) and rule.zones.zone_of[group] == zone)
    .keys()
}

fn wording(tournament: Tournament, rule: Rule) -> Text {
  match rule.kind {
    :pot(pot) => "one team from pot {pot} in each group"
    :restriction(allowed) =>
      "{tournament.teams.list(rule.teams.keys())} restricted to {tournament.groups.list(allowed)}"
    :maximum(name) => "at most {rule.most[0]} from {name} in a {scope_of(rule).name}"
    :minimum(name) => "at least {rule.least} from {name} in each {scope_of(rule).name}"
    :pairing => "{scope_of(rule).pairing} for {tournament.teams.list(rule.teams.keys())}"
    :trip_limit => long_trip_wording
  }
}

fn scope_of(rule: Rule) -> Scope {
  rule.zones.scope else panic("only a pot, a limit or a pairing has its zones named")
}

pub fn waiting(tournament: Tournament, places: [Group?]) -> Text {
  "Still to be drawn: {tournament.teams.list(positions_where(places, place => place is none))}."
}

// A table with a row for each group and a column for each pot. An empty place is a dash.
pub fn groups(tournament: Tournament, places: [Group?]) -> Text {
  var rows: List<List<Text>> = [["Group"]]
  for pot in tournament.pots.all { rows[0].push("Pot {pot}") }
  for group in tournament.groups.all {
    var row: List<Text> = [group]
    row.grow_by(tournament.pots.all.size, "-")
    rows.push(row)
  }

  for team, place in places {
    group = place else continue
    rows[group + 1][tournament.entries[team].pot + 1] = tournament.teams.all[team]
  }

  unicode.format_table(rows, [])
}
