// Puts a draw into words.
import unicode
import ./draw { Placement }
import ./rules { Group, Rule, Rules, Team }
import ./tournament { Tournament }

pub fn hosts(tournament: Tournament) -> Text {
  var text = ""
  for team, entry in tournament.entries {
    group = entry.host_of else continue
    text.add("{label(tournament, team)} is a host, in group {tournament.groups.all[group]}.\n")
  }

  text
}

// Says where a team went and why it skipped each earlier group. `before` is from before it went.
pub fn placement(
  tournament: Tournament,
  rules: Rules,
  before: [Group?],
  team: Team,
  placed: Placement,
) -> Text {
  var filled = List<Group>(), reasons = ""
  for group, skip in placed.skipped {
    skipped = "  Skipped {tournament.groups.all[group]}"
    match skip {
      :barred(at) if rules.all[at].kind is :pot(_) => filled.push(group)
      :barred(at) => reasons.add("{skipped}: {clash(tournament, rules.all[at], before, group)}.\n")
      :dead_end => reasons.add("{skipped}: the draw couldn't finish.\n")
    }
  }

  var text = "{label(tournament, team)} goes to group {tournament.groups.all[placed.group]}.\n"
  if not filled.is_empty() {
    pot = tournament.pots.all[tournament.entries[team].pot]
    text.add("  Skipped {tournament.groups.list(filled)}: already filled from pot {pot}.\n")
  }

  text + reasons
}

fn label(tournament: Tournament, team: Team) -> Text {
  entry = tournament.entries[team]
  var details = "pot {tournament.pots.all[entry.pot]}"
  if not entry.regions.is_empty() {
    details.add(", " + entry.regions.map(region => copy tournament.regions.all[region]).join("/"))
  }

  "{tournament.teams.all[team]} ({details})"
}

// Names the teams that leave no room under this rule.
fn clash(tournament: Tournament, rule: Rule, places: [Group?], group: Group) -> Text {
  zone = rule.zone_of[group]
  present = teams_in_zone(rule, places, zone)
  if present.is_empty() { return "the rule is {wording(tournament, rule)}" }
  holder = match rule.kind {
    :pot(_) | :region_maximum(_) | :region_minimum(_) => "it"
    :different_days | :opposite_halves => {
      parts = tournament.split_for(rule.kind).parts
      "its {parts.noun} ({parts.all[zone]})"
    }
  }

  "{holder} has {tournament.teams.list(present)}, and the rule is {wording(tournament, rule)}"
}

fn teams_in_zone(rule: Rule, places: [Group?], zone: Size) -> List<Team> {
  rule.teams.filter(team => places[team] is some(group) and rule.zone_of[group] == zone).keys()
}

fn wording(tournament: Tournament, rule: Rule) -> Text {
  match rule.kind {
    :pot(pot) => "one team from pot {pot} in each group"
    :region_maximum(region) => "at most {rule.most} from {region} in a group"
    :region_minimum(region) => "at least {rule.least} from {region} in each group"
    :different_days => "different days for {tournament.teams.list(rule.teams.keys())}"
    :opposite_halves => "opposite halves for {tournament.teams.list(rule.teams.keys())}"
  }
}

pub fn waiting(tournament: Tournament, places: [Group?]) -> Text {
  var teams = List<Team>()
  for team, place in places {
    if place is none { teams.push(team) }
  }

  "Still to be drawn: {tournament.teams.list(teams)}."
}

// A table with a row for each group and a column for each pot. An empty place is a dash.
pub fn groups(tournament: Tournament, places: [Group?]) -> Text {
  var rows: List<List<Text>> = [["Group"]]
  for pot in tournament.pots.all { rows[0].push("Pot {pot}") }
  for group in tournament.groups.all {
    var row: List<Text> = [group]
    row.grow_by(tournament.pots.all.size, "-")
    rows.push(row)
  }

  for team, place in places {
    group = place else continue
    rows[group + 1][tournament.entries[team].pot + 1] = tournament.teams.all[team]
  }

  unicode.format_table(rows, [])
}
