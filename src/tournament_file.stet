// Reads a tournament file, whose form README.md describes. Each kind of line has an arm in
// `read_line`, and `check_is_whole` has the checks that need the whole file.
part of tournament

// What's only needed while a file is read. `newcomers` keeps their names from being used again.
type Reader {
  tournament: Tournament = Tournament {},
  open_pot: Size? = none,
  newcomers: Names = Names("newcomer"),
}

pub fn parse(text: Str) -> Tournament {
  var reader = Reader {}
  for index, written in text.trim_prefix("\u{feff}").lines() {
    line = unicode.trim(written)
    if line.is_empty() or line.starts_with("#") { continue }
    reader.read_line(line) catch e { fail Mistake { message: "line {index + 1}: {e.message}" } }
  }

  reader.tournament.check_is_whole()
  reader.tournament
}

const spaces = ascii_set(" \t")

// A line with no colon is a team, and any other line ends the pot that was open.
fn Reader.read_line(edit self, line: Str) {
  if line.split_in(spaces).has("#") {
    fail Mistake { message: "a comment needs a line of its own" }
  }

  (heading, some(rest)) = line.cut(':') else {
    pot = @open_pot else fail Mistake { message: "expected a colon, or a pot above this team" }
    @add_team(line, pot)
    return
  }

  @open_pot = none
  edit tournament = @tournament
  (keyword, name) = heading.trim().cut(' ')
  match (keyword, name) {
    ("groups", none) => for group in rest.split(',') { _ = tournament.groups.add(group) }
    ("region", some(regions)) => tournament.add_regions(regions, parse_limit(rest))
    ("pot", some(pot)) => {
      if not rest.is_blank() {
        fail Mistake { message: "each team goes on a line of its own" }
      }

      @open_pot = tournament.pots.add(pot)
    }
    ("host", some(team)) =>
      tournament.add_host(tournament.teams.find(team), tournament.groups.find(rest))
    ("only", some(team)) => tournament.add_restriction(tournament.teams.find(team), rest)
    ("replace", some(team)) => @add_replacement(team, rest)
    ("set", some(set)) => tournament.add_set(set, rest)
    ("limit", some(what)) => tournament.add_limit(what, parse_limit(rest))
    ("day", some(day)) => tournament.days.add(day, tournament.groups, rest)
    ("half", some(half)) => tournament.halves.add(half, tournament.groups, rest)
    ("quarter", some(quarter)) => tournament.quarters.add(quarter, tournament.groups, rest)
    ("different", some("groups")) => tournament.add_pairing(:group, rest)
    ("different", some("days")) => tournament.add_pairing(:day, rest)
    ("opposite", some("halves")) => tournament.add_pairing(:half, rest)
    ("different", some("quarters")) => tournament.add_pairing(:quarter, rest)
    ("long", some(words)) if words.starts_with("trip ") =>
      tournament.add_trips(tournament.teams.find(words.trim_prefix("trip ")), rest)
    else => fail Mistake { message: "\"{heading}:\" isn't a kind of line that a tournament has" }
  }
}

fn parse_limit(text: Str) -> Limit {
  limit = match text.words().list()[..] {
    ["no", "limit"] => Limit {}
    ["at", "most", most] => Limit { most: parse_count(most) }
    ["at", "least", least] => Limit { least: parse_count(least) }
    ["exactly", count] => Limit { least: parse_count(count), most: parse_count(count) }
    [least, "to", most] => Limit { least: parse_count(least), most: parse_count(most) }
    else => fail Mistake {
      message: "expected \"at most 1\", \"at least 1\", \"exactly 1\", \"1 to 2\" or \"no limit\"",
    }
  }

  if limit.most is some(most) and most < limit.least {
    fail Mistake { message: "the minimum is above the maximum" }
  }

  limit
}

fn parse_count(word: Str) -> Size {
  if word.parse_digits(10) is some(number) and Size.of(number) is some(count) { return count }
  fail Mistake { message: "\"{word}\" isn't a number of teams" }
}

fn Tournament.add_regions(edit self, list: Str, limit: Limit) {
  for name in list.split(',') {
    @sets.check_is_new(name)
    region = @regions.add(name)
    @quotas.insert(region, Quota { subject: :region(region), scope: :group, limit })
  }
}

fn Tournament.add_set(edit self, name: Str, list: Str) {
  @regions.check_is_new(name)
  _ = @sets.add(name)
  @set_teams.push(@teams.find_each(list))
}

fn Tournament.find_subject(self, name: Str) -> Subject {
  if @regions.position_of(name) is some(region) { return :region(region) }
  if @sets.position_of(name) is some(set) { return :set(set) }
  fail Mistake { message: "no set or region is named \"{unicode.trim(name)}\"" }
}

// The heading is like "Europe per half". It's read from its end, since a name may have any words.
fn Tournament.add_limit(edit self, heading: Str, limit: Limit) {
  if heading.cut_last(' ') is (start, some(noun))
      and Scope.from_name(noun) is some(scope)
      and start.trim_end().strip_suffix(" per") is some(name) {
    subject = @find_subject(name)
    @check_is_given(scope)
    @quotas.push(Quota { subject, scope, limit })
  } else {
    fail Mistake {
      message: "a limit needs a name, and \"per group\", \"per day\", \"per half\" or \"per quarter\"",
    }
  }
}

// Reads "Name", "Name (Region)" or "Name (Region, Region)".
fn Tournament.parse_team(self, text: Str) -> (Text, List<Size>) {
  (name, list) = cut_last_brackets(text) else return (text, [])
  (name, @regions.find_each(list))
}

fn Reader.add_team(edit self, line: Str, pot: Size) {
  (name, regions) = @tournament.parse_team(line)
  @newcomers.check_is_new(name)
  _ = @tournament.teams.add(name)
  @tournament.entries.push(Entry { pot, regions })
}

fn Reader.add_replacement(edit self, old_name: Str, text: Str) {
  team = @tournament.teams.find(old_name)
  if @tournament.replacements.any(replacement => replacement.team == team) {
    fail Mistake { message: "\"{@tournament.teams.all[team]}\" is already replaced" }
  }

  (name, regions) = @tournament.parse_team(text)
  @tournament.teams.check_is_new(name)
  at = @newcomers.add(name)
  newcomer = @newcomers.all[at]
  if regions.is_empty() and not @tournament.regions.all.is_empty() {
    fail Mistake { message: "newcomer \"{newcomer}\" has no region" }
  }

  @tournament.replacements.push(Replacement { team, newcomer, regions })
}

// If the line ends in a pair of brackets, returns what's before them and what's inside them.
fn cut_last_brackets(line: Str) -> (Str, Str)? {
  rest = try line.strip_suffix(")")
  var depth = 1
  for at, byte in reverse rest.bytes {
    if byte == ')' { depth += 1 }
    if byte == '(' { depth -= 1 }
    if depth == 0 { return (rest[..at], rest[at + 1..]) }
  }

  none
}

fn Tournament.add_host(edit self, team: Team, group: Group) {
  if @entries[team].host_of is not none {
    fail Mistake { message: "\"{@teams.all[team]}\" is already a host" }
  }

  pot = @entries[team].pot
  if @entries.any(entry => entry.pot == pot and entry.host_of == group) {
    fail Mistake {
      message: "group {@groups.all[group]} already has a host from pot {@pots.all[pot]}",
    }
  }

  @entries[team].host_of = group
}

fn Tournament.add_restriction(edit self, team: Team, list: Str) {
  if @restrictions.any(restriction => restriction.team == team) {
    fail Mistake { message: "\"{@teams.all[team]}\" is already restricted" }
  }

  @restrictions.push(Restriction { team, groups: @groups.find_each(list) })
}

fn Tournament.add_pairing(edit self, scope: Scope, list: Str) {
  teams = @teams.find_each(list)
  if teams.size < 2 {
    fail Mistake { message: "a pairing needs at least two teams" }
  }

  @check_is_given(scope)
  @pairings.push(Pairing { scope, teams })
}

fn Tournament.add_trips(edit self, team: Team, list: Str) {
  for other in @teams.find_each(list) {
    if other == team {
      fail Mistake { message: "\"{@teams.all[team]}\" can't be far from itself" }
    }

    @long_trips.add(Trip { first: min(team, other), second: max(team, other) })
  }
}

fn Tournament.check_is_given(self, scope: Scope) {
  if scope is not :group and @parts(scope).all.is_empty() {
    fail Mistake { message: "no line above says which groups are in each {scope.name}" }
  }
}

fn Tournament.check_is_whole(self) {
  if @group_count() == 0 { fail Mistake { message: "there are no groups" } }
  if @pots.all.is_empty() { fail Mistake { message: "there are no pots" } }
  for pot, name in @pots.all {
    size = @teams_in(pot).size
    if size != @group_count() {
      has = size.with_noun("team", "teams")
      fail Mistake {
        message: "pot {name} has {has}, but needs {@group_count()}, one for each group",
      }
    }
  }

  @days.check_covers(@groups)
  @halves.check_covers(@groups)
  if @halves.parts.all.size is not 0 | 2 { fail Mistake { message: "a bracket has two halves" } }
  if @quarters.parts.all.size is not 0 | 4 {
    fail Mistake { message: "a bracket has four quarters" }
  }

  @quarters.check_covers(@groups)
  @quarters.check_lies_within(@halves)

  for set, name in @sets.all {
    if not @quotas.any(quota => quota.subject == :set(set)) {
      fail Mistake { message: "set \"{name}\" has no limit line" }
    }
  }

  // A team whose region was forgotten would slip past that region's limit.
  if not @regions.all.is_empty()
      and @entries.find_where(it => it.regions.is_empty()) is some(team) {
    fail Mistake { message: "team \"{@teams.all[team]}\" has no region" }
  }
}
