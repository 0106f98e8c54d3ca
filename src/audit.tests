// Checks every line that a draw prints against the model. All that it takes from the program is the
// choice of rules to blame for a dead end, and it checks that those are enough and are all needed.
import ./model { Model, Per, Rule, apart, numbers }

// `draws` are those that agree with `places`, whether or not they keep the other rules.
pub type Audit {
  model: Model,
  places: Map<Int, Int>,
  draws: List<List<Int>>,
  unread: List<Text>,
  was_hurried: Bool,
  has_newcomers: Bool = false,
}

const caveat = "Time ran out, so some of these rules may play no part."

// An explanation may only have the caveat if the run `was_hurried` by the time limit.
pub fn Audit.new(model: Model, stdout: Str, was_hurried: Bool = false) -> Audit {
  unread = stdout.lines().map(line => copy line)
  Audit { model, places: model.hosts, draws: model.all_draws(), unread, was_hurried }
}

pub fn Audit.is_possible(self) -> Bool { @can_keep(@model.rules(), @draws) }

pub fn Audit.check_refusal(self, stderr: Str) {
  given = if @places.is_empty() { "pots" } else { "pots and hosts" }
  is_cut_short = stderr.contains(caveat)
  ending = if is_cut_short { ". {caveat}\n" } else { copy "\n" }
  _ = @check_blame(stderr, "draw: no draw of these {given} can have ", ending, @draws, is_cut_short)
}

// Checks the output of a draw that placed these teams, and no more.
pub fn Audit.check_draw(edit self, order: [Int]) {
  for team in @places.keys().sorted() {
    expect @next_line() == "{@label(team)} is a host, in group G{@places[team]}."
  }

  for team in order { @check_placement(team) }
  if @waiting().is_empty() and @misfits() is none { @check_replacements() }
  expect @next_line() == ""
  heading = "Group " + numbers(@model.pots).map(pot => "Pot {pot}").join(" ")
  expect @unread.map(line => line.words().list().join(" "))
    == [heading] + numbers(@model.groups).map(group => @row(group))
}

fn Audit.bring_in_newcomers(edit self) {
  @model = @model.after_replacements()
  @has_newcomers = true
}

fn Audit.check_replacements(edit self) {
  @bring_in_newcomers()
  for team in @model.newcomers.keys() {
    expect @next_line() == "{@label(team)} replaces T{team} in group G{@places[team]}."
  }
}

// If a complete draw's newcomers would break a rule, returns the message that refuses them.
pub fn Audit.misfits(self) -> Text? {
  var later = copy self
  later.bring_in_newcomers()
  draw = @teams().map(team => @places[team])
  rules = @model.rules()
  rule = try rules.first_where(it => not later.model.keeps([it], draw))
  per = per_of(rule)
  for part, groups in @model.parts(per) {
    (had, has) = (@present(rule, groups[0]), later.present(rule, groups[0]))
    (blamed, outcome) = match rule {
      :at_most(_, _, most) if has.size > most =>
        (Set.of(has).difference(Set.of(had)).keys(), "have {later.names(has)}")
      :at_least(_, _, least) if has.size < least =>
        (Set.of(had).difference(Set.of(has)).keys(), copy "fall short")
      else => continue
    }

    place = if per is :group { "group G{part}" } else { "{per.name} {part}" }
    return "{later.names(blamed)} can't replace {@names(blamed)}: {place} would {outcome}, "
      + "and the rule is {wording(rule)}. No team has been replaced."
  }

  panic("a broken rule is broken somewhere")
}

fn Audit.check_placement(edit self, team: Int) {
  rules = @model.rules()
  first = numbers(@model.groups).find_where(group => @can_keep(rules, @draws_with(team, group)))
    else panic("a draw is left")
  expect @next_line() == "{@label(team)} goes to group G{first}."

  pot = @pot_of(team)
  filled = numbers(first).filter(group => @holder(pot, group) is not none)
  if not filled.is_empty() {
    expect @next_line() == "  Skipped {listed("G", filled)}: already filled from pot {pot}."
  }

  for group in 0..first {
    if filled.has(group) { continue }
    if rules.first_where(rule => @bars(rule, team, group)) is some(rule) {
      expect @next_line() == "  Skipped G{group}: {@clash(rule, team, group)}."
    } else {
      @check_dead_end(team, group)
    }
  }

  @places[team] = first
  @draws = @draws_with(team, first)
}

fn Audit.check_dead_end(edit self, team: Int, group: Int) {
  line = @next_line()
  var details = List<Text>()
  while @unread.first() is some(next) and next.starts_with("    ") { details.push(@next_line()) }
  is_cut_short = details.last() == "    {caveat}"
  if is_cut_short { _ = details.pop() }

  opening = "  Skipped G{group}: the draw couldn't finish with "
  blamed = @check_blame(line, opening, ".", @draws_with(team, group), is_cut_short)
  @places[team] = group
  expected = @groups_left(blamed) + blamed.flat_map(rule => @shortages(rule, blamed))
  _ = @places.swap_remove(team)
  expect details.sorted() == expected.sorted()
}

// Returns the rules that the line names, which have to be in the model's order. No draw keeps them
// all, but without any one, some draw does, unless the explanation says that it `is_cut_short`.
fn Audit.check_blame(
  self,
  line: Str,
  opening: Str,
  ending: Str,
  draws: [List<Int>],
  is_cut_short: Bool,
) -> List<Rule> {
  expect @was_hurried or not is_cut_short
  expect line.starts_with(opening) and line.ends_with(ending)
  var later = @model.rules(), blamed = List<Rule>()
  for named in line.trim_prefix(opening).trim_suffix(ending).split_text(", and ") {
    at = later.find_where(rule => wording(rule) == named) else panic("no later rule is {named}")
    blamed.push(later[at])
    later.remove_range(0, at + 1)
  }

  expect not @can_keep(blamed, draws)
  for at in 0..blamed.size {
    expect is_cut_short or @can_keep(blamed[..at] + blamed[at + 1..], draws)
  }

  blamed
}

// The lines for the waiting teams that are under a blamed rule other than a minimum, and have lost
// a group.
fn Audit.groups_left(self, blamed: [Rule]) -> List<Text> {
  limited = @waiting().filter(
    team => blamed.any(rule => rule is not :at_least(_, _, _) and @model.is_under(rule, team))
  )
  groups = numbers(@model.groups)
  var lines = List<Text>()
  for open, teams in limited.group_by(team => groups.filter(it => @is_open(blamed, team, it))) {
    left = if open.is_empty() { copy "no group" } else { "only {listed("G", open)}" }
    if open != groups {
      lines.push("    {listed("T", teams)} would have {left} left.")
    }
  }

  lines
}

// The lines for the groups, days, halves or quarters that are below this rule's minimum.
fn Audit.shortages(self, rule: Rule, blamed: [Rule]) -> List<Text> {
  :at_least(subject, per, least) = rule else return []
  waiting = @teams_under(rule).filter(team => not @places.has(team))
  groups_in = @model.parts(per)
  needs = groups_in.keys().group_by(part => {
    groups = groups_in[part]
    count = least - @present(rule, groups[0]).size
    teams = waiting.filter(team => groups.any(group => @is_open(blamed, team, group)))
    sharing = teams
      .group_by(team => @pot_of(team))
      .filter((_, rivals) => {
        seats = groups.count(group => rivals.any(team => @is_open(blamed, team, group)))
        count > seats and rivals.size > seats
      })
      .map((pot, rivals) => "{listed("T", rivals)} share pot {pot}")
    (count, teams, sharing)
  })

  var lines = List<Text>()
  for (count, teams, sharing), parts in needs {
    if count <= 0 { continue }
    apiece = if parts.size > 1 { " each" } else { "" }
    wanted = if count == 1 { copy "a team" } else { "{count} teams{apiece}" }
    who = if teams.is_empty() { copy "none" } else { "only {listed("T", teams)}" }
    but = if sharing.is_empty() { copy "" } else { ", but {sharing.join(", and ")}" }
    short = listed(if per is :group { "G" } else { "" }, parts)
    need = "{short} would still need {wanted} from {subject.label()}"
    lines.push("    {need}, and {who} could go there{but}.")
  }

  lines
}

fn Audit.can_keep(self, rules: [Rule], draws: [List<Int>]) -> Bool {
  draws.any(draw => @model.keeps(rules, draw))
}

fn Audit.draws_with(self, team: Int, group: Int) -> List<List<Int>> {
  @draws.filter(draw => draw[team] == group)
}

fn Audit.pot_of(self, team: Int) -> Int { team / @model.groups }

fn Audit.teams(self) -> List<Int> { numbers(@model.regions_of.size) }

fn Audit.waiting(self) -> List<Int> { @teams().filter(team => not @places.has(team)) }

fn Audit.holder(self, pot: Int, group: Int) -> Int? {
  @teams().find_where(team => @pot_of(team) == pot and @places.get(team) == group)
}

// Teams that were listed on one line stay in that order.
fn Audit.teams_under(self, rule: Rule) -> List<Int> {
  match rule {
    :at_most(:set(_, teams), _, _) | :at_least(:set(_, teams), _, _) | :pairing(_, teams) => teams
    else => @teams().filter(team => @model.is_under(rule, team))
  }
}

// Returns the rule's teams that are already in this group, or in its day, half or quarter.
fn Audit.present(self, rule: Rule, group: Int) -> List<Int> {
  part = @model.part_of(per_of(rule), group)
  @teams_under(rule)
    .filter(team => @places.get(team) is some(own) and @model.part_of(per_of(rule), own) == part)
}

fn per_of(rule: Rule) -> Per {
  match rule {
    :restriction(_, _) | :long_trips => :group
    :at_most(_, per, _) | :at_least(_, per, _) | :pairing(per, _) => per
  }
}

fn Audit.bars(self, rule: Rule, team: Int, group: Int) -> Bool {
  @model.is_under(rule, team) and match rule {
    :restriction(_, allowed) => not allowed.has(group)
    :at_most(_, _, most) => @present(rule, group).size >= most
    :at_least(_, _, _) => false
    :pairing(_, _) => not @present(rule, group).is_empty()
    :long_trips => @model.distant_pairs(@present(rule, group) + [team]).size > 1
  }
}

fn Audit.is_open(self, rules: [Rule], team: Int, group: Int) -> Bool {
  @holder(@pot_of(team), group) is none and not rules.any(rule => @bars(rule, team, group))
}

fn Audit.next_line(edit self) -> Text {
  expect not @unread.is_empty()
  @unread.remove(0)
}

fn Audit.name(self, team: Int) -> Text {
  if @has_newcomers and @model.newcomers.has(team) { "N{team}" } else { "T{team}" }
}

fn Audit.names(self, teams: [Int]) -> Text { joined(teams.map(team => @name(team))) }

fn Audit.label(self, team: Int) -> Text {
  regions = @model.regions_of[team].map(region => "R{region}").join("/")
  "{@name(team)} (pot {@pot_of(team)}, {regions})"
}

fn Audit.clash(self, rule: Rule, team: Int, group: Int) -> Text {
  var present = @present(rule, group)
  if rule is :long_trips {
    pairs = @model.distant_pairs(present + [team])
    present.retain(other => pairs.any(((a, b)) => a == other or b == other))
  }

  if present.is_empty() { return "the rule is {wording(rule)}" }
  per = per_of(rule)
  holder = if per is :group { copy "it" } else { "its {per.name} ({@model.part_of(per, group)})" }
  "{holder} has {listed("T", present)}, and the rule is {wording(rule)}"
}

fn Audit.row(self, group: Int) -> Text {
  cells = numbers(@model.pots).map(pot => @holder(pot, group).map(team => @name(team)) else "-")
  "G{group} {cells.join(" ")}"
}

fn wording(rule: Rule) -> Text {
  match rule {
    :restriction(team, groups) => "T{team} restricted to {listed("G", groups)}"
    :at_most(subject, per, most) => "at most {most} from {subject.label()} in a {per.name}"
    :at_least(subject, per, least) => "at least {least} from {subject.label()} in each {per.name}"
    :pairing(per, teams) => "{apart(per)} for {listed("T", teams)}"
    :long_trips => "at most 1 long trip in a group"
  }
}

fn listed(prefix: Str, items: [Int]) -> Text { joined(items.map(item => "{prefix}{item}")) }

fn joined(take names: List<Text>) -> Text {
  last = names.pop() else panic("a list names something")
  if names.is_empty() { last } else { "{names.join(", ")} and {last}" }
}
