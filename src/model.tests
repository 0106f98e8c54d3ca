// A slow and obvious model of a small tournament, written from the spec. It lists every draw,
// and uses none of the program's code. Team t is in pot t / groups.
import random

pub type Per = group | day | half | quarter

pub type Who = region(Int) | set(Text, List<Int>)

data Bounds { least: Int, most: Int? }

pub type Model {
  pub groups: Size,
  pub pots: Size,
  regions: List<Bounds> = [],
  pub regions_of: List<List<Int>> = [],
  pub hosts: Map<Int, Int> = Map(),
  day_of: List<Int> = [],
  half_of: List<Int> = [],
  quarter_of: List<Int> = [],
  restrictions: Map<Int, List<Int>> = Map(),
  limits: List<(Who, Per, Bounds)> = [],
  pairings: List<(Per, List<Int>)> = [],
  far_from: List<(Int, List<Int>)> = [],
  pub newcomers: Map<Int, List<Int>> = Map(),  // the regions of each replaced team's newcomer
}

pub fn numbers(count: Size) -> List<Int> { List.filled_by(count, number => Int(number)) }

// Gives each group one of the parts, and each part at least one group.
fn divide(edit rng: random.Rng, groups: Size, parts: Int) -> List<Int> {
  var part_of = numbers(groups).map(group => group % parts)
  rng.shuffle(edit part_of)
  part_of
}

pub fn Model.generate(edit rng: random.Rng) -> Model {
  var model = Model {
    groups: [1, 2, 3, 3, 3, 4, 4, 4][rng.below(8)],
    pots: [1, 2, 2, 3][rng.below(4)],
  }

  teams = numbers(model.groups * model.pots)
  for _ in 0..rng.between(model.pots + 1, model.pots + 2) {
    model.regions.push(Bounds { least: Int(rng.chance(0.08)), most: 1 + Int(rng.chance(0.3)) })
  }

  for team in teams {
    model.regions_of.push(rng.sample(numbers(model.regions.size), 1 + Int(rng.chance(0.1))))
    if rng.chance(0.1) { model.hosts[team] = rng.below(model.groups) }
  }

  model.add_pairings(edit rng)
  model
}

// Makes a tournament whose limits only just fit one hidden draw, so that a minimum can be as high
// as the number of pots, and a maximum as low as 0. Its pairings and hosts may still rule it out.
pub fn Model.generate_tight(edit rng: random.Rng) -> Model {
  shapes: List<(Size, Size)> = [(2, 3), (2, 4), (2, 6), (3, 2), (3, 3), (3, 4), (4, 2)]
  (groups, pots) = shapes[rng.below(shapes.size)]
  var model = Model { groups, pots }, hidden = List<Int>()
  for _ in 0..pots { hidden.append(divide(edit rng, groups, groups)) }
  for team in 0..groups * pots {
    if rng.chance(0.1) {
      size = rng.between(2, 3)
      model.regions_of.push(rng.sample(numbers(3), size))
    } else {
      model.regions_of.push([[0, 0, 0, 0, 0, 1, 1, 2][rng.below(8)]])
    }

    if rng.chance(0.05) { model.hosts[team] = rng.below(groups) }
  }

  for region in 0..3 {
    certain = numbers(groups)
      .map(group => model.count_under(:at_least(:region(region), :group, 0), hidden, :group, group))
    possible = numbers(groups)
      .map(group => model.count_under(:at_most(:region(region), :group, 0), hidden, :group, group))
    least = if rng.chance(0.7) { certain.min() else panic("there's a group") } else { 0 }
    model.regions.push(Bounds { least, most: if rng.chance(0.5) { possible.max() } else { none } })
  }

  if rng.chance(0.5) { model.add_pairings(edit rng) }
  model
}

fn Model.add_pairings(edit self, edit rng: random.Rng) {
  if @groups < 2 { return }
  teams = numbers(@groups * @pots)
  days = rng.between(2, @groups)
  @day_of = divide(edit rng, @groups, days)
  @half_of = divide(edit rng, @groups, 2)
  for _ in 0..rng.below(3) {
    size = rng.between(2, days)
    @pairings.push((:day, rng.sample(teams, size)))
  }

  for _ in 0..rng.below(3) { @pairings.push((:half, rng.sample(teams, 2))) }
}

// Makes a tournament whose regions leave room for the special conditions to matter.
pub fn Model.generate_special(edit rng: random.Rng) -> Model {
  shapes: List<(Size, Size)> = [
    (2, 3),
    (2, 5),
    (3, 2),
    (3, 3),
    (3, 4),
    (4, 2),
    (4, 2),
    (5, 1),
    (6, 1),
  ]
  (groups, pots) = shapes[rng.below(shapes.size)]
  var model = Model { groups, pots }
  teams = numbers(groups * pots)
  for _ in 0..3 {
    model.regions.push(Bounds {
      least: 0,
      most: if rng.chance(0.3) { pots.ceil_div(2) } else { none },
    })
  }

  for team in teams {
    model.regions_of.push(rng.sample(numbers(3), 1 + Int(rng.chance(0.15))))
    if rng.chance(0.05) { model.hosts[team] = rng.below(groups) }
  }

  model.add_pairings(edit rng)
  for _ in 0..rng.below(4) {
    size = rng.between(2, min(groups, 3))
    model.pairings.push((:group, rng.sample(teams, size)))
  }

  if groups >= 4 {
    model.quarter_of = divide(edit rng, groups, 4)
    model.half_of = model.quarter_of.map(quarter => quarter / 2)
    size = rng.between(2, 4)
    model.pairings.push((:quarter, rng.sample(teams, size)))
  }

  rng.shuffle(edit model.pairings)
  model.pairings.truncate(rng.below(4))
  for _ in 0..rng.below(3) {
    (team, size) = (rng.below(teams.size), rng.between(1, groups))
    model.restrictions[team] = rng.sample(numbers(groups), size)
  }

  for at in 0..rng.below(3) {
    size = rng.between(1, teams.size - 1)
    who: Who = if rng.chance(0.4) {
      :region(rng.below(3))
    } else {
      :set("S{at}", rng.sample(teams, size))
    }

    for _ in 0..rng.between(1, 2) { model.add_limit(edit rng, who) }
  }

  // It takes three teams in a group to make two trips.
  for _ in 0..if pots < 3 { 0 } else { rng.below(5) } {
    size = rng.between(2, 5)
    named = rng.sample(teams, size)
    model.far_from.push((named[0], copy named[1..]))
  }

  model
}

// Adds a limit that spreads the teams as evenly as their number allows, or nearly so.
fn Model.add_limit(edit self, edit rng: random.Rng, who: Who) {
  per = Per.all[rng.below(if @quarter_of.is_empty() { 3 } else { 4 })]
  teams = numbers(@groups * @pots)
  parts = @parts(per).size
  least = teams.count(team => @is_under(:at_least(who, per, 0), team)) / parts
  most = teams.count(team => @is_under(:at_most(who, per, 0), team)).ceil_div(parts)
  bounds = Bounds {
    least: if rng.chance(0.6) { least } else { 0 },
    most: if rng.chance(0.5) { most + Int(rng.chance(0.2)) } else { none },
  }

  @limits.push((who, per, bounds))
}

// Makes any of those tournaments, and replaces a few of its teams with newcomers from anywhere.
pub fn Model.generate_replaced(edit rng: random.Rng) -> Model {
  var model = match rng.below(3) {
    0 => Model.generate(edit rng)
    1 => Model.generate_tight(edit rng)
    else => Model.generate_special(edit rng)
  }

  // Too few of them would otherwise limit a region per quarter.
  if not model.quarter_of.is_empty() {
    for region in 0..model.regions.size { model.add_limit(edit rng, :region(region)) }
  }

  for _ in 0..rng.between(1, 4) {
    (team, size) = (rng.below(model.regions_of.size), 1 + Int(rng.chance(0.15)))
    model.newcomers[team] = rng.sample(numbers(model.regions.size), size)
  }

  model
}

// A newcomer has its own regions, and otherwise stands for the old team.
pub fn Model.after_replacements(self) -> Model {
  var later = copy self
  for team, regions in @newcomers { later.regions_of[team] = regions }
  later
}

// Returns every team but the hosts, in a random order that may mix the pots.
pub fn Model.random_order(self, edit rng: random.Rng) -> List<Int> {
  var teams = numbers(@groups * @pots).filter(team => not @hosts.has(team))
  rng.shuffle(edit teams)
  teams
}

fn Bounds.wording(self) -> Text {
  match (@least, @most) {
    (0, none) => "no limit"
    (least, none) => "at least {least}"
    (0, some(most)) => "at most {most}"
    (least, some(most)) => if least == most { "exactly {most}" } else { "{least} to {most}" }
  }
}

fn names(prefix: Str, items: [Int]) -> Text { items.map(item => "{prefix}{item}").join(", ") }

fn part_lines(keyword: Str, part_of: [Int]) -> Text {
  var text = ""
  for part in Set.of(part_of) {
    members = numbers(part_of.size).filter(group => part_of[group] == part)
    text.add("{keyword} {part}: {names("G", members)}\n")
  }

  text
}

pub fn Who.label(self) -> Text {
  match self {
    :region(region) => "R{region}"
    :set(name, _) => name
  }
}

pub table apart(per: Per) -> Str {
  :group   => "different groups"
  :day     => "different days"
  :half    => "opposite halves"
  :quarter => "different quarters"
}

pub fn Model.file(self) -> Text {
  var text = "groups: {names("G", numbers(@groups))}\n"
  for at, region in @regions { text.add("region R{at}: {region.wording()}\n") }
  for team, regions in @regions_of {
    if team % @groups == 0 { text.add("pot {team / @groups}:\n") }
    text.add("T{team} ({names("R", regions)})\n")
  }

  for team, regions in @newcomers {
    text.add("replace T{team}: N{team} ({names("R", regions)})\n")
  }

  for team, group in @hosts { text.add("host T{team}: G{group}\n") }
  text.add(part_lines("day", @day_of) + part_lines("half", @half_of))
  text.add(part_lines("quarter", @quarter_of))
  for (team, others) in @far_from { text.add("long trip T{team}: {names("T", others)}\n") }
  for (per, teams) in @pairings { text.add("{apart(per)}: {names("T", teams)}\n") }
  for who in Set.of(@limits.map(limit => copy limit.0)) {
    if who is :set(name, teams) { text.add("set {name}: {names("T", teams)}\n") }
  }

  for (who, per, bounds) in @limits {
    text.add("limit {who.label()} per {per.name}: {bounds.wording()}\n")
  }

  for team, groups in @restrictions { text.add("only T{team}: {names("G", groups)}\n") }
  text
}

// A limit holds whom it counts, where, and a number of teams.
pub type Rule =
  | restriction(Int, List<Int>)
  | at_most(Who, Per, Int)
  | at_least(Who, Per, Int)
  | pairing(Per, List<Int>)
  | long_trips

fn Bounds.rules(self, who: Who, per: Per) -> List<Rule> {
  var rules = List<Rule>()
  if @most is some(most) { rules.push(:at_most(who, per, most)) }
  if @least > 0 { rules.push(:at_least(who, per, @least)) }
  rules
}

// Returns every rule but the pots, in the order that they explain a skip.
pub fn Model.rules(self) -> List<Rule> {
  var rules = List<Rule>()
  for team, groups in @restrictions { rules.push(:restriction(team, groups)) }
  for region, bounds in @regions { rules.append(bounds.rules(:region(region), :group)) }
  for (who, per, bounds) in @limits { rules.append(bounds.rules(who, per)) }
  for (per, teams) in @pairings { rules.push(:pairing(per, teams)) }
  if not @far_from.is_empty() { rules.push(:long_trips) }
  rules
}

pub fn Model.is_under(self, rule: Rule, team: Int) -> Bool {
  match rule {
    :restriction(restricted, _) => team == restricted
    :at_most(:region(region), _, _) => @regions_of[team].has(region)
    :at_least(:region(region), _, _) => @regions_of[team].all(own => own == region)
    :at_most(:set(_, teams), _, _) | :at_least(:set(_, teams), _, _) | :pairing(_, teams) =>
      teams.has(team)
    :long_trips => @far_from.any(((one, others)) => one == team or others.has(team))
  }
}

pub fn Model.part_of(self, per: Per, group: Int) -> Int {
  match per {
    :group => group
    :day => @day_of[group]
    :half => @half_of[group]
    :quarter => @quarter_of[group]
  }
}

// Returns the groups in each part.
pub fn Model.parts(self, per: Per) -> Map<Int, List<Int>> {
  numbers(@groups).group_by(group => @part_of(per, group))
}

fn Model.are_apart(self, teams: [Int], per: Per, group_of: [Int]) -> Bool {
  teams.all(a => teams.all(b => a == b or @part_of(per, group_of[a]) != @part_of(per, group_of[b])))
}

fn Model.count_under(self, rule: Rule, group_of: [Int], per: Per, group: Int) -> Int {
  var count = 0
  for team, own in group_of {
    if @part_of(per, own) == @part_of(per, group) and @is_under(rule, team) { count += 1 }
  }

  count
}

pub fn Model.distant_pairs(self, teams: [Int]) -> List<(Int, Int)> {
  var pairs = List<(Int, Int)>()
  for at, a in teams {
    for b in teams[..at] {
      if @far_from.any(
        ((one, others)) => (one == a and others.has(b)) or (one == b and others.has(a))
      ) {
        pairs.push((a, b))
      }
    }
  }

  pairs
}

pub fn Model.keeps(self, rules: [Rule], group_of: [Int]) -> Bool {
  groups = group_of[..@groups]  // The first pot has a team in every group.
  rules.all(rule => match rule {
    :restriction(team, allowed) => allowed.has(group_of[team])
    :at_most(_, per, most) => groups.all(group => @count_under(rule, group_of, per, group) <= most)
    :at_least(_, per, least) =>
      groups.all(group => @count_under(rule, group_of, per, group) >= least)
    :pairing(per, teams) => @are_apart(teams, per, group_of)
    :long_trips => groups.all(
      group => @distant_pairs(numbers(group_of.size).filter(team => group_of[team] == group)).size
        <= 1
    )
  })
}

// Returns each team's group, in every draw that keeps to the pots and the hosts.
pub fn Model.all_draws(self) -> List<List<Int>> {
  var draws: List<List<Int>> = [[]]
  for team in 0..@groups * @pots {
    var longer = List<List<Int>>()
    for group in 0..@groups {
      if @hosts.get(team) is some(own) and own != group { continue }
      for draw in draws {
        if not draw[team - team % @groups..].has(group) { longer.push(draw + [group]) }
      }
    }

    draws = longer
  }

  draws
}
