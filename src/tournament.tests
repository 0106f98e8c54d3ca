const sample = """
  # Two groups of two
  groups: A, B
  region Europe: 1 to 2
  region Asia, Africa: at most 1

  pot 1:
    Spain (Europe)
    Japan (Asia)
  pot 2:
    Italy (europe)
    Play-off #1 (Europe, Africa)
  """

fn mistake_in(text: Str) -> Text {
  _ = parse(text) catch e { return e.message }
  "no mistake"
}

fn limit_of(text: Str) -> Limit { parse(sample + "\nregion Oceania: {text}").quotas[3].limit }

test "reads groups, regions and pots" {
  tournament = parse(sample)
  expect tournament.groups.all == ["A", "B"]
  expect tournament.teams.all == ["Spain", "Japan", "Italy", "Play-off #1"]
  expect tournament.teams_in(1) == [2, 3]
  expect tournament.entries[3] == Entry { pot: 1, regions: [0, 2] }
  expect parse("\u{feff}" + sample.replace("\n", "\r\n")) == tournament
}

test "a team can be from a region that has brackets in its name" {
  tournament = parse("groups: A\nregion Europe (UEFA): at most 1\npot 1:\nSpain (Europe (UEFA))")
  expect tournament.teams.all == ["Spain"] and tournament.entries[0].regions == [0]
}

const odd_names: List<Text> = [
  "a", "a b", "a (b)", "(a) b", "a(b (c))", "(a)", "a #1", "a# b", "a ## b", "pot 2", "a/b", "per",
  "a per half",
]

test "odd names are read back as they were written, wherever they're used" {
  (name, region) = (each(odd_names), each(odd_names))
  tournament = parse("""
    groups: {name}, B
    region {region}, Asia: no limit
    pot {name}:
      {name} ({region})
      Play-off ({each("Asia, {region}", "{region}, Asia")})
    host {name}: {name}
    day {name}: B, {name}
    different days: Play-off, {name}
    long trip {name}: Play-off
    only {name}: B, {name}
    limit {region} per day: no limit
    set {name} 2: {name}
    limit {name} 2 per group: no limit
    replace {name}: new {name} ({region})
    """)
  expect tournament.teams.all == [name, "Play-off"]
  expect tournament.entries[0] == Entry { pot: 0, regions: [0], host_of: 0 }
  expect tournament.entries[1].regions.sorted() == [0, 1]
  expect tournament.pairings[0].teams == [1, 0]
  expect tournament.set_teams == [[0]] and tournament.quotas[3].subject == :set(0)
  expect tournament.long_trips.keys() == [Trip { first: 0, second: 1 }]
  expect tournament.restrictions == [Restriction { team: 0, groups: [1, 0] }]
  expect tournament.quotas[2] == Quota { subject: :region(0), scope: :day, limit: Limit {} }
  expect tournament.replacements == [Replacement { team: 0, newcomer: "new {name}", regions: [0] }]
}

test "reads each form of limit" {
  expect limit_of("no limit") == Limit {}
  expect limit_of("at most 0") == Limit { most: 0 }
  expect limit_of("at least 2") == Limit { least: 2 }
  expect limit_of("exactly 1") == Limit { least: 1, most: 1 }
  expect limit_of("1  to 3") == Limit { least: 1, most: 3 }
}

test "a play-off winner counts toward each maximum, and toward no minimum" {
  expect parse(sample).rules().all[2..] == [
    Rule.maximum("Europe", Set.of([0, 2, 3]), Zones.groups(2), 2),
    Rule.minimum("Europe", Set.of([0, 2]), Zones.groups(2), 1),
    Rule.maximum("Asia", Set.of([1]), Zones.groups(2), 1),
    Rule.maximum("Africa", Set.of([3]), Zones.groups(2), 1),
  ]
}

test "a tournament needs no regions" {
  expect parse("groups: A\npot 1:\nSpain").rules().all
    == [Rule.pot("1", Set.of([0]), Zones.groups(1))]
}

test "a mistake on a line is reported with its number" {
  expect mistake_in("Spain") == "line 1: expected a colon, or a pot above this team"
  expect mistake_in("pot 1:\ngroups: A\nSpain")
    == "line 3: expected a colon, or a pot above this team"
  expect mistake_in("group: A") == "line 1: \"group:\" isn't a kind of line that a tournament has"
  expect mistake_in("groups: A,") == "line 1: a group needs a name"
  expect mistake_in("groups: A, a") == "line 1: there's already a group named \"a\""
  expect mistake_in("pot 1: Spain") == "line 1: each team goes on a line of its own"
  expect mistake_in("pot 1:\nSpain (Erope)") == "line 2: no region is named \"Erope\""
  expect mistake_in("pot 1:\nSpain, Italy")
    == "line 2: a team's name can't have a comma or a control character"
  expect mistake_in("region X: 2 to 1") == "line 1: the minimum is above the maximum"
  expect mistake_in("region X: at most -1") == "line 1: \"-1\" isn't a number of teams"
  expect mistake_in("region X: exactly 9223372036854775807")
    == "line 1: \"9223372036854775807\" isn't a number of teams"
  expect mistake_in("region X: 1").starts_with("line 1: expected \"at most 1\"")
}

test "a tournament with something missing is refused" {
  expect mistake_in("") == "there are no groups"
  expect mistake_in("groups: A") == "there are no pots"
  expect mistake_in(sample + "\nChile (Asia)")
    == "pot 2 has 3 teams, but needs 2, one for each group"
  expect mistake_in(sample + "\npot 3:") == "pot 3 has 0 teams, but needs 2, one for each group"
  expect mistake_in(sample.replace(" (Asia)", "")) == "team \"Japan\" has no region"
}

test "a damaged file is read or refused, without a panic" (position: u16, new_byte: u8?) {
  special = three_quarters
    + "quarter Q4: D, E\nonly a: B\nset S: a, b\nlimit S per quarter: 0 to 1\n"
    + "different groups: a, b\ndifferent quarters: c, d\nlong trip a: b, c\nreplace a: f"
  var bytes =
    each(split_sample + "host Spain: A\nopposite halves: Japan, Italy", special).into_bytes()
  at = Int(position) % bytes.size
  if new_byte is some(byte) { bytes[at] = byte } else { bytes.truncate(at) }
  tournament = parse(bytes.utf8_lossy()) catch Mistake(_) { return }
  expect tournament.rules().group_count == tournament.teams_in(0).size
}

const split_sample = sample + "\nday Monday: B\nday Friday: A\nhalf Top: A\nhalf Bottom: B\n"

test "reads hosts and pairings" {
  lines = "host italy: b\ndifferent days: Spain, Italy\nopposite halves: Japan, Italy"
  tournament = parse(split_sample + lines)
  expect tournament.hosts() == [none, none, 1, none]
  expect tournament.rules().all.last_items(2) == [
    Rule.pairing(Set.of([0, 2]), Zones { scope: :day, zone_of: [1, 0], count: 2 }),
    Rule.pairing(Set.of([1, 2]), Zones { scope: :half, zone_of: [0, 1], count: 2 }),
  ]
}

test "mistakes in hosts and pairings are refused" {
  expect mistake_in(sample + "\nhost Spain: C") == "line 12: no group is named \"C\""
  expect mistake_in(sample + "\nhost Peru: A") == "line 12: no team is named \"Peru\""
  expect mistake_in(sample + "\nhost Spain: A\nhost Spain: B")
    == "line 13: \"Spain\" is already a host"
  expect mistake_in(sample + "\nhost Spain: A\nhost Japan: A")
    == "line 13: group A already has a host from pot 1"
  expect mistake_in(sample + "\ndifferent days: Spain, Italy")
    == "line 12: no line above says which groups are in each day"
  expect mistake_in(split_sample + "opposite halves: Spain")
    == "line 16: a pairing needs at least two teams"
  expect mistake_in(split_sample + "day Sunday: A") == "line 16: group \"A\" already has a day"
  expect mistake_in(sample + "\nday Monday: A") == "group \"B\" has no day"
  expect mistake_in(sample + "\nhalf Top: A, B") == "a bracket has two halves"
}

test "mistakes in clashes are refused" {
  expect mistake_in(sample + "\ndifferent groups: Spain")
    == "line 12: a pairing needs at least two teams"
  expect mistake_in(sample + "\ndifferent groups: Spain, Peru")
    == "line 12: no team is named \"Peru\""
  expect mistake_in(sample + "\ndifferent groups: Spain, spain")
    == "line 12: team \"Spain\" is listed twice"
}

const three_quarters =
  "groups: A, B, C, D, E\npot 1:\na\nb\nc\nd\ne\n" + "quarter Q1: A\nquarter Q2: B\nquarter Q3: C\n"

test "there are four quarters, which cover the groups and each lie within a half" {
  whole = three_quarters + "quarter Q4: D, E\n"
  expect mistake_in(whole) == "no mistake"
  expect mistake_in(whole + "half Top: A, C\nhalf Bottom: B, D, E") == "no mistake"
  expect mistake_in(whole + "half Top: A, B, C\nhalf Bottom: D, E") == "no mistake"
  expect mistake_in(whole + "half Top: A, B, E\nhalf Bottom: C, D")
    == "quarter \"Q4\" isn't within one half"
  expect mistake_in(three_quarters.replace("Q3: C", "Q3: C, D, E")) == "a bracket has four quarters"
  expect mistake_in(three_quarters + "quarter Q4: D\nquarter Q5: E")
    == "a bracket has four quarters"
  expect mistake_in(three_quarters + "quarter Q4: D") == "group \"E\" has no quarter"
  expect mistake_in(three_quarters + "quarter Q4: C, D, E")
    == "line 11: group \"C\" already has a quarter"
  expect mistake_in(split_sample + "different quarters: Spain, Italy")
    == "line 16: no line above says which groups are in each quarter"
}

test "mistakes in restrictions are refused" {
  expect mistake_in(sample + "\nonly Peru: A") == "line 12: no team is named \"Peru\""
  expect mistake_in(sample + "\nonly Spain: C") == "line 12: no group is named \"C\""
  expect mistake_in(sample + "\nonly Spain:") == "line 12: no group is named \"\""
  expect mistake_in(sample + "\nonly Spain: A, a") == "line 12: group \"A\" is listed twice"
  expect mistake_in(sample + "\nonly Spain: A\nonly spain: A")
    == "line 13: \"Spain\" is already restricted"
}

test "a region's own limit comes before every limit line, even one above it" {
  tournament = parse(split_sample + "limit Asia  per  day: at most 1\nregion Oceania: at most 0")
  expect tournament.rules().all.last_items(2).map(rule => (copy rule.kind, rule.zones.scope))
    == [(:maximum("Oceania"), some(:group)), (:maximum("Asia"), some(:day))]
}

test "mistakes in limit lines are refused" {
  for heading in ["Asia", "Asia per", "Asia group", "Asia per week", "per group", "Asiaper group"] {
    expect mistake_in(sample + "\nlimit {heading}: at most 1")
      .starts_with("line 12: a limit needs a name, and")
  }

  for noun in ["day", "half", "quarter"] {
    expect mistake_in(sample + "\nlimit Asia per {noun}: no limit\n{noun} X: A")
      == "line 12: no line above says which groups are in each {noun}"
  }

  expect mistake_in(sample + "\nlimit Asia per group: 2 to 1")
    == "line 12: the minimum is above the maximum"
  expect mistake_in(sample + "\nlimit Spain per group: at most 1")
    == "line 12: no set or region is named \"Spain\""
}

const cold = sample + "\nset Cold: Play-off #1, Spain\nlimit cold per group: exactly 1\n"

test "a play-off winner counts toward both ends of a set's limit" {
  expect parse(cold).rules().all.last_items(2) == [
    Rule.maximum("Cold", Set.of([0, 3]), Zones.groups(2), 1),
    Rule.minimum("Cold", Set.of([0, 3]), Zones.groups(2), 1),
  ]
}

test "mistakes in sets are refused" {
  expect mistake_in(cold + "set Hot: Spain\nlimit Hot per group: no limit") == "no mistake"
  expect mistake_in(cold + "set Hot: Spain") == "set \"Hot\" has no limit line"
  expect mistake_in(cold + "set COLD: Japan") == "line 14: there's already a set named \"COLD\""
  expect mistake_in(cold + "set asia: Japan") == "line 14: there's already a region named \"asia\""
  expect mistake_in(cold + "region X, Cold: no limit")
    == "line 14: there's already a set named \"Cold\""
  expect mistake_in(cold + "set Hot: Peru") == "line 14: no team is named \"Peru\""
  expect mistake_in(cold + "set Hot: Japan, Japan") == "line 14: team \"Japan\" is listed twice"
  expect mistake_in(cold + "pot 3:\nChile (Cold)") == "line 15: no region is named \"Cold\""
}

test "mistakes in long trips are refused" {
  expect mistake_in(sample + "\nlong trip Peru: Japan") == "line 12: no team is named \"Peru\""
  expect mistake_in(sample + "\nlong trip Japan: Peru") == "line 12: no team is named \"Peru\""
  expect mistake_in(sample + "\nlong trip Japan: Spain, JAPAN")
    == "line 12: \"Japan\" can't be far from itself"
  expect mistake_in(sample + "\nlong trip Japan: Spain, Spain")
    == "line 12: team \"Spain\" is listed twice"
  expect mistake_in(sample + "\nlong trip: Spain, Japan")
    == "line 12: \"long trip:\" isn't a kind of line that a tournament has"
}

const replaced = sample + "\nreplace play-off #1: Ghana (africa)\n"

test "reads replacements in the file's order" {
  tournament = parse(replaced + "replace Spain: Play-off #2 (Asia, Europe)")
  expect tournament.replacements == [
    Replacement { team: 3, newcomer: "Ghana", regions: [2] },
    Replacement { team: 0, newcomer: "Play-off #2", regions: [1, 0] },
  ]
  expect Tournament { ..tournament, replacements: [] } == parse(sample)
}

test "mistakes in replacements are refused" {
  (line, message) = each(
    ("replace Peru: Iraq (Asia)", "no team is named \"Peru\""),
    ("replace PLAY-OFF #1: Iraq (Asia)", "\"Play-off #1\" is already replaced"),
    ("replace Japan: ITALY (Europe)", "there's already a team named \"ITALY\""),
    ("replace Japan: Japan (Africa)", "there's already a team named \"Japan\""),
    ("replace Japan: Play-off #1 (Asia)", "there's already a team named \"Play-off #1\""),
    ("replace Japan: ghana (Africa)", "there's already a newcomer named \"ghana\""),
    ("replace Japan: Iraq", "newcomer \"Iraq\" has no region"),
    ("replace Japan: Peru (America)", "no region is named \"America\""),
    ("replace Japan: Iraq ()", "no region is named \"\""),
    ("replace Japan: Iraq (Asia, asia)", "region \"Asia\" is listed twice"),
    ("replace Japan:", "a newcomer needs a name"),
    ("replace Japan: (Asia)", "a newcomer needs a name"),
    ("replace Japan: Iraq: B (Asia)", "a newcomer's name can't have a colon"),
    ("replace Japan: a, b (Asia)", "a newcomer's name can't have a comma or a control character"),
    ("replace: Iraq (Asia)", "\"replace:\" isn't a kind of line that a tournament has"),
  )
  expect mistake_in(replaced + line) == "line 13: {message}"
}

test "a newcomer has no region if the tournament has none" {
  expect mistake_in("groups: A\npot 1:\na\nreplace a: b") == "no mistake"
  expect mistake_in("groups: A\npot 1:\na\nreplace a: b (X)") == "line 4: no region is named \"X\""
}

test "other lines know a replaced team by its old name alone" {
  line = each(
    "host WHO: A",
    "only WHO: A",
    "set S: WHO\nlimit S per group: no limit",
    "different groups: Spain, WHO",
    "long trip WHO: Spain",
  )
  expect mistake_in(replaced + line.replace("WHO", "Play-off #1")) == "no mistake"
  expect mistake_in(replaced + line.replace("WHO", "Ghana"))
    == "line 13: no team is named \"Ghana\""
}

test "neither a newcomer nor a team from below can be replaced" {
  expect mistake_in(replaced + "replace Ghana: Mali (Africa)")
    == "line 13: no team is named \"Ghana\""
  expect mistake_in("groups: A\nreplace a: b\npot 1:\na") == "line 2: no team is named \"a\""
}

const every_kind_of_line = """
  groups: A, B, C, D
  region R, S: no limit
  pot 1:
  a (R)
  b (R)
  c (S)
  d (R, S)
  host a: A
  only b: B, C
  day X: A, B, C, D
  half Y: A, B
  half Z: C, D
  quarter Q1: A
  quarter Q2: B
  quarter Q3: C
  quarter Q4: D
  set W: a, b
  limit W per day: at most 2
  different groups: a, b
  different days: a, b
  opposite halves: a, c
  different quarters: a, d
  long trip a: b, c
  replace d: e (S)
  """

test "a # that stands alone is refused, wherever it is on any kind of line" {
  (before, after) = (each(" ", "\t"), each(" note ", "\t", "\n", "\r\n"))
  text = every_kind_of_line
  expect mistake_in(text) == "no mistake"
  for at in 1..=text.size {
    if text[at - 1] == '\n' { continue }
    line = text[..at].count("\n") + 1
    expect mistake_in("{text[..at]}{before}#{after}{text[at..]}")
      == "line {line}: a comment needs a line of its own"
  }
}
