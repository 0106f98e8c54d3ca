import ./rules { Places, Rule, Zones }

// Three groups and two pots, where teams 0 to 2 are in the first pot.
fn with_limits(limits: List<Rule>) -> Rules {
  pots = [
    Rule.pot("1", Set.of([0, 1, 2]), Zones.groups(3)),
    Rule.pot("2", Set.of([3, 4, 5]), Zones.groups(3)),
  ]
  Rules { group_count: 3, all: pots + limits }
}

// Teams 4 and 5 are waiting for groups 0 and 1.
const places: Places = [0, 1, 2, 2, none, none]

fn limit(region: Str, teams: List<Size>) -> Rule {
  Rule.maximum(region, Set.of(teams), Zones.groups(3), 1)
}

fn narrowed_to(limits: List<Rule>) -> Culprits {
  Culprits { rules: with_limits(limits), is_cut_short: false }
}

test "keeps two rules that only clash together, and drops the others" {
  (asia, africa) = (limit("Asia", [0, 4]), limit("Africa", [0, 5]))
  rules = with_limits([limit("Europe", [1, 2]), asia, limit("Oceania", [3]), africa])
  expect culprits(rules, places, () => true) == narrowed_to([asia, africa])
}

test "keeps every rule if there's no time to try fewer" {
  rules = with_limits([limit("Europe", [1, 2]), limit("Asia", [0, 1, 4])])
  expect culprits(rules, places, () => true) == narrowed_to([limit("Asia", [0, 1, 4])])
  expect culprits(rules, places, () => false) == Culprits { rules, is_cut_short: true }
}

test "drops a rule that only makes the dead end quicker to show" {
  asia = limit("Asia", [2, 4, 5])
  days = Rule.pairing(Set.of([4, 1, 0]), Zones { scope: :day, zone_of: [0, 1, 2], count: 3 })
  halves = Rule.pairing(Set.of([5, 4]), Zones { scope: :half, zone_of: [0, 1, 1], count: 2 })
  expect culprits(with_limits([asia, days, halves]), List.filled(6, none), () => true)
    == narrowed_to([asia, days])
}
