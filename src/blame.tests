import ./fixtures { numbered_pots }
import ./rules { Places, Rule, Zones }

// There are three groups and two pots. Teams 4 and 5 are waiting for groups 0 and 1.
const places: Places = [0, 1, 2, 2, none, none]

fn limit(region: Str, teams: List<Size>) -> Rule {
  Rule.maximum(region, Set.of(teams), Zones.groups(3), 1)
}

fn narrowed_to(limits: List<Rule>) -> Culprits {
  Culprits { rules: numbered_pots(3, 2, limits), is_cut_short: false }
}

test "keeps two rules that only clash together, and drops the others" {
  (asia, africa) = (limit("Asia", [0, 4]), limit("Africa", [0, 5]))
  rules = numbered_pots(3, 2, [limit("Europe", [1, 2]), asia, limit("Oceania", [3]), africa])
  expect culprits(rules, places, () => true) == narrowed_to([asia, africa])
}

test "keeps every rule if there's no time to try fewer" {
  rules = numbered_pots(3, 2, [limit("Europe", [1, 2]), limit("Asia", [0, 1, 4])])
  expect culprits(rules, places, () => true) == narrowed_to([limit("Asia", [0, 1, 4])])
  expect culprits(rules, places, () => false) == Culprits { rules, is_cut_short: true }
}

test "drops a rule that only makes the dead end quicker to show" {
  asia = limit("Asia", [2, 4, 5])
  days = Rule.pairing(Set.of([4, 1, 0]), Zones { scope: :day, zone_of: [0, 1, 2], count: 3 })
  halves = Rule.pairing(Set.of([5, 4]), Zones { scope: :half, zone_of: [0, 1, 1], count: 2 })
  expect culprits(numbered_pots(3, 2, [asia, days, halves]), List.filled(6, none), () => true)
    == narrowed_to([asia, days])
}
