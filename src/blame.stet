// Finds the few rules that cause a dead end, so that it can be explained.
import ./rules { Group, Places, Rules, follows, is_dead_end, keeps }
import ./search

// A trial may take twice the steps that the dead end itself takes to show, and this many more. A
// step visits each team in each group, so a small tournament can afford hundreds.
fn spare_steps(team_count: Size, group_count: Size) -> Int {
  max(24, 20_000 / (1 + team_count * group_count))
}

// Drops each limit and pairing that the dead end doesn't need. The pots always stay, and so does a
// rule whose trial takes too long, which only makes the explanation longer.
pub fn culprits(rules: Rules, places: [Group?], may_go_on: fn() -> Bool) -> Rules {
  claim if is_dead_end(rules, places) { is_dead_end(result, places) }
  claim result.group_count == rules.group_count
  claim every rule in result.all { rules.all.has(rule) }
  claim every rule in rules.all {
    if rule.kind is :pot(_) { result.all.has(rule) }
  }

  var steps = 0
  _ = search.look_ahead(rules, places, () => {
    steps += 1
    may_go_on()
  })

  var needed = copy rules
  for at in reverse 0..rules.all.size {
    if needed.all[at].kind is :pot(_) { continue }
    var others = copy needed.all
    var steps_left = 2 * steps + spare_steps(places.size, rules.group_count)
    _ = others.remove(at)
    fewer = Rules { group_count: rules.group_count, all: others }
    outlook = search.look_ahead(fewer, places, () => {
      steps_left -= 1
      steps_left >= 0 and may_go_on()
    })

    if outlook is :dead_end { needed = fewer }
  }

  needed
}

// The draw could finish if it didn't have to keep the rule at this position.
spec fn is_needed(rules: Rules, places: [Group?], at: Int) -> Bool {
  any ending: Places {
    follows(ending, places)
      and (every place in ending { place is some(group) and group < rules.group_count })
      and every other, rule in rules.all { other == at or keeps(rule, ending) }
  }
}

// With no time limit, no limit or pairing is blamed needlessly. Nothing calls this, since it's only
// here for its claim.
pub fn culprits_given_time(rules: Rules, places: [Group?]) -> Rules {
  claim every at, rule in result.all { rule.kind is :pot(_) or is_needed(result, places, at) }

  culprits(rules, places, () => true)
}
