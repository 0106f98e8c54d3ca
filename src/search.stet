// Looks ahead, for a way to place all the teams that are still waiting.
import ./rules { Group, Places, Rules, Team, is_dead_end, is_ending, endings_use_options }

pub type Outlook = ending(Places) | dead_end | unknown

// Asks `may_go_on` before each step, and returns `unknown` as soon as it says no.
pub fn look_ahead(rules: Rules, places: [Group?], may_go_on: fn() -> Bool) -> Outlook {
  claim if result is :ending(ending) { is_ending(rules, places, ending) }
  claim if result is :dead_end { is_dead_end(rules, places) }

  if not may_go_on() { return :unknown }
  options = rules.options(places)
  team = next_team(places, options) else {
    return if rules.are_met_by(places) { :ending(copy places) } else { :dead_end }
  }

  var next = copy places
  for group, is_option in options[team] {
    invariant next.size == places.size
      and every t in 0..places.size { t == team or next[t] == places[t] }
    invariant every ending: Places {
      if is_ending(rules, places, ending) and ending[team] is some(own) { own >= group }
    }

    prove every ending: Places {
      if is_ending(rules, places, ending) and ending[team] == group { is_option }
    } by {
      endings_use_options(rules, places, ending, team)
    }

    if not is_option { continue }
    next[team] = group
    outlook = look_ahead(rules, next, may_go_on)
    if outlook is not :dead_end { return outlook }
    prove every ending: Places {
      if is_ending(rules, places, ending) and ending[team] == group {
        is_ending(rules, next, ending)
      }
    }
  }

  :dead_end
}

// Returns the waiting team that has the fewest options.
fn next_team(places: [Group?], options: [List<Bool>]) -> Team? {
  claim if result is some(team) { team < places.size and places[team] is none }
  claim if result is none {
    every place in places { place is not none }
  }

  var best: Team? = none, fewest = 0
  for team, place in places {
    if place is not none { continue }
    count = options[team].count(is_option => is_option)
    if best is none or count < fewest { (best, fewest) = (team, count) }
  }

  best
}
