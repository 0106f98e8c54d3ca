// Looks ahead, for a way to place all the teams that are still waiting.
//
// It backtracks, and tries at each step to rule out the rest by counting. Since an unlucky early
// choice can waste any amount of time, it starts again with more effort when an attempt runs
// long, and then begins with the teams that gave it trouble. With long trips, an attempt that runs
// long is followed by one that counts whole lineups.
part search_proof

import ./counting { Counting }
import ./lineups { Lineups }
import ./rules { Group, Places, Rules, Team, endings_use_options, is_dead_end, is_ending }
import ./shares { Shares, WeightedLineups }
import ./trip_limits { with_trip_limits }
import ./trips

// Most checks are easy, so the first attempt spends just this many rounds at each step. Each later
// one adds as many, to show closer dead ends. They grow no faster, since every step pays for them.
const rounds_per_attempt = 4

// The dead ends that the first attempt may meet, which are few so that it soon drops an unlucky
// start. They double with each later one, so some attempt has enough, and the earlier ones together
// have met no more than that.
const first_failures = 8

// The first attempt's allowance for lineups, which doubles with each later one.
const forks_per_team = 32

// With more, a step would be too slow for the time limit to be kept.
const most_forks = 100_000

pub type Outlook = ending(Places) | dead_end | unknown

// A team's `difficulty` grows with each dead end that it leads to, in any attempt. The current
// attempt may spend `rounds` on the shares at each step, and meet `failures_left` more dead ends.
type Effort { difficulty: List<Int>, rounds: Int = 0, failures_left: Int = 0 }

// Asks `may_go_on` before each step, and only returns `unknown` after it says no.
pub fn look_ahead(rules: Rules, places: [Group?], may_go_on: fn() -> Bool) -> Outlook {
  claim if result is :ending(ending) { is_ending(rules, places, ending) }
  claim if result is :dead_end { is_dead_end(rules, places) }
  claim if result is :unknown { has_time returned false }

  var effort = Effort { difficulty: List.filled_by(places.size, team => limits_on(rules, team)) }
  var attempt = 0
  while has_time(may_go_on) {
    // An attempt that may fail more often than there are placements to try is the last.
    invariant has_time returned false
      or attempt <= tree_size(rules.group_count, waiting_count(places))

    effort.rounds = rounds_per_attempt * (attempt + 1)
    effort.failures_left = first_failures << attempt
    outlook = explore(rules, places, :by_team, edit effort, may_go_on)
    if outlook is not :unknown { return outlook }

    closer = explore_lineups(rules, places, effort, attempt, may_go_on)
    if closer is not :unknown { return closer }
    attempt += 1
  }

  :unknown
}

// Makes the same attempt again with the groups' lineups. Each step then sees much more of the long
// trips, but takes time for every fork. So this is left out until the lineups fit the attempt's
// allowance, and the more of that they take, the sooner it gives up.
fn explore_lineups(
  rules: Rules,
  places: [Group?],
  take effort: Effort,
  attempt: Int,
  may_go_on: fn() -> Bool,
) -> Outlook {
  claim if result is :ending(ending) { is_ending(rules, places, ending) }
  claim if result is :dead_end { is_dead_end(rules, places) }

  if rules.long_trips.is_empty() or not has_time(may_go_on) { return :unknown }
  allowance = (forks_per_team * places.size) << attempt
  lineups = Lineups.of(rules, places.size, min(allowance, most_forks)) else return :unknown
  effort.failures_left = 2 * allowance / lineups.fork_count()
  weighted = WeightedLineups(lineups, rules.group_count, places.size)
  explore(rules, places, :by_lineup(weighted), edit effort, may_go_on)
}

// Claims can't name a closure's calls, so the search always asks through this.
pub fn has_time(may_go_on: fn() -> Bool) -> Bool { may_go_on() }

// Counting is weakest on play-off winners, paired teams and remote teams, which are under the most
// limits. So those start out as the most difficult, and are placed while a mistake is still cheap.
fn limits_on(rules: Rules, team: Team) -> Int {
  rules.all.count(rule => rule.least == 0 and rule.teams.has(team))
    + rules.long_trips.count(trip => trip.first == team or trip.second == team)
}

// Makes one attempt, by trying a waiting team in each of its groups and going on from there.
fn explore(
  rules: Rules,
  places: [Group?],
  take counting: Counting,
  edit effort: Effort,
  may_go_on: fn() -> Bool,
) -> Outlook {
  proved require counting.covers(rules, places)
  claim if result is :ending(ending) { is_ending(rules, places, ending) }
  claim if result is :dead_end { is_dead_end(rules, places) }

  // An attempt only gives up if it's out of time or of failures, and there's a limit to those.
  claim if result is :unknown { effort.failures_left <= 0 or has_time returned false }
  claim old effort.failures_left - effort.failures_left
    <= tree_size(rules.group_count, waiting_count(places))
  decreases waiting_count(places)

  (team, groups) = match next_step(rules, places, edit counting, effort, may_go_on) {
    :stop(outlook) => return outlook
    :branch(team, groups) => (team, groups)
  }

  for at, group in groups {
    invariant every ending: Places {
      if is_ending(rules, places, ending) and ending[team] is some(own) {
        not groups[..at].has(own)
      }
    }

    invariant old effort.failures_left - effort.failures_left
      <= at * (1 + tree_size(rules.group_count, waiting_count(places) - 1))

    if effort.failures_left <= 0 { return :unknown }
    var next = copy places
    next[team] = group
    outlook = explore(rules, next, copy counting, edit effort, may_go_on)
    if outlook is not :dead_end { return outlook }
    effort.difficulty[team] += 1
    effort.failures_left -= 1
  }

  :dead_end
}

// Either the answer, or a waiting team and the groups to try it in, with the most promising first.
type Step = stop(Outlook) | branch(Team, List<Group>)

// This is apart from `explore` so that its large tables are freed before the search goes deeper.
fn next_step(
  rules: Rules,
  places: [Group?],
  edit counting: Counting,
  effort: Effort,
  may_go_on: fn() -> Bool,
) -> Step {
  proved require counting.covers(rules, places)
  claim counting.covers(rules, places)
  claim if result is :stop(:ending(ending)) { is_ending(rules, places, ending) }
  claim if result is :stop(:dead_end) { is_dead_end(rules, places) }
  claim if result is :stop(:unknown) { has_time returned false }
  claim if result is :branch(_, groups) { groups.size <= rules.group_count }
  claim if result is :branch(team, groups) {
    team < places.size and places[team] is none and every ending: Places {
      if is_ending(rules, places, ending) { ending[team] is some(group) and groups.has(group) }
    }
  }

  // Hosts are placed whatever the rules say, and counting teams wouldn't notice their trips.
  if not trips.are_kept(rules.long_trips, places, rules.group_count) { return :stop(:dead_end) }

  limited = with_trip_limits(rules, places)
  counted = limited else rules
  options = counted.options(places)
  var shares = Shares(counted, places, options)
  for _ in 0..effort.rounds {
    if not has_time(may_go_on) { return :stop(:unknown) }
    if counting.rule_out(edit shares, counted, options, proof_only(places)) {
      return :stop(:dead_end)
    }

    if shares.is_settled { break }
  }

  team = next_team(places, shares, effort.difficulty)
    else return :stop(if rules.are_met_by(places) { :ending(copy places) } else { :dead_end })

  prove every ending: Places {
    if is_ending(rules, places, ending) { ending[team] is some(group) and options[team][group] }
  } by {
    endings_use_options(counted, places, ending, team)
  }

  :branch(team, shares.ranking(team, rules.group_count).filter(group => options[team][group]))
}

// Prefers a team whose group is nearly certain, or that is difficult.
fn next_team(places: [Group?], shares: Shares, difficulty: [Int]) -> Team? {
  claim if result is some(team) { team < places.size and places[team] is none }
  claim if result is none {
    every place in places { place is not none }
  }

  var best: Team? = none, best_score = 0.0
  for team, place in places {
    if place is not none { continue }
    score = shares.certainty(team) * F64(1 + difficulty[team])
    if best is none or score > best_score { (best, best_score) = (team, score) }
  }

  best
}
