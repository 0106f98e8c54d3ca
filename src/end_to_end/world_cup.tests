// World Cups that are hard to draw or to refuse, which mustn't take the search many steps.
import random
import server/scenarios { CommandResult, run_command }
import ../main
import ./machine { refusal, with_cup }

const world_cup: [u8] = embed "../../examples/world-cup-2026.txt"

test "a World Cup whose pairings clash is refused for those pairings alone" with scenarios {
  // Five teams have to be kept apart, and there are four days.
  schedule = """
    day 1: A, B, C
    day 2: D, E, F
    day 3: G, H, I
    day 4: J, K, L
    different days: Austria, Morocco, Tunisia
    different days: Austria, Tunisia, Uzbekistan, Croatia
    different days: Uzbekistan, Croatia, Morocco, Austria
    """
  message = "no draw of these pots and hosts can have "
    + "different days for Austria, Morocco and Tunisia, "
    + "and different days for Austria, Tunisia, Uzbekistan and Croatia, "
    + "and different days for Uzbekistan, Croatia, Morocco and Austria"
  with_cup(world_cup.utf8_lossy() + schedule, () => {
    expect run_command("cup --seed 1") == refusal(1, message)
  })
}

// This clock moves on by 10 ms whenever it's read, so the usual time limit allows 3,000 steps. That
// many take a second or two in a World Cup.
shared type TickingClock { elapsed: Duration }

TickingClock is Clock {
  forward now, monotonic_micros

  fn monotonic(edit self) -> MonotonicTime {
    @elapsed += 10ms
    Clock.monotonic() + @elapsed
  }
}

fn ticking_main() -> u8 {
  with Clock = TickingClock { elapsed: 0s } { main.main() }
}

// Draws the World Cup example with these lines added, and few steps to do it in.
fn draw_world_cup(lines: Str, seed: Int) -> CommandResult {
  var result = CommandResult {}
  with_cup(world_cup.utf8_lossy() + lines, ticking_main, () => {
    result = run_command("cup --seed {seed}")
  })

  result
}

fn teams_from(region: Str) -> List<Text> {
  world_cup.utf8_lossy()
    .lines()
    .filter_map(line => copy try line.trim().strip_suffix(" ({region})"))
}

fn far_apart(teams: [Text], others: [Text]) -> Text {
  teams.map(team => "long trip {team}: {others.join(", ")}\n").join("")
}

fn world_cup_refusal(rules: Str) -> CommandResult {
  refusal(1, "no draw of these pots and hosts can have {rules}, and at most 1 long trip in a group")
}

test "a World Cup with Asia far from Europe is drawn to the end" with scenarios {
  set_time_limit(120s)
  seed = each(91, 223, 236, 346, 433)
  result = draw_world_cup(far_apart(teams_from("AFC"), teams_from("UEFA")), seed)
  expect result.exit_code == 0 and not result.stdout.contains("Time ran out")
  if seed == 91 {
    expect result.stdout.contains("""
      Colombia (pot 2, CONMEBOL) goes to group E.
        Skipped A, B and C: already filled from pot 2.
        Skipped D: the draw couldn't finish with
      """)
    expect result.stdout.lines().last()?.words().list().join(" ")
      == "L Argentina Morocco Uzbekistan UEFA play-off C"
  }
}

test "that World Cup is refused if Colombia is a host in that dead end" with scenarios {
  set_time_limit(120s)
  hosts = """
    host Ecuador: A
    host Uruguay: B
    host Brazil: C
    host Austria: C
    host France: E
    host Germany: F
    host Belgium: G
    host Spain: H
    host Netherlands: I
    host England: J
    host Portugal: K
    host Argentina: L
    host Colombia: D
    """
  expect draw_world_cup(far_apart(teams_from("AFC"), teams_from("UEFA")) + hosts, 1)
    == world_cup_refusal("at most 2 from UEFA in a group, and at most 1 from CAF in a group")
}

test "a World Cup with Africa far from Europe is refused" with scenarios {
  set_time_limit(120s)
  expect draw_world_cup(far_apart(teams_from("CAF"), teams_from("UEFA")), 1)
    == world_cup_refusal("at most 2 from UEFA in a group, and at least 1 from UEFA in each group")
}

test "a World Cup with four teams far from two regions is refused for three rules" with scenarios {
  set_time_limit(120s)
  remote: List<Text> = ["Australia", "New Zealand", "Japan", "South Korea"]
  expect draw_world_cup(far_apart(remote, teams_from("UEFA") + teams_from("CAF")), 1)
    == world_cup_refusal("at least 1 from UEFA in each group, and at most 1 from CAF in a group")
}

test "a World Cup with long trips between any regions is soon drawn or refused" with scenarios {
  set_time_limit(120s)
  regions = ["AFC", "CAF", "CONCACAF", "CONMEBOL", "OFC", "UEFA"].map(region => teams_from(region))
  var pairs = List<Text>()
  for at, teams in regions {
    for others in regions[..at] { pairs.push(far_apart(teams, others)) }
  }

  // Each pair of regions comes alone, and then some come together.
  var cups = copy pairs, rng = random.new(1), exit_codes = List<Int>()
  for count in [2, 3, 4] {
    for _ in 0..8 { cups.push(rng.sample(pairs, count).join("")) }
  }

  for seed, lines in cups {
    result = draw_world_cup(lines, seed)
    expect not (result.stdout + result.stderr).contains("Time ran out")
    expect result.exit_code == if result.stdout.is_empty() { 1 } else { 0 }
    exit_codes.push(result.exit_code)
  }

  expect exit_codes.count(code => code == 0) > 10 and exit_codes.count(code => code == 1) > 10
}
