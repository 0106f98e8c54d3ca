import random
import ./fixtures { Steps, numbered_pots }
import ./order
import ./tournament
import ./rules { Rule, Zones }

// Teams 0 to 2 are in the first pot, and 3 to 5 in the second. Teams 1 and 5 are from Asia.
fn three_groups() -> Rules {
  numbered_pots(3, 2, [Rule.maximum("Asia", Set.of([1, 5]), Zones.groups(3), 1)])
}

fn after_first_pot() -> Draw {
  Draw.start(three_groups(), [0, 2, 1, none, none, none], () => true)
}

test "a team skips a legal group that the last team needs" {
  var draw = after_first_pot()
  expect draw.place(3, () => true) == Placement { group: 0, skipped: [] }
  expect draw.place(4, () => true) == Placement { group: 2, skipped: [:barred(1), :dead_end] }
  expect not draw.is_complete()
  expect draw.place(5, () => true) == Placement { group: 1, skipped: [:barred(1)] }
  expect draw.is_complete() and draw.places == [0, 2, 1, 0, 2, 1]
}

test "a check that runs out of time places nobody, and can be tried again" {
  var draw = after_first_pot()
  _ = draw.place(3, () => true)
  expect draw.place(4, () => false) fails OutOfTime {}
  expect draw.places == [0, 2, 1, 0, none, none]
  expect draw.place(4, () => true).group == 2
}

test "a draw that can't be finished doesn't start" {
  expect Draw.start(three_groups(), [none, 1, none, none, none, 1], () => true) fails Impossible {}
  expect Draw.start(three_groups(), List.filled(6, none), () => false) fails OutOfTime {}
}

const world_cup: [u8] = embed "../examples/world-cup-2026.txt"
const qualifying: [u8] = embed "../examples/european-qualifying.txt"

// A thousand steps take a few milliseconds.
test "no placement in a real draw needs a long search, in pot order or in any other" {
  set_time_limit(120s)
  cup = tournament.parse(each(world_cup, qualifying).utf8_lossy())
  for seed in 0..20 {
    var teams = order.from_seed(cup, u64(seed)), rng = random.new(seed)
    if seed % 2 == 1 { rng.shuffle(edit teams) }
    var draw = Draw.start(cup.rules(), cup.hosts(), () => true)
    for team in teams {
      var steps = Steps { left: 1000 }
      _ = draw.place(team, () => steps.may_go_on())
    }

    expect draw.is_complete()
  }
}
