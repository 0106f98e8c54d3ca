const two_pots = "groups: A, B, C\npot 1:\na\nb\nc\npot 2:\nd\ne\nf"

test "a seed draws each team once, a pot at a time" (seed: u64) {
  order = from_seed(tournament.parse(two_pots), seed)
  expect order[..3].sorted() == [0, 1, 2] and order[3..].sorted() == [3, 4, 5]
}

test "every order of the pots comes up about as often" {
  pots = tournament.parse(two_pots)
  var counts = Map<List<Team>, Int>()
  for seed in 0..3600 { counts.increment(from_seed(pots, u64(seed))) }
  expect counts.size == 36 and counts.all((_, count) => 65 <= count <= 135)
}
