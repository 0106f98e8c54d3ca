// Limits on regions and sets, and how a shortage is explained.
import server/scenarios { CommandResult, run_command }
import ./machine { refusal, with_cup }
import ./samples { cup, one_pot }

test "a limit line spreads a region over the halves, counting its play-off winner" with scenarios {
  text = """
    groups: A, B, C, D
    region America: at most 1
    region Asia: at most 1
    region Europe: at most 2
    pot 1:
      Brazil (America)
      Play-off winner (America, Asia)
      Spain (Europe)
      France (Europe)
    half Bottom: C, D
    half Top: A, B
    limit America per half: at most 1
    """
  stdout = """
    Brazil (pot 1, America) goes to group A.
    Play-off winner (pot 1, America/Asia) goes to group C.
      Skipped A: already filled from pot 1.
      Skipped B: its half (Top) has Brazil, and the rule is at most 1 from America in a half.
    Spain (pot 1, Europe) goes to group B.
      Skipped A: already filled from pot 1.
    France (pot 1, Europe) goes to group D.
      Skipped A, B and C: already filled from pot 1.

    Group  Pot 1
    A      Brazil
    B      Spain
    C      Play-off winner
    D      France

    """
  input = "Brazil\nPlay-off winner\nSpain\nFrance\n"
  with_cup(text, () => {
    expect run_command("cup --order -", input: input) == CommandResult { stdout }
  })
}

test "a set's teams are limited as a region's are" with scenarios {
  text = """
    groups: A, B
    pot 1:
      Norway
      Spain
    pot 2:
      Finland
      Greece
    pot 3:
      Iceland
      Malta
    set Winter: Norway, Finland, Iceland
    limit Winter per group: at most 2
    """
  stdout = """
    Norway (pot 1) goes to group A.
    Spain (pot 1) goes to group B.
      Skipped A: already filled from pot 1.
    Finland (pot 2) goes to group A.
    Greece (pot 2) goes to group B.
      Skipped A: already filled from pot 2.
    Iceland (pot 3) goes to group B.
      Skipped A: it has Norway and Finland, and the rule is at most 2 from Winter in a group.
    Malta (pot 3) goes to group A.

    Group  Pot 1   Pot 2    Pot 3
    A      Norway  Finland  Malta
    B      Spain   Greece   Iceland

    """
  input = "Norway\nSpain\nFinland\nGreece\nIceland\nMalta\n"
  with_cup(text, () => {
    expect run_command("cup --order -", input: input) == CommandResult { stdout }
  })
}

test "a set with no limit is refused" with scenarios {
  text = "groups: A, B\npot 1:\n  Norway\n  Spain\npot 2:\n  Finland\n  Greece\n"
  with_cup(text + "set Winter: Norway, Finland\n", () => {
    expect run_command("cup --seed 1") == refusal(2, "cup: set \"Winter\" has no limit line")
  })
}

test "a skip for a minimum names the groups that would go short" with scenarios {
  text = cup.replace("no limit", "at least 1").replace("Ghana (Africa)", "Peru (America)")
  with_cup(text, () => {
    expect run_command("cup --order -", input: "Brazil\nChile").stdout.contains("""
      Chile (pot 2, America) goes to group B.
        Skipped A: the draw couldn't finish with at least 1 from America in each group.
          B and C would still need a team from America, and only Peru could go there.
      """)
  })
}

test "a skip for a minimum says how many teams are needed, and which share a pot" with scenarios {
  text = "groups: A, B\nregion E: at least 2\nregion X: no limit\n"
    + "pot 1:\na (E)\nb (X)\npot 2:\nc (E)\nd (X)\npot 3:\ne (E)\nf (E)"
  with_cup(text, () => {
    expect run_command("cup --order -", input: "a\nc").stdout.contains("""
      c (pot 2, E) goes to group B.
        Skipped A: the draw couldn't finish with at least 2 from E in each group.
          B would still need 2 teams from E, and only e and f could go there, but e and f share pot 3.

      """)
  })
}

test "groups that each need several of the same teams share a line" with scenarios {
  text = "groups: A, B, C\nregion E: at least 2\nregion X: no limit\n"
    + "pot 1:\na (E)\nb (X)\nc (X)\npot 2:\nd (E)\ne (E)\nf (X)\npot 3:\ng (E)\nh (E)\ni (E)"
  line = "B and C would still need 2 teams each from E, "
    + "and only e, g, h and i could go there, but g, h and i share pot 3."
  with_cup(text, () => {
    expect run_command("cup --order -", input: "a\nd").stdout.contains(line)
  })
}

test "a skip for a minimum doesn't offer a group teams that only another could take"
    with scenarios {
  text = "groups: A, B, C\nregion E: at least 1\nregion X: no limit\n"
    + "pot 1:\na (X)\nb (E)\nc (E)\npot 2:\nd (X)\ne (E)\nf (E)"
  with_cup(text, () => {
    expect run_command("cup --order -", input: "a\nd").stdout.contains("""
      d (pot 2, X) goes to group B.
        Skipped A: the draw couldn't finish with at least 1 from E in each group.
          A would still need a team from E, and none could go there.
          B and C would still need a team from E, and only b, c, e and f could go there.

      """)
  })
}

const two_days = one_pot + "day Friday: A, B\nday Saturday: C\nset Big: Spain, France\n"

test "a shortage names the day that's short" with scenarios {
  with_cup(two_days + "limit Big per day: at least 1", () => {
    expect run_command("cup --order -", input: "Spain\nFrance").stdout.contains("""
      France (pot 1) goes to group C.
        Skipped A: already filled from pot 1.
        Skipped B: the draw couldn't finish with at least 1 from Big in each day.
          Saturday would still need a team from Big, and none could go there.

      """)
  })
}

test "a half's shortage only blames a shared pot if too few of its groups are open" with scenarios {
  text = "groups: A, B, C, D, E\npot 1:\na\nb\nc\nd\ne\nhalf Top: A, B\nhalf Bottom: C, D, E\n"
  with_cup(text + "set S: a, b, c, d\nlimit S per half: at least 2", () => {
    expect run_command("cup --order -", input: "e").stdout.starts_with("""
      e (pot 1) goes to group C.
        Skipped A: the draw couldn't finish with at least 2 from S in each half.
          Top would still need 2 teams from S, and only a, b, c and d could go there, but a, b, c and d share pot 1.
          Bottom would still need 2 teams from S, and only a, b, c and d could go there.

      """)
  })
}
