// Teams that have to be in different groups, days, halves or quarters.
import server/scenarios { CommandResult, run_command }
import ./machine { with_cup }
import ./samples { cup, pairings }

test "teams that clash are kept in different groups" with scenarios {
  text = """
    groups: A, B, C
    pot 1:
      Spain
      Serbia
      Ukraine
    pot 2:
      Gibraltar
      Malta
      Belarus
    different groups: Spain, Gibraltar
    different groups: Ukraine, Belarus
    """
  stdout = """
    Spain (pot 1) goes to group A.
    Serbia (pot 1) goes to group B.
      Skipped A: already filled from pot 1.
    Ukraine (pot 1) goes to group C.
      Skipped A and B: already filled from pot 1.
    Gibraltar (pot 2) goes to group B.
      Skipped A: it has Spain, and the rule is different groups for Spain and Gibraltar.
    Malta (pot 2) goes to group C.
      Skipped B: already filled from pot 2.
      Skipped A: the draw couldn't finish with different groups for Ukraine and Belarus.
        Belarus would have no group left.
    Belarus (pot 2) goes to group A.

    Group  Pot 1    Pot 2
    A      Spain    Belarus
    B      Serbia   Gibraltar
    C      Ukraine  Malta

    """
  input = "Spain\nSerbia\nUkraine\nGibraltar\nMalta\nBelarus\n"
  with_cup(text, () => {
    expect run_command("cup --order -", input: input) == CommandResult { stdout }
  })
}

test "hosts keep their groups, and paired teams are kept apart" with scenarios {
  with_cup(cup + pairings, () => {
    stdout = """
      Brazil (pot 1, America) is a host, in group B.
      Japan (pot 1, Asia) is a host, in group A.
      Spain (pot 1, Europe) is a host, in group C.
      Chile (pot 2, America) goes to group B.
        Skipped A: its day (Monday) has Spain, and the rule is different days for Chile and Spain.
      Ghana (pot 2, Africa) goes to group A.
      Iran (pot 2, Asia) goes to group C.
        Skipped A and B: already filled from pot 2.

      Group  Pot 1   Pot 2
      A      Japan   Ghana
      B      Brazil  Chile
      C      Spain   Iran

      """
    expect run_command("cup --seed 1") == CommandResult { stdout }
  })
}

test "paired teams are kept in opposite halves, as well as on different days" with scenarios {
  text = """
    groups: A, B, C, D
    pot 1:
      Spain
      France
      Brazil
      Japan
    pot 2:
      Chile
      Ghana
      Iran
      Peru
    host Japan: D
    day Friday: A, C
    day Saturday: B, D
    half Top: A, B
    half Bottom: C, D
    different days: Spain, Japan
    opposite halves: Chile, France
    opposite halves: Iran, Japan
    """
  stdout = """
    Japan (pot 1) is a host, in group D.
    France (pot 1) goes to group A.
    Spain (pot 1) goes to group C.
      Skipped A: already filled from pot 1.
      Skipped B: its day (Saturday) has Japan, and the rule is different days for Spain and Japan.
    Brazil (pot 1) goes to group B.
      Skipped A: already filled from pot 1.
    Chile (pot 2) goes to group C.
      Skipped A: its half (Top) has France, and the rule is opposite halves for Chile and France.
      Skipped B: its half (Top) has France, and the rule is opposite halves for Chile and France.
    Ghana (pot 2) goes to group A.
    Peru (pot 2) goes to group D.
      Skipped A and C: already filled from pot 2.
      Skipped B: the draw couldn't finish with opposite halves for Iran and Japan.
        Iran would have no group left.
    Iran (pot 2) goes to group B.
      Skipped A: already filled from pot 2.

    Group  Pot 1   Pot 2
    A      France  Ghana
    B      Brazil  Iran
    C      Spain   Chile
    D      Japan   Peru

    """
  input = "France\nSpain\nBrazil\nChile\nGhana\nPeru\nIran\n"
  with_cup(text, () => {
    expect run_command("cup --order -", input: input) == CommandResult { stdout }
  })
}

test "a skip for a pairing names the groups that the pair would have left" with scenarios {
  with_cup(cup + "\nhalf Top: A\nhalf Bottom: B, C\nopposite halves: Japan, Spain", () => {
    expect run_command("cup --order -", input: "Brazil").stdout.starts_with("""
      Brazil (pot 1, America) goes to group B.
        Skipped A: the draw couldn't finish with opposite halves for Japan and Spain.
          Japan and Spain would have only B and C left.
      """)
  })
}

test "paired teams are kept in different quarters" with scenarios {
  text = """
    groups: A, B, C, D, E
    pot 1:
      Spain
      Argentina
      France
      England
      Brazil
    quarter Q1: A, B
    quarter Q2: C
    quarter Q3: D
    quarter Q4: E
    different quarters: Spain, Argentina, France, England
    """
  stdout = """
    Spain (pot 1) goes to group A.
    Argentina (pot 1) goes to group C.
      Skipped A: already filled from pot 1.
      Skipped B: its quarter (Q1) has Spain, and the rule is different quarters for Spain, Argentina, France and England.
    Brazil (pot 1) goes to group B.
      Skipped A: already filled from pot 1.
    France (pot 1) goes to group D.
      Skipped A, B and C: already filled from pot 1.
    England (pot 1) goes to group E.
      Skipped A, B, C and D: already filled from pot 1.

    Group  Pot 1
    A      Spain
    B      Brazil
    C      Argentina
    D      France
    E      England

    """
  input = "Spain\nArgentina\nBrazil\nFrance\nEngland\n"
  with_cup(text, () => {
    expect run_command("cup --order -", input: input) == CommandResult { stdout }
  })
}
