// Teams that may only enter some of the groups.
import server/scenarios { CommandResult, run_command }
import ./machine { refusal, with_cup }
import ./samples { one_pot }

test "a restricted team keeps to its groups, and others leave it room" with scenarios {
  text = """
    groups: A, B, C
    pot 1:
      Spain
      France
      England
    only Spain: B, C
    only France: A, B
    """
  stdout = """
    Spain (pot 1) goes to group B.
      Skipped A: the rule is Spain restricted to B and C.
    England (pot 1) goes to group C.
      Skipped B: already filled from pot 1.
      Skipped A: the draw couldn't finish with France restricted to A and B.
        France would have no group left.
    France (pot 1) goes to group A.

    Group  Pot 1
    A      France
    B      Spain
    C      England

    """
  input = "Spain\nEngland\nFrance\n"
  with_cup(text, () => {
    expect run_command("cup --order -", input: input) == CommandResult { stdout }
  })
}

test "a host outside its groups makes the draw impossible" with scenarios {
  with_cup(one_pot + "host Spain: A\nonly Spain: B, C\n", () => {
    expect run_command("cup --seed 1")
      == refusal(1, "no draw of these pots and hosts can have Spain restricted to B and C")
  })
}

test "a team that's restricted to one group still waits its turn" with scenarios {
  with_cup(one_pot + "only Spain: A", () => {
    result = run_command("cup --order -", input: "France")
    expect result.stdout.starts_with("France (pot 1) goes to group B.")
    expect result.stderr.ends_with("Still to be drawn: Spain and England.\n")
  })
}
