// The rule that a group holds one distant pair at most. world_cup.tests tries it at full size.
import server/scenarios { CommandResult, run_command }
import ./machine { refusal, with_cup }

test "a group takes one long trip, however often that's listed, but not two" with scenarios {
  text = """
    groups: A, B
    pot 1:
      Portugal
      Spain
    pot 2:
      Iceland
      Greece
    pot 3:
      Kazakhstan
      Malta
    long trip Kazakhstan: Portugal, Spain, Iceland
    long trip Spain: Kazakhstan
    """
  stdout = """
    Portugal (pot 1) goes to group A.
    Spain (pot 1) goes to group B.
      Skipped A: already filled from pot 1.
    Iceland (pot 2) goes to group A.
    Greece (pot 2) goes to group B.
      Skipped A: already filled from pot 2.
    Kazakhstan (pot 3) goes to group B.
      Skipped A: it has Portugal and Iceland, and the rule is at most 1 long trip in a group.
    Malta (pot 3) goes to group A.

    Group  Pot 1     Pot 2    Pot 3
    A      Portugal  Iceland  Malta
    B      Spain     Greece   Kazakhstan

    """
  input = "Portugal\nSpain\nIceland\nGreece\nKazakhstan\nMalta\n"
  with_cup(text, () => {
    expect run_command("cup --order -", input: input) == CommandResult { stdout }
  })
}

test "a team skips the only group in which a later one would have just one trip" with scenarios {
  text = """
    groups: A, B
    pot 1:
      Portugal
      Spain
    pot 2:
      Iceland
      Greece
    pot 3:
      Kazakhstan
      Malta
    long trip Kazakhstan: Portugal, Spain, Iceland
    """
  stdout = """
    Portugal (pot 1) goes to group A.
    Spain (pot 1) goes to group B.
      Skipped A: already filled from pot 1.
    Greece (pot 2) goes to group A.
    Iceland (pot 2) goes to group B.
      Skipped A: already filled from pot 2.
    Malta (pot 3) goes to group B.
      Skipped A: the draw couldn't finish with at most 1 long trip in a group.
        Kazakhstan would have no group left.
    Kazakhstan (pot 3) goes to group A.

    Group  Pot 1     Pot 2    Pot 3
    A      Portugal  Greece   Kazakhstan
    B      Spain     Iceland  Malta

    """
  input = "Portugal\nSpain\nGreece\nIceland\nMalta\nKazakhstan\n"
  with_cup(text, () => {
    expect run_command("cup --order -", input: input) == CommandResult { stdout }
  })
}

const two_trips = "groups: A, B\npot 1:\na\nb\npot 2:\nc\nd\npot 3:\ne\nf\npot 4:\ng\nh\n"
  + "long trip a: c\nlong trip g: e\n"

test "two long trips that share no team count as two" with scenarios {
  with_cup(two_trips, () => {
    expect run_command("cup --order -", input: "a\nc\ne\ng").stdout.contains("""
      g (pot 4) goes to group B.
        Skipped A: it has a, c and e, and the rule is at most 1 long trip in a group.
      """)
  })
}

test "hosts with two long trips between them make the draw impossible" with scenarios {
  with_cup(two_trips + "host a: A\nhost c: A\nhost e: A\nhost g: A", () => {
    expect run_command("cup --seed 1")
      == refusal(1, "no draw of these pots and hosts can have at most 1 long trip in a group")
  })
}
