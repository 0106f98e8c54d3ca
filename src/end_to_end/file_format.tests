// Comments and names in a tournament file. src/tournament.tests has each kind of line's mistakes.
import server/scenarios { CommandResult, run_command }
import ./machine { refusal, with_cup }
import ./samples { yugoslavia }

test "a comment at the end of a line is refused before anything is drawn" with scenarios {
  (text, line) = each(
    (yugoslavia.replace("Denmark", "Denmark # late entry"), 5),
    (yugoslavia.replace("Sweden", "Sweden #"), 4),
    (yugoslavia.replace("A, B", "A, B\t#\tin order"), 1),
  )
  with_cup(text, () => {
    expect run_command("cup --seed 1")
      == refusal(2, "cup: line {line}: a comment needs a line of its own")
  })
}

test "a name may have a # that doesn't stand alone, and a comment may have any" with scenarios {
  text = "groups: A, B\npot 1:\n  # Two play-offs # both in March\n  Winner #1\n  Winner #2\n"
  stdout = """
    Winner #2 (pot 1) goes to group A.
    Winner #1 (pot 1) goes to group B.
      Skipped A: already filled from pot 1.

    Group  Pot 1
    A      Winner #2
    B      Winner #1

    """
  with_cup(text, () => {
    expect run_command("cup --order -", input: "Winner #2\nWinner #1\n") == CommandResult { stdout }
  })
}

test "a colon in a group's name is refused" with scenarios {
  with_cup("groups: A: x, B\npot 1:\n  Yugoslavia\n  Sweden\n", () => {
    expect run_command("cup --seed 1")
      == refusal(2, "cup: line 1: a group's name can't have a colon")
  })
}
