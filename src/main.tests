// These tests run the real main on a simulated machine.
import server/scenarios { CommandResult, run_command }

const cup = """
  groups: A, B, C
  region Europe, Asia, Africa: at most 1
  region America: no limit
  pot 1:
    Brazil (America)
    Japan (Asia)
    Spain (Europe)
  pot 2:
    Chile (America)
    Ghana (Africa)
    Iran (Asia)
  """

// Runs a test's commands on a machine where the file named cup has this text.
fn with_cup(text: Str, scene: fn()) {
  scenarios.run(main, autostart: false, files: [("cup", text)], scene)
}

fn refusal(exit_code: u8, message: Str) -> CommandResult {
  CommandResult { exit_code, stderr: "draw: {message}\n" }
}

test "a seed always gives the same draw" with scenarios {
  stdout = """
    Brazil (pot 1, America) goes to group A.
    Japan (pot 1, Asia) goes to group B.
      Skipped A: already filled from pot 1.
    Spain (pot 1, Europe) goes to group C.
      Skipped A and B: already filled from pot 1.
    Iran (pot 2, Asia) goes to group A.
    Chile (pot 2, America) goes to group B.
      Skipped A: already filled from pot 2.
    Ghana (pot 2, Africa) goes to group C.
      Skipped A and B: already filled from pot 2.

    Group  Pot 1   Pot 2
    A      Brazil  Iran
    B      Japan   Chile
    C      Spain   Ghana

    """
  with_cup(cup, () => {
    expect run_command("cup --seed 1") == CommandResult { stdout }
  })
}

test "rules that allow no draw are refused before any team is drawn" with scenarios {
  with_cup(cup.replace("no limit", "at least 1"), () => {
    expect run_command("cup --seed 1") == refusal(1, "no draw can keep all the rules")
  })
}

test "bad input is refused" with scenarios {
  with_cup(cup.replace("(Africa)", "(Afrika)"), () => {
    expect run_command("cup --seed 1") == refusal(2, "cup: line 10: no region is named \"Afrika\"")
    expect run_command("other --seed 1") == refusal(2, "other: no such file or folder")
  })
}

test "a bad command line is refused" with scenarios {
  with_cup(cup, () => {
    for arguments in ["cup", "cup --seed -1", "cup --seed x", "cup --seed 1 --time-limit -1s"] {
      result = run_command(arguments)
      expect result.exit_code == 2 and result.stdout == ""
    }
  })
}

test "a first check that runs out of time stops the draw" with scenarios {
  with_cup(cup, () => {
    message = "ran out of time (0s) while checking that the rules allow a draw. "
      + "The draw has stopped. Run it again with a longer --time-limit."
    expect run_command("cup --seed 1 --time-limit 0s") == refusal(3, message)
  })
}

const pairings = """

  host Japan: A
  host Brazil: B
  host Spain: C
  day Monday: A, C
  day Friday: B
  half Top: A
  half Bottom: B, C
  different days: Chile, Spain
  opposite halves: Ghana, Brazil
  """

test "hosts keep their groups, and paired teams are kept apart" with scenarios {
  with_cup(cup + pairings, () => {
    stdout = """
      Brazil (pot 1, America) is a host, in group B.
      Japan (pot 1, Asia) is a host, in group A.
      Spain (pot 1, Europe) is a host, in group C.
      Chile (pot 2, America) goes to group B.
        Skipped A: its day (Monday) has Spain, and the rule is different days for Chile and Spain.
      Ghana (pot 2, Africa) goes to group A.
      Iran (pot 2, Asia) goes to group C.
        Skipped A and B: already filled from pot 2.

      Group  Pot 1   Pot 2
      A      Japan   Ghana
      B      Brazil  Chile
      C      Spain   Iran

      """
    expect run_command("cup --seed 1") == CommandResult { stdout }
  })
}
