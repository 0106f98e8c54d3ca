// The command as a whole: its seed, its command line and the ways that it stops. The tests of each
// rule are in src/end_to_end/.
import system
import server/scenarios { CommandResult, run_command, start_command }
import ./end_to_end/machine { refusal, with_cup }
import ./end_to_end/samples { cup }
import ./end_to_end/stalling { timeout_message }

test "a seed always gives the same draw" with scenarios {
  stdout = """
    Brazil (pot 1, America) goes to group A.
    Japan (pot 1, Asia) goes to group B.
      Skipped A: already filled from pot 1.
    Spain (pot 1, Europe) goes to group C.
      Skipped A and B: already filled from pot 1.
    Iran (pot 2, Asia) goes to group A.
    Chile (pot 2, America) goes to group B.
      Skipped A: already filled from pot 2.
    Ghana (pot 2, Africa) goes to group C.
      Skipped A and B: already filled from pot 2.

    Group  Pot 1   Pot 2
    A      Brazil  Iran
    B      Japan   Chile
    C      Spain   Ghana

    """
  with_cup(cup, () => {
    expect run_command("cup --seed 1") == CommandResult { stdout }
  })
}

test "rules that allow no draw are refused before any team is drawn" with scenarios {
  with_cup(cup.replace("no limit", "at least 1"), () => {
    expect run_command("cup --seed 1")
      == refusal(1, "no draw of these pots can have at least 1 from America in each group")
  })
}

test "bad input is refused" with scenarios {
  with_cup(cup.replace("(Africa)", "(Afrika)"), () => {
    expect run_command("cup --seed 1") == refusal(2, "cup: line 10: no region is named \"Afrika\"")
    expect run_command("other --seed 1") == refusal(2, "other: no such file or folder")
  })
}

test "a draw stops if its output is lost" with scenarios {
  with_cup(cup, () => {
    live = start_command("cup --order -", piped_input: "Spain\n", has_piped_output: true)
    live.close_output()
    expect live.wait_for_exit(1s) == 5
    expect live.stderr().starts_with("draw: output was lost")
  })
}

test "a bad command line is refused" with scenarios {
  with_cup(cup, () => {
    for arguments in [
      "cup",
      "cup --seed 1 --order -",
      "cup --seed -1",
      "cup --seed x",
      "cup --seed 1 --time-limit -1s",
    ] {
      result = run_command(arguments)
      expect result.exit_code == 2 and result.stdout == ""
    }
  })
}

test "a later check that runs out of time stops the draw, and places nobody"
    with Stdout = system.FakeStdout.new() {
  var ceremony = Ceremony.start(tournament.parse(cup), 1s)
  ceremony.time_limit = 0s

  // This team's group in the known ending isn't the first, so an earlier one has to be checked.
  team = ceremony.draw.ending.find(2) else panic("a team ends up in group C")
  name = copy ceremony.tournament.teams.all[team]
  message = timeout_message("0s", "where {name} can go")
  expect ceremony.place(team) fails Stop { trouble: :out_of_time, message }
  expect ceremony.draw.places.all(place => place is none)
}
