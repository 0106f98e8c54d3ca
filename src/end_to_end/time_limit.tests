// What's printed when a check or an explanation runs out of time.
import server/scenarios { run_command }
import ./machine { refusal, with_cup }
import ./samples { cup, live_order }
import ./stalling { stalled_results, stalling_main, timeout, timeout_message }

test "a first check that runs out of time stops the draw" with scenarios {
  with_cup(cup, () => {
    message = timeout_message("0s", "that the rules allow a draw")
    expect run_command("cup --seed 1 --time-limit 0s") == refusal(3, message)
  })
}

test "a draw that runs out of time midway exits with 3 and prints the groups so far"
    with scenarios {
  stdout = """
    Spain (pot 1, Europe) goes to group A.
    Brazil (pot 1, America) goes to group B.
      Skipped A: already filled from pot 1.
    Japan (pot 1, Asia) goes to group C.
      Skipped A and B: already filled from pot 1.
    Chile (pot 2, America) goes to group A.

    Group  Pot 1   Pot 2
    A      Spain   Chile
    B      Brazil  -
    C      Japan   -

    """
  with_cup(cup, stalling_main, () => {
    scenarios.write_file("order", live_order)
    commands = List
      .filled_by(60, readings => "READINGS={readings} cup --order order")
      .filter(command => run_command(command).stderr.contains("Ghana"))
    expect not commands.is_empty()
    for command in commands {
      expect run_command(command) == timeout("where Ghana can go", stdout)
      expect run_command("{command} --time-limit 31s") == run_command("cup --order order")
    }
  })
}

test "a refusal says so if its explanation was cut short" with scenarios {
  opening = "no draw of these pots can have"
  (needless, needed) = ("at most 1 from Europe in a group", "at least 1 from America in each group")
  caveat = "Time ran out, so some of these rules may play no part."
  with_cup(cup.replace("no limit", "at least 1"), stalling_main, () => {
    results = stalled_results("cup --seed 1")
    expect results.has(refusal(1, "{opening} {needless}, and {needed}. {caveat}"))
    expect run_command("cup --seed 1") == refusal(1, "{opening} {needed}")
  })
}

test "a dead end says so if its explanation was cut short" with scenarios {
  lines = """
      Skipped B: the draw couldn't finish with at most 1 from Europe in a group, and at most 1 from Asia in a group.
        Iran would have no group left.
        Time ran out, so some of these rules may play no part.
    Iran (pot 2, Asia) goes to group B.
    """
  with_cup(cup, stalling_main, () => {
    results = stalled_results("cup --order -", live_order)
    expect results.any(result => result.exit_code == 0 and result.stdout.contains(lines))
    expect not run_command("cup --order -", input: live_order).stdout.contains("Time ran out")
  })
}
