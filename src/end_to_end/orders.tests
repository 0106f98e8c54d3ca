// Following the order of a live draw, from a file, a pipe or a terminal.
import tasks
import server/scenarios { CommandResult, becomes_true, run_command, start_command }
import ./machine { refusal, with_cup }
import ./samples { cup, live_order, pairings }

test "a live order looks ahead, from a file or from standard input" with scenarios {
  stdout = """
    Spain (pot 1, Europe) goes to group A.
    Brazil (pot 1, America) goes to group B.
      Skipped A: already filled from pot 1.
    Japan (pot 1, Asia) goes to group C.
      Skipped A and B: already filled from pot 1.
    Chile (pot 2, America) goes to group A.
    Ghana (pot 2, Africa) goes to group C.
      Skipped A: already filled from pot 2.
      Skipped B: the draw couldn't finish with at most 1 from Asia in a group.
        Iran would have no group left.
    Iran (pot 2, Asia) goes to group B.
      Skipped A: already filled from pot 2.

    Group  Pot 1   Pot 2
    A      Spain   Chile
    B      Brazil  Iran
    C      Japan   Ghana

    """
  with_cup(cup, () => {
    scenarios.write_file("order", live_order)
    expect run_command("cup --order order") == CommandResult { stdout }
    expect run_command("cup --order -", input: live_order) == CommandResult { stdout }
  })
}

test "an order that ends early prints the groups so far" with scenarios {
  stdout = """
    Iran (pot 2, Asia) goes to group A.
    Japan (pot 1, Asia) goes to group B.
      Skipped A: it has Iran, and the rule is at most 1 from Asia in a group.

    Group  Pot 1  Pot 2
    A      -      Iran
    B      Japan  -
    C      -      -

    """
  stopped = refusal(4, "the order ended early. Still to be drawn: Brazil, Spain, Chile and Ghana.")
  with_cup(cup, () => {
    expect run_command("cup --order -", input: "Iran\nJapan") == CommandResult { ..stopped, stdout }
  })
}

test "an order that can't be read stops the draw" with scenarios {
  with_cup(cup, () => {
    stdout = run_command("cup --order -").stdout
    expect run_command("cup --order other")
      == CommandResult { ..refusal(2, "other: no such file or folder"), stdout }
  })
}

test "a bad line stops an order, and nothing after it is placed" with scenarios {
  (line, message) = each(
    (copy "Irak".bytes, "no team is named \"Irak\""),
    (copy "IRAN".bytes, "Iran is already in group A"),
    (List.filled(1, u8(255)), "the line isn't UTF-8"),
  )
  with_cup(cup, () => {
    stdout = run_command("cup --order -", input: "Iran").stdout
    expect run_command("cup --order -", input: concat(["Iran\n", line, "\nJapan"]))
      == CommandResult { ..refusal(2, "standard input: line 2: {message}"), stdout }
  })
}

test "a line after the last team is still checked" with scenarios {
  with_cup(cup, () => {
    result = run_command("cup --order -", input: live_order + "Peru")
    expect result.exit_code == 2 and result.stderr.contains("line 9: no team is named")
  })
}

test "an order may name Türkiye in Turkish capitals" with scenarios {
  with_cup(cup.replace("Spain", "Türkiye"), () => {
    expect run_command("cup --order -", input: "TÜRKİYE")
      == run_command("cup --order -", input: "Türkiye")
  })
}

test "naming a host in the order changes nothing" with scenarios {
  with_cup(cup + pairings, () => {
    expect run_command("cup --order -", input: "Japan\nChile\nSpain\nGhana\nIran")
      == run_command("cup --seed 1")
  })
}

test "at a terminal, each team is answered at once, and a typo can be retried" with scenarios {
  with_cup(cup, () => {
    live = start_command("cup --order -", has_terminal: true)
    live.type_text("Spain\r")
    expect becomes_true(1s, () => live.stdout().contains("Spain (pot 1, Europe) goes to group A."))

    // The time limit doesn't count the wait for the next ball.
    _ = tasks.sleep(10m)
    live.type_text("Brasil\rBrazil\rJapan\rChile\rGhana\rIran\r")
    expect live.wait_for_exit(1s) == 0
    expect live.terminal_output().contains("no team is named \"Brasil\". Try again.")
    expect live.stdout().contains("C      Japan   Ghana")
  })
}
