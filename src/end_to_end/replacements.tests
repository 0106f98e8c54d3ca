// Replacing teams once the draw is complete, and the cases in which nobody is replaced.
import server/scenarios { CommandResult, run_command }
import ./machine { refusal, with_cup }
import ./samples { cup, live_order, yugoslavia }
import ./stalling { stalling_main }

const play_off_cup = """
  groups: A, B
  region Europe: at most 2
  region Africa, Asia: at most 1
  pot 1:
    Japan (Asia)
    Spain (Europe)
  pot 2:
    Italy (Europe)
    Play-off winner (Africa, Asia)

  """

const ghana_wins = play_off_cup + "replace Play-off winner: Ghana (Africa)\n"

const play_off_order = "Japan\nSpain\nPlay-off winner\nItaly\n"

const first_three = """
  Japan (pot 1, Asia) goes to group A.
  Spain (pot 1, Europe) goes to group B.
    Skipped A: already filled from pot 1.
  Play-off winner (pot 2, Africa/Asia) goes to group B.
    Skipped A: it has Japan, and the rule is at most 1 from Asia in a group.
  """

// Runs a command as if the file named cup had no replace lines.
fn run_without_replacements(command: Str, input: Str = "") -> CommandResult {
  text = scenarios.read_file("cup") else panic("with_cup wrote it")
  scenarios.write_file("plain", text.replace("\nreplace ", "\n# replace "))
  run_command(command.replace("cup ", "plain "), input: input)
}

test "a play-off's winner takes its place after the draw" with scenarios {
  stdout = """
    {first_three}
    Italy (pot 2, Europe) goes to group A.
    Ghana (pot 2, Africa) replaces Play-off winner in group B.

    Group  Pot 1  Pot 2
    A      Japan  Italy
    B      Spain  Ghana

    """
  with_cup(ghana_wins, () => {
    expect run_command("cup --order -", input: play_off_order) == CommandResult { stdout }
  })
}

test "replacements are announced in the file's order, and a host can have one" with scenarios {
  lines = "replace italy: Senegal (africa)\nreplace Spain: Portugal (Europe)\nhost Spain: B\n"
  stdout = """
    Spain (pot 1, Europe) is a host, in group B.
    Japan (pot 1, Asia) goes to group A.
    Italy (pot 2, Europe) goes to group A.
    Play-off winner (pot 2, Africa/Asia) goes to group B.
      Skipped A: already filled from pot 2.
    Senegal (pot 2, Africa) replaces Italy in group A.
    Portugal (pot 1, Europe) replaces Spain in group B.

    Group  Pot 1     Pot 2
    A      Japan     Senegal
    B      Portugal  Play-off winner

    """
  input = "Japan\nItaly\nPlay-off winner\n"
  with_cup(play_off_cup + lines, () => {
    expect run_command("cup --order -", input: input) == CommandResult { stdout }
  })
}

test "a team is replaced after a seeded draw without regions" with scenarios {
  text = "groups: A\npot 1:\n  Yugoslavia\npot 2:\n  Sweden\nreplace Yugoslavia: Denmark\n"
  stdout = """
    Yugoslavia (pot 1) goes to group A.
    Sweden (pot 2) goes to group A.
    Denmark (pot 1) replaces Yugoslavia in group A.

    Group  Pot 1    Pot 2
    A      Denmark  Sweden

    """
  with_cup(text, () => {
    expect run_command("cup --seed 1") == CommandResult { stdout }
  })
}

test "a newcomer may come from several regions" with scenarios {
  lines = "replace Italy: Iraq (Asia)\nreplace Japan: Play-off (Europe, Africa)\n"
  with_cup(play_off_cup + lines, () => {
    result = run_command("cup --order -", input: play_off_order)
    expect result.exit_code == 0 and result.stdout.ends_with("""
      Iraq (pot 2, Asia) replaces Italy in group A.
      Play-off (pot 1, Europe/Africa) replaces Japan in group A.

      Group  Pot 1     Pot 2
      A      Play-off  Iraq
      B      Spain     Play-off winner

      """)
  })
}

test "a mistake in a replacement is refused before anything is drawn" with scenarios {
  (text, message) = each(
    (
      copy "groups: A\npot 1:\n  Yugoslavia\nreplace Yugoslavia: Sweden\npot 2:\n  Sweden\n",
      "line 6: there's already a newcomer named \"Sweden\"",
    ),
    (
      ghana_wins + "replace Play-off winner: Iraq (Asia)\n",
      "line 11: \"Play-off winner\" is already replaced",
    ),
    (
      play_off_cup + "replace Play-off winner: Ghana\n",
      "line 10: newcomer \"Ghana\" has no region",
    ),
  )
  with_cup(text, () => {
    expect run_command("cup --seed 1") == refusal(2, "cup: {message}")
  })
}

test "an order doesn't know a newcomer's name" with scenarios {
  stdout = """
    Japan (pot 1, Asia) goes to group A.

    Group  Pot 1  Pot 2
    A      Japan  -
    B      -      -

    """
  stopped = refusal(2, "standard input: line 2: no team is named \"Ghana\"")
  with_cup(ghana_wins, () => {
    expect run_command("cup --order -", input: "Japan\nGhana\n")
      == CommandResult { ..stopped, stdout }
  })
}

test "a draw that stops early replaces nobody" with scenarios {
  stdout = """
    {first_three}

    Group  Pot 1  Pot 2
    A      Japan  -
    B      Spain  Play-off winner

    """
  stopped = refusal(4, "the order ended early. Still to be drawn: Italy.")
  with_cup(ghana_wins, () => {
    expect run_command("cup --order -", input: "Japan\nSpain\nPlay-off winner\n")
      == CommandResult { ..stopped, stdout }
  })
}

test "a draw that runs out of time replaces nobody" with scenarios {
  with_cup(cup + "\nreplace Spain: Portugal (Europe)", stalling_main, () => {
    scenarios.write_file("order", live_order)
    var midway_stops = 0
    for readings in 0..60 {
      command = "READINGS={readings} cup --order order"
      plain = run_without_replacements(command)
      if plain.exit_code != 3 { continue }
      expect run_command(command) == plain
      if plain.stdout.contains("A      Spain") { midway_stops += 1 }
    }

    expect midway_stops > 0
  })
}

test "a mistake after an order's last team says that nobody was replaced" with scenarios {
  (line, mistake) = each(
    ("Oops", "no team is named \"Oops\""),
    ("Denmark", "no team is named \"Denmark\""),
    ("Sweden", "Sweden is already in group B"),
  )
  stdout = """
    Yugoslavia (pot 1) goes to group A.
    Sweden (pot 1) goes to group B.
      Skipped A: already filled from pot 1.

    Group  Pot 1
    A      Yugoslavia
    B      Sweden

    """
  stopped = refusal(2, "standard input: line 3: {mistake}. No team has been replaced.")
  with_cup(yugoslavia, () => {
    expect run_command("cup --order -", input: "Yugoslavia\nSweden\n{line}{each("", "\n")}")
      == CommandResult { ..stopped, stdout }
  })
}

// Whatever stops the draw, and wherever, the message is the one without replace lines. It only has
// more to say if the table looks final.
test "a full table has its newcomers, or the message says that it hasn't" with scenarios {
  hosts = each("", "host Sweden: B\n", "host Sweden: B\nhost Yugoslavia: A\n")
  lines: List<List<u8>> = [[], concat(["Oops"]), concat(["Denmark"]), concat(["Sweden"]), [255]]
  with_cup(yugoslavia + hosts, () => {
    for drawn in ["", "Yugoslavia\n", "Yugoslavia\nSweden\n"] {
      for line in lines {
        scenarios.write_file("order", concat([drawn, line]))
        for source in ["order", "missing"] {
          result = run_command("cup --order {source}")
          var plain = run_without_replacements("cup --order {source}")
          if plain.exit_code == 0 {
            expect result.exit_code == 0 and result.stdout.contains("A      Denmark\n")
            continue
          }

          if not plain.stdout.contains(" -\n") {
            plain.stderr = "{plain.stderr.trim_end()}. No team has been replaced.\n"
          }

          expect result == plain
        }
      }
    }
  })
}

// Checks that these replace lines are refused after the draw, and change nothing that's printed.
fn check_misfit(text: Str, lines: Str, input: Str, message: Str) {
  with_cup(text + lines, () => {
    stdout = run_without_replacements("cup --order -", input).stdout
    expect run_command("cup --order -", input: input)
      == CommandResult { ..refusal(2, "{message} No team has been replaced."), stdout }
  })
}

test "a newcomer that would break a maximum stops every replacement" with scenarios {
  lines = "replace Play-off winner: Ghana (Africa)\n"
    + "replace Italy: Iraq ({each("Asia", "Europe, Asia")})"
  message = "Iraq can't replace Italy: group A would have Japan and Iraq, "
    + "and the rule is at most 1 from Asia in a group."
  check_misfit(play_off_cup, lines, play_off_order, message)
}

test "a replacement can't leave a group below a minimum" with scenarios {
  lines = "replace Italy: Senegal ({each("Africa", "Europe, Africa")})"
  message = "Senegal can't replace Italy: group A would fall short, "
    + "and the rule is at least 1 from Europe in each group."
  check_misfit(play_off_cup.replace("at most 2", "1 to 2"), lines, play_off_order, message)
}

test "a day that would fall short is blamed on its own newcomer alone" with scenarios {
  text = play_off_cup.replace("Play-off winner (Africa, Asia)", "Ghana (Africa)")
    + "day Friday: A\nday Saturday: B\nlimit Europe per day: at least 1\n"
  lines = "replace Japan: Iraq (Asia)\nreplace Spain: Iran (Asia)\n"
  message = "Iran can't replace Spain: day Saturday would fall short, "
    + "and the rule is at least 1 from Europe in each day."
  check_misfit(text, lines, "Japan\nSpain\nItaly\nGhana\n", message)
}

test "newcomers that each fit alone can break a day's limit together" with scenarios {
  text = play_off_cup + "day Friday: A, B\nlimit Europe per day: at most 3\n"
  lines = "replace Play-off winner: Wales (Europe)\nreplace Japan: Malta (Europe)\n"
    + "replace Spain: Portugal (Europe)"
  message = "Malta and Wales can't replace Japan and Play-off winner: "
    + "day Friday would have Malta, Portugal, Italy and Wales, "
    + "and the rule is at most 3 from Europe in a day."
  check_misfit(text, lines, play_off_order, message)
}

test "a later replacement can make room for an earlier one" with scenarios {
  with_cup(play_off_cup + "replace Italy: Iraq (Asia)\nreplace Japan: Wales (Europe)", () => {
    result = run_command("cup --order -", input: play_off_order)
    expect result.exit_code == 0 and result.stdout.contains("A      Wales  Iraq\n")
  })
}
