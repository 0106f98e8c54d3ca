// These tests run the real main on a simulated machine.
import random
import system
import server/scenarios { CommandResult, run_command, start_command }
import ./audit { Audit }
import ./end_to_end/machine { refusal, run_without_replacements, timeout_message, with_cup }
import ./end_to_end/samples { cup, live_order, yugoslavia }
import ./model { Model }

test "a seed always gives the same draw" with scenarios {
  stdout = """
    Brazil (pot 1, America) goes to group A.
    Japan (pot 1, Asia) goes to group B.
      Skipped A: already filled from pot 1.
    Spain (pot 1, Europe) goes to group C.
      Skipped A and B: already filled from pot 1.
    Iran (pot 2, Asia) goes to group A.
    Chile (pot 2, America) goes to group B.
      Skipped A: already filled from pot 2.
    Ghana (pot 2, Africa) goes to group C.
      Skipped A and B: already filled from pot 2.

    Group  Pot 1   Pot 2
    A      Brazil  Iran
    B      Japan   Chile
    C      Spain   Ghana

    """
  with_cup(cup, () => {
    expect run_command("cup --seed 1") == CommandResult { stdout }
  })
}

test "rules that allow no draw are refused before any team is drawn" with scenarios {
  with_cup(cup.replace("no limit", "at least 1"), () => {
    expect run_command("cup --seed 1")
      == refusal(1, "no draw of these pots can have at least 1 from America in each group")
  })
}

test "bad input is refused" with scenarios {
  with_cup(cup.replace("(Africa)", "(Afrika)"), () => {
    expect run_command("cup --seed 1") == refusal(2, "cup: line 10: no region is named \"Afrika\"")
    expect run_command("other --seed 1") == refusal(2, "other: no such file or folder")
  })
}

test "a draw stops if its output is lost" with scenarios {
  with_cup(cup, () => {
    live = start_command("cup --order -", piped_input: "Spain\n", has_piped_output: true)
    live.close_output()
    expect live.wait_for_exit(1s) == 5
    expect live.stderr().starts_with("draw: output was lost")
  })
}

test "a bad command line is refused" with scenarios {
  with_cup(cup, () => {
    for arguments in [
      "cup",
      "cup --seed 1 --order -",
      "cup --seed -1",
      "cup --seed x",
      "cup --seed 1 --time-limit -1s",
    ] {
      result = run_command(arguments)
      expect result.exit_code == 2 and result.stdout == ""
    }
  })
}

test "a first check that runs out of time stops the draw" with scenarios {
  with_cup(cup, () => {
    message = timeout_message("0s", "that the rules allow a draw")
    expect run_command("cup --seed 1 --time-limit 0s") == refusal(3, message)
  })
}

const play_off_cup = """
  groups: A, B
  region Europe: at most 2
  region Africa, Asia: at most 1
  pot 1:
    Japan (Asia)
    Spain (Europe)
  pot 2:
    Italy (Europe)
    Play-off winner (Africa, Asia)

  """

const ghana_wins = play_off_cup + "replace Play-off winner: Ghana (Africa)\n"

test "a mistake in a replacement is refused before anything is drawn" with scenarios {
  (text, message) = each(
    (
      copy "groups: A\npot 1:\n  Yugoslavia\nreplace Yugoslavia: Sweden\npot 2:\n  Sweden\n",
      "line 6: there's already a newcomer named \"Sweden\"",
    ),
    (
      ghana_wins + "replace Play-off winner: Iraq (Asia)\n",
      "line 11: \"Play-off winner\" is already replaced",
    ),
    (
      play_off_cup + "replace Play-off winner: Ghana\n",
      "line 10: newcomer \"Ghana\" has no region",
    ),
  )
  with_cup(text, () => {
    expect run_command("cup --seed 1") == refusal(2, "cup: {message}")
  })
}

const first_three = """
  Japan (pot 1, Asia) goes to group A.
  Spain (pot 1, Europe) goes to group B.
    Skipped A: already filled from pot 1.
  Play-off winner (pot 2, Africa/Asia) goes to group B.
    Skipped A: it has Japan, and the rule is at most 1 from Asia in a group.
  """

const play_off_order = "Japan\nSpain\nPlay-off winner\nItaly\n"

test "a play-off's winner takes its place after the draw" with scenarios {
  stdout = """
    {first_three}
    Italy (pot 2, Europe) goes to group A.
    Ghana (pot 2, Africa) replaces Play-off winner in group B.

    Group  Pot 1  Pot 2
    A      Japan  Italy
    B      Spain  Ghana

    """
  with_cup(ghana_wins, () => {
    expect run_command("cup --order -", input: play_off_order) == CommandResult { stdout }
  })
}

test "replacements are announced in the file's order, and a host can have one" with scenarios {
  lines = "replace italy: Senegal (africa)\nreplace Spain: Portugal (Europe)\nhost Spain: B\n"
  stdout = """
    Spain (pot 1, Europe) is a host, in group B.
    Japan (pot 1, Asia) goes to group A.
    Italy (pot 2, Europe) goes to group A.
    Play-off winner (pot 2, Africa/Asia) goes to group B.
      Skipped A: already filled from pot 2.
    Senegal (pot 2, Africa) replaces Italy in group A.
    Portugal (pot 1, Europe) replaces Spain in group B.

    Group  Pot 1     Pot 2
    A      Japan     Senegal
    B      Portugal  Play-off winner

    """
  input = "Japan\nItaly\nPlay-off winner\n"
  with_cup(play_off_cup + lines, () => {
    expect run_command("cup --order -", input: input) == CommandResult { stdout }
  })
}

test "a team is replaced after a seeded draw without regions" with scenarios {
  text = "groups: A\npot 1:\n  Yugoslavia\npot 2:\n  Sweden\nreplace Yugoslavia: Denmark\n"
  stdout = """
    Yugoslavia (pot 1) goes to group A.
    Sweden (pot 2) goes to group A.
    Denmark (pot 1) replaces Yugoslavia in group A.

    Group  Pot 1    Pot 2
    A      Denmark  Sweden

    """
  with_cup(text, () => {
    expect run_command("cup --seed 1") == CommandResult { stdout }
  })
}

test "a draw that stops early replaces nobody" with scenarios {
  stdout = """
    {first_three}

    Group  Pot 1  Pot 2
    A      Japan  -
    B      Spain  Play-off winner

    """
  stopped = refusal(4, "the order ended early. Still to be drawn: Italy.")
  with_cup(ghana_wins, () => {
    expect run_command("cup --order -", input: "Japan\nSpain\nPlay-off winner\n")
      == CommandResult { ..stopped, stdout }
  })
}

test "an order doesn't know a newcomer's name" with scenarios {
  stdout = """
    Japan (pot 1, Asia) goes to group A.

    Group  Pot 1  Pot 2
    A      Japan  -
    B      -      -

    """
  stopped = refusal(2, "standard input: line 2: no team is named \"Ghana\"")
  with_cup(ghana_wins, () => {
    expect run_command("cup --order -", input: "Japan\nGhana\n")
      == CommandResult { ..stopped, stdout }
  })
}

test "a mistake after an order's last team says that nobody was replaced" with scenarios {
  (line, mistake) = each(
    ("Oops", "no team is named \"Oops\""),
    ("Denmark", "no team is named \"Denmark\""),
    ("Sweden", "Sweden is already in group B"),
  )
  stdout = """
    Yugoslavia (pot 1) goes to group A.
    Sweden (pot 1) goes to group B.
      Skipped A: already filled from pot 1.

    Group  Pot 1
    A      Yugoslavia
    B      Sweden

    """
  stopped = refusal(2, "standard input: line 3: {mistake}. No team has been replaced.")
  with_cup(yugoslavia, () => {
    expect run_command("cup --order -", input: "Yugoslavia\nSweden\n{line}{each("", "\n")}")
      == CommandResult { ..stopped, stdout }
  })
}

// Whatever stops the draw, and wherever, the message is the one without replace lines. It only has
// more to say if the table looks final.
test "a full table has its newcomers, or the message says that it hasn't" with scenarios {
  hosts = each("", "host Sweden: B\n", "host Sweden: B\nhost Yugoslavia: A\n")
  lines: List<List<u8>> = [[], concat(["Oops"]), concat(["Denmark"]), concat(["Sweden"]), [255]]
  with_cup(yugoslavia + hosts, () => {
    for drawn in ["", "Yugoslavia\n", "Yugoslavia\nSweden\n"] {
      for line in lines {
        scenarios.write_file("order", concat([drawn, line]))
        for source in ["order", "missing"] {
          result = run_command("cup --order {source}")
          var plain = run_without_replacements("cup --order {source}")
          if plain.exit_code == 0 {
            expect result.exit_code == 0 and result.stdout.contains("A      Denmark\n")
            continue
          }

          if not plain.stdout.contains(" -\n") {
            plain.stderr = "{plain.stderr.trim_end()}. No team has been replaced.\n"
          }

          expect result == plain
        }
      }
    }
  })
}

// Checks that these replace lines are refused after the draw, and change nothing that's printed.
fn check_misfit(text: Str, lines: Str, input: Str, message: Str) {
  with_cup(text + lines, () => {
    stdout = run_without_replacements("cup --order -", input).stdout
    expect run_command("cup --order -", input: input)
      == CommandResult { ..refusal(2, "{message} No team has been replaced."), stdout }
  })
}

test "a newcomer that would break a maximum stops every replacement" with scenarios {
  lines = "replace Play-off winner: Ghana (Africa)\n"
    + "replace Italy: Iraq ({each("Asia", "Europe, Asia")})"
  message = "Iraq can't replace Italy: group A would have Japan and Iraq, "
    + "and the rule is at most 1 from Asia in a group."
  check_misfit(play_off_cup, lines, play_off_order, message)
}

test "a replacement can't leave a group below a minimum" with scenarios {
  lines = "replace Italy: Senegal ({each("Africa", "Europe, Africa")})"
  message = "Senegal can't replace Italy: group A would fall short, "
    + "and the rule is at least 1 from Europe in each group."
  check_misfit(play_off_cup.replace("at most 2", "1 to 2"), lines, play_off_order, message)
}

test "newcomers that each fit alone can break a day's limit together" with scenarios {
  text = play_off_cup + "day Friday: A, B\nlimit Europe per day: at most 3\n"
  lines = "replace Play-off winner: Wales (Europe)\nreplace Japan: Malta (Europe)\n"
    + "replace Spain: Portugal (Europe)"
  message = "Malta and Wales can't replace Japan and Play-off winner: "
    + "day Friday would have Malta, Portugal, Italy and Wales, "
    + "and the rule is at most 3 from Europe in a day."
  check_misfit(text, lines, play_off_order, message)
}

test "a later replacement can make room for an earlier one" with scenarios {
  with_cup(play_off_cup + "replace Italy: Iraq (Asia)\nreplace Japan: Wales (Europe)", () => {
    result = run_command("cup --order -", input: play_off_order)
    expect result.exit_code == 0 and result.stdout.contains("A      Wales  Iraq\n")
  })
}

fn order_file(teams: [Int]) -> Text { teams.map(team => "T{team}\n").join("") }

fn check_against_model(seed: Int, generate: fn(edit random.Rng) -> Model) -> CommandResult {
  var rng = random.new(seed)
  small = generate(edit rng)
  teams = small.random_order(edit rng)
  scenarios.write_file("cup", small.file())
  result = run_command("cup --order -", input: order_file(teams))

  // Two hosts from one pot in one group are caught as the file is read.
  seats = Set.of(small.hosts.map((team, group) => (team / small.groups, group)))
  var audit = Audit(small, result.stdout)
  if seats.size < small.hosts.size {
    expect result.exit_code == 2 and result.stdout == ""
  } else if audit.is_possible() {
    audit.check_draw(teams)
    if audit.misfits() is some(message) {
      expect result.exit_code == 2 and result.stderr == "draw: {message}\n"
    } else {
      expect result.exit_code == 0 and result.stderr == ""
    }
  } else {
    expect result.exit_code == 1 and result.stdout == ""
    audit.check_refusal(result.stderr)
  }

  result
}

test "a draw and its reasons match a model that lists every draw" with scenarios {
  set_time_limit(120s)
  with_cup("", () => {
    results = List.filled_by(2000, seed => check_against_model(seed, Model.generate))

    // The comparison only means something if the tournaments reach each kind of outcome.
    expect results.count(result => result.exit_code == 1) > 200
    expect results.count(result => result.stdout.contains("and the rule is")) > 200
    expect results.count(result => result.stdout.contains("couldn't")) > 200
  })
}

test "a draw with high minimums and no slack matches the model too" with scenarios {
  set_time_limit(120s)
  with_cup("", () => {
    results = List.filled_by(2000, seed => check_against_model(seed, Model.generate_tight))
    for phrase in [
      "at least 2",
      "at least 3",
      "at most 3",
      "need 2 teams",
      "share pot",
      "none could go there",
      "no group left",
    ] {
      expect results.count(result => result.stdout.contains(phrase)) > 10
    }
  })
}

test "a draw with special conditions matches the model too" with scenarios {
  set_time_limit(120s)
  with_cup("", () => {
    results = List.filled_by(4000, seed => check_against_model(seed, Model.generate_special))
    for phrase in [
      "the rule is different groups",
      "finish with different groups",
      "its quarter (",
      "from S0 in a group",
      "from S0 in each day",
      "teams from S0",
      "in a day",
      "in a half",
      "in a quarter",
      "in each day",
      "in each half",
      "in each quarter",
      "the rule is at most 1 long trip",
      "finish with at most 1 long trip",
      ", and at most 1 long trip",
      "the rule is T1 restricted",
      "finish with T1 restricted",
      "finish with different quarters",
    ] {
      expect results.count(result => result.stdout.contains(phrase)) > 10
    }
  })
}

test "a draw with replacements matches the model too" with scenarios {
  set_time_limit(120s)
  with_cup("", () => {
    results = List.filled_by(3000, seed => check_against_model(seed, Model.generate_replaced))
    expect results.count(result => result.stdout.contains(" replaces ")) > 300
    for phrase in [
      "would have", "would fall short", ": group ", ": day ", ": half ", ": quarter ",
    ] {
      expect results.count(result => result.stderr.contains(phrase)) > 10
    }
  })
}

test "a later check that runs out of time stops the draw, and places nobody"
    with Stdout = system.FakeStdout.new() {
  var ceremony = Ceremony.start(tournament.parse(cup), 1s)
  ceremony.time_limit = 0s

  // This team's group in the known ending isn't the first, so an earlier one has to be checked.
  team = ceremony.draw.ending.find(2) else panic("a team ends up in group C")
  name = copy ceremony.tournament.teams.all[team]
  message = timeout_message("0s", "where {name} can go")
  expect ceremony.place(team) fails Stop { trouble: :out_of_time, message }
  expect ceremony.draw.places.all(place => place is none)
}

// A search takes no simulated time, so this clock jumps ahead once it has been read often enough.
shared type StallingClock { readings_left: Int, stall: Duration }

StallingClock is Clock {
  forward now, monotonic_micros

  fn monotonic(edit self) -> MonotonicTime {
    @readings_left -= 1
    Clock.monotonic() + if @readings_left < 0 { @stall } else { 0s }
  }
}

// A command that begins with READINGS=n loses 30 seconds after its first n looks at the clock.
fn stalling_main() -> u8 {
  readings_left = Env.get("READINGS")?.to_int() else 0
  with Clock = StallingClock { readings_left, stall: 30s } { main() }
}

fn timeout(question: Str, stdout: Str) -> CommandResult {
  CommandResult { ..refusal(3, timeout_message("30s", question)), stdout }
}

test "a draw that runs out of time midway exits with 3 and prints the groups so far"
    with scenarios {
  stdout = """
    Spain (pot 1, Europe) goes to group A.
    Brazil (pot 1, America) goes to group B.
      Skipped A: already filled from pot 1.
    Japan (pot 1, Asia) goes to group C.
      Skipped A and B: already filled from pot 1.
    Chile (pot 2, America) goes to group A.

    Group  Pot 1   Pot 2
    A      Spain   Chile
    B      Brazil  -
    C      Japan   -

    """
  with_cup(cup, stalling_main, () => {
    scenarios.write_file("order", live_order)
    commands = List
      .filled_by(60, readings => "READINGS={readings} cup --order order")
      .filter(command => run_command(command).stderr.contains("Ghana"))
    expect not commands.is_empty()
    for command in commands {
      expect run_command(command) == timeout("where Ghana can go", stdout)
      expect run_command("{command} --time-limit 31s") == run_command("cup --order order")
    }
  })
}

test "a draw that runs out of time replaces nobody" with scenarios {
  with_cup(cup + "\nreplace Spain: Portugal (Europe)", stalling_main, () => {
    scenarios.write_file("order", live_order)
    var midway_stops = 0
    for readings in 0..60 {
      command = "READINGS={readings} cup --order order"
      plain = run_without_replacements(command)
      if plain.exit_code != 3 { continue }
      expect run_command(command) == plain
      if plain.stdout.contains("A      Spain") { midway_stops += 1 }
    }

    expect midway_stops > 0
  })
}

// Returns the different results of a command, as its time runs out at one step after another.
fn stalled_results(arguments: Str, input: Str = "") -> List<CommandResult> {
  var results = List<CommandResult>()
  for readings in 0..100 {
    results.push_unique(run_command("READINGS={readings} {arguments}", input: input))
  }

  results
}

test "a refusal says so if its explanation was cut short" with scenarios {
  opening = "no draw of these pots can have"
  (needless, needed) = ("at most 1 from Europe in a group", "at least 1 from America in each group")
  caveat = "Time ran out, so some of these rules may play no part."
  with_cup(cup.replace("no limit", "at least 1"), stalling_main, () => {
    results = stalled_results("cup --seed 1")
    expect results.has(refusal(1, "{opening} {needless}, and {needed}. {caveat}"))
    expect run_command("cup --seed 1") == refusal(1, "{opening} {needed}")
  })
}

test "a dead end says so if its explanation was cut short" with scenarios {
  lines = """
      Skipped B: the draw couldn't finish with at most 1 from Europe in a group, and at most 1 from Asia in a group.
        Iran would have no group left.
        Time ran out, so some of these rules may play no part.
    Iran (pot 2, Asia) goes to group B.
    """
  with_cup(cup, stalling_main, () => {
    results = stalled_results("cup --order -", live_order)
    expect results.any(result => result.exit_code == 0 and result.stdout.contains(lines))
    expect not run_command("cup --order -", input: live_order).stdout.contains("Time ran out")
  })
}

test "whenever the time runs out, all that was printed matches the model" with scenarios {
  set_time_limit(120s)
  is_seeded = each(false, true)
  with_cup("", stalling_main, () => {
    var midway_stops = 0, longer_explanations = 0
    for seed in 0..30 {
      var rng = random.new(seed)
      small = Model.generate_tight(edit rng)
      if not Audit(small, "").is_possible() { continue }
      (teams, source) = if is_seeded {
        drawn = order.from_seed(tournament.parse(small.file()), u64(seed))
        (drawn.map(team => Int(team)), "--seed {seed}")
      } else {
        (small.random_order(edit rng), copy "--order order")
      }

      scenarios.write_file("cup", small.file())
      scenarios.write_file("order", order_file(teams))
      unhurried = run_command("cup {source}")
      for readings in 1..100 {
        result = run_command("READINGS={readings} cup {source}")
        placed = result.stdout.count(" goes to group ")
        var audit = Audit(small, result.stdout, was_hurried: placed == teams.size)
        if result.stdout == "" {
          expect result == timeout("that the rules allow a draw", "")
          continue
        }

        audit.check_draw(teams[..placed])
        if teams.get(placed) is some(next) {
          expect result == timeout("where T{next} can go", result.stdout)
          midway_stops += 1
        } else {
          expect result.exit_code == 0 and result.stderr == ""
          if result != unhurried { longer_explanations += 1 }
        }
      }
    }

    expect midway_stops > 200 and longer_explanations > 20
  })
}

test "whenever the time runs out, a refusal matches the model" with scenarios {
  set_time_limit(120s)
  with_cup("", stalling_main, () => {
    var cut_short = 0
    for seed in 0..100 {
      var rng = random.new(seed)
      small = Model.generate_special(edit rng)
      scenarios.write_file("cup", small.file())
      unhurried = run_command("cup --seed 1")
      if unhurried.exit_code != 1 { continue }
      Audit(small, "").check_refusal(unhurried.stderr)
      for result in stalled_results("cup --seed 1") {
        if result == timeout("that the rules allow a draw", "") { continue }
        expect result.exit_code == 1 and result.stdout == ""
        Audit(small, "", was_hurried: true).check_refusal(result.stderr)
        if result != unhurried { cut_short += 1 }
      }
    }

    expect cut_short > 50
  })
}
