// Draws national teams into tournament groups. README.md describes the command and its files.
import cli
import io
import system
import ./draw { Draw }
import ./order
import ./report
import ./rules { Team }
import ./tournament { Tournament }

// Draws teams into groups, and explains every group that a team skips.
data Options {
  tournament: cli.File,
  seed: u64,                    // draw at random, from this seed
  time_limit: TimeLimit = 30s,  // how long to look ahead for each team
}

type TimeLimit = Duration where it >= 0s, "can't be negative"

Options is cli.Cli { tournament as "TOURNAMENT" }

table Trouble | exit_code: u8 {
  impossible  | 1
  bad_input   | 2
  out_of_time | 3
  lost_output | 5
}

data Stop { trouble: Trouble, message: Text }

fn stop(trouble: Trouble, message: Str) -> Stop { Stop { trouble, message } }

fn print(text: Str) {
  io.write_stdout(text) catch e { fail stop(:lost_output, "output was lost: {e}") }
}

fn read_tournament(file: cli.File) -> Tournament {
  text = io.read_text(file.path()) catch e { fail stop(:bad_input, "{e.unquoted()}") }
  tournament.parse(text) catch e { fail stop(:bad_input, "{file.text()}: {e.message}") }
}

fn start(tournament: Tournament, time_limit: Duration) -> Draw {
  deadline = Clock.monotonic() + time_limit
  Draw.start(tournament.rules(), tournament.hosts(), () => Clock.monotonic() < deadline) catch e {
    fail match e {
      draw.Impossible(_) => stop(:impossible, "no draw can keep all the rules")
      draw.OutOfTime(_) => out_of_time(time_limit, "that the rules allow a draw")
    }
  }
}

fn place(edit state: Draw, tournament: Tournament, team: Team, time_limit: Duration) {
  deadline = Clock.monotonic() + time_limit
  before = copy state.places
  placed = state.place(team, () => Clock.monotonic() < deadline) catch draw.OutOfTime(_) {
    fail out_of_time(time_limit, "where {tournament.teams.all[team]} can go")
  }

  print(report.placement(tournament, state.rules, before, team, placed))
}

fn out_of_time(time_limit: Duration, question: Str) -> Stop {
  advice = "The draw has stopped. Run it again with a longer --time-limit."
  stop(:out_of_time, "ran out of time ({time_limit}) while checking {question}. {advice}")
}

fn run(options: Options) {
  tournament = read_tournament(options.tournament)
  var state = start(tournament, options.time_limit)
  print(report.hosts(tournament))
  for team in order.from_seed(tournament, options.seed) {
    place(edit state, tournament, team, options.time_limit)
  }

  print("\n" + report.groups(tournament, state.places))
}

fn main() -> u8 {
  options = cli.read<Options>("draw") catch e { return cli.report(e) }
  run(options) catch e {
    return io.report(e.trouble.exit_code, "draw: {system.unquoted_line(e.message)}")
  }

  0
}
