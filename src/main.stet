// Draws national teams into tournament groups. README.md describes the command and its files.
import cli
import io
import system
import ./blame
import ./draw { Draw }
import ./order
import ./report
import ./rules { Places, Team, follows, is_ending }
import ./tournament { Tournament }

// Draws teams into groups, and explains every group that a team skips.
data Options {
  tournament: cli.File,
  seed: u64?,                   // draw at random, from this seed
  order: cli.FileOrDash?,       // follow a live draw, with one team on each line
  time_limit: TimeLimit = 30s,  // how long to look ahead for each team
} where (seed is none) != (order is none), "give either --seed or --order"

type TimeLimit = Duration where it >= 0s, "can't be negative"

Options is cli.Cli { tournament as "TOURNAMENT" }

table Trouble | exit_code: u8 {
  impossible  | 1
  bad_input   | 2
  out_of_time | 3
  unfinished  | 4
  lost_output | 5
}

data Stop { trouble: Trouble, message: Text }

fn stop(trouble: Trouble, message: Str) -> Stop { Stop { trouble, message } }

fn out_of_time(time_limit: Duration, question: Str) -> Stop {
  advice = "The draw has stopped. Run it again with a longer --time-limit."
  stop(:out_of_time, "ran out of time ({time_limit}) while checking {question}. {advice}")
}

// Doesn't buffer, since people at a live draw are waiting for each answer.
fn print(text: Str) {
  io.write_stdout(text) catch e { fail stop(:lost_output, "output was lost: {e}") }
}

fn log(message: Str) { Log.line("draw: {system.unquoted_line(message)}") }

fn read_tournament(file: cli.File) -> Tournament {
  text = io.read_text(file.path()) catch e { fail stop(:bad_input, "{e.unquoted()}") }
  tournament.parse(text) catch e { fail stop(:bad_input, "{file.text()}: {e.message}") }
}

type Ceremony { tournament: Tournament, draw: Draw, time_limit: Duration }
  // The ways to finish are exactly the tournament's valid draws that move nobody who's been placed.
  claim every ending: Places {
    is_ending(@draw.rules, @draw.places, ending) == can_become(@tournament, @draw.places, ending)
  }

spec fn can_become(tournament: Tournament, places: Places, ending: Places) -> Bool {
  follows(ending, places) and tournament.is_valid_draw(ending)
}

// The clock has moved on by at least this much during the call.
spec fn has_taken(time: Duration) -> Bool {
  any Clock.monotonic returned start {
    any Clock.monotonic returned now { now >= start + time }
  }
}

fn Ceremony.start(take tournament: Tournament, time_limit: Duration) -> Ceremony {
  claim if succeeds {
    identical(result.tournament, tournament) and result.draw.places == tournament.hosts()
  }

  claim if fails Stop { trouble: :impossible, .. } {
    every places: Places { not tournament.is_valid_draw(places) }
  }

  claim if fails Stop { trouble: :out_of_time, .. } { has_taken(time_limit) }

  deadline = Clock.monotonic() + time_limit
  started = Draw.start(
    tournament.rules(),
    tournament.hosts(),
    () => Clock.monotonic() < deadline,
  ) catch e {
    fail match e {
      draw.Impossible(_) => {
        culprits =
          blame.culprits(tournament.rules(), tournament.hosts(), () => Clock.monotonic() < deadline)
        stop(:impossible, report.impossible(tournament, culprits))
      }
      draw.OutOfTime(_) => out_of_time(time_limit, "that the rules allow a draw")
    }
  }

  print(report.hosts(tournament))
  Ceremony { tournament, draw: started, time_limit }
}

fn Ceremony.place(edit self, team: Team) {
  claim identical(@tournament, old @tournament) and follows(@draw.places, old @draw.places)

  // What's announced is what was done.
  claim if succeeds { report.placement returned _ }
  claim every report.placement(shown, _, places, named, placed, _) returned _ {
    identical(shown, @tournament)
      and places == old @draw.places
      and named == team
      and @draw.places == places.with_item_at(team, placed.group)
  }

  // It's given a true reason for every earlier group.
  claim every report.placement(_, all_rules, places, _, placed, _) returned _ {
    identical(all_rules, @draw.rules)
      and placed.skipped.size == placed.group
      and every group in 0..placed.group {
        draw.is_true(placed.skipped[group], all_rules, places, team, group)
      }
  }

  claim if fails Stop { trouble: :out_of_time, .. } {
    has_taken(@time_limit) and @draw.places == old @draw.places
  }

  deadline = Clock.monotonic() + @time_limit
  before = copy @draw.places
  placed = @draw.place(team, () => Clock.monotonic() < deadline) catch draw.OutOfTime(_) {
    fail out_of_time(@time_limit, "where {@tournament.teams.all[team]} can go")
  }

  // The draw's own way to finish shows that the team can be in this group.
  prove can_become(@tournament, before, @draw.ending)
    and @draw.ending.get(team) is some(some(group))
    and group == placed.group

  // Finding the rules to blame gets what's left of the team's time.
  dead_ends = blame.dead_ends(@draw.rules, before, team, placed, () => Clock.monotonic() < deadline)
  print(report.placement(@tournament, @draw.rules, before, team, placed, dead_ends))
}

// Someone at a terminal can try a mistyped name again. Other input stops there, since skipping the
// line would change the order of the draw.
fn Ceremony.follow(edit self, source: cli.FileOrDash) {
  claim identical(@tournament, old @tournament) and follows(@draw.places, old @draw.places)
  claim if succeeds { Ceremony.place never failed }
  claim if fails Stop { trouble: :out_of_time, .. } { has_taken(@time_limit) }

  is_typed = source.file() is none and Terminal.is_terminal(:input)
  name = source.file()?.text() else "standard input"
  if is_typed { log("type each team's name as it's drawn") }
  {
    var input = io.reader_or_stdin(source.path()), line_number = 0
    while not (is_typed and @draw.is_complete()) and input.read_line() is some(line) {
      line_number += 1
      drawn = order.read_line(@tournament, @draw.places, line) catch e {
        if not is_typed { fail @bad_order("{name}: line {line_number}: {e.message}") }

        log("{e.message}. Try again.")
        continue
      }

      if drawn is some(team) { @place(team) }
    }
  } catch io.Error(e) {
    fail @bad_order("{e.unquoted()}")
  }
}

// Once every team is placed, the table looks final, although its newcomers are missing.
fn Ceremony.bad_order(self, mistake: Str) -> Stop {
  if @draw.is_complete() and not @tournament.replacements.is_empty() {
    stop(:bad_input, "{mistake}. {report.nobody_replaced}")
  } else {
    stop(:bad_input, mistake)
  }
}

fn Ceremony.draw_teams(edit self, options: Options) {
  claim identical(@tournament, old @tournament) and follows(@draw.places, old @draw.places)
  claim if succeeds { @tournament.is_valid_draw(@draw.places) }
  claim never fails Stop { trouble: :impossible, .. }
  claim if succeeds { Ceremony.place never failed }
  claim if fails Stop { trouble: :out_of_time, .. } { has_taken(@time_limit) }

  if options.seed is some(seed) {
    for team in order.from_seed(@tournament, seed) { @place(team) }
  }

  if options.order is some(source) { @follow(source) }
  if not @draw.is_complete() {
    fail stop(:unfinished, "the order ended early. {report.waiting(@tournament, @draw.places)}")
  }
}

// Announces the replacements, and returns the tournament with its newcomers. Nobody can be moved to
// make room for one, so if their regions would break a limit, no replacement is made.
fn Ceremony.replace_teams(self) -> Tournament {
  claim if succeeds {
    @tournament.turns_into(result) and result.is_valid_draw(@draw.places)
  }

  claim if fails { fails Stop { trouble: :bad_input | :lost_output, .. } }
  claim if fails Stop { trouble: :bad_input, .. } {
    report.replacements never called
      and not @tournament.with_newcomers().is_valid_draw(@draw.places)
  }

  replaced = @tournament.with_newcomers()
  if not replaced.rules().are_met_by(@draw.places) {
    fail stop(:bad_input, report.misfits(@tournament, replaced, @draw.places))
  }

  print(report.replacements(@tournament, replaced, @draw.places))
  replaced
}

// Once the draw has started, the groups are printed however it ends.
fn run(options: Options) {
  // The group that's announced for a team is the first that it has in any valid draw still open.
  claim before report.placement(shown, _, places, team, placed, _) {
    (any ending: Places {
      can_become(shown, places, ending)
        and ending.get(team) is some(some(group))
        and group == placed.group
    })
      and every ending: Places {
        if can_become(shown, places, ending) and ending.get(team) is some(some(group)) {
          placed.group <= group
        }
      }
  }

  // The groups that are shown can become a valid draw of the tournament that was read, with its
  // newcomers if they were announced.
  claim before report.groups(shown, places) {
    last read_tournament returned given
      and (if Ceremony.replace_teams returned _ {
        given.turns_into(shown)
      } else {
        identical(shown, given)
      })
      and any ending: Places { can_become(shown, places, ending) }
  }

  // Replacements wait until the draw is complete, and then change nobody's group.
  claim if succeeds { Ceremony.replace_teams returned _ }
  claim before Ceremony.replace_teams(drawn) { drawn.tournament.is_valid_draw(drawn.draw.places) }
  claim before report.groups(_, places) {
    (every Ceremony.replace_teams(drawn) returned _ { places == drawn.draw.places })
      and every Ceremony.replace_teams(drawn) failed _ { places == drawn.draw.places }
  }

  // If the command succeeds, they already are one.
  claim if succeeds {
    any report.groups(shown, places) returned _ { shown.is_valid_draw(places) }
  }

  // Only a tournament with no valid draw is called impossible.
  claim if fails Stop { trouble: :impossible, .. } {
    last read_tournament returned given and every places: Places { not given.is_valid_draw(places) }
  }

  // Each check is given all the time that was asked for, and none follows one that ran out.
  claim before Ceremony.start(_, time_limit) { time_limit == options.time_limit }
  claim before Ceremony.place(placing, _) {
    placing.time_limit == options.time_limit and Ceremony.place never failed
  }

  claim never uses Draw.start except [Ceremony.start]
  claim never uses Draw.place except [Ceremony.place]
  claim if succeeds { Ceremony.place never failed }
  claim if fails Stop { trouble: :out_of_time, .. } { has_taken(options.time_limit) }

  var ceremony = Ceremony.start(read_tournament(options.tournament), options.time_limit)
  var to_show = copy ceremony.tournament, stopped: Stop? = none
  {
    ceremony.draw_teams(options)
    to_show = ceremony.replace_teams()
  } catch e {
    stopped = e
  }

  prove can_become(
    to_show,
    ceremony.draw.places,
    if stopped is none { ceremony.draw.places } else { ceremony.draw.ending },
  )
  print("\n" + report.groups(to_show, ceremony.draw.places))
  if stopped is some(reason) { fail reason }
}

pub fn main() -> u8 {
  options = cli.read<Options>("draw") catch e { return cli.report(e) }
  run(options) catch e {
    log(e.message)
    return e.trouble.exit_code
  }

  0
}
