// Compares all that thousands of small draws print with a model that lists every draw.
import random
import server/scenarios { CommandResult, run_command }
import ../audit { Audit }
import ../model { Model }
import ../order
import ../tournament
import ./machine { with_cup }
import ./stalling { stalled_results, stalling_main, timeout }

fn order_file(teams: [Int]) -> Text { teams.map(team => "T{team}\n").join("") }

fn check_against_model(seed: Int, generate: fn(edit random.Rng) -> Model) -> CommandResult {
  var rng = random.new(seed)
  small = generate(edit rng)
  teams = small.random_order(edit rng)
  scenarios.write_file("cup", small.file())
  result = run_command("cup --order -", input: order_file(teams))

  // Two hosts from one pot in one group are caught as the file is read.
  seats = Set.of(small.hosts.map((team, group) => (team / small.groups, group)))
  var audit = Audit(small, result.stdout)
  if seats.size < small.hosts.size {
    expect result.exit_code == 2 and result.stdout == ""
  } else if audit.is_possible() {
    audit.check_draw(teams)
    if audit.misfits() is some(message) {
      expect result.exit_code == 2 and result.stderr == "draw: {message}\n"
    } else {
      expect result.exit_code == 0 and result.stderr == ""
    }
  } else {
    expect result.exit_code == 1 and result.stdout == ""
    audit.check_refusal(result.stderr)
  }

  result
}

test "a draw and its reasons match a model that lists every draw" with scenarios {
  set_time_limit(120s)
  with_cup("", () => {
    results = List.filled_by(2000, seed => check_against_model(seed, Model.generate))

    // The comparison only means something if the tournaments reach each kind of outcome.
    expect results.count(result => result.exit_code == 1) > 200
    expect results.count(result => result.stdout.contains("and the rule is")) > 200
    expect results.count(result => result.stdout.contains("couldn't")) > 200
  })
}

test "a draw with high minimums and no slack matches the model too" with scenarios {
  set_time_limit(120s)
  with_cup("", () => {
    results = List.filled_by(2000, seed => check_against_model(seed, Model.generate_tight))
    for phrase in [
      "at least 2",
      "at least 3",
      "at most 3",
      "need 2 teams",
      "share pot",
      "none could go there",
      "no group left",
    ] {
      expect results.count(result => result.stdout.contains(phrase)) > 10
    }
  })
}

test "a draw with special conditions matches the model too" with scenarios {
  set_time_limit(120s)
  with_cup("", () => {
    results = List.filled_by(4000, seed => check_against_model(seed, Model.generate_special))
    for phrase in [
      "the rule is different groups",
      "finish with different groups",
      "its quarter (",
      "from S0 in a group",
      "from S0 in each day",
      "teams from S0",
      "in a day",
      "in a half",
      "in a quarter",
      "in each day",
      "in each half",
      "in each quarter",
      "the rule is at most 1 long trip",
      "finish with at most 1 long trip",
      ", and at most 1 long trip",
      "the rule is T1 restricted",
      "finish with T1 restricted",
      "finish with different quarters",
    ] {
      expect results.count(result => result.stdout.contains(phrase)) > 10
    }
  })
}

test "a draw with replacements matches the model too" with scenarios {
  set_time_limit(120s)
  with_cup("", () => {
    results = List.filled_by(3000, seed => check_against_model(seed, Model.generate_replaced))
    expect results.count(result => result.stdout.contains(" replaces ")) > 300
    for phrase in [
      "would have", "would fall short", ": group ", ": day ", ": half ", ": quarter ",
    ] {
      expect results.count(result => result.stderr.contains(phrase)) > 10
    }
  })
}

test "whenever the time runs out, all that was printed matches the model" with scenarios {
  set_time_limit(120s)
  is_seeded = each(false, true)
  with_cup("", stalling_main, () => {
    var midway_stops = 0, longer_explanations = 0
    for seed in 0..30 {
      var rng = random.new(seed)
      small = Model.generate_tight(edit rng)
      if not Audit(small, "").is_possible() { continue }
      (teams, source) = if is_seeded {
        drawn = order.from_seed(tournament.parse(small.file()), u64(seed))
        (drawn.map(team => Int(team)), "--seed {seed}")
      } else {
        (small.random_order(edit rng), copy "--order order")
      }

      scenarios.write_file("cup", small.file())
      scenarios.write_file("order", order_file(teams))
      unhurried = run_command("cup {source}")
      for readings in 1..100 {
        result = run_command("READINGS={readings} cup {source}")
        placed = result.stdout.count(" goes to group ")
        var audit = Audit(small, result.stdout, was_hurried: placed == teams.size)
        if result.stdout == "" {
          expect result == timeout("that the rules allow a draw", "")
          continue
        }

        audit.check_draw(teams[..placed])
        if teams.get(placed) is some(next) {
          expect result == timeout("where T{next} can go", result.stdout)
          midway_stops += 1
        } else {
          expect result.exit_code == 0 and result.stderr == ""
          if result != unhurried { longer_explanations += 1 }
        }
      }
    }

    expect midway_stops > 200 and longer_explanations > 20
  })
}

test "whenever the time runs out, a refusal matches the model" with scenarios {
  set_time_limit(120s)
  with_cup("", stalling_main, () => {
    var cut_short = 0
    for seed in 0..100 {
      var rng = random.new(seed)
      small = Model.generate_special(edit rng)
      scenarios.write_file("cup", small.file())
      unhurried = run_command("cup --seed 1")
      if unhurried.exit_code != 1 { continue }
      Audit(small, "").check_refusal(unhurried.stderr)
      for result in stalled_results("cup --seed 1") {
        if result == timeout("that the rules allow a draw", "") { continue }
        expect result.exit_code == 1 and result.stdout == ""
        Audit(small, "", was_hurried: true).check_refusal(result.stderr)
        if result != unhurried { cut_short += 1 }
      }
    }

    expect cut_short > 50
  })
}
