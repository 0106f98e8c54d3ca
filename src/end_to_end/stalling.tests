// Makes the time limit run out at a chosen step of a draw.
import server/scenarios { CommandResult, run_command }
import ../main
import ./machine { refusal }

// A search takes no simulated time, so this clock jumps ahead once it has been read often enough.
shared type StallingClock { readings_left: Int, stall: Duration }

StallingClock is Clock {
  forward now, monotonic_micros

  fn monotonic(edit self) -> MonotonicTime {
    @readings_left -= 1
    Clock.monotonic() + if @readings_left < 0 { @stall } else { 0s }
  }
}

// A command that begins with READINGS=n loses 30 seconds after its first n looks at the clock.
pub fn stalling_main() -> u8 {
  readings_left = Env.get("READINGS")?.to_int() else 0
  with Clock = StallingClock { readings_left, stall: 30s } { main.main() }
}

// Returns the different results of a command, as its time runs out at one step after another.
pub fn stalled_results(arguments: Str, input: Str = "") -> List<CommandResult> {
  var results = List<CommandResult>()
  for readings in 0..100 {
    results.push_unique(run_command("READINGS={readings} {arguments}", input: input))
  }

  results
}

pub fn timeout_message(time_limit: Str, question: Str) -> Text {
  "ran out of time ({time_limit}) while checking {question}. "
    + "The draw has stopped. Run it again with a longer --time-limit."
}

pub fn timeout(question: Str, stdout: Str) -> CommandResult {
  CommandResult { ..refusal(3, timeout_message("30s", question)), stdout }
}
