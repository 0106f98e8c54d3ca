// Runs the real main on a simulated machine, for the tests in this folder and in src/main.tests.
import server/scenarios { CommandResult }
import ../main

// Runs a test's commands on a machine where the file named cup has this text. To give them another
// clock, pass a `program` that provides it around main.
pub fn with_cup(text: Str, program: concurrent fn() -> u8 = main.main, scene: fn()) {
  scenarios.run(program, autostart: false, files: [("cup", text)], scene)
}

pub fn refusal(exit_code: u8, message: Str) -> CommandResult {
  CommandResult { exit_code, stderr: "draw: {message}\n" }
}
