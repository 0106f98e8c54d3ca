// Runs the real main on a simulated machine, for the tests in this folder and in src/main.tests.
import server/scenarios { CommandResult, run_command }
import ../main

// Runs a test's commands on a machine where the file named cup has this text. To give them another
// clock, pass a `program` that provides it around main.
pub fn with_cup(text: Str, program: concurrent fn() -> u8 = main.main, scene: fn()) {
  scenarios.run(program, autostart: false, files: [("cup", text)], scene)
}

// Runs a command as if the file named cup had no replace lines.
pub fn run_without_replacements(command: Str, input: Str = "") -> CommandResult {
  text = scenarios.read_file("cup") else panic("with_cup wrote it")
  scenarios.write_file("plain", text.replace("\nreplace ", "\n# replace "))
  run_command(command.replace("cup ", "plain "), input: input)
}

pub fn refusal(exit_code: u8, message: Str) -> CommandResult {
  CommandResult { exit_code, stderr: "draw: {message}\n" }
}
