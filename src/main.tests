// Runs the real main on a simulated machine, for the tests in commands/.
import server/scenarios { CommandResult, run_command, write_file }
import ./commands/nights { friday, saturday }

pub fn with_tool(scene: fn()) {
  scenarios.run(main, autostart: false, files: [("friday", friday), ("saturday", saturday)], scene)
}

// Each of these runs its command on a file named night.
pub fn plan_text(night: Str) -> CommandResult {
  write_file("night", night)
  run_command("plan night")
}

pub fn close_text(night: Str) -> CommandResult {
  write_file("night", night)
  run_command("close night")
}

pub fn close_all(nights: [Str]) {
  for night in nights { expect close_text(night).exit_code == 0 }
}

pub fn failure(exit_code: u8, message: Str) -> CommandResult {
  CommandResult { exit_code, stderr: "tippool: {message}\n" }
}

const nothing_recorded = "\nThis is only a plan. Nothing has been recorded.\n"

pub const preview_ending = nothing_recorded
  + "It can change until it's recorded, so pay only from what tippool pay prints.\n"

pub fn planned(printed: Str) -> CommandResult {
  CommandResult { stdout: "{printed}{nothing_recorded}" }
}

pub fn previewed(statement: Str) -> CommandResult {
  CommandResult { stdout: "{statement}{preview_ending}" }
}

// The lines of a sheet's heading, below the one that says where the balances come from.
pub fn heading_notes(result: CommandResult) -> Text {
  result.stdout.cut_text("\n\n").0.lines()[2..].join("\n")
}
