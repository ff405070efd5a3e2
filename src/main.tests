// Helpers that run the real main on a simulated machine. The tests that use them are in src/scenes,
// which has a file for each subject.
import server/scenarios { CommandResult, run_command }
import ./logs { lines }
import ./plain/command { plain_result }

pub const make_row = "call make; new a Row; handover a to caller; return"

pub fn with_tool(scene: fn()) {
  scenarios.run(main, autostart: false, files: [("clean.log", "new a T\r\nroot g a")], scene)
}

fn main_with_tiny_pieces() -> u8 { run(piece_size: 5) }
fn main_with_small_pieces() -> u8 { run(piece_size: 200) }

pub fn with_tiny_pieces(scene: fn()) {
  scenarios.run(main_with_tiny_pieces, autostart: false, scene)
}

pub fn with_small_pieces(scene: fn()) {
  scenarios.run(main_with_small_pieces, autostart: false, scene)
}

pub fn run_log(log: Str, options: Str = "") -> CommandResult {
  run_command(options, input: lines(log))
}

pub fn run_declared(declarations: Str, log: Str) -> CommandResult {
  scenarios.write_file("own.txt", lines(declarations))
  run_log(log, "--ownership own.txt")
}

pub fn run_ignoring(names: [Text], declarations: Str, log: Str) -> CommandResult {
  scenarios.write_file("own.txt", declarations)
  run_command("--ownership own.txt" + names.map(name => " --ignore {name}").join(""), input: log)
}

pub fn passed(report: Str) -> CommandResult { CommandResult { stdout: "{report}\n" } }

pub fn found(report: Str) -> CommandResult { CommandResult { exit_code: 1, stdout: "{report}\n" } }

pub fn refused(message: Str) -> CommandResult {
  CommandResult { exit_code: 2, stderr: "missing-release: {message}\n" }
}

// Runs the command on a file and on standard input. With no declarations, it has no --ownership.
pub fn expect_plain_result(log: Str, declarations: Str? = none) {
  scenarios.write_file("any.log", log)
  if declarations is some(text) { scenarios.write_file("own.txt", text) }
  options = if declarations is none { "" } else { "--ownership own.txt" }
  expected = plain_result(log, declarations else "")
  expect run_command("{options} any.log") == expected
  expect run_command(options, input: log) == expected
}
