// What the command should print for a log, worked out in the plain way.
import system
import server/scenarios { CommandResult }
import ./lines { parse_line }
import ./replay { Replay }
import /src/report { Report }

pub fn plain_result(log: [u8]) -> CommandResult {
  var replay = Replay.new(), stderr = ""
  for line in log.split('\n') {
    replay.apply(parse_line(line)) catch problem {
      message = Report { calls: replay.calls }.bad_log(problem)
      stderr = "missing-release: line {replay.line}: {system.unquoted_line(message)}\n"
      break
    }
  }

  if stderr.is_empty() { replay.finish() }
  report = Report { calls: replay.calls }
  stdout = replay.findings.early_frees.map(early => report.early_free(early) + "\n").join("")
  if not stderr.is_empty() { return CommandResult { exit_code: 2, stdout, stderr } }
  exit_code = if replay.findings.is_clean() { 0 } else { 1 }
  CommandResult { exit_code, stdout: "{stdout}{report.conclusion(replay.findings)}\n" }
}
