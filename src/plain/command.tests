// What the command should print for a log, worked out in the plain way. Nothing in this folder uses
// the command's own code, so that no slip can be in both.
import system
import server/scenarios { CommandResult }
import ./lines { parse_line }
import ./replay { Replay }
import ./report { conclusion, early_free_text }

pub fn plain_result(log: [u8], declarations: [u8] = [], ignored: [Text] = []) -> CommandResult {
  var replay = Replay.new(declarations), stderr = ""
  events = log.split('\n').map(line => parse_line(line))
  for at, event in events {
    replay.apply(event, later: events[at + 1..]) catch refusal {
      stderr = "missing-release: line {replay.line}: {system.unquoted_line(refusal.message)}\n"
      break
    }
  }

  if stderr.is_empty() { replay.finish() }
  stdout = replay.findings.early_frees.map(early_free_text).join("")
  if not stderr.is_empty() { return CommandResult { exit_code: 2, stdout, stderr } }
  is_all_ignored =
    replay.findings.calls.all(found => found.is_ignored(ignored, replay.findings.calls))
  exit_code = if stdout.is_empty() and is_all_ignored { 0 } else { 1 }
  CommandResult { exit_code, stdout: stdout + conclusion(replay.findings, ignored) }
}

// Puts two lines before each of the log's. They have the handovers that are added there, or
// nothing.
pub fn written_in(log: [u8], declarations: [u8]) -> List<u8> {
  var replay = Replay.new(declarations), written = List<u8>()
  lines = log.split('\n').list()
  events = lines.map(line => parse_line(line))
  for at, event in events {
    replay.apply(event, later: events[at + 1..])
    added = replay.added.filter(handover => handover.0 == at + 1)
    for (_, object, direction) in added {
      written.extend(concat(["handover ", object, " {direction.name} caller\n"]))
    }

    written.extend(concat(["\n".repeat(2 - added.size), lines[at], "\n"]))
  }

  written
}
