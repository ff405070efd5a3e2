// missing-release [LOG]
//
// Replays a log of reference counting, and prints the calls that have no partner.
import cli
import io
import system
import ./ledger { Ledger }
import ./pieces { read_log, usual_piece_size }
import ./replay { Replay }
import ./report { Report }
import ./session { Refusal }

// Finds the retains and releases that have no partner in a log, or in standard input.
data Options { log: cli.FileOrDash? }

Options is cli.Cli { log as "LOG" }

// The calls that an object has left only come out of the ledger to be reported.
claim never uses Ledger.close except [Replay.judge]

fn refuse(message: Str) -> u8 {
  io.report(2, "missing-release: {system.unquoted_line(message)}")
}

fn main() -> u8 { run(usual_piece_size) }

fn run(piece_size: Size) -> u8 {
  // A log that's refused, or can't be read, gets no verdict.
  claim before Report.conclusion(_, _) { read_log returned _ }
  claim if read_log failed _ { result == 2 }

  // Any other log gets one, and the exit code is 0 just if that has no finding.
  claim after read_log(_, _) returned _ {
    any Report.conclusion(_, findings) returned verdict {
      Console.print(verdict) called and result == min(findings.fault_count(), 1)
    }
  }

  // The verdict is on all that the replay found.
  claim before Report.conclusion(_, findings) {
    any Replay.finish(replay) returned _ { identical(replay.findings, findings) }
  }

  options = cli.read<Options>("missing-release") catch e { return cli.report(e) }
  var session = read_log(options.log?.path(), piece_size) catch e {
    return match e {
      Refusal(refusal) => refuse(refusal.message)
      io.Error(reason) => refuse("{reason}")
    }
  }

  session.finish()
  Console.print(session.report().conclusion(session.replay.findings))
  if session.replay.findings.is_clean() { 0 } else { 1 }
}
