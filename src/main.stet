// missing-release [LOG]
//
// Replays a log of reference counting, and prints the calls that have no partner.
import cli
import io
import system
import ./batch { Batch }
import ./pieces { fold_batches, usual_piece_size }
import ./replay { Replay }
import ./report { Report }

// Finds the retains and releases that have no partner in a log, or in standard input.
data Options { log: cli.FileOrDash? }

Options is cli.Cli { log as "LOG" }

type Session { replay: Replay, early_frees_printed: Size = 0 }

// A log that can't be understood.
type Refusal { message: Text }

fn Session.report(self) -> Report { Report { calls: @replay.books.position.calls } }

fn read_log(path: Path?, piece_size: Size) -> Session {
  fold_batches(path, Session { replay: Replay.new() }, Session.add, piece_size)
}

fn Session.add(edit self, batch: Batch) {
  @replay.apply(batch) catch problem {
    @print_early_frees()
    fail Refusal { message: "line {@replay.refused_line}: {@report().bad_log(problem)}" }
  }

  @print_early_frees()
}

// These don't wait for the end of the log, since a program often crashes soon after one.
fn Session.print_early_frees(edit self) {
  if @early_frees_printed == @replay.findings.early_frees.size { return }
  for early in @replay.findings.early_frees[@early_frees_printed..] {
    Console.print(@report().early_free(early))
  }

  _ = Stdout.flush()
  @early_frees_printed = @replay.findings.early_frees.size
}

fn refuse(message: Str) -> u8 {
  io.report(2, "missing-release: {system.unquoted_line(message)}")
}

fn main() -> u8 { run(usual_piece_size) }

fn run(piece_size: Size) -> u8 {
  // A log that's refused, or can't be read, gets no verdict.
  claim before Report.conclusion(_, _) { read_log returned _ }

  options = cli.read<Options>("missing-release") catch e { return cli.report(e) }
  var session = read_log(options.log?.path(), piece_size) catch e {
    return match e {
      Refusal(refusal) => refuse(refusal.message)
      io.Error(reason) => refuse("{reason}")
    }
  }

  session.replay.finish()
  session.print_early_frees()
  Console.print(session.report().conclusion(session.replay.findings))
  if session.replay.findings.is_clean() { 0 } else { 1 }
}
