// missing-release [LOG]
//
// Replays a log of reference counting, and prints the calls that have no partner.
import cli
import io
import system
import ./batch { Batch }
import ./parser { Parser }
import ./splitter { padding }
import ./replay { BadLog, Replay }
import ./report { Report }

// Finds the retains and releases that have no partner in a log, or in standard input.
data Options { log: cli.FileOrDash? }

Options is cli.Cli { log as "LOG" }

type Session { parser: Parser, batch: Batch, replay: Replay, early_frees_printed: Size = 0 }

fn Session.report(self) -> Report {
  Report { addresses: @replay.addresses, calls: @replay.position.calls }
}

fn Session.read(edit self, take input: io.Reader) {
  var pending = List<u8>()
  while input.next() is some(chunk) {
    first_newline = chunk.find('\n') else {
      pending.extend(chunk)
      continue
    }

    last_newline = chunk.find_last('\n') else first_newline
    @replay_lines(pending + chunk[..first_newline + 1])
    @replay_lines(chunk[first_newline + 1..last_newline + 1])
    pending = chunk[last_newline + 1..]
    @print_early_frees()
  }

  if not pending.is_empty() { @replay_lines(pending + ['\n']) }
}

fn Session.replay_lines(edit self, text: [u8]) {
  @parser.parse(concat([text, [u8(0); padding]]), edit @batch)
  @replay.apply(@batch)
}

// These don't wait for the end of the log, since a program often crashes soon after one.
fn Session.print_early_frees(edit self) {
  for early in @replay.findings.early_frees[@early_frees_printed..] {
    Console.print(@report().early_free(early))
  }

  @early_frees_printed = @replay.findings.early_frees.size
}

fn refuse(message: Str) -> u8 {
  io.report(2, "missing-release: {system.unquoted_line(message)}")
}

fn main() -> u8 {
  // A log that's refused, or can't be read, gets no verdict.
  claim before Report.conclusion(_, _) { Session.read returned _ }

  options = cli.read<Options>("missing-release") catch e { return cli.report(e) }
  var session = Session { parser: Parser.new(), batch: Batch.new(), replay: Replay.new() }
  session.read(io.reader_or_stdin(options.log?.path())) catch e {
    session.print_early_frees()
    return match e {
      BadLog(problem) => refuse("line {session.replay.line}: {session.report().bad_log(problem)}")
      io.Error(reason) => refuse("{reason}")
    }
  }

  session.replay.finish()
  session.print_early_frees()
  Console.print(session.report().conclusion(session.replay.findings))
  if session.replay.findings.is_clean() { 0 } else { 1 }
}
