// missing-release [--ownership FILE] [--ignore NAME]... [LOG]
//
// Replays a log of reference counting, and prints the calls that have no partner.
import cli
import io
import system
import ./ignored { Ignored }
import ./ledger { Ledger }
import ./ownership { BadDeclaration, Ownership }
import ./pieces { read_log, usual_piece_size }
import ./replay { Replay }
import ./report { Report }
import ./session { Refusal }

// Finds the retains and releases that have no partner in a log, or in standard input.
data Options {
  ownership: cli.File?,  // read which functions return or steal a reference from FILE
  ignore: List<Text>,    // leave out the findings in functions that match NAME, but not early frees
  log: cli.FileOrDash?,
}

Options is cli.Cli {
  ownership as "--ownership FILE", ignore as "--ignore NAME", log as "LOG"
}

// The calls that an object has left only come out of the ledger to be reported.
claim never uses Ledger.close except [Replay.judge]

fn refuse(message: Str) -> u8 {
  io.report(2, "missing-release: {system.unquoted_line(message)}")
}

fn read_ownership(file: cli.File?) -> Ownership {
  named = file else return Ownership.undeclared()
  Ownership.parse(io.reader(named.path()).read_all()) catch BadDeclaration { line } {
    expected = "returns NAME, steals NAME or neither NAME"
    fail Refusal { message: "{named.text()}: line {line}: expected {expected}" }
  }
}

fn main() -> u8 { run(usual_piece_size) }

fn run(piece_size: Size) -> u8 {
  // A log that's refused, or can't be read, gets no verdict.
  claim before Report.conclusion(_, _, _) { read_log returned _ }
  claim if read_log failed _ { result == 2 }

  // Nothing is replayed if the declarations are refused, or can't be read.
  claim if read_ownership failed _ { result == 2 and read_log never called }

  // Any other log gets a verdict, and the exit code is 0 just if all its findings are ignored.
  claim after read_log(_, _) returned _ {
    any Report.conclusion(report, findings, ignored) returned verdict {
      Console.print(verdict) called
        and result == min(ignored.faults_left(findings, report.calls), 1)
    }
  }

  // Without --ignore, every finding counts.
  claim after cli.read<Options> returned options {
    every Report.conclusion(_, findings, _) returned _ {
      if options.ignore.is_empty() { result == min(findings.fault_count(), 1) }
    }
  }

  // Whatever is ignored, a log with an early free never passes.
  claim every Report.conclusion(_, findings, _) returned _ {
    findings.early_frees.is_empty() or result == 1
  }

  // The verdict is on all that the replay found.
  claim before Report.conclusion(_, findings, _) {
    any Replay.finish(replay) returned _ { identical(replay.findings, findings) }
  }

  options = cli.read<Options>("missing-release") catch e { return cli.report(e) }
  var session = read_log(
    options.log?.path(),
    piece_size,
    read_ownership(options.ownership),
  ) catch e {
    return match e {
      Refusal(refusal) => refuse(refusal.message)
      io.Error(reason) => refuse("{reason}")
    }
  }

  session.finish()
  report = session.report()
  findings = session.replay.findings
  names = options.ignore.map(name => system.raw_name_bytes(name))
  ignored = Ignored.new(names, findings, report.calls)
  Console.print(report.conclusion(findings, ignored))
  if ignored.has_all(findings, report.calls) { 0 } else { 1 }
}
