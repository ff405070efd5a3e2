// Helpers for tests that write a log on one line, with semicolons between the events.
import ./batch { Batch }
import ./calls { Calls }
import ./findings { Findings, Holder }
import ./ledger { Kind }
import ./parser { Parser }
import ./replay { Replay }
import ./splitter { padding }
import ./words { Word }

pub fn lines(log: Str) -> Text { log.replace(";", "\n") + "\n" }

pub fn call_function(edit calls: Calls, function: Word, line: Int) {
  stack = calls.extend(calls.stack(), function)
  calls.enter(stack, line)
}

pub fn batch_of(text: [u8]) -> Batch {
  var parser = Parser.new(), batch = Batch.new()
  expect parser.parse(concat([text, [u8('\n'); padding]]), edit batch) == text.size
  batch
}

pub fn findings_of(log: Str) -> Findings {
  var replay = Replay.new()
  replay.apply(batch_of(lines(log)))
  replay.finish()
  replay.findings
}

pub fn stored_line(holder: Holder) -> Int {
  match holder {
    :field(_, call) | :root(call) | :owner(call) | :function(call) => call.line
  }
}

// Returns the kind and the site of each call that's blamed, late, an origin or a suspect.
pub fn named_sites(log: Str) -> List<(Kind, Word)> {
  findings = findings_of(log)
  blames = findings.mismatches.flat_map(m => m.blames) + findings.late_calls.map(call => call.blame)
  blames.map(blame => (blame.call.kind, blame.call.site))
    + blames.filter_map(blame => blame.origin).map(origin => (origin.kind, origin.site))
    + findings.stale_uses.filter_map(stale => stale.suspect).map(call => (call.kind, call.site))
}
