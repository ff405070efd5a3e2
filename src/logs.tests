// Helpers for tests that write a log on one line, with semicolons between the events.
import ./batch { Batch }
import ./calls { Calls }
import ./findings { Findings, Holder }
import ./ledger { Kind, usual_max_open_pairs }
import ./parser { Parser }
import ./replay { Replay }
import ./splitter { padding }
import ./words { Word }

// This hands its caller a new reference to `a`. A # is a site, which a Writer numbers.
pub const getter = "call get;retain a #;handover a to caller #;return"

pub fn lines(log: Str) -> Text { log.replace(";", "\n") + "\n" }

pub fn call_function(edit calls: Calls, function: Word, line: Int) {
  stack = calls.extend(calls.stack(), function)
  calls.enter(stack, line)
}

fn Parser.read(edit self, text: [u8], edit batch: Batch) {
  expect @parse(concat([text, [u8('\n'); padding]]), edit batch) == text.size
}

pub fn batch_of(text: [u8]) -> Batch {
  var parser = Parser.new(), batch = Batch.new()
  parser.read(text, edit batch)
  batch
}

// A | ends a line as a semicolon does, and also ends its batch.
pub fn findings_of(log: Str, max_open_pairs: Size = usual_max_open_pairs) -> Findings {
  var replay = Replay.new(max_open_pairs: max_open_pairs)
  var parser = Parser.new(), batch = Batch.new()
  for piece in log.split('|') {
    parser.read(lines(piece), edit batch)
    replay.apply(batch)
  }

  replay.finish()
  replay.findings
}

pub fn stored_line(holder: Holder) -> Int {
  match holder {
    :field(_, call) | :root(call) | :owner(call) | :function(call) => call.line
  }
}

// Returns the kind and the site of each call that's blamed, late, an origin or a suspect.
pub fn named_sites(log: Str) -> List<(Kind, Word)> {
  findings = findings_of(log)
  blames = findings.mismatches.flat_map(m => m.blames) + findings.late_calls.map(call => call.blame)
  blames.map(blame => (blame.call.kind, blame.call.site))
    + blames.filter_map(blame => blame.origin).map(origin => (origin.kind, origin.site))
    + findings.stale_uses.filter_map(stale => stale.suspect).map(call => (call.kind, call.site))
}
