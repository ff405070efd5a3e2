// Helpers for tests that write a log on one line, with semicolons between the events.
import ./findings { Findings, Holder }
import ./batch { Batch }
import ./parser { Parser }
import ./splitter { padding }
import ./replay { Replay }

pub fn lines(log: Str) -> Text { log.replace(";", "\n") + "\n" }

pub fn batch_of(text: [u8]) -> Batch {
  var parser = Parser.new(), batch = Batch.new()
  expect parser.parse(concat([text, [u8('\n'); padding]]), edit batch) == text.size
  batch
}

pub fn findings_of(log: Str) -> Findings {
  var replay = Replay.new()
  replay.apply(batch_of(lines(log)))
  replay.finish()
  replay.findings
}

pub fn stored_line(holder: Holder) -> Int {
  match holder {
    :field(_, call) | :root(call) | :owner(call) | :function(call) => call.line
  }
}
