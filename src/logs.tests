// Helpers for tests that write a log on one line, with semicolons between the events.
import ./batch { Batch }
import ./calls { Calls }
import ./findings { Findings, Holder }
import ./parser { Parser }
import ./replay { Replay }
import ./splitter { padding }
import ./words { Word }

pub fn lines(log: Str) -> Text { log.replace(";", "\n") + "\n" }

pub fn call_function(edit calls: Calls, function: Word, line: Int) {
  stack = calls.extend(calls.stack(), function)
  calls.enter(stack, line)
}

pub fn batch_of(text: [u8]) -> Batch {
  var parser = Parser.new(), batch = Batch.new()
  expect parser.parse(concat([text, [u8('\n'); padding]]), edit batch) == text.size
  batch
}

pub fn findings_of(log: Str) -> Findings {
  var replay = Replay.new()
  replay.apply(batch_of(lines(log)))
  replay.finish()
  replay.findings
}

pub fn stored_line(holder: Holder) -> Int {
  match holder {
    :field(_, call) | :root(call) | :owner(call) | :function(call) => call.line
  }
}
