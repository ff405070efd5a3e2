// Helpers for tests that write a log on one line, with semicolons between the events.
import ./events { Event, Vocabulary }
import ./findings { Findings, Holder }
import ./replay { Replay }

pub fn lines(log: Str) -> Text { log.replace(";", "\n") + "\n" }

pub fn findings_of(log: Str) -> Findings {
  var vocabulary = Vocabulary.new(), events = List<Event>(), replay = Replay.new()
  vocabulary.parse(lines(log), edit events)
  for event in events { replay.apply(event) }
  replay.finish()
  replay.findings
}

pub fn stored_line(holder: Holder) -> Int {
  match holder {
    :field(_, call) | :root(call) | :owner(call) | :function(call) => call.line
  }
}
