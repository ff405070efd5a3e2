// Tries every short history of one object. With a batch for each line, every call reaches the
// ledger by itself. So the findings only match if the notebook pairs what the ledger would.
import ./batch { Batch }
import ./findings { Findings }
import ./parser { Parser }
import ./replay { Replay }
import ./splitter { padding }

// The ways to get from one call on the object to the next.
const paths: List<Text> = [
  "",
  "call f;",
  "return;",
  "return;call f;",
  "return;return;call f;",
  "return;call f;call f;",
]

fn findings_in(batches: [Text], edit parser: Parser) -> Findings {
  var replay = Replay.new(), batch = Batch.new()
  for text in batches {
    expect parser.parse(concat([text, [u8('\n'); padding]]), edit batch) == text.size
    replay.apply(batch)
  }

  replay.finish()
  replay.findings
}

fn histories(calls: [Str], length: Int) -> List<Text> {
  if length == 1 { return calls.map(call => "{call};") }
  histories(calls, length - 1)
    .flat_map(start => paths.flat_map(path => calls.map(call => "{start}{path}{call};")))
}

fn expect_same_pairs(calls: [Str], length: Int) {
  var parser = Parser.new()
  start = "new a T\nroot first a\n" + "call f\n".repeat(length + 2)
  returns = "return;".repeat(each(0..3))
  for history in histories(calls, length).map(calls_made => calls_made + returns) {
    lines = history.trim_suffix(";").split(';').list()

    // A site shows which retain a dropped reference began with.
    sited = List.filled_by(lines.size, at => if lines[at] == "retain a" {
      "retain a {at}\n"
    } else {
      "{lines[at]}\n"
    })

    end = "root g null\n"
    whole = findings_in([start, sited.join(""), end], edit parser)
    expect (history, whole) == (history, findings_in([start] + sited + [end], edit parser))
  }
}

test "any four retains and releases pair as they would in the ledger" {
  expect_same_pairs(["retain a", "release a"], length: 4)
}

test "any three calls pair as they would in the ledger" {
  expect_same_pairs(
    [
      "retain a",
      "release a",
      "root g a",
      "root g null",
      "handover a to caller",
      "handover a from caller",
    ],
    length: 3,
  )
}

test "a store and the retain after it pair as they would in the ledger" {
  expect_same_pairs(
    ["release a", "root g a;retain a", "handover a to caller;retain a", "handover a from caller"],
    length: 3,
  )
}
