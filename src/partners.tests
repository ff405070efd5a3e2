// Tries every short history of one object. With a batch for each line, every call reaches the
// ledger by itself. So the findings only match if the notebook pairs what the ledger would.
import ./logs { findings_of }

// The ways to get from one call on the object to the next.
const paths: List<Text> = [
  "",
  "call f;",
  "return;",
  "return;call f;",
  "return;return;call f;",
  "return;call f;call f;",
]

fn histories(calls: [Str], length: Int) -> List<Text> {
  if length == 1 { return calls.map(call => "{call};") }
  histories(calls, length - 1)
    .flat_map(start => paths.flat_map(path => calls.map(call => "{start}{path}{call};")))
}

fn expect_same_pairs(calls: [Str], length: Int) {
  start = "new a T;root first a" + ";call f".repeat(length + 2)
  returns = "return;".repeat(each(0..3))
  for history in histories(calls, length).map(calls_made => calls_made + returns) {
    lines = history.trim_suffix(";").split(';').list()

    // A site shows which retain a dropped reference began with.
    sited = List.filled_by(lines.size, at => if lines[at] == "retain a" {
      "retain a {at}"
    } else {
      "{lines[at]}"
    })

    whole = findings_of("{start}|{sited.join(";")}|root g null")
    expect (history, whole) == (history, findings_of("{start}|{sited.join("|")}|root g null"))
  }
}

test "any four retains and releases pair as they would in the ledger" {
  expect_same_pairs(["retain a", "release a"], length: 4)
}

test "any three calls pair as they would in the ledger" {
  expect_same_pairs(
    [
      "retain a",
      "release a",
      "root g a",
      "root g null",
      "handover a to caller",
      "handover a from caller",
    ],
    length: 3,
  )
}

test "a store and the retain after it pair as they would in the ledger" {
  expect_same_pairs(
    ["release a", "root g a;retain a", "handover a to caller;retain a", "handover a from caller"],
    length: 3,
  )
}
