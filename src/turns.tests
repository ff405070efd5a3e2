// Runs long loops in a function that never returns, with calls that all cancel.
import random
import ./logs { batch_of, lines }
import ./replay { Replay }

const start = "new a None; root none a; call main"

fn expect_steady_memory(turn: Str) {
  var replay = Replay.new()
  replay.apply(batch_of(lines(start)))
  turns = batch_of(lines(turn).repeat(500))
  for _ in 0..8 { replay.apply(turns) }
  before = replay.books.ledger.most_calls()
  for _ in 0..12 { replay.apply(turns) }
  expect replay.books.ledger.most_calls() - before < 6_000  // That's one call for each turn.
}

test "memory doesn't grow when a function and its helper each make one call of a pair" {
  expect_steady_memory(
    each(
      "call get; retain a; return; release a",
      "retain a; call consume; release a; return",
      "call get; retain a; handover a to caller; return; call done; release a; return",
    )
  )
}

// Each pair of lines cancels, and so does a handover with the caller by itself.
const pairs: List<(Text, Text)> = [
  ("retain a", "release a"),
  ("release a", "retain a"),
  ("root # a", "root # null"),
  ("handover a to pool", "handover a from pool"),
  ("call get;retain a;handover a to caller;return", "release a"),
  ("handover a to caller", ""),
  ("handover a from caller", ""),
]

fn at_any_depth(edit rng: random.Rng, line: Str) -> Text {
  depth = [0, 0, 1, 2][rng.below(4)]
  "call h;".repeat(depth) + line + ";return".repeat(depth)
}

fn any_turn(edit rng: random.Rng) -> Text {
  var turn = List<Text>()
  for number in 0..=rng.below(3) {
    (first, second) = pairs[rng.below(pairs.size)]
    at = rng.below(turn.size + 1)
    turn.insert(at, at_any_depth(edit rng, first.replace("#", "{number}")))
    turn.push(at_any_depth(edit rng, second.replace("#", "{number}")))
  }

  turn.join(";")
}

test "memory doesn't grow in any loop whose calls cancel" (seed: u64) {
  var rng = random.new(seed)
  expect_steady_memory(any_turn(edit rng))
}
