// Runs long loops in a function that never returns, with calls that all cancel.
import ./logs { batch_of, lines }
import ./replay { Replay }

const start = "new a None; root none a; call main"

fn expect_steady_memory(turn: Str) {
  var replay = Replay.new()
  replay.apply(batch_of(lines(start)))
  turns = batch_of(lines(turn).repeat(500))
  for _ in 0..8 { replay.apply(turns) }
  before = replay.books.ledger.most_calls()
  for _ in 0..12 { replay.apply(turns) }
  expect replay.books.ledger.most_calls() - before < 6_000  // That's one call for each turn.
}

test "memory doesn't grow when a function and its helper each make one call of a pair" {
  expect_steady_memory(
    each(
      "call get; retain a; return; release a",
      "retain a; call consume; release a; return",
      "call get; retain a; handover a to caller; return; call done; release a; return",
    )
  )
}
