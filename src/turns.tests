// Runs long loops in a function that never returns, with calls that all cancel.
import random
import ./any_log { any_log }
import ./logs { batch_of, findings_of, getter, lines }
import ./replay { Replay }

const start = "new a None; root none a; call main"

fn expect_steady_memory(turn: Str) {
  var replay = Replay.new()
  replay.apply(batch_of(lines(start)))
  turns = batch_of(lines(turn).repeat(500))
  for _ in 0..8 { replay.apply(turns) }
  before = replay.books.ledger.most_calls()
  for _ in 0..12 { replay.apply(turns) }
  expect replay.books.ledger.most_calls() - before < 6_000  // That's one call for each turn.
}

test "memory doesn't grow when a function and its helper each make one call of a pair" {
  expect_steady_memory(
    each(
      "call get; retain a; return; release a",
      "retain a; call consume; release a; return",
      "call get; retain a; handover a to caller; return; call done; release a; return",
    )
  )
}

// Each pair of lines cancels, and so does a handover with the caller by itself.
const pairs: List<(Text, Text)> = [
  ("retain a", "release a"),
  ("release a", "retain a"),
  ("root # a", "root # null"),
  ("handover a to pool", "handover a from pool"),
  ("call get;retain a;handover a to caller;return", "release a"),
  ("handover a to caller", ""),
  ("handover a from caller", ""),
]

fn at_any_depth(edit rng: random.Rng, line: Str) -> Text {
  depth = [0, 0, 1, 2][rng.below(4)]
  "call h;".repeat(depth) + line + ";return".repeat(depth)
}

fn any_turn(edit rng: random.Rng) -> Text {
  var turn = List<Text>()
  for number in 0..=rng.below(3) {
    (first, second) = pairs[rng.below(pairs.size)]
    at = rng.below(turn.size + 1)
    turn.insert(at, at_any_depth(edit rng, first.replace("#", "{number}")))
    turn.push(at_any_depth(edit rng, second.replace("#", "{number}")))
  }

  turn.join(";")
}

test "memory doesn't grow in any loop whose calls cancel" (seed: u64) {
  var rng = random.new(seed)
  expect_steady_memory(any_turn(edit rng))
}

// Whoever drops or takes a reference here releases it. Rule 4 in NOTES.md has a limit for the rest.
const steps: List<Text> = [
  "retain a",
  "release a",
  "root # a",
  "root # null;release a",
  "handover a to pool",
  "handover a from pool;release a",
  "handover a from caller;release a",
  "call get;handover a to caller;return;release a",
]

// A few short loops, whose turns needn't cancel.
fn any_loops(edit rng: random.Rng) -> Text {
  var log = "{start};"
  for _ in 0..=rng.below(4) {
    turn = List.filled_by(1 + rng.below(3), _ => {
      step = steps[rng.below(steps.size)]
      if rng.below(4) == 0 { getter } else { at_any_depth(edit rng, step) }
    })

    for number in 0..[1, 1, 3, 6][rng.below(4)] {
      log.add("{turn.join(";").replace("#", "{number}")};")
    }

    if rng.below(8) == 0 { log.add("checkpoint;") }
  }

  log
}

test "a clean log stays clean, however early its pairs cancel" (seed: u64) {
  var rng = random.new(seed)
  for _ in 0..20 {
    log = any_loops(edit rng)
    expect findings_of(log, max_open_pairs: 1).is_clean() or not findings_of(log).is_clean()
  }
}

test "any log is replayed, however early its pairs cancel" (seed: u64, length: u8) {
  log = any_log(seed, length)
  expect findings_of(log, max_open_pairs: 1).event_count == findings_of(log).event_count
}

test "a mistake before a long loop keeps its blame" {
  (mistake, turn) = each(
    ("call leak; retain a; return", "call get; retain a; return; release a"),
    ("call extra; release a; return", "retain a; call consume; release a; return"),
  )
  found = findings_of("{start}; {mistake}; {"{turn};".repeat(5_000)}").mismatches
  expect found.flat_map(mismatch => mismatch.blames.map(blame => blame.call.line)) == [5]
}

test "a function with a thousand pairs open isn't blamed if it returns in balance" {
  turns = "retain a; call consume; release a; return;".repeat(1_000)
  found = findings_of("{start}; {turns}{"release a;".repeat(1_000)} return").mismatches
  expect found[0].blames.map(blame => blame.call.line)
    == List.filled_by(1_000, turn => 6 + 4 * turn)
}
