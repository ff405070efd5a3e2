// Compares all that the command prints with the plain version in src/plain, for drawn logs.
import server/scenarios
import ../any_log { any_declarations, any_ignored_names, any_log }
import ../dropping { dropping_log }
import ../lives { short_lives }
import ../logs { lines }
import ../main { expect_plain_result, run_ignoring, with_small_pieces, with_tiny_pieces, with_tool }
import ../plain/command { plain_result }

test "the output is the plain version's" (seed: u64, length: u8) with scenarios {
  with_tool(() => expect_plain_result(any_log(seed, length)))
}

test "the output is the plain version's, with most lines cut in two" (seed: u64) with scenarios {
  log = any_log(seed, length: 12).trim_end()
  with_tiny_pieces(() => expect_plain_result(log))
}

test "the output is the plain version's, in many batches" (seed: u64, length: u8) with scenarios {
  log = any_log(seed, length)
  with_small_pieces(() => expect_plain_result(log))
}

test "a piece with more lines than a batch holds" with scenarios {
  blanks = "\n".repeat(100_000)
  log = "new a T\n{blanks}root g a\n{blanks}free a\n{blanks}{each("retain a", "oops")}\n{blanks}"
  with_tool(() => expect_plain_result(log))
}

test "the output is the plain version's, for many lives at one address" (seed: u64) with scenarios {
  with_tool(() => expect_plain_result(short_lives(seed)))
}

test "the output is the plain version's, for lives that span batches" (seed: u64) with scenarios {
  log = short_lives(seed)
  with_small_pieces(() => expect_plain_result(log))
}

test "the output is the plain version's, for releases before their drops" (seed: u64)
    with scenarios {
  log = dropping_log(seed, :release_first)
  with_small_pieces(() => expect_plain_result(log))
}

// One object's history, with nothing to send its calls to the ledger before the last has been made.
const moves: List<Text> = [
  "call f",
  "call g",
  "return",
  "return",
  "retain a #",
  "release a #",
  "root g a #",
  "root h a #",
  "root g null #",
  "handover a to caller #",
  "handover a from caller #",
]

test "calls cancel in the notebook just as they do in the ledger" (
  picks: List<u8>,
  is_checked: Bool,
) with scenarios {
  var log = "call main; new a T;", depth = 0
  for at, pick in picks {
    move = moves[pick % moves.size]
    if move == "return" and depth == 0 { continue }
    depth += Int(move.starts_with("call")) - Int(move == "return")
    log.add("{move.replace("#", "a.c:{at}")};")
  }

  // Dropping the stored references shows where each came from.
  log.add("{if is_checked { "checkpoint" } else { "" }}; root g null; root h null")
  with_tool(() => expect_plain_result(lines(log)))
}

test "with declarations, the output is the plain version's" (seed: u64, length: u8) with scenarios {
  with_tool(() => expect_plain_result(any_log(seed, length), any_declarations(seed)))
}

test "with declarations, the output is the plain version's, in many batches" (seed: u64, length: u8)
    with scenarios {
  with_small_pieces(() => {
    expect_plain_result(any_log(seed, length), any_declarations(seed))
  })
}

test "with declarations, the output is the plain version's, for many lives" (seed: u64)
    with scenarios {
  with_tool(() => expect_plain_result(short_lives(seed), any_declarations(seed)))
}

test "with ignored names, the output is the plain version's" (
  seed: u64,
  length: u8,
  is_declared: Bool,
) with scenarios {
  names = any_ignored_names(seed)
  declarations = if is_declared { any_declarations(seed) } else { "" }
  with_tool(
    () => for log in [any_log(seed, length), short_lives(seed)] {
      expect run_ignoring(names, declarations, log) == plain_result(log, declarations, names)
    }
  )
}
