// Logs and declarations that can't be read or understood.
import server/scenarios { run_command }
import ../any_log { any_log }
import ../logs { lines }
import ../main { expect_plain_result, refused, run_declared, run_log, with_small_pieces, with_tool }
import ../plain/command { plain_result }

test "a bad log is refused with its line" with scenarios {
  with_tool(() => {
    expect run_log("# note;; new a") == refused("line 3: expected new OBJECT TYPE [SITE]")
    expect run_log("retain a") == refused("line 1: a was never created by a new")
    expect run_log("free null") == refused("line 1: null isn't an object")
    expect run_log("new a T; new a T")
      == refused("line 2: a was created at line 1, and hasn't been freed")
    expect run_log("return") == refused("line 1: no function is running, so there's no caller")
    expect run_log("call f; return g") == refused("line 2: g returns, but f is running")
    expect run_command("x") == refused("\"x\": no such file or folder")
  })
}

test "bad declarations are refused before any replay" with scenarios {
  early_free = "new a Row; root g a; free a"
  with_tool(() => {
    expect run_declared("returns make; # next; steals set_item 2", early_free)
      == refused("own.txt: line 3: expected returns NAME, steals NAME or neither NAME")
    expect run_log(early_free, "--ownership x") == refused("\"x\": no such file or folder")
  })
}

// Some of these make no sense where they land, or come after a free.
const fragments: List<Text> = [
  "new a T",
  "new b T",
  "retain a",
  "release a",
  "release b",
  "free a",
  "free b",
  "store a x b",
  "store b x a",
  "store a x null",
  "root g a",
  "root g null",
  "call f",
  "return",
  "checkpoint",
  "handover a to caller",
  "handover a from caller",
  "handover a to g",
  "handover a from g",
]

test "any log gets a verdict or is refused" (picks: List<u8>, junk: List<u8>) with scenarios {
  log = "call f; new a T; new b T;" + picks.map(pick => fragments[pick % fragments.size]).join(";")
  with_tool(() => {
    for ending in [[], junk] {
      scenarios.write_file("any.log", concat([lines(log), ending]))
      outcome = run_command("any.log")
      expect outcome.stdout.contains("Replayed ") == (outcome.exit_code is 0 | 1)
      expect outcome.stderr.starts_with("missing-release: line ")
        == (outcome.exit_code is not 0 | 1)
      expect outcome == plain_result(concat([lines(log), ending]))
    }
  })
}

// There's one for each way to be refused.
const bad_lines: List<Text> = [
  "oops",
  "retain",
  "handover 0 with caller",
  "retain unknown",
  "new null T",
  "new twice T; new twice T",
  "return stranger",
  "call f; return g",
]

test "a bad line is refused with its own number, in whichever piece it is" (seed: u64, at: u16)
    with scenarios {
  var log = any_log(seed, length: 40).lines().map(line => "{line}")
  log.insert(at % (log.size + 1), bad_lines[seed % u64(bad_lines.size)])
  text = lines(log.join(";"))
  expect plain_result(text).exit_code == 2
  with_small_pieces(() => expect_plain_result(text))
}
