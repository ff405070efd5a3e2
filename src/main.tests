// These tests run the real main on a simulated machine.
import server/scenarios { CommandResult, run_command }
import ./any_log { any_declarations, any_ignored_names, any_log }
import ./dropping { dropping_log }
import ./lives { short_lives }
import ./logs { lines }
import ./plain/command { plain_result, written_in }

const make_row = "call make; new a Row; handover a to caller; return"

fn with_tool(scene: fn()) {
  scenarios.run(main, autostart: false, files: [("clean.log", "new a T\r\nroot g a")], scene)
}

fn main_with_tiny_pieces() -> u8 { run(piece_size: 5) }
fn main_with_small_pieces() -> u8 { run(piece_size: 200) }

fn with_tiny_pieces(scene: fn()) {
  scenarios.run(main_with_tiny_pieces, autostart: false, scene)
}

fn with_small_pieces(scene: fn()) {
  scenarios.run(main_with_small_pieces, autostart: false, scene)
}

fn run_log(log: Str, options: Str = "") -> CommandResult { run_command(options, input: lines(log)) }

fn run_declared(declarations: Str, log: Str) -> CommandResult {
  scenarios.write_file("own.txt", lines(declarations))
  run_log(log, "--ownership own.txt")
}

fn run_ignoring(names: [Text], declarations: Str, log: Str) -> CommandResult {
  scenarios.write_file("own.txt", declarations)
  run_command("--ownership own.txt" + names.map(name => " --ignore {name}").join(""), input: log)
}

fn passed(report: Str) -> CommandResult { CommandResult { stdout: "{report}\n" } }

fn found(report: Str) -> CommandResult { CommandResult { exit_code: 1, stdout: "{report}\n" } }

fn refused(message: Str) -> CommandResult {
  CommandResult { exit_code: 2, stderr: "missing-release: {message}\n" }
}

// Runs the command on a file and on standard input. With no declarations, it has no --ownership.
fn expect_plain_result(log: Str, declarations: Str? = none) {
  scenarios.write_file("any.log", log)
  if declarations is some(text) { scenarios.write_file("own.txt", text) }
  options = if declarations is none { "" } else { "--ownership own.txt" }
  expected = plain_result(log, declarations else "")
  expect run_command("{options} any.log") == expected
  expect run_command(options, input: log) == expected
}

test "a clean log, whose last line has no newline" with scenarios {
  with_tool(() => {
    clean = passed("Replayed 2 events on 1 object: every count matches its references.")
    expect run_command("clean.log") == clean
    expect run_log("new a T; root g a", "-") == clean
  })
}

test "calls are grouped across objects, with the largest group first" with scenarios {
  var log = "new x Odd; root x x; release x y.c:1;"
  for i in 0..5 {
    log.add("new {i} T{min(i, 3)}; root {i} {i}; call f{max(i, 1)}; call leak; retain {i} a.c:7;")
    log.add("retain {i} a.c:8; release {i} a.c:9; return; return;")
  }

  with_tool(() => {
    expect run_log(log) == found("""
      Missing release in leak (a.c:7)
        This retain has no release.
        5 calls on 5 objects: 2 T3, 1 T0, 1 T1, 1 of other types
        2 from leak < f1
        1 from leak < f2
        1 from leak < f3
        1 from other stacks
        First at line 8, on T0 0, which ends with count 2 and 1 reference

      Extra release in the top level (y.c:1)
        This release has no retain.
        1 call on 1 object: 1 Odd
        1 from the top level
        First at line 3, on Odd x, which ends with count 0 and 1 reference

      Replayed 48 events on 6 objects: 6 unmatched calls on 6 objects.
      """)
  })
}

test "a dropped reference is shown with its retain" with scenarios {
  log =
    "new a T; root g a; call set; retain a s.c:1; root h a; return; call clear; root h null c.c:2"
  with_tool(() => {
    expect run_log("{log}; return") == found("""
      Missing release in clear (c.c:2)
        A stored reference is dropped here without a release.
        1 call on 1 object: 1 T
        1 from clear
        1 began with the retain in set (s.c:1)
        First at line 8, on T a, which ends with count 2 and 1 reference

      Replayed 9 events on 1 object: 1 unmatched call on 1 object.
      """)
  })
}

test "an early free, the release that caused it, and the use that follows" with scenarios {
  log = "new c Cache; root g c; new a Row; store c last a c.c:1; call f; release a f.c:2;"
    + "free a f.c:3; return; retain a"
  with_tool(() => {
    expect run_log(log) == found("""
      Freed while still referenced at line 7: Row a
        Freed in f (f.c:3)
        Stack: f
        Held by field last of Cache c, stored in the top level (c.c:1) at line 4

      Use after free in the top level
        This retain comes after the object was freed.
        1 call on 1 object: 1 Row
        1 from the top level
        First at line 9, on Row a, which was freed at line 7

      Extra release in f (f.c:2)
        This release has no retain.
        1 call on 1 object: 1 Row
        1 from f
        First at line 6, on Row a, which was freed at line 7 with count 0 and 1 reference

      Replayed 9 events on 2 objects: 1 unmatched call on 1 object, 1 object freed while referenced, 1 use after free.
      """)
  })
}

test "a holder that survives is named at the end, and the object is counted once" with scenarios {
  log = "new p Box; new a Row; store p x a; retain a; root g a; release p; release a; free a f.c:3;"
    + "retain p; root h p"
  with_tool(() => {
    expect run_log(log) == found("""
      Freed while still referenced at line 8: Row a
        Freed in the top level (f.c:3)
        Stack: the top level
        Held by root g, stored in the top level at line 5

      Freed while still referenced at line 8: Row a
        Freed in the top level (f.c:3)
        Stack: the top level
        Held by field x of Box p, stored in the top level at line 3

      Replayed 10 events on 2 objects: 1 object freed while referenced.
      """)
  })
}

test "an early free is still printed if the log breaks off after it" with scenarios {
  with_tool(() => {
    outcome = run_log("new a T; root g a; free a; retain")
    expect outcome.exit_code == 2 and outcome.stdout.contains("Held by root g")
  })
}

test "a bad log is refused with its line" with scenarios {
  with_tool(() => {
    expect run_log("# note;; new a") == refused("line 3: expected new OBJECT TYPE [SITE]")
    expect run_log("retain a") == refused("line 1: a was never created by a new")
    expect run_log("free null") == refused("line 1: null isn't an object")
    expect run_log("new a T; new a T")
      == refused("line 2: a was created at line 1, and hasn't been freed")
    expect run_log("return") == refused("line 1: no function is running, so there's no caller")
    expect run_log("call f; return g") == refused("line 2: g returns, but f is running")
    expect run_command("x") == refused("\"x\": no such file or folder")
  })
}

test "the receiver of a handover is blamed, and not the giver" with scenarios {
  log = "call load; call make; new a T m.c:1; handover a to caller m.c:2; return; return"
  with_tool(() => {
    expect run_log(log) == found("""
      Missing release in load
        This function is handed a reference, and doesn't release it.
        1 call on 1 object: 1 T
        1 from load
        1 began with the new in make (m.c:1)
        First at line 4, on T a, which ends with count 1 and 0 references

      Replayed 6 events on 1 object: 1 unmatched call on 1 object.
      """)
  })
}

test "a checkpoint says when a mismatch was first seen" with scenarios {
  with_tool(() => {
    expect run_log("checkpoint; new a T a.c:1; new b T b.c:1; checkpoint loaded; root g a")
      == found("""
        Missing release in the top level (b.c:1)
          The object is created here, and never released.
          1 call on 1 object: 1 T
          1 from the top level
          First at line 3, on T b, which ends with count 1 and 0 references
          First seen by the checkpoint loaded at line 4

        Late partner in the top level (a.c:1)
          This new is still unmatched at a checkpoint.
          1 call on 1 object: 1 T
          1 from the top level
          First at line 2, on T a, and only matched in the top level at line 5
          First seen by the checkpoint loaded at line 4

        Replayed 5 events on 2 objects: 1 unmatched call on 1 object, 1 call matched only after a checkpoint.
        """)
  })
}

test "a receiver that has returned by a checkpoint is named, though a release follows"
    with scenarios {
  log = "call load; call make; new a T m.c:1; handover a to caller; return; return; checkpoint"
  with_tool(() => {
    expect run_log("{log}; release a x.c:9") == found("""
      Late partner in load
        This function is handed a reference, and returns without releasing it.
        1 call on 1 object: 1 T
        1 from load
        1 began with the new in make (m.c:1)
        First at line 4, on T a, and only matched in the top level (x.c:9) at line 8

      Replayed 8 events on 1 object: 1 call matched only after a checkpoint.
      """)
  })
}

test "a leaked cycle" with scenarios {
  with_tool(() => {
    expect run_log("new a T; new b U; store a child b; call link; store b parent a l.c:4; return")
      == found("""
        Leaked cycle in link (l.c:4)
          This store closes a cycle that no root reaches, so its counts never fall to 0.
          1 call on 1 object: 1 T
          1 from link
          First at line 5, on T a, in a cycle of 2 objects

        Replayed 6 events on 2 objects: 1 leaked cycle.
        """)
  })
}

test "references that were handed over and are still held are counted, and aren't a fault"
    with scenarios {
  log = "call loop; call make; new a T; handover a to caller; retain a; handover a to pool;"
    + "retain a; handover a to pool; new b T; handover b to pool; return"
  with_tool(() => {
    expect run_log(log) == passed("""
      Handed over and still held, so not blamed: 3 by pool, 1 by loop.
      Replayed 11 events on 2 objects: every count matches its references.
      """)
  })
}

// Some of these make no sense where they land, or come after a free.
const fragments: List<Text> = [
  "new a T",
  "new b T",
  "retain a",
  "release a",
  "release b",
  "free a",
  "free b",
  "store a x b",
  "store b x a",
  "store a x null",
  "root g a",
  "root g null",
  "call f",
  "return",
  "checkpoint",
  "handover a to caller",
  "handover a from caller",
  "handover a to g",
  "handover a from g",
]

test "any log gets a verdict or is refused" (picks: List<u8>, junk: List<u8>) with scenarios {
  log = "call f; new a T; new b T;" + picks.map(pick => fragments[pick % fragments.size]).join(";")
  with_tool(() => {
    for ending in [[], junk] {
      scenarios.write_file("any.log", concat([lines(log), ending]))
      outcome = run_command("any.log")
      expect outcome.stdout.contains("Replayed ") == (outcome.exit_code is 0 | 1)
      expect outcome.stderr.starts_with("missing-release: line ")
        == (outcome.exit_code is not 0 | 1)
      expect outcome == plain_result(concat([lines(log), ending]))
    }
  })
}

test "the output is the plain version's" (seed: u64, length: u8) with scenarios {
  with_tool(() => expect_plain_result(any_log(seed, length)))
}

test "the output is the plain version's, with most lines cut in two" (seed: u64) with scenarios {
  log = any_log(seed, length: 12).trim_end()
  with_tiny_pieces(() => expect_plain_result(log))
}

test "the output is the plain version's, in many batches" (seed: u64, length: u8) with scenarios {
  log = any_log(seed, length)
  with_small_pieces(() => expect_plain_result(log))
}

test "the output is the plain version's, for many lives at one address" (seed: u64) with scenarios {
  with_tool(() => expect_plain_result(short_lives(seed)))
}

test "the output is the plain version's, for lives that span batches" (seed: u64) with scenarios {
  log = short_lives(seed)
  with_small_pieces(() => expect_plain_result(log))
}

test "the output is the plain version's, for releases before their drops" (seed: u64)
    with scenarios {
  log = dropping_log(seed, :release_first)
  with_small_pieces(() => expect_plain_result(log))
}

// One object's history, with nothing to send its calls to the ledger before the last has been made.
const moves: List<Text> = [
  "call f",
  "call g",
  "return",
  "return",
  "retain a #",
  "release a #",
  "root g a #",
  "root h a #",
  "root g null #",
  "handover a to caller #",
  "handover a from caller #",
]

test "calls cancel in the notebook just as they do in the ledger" (
  picks: List<u8>,
  is_checked: Bool,
) with scenarios {
  var log = "call main; new a T;", depth = 0
  for at, pick in picks {
    move = moves[pick % moves.size]
    if move == "return" and depth == 0 { continue }
    depth += Int(move.starts_with("call")) - Int(move == "return")
    log.add("{move.replace("#", "a.c:{at}")};")
  }

  // Dropping the stored references shows where each came from.
  log.add("{if is_checked { "checkpoint" } else { "" }}; root g null; root h null")
  with_tool(() => expect_plain_result(lines(log)))
}

test "a piece with more lines than a batch holds" with scenarios {
  blanks = "\n".repeat(100_000)
  log = "new a T\n{blanks}root g a\n{blanks}free a\n{blanks}{each("retain a", "oops")}\n{blanks}"
  with_tool(() => expect_plain_result(log))
}

test "a store's next event may be many batches later" with scenarios {
  blanks = ";".repeat(100_000)
  store = each("root g a", "handover a to caller")
  next = each("retain a", "retain a; release a", "retain b", "call g; return; retain a", "")
  log = "call f; new b T; {make_row}; retain a; checkpoint; {store}; {blanks}{next}"
  with_tool(() => expect_plain_result(lines(log)))
}

test "a release's next event may be many batches later" with scenarios {
  blanks = ";".repeat(100_000)
  (between, exit_code) = each(("", 0), ("call g; return;", 1))
  log = "{make_row}; retain a; root g a; release a; {blanks}{between}{blanks}root g null"
  with_tool(() => { expect run_log(log).exit_code == exit_code })
}

test "a store between a release and its holder's free may end a batch" with scenarios {
  log = "{make_row}; new b Box; retain a; store b x a; release b; release a; root g a"
  with_tool(() => {
    expect run_log("{log}{";".repeat(100_000)}free b").exit_code == 0
  })
}

// There's one for each way to be refused.
const bad_lines: List<Text> = [
  "oops",
  "retain",
  "handover 0 with caller",
  "retain unknown",
  "new null T",
  "new twice T; new twice T",
  "return stranger",
  "call f; return g",
]

test "a bad line is refused with its own number, in whichever piece it is" (seed: u64, at: u16)
    with scenarios {
  var log = any_log(seed, length: 40).lines().map(line => "{line}")
  log.insert(at % (log.size + 1), bad_lines[seed % u64(bad_lines.size)])
  text = lines(log.join(";"))
  expect plain_result(text).exit_code == 2
  with_small_pieces(() => expect_plain_result(text))
}

test "any one kind of finding makes the exit code 1" with scenarios {
  (log, verdict) = each(
    ("new a T", "1 unmatched call on 1 object"),
    ("new a T; root g a; free a", "1 object freed while referenced"),
    ("new a T; release a; free a; retain a", "1 use after free"),
    ("new a T; store a me a", "1 leaked cycle"),
    ("new a T; checkpoint; release a", "1 call matched only after a checkpoint"),
  )
  with_tool(() => {
    outcome = run_log(log)
    expect outcome.exit_code == 1 and outcome.stdout.ends_with(": {verdict}.\n")
  })
}

test "a use after free names the call that took a caller's reference" with scenarios {
  (calls, use, suspect, (freed_line, used_line)) = each(
    (
      "{make_row}; call hash; release a h.c:3; free a; return",
      "release",
      "release in hash (h.c:3)",
      (8, 10),
    ),
    (
      "{make_row}; call inspect; retain a i.c:1; call hash; retain a h.c:1; release a h.c:2;"
        + "release a h.c:3; return; release a i.c:2; call dealloc; free a; return; return",
      "release",
      "release in hash (h.c:3)",
      (15, 18),
    ),
    (
      "new a Row; call put; root g a; return; call clear; root g null; release a c.c:2;"
        + "free a; return",
      "retain",
      "store in put",
      (9, 11),
    ),
  )
  with_tool(() => {
    expect run_log("call main; {calls}; {use} a m.c:9; return") == found("""
      Use after free in main (m.c:9)
        This {use} comes after the object was freed.
        1 call on 1 object: 1 Row
        1 from main
        1 after the {suspect} took a caller's reference
        First at line {used_line}, on Row a, which was freed at line {freed_line}

      Replayed {used_line + 1} events on 1 object: 1 use after free.
      """)
  })
}

test "a new object at the same address has no suspect" with scenarios {
  log = "call main; new a Row; call cleanup; release a c.c:1; free a; return;"
    + "new a Row; release a m.c:8; free a; release a m.c:9; return"
  with_tool(() => {
    expect run_log(log) == found("""
      Use after free in main (m.c:9)
        This release comes after the object was freed.
        1 call on 1 object: 1 Row
        1 from main
        First at line 10, on Row a, which was freed at line 9

      Replayed 11 events on 2 objects: 1 use after free.
      """)
  })
}

test "a group shows its three commonest suspects, and counts the others" with scenarios {
  var log = "call main;"
  for (row, helper) in [("a", "repr"), ("b", "hash"), ("c", "cmp"), ("d", "hash"), ("e", "str")] {
    log.add("new {row} Row; call {helper}; release {row}; free {row}; return; release {row} m.c:9;")
  }

  log.add("new f Row; call steal; handover f from caller; release f; free f; return;")
  with_tool(() => {
    expect run_log("{log} release f m.c:9; return") == found("""
      Use after free in main (m.c:9)
        This release comes after the object was freed.
        6 calls on 6 objects: 6 Row
        6 from main
        2 after the release in hash took a caller's reference
        1 after the release in repr took a caller's reference
        1 after the release in cmp took a caller's reference
        1 after other calls
        First at line 7, on Row a, which was freed at line 5

      Replayed 39 events on 6 objects: 6 uses after free.
      """)
  })
}

test "a function that was handed a reference may store it and then retain it" with scenarios {
  (log, summary) = each(
    (
      "call f; {make_row}; root g a; retain a; checkpoint; release a; return",
      "Replayed 10 events on 1 object",
    ),
    (
      "call f; new h Box; root g h; {make_row}; store h x a; # not an event; retain a; checkpoint;"
        + "release a; return",
      "Replayed 12 events on 2 objects",
    ),
    (
      "call f; {make_row}; handover a to pool; retain a f.c:2",
      "Handed over and still held, so not blamed: 1 by pool, 1 by f.\nReplayed 7 events on 1 object",
    ),
  )
  with_tool(() => {
    expect run_log(log) == passed("{summary}: every count matches its references.")
  })
}

test "only the very next event counts as a store's retain" with scenarios {
  log = "call f; {make_row}; root g a; retain a f.c:2; return;"
    + "call k; call make; new b Row; handover b to caller; return;"
    + "root j b; call log; return; retain b k.c:7"
  with_tool(() => {
    expect run_log(log) == found("""
      Missing release in f
        This function is handed a reference, and doesn't release it.
        1 call on 1 object: 1 Row
        1 from f
        1 began with the new in make
        First at line 4, on Row a, which ends with count 2 and 1 reference

      Missing release in k (k.c:7)
        This retain has no release.
        1 call on 1 object: 1 Row
        1 from k
        First at line 17, on Row b, which ends with count 2 and 1 reference

      Replayed 17 events on 2 objects: 2 unmatched calls on 2 objects.
      """)
  })
}

test "with no declarations, a result is ignored" with scenarios {
  returned = each("a", "freed", "unknown", "(nil)", "-1")
  log = "new freed T; release freed; free freed; call f; new a T; return f"
  with_tool(() => {
    expect run_log("{log} {returned}") == run_log(log)
    expect run_log("call f; return g {returned}") == refused("line 2: g returns, but f is running")
    expect run_log("call f; return f {returned} x.c:1")
      == refused("line 2: expected return [FUNCTION [RESULT]]")
  })
}

test "bad declarations are refused before any replay" with scenarios {
  early_free = "new a Row; root g a; free a"
  with_tool(() => {
    expect run_declared("returns make; # next; steals set_item 2", early_free)
      == refused("own.txt: line 3: expected returns NAME, steals NAME or neither NAME")
    expect run_log(early_free, "--ownership x") == refused("\"x\": no such file or folder")
  })
}

test "a declaration that matches nothing changes nothing" with scenarios {
  log = "call f; new a T; return f a"
  with_tool(() => {
    expect run_declared(each("", "returns g; steals g*"), log) == run_log(log)
  })
}

test "the caller is blamed for a result that it doesn't release" with scenarios {
  log = "call handle; call make_row; new a Row m.c:1; return; release a h.c:7; free a;"
    + "call make_row; new b Row m.c:1; return; return"
  with_tool(() => {
    expect run_declared("returns make_*", log) == found("""
      Missing release in handle
        This function is handed a reference, and doesn't release it.
        1 call on 1 object: 1 Row
        1 from handle
        1 began with the new in make_row (m.c:1)
        First at line 9, on Row b, which ends with count 1 and 0 references

      Replayed 10 events on 2 objects: 1 unmatched call on 1 object.
      """)
  })
}

test "a getter returns what its helper retained, and the blame moves to the leak" with scenarios {
  log = "new c Dict; root cache c; new a Row; store c k a; call handle; call cache_get; call find;"
    + "retain a c.c:5; return; return; call check; retain a k.c:2; return; release a h.c:9; return"
  with_tool(() => {
    scenarios.write_file("own.txt", "# The cache\n\n  returns *_get\n")
    scenarios.write_file("run.log", lines(log))
    expect run_command("--ownership own.txt run.log") == found("""
      Missing release in check (k.c:2)
        This retain has no release.
        1 call on 1 object: 1 Row
        1 from check < handle
        First at line 12, on Row a, which ends with count 2 and 1 reference

      Replayed 15 events on 2 objects: 1 unmatched call on 1 object.
      """)
  })
}

test "the caller is blamed for releasing a reference that was stolen" with scenarios {
  log = "call fill; new l List; root g l; new a Row; call set_item; store l 0 a l.c:21; return;"
    + "release a f.c:8; return"
  with_tool(() => {
    expect run_declared("steals set_item", log) == found("""
      Extra release in fill (f.c:8)
        This release has no retain.
        1 call on 1 object: 1 Row
        1 from fill
        First at line 8, on Row a, which ends with count 0 and 1 reference

      Replayed 9 events on 2 objects: 1 unmatched call on 1 object.
      """)
  })
}

test "no handover is added if several objects fit" with scenarios {
  log =
    "call main; call make_row; new t Str m.c:2; new a Row m.c:3; return; release a; free a; return"
  with_tool(() => {
    expect run_declared("returns make_row", log) == found("""
      Missing release in make_row (m.c:2)
        The object is created here, and never released.
        1 call on 1 object: 1 Str
        1 from make_row < main
        First at line 3, on Str t, which ends with count 1 and 0 references

      Several objects fit, so no handover was added: 1 in make_row.
      Replayed 8 events on 2 objects: 1 unmatched call on 1 object.
      """)
  })
}

test "a function may both return and steal, and several fits aren't a fault" with scenarios {
  log = "call main; new v Int; call wrap; new b Box; store b item v; return;"
    + "call pair; new x Int; new y Int; return; root gx x; root gy y; checkpoint"
  with_tool(() => {
    expect run_declared("steals wrap; returns wrap; returns pair", log) == passed("""
      Handed over and still held, so not blamed: 1 by main.
      Several objects fit, so no handover was added: 1 in pair.
      Replayed 13 events on 4 objects: every count matches its references.
      """)
  })
}

test "each return with several fits counts once, and the three commonest are shown" with scenarios {
  var log = "new a T; root a a; new b T; root b b; new c T; root c c; new d T; root d d;"
  for function in ["z", "y", "x", "w", "w", "v"] {
    log.add("call {function}; retain a; retain b; release c; release d; return;")
    log.add("release a; release b; retain c; retain d;")
  }

  with_tool(() => {
    expect run_declared("returns *; steals *", log) == passed("""
      Several objects fit, so no handover was added: 2 in w, 1 in z, 1 in y, 2 in others.
      Replayed 68 events on 4 objects: every count matches its references.
      """)
  })
}

test "a named result is handed over whatever the balances are, and null isn't" with scenarios {
  log = "new n None; root none n; call main; call make_row; new a Row m.c:3; return make_row (nil);"
    + "call get_none; return get_none n; release n main.c:6; return main 0"
  with_tool(() => {
    expect run_declared("returns make_row; returns get_none", log) == found("""
      Missing release in make_row (m.c:3)
        The object is created here, and never released.
        1 call on 1 object: 1 Row
        1 from make_row < main
        First at line 5, on Row a, which ends with count 1 and 0 references

      Missing retain in get_none
        This function hands over a reference that it doesn't own.
        1 call on 1 object: 1 None
        1 from get_none < main
        First at line 8, on None n, which ends with count 0 and 1 reference

      Replayed 10 events on 2 objects: 2 unmatched calls on 2 objects.
      """)
  })
}

test "a result is ignored after a neither, or a handover of the function's own" with scenarios {
  log = "new n None; root none n; call main; call list_get; return list_get {each("n", "-1")};"
    + "call make; new t Str m.c:2; new a Row m.c:3; handover a to caller m.c:4;"
    + "return make {each("a", "t", "unknown")}; root g a; return"
  with_tool(() => {
    expect run_declared("returns *_get; returns make; neither list_get", log) == found("""
      Missing release in make (m.c:2)
        The object is created here, and never released.
        1 call on 1 object: 1 Str
        1 from make < main
        First at line 7, on Str t, which ends with count 1 and 0 references

      Replayed 12 events on 3 objects: 1 unmatched call on 1 object.
      """)
  })
}

test "a step is skipped even if the function's own handover was of a freed object" with scenarios {
  calls = each("handover gone to caller; retain a", "handover gone from caller; release a")
  log = "new gone T; release gone; free gone; new a T; root g a; call f; {calls}; return"
  with_tool(() => {
    expect run_declared("returns f; steals f", log) == run_log(log)
  })
}

test "a freed result is a use after free" with scenarios {
  with_tool(() => {
    expect run_declared("returns f", "call f; new a T; release a; free a; return f a") == found("""
      Use after free in f
        This handover comes after the object was freed.
        1 call on 1 object: 1 T
        1 from f
        First at line 5, on T a, which was freed at line 4

      Replayed 5 events on 1 object: 1 use after free.
      """)
  })
}

test "a result that was never created is refused" with scenarios {
  name = each("a", "a_name_of_more_than_sixteen_bytes")
  later = each("", "new {name} T")
  with_tool(() => {
    expect run_declared("returns f", "call g; return g 7; call f; return f {name}; {later}")
      == refused("line 4: {name} was never created by a new")
    expect run_declared("returns *", "call f; return g {name}")
      == refused("line 2: g returns, but f is running")
  })
}

test "a result that only an earlier replay knew is refused" with scenarios {
  with_tool(() => {
    expect run_log("new a T; root g a").exit_code == 0
    expect run_declared("returns f", "call f; return f a")
      == refused("line 2: a was never created by a new")
  })
}

test "an ignored result doesn't change the order of findings that tie" with scenarios {
  declarations = each("", "steals f")
  rest = "call g; call make; new a T; handover a to caller; return;"
    + "call h; call make; new b T; handover b to caller; return"
  with_tool(() => {
    expect run_declared(declarations, "call f; return f b; {rest}")
      == run_log("call f; return f; {rest}")
  })
}

test "a result between a retain and its release is handed over there" with scenarios {
  log = "new a T; root g a; call f; retain a; call get; return get a; release a; return"
  with_tool(() => expect_plain_result(lines(log), "returns get"))
}

test "with declarations, the output is the plain version's" (seed: u64, length: u8) with scenarios {
  with_tool(() => expect_plain_result(any_log(seed, length), any_declarations(seed)))
}

test "with declarations, the output is the plain version's, in many batches" (seed: u64, length: u8)
    with scenarios {
  with_small_pieces(() => {
    expect_plain_result(any_log(seed, length), any_declarations(seed))
  })
}

test "with declarations, the output is the plain version's, for many lives" (seed: u64)
    with scenarios {
  with_tool(() => expect_plain_result(short_lives(seed), any_declarations(seed)))
}

// Leaves out what an added handover may change, and divides each line number by `spacing`.
fn comparable(outcome: CommandResult, spacing: Int) -> CommandResult {
  kept = outcome.stdout.lines().filter(line => not line.starts_with("Several objects fit"))
  var words = kept.join(" \n ").split(' ').map(word => "{word}")
  for at in 1..words.size {
    if words[at - 1] == "Replayed" { (words[at], words[at + 1]) = ("", "") }
    if words[at - 1] == "line"
        and words[at].trim_suffix(",").trim_suffix(":").to_int() is some(line) {
      words[at] = "{line.ceil_div(spacing)}"
    }
  }

  CommandResult { ..outcome, stdout: words.join(" ") }
}

fn expect_same_as_written_in(declarations: Str, log: Str) {
  scenarios.write_file("own.txt", declarations)
  scenarios.write_file("written.log", written_in(log, declarations))
  expect comparable(run_command("--ownership own.txt", input: log), spacing: 1)
    == comparable(run_command("written.log"), spacing: 3)
}

test "the report is that of the log with the handovers written in" (seed: u64, length: u8)
    with scenarios {
  with_tool(() => expect_same_as_written_in(any_declarations(seed), any_log(seed, length)))
}

test "the report is that of the log with the handovers written in, for many lives" (seed: u64)
    with scenarios {
  with_tool(() => expect_same_as_written_in(any_declarations(seed), short_lives(seed)))
}

test "of two handovers at one return, the one to the caller is reported first" with scenarios {
  log = each(
    "new v Int; root g v; call main; call wrap; new b Box; store b item v; return; return",
    "new v Int; root g v; call main; call wrap; new b Box; store b item v; return; return;"
      + "checkpoint; retain v; release b",
    "new v Int; root g v; new n None; root none n; call wrap; root h v; return wrap n; release n",
  )
  with_tool(() => expect_same_as_written_in("returns wrap\nsteals wrap\n", lines(log)))
}

test "an ignored finding is still counted, and the exit code is 0" with scenarios {
  log = "call main; call init_module; new t Table i.c:4; return; return"
  with_tool(() => {
    expect run_log(log, "--ignore init_module") == passed("""
      Ignored: 1 in init_module.
      Replayed 5 events on 1 object: 1 unmatched call on 1 object.
      """)
  })
}

test "ignoring a function doesn't ignore its helpers, or a longer name" with scenarios {
  log = "call main; call init; new t Table i.c:4; call intern; new s Str s.c:2; return; return;"
    + "call init_rows; new r Row r.c:7; return; return"
  with_tool(() => {
    scenarios.write_file("run.log", lines(log))
    expect run_command("--ignore init --ignore zip_* run.log") == found("""
      Missing release in intern (s.c:2)
        The object is created here, and never released.
        1 call on 1 object: 1 Str
        1 from intern < init < main
        First at line 5, on Str s, which ends with count 1 and 0 references

      Missing release in init_rows (r.c:7)
        The object is created here, and never released.
        1 call on 1 object: 1 Row
        1 from init_rows < main
        First at line 9, on Row r, which ends with count 1 and 0 references

      Ignored: 1 in init.
      Replayed 11 events on 3 objects: 3 unmatched calls on 3 objects.
      """)
  })
}

test "a reference that began in an ignored function is still blamed on its receiver"
    with scenarios {
  log = "call main; call handle; call make_row; new a Row m.c:1; return; return;"
    + "call make_pair; new x Int m.c:5; new y Int m.c:6; return;"
    + "call make_row; new b Row m.c:1; return"
  with_tool(() => {
    scenarios.write_file("own.txt", "returns make_*\n")
    expect run_log(log, "--ownership own.txt --ignore make_*") == found("""
      Missing release in handle
        This function is handed a reference, and doesn't release it.
        1 call on 1 object: 1 Row
        1 from handle < main
        1 began with the new in make_row (m.c:1)
        First at line 5, on Row a, which ends with count 1 and 0 references

      Handed over and still held, so not blamed: 1 by main.
      Several objects fit, so no handover was added: 1 in make_pair.
      Ignored: 2 in make_pair.
      Replayed 13 events on 4 objects: 3 unmatched calls on 3 objects.
      """)
  })
}

test "each ignored call counts once, and the three commonest functions are shown" with scenarios {
  log = "call zip_read; new a Buf z.c:1; return; call zip_close; new b Buf z.c:2; return;"
    + "call zip_open; new c Buf z.c:3; retain c z.c:4; return;"
    + "call zip_add; new d Buf z.c:5; return; call zip_seek; new e Buf z.c:6; return"
  with_tool(() => {
    expect run_log(log, "--ignore zip_* --ignore *_open") == passed("""
      Ignored: 2 in zip_open, 1 in zip_read, 1 in zip_close, 2 in others.
      Replayed 16 events on 5 objects: 6 unmatched calls on 5 objects.
      """)
  })
}

test "the top level is never ignored" with scenarios {
  log = "new a Row t.c:1; call f; new b Row f.c:2; root g b; release b f.c:4; return"
  with_tool(() => {
    expect run_log(log, "--ignore *") == found("""
      Missing release in the top level (t.c:1)
        The object is created here, and never released.
        1 call on 1 object: 1 Row
        1 from the top level
        First at line 1, on Row a, which ends with count 1 and 0 references

      Ignored: 1 in f.
      Replayed 6 events on 2 objects: 2 unmatched calls on 2 objects.
      """)
  })
}

test "a leaked cycle and a late partner can be ignored" with scenarios {
  log = "call link; new a Node; store a next a l.c:3; return; new b Row; root g b;"
    + "call borrow; retain b b.c:1; return; checkpoint idle; call finish; release b f.c:2; return"
  with_tool(() => {
    expect run_log(log, "--ignore link --ignore borrow") == passed("""
      Ignored: 1 in link, 1 in borrow.
      Replayed 13 events on 2 objects: 1 leaked cycle, 1 call matched only after a checkpoint.
      """)
    expect run_log(log, "--ignore finish") == run_log(log)
  })
}

test "an ignored name may match nothing" with scenarios {
  with_tool(() => {
    expect run_log("call main; new a Row; release a; free a; return", "--ignore absent")
      == passed("Replayed 5 events on 1 object: every count matches its references.")
  })
}

test "an early free is printed even in an ignored function" with scenarios {
  log = "call f; new a Row; root g a; release a; free a f.c:3; return"
  with_tool(() => {
    expect run_log(log, "--ignore f") == found("""
      Freed while still referenced at line 5: Row a
        Freed in f (f.c:3)
        Stack: f
        Held by root g, stored in f at line 3

      Ignored: 1 in f.
      Replayed 6 events on 1 object: 1 unmatched call on 1 object, 1 object freed while referenced.
      """)
  })
}

test "a use after free is only ignored along with its suspect" with scenarios {
  log = "call main; call use; new a Row; call hash; release a; return; free a; release a"
  with_tool(() => {
    expect run_log(log).stdout.contains("after the release in hash")
    expect run_log(log, "--ignore hash --ignore main") == run_log(log)
    expect run_log(log, "--ignore use") == run_log(log)
    expect run_log(log, "--ignore use --ignore hash")
      == passed("Ignored: 1 in use.\nReplayed 8 events on 1 object: 1 use after free.")
  })
}

test "an ignored store counts once, though it's both late and closes a cycle" with scenarios {
  log = "call link; new a Node; root g a; store a next a; checkpoint; retain a; root g null;"
    + "release a"
  with_tool(() => {
    expect run_log(log, "--ignore link") == passed("""
      Ignored: 1 in link.
      Replayed 8 events on 1 object: 1 leaked cycle, 1 call matched only after a checkpoint.
      """)
  })
}

test "an ignored store and the reference that it drops are two calls" with scenarios {
  log = "call link; new a Node; new b Row; store a next b; store a next a; checkpoint; release b"
  with_tool(() => {
    expect run_log(log, "--ignore link") == passed("""
      Ignored: 2 in link.
      Replayed 7 events on 2 objects: 1 leaked cycle, 1 call matched only after a checkpoint.
      """)
  })
}

test "of two ignored handovers at one return, the one to the caller is the earlier" with scenarios {
  log = "new v Int; root g v; new n None; release n; free n;"
    + "call main; call wrap; root h v; return wrap n; checkpoint; retain v"
  with_tool(() => {
    expect run_ignoring(["*"], "returns wrap\nsteals wrap\n", lines(log)) == passed("""
      Ignored: 1 in wrap, 1 in main.
      Replayed 11 events on 2 objects: 1 use after free, 1 call matched only after a checkpoint.
      """)
  })
}

test "each reference that an ignored free drops is a call, as in the summary" with scenarios {
  log = "new p Box; new a Row; store p x a; retain a; store p y a; call f; release p; free p"
  with_tool(() => {
    expect run_log(log, "--ignore f")
      == passed("Ignored: 2 in f.\nReplayed 8 events on 2 objects: 2 unmatched calls on 1 object.")
  })
}

test "bad input is refused whatever is ignored" with scenarios {
  with_tool(() => {
    expect run_log("call f; new a T; retain b", "--ignore *")
      == refused("line 3: b was never created by a new")
    expect run_command("clean.log --ignore").exit_code == 2
  })
}

test "with ignored names, the output is the plain version's" (
  seed: u64,
  length: u8,
  is_declared: Bool,
) with scenarios {
  names = any_ignored_names(seed)
  declarations = if is_declared { any_declarations(seed) } else { "" }
  with_tool(
    () => for log in [any_log(seed, length), short_lives(seed)] {
      expect run_ignoring(names, declarations, log) == plain_result(log, declarations, names)
    }
  )
}

// Returns each finding, and then the closing lines apart from the one about what was ignored.
fn paragraphs(outcome: CommandResult) -> List<Text> {
  kept = outcome.stdout.lines().filter(line => not line.starts_with("Ignored: ")).join("\n")
  kept.split_text("\n\n").map(paragraph => "{paragraph}")
}

test "ignoring only takes out whole findings, and the exit code is 1 if any is left" (
  seed: u64,
  length: u8,
  is_declared: Bool,
) with scenarios {
  log = any_log(seed, length)
  declarations = if is_declared { any_declarations(seed) } else { "" }
  with_tool(() => {
    outcome = run_ignoring(any_ignored_names(seed), declarations, log)
    (left, whole) = (paragraphs(outcome), paragraphs(run_ignoring([], declarations, log)))
    expect left == whole.filter(paragraph => left.has(paragraph)) and left.last() == whole.last()
    expect outcome.exit_code == if left.size > 1 { 1 } else { 0 }
    expect outcome.stdout.contains("Ignored: ") == (left.size < whole.size)
  })
}

test "a reference that a helper hands to a pool is lost by whoever takes it back" with scenarios {
  log = "call make; new a Row m.c:1; handover a to caller; return; call defer;"
    + "handover a to pool; return; call drain; handover a from pool d.c:1; return"
  with_tool(() => {
    expect run_log(log) == found("""
      Missing release in drain (d.c:1)
        This function is handed a reference, and doesn't release it.
        1 call on 1 object: 1 Row
        1 from drain
        1 began with the new in make (m.c:1)
        First at line 9, on Row a, which ends with count 1 and 0 references

      Replayed 10 events on 1 object: 1 unmatched call on 1 object.
      """)
  })
}

test "a reference that a helper steals or stores is no longer held by main" with scenarios {
  log = "call main; call make; new a Row m.c:1; handover a to caller; return; call wrap;"
    + "call keep; handover a from caller k.c:2; return; return; call make; new c Row m.c:1;"
    + "handover c to caller; return; new b Box; call put; store b item c; return;"
    + "call dealloc; release b; free b b.c:6; return; call make; new d Row m.c:1;"
    + "handover d to caller; return"
  with_tool(() => {
    expect run_log(log) == found("""
      Missing release in keep (k.c:2)
        This function is handed a reference, and doesn't release it.
        1 call on 1 object: 1 Row
        1 from keep < wrap < main
        1 began with the new in make (m.c:1)
        First at line 8, on Row a, which ends with count 1 and 0 references

      Missing release in dealloc (b.c:6)
        A stored reference is dropped here without a release.
        1 call on 1 object: 1 Row
        1 from dealloc < main
        1 began with the new in make (m.c:1)
        First at line 21, on Row c, which ends with count 1 and 0 references

      Handed over and still held, so not blamed: 1 by main.
      Replayed 26 events on 4 objects: 2 unmatched calls on 2 objects.
      """)
  })
}

test "a function that steals a reference is blamed, and not its maker" with scenarios {
  log = "call f; call make; new a Row m.c:1; return; call keep; handover a from caller k.c:2;"
    + "return; return"
  with_tool(() => {
    expect run_log(log) == found("""
      Missing release in keep (k.c:2)
        This function is handed a reference, and doesn't release it.
        1 call on 1 object: 1 Row
        1 from keep < f
        1 began with the new in make (m.c:1)
        First at line 6, on Row a, which ends with count 1 and 0 references

      Replayed 8 events on 1 object: 1 unmatched call on 1 object.
      """)
  })
}

test "ignoring a maker doesn't hide its receiver's leak" with scenarios {
  log = "call f; call make; new a Row m.c:1; return; handover a to pool; call drain;"
    + "handover a from pool d.c:3; return; new b Row f.c:5; call wrap; call keep;"
    + "handover b from caller k.c:2; return; return; return"
  with_tool(() => {
    expect run_log(log, "--ignore make") == found("""
      Missing release in drain (d.c:3)
        This function is handed a reference, and doesn't release it.
        1 call on 1 object: 1 Row
        1 from drain < f
        1 began with the new in make (m.c:1)
        First at line 7, on Row a, which ends with count 1 and 0 references

      Missing release in keep (k.c:2)
        This function is handed a reference, and doesn't release it.
        1 call on 1 object: 1 Row
        1 from keep < wrap < f
        1 began with the new in f (f.c:5)
        First at line 12, on Row b, which ends with count 1 and 0 references

      Replayed 15 events on 2 objects: 2 unmatched calls on 2 objects.
      """)
  })
}

test "a function that was handed a reference may release a stored one and then drop it"
    with scenarios {
  log = "call f; call make; new a Row m.c:1; handover a to caller; return; new b Box;"
    + "retain a; store b item a; new s Str; store b name s; release b; release a b.c:4;"
    + "release s b.c:5; free s; free b b.c:6; call make; new c Row m.c:1;"
    + "handover c to caller; return; retain c; root g c; release c f.c:5; root g null f.c:6;"
    + "checkpoint; release a f.c:8; free a; release c f.c:9; free c; return"
  with_tool(() => {
    expect run_log(log) == passed("""
      Replayed 29 events on 4 objects: every count matches its references.
      """)
  })
}

test "any other release before a drop takes the handed reference" with scenarios {
  log = "call main; call make; new a Row m.c:1; handover a to caller; return; retain a;"
    + "root g a; release a main.c:4; call log; return; root g null main.c:6"
  with_tool(() => {
    expect run_log(log) == found("""
      Missing release in main (main.c:6)
        A stored reference is dropped here without a release.
        1 call on 1 object: 1 Row
        1 from main
        1 began with the retain in main
        First at line 11, on Row a, which ends with count 1 and 0 references

      Replayed 11 events on 1 object: 1 unmatched call on 1 object.
      """)
  })
}

test "a use after free isn't ignored if other code is its suspect" with scenarios {
  log = "call main; new a Row; call hash; release a h.c:3; free a; return; call zip_close;"
    + "release a z.c:9; return; return"
  with_tool(() => {
    expect run_log(log, "--ignore zip_*") == found("""
      Use after free in zip_close (z.c:9)
        This release comes after the object was freed.
        1 call on 1 object: 1 Row
        1 from zip_close < main
        1 after the release in hash (h.c:3) took a caller's reference
        First at line 8, on Row a, which was freed at line 5

      Replayed 10 events on 1 object: 1 use after free.
      """)
  })
}

test "a use after free is printed whole if any of its suspects isn't ignored" with scenarios {
  log = "call main; new a Row; call zip_add; release a z.c:2; free a; return; call zip_close;"
    + "release a z.c:9; return; new b Row; call hash; release b h.c:3; free b; return;"
    + "call zip_close; release b z.c:9; return; call zip_seek; release a z.c:5; return;"
    + "call zip_read; new c Buf; release c; free c; release c z.c:7; return; return"
  with_tool(() => {
    expect run_log(log, "--ignore zip_*") == found("""
      Use after free in zip_close (z.c:9)
        This release comes after the object was freed.
        2 calls on 2 objects: 2 Row
        2 from zip_close < main
        1 after the release in zip_add (z.c:2) took a caller's reference
        1 after the release in hash (h.c:3) took a caller's reference
        First at line 8, on Row a, which was freed at line 5

      Ignored: 1 in zip_seek, 1 in zip_read.
      Replayed 27 events on 3 objects: 4 uses after free.
      """)
  })
}

test "a use after free passes just if all of its suspects are ignored, shown or not" (
  picks: List<u8>,
) with scenarios {
  helpers = ["zip_0"] + picks.map(pick => if pick % 8 == 0 { "hash" } else { "zip_{pick % 8}" })
  log = helpers.map(helper => {
    "new a T; call {helper}; release a; free a; return; call zip_close; release a; return"
  })

  with_tool(() => {
    outcome = run_log(log.join(";"), "--ignore zip_*")
    if helpers.has("hash") {
      expect outcome == run_log(log.join(";"))
    } else {
      expect outcome.exit_code == 0
    }
  })
}
