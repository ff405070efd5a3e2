// What --ignore leaves out of the report, and what it can't.
import server/scenarios { CommandResult, run_command }
import ../any_log { any_declarations, any_ignored_names, any_log }
import ../logs { lines }
import ../main { found, passed, refused, run_ignoring, run_log, with_tool }

test "an ignored finding is still counted, and the exit code is 0" with scenarios {
  log = "call main; call init_module; new t Table i.c:4; return; return"
  with_tool(() => {
    expect run_log(log, "--ignore init_module") == passed("""
      Ignored: 1 in init_module.
      Replayed 5 events on 1 object: 1 unmatched call on 1 object.
      """)
  })
}

test "an ignored name may match nothing" with scenarios {
  with_tool(() => {
    expect run_log("call main; new a Row; release a; free a; return", "--ignore absent")
      == passed("Replayed 5 events on 1 object: every count matches its references.")
  })
}

test "ignoring a function doesn't ignore its helpers, or a longer name" with scenarios {
  log = "call main; call init; new t Table i.c:4; call intern; new s Str s.c:2; return; return;"
    + "call init_rows; new r Row r.c:7; return; return"
  with_tool(() => {
    scenarios.write_file("run.log", lines(log))
    expect run_command("--ignore init --ignore zip_* run.log") == found("""
      Missing release in intern (s.c:2)
        The object is created here, and never released.
        1 call on 1 object: 1 Str
        1 from intern < init < main
        First at line 5, on Str s, which ends with count 1 and 0 references

      Missing release in init_rows (r.c:7)
        The object is created here, and never released.
        1 call on 1 object: 1 Row
        1 from init_rows < main
        First at line 9, on Row r, which ends with count 1 and 0 references

      Ignored: 1 in init.
      Replayed 11 events on 3 objects: 3 unmatched calls on 3 objects.
      """)
  })
}

test "the top level is never ignored" with scenarios {
  log = "new a Row t.c:1; call f; new b Row f.c:2; root g b; release b f.c:4; return"
  with_tool(() => {
    expect run_log(log, "--ignore *") == found("""
      Missing release in the top level (t.c:1)
        The object is created here, and never released.
        1 call on 1 object: 1 Row
        1 from the top level
        First at line 1, on Row a, which ends with count 1 and 0 references

      Ignored: 1 in f.
      Replayed 6 events on 2 objects: 2 unmatched calls on 2 objects.
      """)
  })
}

test "a leaked cycle and a late partner can be ignored" with scenarios {
  log = "call link; new a Node; store a next a l.c:3; return; new b Row; root g b;"
    + "call borrow; retain b b.c:1; return; checkpoint idle; call finish; release b f.c:2; return"
  with_tool(() => {
    expect run_log(log, "--ignore link --ignore borrow") == passed("""
      Ignored: 1 in link, 1 in borrow.
      Replayed 13 events on 2 objects: 1 leaked cycle, 1 call matched only after a checkpoint.
      """)
    expect run_log(log, "--ignore finish") == run_log(log)
  })
}

test "an early free is printed even in an ignored function" with scenarios {
  log = "call f; new a Row; root g a; release a; free a f.c:3; return"
  with_tool(() => {
    expect run_log(log, "--ignore f") == found("""
      Freed while still referenced at line 5: Row a
        Freed in f (f.c:3)
        Stack: f
        Held by root g, stored in f at line 3

      Ignored: 1 in f.
      Replayed 6 events on 1 object: 1 unmatched call on 1 object, 1 object freed while referenced.
      """)
  })
}

test "bad input is refused whatever is ignored" with scenarios {
  with_tool(() => {
    expect run_log("call f; new a T; retain b", "--ignore *")
      == refused("line 3: b was never created by a new")
    expect run_command("clean.log --ignore").exit_code == 2
  })
}

test "a reference that began in an ignored function is still blamed on its receiver"
    with scenarios {
  log = "call main; call handle; call make_row; new a Row m.c:1; return; return;"
    + "call make_pair; new x Int m.c:5; new y Int m.c:6; return;"
    + "call make_row; new b Row m.c:1; return"
  with_tool(() => {
    scenarios.write_file("own.txt", "returns make_*\n")
    expect run_log(log, "--ownership own.txt --ignore make_*") == found("""
      Missing release in handle
        This function is handed a reference, and doesn't release it.
        1 call on 1 object: 1 Row
        1 from handle < main
        1 began with the new in make_row (m.c:1)
        First at line 5, on Row a, which ends with count 1 and 0 references

      Handed over and still held, so not blamed: 1 by main.
      Several objects fit, so no handover was added: 1 in make_pair.
      Ignored: 2 in make_pair.
      Replayed 13 events on 4 objects: 3 unmatched calls on 3 objects.
      """)
  })
}

test "ignoring a maker doesn't hide its receiver's leak" with scenarios {
  log = "call f; call make; new a Row m.c:1; return; handover a to pool; call drain;"
    + "handover a from pool d.c:3; return; new b Row f.c:5; call wrap; call keep;"
    + "handover b from caller k.c:2; return; return; return"
  with_tool(() => {
    expect run_log(log, "--ignore make") == found("""
      Missing release in drain (d.c:3)
        This function is handed a reference, and doesn't release it.
        1 call on 1 object: 1 Row
        1 from drain < f
        1 began with the new in make (m.c:1)
        First at line 7, on Row a, which ends with count 1 and 0 references

      Missing release in keep (k.c:2)
        This function is handed a reference, and doesn't release it.
        1 call on 1 object: 1 Row
        1 from keep < wrap < f
        1 began with the new in f (f.c:5)
        First at line 12, on Row b, which ends with count 1 and 0 references

      Replayed 15 events on 2 objects: 2 unmatched calls on 2 objects.
      """)
  })
}

test "each ignored call counts once, and the three commonest functions are shown" with scenarios {
  log = "call zip_read; new a Buf z.c:1; return; call zip_close; new b Buf z.c:2; return;"
    + "call zip_open; new c Buf z.c:3; retain c z.c:4; return;"
    + "call zip_add; new d Buf z.c:5; return; call zip_seek; new e Buf z.c:6; return"
  with_tool(() => {
    expect run_log(log, "--ignore zip_* --ignore *_open") == passed("""
      Ignored: 2 in zip_open, 1 in zip_read, 1 in zip_close, 2 in others.
      Replayed 16 events on 5 objects: 6 unmatched calls on 5 objects.
      """)
  })
}

test "an ignored store counts once, though it's both late and closes a cycle" with scenarios {
  log = "call link; new a Node; root g a; store a next a; checkpoint; retain a; root g null;"
    + "release a"
  with_tool(() => {
    expect run_log(log, "--ignore link") == passed("""
      Ignored: 1 in link.
      Replayed 8 events on 1 object: 1 leaked cycle, 1 call matched only after a checkpoint.
      """)
  })
}

test "an ignored store and the reference that it drops are two calls" with scenarios {
  log = "call link; new a Node; new b Row; store a next b; store a next a; checkpoint; release b"
  with_tool(() => {
    expect run_log(log, "--ignore link") == passed("""
      Ignored: 2 in link.
      Replayed 7 events on 2 objects: 1 leaked cycle, 1 call matched only after a checkpoint.
      """)
  })
}

test "of two ignored handovers at one return, the one to the caller is the earlier" with scenarios {
  log = "new v Int; root g v; new n None; release n; free n;"
    + "call main; call wrap; root h v; return wrap n; checkpoint; retain v"
  with_tool(() => {
    expect run_ignoring(["*"], "returns wrap\nsteals wrap\n", lines(log)) == passed("""
      Ignored: 1 in wrap, 1 in main.
      Replayed 11 events on 2 objects: 1 use after free, 1 call matched only after a checkpoint.
      """)
  })
}

test "each reference that an ignored free drops is a call, as in the summary" with scenarios {
  log = "new p Box; new a Row; store p x a; retain a; store p y a; call f; release p; free p"
  with_tool(() => {
    expect run_log(log, "--ignore f")
      == passed("Ignored: 2 in f.\nReplayed 8 events on 2 objects: 2 unmatched calls on 1 object.")
  })
}

test "a use after free is only ignored along with its suspect" with scenarios {
  log = "call main; call use; new a Row; call hash; release a; return; free a; release a"
  with_tool(() => {
    expect run_log(log).stdout.contains("after the release in hash")
    expect run_log(log, "--ignore hash --ignore main") == run_log(log)
    expect run_log(log, "--ignore use") == run_log(log)
    expect run_log(log, "--ignore use --ignore hash")
      == passed("Ignored: 1 in use.\nReplayed 8 events on 1 object: 1 use after free.")
  })
}

test "a use after free isn't ignored if other code is its suspect" with scenarios {
  log = "call main; new a Row; call hash; release a h.c:3; free a; return; call zip_close;"
    + "release a z.c:9; return; return"
  with_tool(() => {
    expect run_log(log, "--ignore zip_*") == found("""
      Use after free in zip_close (z.c:9)
        This release comes after the object was freed.
        1 call on 1 object: 1 Row
        1 from zip_close < main
        1 after the release in hash (h.c:3) took a caller's reference
        First at line 8, on Row a, which was freed at line 5

      Replayed 10 events on 1 object: 1 use after free.
      """)
  })
}

test "a use after free is printed whole if any of its suspects isn't ignored" with scenarios {
  log = "call main; new a Row; call zip_add; release a z.c:2; free a; return; call zip_close;"
    + "release a z.c:9; return; new b Row; call hash; release b h.c:3; free b; return;"
    + "call zip_close; release b z.c:9; return; call zip_seek; release a z.c:5; return;"
    + "call zip_read; new c Buf; release c; free c; release c z.c:7; return; return"
  with_tool(() => {
    expect run_log(log, "--ignore zip_*") == found("""
      Use after free in zip_close (z.c:9)
        This release comes after the object was freed.
        2 calls on 2 objects: 2 Row
        2 from zip_close < main
        1 after the release in zip_add (z.c:2) took a caller's reference
        1 after the release in hash (h.c:3) took a caller's reference
        First at line 8, on Row a, which was freed at line 5

      Ignored: 1 in zip_seek, 1 in zip_read.
      Replayed 27 events on 3 objects: 4 uses after free.
      """)
  })
}

test "a use after free passes just if all of its suspects are ignored, shown or not" (
  picks: List<u8>,
) with scenarios {
  helpers = ["zip_0"] + picks.map(pick => if pick % 8 == 0 { "hash" } else { "zip_{pick % 8}" })
  log = helpers.map(helper => {
    "new a T; call {helper}; release a; free a; return; call zip_close; release a; return"
  })

  with_tool(() => {
    outcome = run_log(log.join(";"), "--ignore zip_*")
    if helpers.has("hash") {
      expect outcome == run_log(log.join(";"))
    } else {
      expect outcome.exit_code == 0
    }
  })
}

// Returns each finding, and then the closing lines apart from the one about what was ignored.
fn paragraphs(outcome: CommandResult) -> List<Text> {
  kept = outcome.stdout.lines().filter(line => not line.starts_with("Ignored: ")).join("\n")
  kept.split_text("\n\n").map(paragraph => "{paragraph}")
}

test "ignoring only takes out whole findings, and the exit code is 1 if any is left" (
  seed: u64,
  length: u8,
  is_declared: Bool,
) with scenarios {
  log = any_log(seed, length)
  declarations = if is_declared { any_declarations(seed) } else { "" }
  with_tool(() => {
    outcome = run_ignoring(any_ignored_names(seed), declarations, log)
    (left, whole) = (paragraphs(outcome), paragraphs(run_ignoring([], declarations, log)))
    expect left == whole.filter(paragraph => left.has(paragraph)) and left.last() == whole.last()
    expect outcome.exit_code == if left.size > 1 { 1 } else { 0 }
    expect outcome.stdout.contains("Ignored: ") == (left.size < whole.size)
  })
}
