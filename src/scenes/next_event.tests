// A store and the retain after it, and a release and the drop after it.
import server/scenarios { run_command }
import ../logs { lines }
import ../main { expect_plain_result, found, make_row, passed, run_log, with_tool }

test "a function that was handed a reference may store it and then retain it" with scenarios {
  (log, summary) = each(
    (
      "call f; {make_row}; root g a; retain a; checkpoint; release a; return",
      "Replayed 10 events on 1 object",
    ),
    (
      "call f; new h Box; root g h; {make_row}; store h x a; # not an event; retain a; checkpoint;"
        + "release a; return",
      "Replayed 12 events on 2 objects",
    ),
    (
      "call f; {make_row}; handover a to pool; retain a f.c:2",
      "Handed over and still held, so not blamed: 1 by pool, 1 by f.\nReplayed 7 events on 1 object",
    ),
  )
  with_tool(() => {
    expect run_log(log) == passed("{summary}: every count matches its references.")
  })
}

test "only the very next event counts as a store's retain" with scenarios {
  log = "call f; {make_row}; root g a; retain a f.c:2; return;"
    + "call k; call make; new b Row; handover b to caller; return;"
    + "root j b; call log; return; retain b k.c:7"
  with_tool(() => {
    expect run_log(log) == found("""
      Missing release in f
        This function is handed a reference, and doesn't release it.
        1 call on 1 object: 1 Row
        1 from f
        1 began with the new in make
        First at line 4, on Row a, which ends with count 2 and 1 reference

      Missing release in k (k.c:7)
        This retain has no release.
        1 call on 1 object: 1 Row
        1 from k
        First at line 17, on Row b, which ends with count 2 and 1 reference

      Replayed 17 events on 2 objects: 2 unmatched calls on 2 objects.
      """)
  })
}

test "a store's next event may be many batches later" with scenarios {
  blanks = ";".repeat(100_000)
  store = each("root g a", "handover a to caller")
  next = each("retain a", "retain a; release a", "retain b", "call g; return; retain a", "")
  log = "call f; new b T; {make_row}; retain a; checkpoint; {store}; {blanks}{next}"
  with_tool(() => expect_plain_result(lines(log)))
}

test "a function that was handed a reference may release a stored one and then drop it"
    with scenarios {
  log = "call f; call make; new a Row m.c:1; handover a to caller; return; new b Box;"
    + "retain a; store b item a; new s Str; store b name s; release b; release a b.c:4;"
    + "release s b.c:5; free s; free b b.c:6; call make; new c Row m.c:1;"
    + "handover c to caller; return; retain c; root g c; release c f.c:5; root g null f.c:6;"
    + "checkpoint; release a f.c:8; free a; release c f.c:9; free c; return"
  with_tool(() => {
    expect run_log(log) == passed("""
      Replayed 29 events on 4 objects: every count matches its references.
      """)
  })
}

test "any other release before a drop takes the handed reference" with scenarios {
  log = "call main; call make; new a Row m.c:1; handover a to caller; return; retain a;"
    + "root g a; release a main.c:4; call log; return; root g null main.c:6"
  with_tool(() => {
    expect run_log(log) == found("""
      Missing release in main (main.c:6)
        A stored reference is dropped here without a release.
        1 call on 1 object: 1 Row
        1 from main
        1 began with the retain in main
        First at line 11, on Row a, which ends with count 1 and 0 references

      Replayed 11 events on 1 object: 1 unmatched call on 1 object.
      """)
  })
}

test "a release's next event may be many batches later" with scenarios {
  blanks = ";".repeat(100_000)
  (between, exit_code) = each(("", 0), ("call g; return;", 1))
  log = "{make_row}; retain a; root g a; release a; {blanks}{between}{blanks}root g null"
  with_tool(() => { expect run_log(log).exit_code == exit_code })
}

test "a store between a release and its holder's free may end a batch" with scenarios {
  log = "{make_row}; new b Box; retain a; store b x a; release b; release a; root g a"
  with_tool(() => {
    expect run_log("{log}{";".repeat(100_000)}free b").exit_code == 0
  })
}

test "comments and blank lines don't come between an event and the very next" with scenarios {
  log = "call f;\tcall make;\t\tnew 0xa0 Row;\t\thandover 0xa0 to caller;\treturn make;"
    + "\troot g 0xa0;;\t# its retain;\tretain 0xa0;\tcheckpoint;"
    + "\trelease 0xa0;\t# its drop;\troot g (nil);\tcheckpoint"
  with_tool(() => {
    expect run_command("", input: log.replace(";", "\r\n")) == passed("""
      Handed over and still held, so not blamed: 1 by f.
      Replayed 11 events on 1 object: every count matches its references.
      """)
  })
}
