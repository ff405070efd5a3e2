// Objects that are freed while something still refers to them.
import server/scenarios
import ../main { found, run_log, with_tool }

test "an early free, the release that caused it, and the use that follows" with scenarios {
  log = "new c Cache; root g c; new a Row; store c last a c.c:1; call f; release a f.c:2;"
    + "free a f.c:3; return; retain a"
  with_tool(() => {
    expect run_log(log) == found("""
      Freed while still referenced at line 7: Row a
        Freed in f (f.c:3)
        Stack: f
        Held by field last of Cache c, stored in the top level (c.c:1) at line 4

      Use after free in the top level
        This retain comes after the object was freed.
        1 call on 1 object: 1 Row
        1 from the top level
        First at line 9, on Row a, which was freed at line 7

      Extra release in f (f.c:2)
        This release has no retain.
        1 call on 1 object: 1 Row
        1 from f
        First at line 6, on Row a, which was freed at line 7 with count 0 and 1 reference

      Replayed 9 events on 2 objects: 1 unmatched call on 1 object, 1 object freed while referenced, 1 use after free.
      """)
  })
}

test "a holder that survives is named at the end, and the object is counted once" with scenarios {
  log = "new p Box; new a Row; store p x a; retain a; root g a; release p; release a; free a f.c:3;"
    + "retain p; root h p"
  with_tool(() => {
    expect run_log(log) == found("""
      Freed while still referenced at line 8: Row a
        Freed in the top level (f.c:3)
        Stack: the top level
        Held by root g, stored in the top level at line 5

      Freed while still referenced at line 8: Row a
        Freed in the top level (f.c:3)
        Stack: the top level
        Held by field x of Box p, stored in the top level at line 3

      Replayed 10 events on 2 objects: 1 object freed while referenced.
      """)
  })
}

test "an early free is still printed if the log breaks off after it" with scenarios {
  with_tool(() => {
    outcome = run_log("new a T; root g a; free a; retain")
    expect outcome.exit_code == 2 and outcome.stdout.contains("Held by root g")
  })
}
