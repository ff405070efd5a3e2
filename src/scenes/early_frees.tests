// Objects that are freed while something still refers to them.
import server/scenarios
import ../main { found, run_log, with_tool }

test "an early free, the release that caused it, and the use that follows" with scenarios {
  log = "new c Cache; root g c; new a Row; store c last a c.c:1; call f; release a f.c:2;"
    + "free a f.c:3; return; retain a"
  with_tool(() => {
    expect run_log(log) == found("""
      Freed while still referenced at line 7: Row a
        Freed in f (f.c:3)
        Stack: f
        Held by field last of Cache c, stored in the top level (c.c:1) at line 4

      Use after free in the top level
        This retain comes after the object was freed.
        1 call on 1 object: 1 Row
        1 from the top level
        First at line 9, on Row a, which was freed at line 7

      Extra release in f (f.c:2)
        This release has no retain.
        1 call on 1 object: 1 Row
        1 from f
        First at line 6, on Row a, which was freed at line 7 with count 0 and 1 reference

      Replayed 9 events on 2 objects: 1 unmatched call on 1 object, 1 object freed while referenced, 1 use after free.
      """)
  })
}

test "a holder that survives is named at the end, and the object is counted once" with scenarios {
  log = "new p Box; new a Row; store p x a; retain a; root g a; release p; release a; free a f.c:3;"
    + "retain p; root h p"
  with_tool(() => {
    expect run_log(log) == found("""
      Freed while still referenced at line 8: Row a
        Freed in the top level (f.c:3)
        Stack: the top level
        Held by root g, stored in the top level at line 5

      Freed while still referenced at line 8: Row a
        Freed in the top level (f.c:3)
        Stack: the top level
        Held by field x of Box p, stored in the top level at line 3

      Replayed 10 events on 2 objects: 1 object freed while referenced.
      """)
  })
}

test "an early free is still printed if the log breaks off after it" with scenarios {
  with_tool(() => {
    outcome = run_log("new a T; root g a; free a; retain")
    expect outcome.exit_code == 2 and outcome.stdout.contains("Held by root g")
  })
}

test "a field, a root and an owner are all named" with scenarios {
  log = "new c Cache; root cache c; new a Row r.c:1; store c last a c.c:2; retain a;"
    + "root current a c.c:3; retain a; handover a to pool c.c:4; call close; call destroy;"
    + "free a d.c:9; return; return"
  with_tool(() => {
    expect run_log(log) == found("""
      Freed while still referenced at line 11: Row a
        Freed in destroy (d.c:9)
        Stack: destroy < close
        Held by field last of Cache c, stored in the top level (c.c:2) at line 4
        Held by root current, stored in the top level (c.c:3) at line 6
        Held by pool, which was handed it in the top level (c.c:4) at line 8

      Replayed 13 events on 2 objects: 1 object freed while referenced.
      """)
  })
}

test "a holder that's revived after its destructor is named, with the free's own stack"
    with scenarios {
  log = "new p Box; new a Row; store p item a b.c:1; release p; call dealloc; release a b.c:5;"
    + "free a b.c:6; return; retain p; root kept p"
  with_tool(() => {
    expect run_log(log) == found("""
      Freed while still referenced at line 7: Row a
        Freed in dealloc (b.c:6)
        Stack: dealloc
        Held by field item of Box p, stored in the top level (b.c:1) at line 3

      Replayed 10 events on 2 objects: 1 object freed while referenced.
      """)
  })
}

test "an early free is all that's printed if a crash cut the last line short" with scenarios {
  with_tool(() => {
    outcome = run_log("new a Row; root g a; free a f.c:3; # cut short by a crash; rel")
    expect outcome.exit_code == 2 and outcome.stderr.contains("line 5")
    early_free = """
      Freed while still referenced at line 3: Row a
        Freed in the top level (f.c:3)
        Stack: the top level
        Held by root g, stored in the top level at line 2
      """
    expect outcome.stdout == "{early_free}\n\n"
  })
}
