// What the report says of each kind of mismatch, and how it groups the calls.
import server/scenarios { run_command }
import ../main { found, passed, run_log, with_tool }

test "a clean log, whose last line has no newline" with scenarios {
  with_tool(() => {
    clean = passed("Replayed 2 events on 1 object: every count matches its references.")
    expect run_command("clean.log") == clean
    expect run_log("new a T; root g a", "-") == clean
  })
}

test "any one kind of finding makes the exit code 1" with scenarios {
  (log, verdict) = each(
    ("new a T", "1 unmatched call on 1 object"),
    ("new a T; root g a; free a", "1 object freed while referenced"),
    ("new a T; release a; free a; retain a", "1 use after free"),
    ("new a T; store a me a", "1 leaked cycle"),
    ("new a T; checkpoint; release a", "1 call matched only after a checkpoint"),
  )
  with_tool(() => {
    outcome = run_log(log)
    expect outcome.exit_code == 1 and outcome.stdout.ends_with(": {verdict}.\n")
  })
}

test "calls are grouped across objects, with the largest group first" with scenarios {
  var log = "new x Odd; root x x; release x y.c:1;"
  for i in 0..5 {
    log.add("new {i} T{min(i, 3)}; root {i} {i}; call f{max(i, 1)}; call leak; retain {i} a.c:7;")
    log.add("retain {i} a.c:8; release {i} a.c:9; return; return;")
  }

  with_tool(() => {
    expect run_log(log) == found("""
      Missing release in leak (a.c:7)
        This retain has no release.
        5 calls on 5 objects: 2 T3, 1 T0, 1 T1, 1 of other types
        2 from leak < f1
        1 from leak < f2
        1 from leak < f3
        1 from other stacks
        First at line 8, on T0 0, which ends with count 2 and 1 reference

      Extra release in the top level (y.c:1)
        This release has no retain.
        1 call on 1 object: 1 Odd
        1 from the top level
        First at line 3, on Odd x, which ends with count 0 and 1 reference

      Replayed 48 events on 6 objects: 6 unmatched calls on 6 objects.
      """)
  })
}

test "a dropped reference is shown with its retain" with scenarios {
  log =
    "new a T; root g a; call set; retain a s.c:1; root h a; return; call clear; root h null c.c:2"
  with_tool(() => {
    expect run_log("{log}; return") == found("""
      Missing release in clear (c.c:2)
        A stored reference is dropped here without a release.
        1 call on 1 object: 1 T
        1 from clear
        1 began with the retain in set (s.c:1)
        First at line 8, on T a, which ends with count 2 and 1 reference

      Replayed 9 events on 1 object: 1 unmatched call on 1 object.
      """)
  })
}

test "a checkpoint says when a mismatch was first seen" with scenarios {
  with_tool(() => {
    expect run_log("checkpoint; new a T a.c:1; new b T b.c:1; checkpoint loaded; root g a")
      == found("""
        Missing release in the top level (b.c:1)
          The object is created here, and never released.
          1 call on 1 object: 1 T
          1 from the top level
          First at line 3, on T b, which ends with count 1 and 0 references
          First seen by the checkpoint loaded at line 4

        Late partner in the top level (a.c:1)
          This new is still unmatched at a checkpoint.
          1 call on 1 object: 1 T
          1 from the top level
          First at line 2, on T a, and only matched in the top level at line 5
          First seen by the checkpoint loaded at line 4

        Replayed 5 events on 2 objects: 1 unmatched call on 1 object, 1 call matched only after a checkpoint.
        """)
  })
}

test "a leaked cycle" with scenarios {
  with_tool(() => {
    expect run_log("new a T; new b U; store a child b; call link; store b parent a l.c:4; return")
      == found("""
        Leaked cycle in link (l.c:4)
          This store closes a cycle that no root reaches, so its counts never fall to 0.
          1 call on 1 object: 1 T
          1 from link
          First at line 5, on T a, in a cycle of 2 objects

        Replayed 6 events on 2 objects: 1 leaked cycle.
        """)
  })
}

test "unmatched calls come first, then cycles and then late partners" with scenarios {
  log = "new r Row; root row r; new s Str; root name s; call borrow; retain r b.c:1; return;"
    + "call link; new a Node; new b Node; store a next b l.c:3; store b next a l.c:4; return;"
    + "call put; root alias s p.c:2; return; checkpoint idle; call finish; release r f.c:2;"
    + "return"
  with_tool(() => {
    expect run_log(log) == found("""
      Missing retain in put (p.c:2)
        A reference is stored here without a retain.
        1 call on 1 object: 1 Str
        1 from put
        First at line 15, on Str s, which ends with count 1 and 2 references
        First seen by the checkpoint idle at line 17

      Leaked cycle in link (l.c:4)
        This store closes a cycle that no root reaches, so its counts never fall to 0.
        1 call on 1 object: 1 Node
        1 from link
        First at line 12, on Node a, in a cycle of 2 objects

      Late partner in borrow (b.c:1)
        This retain is still unmatched at a checkpoint.
        1 call on 1 object: 1 Row
        1 from borrow
        First at line 6, on Row r, and only matched in finish (f.c:2) at line 19
        First seen by the checkpoint idle at line 17

      Replayed 20 events on 4 objects: 1 unmatched call on 1 object, 1 leaked cycle, 1 call matched only after a checkpoint.
      """)
  })
}

test "a stack shows eight functions" with scenarios {
  log = "new a Tree; root tree a; call f1; call f2; call f3; call f4; call f5; call f6; call f7;"
    + "call f8; call f9; retain a w.c:9"
  with_tool(() => {
    expect run_log(log) == found("""
      Missing release in f9 (w.c:9)
        This retain has no release.
        1 call on 1 object: 1 Tree
        1 from f9 < f8 < f7 < f6 < f5 < f4 < f3 < f2 < ...
        First at line 12, on Tree a, which ends with count 2 and 1 reference

      Replayed 12 events on 1 object: 1 unmatched call on 1 object.
      """)
  })
}
