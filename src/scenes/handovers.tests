// Who is blamed for a reference that was handed over or passed on.
import server/scenarios
import ../main { found, passed, run_log, with_tool }

test "the receiver of a handover is blamed, and not the giver" with scenarios {
  log = "call load; call make; new a T m.c:1; handover a to caller m.c:2; return; return"
  with_tool(() => {
    expect run_log(log) == found("""
      Missing release in load
        This function is handed a reference, and doesn't release it.
        1 call on 1 object: 1 T
        1 from load
        1 began with the new in make (m.c:1)
        First at line 4, on T a, which ends with count 1 and 0 references

      Replayed 6 events on 1 object: 1 unmatched call on 1 object.
      """)
  })
}

test "a receiver that has returned by a checkpoint is named, though a release follows"
    with scenarios {
  log = "call load; call make; new a T m.c:1; handover a to caller; return; return; checkpoint"
  with_tool(() => {
    expect run_log("{log}; release a x.c:9") == found("""
      Late partner in load
        This function is handed a reference, and returns without releasing it.
        1 call on 1 object: 1 T
        1 from load
        1 began with the new in make (m.c:1)
        First at line 4, on T a, and only matched in the top level (x.c:9) at line 8

      Replayed 8 events on 1 object: 1 call matched only after a checkpoint.
      """)
  })
}

test "references that were handed over and are still held are counted, and aren't a fault"
    with scenarios {
  log = "call loop; call make; new a T; handover a to caller; retain a; handover a to pool;"
    + "retain a; handover a to pool; new b T; handover b to pool; return"
  with_tool(() => {
    expect run_log(log) == passed("""
      Handed over and still held, so not blamed: 3 by pool, 1 by loop.
      Replayed 11 events on 2 objects: every count matches its references.
      """)
  })
}

test "a function that steals a reference is blamed, and not its maker" with scenarios {
  log = "call f; call make; new a Row m.c:1; return; call keep; handover a from caller k.c:2;"
    + "return; return"
  with_tool(() => {
    expect run_log(log) == found("""
      Missing release in keep (k.c:2)
        This function is handed a reference, and doesn't release it.
        1 call on 1 object: 1 Row
        1 from keep < f
        1 began with the new in make (m.c:1)
        First at line 6, on Row a, which ends with count 1 and 0 references

      Replayed 8 events on 1 object: 1 unmatched call on 1 object.
      """)
  })
}

test "a reference that a helper hands to a pool is lost by whoever takes it back" with scenarios {
  log = "call make; new a Row m.c:1; handover a to caller; return; call defer;"
    + "handover a to pool; return; call drain; handover a from pool d.c:1; return"
  with_tool(() => {
    expect run_log(log) == found("""
      Missing release in drain (d.c:1)
        This function is handed a reference, and doesn't release it.
        1 call on 1 object: 1 Row
        1 from drain
        1 began with the new in make (m.c:1)
        First at line 9, on Row a, which ends with count 1 and 0 references

      Replayed 10 events on 1 object: 1 unmatched call on 1 object.
      """)
  })
}

test "a reference that a helper steals or stores is no longer held by main" with scenarios {
  log = "call main; call make; new a Row m.c:1; handover a to caller; return; call wrap;"
    + "call keep; handover a from caller k.c:2; return; return; call make; new c Row m.c:1;"
    + "handover c to caller; return; new b Box; call put; store b item c; return;"
    + "call dealloc; release b; free b b.c:6; return; call make; new d Row m.c:1;"
    + "handover d to caller; return"
  with_tool(() => {
    expect run_log(log) == found("""
      Missing release in keep (k.c:2)
        This function is handed a reference, and doesn't release it.
        1 call on 1 object: 1 Row
        1 from keep < wrap < main
        1 began with the new in make (m.c:1)
        First at line 8, on Row a, which ends with count 1 and 0 references

      Missing release in dealloc (b.c:6)
        A stored reference is dropped here without a release.
        1 call on 1 object: 1 Row
        1 from dealloc < main
        1 began with the new in make (m.c:1)
        First at line 21, on Row c, which ends with count 1 and 0 references

      Handed over and still held, so not blamed: 1 by main.
      Replayed 26 events on 4 objects: 2 unmatched calls on 2 objects.
      """)
  })
}

test "of two references, the one that was stolen is blamed on the thief" with scenarios {
  log = "call main; new a Row main.c:2; call get; retain a g.c:1; handover a to caller; return;"
    + "call wrap; call keep; handover a from caller k.c:2; return; return; return"
  with_tool(() => {
    expect run_log(log) == found("""
      Missing release in main (main.c:2)
        The object is created here, and never released.
        1 call on 1 object: 1 Row
        1 from main
        First at line 2, on Row a, which ends with count 2 and 0 references

      Missing release in keep (k.c:2)
        This function is handed a reference, and doesn't release it.
        1 call on 1 object: 1 Row
        1 from keep < wrap < main
        1 began with the retain in get (g.c:1)
        First at line 9, on Row a, which ends with count 2 and 0 references

      Replayed 12 events on 1 object: 2 unmatched calls on 1 object.
      """)
  })
}
