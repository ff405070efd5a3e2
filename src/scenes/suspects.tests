// Uses after free, and the calls that they're traced back to.
import server/scenarios
import ../main { found, make_row, run_log, with_tool }

test "a use after free names the call that took a caller's reference" with scenarios {
  (calls, use, suspect, (freed_line, used_line)) = each(
    (
      "{make_row}; call hash; release a h.c:3; free a; return",
      "release",
      "release in hash (h.c:3)",
      (8, 10),
    ),
    (
      "{make_row}; call inspect; retain a i.c:1; call hash; retain a h.c:1; release a h.c:2;"
        + "release a h.c:3; return; release a i.c:2; call dealloc; free a; return; return",
      "release",
      "release in hash (h.c:3)",
      (15, 18),
    ),
    (
      "new a Row; call put; root g a; return; call clear; root g null; release a c.c:2;"
        + "free a; return",
      "retain",
      "store in put",
      (9, 11),
    ),
  )
  with_tool(() => {
    expect run_log("call main; {calls}; {use} a m.c:9; return") == found("""
      Use after free in main (m.c:9)
        This {use} comes after the object was freed.
        1 call on 1 object: 1 Row
        1 from main
        1 after the {suspect} took a caller's reference
        First at line {used_line}, on Row a, which was freed at line {freed_line}

      Replayed {used_line + 1} events on 1 object: 1 use after free.
      """)
  })
}

test "a new object at the same address has no suspect" with scenarios {
  log = "call main; new a Row; call cleanup; release a c.c:1; free a; return;"
    + "new a Row; release a m.c:8; free a; release a m.c:9; return"
  with_tool(() => {
    expect run_log(log) == found("""
      Use after free in main (m.c:9)
        This release comes after the object was freed.
        1 call on 1 object: 1 Row
        1 from main
        First at line 10, on Row a, which was freed at line 9

      Replayed 11 events on 2 objects: 1 use after free.
      """)
  })
}

test "a group shows its three commonest suspects, and counts the others" with scenarios {
  var log = "call main;"
  for (row, helper) in [("a", "repr"), ("b", "hash"), ("c", "cmp"), ("d", "hash"), ("e", "str")] {
    log.add("new {row} Row; call {helper}; release {row}; free {row}; return; release {row} m.c:9;")
  }

  log.add("new f Row; call steal; handover f from caller; release f; free f; return;")
  with_tool(() => {
    expect run_log("{log} release f m.c:9; return") == found("""
      Use after free in main (m.c:9)
        This release comes after the object was freed.
        6 calls on 6 objects: 6 Row
        6 from main
        2 after the release in hash took a caller's reference
        1 after the release in repr took a caller's reference
        1 after the release in cmp took a caller's reference
        1 after other calls
        First at line 7, on Row a, which was freed at line 5

      Replayed 39 events on 6 objects: 6 uses after free.
      """)
  })
}
