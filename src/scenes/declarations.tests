// The handovers that --ownership adds, and the results that a return names.
import server/scenarios { CommandResult, run_command }
import ../any_log { any_declarations, any_log }
import ../lives { short_lives }
import ../logs { lines }
import ../main { expect_plain_result, found, passed, refused, run_declared, run_log, with_tool }
import ../plain/command { written_in }

test "a declaration that matches nothing changes nothing" with scenarios {
  log = "call f; new a T; return f a"
  with_tool(() => {
    expect run_declared(each("", "returns g; steals g*"), log) == run_log(log)
  })
}

test "the caller is blamed for a result that it doesn't release" with scenarios {
  log = "call handle; call make_row; new a Row m.c:1; return; release a h.c:7; free a;"
    + "call make_row; new b Row m.c:1; return; return"
  with_tool(() => {
    expect run_declared("returns make_*", log) == found("""
      Missing release in handle
        This function is handed a reference, and doesn't release it.
        1 call on 1 object: 1 Row
        1 from handle
        1 began with the new in make_row (m.c:1)
        First at line 9, on Row b, which ends with count 1 and 0 references

      Replayed 10 events on 2 objects: 1 unmatched call on 1 object.
      """)
  })
}

test "a getter returns what its helper retained, and the blame moves to the leak" with scenarios {
  log = "new c Dict; root cache c; new a Row; store c k a; call handle; call cache_get; call find;"
    + "retain a c.c:5; return; return; call check; retain a k.c:2; return; release a h.c:9; return"
  with_tool(() => {
    scenarios.write_file("own.txt", "# The cache\n\n  returns *_get\n")
    scenarios.write_file("run.log", lines(log))
    expect run_command("--ownership own.txt run.log") == found("""
      Missing release in check (k.c:2)
        This retain has no release.
        1 call on 1 object: 1 Row
        1 from check < handle
        First at line 12, on Row a, which ends with count 2 and 1 reference

      Replayed 15 events on 2 objects: 1 unmatched call on 1 object.
      """)
  })
}

test "the caller is blamed for releasing a reference that was stolen" with scenarios {
  log = "call fill; new l List; root g l; new a Row; call set_item; store l 0 a l.c:21; return;"
    + "release a f.c:8; return"
  with_tool(() => {
    expect run_declared("steals set_item", log) == found("""
      Extra release in fill (f.c:8)
        This release has no retain.
        1 call on 1 object: 1 Row
        1 from fill
        First at line 8, on Row a, which ends with count 0 and 1 reference

      Replayed 9 events on 2 objects: 1 unmatched call on 1 object.
      """)
  })
}

test "no handover is added if several objects fit" with scenarios {
  log =
    "call main; call make_row; new t Str m.c:2; new a Row m.c:3; return; release a; free a; return"
  with_tool(() => {
    expect run_declared("returns make_row", log) == found("""
      Missing release in make_row (m.c:2)
        The object is created here, and never released.
        1 call on 1 object: 1 Str
        1 from make_row < main
        First at line 3, on Str t, which ends with count 1 and 0 references

      Several objects fit, so no handover was added: 1 in make_row.
      Replayed 8 events on 2 objects: 1 unmatched call on 1 object.
      """)
  })
}

test "a function may both return and steal, and several fits aren't a fault" with scenarios {
  log = "call main; new v Int; call wrap; new b Box; store b item v; return;"
    + "call pair; new x Int; new y Int; return; root gx x; root gy y; checkpoint"
  with_tool(() => {
    expect run_declared("steals wrap; returns wrap; returns pair", log) == passed("""
      Handed over and still held, so not blamed: 1 by main.
      Several objects fit, so no handover was added: 1 in pair.
      Replayed 13 events on 4 objects: every count matches its references.
      """)
  })
}

test "each return with several fits counts once, and the three commonest are shown" with scenarios {
  var log = "new a T; root a a; new b T; root b b; new c T; root c c; new d T; root d d;"
  for function in ["z", "y", "x", "w", "w", "v"] {
    log.add("call {function}; retain a; retain b; release c; release d; return;")
    log.add("release a; release b; retain c; retain d;")
  }

  with_tool(() => {
    expect run_declared("returns *; steals *", log) == passed("""
      Several objects fit, so no handover was added: 2 in w, 1 in z, 1 in y, 2 in others.
      Replayed 68 events on 4 objects: every count matches its references.
      """)
  })
}

test "with no declarations, a result is ignored" with scenarios {
  returned = each("a", "freed", "unknown", "(nil)", "-1")
  log = "new freed T; release freed; free freed; call f; new a T; return f"
  with_tool(() => {
    expect run_log("{log} {returned}") == run_log(log)
    expect run_log("call f; return g {returned}") == refused("line 2: g returns, but f is running")
    expect run_log("call f; return f {returned} x.c:1")
      == refused("line 2: expected return [FUNCTION [RESULT]]")
  })
}

test "a named result is handed over whatever the balances are, and null isn't" with scenarios {
  log = "new n None; root none n; call main; call make_row; new a Row m.c:3; return make_row (nil);"
    + "call get_none; return get_none n; release n main.c:6; return main 0"
  with_tool(() => {
    expect run_declared("returns make_row; returns get_none", log) == found("""
      Missing release in make_row (m.c:3)
        The object is created here, and never released.
        1 call on 1 object: 1 Row
        1 from make_row < main
        First at line 5, on Row a, which ends with count 1 and 0 references

      Missing retain in get_none
        This function hands over a reference that it doesn't own.
        1 call on 1 object: 1 None
        1 from get_none < main
        First at line 8, on None n, which ends with count 0 and 1 reference

      Replayed 10 events on 2 objects: 2 unmatched calls on 2 objects.
      """)
  })
}

test "a result is ignored after a neither, or a handover of the function's own" with scenarios {
  log = "new n None; root none n; call main; call list_get; return list_get {each("n", "-1")};"
    + "call make; new t Str m.c:2; new a Row m.c:3; handover a to caller m.c:4;"
    + "return make {each("a", "t", "unknown")}; root g a; return"
  with_tool(() => {
    expect run_declared("returns *_get; returns make; neither list_get", log) == found("""
      Missing release in make (m.c:2)
        The object is created here, and never released.
        1 call on 1 object: 1 Str
        1 from make < main
        First at line 7, on Str t, which ends with count 1 and 0 references

      Replayed 12 events on 3 objects: 1 unmatched call on 1 object.
      """)
  })
}

test "a step is skipped even if the function's own handover was of a freed object" with scenarios {
  calls = each("handover gone to caller; retain a", "handover gone from caller; release a")
  log = "new gone T; release gone; free gone; new a T; root g a; call f; {calls}; return"
  with_tool(() => {
    expect run_declared("returns f; steals f", log) == run_log(log)
  })
}

test "a freed result is a use after free" with scenarios {
  with_tool(() => {
    expect run_declared("returns f", "call f; new a T; release a; free a; return f a") == found("""
      Use after free in f
        This handover comes after the object was freed.
        1 call on 1 object: 1 T
        1 from f
        First at line 5, on T a, which was freed at line 4

      Replayed 5 events on 1 object: 1 use after free.
      """)
  })
}

test "a result that was never created is refused" with scenarios {
  name = each("a", "a_name_of_more_than_sixteen_bytes")
  later = each("", "new {name} T")
  with_tool(() => {
    expect run_declared("returns f", "call g; return g 7; call f; return f {name}; {later}")
      == refused("line 4: {name} was never created by a new")
    expect run_declared("returns *", "call f; return g {name}")
      == refused("line 2: g returns, but f is running")
  })
}

test "a result that only an earlier replay knew is refused" with scenarios {
  with_tool(() => {
    expect run_log("new a T; root g a").exit_code == 0
    expect run_declared("returns f", "call f; return f a")
      == refused("line 2: a was never created by a new")
  })
}

test "an ignored result doesn't change the order of findings that tie" with scenarios {
  declarations = each("", "steals f")
  rest = "call g; call make; new a T; handover a to caller; return;"
    + "call h; call make; new b T; handover b to caller; return"
  with_tool(() => {
    expect run_declared(declarations, "call f; return f b; {rest}")
      == run_log("call f; return f; {rest}")
  })
}

test "a result between a retain and its release is handed over there" with scenarios {
  log = "new a T; root g a; call f; retain a; call get; return get a; release a; return"
  with_tool(() => expect_plain_result(lines(log), "returns get"))
}

// Leaves out what an added handover may change, and divides each line number by `spacing`.
fn comparable(outcome: CommandResult, spacing: Int) -> CommandResult {
  kept = outcome.stdout.lines().filter(line => not line.starts_with("Several objects fit"))
  var words = kept.join(" \n ").split(' ').map(word => "{word}")
  for at in 1..words.size {
    if words[at - 1] == "Replayed" { (words[at], words[at + 1]) = ("", "") }
    if words[at - 1] == "line"
        and words[at].trim_suffix(",").trim_suffix(":").to_int() is some(line) {
      words[at] = "{line.ceil_div(spacing)}"
    }
  }

  CommandResult { ..outcome, stdout: words.join(" ") }
}

fn expect_same_as_written_in(declarations: Str, log: Str) {
  scenarios.write_file("own.txt", declarations)
  scenarios.write_file("written.log", written_in(log, declarations))
  expect comparable(run_command("--ownership own.txt", input: log), spacing: 1)
    == comparable(run_command("written.log"), spacing: 3)
}

test "the report is that of the log with the handovers written in" (seed: u64, length: u8)
    with scenarios {
  with_tool(() => expect_same_as_written_in(any_declarations(seed), any_log(seed, length)))
}

test "the report is that of the log with the handovers written in, for many lives" (seed: u64)
    with scenarios {
  with_tool(() => expect_same_as_written_in(any_declarations(seed), short_lives(seed)))
}

test "of two handovers at one return, the one to the caller is reported first" with scenarios {
  log = each(
    "new v Int; root g v; call main; call wrap; new b Box; store b item v; return; return",
    "new v Int; root g v; call main; call wrap; new b Box; store b item v; return; return;"
      + "checkpoint; retain v; release b",
    "new v Int; root g v; new n None; root none n; call wrap; root h v; return wrap n; release n",
  )
  with_tool(() => expect_same_as_written_in("returns wrap\nsteals wrap\n", lines(log)))
}
