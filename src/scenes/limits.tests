// The limits that README.md lists. A change that lifts one should take it off that list too.
import server/scenarios { run_command }
import ../main { make_row, passed, refused, run_declared, run_log, with_tool }

test "an empty log is clean" with scenarios {
  with_tool(() => {
    expect run_command("", input: "")
      == passed("Replayed 0 events on 0 objects: every count matches its references.")
  })
}

test "a last line that was cut short is refused, unless it still makes sense" with scenarios {
  with_tool(() => {
    expect run_command("", input: "new a Row\nrelease")
      == refused("line 2: expected release OBJECT [SITE]")
    expect run_command("", input: "new a Row\nrelease a ro").exit_code == 0
  })
}

test "a misspelled caller is taken for an owner" with scenarios {
  with_tool(() => {
    expect run_log("call f; call make; new a Row; handover a to calller; return; return")
      == passed("""
        Handed over and still held, so not blamed: 1 by calller.
        Replayed 6 events on 1 object: every count matches its references.
        """)
  })
}

test "a second --ownership replaces the first" with scenarios {
  log = "call f; call make; new a Row; return; return"
  with_tool(() => {
    scenarios.write_file("first.txt", "returns make\n")
    scenarios.write_file("second.txt", "returns other\n")
    expect run_log(log, "--ownership first.txt") != run_log(log)
    expect run_log(log, "--ownership first.txt --ownership second.txt") == run_log(log)
  })
}

test "the caller is blamed if a function retains what it should have stolen" with scenarios {
  log = "call f; new a Row f.c:1; call list_set; retain a; root g a; return; return"
  with_tool(() => {
    expect run_declared("steals list_set", log).stdout.starts_with("Missing release in f (f.c:1)\n")
  })
}

test "an ignored leak absorbs a later extra release, and hides a cycle that it holds"
    with scenarios {
  log = each(
    "call init; new a T; root g a; retain a; return; checkpoint; call work; release a; return",
    "call init; new m Module; return; call work; new a Node; new b Node; store a next b;"
      + "store b next a; retain a; store m last a; return",
  )
  with_tool(() => {
    outcome = run_log(log, "--ignore init")
    expect outcome.exit_code == 0 and outcome.stdout.starts_with("Ignored: 1 in init.\n")
  })
}

test "handed references that a running function holds never fail the run" with scenarios {
  with_tool(() => {
    expect run_log("call main; {make_row}") == passed("""
      Handed over and still held, so not blamed: 1 by main.
      Replayed 5 events on 1 object: every count matches its references.
      """)
  })
}
