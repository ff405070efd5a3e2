import ./lives { short_lives }
import ./logs { findings_of, getter, named_sites, stored_line }
import ./words { Words }

// Returns the kind and the line of each call that's blamed.
fn blamed(log: Str) -> List<(Kind, Int)> {
  findings_of(log).mismatches.flat_map(m => m.blames.map(b => (b.call.kind, b.call.line)))
}

// Returns the line of each early free, and those of the stores that still held the object.
fn early_frees(log: Str) -> List<(Int, List<Int>)> {
  findings_of(log).early_frees.map(early => (early.free.line, early.holders.map(stored_line)))
}

test "correct programs are clean" {
  log = each(
    "new a T; release a; free a; new a U; root g a",
    "new a T; root g a; new b T; store a next b; store a next null; release b; free b",
    "new a T; root g a; retain a; root g a; release a",
    // A destructor that doesn't clear its fields, two levels deep.
    "new a T; new b T; new c T; store a x b; store b x c; release a; release b; release c;"
      + "free c; free b; free a",
    // An object that points to itself without owning itself.
    "new a T; store a me a; release a; free a",
  )
  expect findings_of(log).is_clean()
}

test "each kind of mistake is blamed" {
  expect blamed("new a T") == [(:new, 1)]
  expect blamed("new a T; free a") == [(:new, 1)]
  expect blamed("new a T; root g a; retain a") == [(:retain, 3)]
  expect blamed("new a T; root g a; release a") == [(:release, 3)]
  expect blamed("new a T; root g a; root h a") == [(:store, 3)]
  expect blamed("new a T; root g a; root g null") == [(:drop, 3)]
  expect blamed("new a T; new b T; store a x b; release a; free a") == [(:drop, 5)]
}

test "what a leaked object holds isn't blamed" {
  expect blamed("new list T; new item T; store list 0 item") == [(:new, 1)]
}

test "an early free names every holder" {
  log = "new a T; root g a; new b T; store a x b; root h b; release b; free b"
  expect early_frees(log) == [(7, [4, 5])]
  expect blamed(log) == [(:store, 5), (:release, 6)]
  expect early_frees("new a T; root g a; free a") == [(3, [2])]
}

const destructor = "new a T; new b T; store a x b; release a; release b; free b"

test "a free is early if a holder whose count was 0 turns out to be in use" {
  use = each(
    "retain a; root g a",
    "retain a",
    "root g a",
    "handover a to pool",
    "new c T; store c x a",
  )
  expect early_frees("{destructor}; {use}") == [(6, [3])]
}

test "a free isn't early if that holder lets go of the pointer, or isn't used again" {
  ending = each(
    "",
    "retain a; release a",
    "retain a; root g a; store a x null",
    "retain a; root g a; new b T; store a x b",
    "free a; new a T; root g a; store a y null",
    "new c T; store c x a; release c",  // As if the program crashed in a nested destructor.
  )
  expect early_frees("{destructor}; {ending}") == []
}

test "a dangling pointer doesn't count for the next object at its address" {
  log = "new a T; root g a; free a; new a T; root h a; root g null"
  expect blamed(log) == [] and early_frees(log) == [(3, [2])]
}

test "a call on a freed object is noted" {
  use = each("retain a", "release a", "free a", "root g a", "store a x null")
  findings = findings_of("new a T; release a; free a; {use}")
  expect findings.stale_uses.map(stale => (stale.call.line, stale.freed_line)) == [(4, 3)]
  expect findings.mismatches.is_empty() and not findings.is_clean()
}

test "a log that makes no sense is refused" {
  expect findings_of("retain a") fails BadLog.never_created(_)
  expect findings_of("new a T; store a x b") fails BadLog.never_created(_)
  expect findings_of(each("new null T", "retain 0x0", "store null x null")) fails BadLog.null_object
  expect findings_of("new a T; new a T") fails BadLog.still_alive(_, 1)
  expect findings_of("call f; return; return") fails BadLog.no_caller
  expect findings_of("call f; call g; return f") fails BadLog.wrong_return(_, _)
}

const make = "call make; new a T; handover a to caller; return"

test "a declared handover is never blamed" {
  log = each(
    make,
    "call main; {make}",
    "call outer; {make}; handover a to caller; return",
    "call f; {make}; call put; handover a from caller; root g a; return; return",
    "call f; {make}; call destroy; release a; free a; return; return",
    "{make}; call lock; retain a; return; call unlock; release a; return",
    "call f; new a T; retain a; handover a to pool; handover a to pool; return",
    "new a T; handover a to pool; call done; handover a from pool; release a; free a; return",
    "call f; new a T; handover a to pool; return; handover a from pool",
  )
  expect findings_of(log).is_clean()
}

test "a handover moves the blame to the function that's at fault" {
  expect blamed("call f; {make}; call leak; retain a; return; release a; return") == [(:retain, 7)]
  expect blamed("{make}; call leak; retain a; return") == [(:retain, 6)]
  expect blamed("call f; {make}; return") == [(:receive, 4)]
  expect blamed("new a T; call put; handover a from caller; return") == [(:receive, 3)]
}

const put = "call put; root g a; return"
const clear = "call clear; root g null; return"
const keep = "call wrap; call keep; handover a from caller; return; return"

test "a function that returns in balance has lost nothing" {
  calls = each("root g a; root g null", "handover a to pool; handover a from pool")
  expect blamed("new a T; call f; {calls}; return") == [(:new, 1)]
  expect findings_of("{make}; call f; {calls}; return").is_clean()
}

test "a holder keeps its reference while others come and go" {
  calls = each(
    "retain a; {put}; {clear}; release a",
    "retain a; {put}; release a; {clear}",
    "root g a; retain a; release a; {clear}",
    "{put}; retain a; {clear}; release a",
    "root g a; retain a; call done; {helper}; root g null; return",
    "retain a; root h a; {put}; call move; root h null; return",
    "retain a; call wrap; call set; {put}; handover a from caller; return; return",
    "retain a; call steal; {helper}; handover a from caller; return",
  )
  expect findings_of("{make}; call f; {calls}; {each("", "return")}").is_clean()
}

test "of several references, the newest that isn't stored is passed on" {
  expect blamed("new a T; {getter}; {keep}") == [(:new, 1), (:receive, 8)]
  expect blamed("{make}; {keep}; {each("", "checkpoint")}; {getter}; {keep}")
    == [(:receive, 7), (:receive, 17)]
  expect blamed("{make}; {getter}; {keep}; {keep}") == [(:receive, 16)]
  expect blamed("{make}; call f; retain a; {put}; {keep}; return") == [(:receive, 12)]
  expect blamed("{make}; call f; retain a; {keep}; release a; return") == [(:receive, 9)]

  (x, y) = each(("x", "y"), ("y", "x"))
  both = "new b T; store b {x} null; store b {y} null; call put; store b x a; store b y a; return"
  expect blamed("{make}; {getter}; {both}; release b; call dealloc; free b; return")
    == [(:drop, 18), (:drop, 18)]
}

test "a loop that loses a reference in each turn is blamed for each" {
  (way_in, way_out) =
    each(("root g a", "root g null"), ("handover a to pool", "handover a from pool"))
  turn = "{getter}; call put; {way_in}; return; call take; {way_out}; return;"
  expect blamed("new a T; root first a; {turn.repeat(5)}").map(((_, line)) => line)
    == [11, 21, 31, 41, 51]
}

test "a reference from before a checkpoint is matched by the first call that passes it on" {
  expect late("new a T; checkpoint; {keep}; {keep}") == [(1, 5)]
}

test "handing over a borrowed reference is a missing retain" {
  rooted = "new a T; root g a"
  expect blamed("{rooted}; call get; handover a to caller; return; release a") == [(:give, 4)]
  expect blamed("{rooted}; call put; handover a from caller; root h a; return") == [(:give, 4)]
  expect blamed("{rooted}; handover a to pool") == [(:give, 3)]
}

test "an owner can't hand back more than it has" {
  expect blamed("new a T; root g a; handover a from pool; release a") == [(:release, 4)]
}

test "whoever was handed an object is its holder" {
  expect early_frees("new a T; handover a to pool; release a; free a") == [(4, [2])]
  expect early_frees("{make}; free a") == [(5, [3])]

  reused = "new a T; handover a to pool; free a; new a T; handover a from pool; root g a"
  expect blamed(reused) == []
}

test "the top level has no caller to hand over to" {
  expect findings_of("new a T; handover a {each("to", "from")} caller") fails BadLog.no_caller
}

// Frees `a` after a log and then uses it. Returns the kind and the function of its suspect.
fn suspect(log: Str) -> Text? {
  found = try findings_of("{log}; free a; retain a").stale_uses[0].suspect
  "{found.kind.name} in {Words.text(found.function)}"
}

const helper = "call helper; release a; return"

test "a suspect takes a reference that a caller created, retained or was handed" {
  owned = each(
    "new a T",
    "call f; new a T; release a; retain a",
    "call f; {make}",
    "new a T; handover a to pool; call f; handover a from pool",
  )
  expect suspect("{owned}; {each("", "call g; call h")}; {helper}") == "release in helper"
  expect findings_of("{owned}; {helper}; free a").is_clean()
}

test "the suspect is the last such call, of any kind" {
  expect suspect("{make}; retain a; {helper}; call last; release a") == "release in last"
  expect suspect("new a T; call f; handover a to pool; return") == "give in f"
  expect suspect("new a T; call f; call steal; handover a from caller; release a") == "give in f"
}

test "a call that took some other reference isn't a suspect" {
  log = each(
    "call f; new a T; {helper}; return",
    "call f; new a T; return; {helper}",
    "new a T; root g a; root g null; {helper}",
    "new a T; release a; {helper}; call f; retain a",
  )
  expect suspect(log) is none
}

test "a free pairs a handed reference last, however near it is" {
  inner = "call f; release a; call g"
  expect suspect("new a T; {inner}; release a; {getter}") == "release in g"
  expect suspect("call make; new a T; return; {inner}; {getter}; {helper}") is none
}

test "a checkpoint after a helper's release clears it, and its caller is blamed" {
  expect suspect("{make}; checkpoint; {helper}") == "release in helper"
  expect suspect("{make}; {helper}; checkpoint") is none
  expect blamed("{make}; {helper}; release a") == [(:release, 6)]
  expect blamed("{make}; {helper}; checkpoint; release a") == [(:release, 9)]
}

test "a suspect outlasts a checkpoint, a return and a second free" {
  uses = findings_of("call f; {make}; {helper}; free a; checkpoint; return; free a; store a x null")
  expect uses.stale_uses.map(stale => stale.suspect?.kind) == [:release, :release]
}

// Returns the line of each late call, and that of its partner.
fn late(log: Str) -> List<(Int, Int)> {
  findings_of(log).late_calls.map(call => (call.blame.call.line, call.partner.line))
}

test "a checkpoint finds a mismatch that's gone by the end" {
  expect late("new a T; checkpoint; checkpoint; release a; free a") == [(1, 4)]
  expect late("new a T; root g a; root h a; checkpoint; root h null") == [(3, 5)]
  expect not findings_of("new a T; checkpoint; root g a").is_clean()
}

test "a checkpoint finds a handed reference whose receiver has returned" {
  expect late("call f; {make}; return; checkpoint; release a") == [(4, 8)]
  expect late("call f; {make}; checkpoint; return; checkpoint; release a") == [(4, 9)]
  expect late("call f; {make}; checkpoint; return; release a") == []
}

test "a checkpoint doesn't repeat a leak, or move its blame" {
  log = "call f; new a T; root g a; call leak; retain a; return; checkpoint; retain a; release a"
  expect blamed("{log}; checkpoint") == [(:retain, 5)] and late("{log}; checkpoint") == []
}

test "counts that match at a checkpoint are clean, however their calls are spread" {
  log = each(
    "call f; new a T; call g; root g a; checkpoint; return; return",
    "new a T; root g a; root h a; call f; retain a; checkpoint",
    "call f; {make}; checkpoint; release a; free a; return",
    "new a T; handover a to pool; checkpoint; handover a from pool; checkpoint; release a",
  )
  expect findings_of(log).is_clean()
}

test "a retain only pairs with the store before it if their function holds a handed reference" {
  expect blamed("{make}; root g a;; retain a") == []
  expect blamed("{make}; retain a; root g a; retain a") == [(:retain, 5)]
  expect blamed("{make}; root g a; retain a; retain a") == [(:retain, 7)]
  expect blamed("{make}; root g a; checkpoint; retain a") == [(:retain, 7)]
  expect blamed("new a T; root g a; retain a") == [(:retain, 3)]
  expect blamed("{make}; call f; retain a; root g a; retain a") == [(:retain, 8)]
  expect blamed("{make}; release a; retain a; root g a; retain a") == [(:retain, 8)]
}

test "a handed reference that was released after another function's call isn't held" {
  log = "{make}; call f; retain a; return; release a; retain a; root g a; retain a"
  expect blamed(log) == [(:retain, 6), (:retain, 11)]
}

test "a store and its retain can come in either order, even if that's the only reference" {
  start = "{make}; {helper}"
  expect named_sites("{start}; root g a; retain a; {clear}")
    == named_sites("{start}; retain a; root g a; {clear}")
}

test "a store that ends the log uses the handed reference" {
  expect blamed("new a T; {getter}; root g a") == [(:new, 1)]
}

test "a handed reference is found behind many other calls" {
  unmatched = "call f; retain a; return;".repeat(100)
  expect not blamed("{make}; {unmatched} root g a; retain a").has((:retain, 306))
  expect blamed("new a T; {unmatched} root g a; retain a").has((:retain, 303))
}

test "with a handed reference, a store and its retain can come in either order" (seed: u64) {
  expect named_sites(short_lives(seed, :store_first))
    == named_sites(short_lives(seed, :retain_first))
}

const boxed = "{make}; new b T; retain a; store b x a"

test "a release waits for the free of a holder whose count was already 0" {
  calls = each(
    "release b; release a; call log; return",
    "release b; release a; retain b; call log; return; release b",
    "release b; release a; root g a; retain a",
    "release b; release a; root g a",
    "release b; retain a; release a; release a; call log; return",
  )
  expect findings_of("{boxed}; {calls}; free b").is_clean()
}

test "a release that moves doesn't make its caller's calls pair" {
  calls = "handover a from caller; release b; release a; release a; handover a to caller"
  expect findings_of("call f; {boxed}; {calls}; free b; retain a").is_clean()
}

test "a release doesn't wait for a holder that had a count, or past a checkpoint" {
  calls = each(
    "release a; release b; free b",
    "release b; retain b; release a; release b; free b",
    "release b; release a; checkpoint; free b",
    "release b; release a; call log; return; store b x null; free b",
    "release b; release a; call other; free b; return",
  )
  expect blamed("{boxed}; {calls}").map(((kind, _)) => kind) == [:drop]
}

// Returns the line of the store that closed each leaked cycle, and the cycle's size.
fn leaked_cycles(log: Str) -> List<(Int, Int)> {
  findings_of(log).cycles.map(cycle => (cycle.store.line, cycle.size))
}

const pair = "new a T; new b T; store a x b; store b x a"

test "a cycle that no root reaches is reported once, at the store that closed it" {
  expect leaked_cycles(pair) == [(4, 2)]
  expect leaked_cycles("new tail T; {pair}; store a y tail") == [(5, 2)]
  expect leaked_cycles("{pair}; new c T; store c me c") == [(4, 2), (6, 1)]
}

test "a cycle that something else holds isn't reported" {
  holder = each(
    "root g a",
    "handover a to pool",
    "call f; handover a from caller",
    "new c T; root g c; store c x a",
    "",  // The retain is blamed instead.
  )
  expect leaked_cycles("{pair}; retain a; {holder}") == []
}
