// The findings that --ignore leaves out of the report. An early free is never one of them, since it
// has to be reported (rule 3 in NOTES.md).
import ./calls { Calls }
import ./findings { Findings }
import ./ledger { Call }
import ./ownership { matches }
import ./words { Word, Words, no_word }

// How many calls are left out in each function, in the order of each function's earliest.
pub type Ignored { pub readonly counts: Map<Word, Int> }
  // The top level is no function.
  claim not @counts.has(no_word)

pub fn Ignored.new(names: [List<u8>], findings: Findings, calls: Calls) -> Ignored {
  claim if names.is_empty() { result.counts.is_empty() }

  if names.is_empty() { return Ignored { counts: Map() } }
  var counts = Map<Word, Int>()
  for call in findings.blamed_calls() {
    function = calls.function(call.stack)
    if function != no_word { counts.increment(function) }
  }

  counts.retain((function, _) => is_named(function, names))
  Ignored { counts }
}

fn is_named(function: Word, names: [List<u8>]) -> Bool {
  spelling = Words.spelling(function)
  names.any(name => matches(name, spelling))
}

pub fn Ignored.has(self, call: Call, calls: Calls) -> Bool {
  @counts.has(calls.function(call.stack))
}

pub spec fn Ignored.faults_left(self, findings: Findings, calls: Calls) -> Int {
  findings.early_frees.size
    + findings.stale_uses.count(stale => @leaves(stale.call, calls))
    + findings.mismatches.count(found => found.blames.any(blame => @leaves(blame.call, calls)))
    + findings.cycles.count(cycle => @leaves(cycle.store, calls))
    + findings.late_calls.count(late => @leaves(late.blame.call, calls))
}

spec fn Ignored.leaves(self, call: Call, calls: Calls) -> Bool {
  not @counts.has(calls.innermost(call.stack))
}

// Whether no finding is left to print.
pub fn Ignored.has_all(self, findings: Findings, calls: Calls) -> Bool {
  claim result == (@faults_left(findings, calls) == 0)
  claim if @counts.is_empty() and every mismatch in findings.mismatches { mismatch.is_exact() } {
    result == (findings.fault_count() == 0)
  }

  findings.early_frees.is_empty()
    and findings.stale_uses.all(stale => @has(stale.call, calls))
    and findings.mismatches.all(mismatch => mismatch.blames.all(blame => @has(blame.call, calls)))
    and findings.cycles.all(cycle => @has(cycle.store, calls))
    and findings.late_calls.all(late => @has(late.blame.call, calls))
}
