// The findings that --ignore leaves out of the report. An early free is never one of them, since it
// has to be reported (rule 3 in NOTES.md).
import ./calls { Calls }
import ./findings { Findings }
import ./ledger { Call }
import ./ownership { matches }
import ./words { Word, Words, no_word }

// How many calls are left out in each function, in the order of each function's earliest.
pub type Ignored { pub readonly counts: Map<Word, Int> }

pub fn Ignored.new(names: [List<u8>], findings: Findings, calls: Calls) -> Ignored {
  if names.is_empty() { return Ignored { counts: Map() } }
  var counts = Map<Word, Int>()
  for call in findings.blamed_calls() { counts.increment(calls.function(call.stack)) }
  counts.retain((function, _) => function != no_word and is_named(function, names))
  Ignored { counts }
}

fn is_named(function: Word, names: [List<u8>]) -> Bool {
  spelling = Words.spelling(function)
  names.any(name => matches(name, spelling))
}

pub fn Ignored.has(self, call: Call, calls: Calls) -> Bool {
  @counts.has(calls.function(call.stack))
}

// Whether no finding is left to print.
pub fn Ignored.has_all(self, findings: Findings, calls: Calls) -> Bool {
  findings.early_frees.is_empty()
    and findings.stale_uses.all(stale => @has(stale.call, calls))
    and findings.mismatches.all(mismatch => mismatch.blames.all(blame => @has(blame.call, calls)))
    and findings.cycles.all(cycle => @has(cycle.store, calls))
    and findings.late_calls.all(late => @has(late.blame.call, calls))
}
