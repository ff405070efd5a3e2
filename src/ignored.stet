// The findings that --ignore leaves out of the report. An early free is never one of them, since it
// has to be reported (rule 3 in NOTES.md).
import ./calls { Calls }
import ./findings { Findings, StaleUse }
import ./ledger { Call, Kind }
import ./ownership { matches }
import ./words { Word, Words, no_word }

pub type Ignored {
  pub readonly functions: Set<Word> = Set(),  // Those in the findings that a NAME matches.

  // How many calls are left out in each function, in the order of each function's earliest.
  pub readonly counts: Map<Word, Int> = Map(),

  // The groups of uses after free that are printed, since one of their suspects isn't ignored.
  caused_elsewhere: Set<(Kind, Word, Word)> = Set(),
}
  // The top level is no function.
  claim not @functions.has(no_word)

pub fn Ignored.new(names: [List<u8>], findings: Findings, calls: Calls) -> Ignored {
  claim if names.is_empty() { result.functions.is_empty() }

  if names.is_empty() { return Ignored {} }
  var functions = Set.of(findings.blamed_calls(_ => true).map(call => calls.function(call.stack)))
  functions.extend(findings.stale_uses.filter_map(stale => stale.suspect?.function))
  functions.retain(function => function != no_word)
  functions.retain(function => is_named(function, names))

  var ignored = Ignored { functions }
  for stale in findings.stale_uses {
    if not ignored.has_suspect(stale) { ignored.caused_elsewhere.add(stale.call.group(calls)) }
  }

  left_out = findings.blamed_calls(stale => ignored.has_stale_use(stale, calls))
  for call in left_out {
    if ignored.has(call, calls) { ignored.counts.increment(calls.function(call.stack)) }
  }

  ignored
}

fn is_named(function: Word, names: [List<u8>]) -> Bool {
  spelling = Words.spelling(function)
  names.any(name => matches(name, spelling))
}

pub fn Ignored.has(self, call: Call, calls: Calls) -> Bool {
  @functions.has(calls.function(call.stack))
}

pub fn Ignored.has_stale_use(self, stale: StaleUse, calls: Calls) -> Bool {
  @has(stale.call, calls) and not @caused_elsewhere.has(stale.call.group(calls))
}

fn Ignored.has_suspect(self, stale: StaleUse) -> Bool {
  suspect = stale.suspect else return true
  @functions.has(suspect.function)
}

pub spec fn Ignored.faults_left(self, findings: Findings, calls: Calls) -> Int {
  findings.early_frees.size
    + findings.stale_uses.count(stale => @leaves(stale.call, calls))
    + findings.stale_uses.count(
      stale => stale.suspect is some(by) and not @functions.has(by.function)
    )
    + findings.mismatches.count(found => found.blames.any(blame => @leaves(blame.call, calls)))
    + findings.cycles.count(cycle => @leaves(cycle.store, calls))
    + findings.late_calls.count(late => @leaves(late.blame.call, calls))
}

spec fn Ignored.leaves(self, call: Call, calls: Calls) -> Bool {
  not @functions.has(calls.innermost(call.stack))
}

// Whether no finding is left to print.
pub fn Ignored.has_all(self, findings: Findings, calls: Calls) -> Bool {
  claim result == (@faults_left(findings, calls) == 0)
  claim if @functions.is_empty() and every mismatch in findings.mismatches { mismatch.is_exact() } {
    result == (findings.fault_count() == 0)
  }

  findings.early_frees.is_empty()
    and findings.stale_uses.all(stale => @has(stale.call, calls) and @has_suspect(stale))
    and findings.mismatches.all(mismatch => mismatch.blames.all(blame => @has(blame.call, calls)))
    and findings.cycles.all(cycle => @has(cycle.store, calls))
    and findings.late_calls.all(late => @has(late.blame.call, calls))
}
