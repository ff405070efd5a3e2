// What a replay finds, before it's put into words.
import ./addresses { Address }
import ./ledger { Blame, Call }
import ./suspects { Suspect }
import ./words { Word }

// One object. Its address may be used again, but its `created_line` is its own.
pub data Subject { address: Address, type_name: Word, created_line: Int }

// An object whose count differed from its references when it was freed, or when the log ended.
pub data Mismatch {
  subject: Subject,
  count: Int,
  references: Int,
  freed_line: Int?,
  blames: List<Blame>,
}

// There's one call for each step of the gap, and each goes the gap's way.
pub spec fn Mismatch.is_exact(self) -> Bool {
  gap = @count - @references
  gap != 0
    and @blames.size == gap.abs()
    and every blame in @blames { blame.call.kind.sign == gap.sign() }
}

pub type Holder =
  | field(Subject, stored: Call)
  | root(stored: Call)
  | owner(given: Call)
  | function(received: Call)

// An object that was freed while something still referred to it.
pub data EarlyFree { subject: Subject, free: Call, holders: List<Holder> }

// A call on an object that had been freed.
pub data StaleUse { subject: Subject, call: Call, freed_line: Int, suspect: Suspect? }

// A call that made a count differ at a checkpoint, though its partner came afterward.
pub data LateCall { subject: Subject, blame: Blame, partner: Call }

// Objects that only held each other when the log ended. `store` is the one that closed the cycle,
// and `subject` is what it stored.
pub data Cycle { subject: Subject, store: Call, size: Int }

pub data Checkpoint { line: Int, name: Word }

pub data Findings {
  mismatches: List<Mismatch> = [],
  early_frees: List<EarlyFree> = [],
  stale_uses: List<StaleUse> = [],
  late_calls: List<LateCall> = [],
  cycles: List<Cycle> = [],
  checkpoints: List<Checkpoint> = [],
  event_count: Int = 0,
  object_count: Int = 0,

  // How many handed references each owner or running function had at the end. These aren't faults.
  still_held: Map<Word, Int> = Map(),
  // How many returns of each declared function several objects fit. These aren't faults either.
  undecided: Map<Word, Int> = Map(),
}

pub spec fn Findings.fault_count(self) -> Int {
  @mismatches.size + @early_frees.size + @stale_uses.size + @late_calls.size + @cycles.size
}

pub fn Findings.is_clean(self) -> Bool {
  claim result == (@fault_count() == 0)

  @mismatches.is_empty()
    and @early_frees.is_empty()
    and @stale_uses.is_empty()
    and @late_calls.is_empty()
    and @cycles.is_empty()
}

// Returns the call of every finding but the early frees, each once, in the log's order. Of the uses
// after free, it only has those that are wanted.
pub fn Findings.blamed_calls(self, is_wanted: fn(StaleUse) -> Bool) -> List<Call> {
  var calls = @late_calls.map(late => late.blame.call)

  // Only a store can be under two headings, by being late and also closing a cycle.
  late_stores = Set.of(calls.filter(call => call.kind == :store).map(call => call.line))
  for cycle in @cycles {
    if not late_stores.has(cycle.store.line) { calls.push(cycle.store) }
  }

  for stale in @stale_uses {
    if is_wanted(stale) { calls.push(stale.call) }
  }

  for mismatch in @mismatches {
    for blame in mismatch.blames { calls.push(blame.call) }
  }

  calls.sort_by_int(call => call.order())
  calls
}

pub fn Findings.checkpoint_after(self, line: Int) -> Checkpoint? {
  @checkpoints.get(@checkpoints.partition_point(checkpoint => checkpoint.line < line))
}
