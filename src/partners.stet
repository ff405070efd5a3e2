// Says when two notes are sure to be paired with each other, whatever else the object has.
import ./batch { Line, Run, RunId }
import ./notebook { Note, no_note }

// `first` and `second` are neighbors in an object's notes. `before` is the line of the note before
// them, or 0. `after` is that of the note after them, or the line that the replay has reached.
pub inline fn are_partners(
  first: Note,
  second: Note,
  before: Line,
  after: Line,
  runs: [Run],
) -> Bool {
  claim if result { first.is_up() != second.is_up() }

  if first.is_up() == second.is_up() { return false }

  // Within a run, calls pair up as brackets do.
  if first.is_up() and first.run == second.run { return true }

  // When a run ends, what it has left cancels, so two that are alone in it pair with each other.
  (shared, around_second) = nearest_caller(second.run, at_most: first.run, runs)
  if before < runs[Int(shared)].first_line and runs[Int(shared)].last_line < after { return true }

  // What one call leaves, the next call from the same run can take, if it's an up and then a down.
  if not first.is_up() or shared == first.run or shared == second.run { return false }
  (_, around_first) = nearest_caller(first.run, at_most: shared, runs)
  before < runs[Int(around_first)].first_line and runs[Int(around_second)].last_line < after
}

// The same for the newest two of a freed object's notes, which add up to nothing. A free pairs the
// innermost calls first, apart from handed references.
pub inline fn are_last_partners(first: Note, second: Note, before: Line, runs: [Run]) -> Bool {
  if first.is_up() == second.is_up() { return false }
  if before == 0 { return true }

  (shared, _) = nearest_caller(second.run, at_most: first.run, runs)
  before < runs[Int(shared)].first_line and first.kind != :receive and second.kind != :receive
}

// Whether the ledger has to see two partners, in case they're a loss. `loose_count` is the object's
// gap just before them.
pub inline fn may_be_loss(first: Note, second: Note, loose_count: Int, runs: [Run]) -> Bool {
  if first.run == second.run { return false }
  if second.is_up() { return second.kind is :drop | :receive and loose_count > 0 }
  is_outside = second.run < first.run or runs[Int(first.run)].last_line < second.line
  first.kind == :receive and first.twin != no_note and is_outside
}

// Goes from a run to its callers until one isn't later than `at_most`. Returns that one, and the
// one before it.
inline fn nearest_caller(from: RunId, at_most: RunId, runs: [Run]) -> (RunId, RunId) {
  var run = from, callee = from
  while run > at_most { (run, callee) = (runs[Int(run)].caller, run) }
  (run, callee)
}
