// Keeps the releases that may yet turn out to be for a drop, and chooses the one that a drop moves.
// release_then_drop.stet has the rule.
import ../addresses { Address }
import ../calls { Calls, Frame }
import ../ledger { MovableRelease }

// A drop chooses among this many, so that freeing a large holder doesn't take quadratic time.
const max_searched = 8

// One function's releases of each object, oldest first. Those that took a handed reference are kept
// apart, so that no number of borrows can hide them.
type Made { frame: Frame, by_object: Map<(Address, Bool), Deque<MovableRelease>> = Map() }

pub type Candidates {
  made: List<Made> = [],  // The innermost function's are last.
  // These can't move any more, so the ledger may forget them.
  pub expired: List<MovableRelease> = [],
}

pub fn Candidates.new() -> Candidates { Candidates {} }

// Only one release can move for each reference that there is to drop.
pub fn Candidates.add(
  edit self,
  object: Address,
  release: MovableRelease,
  references: Int,
  calls: Calls,
) {
  @leave_returned(calls)
  if @made.last()?.frame != calls.frame() { @made.push(Made { frame: calls.frame() }) }
  key = (object, release.partner.call.kind == :receive)
  edit same = @made[@made.size - 1].by_object.get_or_insert(key, Deque())
  same.push_back(release)
  if same.size > references + max_searched and same.pop_front() is some(oldest) {
    @expired.push(oldest)
  }
}

// Of those that the running function made at a line or after it, takes the one with the oldest
// partner. That's the partner that would be left if they had all come after the drop.
pub fn Candidates.take_since(
  edit self,
  object: Address,
  line: Int,
  calls: Calls,
) -> MovableRelease? {
  @leave_returned(calls)
  edit own = try @made.last()
  if own.frame != calls.frame() { return none }
  var choices = List<(Int, Bool, Int)>()
  for took_handed in [false, true] {
    same = own.by_object.get((object, took_handed)) else continue
    for at in reverse max(same.size - max_searched, 0)..same.size {
      if same[at].call.line >= line { choices.push((same[at].partner.call.line, took_handed, at)) }
    }
  }

  // Of two drops on one line, the older went to the later release.
  (_, took_handed, chosen) = try choices.min_by(choice => choice.0)
  edit same = own.by_object[(object, took_handed)]
  release = same[chosen]
  for at in chosen + 1..same.size { same[at - 1] = same[at] }
  same.pop_back()
  release
}

pub fn Candidates.clear(edit self) {
  while not @made.is_empty() { @leave() }
}

fn Candidates.leave_returned(edit self, calls: Calls) {
  while @made.last() is some(last) and calls.has_returned(last.frame) { @leave() }
}

fn Candidates.leave(edit self) {
  for _, same in @made.remove(@made.size - 1).by_object {
    for release in same { @expired.push(release) }
  }
}
