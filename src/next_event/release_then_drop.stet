// A release that comes before the drop that it's for.
//
// In a function that holds a handed reference, a release pairs as though it came just after that
// function's drop, if that's the very next event or the free of a holder that was already dying.
// That can't be known at the release, so it takes three steps:
//
// 1. The parser calls a release a `before_drop` if a store or a free is next, or the batch's end
//    (announcing.stet). `next_drop` works out whether that event may drop the same object.
// 2. If it may, or any holder is dying, `release_movably` pairs the release as usual, and remembers
//    its partner. It's kept in `noted` until the notebook is emptied, and then among the candidates
//    (release_candidates.stet).
// 3. `after_drop` moves the release to the drop, and gives its first partner back. That's done in
//    the notebook if it can be, and otherwise in the ledger (release_in_ledger.stet).
part of books

// Whether the very next event after a release may drop its object.
pub type NextDrop = no_drop | at_line(Int) | not_read_yet

// A movable release whose partner was in the notebook, with its object's numbers just after it.
type NotedRelease { object: Address, event: Event, partner: NoteId, count: Int, references: u32 }

type Movables {
  noted: List<NotedRelease> = [],  // These are newer than all that are posted.
  posted: Candidates = Candidates.new(),
  newest_object: Address = null,
  newest_line: Int = 0,
  next_drop: NextDrop = :no_drop,  // The newest one's.
}

pub inline fn Books.next_drop(
  edit self,
  release: Event,
  batch: Batch,
  objects: [Address],
) -> NextDrop {
  object = objects[release.object]
  if @heap.object(object).references == 0 { return :no_drop }
  next = batch.event_after(release) else return :not_read_yet
  if next.action != :free {
    holder = if next.action == :root { null } else { objects[next.holder()] }
    if next.action == :store and not @heap.object(holder).is_alive() { return :no_drop }
    slot = @heap.field(holder, batch.fields[next.field()])
    if @heap.slot(slot).target != object { return :no_drop }
  }

  :at_line(@position.line(next.line))
}

// Deals with a release that ended a batch, now that the next event is known. That event's line is
// given if it may drop a reference.
pub fn Books.resume_release(edit self, first_drop: Line?) {
  if @movables.next_drop != :not_read_yet { return }
  @movables.next_drop = if first_drop is some(line) {
    :at_line(@position.line(line))
  } else {
    :no_drop
  }
}

inline fn Books.may_move(
  edit self,
  object: Address,
  release: Event,
  next_drop: NextDrop,
  runs: [Run],
) -> Bool {
  (next_drop != :no_drop or @dying.has_any())
    and @heap.object(object).references > 0
    and @holds_handed(object, release.run, runs) != false
}

// Whether a retain and its release would change nothing.
pub inline fn Books.can_skip_borrow(self, address: Address) -> Bool {
  object = @heap.object(address)
  object.is_alive_without_account() and not (@dying.has_any() and is_note(object.newest_note))
}

// Whether an event is the very next one after a movable release of an object.
inline fn Books.follows_release(self, object: Address, event: Event) -> Bool {
  @movables.next_drop == :at_line(@position.line(event.line)) and @movables.newest_object == object
}

fn Books.release_movably(
  edit self,
  object: Address,
  event: Event,
  next_drop: NextDrop,
  runs: [Run],
) {
  proved require @is_balanced(), @is_alive(object)
  claim @is_balanced()

  if @notebook.partner(@heap.object(object), event.run) is none { @tidy_notes(object, event, runs) }
  if @holds_handed(object, event.run, runs) == true
      and @notebook.take_partner(edit @heap.object(object), event.run) is some(partner) {
    @lower_count(object, event)
    (count, references) = (@heap.object(object).count, @heap.object(object).references)
    if not @dying.has_any() { @movables.noted.clear() }
    @movables.noted.push(NotedRelease { object, event, partner, count, references })
    @after_movable(object, event, next_drop)
    return @after_notes(object, runs)
  }

  @post_movables(event.line, runs)
  @post_notes_of(object, event, runs)
  account = @open_account(object)
  call = @call(@note_for(object, :release, event), runs)
  @lower_count(object, event)
  if @ledger.record_movable(account, call, @position.calls) is some(release) {
    @keep_movable(object, release, @heap.object(object).references)
    @after_movable(object, event, next_drop)
  }

  @after_posting(object)
}

// Drops the notes that are sure to cancel. Unless just one up is left, the rest go to the ledger.
fn Books.tidy_notes(edit self, object: Address, event: Event, runs: [Run]) {
  proved require @is_balanced(), @is_alive(object)
  claim @is_balanced(), @only_posts(old self, object)

  @take_notes(object, event.line, runs)
  if @taken.size != 1 or not @notebook.note(@taken[0]).is_up() { return @post_taken(object, runs) }
  _ = @add_note(object, @notebook.note(@taken[0]))
  @taken.clear()
}

inline fn Books.after_movable(edit self, object: Address, release: Event, next_drop: NextDrop) {
  @movables.newest_line = @position.line(release.line)
  (@movables.newest_object, @movables.next_drop) = (object, next_drop)
  if @dying.revived.is_empty() { return }
  for holder in replace(edit @dying.revived, Set()) {
    if @heap.object(holder).count > 0 { @heap.object(holder).dying_line = not_dying }
  }
}

// Tells the ledger about the noted releases that can still be moved.
fn Books.post_movables(edit self, now: Line, runs: [Run]) {
  claim @ledger.keeps_gaps(old @ledger)

  earliest = min(@dying.first_line, @movables.newest_line)
  for at in 0..@movables.noted.size {
    NotedRelease { object, event, partner, count, references } = @movables.noted[at]
    if runs[Int(event.run)].last_line < now or @position.line(event.line) < earliest { continue }

    up = @call(@notebook.note(partner), runs)
    call = @call(Note { ..note_of(:release, event), is_shared: true }, runs)
    step = Step {
      call: up,
      frame: @position.calls.frame(),
      loose_count: count + 1 - Int(references),
    }

    release = @ledger.add_movable(call, step, @origin(partner, runs))
    @keep_movable(object, release, references)
  }

  @movables.noted.clear()
}

fn Books.keep_movable(edit self, object: Address, release: MovableRelease, references: u32) {
  claim @ledger.keeps_gaps(old @ledger)

  @movables.posted.add(object, release, references, @position.calls)
  @ledger.forget(edit @movables.posted.expired)
}

// No release moves past a checkpoint.
fn Books.forget_movables(edit self) {
  claim @ledger.keeps_gaps(old @ledger)

  @movables.noted.clear()
  @movables.posted.clear()
  @ledger.forget(edit @movables.posted.expired)
}

// The running function has dropped a reference. If its release came first, this pairs the two.
// `dying_line` is that of the holder, if the event frees it.
pub inline fn Books.after_drop(
  edit self,
  object: Address,
  dying_line: Int,
  event: Event,
  runs: [Run],
) {
  proved require @is_balanced(), @is_alive(object)
  claim @is_balanced(), @only_posts(old self, object)

  if @movables.newest_line < dying_line and not @follows_release(object, event) { return }
  since = max(min(dying_line, @movables.newest_line), @heap.object(object).created_line)
  if not @move_noted(object, since, event) { @move_posted(object, since, event, runs) }
}

// If the object has had no other call since the release, its partner just replaces the drop's note.
fn Books.move_noted(edit self, object: Address, since: Int, event: Event) -> Bool {
  proved require @is_balanced(), @is_alive(object)
  claim @is_balanced(), @only_posts(old self, object)

  last = @movables.noted.last() else return false
  drop = @notebook.partner(@heap.object(object), event.run) else return false
  partner = @notebook.note(last.partner)
  if last.object != object
      or partner.open_in != u32(event.run)
      or not @position.line(partner.line) < since <= @position.line(last.event.line)
      or @notebook.note(drop).older != partner.older
      or @heap.object(object).has_account() {
    return false
  }

  _ = @notebook.take_partner(edit @heap.object(object), event.run)
  _ = @add_note(object, partner)
  @movables.noted.pop()
  true
}

fn Books.move_posted(edit self, object: Address, since: Int, event: Event, runs: [Run]) {
  proved require @is_balanced(), @is_alive(object)
  claim @is_balanced(), @only_posts(old self, object)

  @post_movables(event.line, runs)
  @position.go_to(runs, event.run)
  moved = @movables.posted.take_since(object, since, @position.calls) else return
  @post_notes_of(object, event, runs)
  account = @open_account(object)
  @ledger.move_release(account, moved, @position.calls)
  if @ledger.is_late(moved.partner) {
    at = @late_calls.find_last_where(late => late.partner == moved.call)
    _ = @late_calls.remove(at else panic("a late call wasn't collected"))
  }

  // Later calls may have gone without the partner that's now back.
  while @ledger.can_retry(account, moved.partner.call.line, @position.calls) {
    if @ledger.retry(account, @position.calls) is some(release) {
      @keep_movable(object, release, @heap.object(object).references)
    }
  }

  @after_posting(object)
}
