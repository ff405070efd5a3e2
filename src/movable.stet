// In a function that holds a handed reference, a release pairs as though it came just after that
// function's drop, if that's the very next event or the free of a holder that was already dying.
//
// That can't be known at the release. So it pairs as usual, and the drop moves it and gives its
// first partner back.
part of books

// A movable release whose partner was in the notebook, with its object's numbers just after it.
type NotedRelease { object: Address, event: Event, partner: NoteId, count: Int, references: u32 }

type Movables {
  noted: List<NotedRelease> = [],  // These are newer than all that are posted.
  posted: Releases = Releases.new(),
  newest_object: Address = null,
  newest_line: Int = 0,
  drop_line: Int? = 0,  // The newest one's.
}

inline fn Books.may_move(
  edit self,
  object: Address,
  release: Event,
  drop_line: Int?,
  runs: [Run],
) -> Bool {
  (drop_line != 0 or @dying.has_any())
    and @heap.object(object).references > 0
    and @holds_handed(object, release.run, runs) != false
}

// Whether a retain and its release would change nothing.
pub inline fn Books.can_skip_borrow(self, address: Address) -> Bool {
  object = @heap.object(address)
  object.is_alive_without_account() and not (@dying.has_any() and is_note(object.newest_note))
}

// Whether an event is the very next one after a movable release of an object.
inline fn Books.follows_release(self, object: Address, event: Event) -> Bool {
  @movables.drop_line == @position.line(event.line) and @movables.newest_object == object
}

// A batch begins with an event, whose line is given if it may drop a reference.
pub fn Books.begin_events(edit self, first_drop: Line?) {
  if @movables.drop_line is none { @movables.drop_line = @position.line(first_drop else 0) }
}

fn Books.release_movably(edit self, object: Address, event: Event, drop_line: Int?, runs: [Run]) {
  proved require @is_balanced(), @is_alive(object)
  claim @is_balanced()

  if @notebook.partner(@heap.object(object), event.run) is none { @tidy_notes(object, event, runs) }
  if @holds_handed(object, event.run, runs) == true
      and @notebook.take_partner(edit @heap.object(object), event.run) is some(partner) {
    @lower_count(object, event)
    (count, references) = (@heap.object(object).count, @heap.object(object).references)
    if not @dying.has_any() { @movables.noted.clear() }
    @movables.noted.push(NotedRelease { object, event, partner, count, references })
    @after_movable(object, event, drop_line)
    return @after_notes(object, runs)
  }

  @post_movables(event.line, runs)
  @post_notes_of(object, event, runs)
  account = @open_account(object)
  call = @call(@note_for(object, :release, event), runs)
  @lower_count(object, event)
  if @ledger.record_movable(account, call, @position.calls) is some(release) {
    @keep_movable(object, release, @heap.object(object).references)
    @after_movable(object, event, drop_line)
  }

  @after_posting(object)
}

// Drops the notes that are sure to cancel. Unless just one up is left, the rest go to the ledger.
fn Books.tidy_notes(edit self, object: Address, event: Event, runs: [Run]) {
  proved require @is_balanced(), @is_alive(object)
  claim @is_balanced(), @only_posts(old self, object)

  @take_notes(object, event.line, runs)
  if @taken.size != 1 or not @notebook.note(@taken[0]).is_up() { return @post_taken(object, runs) }
  _ = @add_note(object, @notebook.note(@taken[0]))
  @taken.clear()
}

inline fn Books.after_movable(edit self, object: Address, release: Event, drop_line: Int?) {
  @movables.newest_line = @position.line(release.line)
  (@movables.newest_object, @movables.drop_line) = (object, drop_line)
  if @dying.revived.is_empty() { return }
  for holder in replace(edit @dying.revived, Set()) {
    if @heap.object(holder).count > 0 { @heap.object(holder).dying_line = not_dying }
  }
}

// Tells the ledger about the noted releases that can still be moved.
fn Books.post_movables(edit self, now: Line, runs: [Run]) {
  claim @ledger.keeps_gaps(old @ledger)

  earliest = min(@dying.first_line, @movables.newest_line)
  for at in 0..@movables.noted.size {
    NotedRelease { object, event, partner, count, references } = @movables.noted[at]
    if runs[Int(event.run)].last_line < now or @position.line(event.line) < earliest { continue }

    up = @call(@notebook.note(partner), runs)
    call = @call(Note { ..note_of(:release, event), is_shared: true }, runs)
    step = Step {
      call: up,
      frame: @position.calls.frame(),
      loose_count: count + 1 - Int(references),
    }

    release = @ledger.add_movable(call, step, @origin(partner, runs))
    @keep_movable(object, release, references)
  }

  @movables.noted.clear()
}

fn Books.keep_movable(edit self, object: Address, release: MovableRelease, references: u32) {
  claim @ledger.keeps_gaps(old @ledger)

  @movables.posted.add(object, release, references, @position.calls)
  @ledger.forget(edit @movables.posted.expired)
}

// No release moves past a checkpoint.
fn Books.forget_movables(edit self) {
  claim @ledger.keeps_gaps(old @ledger)

  @movables.noted.clear()
  @movables.posted.clear()
  @ledger.forget(edit @movables.posted.expired)
}

// The running function has dropped a reference. If its release came first, this pairs the two.
// `dying_line` is that of the holder, if the event frees it.
pub inline fn Books.after_drop(
  edit self,
  object: Address,
  dying_line: Int,
  event: Event,
  runs: [Run],
) {
  proved require @is_balanced(), @is_alive(object)
  claim @is_balanced(), @only_posts(old self, object)

  if @movables.newest_line < dying_line and not @follows_release(object, event) { return }
  since = max(min(dying_line, @movables.newest_line), @heap.object(object).created_line)
  if not @move_noted(object, since, event) { @move_posted(object, since, event, runs) }
}

// If the object has had no other call since the release, its partner just replaces the drop's note.
fn Books.move_noted(edit self, object: Address, since: Int, event: Event) -> Bool {
  proved require @is_balanced(), @is_alive(object)
  claim @is_balanced(), @only_posts(old self, object)

  last = @movables.noted.last() else return false
  drop = @notebook.partner(@heap.object(object), event.run) else return false
  partner = @notebook.note(last.partner)
  if last.object != object
      or partner.open_in != u32(event.run)
      or not @position.line(partner.line) < since <= @position.line(last.event.line)
      or @notebook.note(drop).older != partner.older
      or @heap.object(object).has_account() {
    return false
  }

  _ = @notebook.take_partner(edit @heap.object(object), event.run)
  _ = @add_note(object, partner)
  @movables.noted.pop()
  true
}

fn Books.move_posted(edit self, object: Address, since: Int, event: Event, runs: [Run]) {
  proved require @is_balanced(), @is_alive(object)
  claim @is_balanced(), @only_posts(old self, object)

  @post_movables(event.line, runs)
  @position.go_to(runs, event.run)
  moved = @movables.posted.take_since(object, since, @position.calls) else return
  @post_notes_of(object, event, runs)
  account = @open_account(object)
  @ledger.move_release(account, moved, @position.calls)
  if @ledger.is_late(moved.partner) {
    at = @late_calls.find_last_where(late => late.partner == moved.call)
    _ = @late_calls.remove(at else panic("a late call wasn't collected"))
  }

  // Later calls may have gone without the partner that's now back.
  while @ledger.can_retry(account, moved.partner.call.line, @position.calls) {
    if @ledger.retry(account, @position.calls) is some(release) {
      @keep_movable(object, release, @heap.object(object).references)
    }
  }

  @after_posting(object)
}
