// A store whose very next event is a retain of its object. A give counts as a store here.
//
// In any function that retain is the store's, so the store passes on nobody else's reference. In a
// function that holds a handed reference it also pairs as though it had come first, so the store
// doesn't use up the handed one (rule 7 in NOTES.md). That takes three steps:
//
// 1. The parser puts a `before_store` in front of the store, and calls the retain an `after_store`
//    (announcing.stet). A store that ends a batch gets a `before_store` too.
// 2. `before_store` notes the retain early if the function holds a handed reference. If it can't
//    tell that, or hasn't got the retain yet, the store goes to the ledger, and may wait there
//    (store_in_ledger.stet).
// 3. `after_store` credits the store with its retain, and enters the retain unless step 2 did.
//    After a store that ended a batch, `resume_store` does the crediting, and the retain is a usual
//    one.
part of books

// What step 2 leaves for step 3.
type NextRetain = usual | noted_early | in_later_batch(store_line: Int)

pub inline fn Books.before_store(edit self, event: Event, runs: [Run], objects: [Address]) {
  proved require @is_balanced()
  claim @is_balanced()

  object = objects[event.object]
  if not @heap.object(object).is_alive() { return }
  retain = event.next_retain() else {
    @next_retain = :in_later_batch(store_line: @position.line(event.line))
    return @let_store_wait(object, event, runs)
  }

  if objects[retain.object] != object { return }

  // The store may drop the object first, and so get a handed reference back from a release.
  if @follows_release(object, event) { return @let_store_wait(object, event, runs) }

  is_handed =
    @holds_handed(object, event.run, runs) else return @let_store_wait(object, event, runs)
  if is_handed {
    @note_retain(object, retain)
    @next_retain = :noted_early
  }
}

// Empties the object's notes, so that the store that comes next goes straight to the ledger.
fn Books.let_store_wait(edit self, object: Address, store: Event, runs: [Run]) {
  proved require @is_balanced(), @is_alive(object)
  claim @is_balanced()

  @post_movables(store.line, runs)
  @post_notes_of(object, store, runs)
  @ledger.let_store_wait(@position.line(store.line))
}

pub inline fn Books.after_store(edit self, object: Address, retain: Event, runs: [Run]) {
  proved require @is_balanced(), @is_alive(object)
  claim @is_balanced()

  is_noted = replace(edit @next_retain, :usual) is :noted_early
  count = @heap.object(object).count + Int(not is_noted)
  @credit_store(object, @position.line(retain.store_line()), count)
  if not is_noted { @note_retain(object, retain) }
  @after_notes(object, runs)
}

// Deals with a store that ended a batch, now that the next event is known, or the log has ended.
// `retained` is that event's object, if it's a retain.
pub fn Books.resume_store(edit self, retained: Address?) {
  proved require @is_balanced()
  claim @is_balanced()

  if replace(edit @next_retain, :usual) is :in_later_batch(line) and retained is some(object) {
    @credit_store(object, line, count: @heap.object(object).count + 1)
  }

  waiting = @ledger.waiting_object() else return
  if retained == waiting { return }
  @ledger.end_wait(@position.calls)
  @after_posting(waiting)
}

// If the event at this line stored the object, this says that it has its retain, wherever the store
// is kept by now. `count` includes that retain.
inline fn Books.credit_store(edit self, object: Address, line: Int, count: Int) {
  proved require @is_balanced()
  claim @is_balanced()

  if @heap.object(object).references == 1 {
    slot = @heap.newest_reference(object)
    if @heap.slot(slot).filling.line() == line { @heap.slot(slot).filling.set_was_only(count == 1) }
  }

  edit note = @notebook.note(@heap.object(object).newest_note)
  if note.kind == :store and @position.line(note.line) == line {
    note.is_retained = true
  } else if @heap.object(object).has_account() {
    @ledger.mark_retained(@heap.object(object).account(), line)
  }
}
