// Enters each call in the heap and the notebook, and passes the notes that don't cancel on to the
// ledger. An object only has an account there while it has unmatched calls from earlier.
import ./addresses { Address, an_owner, null }
import ./batch { Batch, Event, Line, Run, RunId }
import ./dying { Dying, not_dying }
import ./fillings { Filling, NoteId, Source }
import ./findings { LateCall, Subject }
import ./heap { Heap, Slot, SlotId, no_slot }
import ./ledger { AccountId, Call, Kind, Ledger, MovableRelease, Origin, Remainder, Ticket }
import ./losses { Step }
import ./notebook { Note, Notebook, discard_notes, is_note, no_note }
import ./partners { are_last_partners, are_partners, may_be_loss }
import ./position { Position }
import ./suspects { Suspect, Suspects, no_suspect }
import ./words { Word, no_word }
import ./next_event/release_candidates { Candidates }

part next_event/store_then_retain, next_event/release_then_drop, proofs/books

pub type Books {
  pub readonly heap: Heap,
  pub position: Position,
  pub late_calls: List<LateCall>,
  notebook: Notebook,
  pub readonly ledger: Ledger,
  suspects: Suspects,
  dying: Dying,
  next_retain: NextRetain,
  movables: Movables,
  taken: List<NoteId>,
  twin_tickets: Map<NoteId, Ticket>,  // For the ups whose twins have just been posted.
}
  // Only a living object has references or notes, and no two share an account.
  claim @heap.objects.size > 0, not @heap.objects[0].is_alive()
  claim every address: Address {
    if @heap.objects.get(Int(address)) is some(object) {
      Int(object.newest_note) < @notebook.notes.size
        and (object.newest_note == no_note or @notebook.noted.has(address))
        and (object.is_alive() or (object.references == 0 and not is_note(object.newest_note)))
        and (not object.has_account() or @ledger.object(object.account()) == address)
    }
  }
  claim every id in @taken { is_note(id) and Int(id) < @notebook.notes.size }

pub spec fn Books.is_alive(self, address: Address) -> Bool {
  @heap.objects.get(Int(address)) is some(object) and object.is_alive()
}

// Whether each object's notes and account add up to the gap between its count and its references.
pub spec fn Books.is_balanced(self) -> Bool { @taken.is_empty() and @is_short(null, 0) }

// The same, except that one object's fall short by some amount.
spec fn Books.is_short(self, short: Address, amount: Int) -> Bool {
  every address: Address {
    if @heap.objects.get(Int(address)) is some(object) and object.is_alive() {
      posted = if object.has_account() { @ledger.gap(object.account()) } else { 0 }
      missing = if address == short { amount } else { 0 }
      @notebook.total(object.newest_note) + posted + missing == object.count - object.references
    }
  }
}

pub fn Books.has_no_notes(self) -> Bool { @notebook.noted.is_empty() }

pub fn Books.new(max_open_pairs: Size) -> Books {
  claim result.is_balanced()

  Books {
    heap: Heap.new(),
    position: Position.new(),
    late_calls: [],
    notebook: Notebook.new(),
    ledger: Ledger.new(max_open_pairs),
    suspects: Suspects.new(),
    dying: Dying.new(),
    next_retain: :usual,
    movables: Movables {},
    taken: [],
    twin_tickets: Map(),
  }
}

// Whoever changes the heap has to keep the claims above.
pub inline fn Books.edit_heap(self) -> edit Heap { @heap }

pub fn Books.subject(self, address: Address) -> Subject {
  object = @heap.object(address)
  Subject { address, type_name: object.type_name, created_line: object.created_line }
}

pub fn Books.suspect(self, address: Address) -> Suspect? {
  @suspects.at(@heap.object(address).suspect())
}

inline fn note_of(kind: Kind, event: Event) -> Note {
  Note { kind, run: event.run, running: event.run, line: event.line, site: event.site }
}

inline fn Books.note_for(self, object: Address, kind: Kind, event: Event) -> Note {
  Note { ..note_of(kind, event), is_shared: @heap.object(object).references > 0 }
}

inline fn Books.add_note(edit self, object: Address, note: Note) -> NoteId {
  proved require note.kind != :free, @is_alive(object)

  @notebook.add(object, edit @heap.object(object), note)
}

// Every change to an object's notes ends with this, unless it can't have an account yet.
inline fn Books.after_notes(edit self, object: Address, runs: [Run]) {
  proved require @is_balanced(), @is_alive(object)
  claim @is_balanced(), @only_posts(old self, object)

  if @heap.object(object).has_account() { @update_account(object, runs) }
}

pub inline fn Books.create(edit self, object: Address, event: Event) {
  proved require @is_balanced(), not @is_alive(object), object != null
  claim @is_balanced(), @suspect(object) is none

  line = @position.line(event.line)
  @heap.object(object).create(Word(event.detail), line)
  _ = @add_note(object, note_of(:new, event))
}

pub inline fn Books.retain(edit self, object: Address, event: Event, runs: [Run]) {
  proved require @is_balanced(), @is_alive(object)
  claim @is_balanced()

  @note_retain(object, event)
  @after_notes(object, runs)
}

// If the object's account has downs, `after_notes` has to come next.
inline fn Books.note_retain(edit self, object: Address, event: Event) {
  proved require @is_balanced(), @is_alive(object)
  claim @is_balanced()

  @heap.object(object).count += 1
  if @heap.object(object).count == 1 { @dying.revive(object, @heap.object(object)) }
  _ = @add_note(object, note_of(:retain, event))
}

pub inline fn Books.release(
  edit self,
  object: Address,
  event: Event,
  next_drop: NextDrop,
  runs: [Run],
) {
  proved require @is_balanced(), @is_alive(object)
  claim @is_balanced()

  if @may_move(object, event, next_drop, runs) {
    return @release_movably(object, event, next_drop, runs)
  }

  @lower_count(object, event)
  if @notebook.take_partner(edit @heap.object(object), event.run) is none {
    _ = @add_note(object, @note_for(object, :release, event))
  }

  @after_notes(object, runs)
}

inline fn Books.lower_count(edit self, address: Address, event: Event) {
  line = @position.line(event.line)
  edit object = @heap.object(address)
  object.count -= 1
  if object.count == 0 { @dying.add(edit object, line) }
}

// Finds a field that's being stored to, or adds it.
pub inline fn Books.field(edit self, holder: Address, name: Word, event: Event) -> SlotId {
  (slot, line) = (@heap.field(holder, name), @position.line(event.line))
  edit object = @heap.object(holder)
  if object.count <= 0 and holder != null and object.dying_line == not_dying {
    @dying.add(edit object, line)
  }

  slot
}

// Returns the `dying_line` of an object that's being freed.
pub inline fn Books.end_dying(edit self, object: Address) -> Int {
  @dying.remove(edit @heap.object(object))
}

// Whether a run holds a handed reference. Returns none unless that's quick to tell, and the
// object's notes can be held back.
inline fn Books.holds_handed(edit self, object: Address, run: RunId, runs: [Run]) -> Bool? {
  is_noted = try @notebook.has_handed(@heap.object(object), run, runs)
  if is_noted or not @heap.object(object).has_account() { return is_noted }

  account = @heap.object(object).account()
  if @ledger.has_downs(account) { return none }
  @position.go_to(runs, run)
  @ledger.has_handed(account, @position.calls.frame())
}

// Fills an empty slot, by a store or a give.
pub inline fn Books.fill(
  edit self,
  slot: SlotId,
  object: Address,
  kind: Kind,
  event: Event,
  runs: [Run],
) {
  proved require @is_balanced(), @is_alive(object), kind.sign < 0
  claim @is_balanced()
  claim @heap.object(object).count == (old @heap).object(object).count
  claim @heap.object(object).references == (old @heap).object(object).references + 1

  (line, stack) = (@position.line(event.line), @position.stack(runs, event.run))
  was_only = @heap.object(object).count == 1 and @heap.object(object).references == 0
  filling = if @notebook.take_partner(edit @heap.object(object), event.run) is some(up) {
    Filling.new(line, stack, event.site, :known(@origin(up, runs)), was_only)
  } else {
    down = @add_note(object, Note { ..@note_for(object, kind, event), slot })
    Filling.new(line, stack, event.site, :in_notes(down), was_only)
  }

  @heap.fill(slot, object, filling)
  @after_notes(object, runs)
}

// Empties a slot, by a drop or a receive.
pub inline fn Books.empty(edit self, slot: SlotId, kind: Kind, event: Event, runs: [Run]) {
  require @heap.slot(slot).target != null
  proved require @is_balanced(), kind.sign > 0
  claim @is_balanced(), @heap.is_like(old @heap)
  claim @heap.targets == (old @heap.targets).with_item_at(Int(slot), null)
  claim every from: SlotId {
    every to in 0..@heap.slots.size {
      if from != slot and to != Int(slot) and (old @heap).leads_to(from, to) {
        @heap.leads_to(from, to)
      }
    }
  }

  object = @heap.slot(slot).target
  is_shared = @heap.object(object).references > 1 or not @heap.slot(slot).filling.was_only()
  note = Note { ..note_of(kind, event), is_shared }
  if @heap.slot(slot).filling.source() is :known(origin) {
    _ = @add_note(object, Note { ..note, origin })
  } else {
    @note_unknown_origin(object, @heap.slot(slot).filling.source(), note, runs)
  }

  @heap.clear(slot)
  @after_notes(object, runs)
}

fn Books.note_unknown_origin(edit self, object: Address, source: Source, note: Note, runs: [Run]) {
  proved require @is_balanced(), @is_alive(object), note.is_up()
  claim @is_short(object, -1), @only_posts(old self, object)

  match source {
    :known(_) => panic("the origin is known")
    :in_notes(down) => @add_twin(object, note, down)
    :in_ledger(ticket) => if @ledger.redeem(ticket) is some(origin) {
      _ = @add_note(object, Note { ..note, origin })
    } else {
      // Its twin is a down in the ledger, so no notes are being held back.
      account = @heap.object(object).account()
      call = @call(note, runs)
      @ledger.withdraw(account, ticket, call, @position.calls)
    }
  }
}

fn Books.add_twin(edit self, object: Address, up: Note, down: NoteId) {
  proved require up.kind != :free, @is_alive(object)

  id = @add_note(object, Note { ..up, twin: down })
  (@notebook.note(down).twin, @notebook.note(down).slot) = (id, no_slot)
}

// Moves one reference between the running function and its caller.
pub inline fn Books.hand_over(
  edit self,
  object: Address,
  giver: RunId,
  receiver: RunId,
  event: Event,
  runs: [Run],
) {
  proved require @is_balanced(), @is_alive(object)
  claim @is_balanced(), @heap.is_like(old @heap), @heap.targets == old @heap.targets

  // The site is in the running function, so the caller's half has none.
  is_stolen = receiver == event.run
  site = if is_stolen { event.site } else { no_word }
  receive = Note { ..@note_for(object, :receive, event), run: receiver, site, is_stolen }
  if @notebook.partner(@heap.object(object), giver) is some(up) {
    // The give cancels that note, so the receive takes its place.
    origin = @origin(up, runs)
    edit note = @notebook.note(up)
    (note.kind, note.run, note.running, note.open_in) =
      (:receive, receiver, event.run, u32(receiver))
    (note.line, note.site, note.origin) = (event.line, site, origin)
    (note.is_stolen, note.is_shared) = (is_stolen, receive.is_shared)
  } else {
    givers_site = if giver == event.run { event.site } else { no_word }
    give =
      @add_note(object, Note { ..@note_for(object, :give, event), run: giver, site: givers_site })
    @add_twin(object, receive, give)
  }

  @after_notes(object, runs)
}

inline fn Books.origin(self, up: NoteId, runs: [Run]) -> Origin {
  Note { kind, run, site, origin, .. } = @notebook.note(up)
  if kind is :drop | :receive { return origin }
  Origin { kind, function: @position.function(runs, run), site }
}

// An account may have calls from before a checkpoint, which are reported in the order that they're
// paired. So its object's notes are only held back while they can't pair with any: while they're
// ups, and so is all that the account has.
fn Books.update_account(edit self, object: Address, runs: [Run]) {
  proved require @is_balanced(), @is_alive(object)
  claim @is_balanced(), @only_posts(old self, object)

  account = @heap.object(object).account()
  @ledger.mark_changed(account)
  newest = @heap.object(object).newest_note
  if @ledger.has_downs(account) and is_note(newest) {
    @position.go_to(runs, @notebook.note(newest).running)
    @ledger.catch_up(account, @position.calls)
  }

  @after_posting(object)
  if not @heap.object(object).has_account() or not is_note(newest) { return }
  note = @notebook.note(newest)
  if @ledger.has_downs(account) or not note.is_up() or note.twin != no_note {
    @take_notes(object, now: note.line, runs)
    @post_taken(object, runs)
  }
}

// Moves an object's notes to `taken`, newest first, apart from those that are sure to cancel.
fn Books.take_notes(edit self, object: Address, now: Line, runs: [Run]) {
  proved require @is_balanced(), @is_alive(object)
  claim @has_taken(object), @only_posts(old self, object)

  // `loose_count` is what it was before the notes in `taken`.
  var loose_count = @heap.object(object).count - Int(@heap.object(object).references)
  var id = @heap.object(object).newest_note
  discard_notes(edit @heap.object(object))
  loop {
    // Each note is taken, still in the list, or gone with one that went the other way.
    invariant @is_short(object, @taken_total() + @notebook.total(id))

    before = @notebook.note(id).line
    while @taken.size >= 2 {
      invariant @is_short(object, @taken_total() + @notebook.total(id))
      invariant @only_posts(old self, object), not is_note(@heap.object(object).newest_note)

      (first, second) = (@taken[@taken.size - 1], @taken[@taken.size - 2])
      after = if @taken.size > 2 { @notebook.note(@taken[@taken.size - 3]).line } else { now }
      (earlier, later) = (@notebook.note(first), @notebook.note(second))
      if not are_partners(earlier, later, before, after, runs) { break }
      if may_be_loss(earlier, later, loose_count, runs) { break }

      @pair(first, second, runs)
      @taken.truncate(@taken.size - 2)
    }

    if not is_note(id) { return }
    @taken.push(id)
    loose_count -= @notebook.note(id).kind.sign
    id = @notebook.note(id).older
  }
}

// As in the ledger, this joins two chains of twins, or gives the end of one its origin.
inline fn Books.pair(edit self, a: NoteId, b: NoteId, runs: [Run]) {
  (up, down) = if @notebook.note(a).is_up() { (a, b) } else { (b, a) }
  first = @notebook.note(up).twin
  Note { twin: last, slot, .. } = @notebook.note(down)
  if first != no_note {
    (@notebook.note(first).twin, @notebook.note(first).slot) = (last, slot)
    if slot != no_slot { @heap.slot(slot).filling.set_source(:in_notes(first)) }
  } else if slot != no_slot {
    origin = @origin(up, runs)
    @heap.slot(slot).filling.set_source(:known(origin))
  }

  if last != no_note {
    origin = @origin(up, runs)
    (@notebook.note(last).twin, @notebook.note(last).origin) = (first, origin)
  }
}

// A checkpoint pairs all that can be paired. If that's every note, it doesn't matter which goes
// with which, unless a slot needs its origin.
fn Books.cancel_taken(edit self, runs: [Run]) {
  claim @taken_total() == (old self).taken_total()

  if @taken.sum(id => @notebook.note(id).kind.sign) != 0 { return }
  if @taken.size == 2 {
    @pair(@taken[0], @taken[1], runs)
  } else if @taken.any(id => @notebook.note(id).slot != no_slot) {
    return
  }

  @taken.clear()
}

// Tells the ledger about the notes in `taken`.
fn Books.post_taken(edit self, object: Address, runs: [Run]) {
  proved require @has_taken(object)
  claim @is_balanced(), @only_posts(old self, object)

  if @taken.is_empty() { return }
  account = @open_account(object)
  while @taken.pop() is some(id) {
    invariant @has_taken(object),
      @heap.object(object).has_account(),
      account == @heap.object(object).account()
    invariant @only_posts(old self, object)

    note = @notebook.note(id)
    call = @call(note, runs)
    if note.is_up() and note.twin != no_note {
      ticket = @twin_tickets.swap_remove(id) else panic("a down comes before its twin")
      @ledger.withdraw(account, ticket, call, @position.calls)
    } else if note.twin != no_note {
      @twin_tickets[note.twin] = @ledger.deposit(account, call, @position.calls)
    } else if note.slot != no_slot {
      ticket = @ledger.deposit(account, call, @position.calls)
      @heap.slot(note.slot).filling.set_source(:in_ledger(ticket))
    } else {
      @ledger.record(account, call, @origin(id, runs), @position.calls)
    }
  }

  @after_posting(object)
}

inline fn Books.open_account(edit self, object: Address) -> AccountId {
  proved require @is_alive(object)

  if not @heap.object(object).has_account() {
    @heap.object(object).set_account(@ledger.open(object))
  }

  @heap.object(object).account()
}

// Goes back to where a note was made, and returns its call.
fn Books.call(edit self, note: Note, runs: [Run]) -> Call {
  @position.go_to(runs, note.running)
  stack = if note.run == note.running {
    @position.calls.stack()
  } else {
    @position.calls.caller_stack()
  }

  is_inward = note.kind == if note.run == note.running { :receive } else { :give }
  Note { kind, is_stolen, is_retained, is_shared, line, site, .. } = note
  Call {
    kind,
    is_inward,
    is_stolen,
    is_retained,
    is_shared,
    line: @position.line(line),
    stack,
    site,
  }
}

fn Books.after_posting(edit self, object: Address) {
  require @heap.object(object).has_account()
  proved require @is_balanced()
  claim @is_balanced(), @only_posts(old self, object)

  @collect_late_calls()
  if @ledger.close_if_empty(@heap.object(object).account()) {
    @heap.object(object).set_account(none)
  }
}

// These are collected before an address can come to mean another object.
inline fn Books.collect_late_calls(edit self) {
  if not @ledger.has_late_pairs() { return }
  for late in @ledger.take_late_pairs() {
    subject = @subject(late.object)
    @late_calls.push(LateCall { subject, blame: late.blame, partner: late.partner })
  }
}

// Empties the notebook. Its notes only make sense in their own batch, and with the same base.
pub fn Books.post_notes(edit self, now: Line, runs: [Run], is_checkpoint: Bool = false) {
  proved require @is_balanced()
  claim @is_balanced(), @has_no_notes()

  @post_movables(now, runs)
  for i in 0..@notebook.noted.size {
    invariant @is_balanced()
    invariant every done in 0..i {
      @heap.objects.get(Int(@notebook.noted[done]))?.newest_note == no_note
    }

    object = @notebook.noted[i]
    if is_note(@heap.object(object).newest_note) {
      @take_notes(object, now, runs)
      if is_checkpoint { @cancel_taken(runs) }
      @post_taken(object, runs)
    }

    @heap.object(object).newest_note = no_note
  }

  @notebook.clear()
}

pub fn Books.checkpoint(edit self, event: Event, runs: [Run]) {
  proved require @is_balanced()
  claim @is_balanced()

  // Every pair that can cancel has, so each object has just the calls that make up its gap.
  claim @has_no_notes(), every account: AccountId { @ledger.is_settled(account) }

  @forget_movables()
  @post_notes(event.line, runs, is_checkpoint: true)
  @position.go_to(runs, event.run)
  balanced = @ledger.checkpoint(@position.line(event.line), @position.calls)
  @collect_late_calls()
  for object in balanced {
    invariant @is_balanced(), every account: AccountId { @ledger.is_settled(account) }

    @after_posting(object)
  }
}

// What the notebook can tell of an object that's being freed.
pub type Ending = balanced(Suspect?) | needs_ledger

// Nearly always, nothing refers to a freed object, and all of its calls cancel in the notebook.
pub inline fn Books.end_notes(edit self, address: Address, now: Line, runs: [Run]) -> Ending {
  proved require @is_balanced(), @is_alive(address)
  claim @is_balanced(), @only_posts(old self, address)
  claim if result is :balanced(_) {
    @heap.object(address).references == 0
      and @heap.object(address).count == 0
      and @notebook.total(@heap.object(address).newest_note) == 0
  }

  object = @heap.object(address)
  if object.references != 0 or object.has_account() or object.count != 0 { return :needs_ledger }
  if not @notebook.has_owned(object, now, runs) { return :balanced(none) }
  @end_owned_notes(address, now, runs)
}

fn Books.end_owned_notes(edit self, object: Address, now: Line, runs: [Run]) -> Ending {
  proved require @is_balanced(), @is_alive(object)
  proved require @notebook.total(@heap.object(object).newest_note) == 0
  claim @is_balanced(), @only_posts(old self, object)

  @take_notes(object, now, runs)
  ending = @ending_of_taken(now, runs)
  if ending is :needs_ledger { @post_taken(object, runs) } else { @taken.clear() }
  ending
}

// Goes back through the notes a pair at a time, until one is sure to be the suspect.
inline fn Books.ending_of_taken(self, now: Line, runs: [Run]) -> Ending {
  for at in 0..@taken.size by 2 {
    (second, first) = (@notebook.note(@taken[at]), @notebook.note(@taken[at + 1]))
    (up, down) = if second.is_up() { (second, first) } else { (first, second) }
    before = if at + 2 < @taken.size { @notebook.note(@taken[at + 2]).line } else { 0 }
    if are_last_partners(first, second, before, runs) {
      if not up.is_callers(down, now, runs) { continue }
    } else {
      // Its partner doesn't matter if every up that's left is a caller's.
      is_suspect = not down.is_up() and @taken[at..].all(id => {
        not @notebook.note(id).is_up() or @notebook.note(id).is_callers(down, now, runs)
      })

      if not is_suspect { return :needs_ledger }
    }

    function = @position.function(runs, down.run)
    return :balanced(Suspect { kind: down.kind, function, site: down.site })
  }

  :balanced(none)
}

// An object's gap can't be lost with it.
pub inline fn Books.mark_freed(edit self, address: Address, event: Event, suspect: Suspect?) {
  proved require @is_balanced(), @is_alive(address)
  proved require @heap.object(address).count == @heap.object(address).references
  claim @is_balanced(), @suspect(address) == suspect

  line = @position.line(event.line)
  id = if suspect is some(call) { @suspects.number(call) } else { no_suspect }
  edit object = @heap.object(address)
  discard_notes(edit object)
  object.mark_freed(line, id)
}

// Brings the ledger up to an event, for one object.
pub fn Books.post_notes_of(edit self, object: Address, event: Event, runs: [Run]) {
  proved require @is_balanced(), @is_alive(object)
  claim @is_balanced(), not is_note(@heap.object(object).newest_note), @only_posts(old self, object)

  @take_notes(object, event.line, runs)
  @post_taken(object, runs)
  @position.go_to(runs, event.run)
}

// Returns the calls that an object has left, and takes them off its count.
pub fn Books.close(edit self, object: Address) -> Remainder {
  proved require @is_balanced(), @is_alive(object), not is_note(@heap.object(object).newest_note)
  claim result.accounts_for(old @heap.object(object).count - @heap.targets.count_of(object))
  claim @is_balanced()

  if not @heap.object(object).has_account() { return Remainder {} }
  account = @heap.object(object).account()
  @heap.object(object).set_account(none)
  @heap.object(object).count = Int(@heap.object(object).references)
  left = @ledger.close(account, @position.calls)
  @collect_late_calls()
  left
}

// Empties a slot whose target has been closed. An owner's slot goes altogether.
pub fn Books.discard(edit self, slot: SlotId) {
  proved require @is_balanced()
  claim @is_balanced()

  Slot { holder, name, target, filling, .. } = @heap.slot(slot)
  if filling.source() is :in_ledger(ticket) { @ledger.discard(ticket) }
  @heap.clear(slot)
  @heap.object(target).count -= 1
  if holder == an_owner {
    _ = @heap.pop_hold(target, name)
    @heap.remove_slot(slot)
  }
}
