// Applies events to the books, and collects what's wrong.
import ./addresses { Address, Addresses, address_at, addresses_of, an_owner, is_object, null }
import ./balances { Fit }
import ./batch { Batch, Event, Line, Mistake, Run, RunId, base, no_result }
import ./books { Books, NextDrop }
import ./cycles
import ./declared { Declared, Direction }
import ./dying { not_dying }
import ./findings { Checkpoint, Cycle, EarlyFree, Findings, Holder, Mismatch, StaleUse, Subject }
import ./heap { Heap, Slot, SlotId, no_slot }
import ./ledger { Call, Kind, Remainder, usual_max_open_pairs }
import ./lookahead { Lookahead, step_size }
import ./names { Found }
import ./notebook { is_note }
import ./ownership { Ownership }
import ./reach { reached }
import ./suspects { Suspect }
import ./words { Word, no_word }

// The ways in which a log, and not the program that wrote it, can be wrong.
pub type BadLog =
  | malformed(Mistake)
  | never_created(Address)
  | null_object
  | still_alive(Address, created_line: Int)
  | no_caller
  | wrong_return(named: Word, running: Word)

type Free { subject: Subject, call: Call }

pub type Replay {
  pub readonly refused_line: Int,
  pub readonly books: Books,
  pub readonly findings: Findings,
  pub readonly text: ProofOnly<List<u8>> = proof_only([]),  // All that has been replayed.

  // The fields that still point to an object which was freed while their holder was dying.
  excused: Map<SlotId, Free> = Map(),
  declared: Declared,
  results: Found = Found.nothing(),  // Those of the latest batch that had any.
}
  // For each object, the unmatched calls account exactly for the gap between its count and its
  // references. That holds after every event, and in every mismatch that's reported.
  claim @books.is_balanced()
  claim every mismatch in @findings.mismatches { mismatch.is_exact() }
  // Lines are numbered by the newlines before them, wherever the log was cut.
  claim @books.position.lines_before == @text.count_of('\n')
  // No finding is taken back.
  claim every method {
    (old @findings.early_frees).is_prefix_of(@findings.early_frees)
      and @findings.mismatches.size >= old @findings.mismatches.size
      and @findings.stale_uses.size >= old @findings.stale_uses.size
  }

// If there are any declarations, the batches have to show their calls.
pub fn Replay.new(
  take ownership: Ownership = Ownership.undeclared(),
  max_open_pairs: Size = usual_max_open_pairs,
) -> Replay {
  declared = Declared.new(ownership)
  Replay { refused_line: 0, books: Books.new(max_open_pairs), findings: Findings {}, declared }
}

// Takes the log's next lines.
pub fn Replay.apply(edit self, batch: Batch) {
  proved require batch.is_counted()
  claim if batch.events.any(event => event.action == :malformed) { fails }
  claim if succeeds { Replay.apply_event.calls.size == batch.events.size }
  claim if succeeds { @text == old @text + batch.text }
  claim if succeeds {
    @books.position.lines_before == old @books.position.lines_before + batch.line_count
  }

  objects = addresses_of(batch.objects)
  @books.edit_heap().grow_to(Int(objects.max() else null) + 1)
  if not batch.results.keys.is_empty() { @results = Addresses.find_each(batch.results) }
  @books.position.begin_batch(batch.runs)
  if batch.line_count > batch.blank_count {
    @books.resume_store(retained: batch.first_retained.map(at => objects[at]))
    @books.resume_release(batch.first_drop)
  }

  ahead = Lookahead.new(batch, objects)
  ahead.before_batch(@books.heap)
  for step in 0..batch.events.size.ceil_div(step_size) {
    ahead.before_step(@books.heap, step)
    (start, end) = (step * step_size, min((step + 1) * step_size, batch.events.size))
    @apply_events(batch.events[start..end], batch, objects)
  }

  @rebase(batch.run, now: batch.line_count + 1, batch.runs)
  @books.position.end_batch(batch.line_count)
  @text = proof_only(@text + batch.text)
  @findings.event_count += batch.line_count - batch.blank_count
}

fn Replay.apply_events(edit self, events: [Event], batch: Batch, objects: [Address]) {
  claim if events.any(event => event.action == :malformed) { fails }
  claim if succeeds { Replay.apply_event.calls.size == events.size }

  (runs, fields) = (batch.runs[..], batch.fields[..])
  for event in events {
    @apply_event(event, batch, runs, objects, fields) catch problem {
      @refused_line = @books.position.line(event.line)
      fail problem
    }
  }
}

inline fn Replay.apply_event(
  edit self,
  event: Event,
  batch: Batch,
  runs: [Run],
  objects: [Address],
  fields: [Word],
) {
  claim if event.action == :malformed { fails }

  match event.action {
    :retain => @retain(objects[event.object], event, runs)
    :release => @release(objects[event.object], event, next_drop: :no_drop, runs)
    :before_drop => {
      next_drop = @books.next_drop(event, batch, objects)
      @release(objects[event.object], event, next_drop, runs)
    }
    :borrow => if not @books.can_skip_borrow(objects[event.object]) {
      @borrow(objects[event.object], event, runs)
    }
    :new => @create(objects[event.object], event)
    :free => @free(objects[event.object], event, runs)
    :store | :root => {
      holder = if event.action == :root { null } else { objects[event.holder()] }
      if event.action == :root or @may_use(holder, :store, event, runs) {
        @store(holder, fields[event.field()], objects[event.object], event, runs)
      }
    }
    :to_caller => @hand_over(objects[event.object], :to_caller, event, runs)
    :from_caller => @hand_over(objects[event.object], :from_caller, event, runs)
    :to_owner => @give_to_owner(objects[event.object], event, runs)
    :from_owner => @take_back(objects[event.object], event, runs)
    :before_store => @books.before_store(event, runs, objects)
    :after_store => @after_store(objects[event.object], event, runs)
    :checkpoint => @checkpoint(event, runs)
    :enter => @declared.enter(runs[Int(event.run)].function)
    :exit => if @is_declared(event.run, runs) { @end_declared_run(event, runs) }
    :rebase => @rebase(event.run, event.line, runs)
    :leave | :wrong_return => @leave(event, runs)
    :malformed => fail BadLog.malformed(Mistake.all[event.detail])
  }
}

// Judges the objects that are still alive. No event may follow.
pub fn Replay.finish(edit self) {
  require @books.has_no_notes()

  // No gap is left that hasn't been judged.
  claim every object in @books.heap.objects {
    not object.is_alive() or object.count == object.references
  }

  @books.resume_store(retained: none)

  // These come first, since judging an object makes its count match.
  @report_surviving_holders()
  @findings.cycles = @leaked_cycles()
  @findings.still_held = @books.heap.holds_by_owner()
  for number in 0..@books.heap.objects.size {
    // Judging one object leaves the earlier ones without a gap.
    invariant every object in @books.heap.objects[..number] {
      not object.is_alive() or object.count == object.references
    }

    object = @books.heap.objects[number]
    if not object.is_alive() or (not object.has_account() and object.count == object.references) {
      continue
    }

    for received in @judge(Address(number), freed_line: none).held {
      @findings.still_held.increment(@books.position.calls.function(received.stack))
    }
  }

  @findings.mismatches.sort_by_int(mismatch => mismatch.subject.created_line)
  @findings.late_calls = @books.late_calls.take()
}

// A holder that's still in use wasn't dying after all, so what it points to was freed early.
fn Replay.report_surviving_holders(edit self) {
  if @excused.is_empty() { return }
  is_in_use = reached(@books.heap, object => object.count > 0)
  var slots = @excused.keys().filter(slot => is_in_use[Int(@books.heap.slot(slot).holder)])
  slots.sort_by(slot => (@excused[slot].call.line, -@books.heap.slot(slot).filling.line()))
  for dangling in slots.chunks_by(slot => @excused[slot].call.line) {
    Free { subject, call } = @excused[dangling[0]]
    @findings.early_frees.push(EarlyFree { subject, free: call, holders: @holders(dangling) })
  }
}

fn Replay.leaked_cycles(edit self) -> List<Cycle> {
  cycles.leaked(edit @books.edit_heap()).map(cycle => {
    last = cycle.max_by(slot => slot.filling.line()) else panic("an empty cycle")
    Cycle { subject: @books.subject(last.target), store: filled_by(last), size: cycle.size }
  })
}

fn filled_by(slot: Slot) -> Call {
  kind: Kind = if slot.holder == an_owner { :give } else { :store }
  filling = slot.filling
  Call { kind, line: filling.line(), stack: filling.stack, site: filling.site, field: slot.name }
}

fn Replay.call(edit self, kind: Kind, event: Event, runs: [Run]) -> Call {
  stack = @books.position.stack(runs, event.run)
  Call { kind, line: @books.position.line(event.line), stack, site: event.site }
}

fn Replay.rebase(edit self, run: RunId, now: Line, runs: [Run]) {
  @books.post_notes(now, runs)
  @books.position.rebase(runs, run)
}

// The parser has matched every other return with its call.
fn Replay.leave(edit self, event: Event, runs: [Run]) {
  if @books.position.is_top_level(event.run) { fail BadLog.no_caller }
  (named, running) = (Word(event.detail), @books.position.function(runs, event.run))
  if named != no_word and named != running { fail BadLog.wrong_return(named, running) }
  if @is_declared(event.run, runs) { @end_declared_run(event, runs) }
  @rebase(base, event.line, runs)
  @books.position.leave_base()
}

inline fn Replay.is_declared(self, run: RunId, runs: [Run]) -> Bool {
  @declared.has_runs() and @declared.has(@books.position.function(runs, run))
}

// Adds the handovers that go just before a declared function's return.
fn Replay.end_declared_run(edit self, exit: Event, runs: [Run]) {
  // A declaration can move the blame, but can't hide a gap or make one.
  claim @keeps_heap(old self), @findings.event_count == old @findings.event_count

  steps = @declared.steps_left()
  returned = if steps.returns { @returned(exit) } else { Fit.nothing }
  if returned is :one(object) { @add_handover(object, :to_caller, exit, runs) }
  stolen = if steps.steals { @declared.balances.fit(:below_zero) } else { Fit.nothing }
  if stolen is :one(object) { @add_handover(object, :from_caller, exit, runs) }

  if returned is :several or stolen is :several {
    @findings.undecided.increment(@books.position.function(runs, exit.run))
  }

  @declared.leave()
}

// Whether every slot refers to what it did, and every object has the count that it had.
spec fn Replay.keeps_heap(self, was: Replay) -> Bool {
  @books.heap.targets == was.books.heap.targets and every at, object in was.books.heap.objects {
    @books.heap.objects.get(at) is some(now) and now.is_like(object)
  }
}

fn Replay.returned(edit self, exit: Event) -> Fit {
  claim @keeps_heap(old self)

  if exit.object == no_result { return @declared.balances.fit(:above_zero) }
  object = address_at(@results, exit.object)
  @books.edit_heap().grow_to(Int(object) + 1)
  if object == null { :nothing } else { :one(object) }
}

fn Replay.add_handover(edit self, object: Address, direction: Direction, exit: Event, runs: [Run]) {
  claim @keeps_heap(old self)

  caller = runs[Int(exit.run)].caller
  @hand_over(object, direction, Event { ..exit, site: no_word, detail: u32(caller) }, runs)
}

fn Replay.checkpoint(edit self, event: Event, runs: [Run]) {
  line = @books.position.line(event.line)
  @findings.checkpoints.push(Checkpoint { line, name: Word(event.detail) })
  @books.checkpoint(event, runs)
}

inline fn Replay.create(edit self, address: Address, event: Event) {
  if address == null { fail BadLog.null_object }
  object = @books.heap.object(address)
  if object.is_alive() { fail BadLog.still_alive(address, object.created_line) }
  @books.create(address, event)
  @declared.balances.change(address, 1)
  @findings.object_count += 1
}

inline fn Replay.retain(edit self, object: Address, event: Event, runs: [Run]) {
  if not @may_use(object, :retain, event, runs) { return }
  @books.retain(object, event, runs)
  @declared.balances.change(object, 1)
}

inline fn Replay.release(
  edit self,
  object: Address,
  event: Event,
  next_drop: NextDrop,
  runs: [Run],
) {
  if not @may_use(object, :release, event, runs) { return }
  @books.release(object, event, next_drop, runs)
  @declared.balances.change(object, -1)
}

fn Replay.borrow(edit self, object: Address, event: Event, runs: [Run]) {
  (retain, release) = event.halves()
  @retain(object, retain, runs)
  @release(object, release, next_drop: :no_drop, runs)
}

// Returns false, after noting the call, if the object has been freed.
inline fn Replay.may_use(
  edit self,
  object: Address,
  kind: Kind,
  event: Event,
  runs: [Run],
) -> Bool {
  if @books.heap.object(object).is_alive() { return true }
  @note_stale_use(object, kind, event, runs)
  false
}

fn Replay.note_stale_use(edit self, object: Address, kind: Kind, event: Event, runs: [Run]) {
  // A use after free has the suspect that the latest free at its address found.
  claim if succeeds {
    @findings.stale_uses.last() is some(stale) and stale.suspect == (old @books).suspect(object)
  }

  if object == null { fail BadLog.null_object }
  freed_line = @books.heap.object(object).freed_line() else fail BadLog.never_created(object)
  call = @call(kind, event, runs)
  (subject, suspect) = (@books.subject(object), @books.suspect(object))
  @findings.stale_uses.push(StaleUse { subject, call, freed_line, suspect })
}

inline fn Replay.hand_over(
  edit self,
  object: Address,
  direction: Direction,
  event: Event,
  runs: [Run],
) {
  if @books.position.is_top_level(event.run) { fail BadLog.no_caller }
  (kind, giver, receiver): (Kind, RunId, RunId) = match direction {
    :to_caller => (:give, event.run, event.caller())
    :from_caller => (:receive, event.caller(), event.run)
  }

  is_alive = @may_use(object, kind, event, runs)
  if is_alive { @books.hand_over(object, giver, receiver, event, runs) }
  if @is_declared(event.run, runs) {
    @declared.note_handover(if is_alive { object } else { none }, direction)
  }
}

inline fn Replay.after_store(edit self, object: Address, event: Event, runs: [Run]) {
  if not @may_use(object, :retain, event, runs) { return }
  @books.after_store(object, event, runs)
  @declared.balances.change(object, 1)
}

inline fn Replay.store(
  edit self,
  holder: Address,
  field: Word,
  object: Address,
  event: Event,
  runs: [Run],
) {
  slot = @books.field(holder, field, event)
  @clear(slot, not_dying, event, runs)
  if object != null and @may_use(object, :store, event, runs) {
    @books.fill(slot, object, :store, event, runs)
    @declared.balances.change(object, -1)
  }
}

inline fn Replay.clear(edit self, slot: SlotId, dying_line: Int, event: Event, runs: [Run]) {
  target = @books.heap.slot(slot).target
  if target != null {
    @declared.balances.change(target, 1)
    @books.empty(slot, :drop, event, runs)
    @books.after_drop(target, dying_line, event, runs)
  } else if not @excused.is_empty() {
    @excused.swap_remove(slot)
  }
}

fn Replay.give_to_owner(edit self, object: Address, event: Event, runs: [Run]) {
  // What an owner is handed counts as a real reference, so the count that goes with it is no leak.
  claim if (old @books).is_alive(object) {
    succeeds
      and @books.heap.object(object).references == (old @books.heap).object(object).references + 1
      and @books.heap.object(object).count == (old @books.heap).object(object).count
  }

  if not @may_use(object, :give, event, runs) { return }
  slot = @books.edit_heap().add_hold(object, Word(event.detail))
  @books.fill(slot, object, :give, event, runs)
  @declared.balances.change(object, -1)
}

// An owner that has no reference hands nothing back, so the release that follows is blamed.
fn Replay.take_back(edit self, object: Address, event: Event, runs: [Run]) {
  if not @may_use(object, :receive, event, runs) { return }
  slot = @books.edit_heap().pop_hold(object, Word(event.detail)) else return
  @books.empty(slot, :receive, event, runs)
  @books.edit_heap().remove_slot(slot)
  @declared.balances.change(object, 1)
}

inline fn Replay.free(edit self, object: Address, event: Event, runs: [Run]) {
  spec heap = old @books.heap
  spec reported = old @findings.early_frees.size

  // An object that's freed while still referenced is reported at that event, with each holder.
  claim every slot in 0..heap.slots.size {
    if is_kept_by(heap, object, slot) {
      succeeds
        and @findings.early_frees.get(reported) is some(early)
        and early.subject.address == object
        and early.free.line == @books.position.lines_before + event.line
        and has_holder(early.holders, heap.slots[slot])
    }
  }

  // Any other holder's pointer is remembered, in case that holder isn't dying after all.
  claim every slot in 0..heap.slots.size {
    if is_excusable(heap, object, slot) { @excused.has(SlotId(slot)) }
  }

  // One that has neither a count nor a reference isn't reported.
  claim if heap.objects.get(Int(object)) is some(freed)
      and freed.count <= 0
      and not heap.targets.has(object) {
    @findings.early_frees.size == reported
  }

  if not @may_use(object, :free, event, runs) { return }
  @drop_dying_references(object, event, runs)
  suspect = match @books.end_notes(object, event.line, runs) {
    :balanced(found) => found
    :needs_ledger => @judge_freed(object, event, runs)
  }

  @books.mark_freed(object, event, suspect)
  @declared.balances.forget(object)
}

// A destructor releases its fields without clearing them, so a child is freed while its dying
// parent still points to it. That's no fault, unless the parent survives.
spec fn is_kept_by(heap: Heap, object: Address, slot: Int) -> Bool {
  holder = heap.slots.get(slot)?.holder else return false
  is_dying =
    holder == object or (is_object(holder) and (heap.objects.get(Int(holder))?.count else 0) <= 0)
  object != null and heap.targets[slot] == object and not is_dying
}

spec fn is_excusable(heap: Heap, object: Address, slot: Int) -> Bool {
  holder = heap.slots.get(slot)?.holder else return false
  object != null
    and heap.targets[slot] == object
    and holder != object
    and not is_kept_by(heap, object, slot)
}

spec fn has_holder(holders: [Holder], slot: Slot) -> Bool {
  any holder in holders { names_slot(holder, slot) }
}

spec fn names_slot(holder: Holder, slot: Slot) -> Bool {
  (address, call) = match holder {
    :field(subject, stored) => (subject.address, stored)
    :root(stored) => (null, stored)
    :owner(given) => (an_owner, given)
    :function(_) => return false
  }

  address == slot.holder and call.field == slot.name and call.line == slot.filling.line()
}

// Empties an object's own fields, and those of the dying objects that point to it.
inline fn Replay.drop_dying_references(edit self, object: Address, event: Event, runs: [Run]) {
  claim only_drops_dying(@books.heap, old @books.heap, object)
  claim every id in 0..@books.heap.slots.size {
    if is_excusable(old @books.heap, object, id) { @excused.has(SlotId(id)) }
  }

  dying_line = @books.end_dying(object)
  while @books.heap.object(object).newest_field != no_slot {
    invariant only_drops_dying(@books.heap, old @books.heap, object)
    invariant every id, target in @books.heap.targets {
      if is_excusable(old @books.heap, object, id) { target == object }
    }

    field = @books.edit_heap().pop_field(object)
    @clear(field, dying_line, event, runs)
    @books.edit_heap().remove_slot(field)
  }

  var slot = @books.edit_heap().newest_reference(object)
  while slot != no_slot {
    invariant slot == no_slot or @books.heap.targets.get(Int(slot)) == object
    invariant only_drops_dying(@books.heap, old @books.heap, object)
    invariant every id in 0..@books.heap.slots.size {
      if is_excusable(old @books.heap, object, id) {
        @excused.has(SlotId(id)) or @books.heap.leads_to(slot, id)
      }
    }

    (holder, older) = (@books.heap.slot(slot).holder, @books.heap.older_reference(slot))
    prove older != slot
    prove every id in 0..@books.heap.slots.size {
      if @books.heap.leads_to(slot, id) { id == Int(slot) or @books.heap.leads_to(older, id) }
    }

    if is_object(holder) and @books.heap.object(holder).count <= 0 {
      call = @call(:free, event, runs)
      @excused[slot] = Free { subject: @books.subject(object), call }
      @books.empty(slot, :drop, event, runs)
      @books.after_drop(object, not_dying, event, runs)
    }

    slot = older
  }
}

spec fn only_drops_dying(heap: Heap, was: Heap, object: Address) -> Bool {
  heap.is_like(was) and every slot, target in heap.targets {
    target == was.targets[slot] or (target == null and not is_kept_by(was, object, slot))
  }
}

fn Replay.judge_freed(edit self, object: Address, event: Event, runs: [Run]) -> Suspect? {
  spec heap = old @books.heap
  spec reported = old @findings.early_frees.size
  proved require @books.is_alive(object)
  claim @books.is_alive(object),
    @books.heap.object(object).count == @books.heap.object(object).references
  claim every slot, target in heap.targets {
    if target == object {
      @findings.early_frees.get(reported) is some(early)
        and early.subject.address == object
        and early.free.line == @books.position.lines_before + event.line
        and has_holder(early.holders, heap.slots[slot])
    }
  }

  claim if heap.object(object).count <= 0 and not heap.targets.has(object) {
    @findings.early_frees.size == reported
  }

  dangling = @books.edit_heap().references(object)
  var holders = @holders(dangling)
  @books.post_notes_of(object, event, runs)
  Remainder { held, suspect, .. } = @judge(object, freed_line: @books.position.line(event.line))
  holders.append(held.map(received => Holder.function(received)))
  if not holders.is_empty() {
    free = @call(:free, event, runs)
    @findings.early_frees.push(EarlyFree { subject: @books.subject(object), free, holders })
  }

  // The pointers that dangle mustn't count for the next object at this address.
  for slot in dangling { @books.discard(slot) }

  Call { kind, stack, site, .. } = try suspect
  Suspect { kind, function: @books.position.calls.function(stack), site }
}

// The slots come newest first, and their holders oldest first.
fn Replay.holders(self, slots: [SlotId]) -> List<Holder> {
  claim result.size == slots.size
  claim every id in slots {
    if @books.heap.slots.get(Int(id)) is some(slot) { has_holder(result, slot) }
  }

  slots.map(slot => @holder(@books.heap.slot(slot))).reversed()
}

fn Replay.holder(self, slot: Slot) -> Holder {
  claim names_slot(result, slot)

  if slot.holder == an_owner { return :owner(filled_by(slot)) }
  if slot.holder == null { return :root(filled_by(slot)) }
  :field(@books.subject(slot.holder), filled_by(slot))
}

// Compares an object's count with its references for the last time, and reports any mismatch.
fn Replay.judge(edit self, address: Address, freed_line: Int?) -> Remainder {
  spec counted = (old @books.heap.objects).get(Int(address))?.count else 0
  spec traced = (old @books.heap.targets).count_of(address)
  proved require @books.is_alive(address), not is_note(@books.heap.object(address).newest_note)
  claim @books.heap.object(address).count == @books.heap.object(address).references
  claim @books.heap.objects.size == old @books.heap.objects.size
  claim every at, object in @books.heap.objects {
    was = (old @books.heap.objects)[at]
    at == Int(address) or (object.is_like(was) and object.references == was.references)
  }

  claim every call in result.held { call.kind == :receive }

  // A mismatch is reported just if there is one, and with the heap's own numbers.
  claim if counted == traced + result.held.size {
    @findings.mismatches == old @findings.mismatches
  } else {
    @findings.mismatches.last() is some(found)
      and @findings.mismatches == old @findings.mismatches + [found]
      and found.subject.address == address
      and found.count == counted
      and found.references == traced + result.held.size
  }

  count = @books.heap.object(address).count
  left = @books.close(address)
  references = Int(@books.heap.object(address).references) + left.held.size
  if count != references {
    subject = @books.subject(address)
    @findings.mismatches.push(Mismatch {
      subject,
      count,
      references,
      freed_line,
      blames: left.blames,
    })
  }

  left
}
