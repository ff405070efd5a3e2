// The plain replay, which the fast one is compared with. It takes one event at a time, and tells
// the ledger about every call.
import ./cycles { leaked_cycles }
import ./heap { Heap, Object, Place, Reference }
import ./ledger { EntryId }
import ./lines { Direction, Event }
import /src/addresses { Address, null }
import /src/calls { Calls }
import /src/findings { Checkpoint, EarlyFree, Findings, LateCall, Mismatch, StaleUse, Subject }
import /src/ledger as fast { Call, Kind }
import /src/logs { call_function }
import /src/replay { BadLog }
import /src/words { Word, no_word }

pub type Replay {
  pub readonly line: Int = 0,
  pub readonly calls: Calls = Calls.new(),
  pub readonly findings: Findings = Findings {},
  heap: Heap = Heap {},

  // These two only decide the order of findings that tie.
  used: Set<Address> = Set(),  // The objects that have had a call since the last checkpoint.
  holds: Set<(Address, Word)> = Set(),  // Each object that an owner holds, with that owner.
}

pub fn Replay.new() -> Replay { Replay {} }

// Takes the log's next line.
pub fn Replay.apply(edit self, event: Event) {
  @line += 1
  match event {
    :blank => return
    :invalid(mistake) => fail BadLog.malformed(mistake)
    :call(function) => call_function(edit @calls, function, @line)
    :leave(function) => @leave(function)
    :new(object, type_name, site) => @create(object, type_name, @call(:new, site))
    :retain(object, site) => @change_count(object, 1, @call(:retain, site))
    :release(object, site) => @change_count(object, -1, @call(:release, site))
    :store(holder, field, object, site) => if @may_use(holder, @call(:store, site)) {
      @heap.objects[holder].fields.push_unique(field)
      @store(:field(holder, field), object, @call(:store, site, field))
    }
    :root(name, object, site) => @store(:root(name), object, @call(:store, site, name))
    :free(object, site) => @free(object, @call(:free, site))
    :caller_handover(object, direction, site) => @caller_handover(object, direction, site)
    :owner_handover(object, :to, owner, site) => @give_to_owner(object, @call(:give, site, owner))
    :owner_handover(object, :from, owner, site) => @take_back(object, @call(:receive, site, owner))
    :checkpoint(name) => @checkpoint(name)
  }

  @findings.event_count += 1
}

// Judges the objects that are still alive. No event may follow.
pub fn Replay.finish(edit self) {
  for (object, owner) in @holds {
    count = @heap.references_to(object).count(reference => reference.place == :owner(owner))
    @findings.still_held.get_or_insert(owner, 0) += count
  }

  for object in @heap.objects.keys().sorted() {
    if not @is_alive(object) { continue }
    for received in @judge(object) {
      @findings.still_held.increment(@calls.function(received.stack))
    }
  }

  @findings.mismatches.sort_by_int(mismatch => mismatch.subject.created_line)
  @findings.cycles = leaked_cycles(@heap)
}

fn Replay.call(self, kind: Kind, site: Word, field: Word = no_word) -> Call {
  Call { kind, line: @line, stack: @calls.stack(), site, field }
}

fn Replay.leave(edit self, named: Word) {
  if @calls.depth() == 0 { fail BadLog.no_caller }
  running = @calls.function(@calls.stack())
  if named != no_word and named != running { fail BadLog.wrong_return(named, running) }
  for _, edit object in @heap.objects { object.account.leave(@calls.depth()) }
  @calls.leave()
}

fn Replay.is_alive(self, address: Address) -> Bool {
  @heap.objects.get(address) is some(object) and object.freed_line is none
}

fn Replay.create(edit self, address: Address, type_name: Word, call: Call) {
  if address == null { fail BadLog.null_object }
  if @is_alive(address) {
    fail BadLog.still_alive(address, @heap.objects[address].subject.created_line)
  }

  @heap.objects[address] = Object { subject: Subject { address, type_name, created_line: @line } }
  _ = @record(address, call)
  @findings.object_count += 1
}

// Returns false, after noting the call, if the object has been freed.
fn Replay.may_use(edit self, address: Address, call: Call) -> Bool {
  if address == null { fail BadLog.null_object }
  object = @heap.objects.get(address) else fail BadLog.never_created(address)
  freed_line = object.freed_line else return true
  @findings.stale_uses.push(StaleUse { subject: object.subject, call, freed_line })
  false
}

fn Replay.record(edit self, object: Address, call: Call, undoes: EntryId? = none) -> EntryId {
  depth = @calls.depth() - Int(call.stack != @calls.stack())
  entry = @heap.objects[object].account.add(call, depth, undoes)
  @used.add(object)
  @collect_late_calls(object)
  entry
}

// Late calls of the same line are reported in the order that their objects are next used.
fn Replay.collect_late_calls(edit self, address: Address) {
  edit object = @heap.objects[address]
  for entry in object.account.late.take() {
    (blame, partner) = (object.account.blame(entry, @calls), object.account.partner(entry))
    @findings.late_calls.push(LateCall { subject: object.subject, blame, partner })
  }
}

fn Replay.change_count(edit self, object: Address, change: Int, call: Call) {
  if not @may_use(object, call) { return }
  @heap.objects[object].count += change
  _ = @record(object, call)
}

fn Replay.refer(edit self, place: Place, target: Address, call: Call) {
  entry = @record(target, call)
  @heap.references.push(Reference { place, target, entry })
}

fn Replay.undo(edit self, reference: Reference, call: Call) {
  @heap.references.retain(other => other != reference)
  _ = @record(reference.target, call, undoes: reference.entry)
}

fn Replay.clear(edit self, place: Place, cause: Call) {
  for reference in @heap.references.filter(reference => reference.place == place) {
    @undo(reference, Call { ..cause, kind: :drop })
  }
}

fn Replay.store(edit self, place: Place, object: Address, store: Call) {
  @clear(place, store)
  if object != null and @may_use(object, store) { @refer(place, object, store) }
}

// Moves one reference between the running function and its caller.
fn Replay.caller_handover(edit self, object: Address, direction: Direction, site: Word) {
  if @calls.depth() == 0 { fail BadLog.no_caller }
  (own_kind, callers_kind): (Kind, Kind) = match direction {
    :to => (:give, :receive)
    :from => (:receive, :give)
  }

  own = @call(own_kind, site)
  if not @may_use(object, own) { return }

  // The site is in the running function, so the caller's half has none.
  callers = Call { ..@call(callers_kind, no_word), stack: @calls.caller_stack() }
  (give, receive) = if direction == :to { (own, callers) } else { (callers, own) }
  given = @record(object, give)
  _ = @record(object, receive, undoes: given)
}

fn Replay.give_to_owner(edit self, object: Address, give: Call) {
  if not @may_use(object, give) { return }
  @refer(:owner(give.field), object, give)
  @holds.add((object, give.field))
}

// An owner that has no reference hands nothing back, so the release that follows is blamed.
fn Replay.take_back(edit self, object: Address, receive: Call) {
  if not @may_use(object, receive) { return }
  held = @heap.references_to(object).filter(reference => reference.place == :owner(receive.field))
  if held.last() is some(newest) { @undo(newest, receive) }
  if held.size == 1 { @holds.swap_remove((object, receive.field)) }
}

fn Replay.free(edit self, object: Address, free: Call) {
  if not @may_use(object, free) { return }
  for field in @heap.objects[object].fields.reversed() { @clear(:field(object, field), free) }

  // A destructor releases its fields without clearing them, so a child is freed while its dying
  // parent still points to it. That's no fault.
  for reference in @heap.references_to(object).reversed() {
    if reference.place is :field(holder, _) and @heap.objects[holder].count <= 0 {
      @clear(reference.place, free)
    }
  }

  @heap.objects[object].freed_line = @line
  dangling = @heap.references_to(object)
  var holders = dangling.map(reference => @heap.holder(reference))
  for received in @judge(object) { holders.push(:function(received)) }
  if not holders.is_empty() {
    @findings.early_frees.push(EarlyFree { subject: @heap.objects[object].subject, free, holders })
  }

  // The pointers that dangle mustn't count for the next object at this address.
  @heap.references.retain(reference => reference.target != object)
  for place in Set.of(dangling.map(reference => reference.place)).keys().reversed() {
    if place is :owner(owner) { @holds.swap_remove((object, owner)) }
  }
}

fn Replay.checkpoint(edit self, name: Word) {
  @findings.checkpoints.push(Checkpoint { line: @line, name })
  for object in @used.keys() { @reconcile(object) }
  @used.clear()
}

fn Replay.reconcile(edit self, object: Address) {
  @heap.objects[object].account.reconcile()
  @collect_late_calls(object)
}

// Compares an object's count with its references for the last time. Returns the handovers by which
// running functions hold it.
fn Replay.judge(edit self, address: Address) -> List<Call> {
  @reconcile(address)
  Object { subject, count, freed_line, account, .. } = @heap.objects[address]
  (blames, held) = (account.unmatched().map(entry => account.blame(entry, @calls)), account.held())
  references = @heap.references_to(address).size + held.size
  expect blames.size == (count - references).abs()
  if count != references {
    @findings.mismatches.push(Mismatch { subject, count, references, freed_line, blames })
  }

  held
}
