// The plain replay, which the fast one is compared with. It takes one event at a time, and tells
// the ledger about every call.
import /src/calls { Calls }
import ./cycles { each_leaked_cycle }
import ./lines { Direction, Event }
import /src/addresses { Address, null }
import /src/words { Word, no_word }
import /src/logs { call_function }
import /src/replay { BadLog }
import /src/findings {
  Checkpoint, Cycle, EarlyFree, Findings, Holder, LateCall, Mismatch, StaleUse, Subject,
}
import ./heap { Heap, Slot }
import ./ledger { Account, EntryId }
import /src/ledger as fast { Call, Kind, Ticket }

pub type Replay {
  pub readonly line: Int,
  pub readonly calls: Calls,
  pub readonly findings: Findings,
  heap: Heap,
  accounts: Map<Address, Account> = Map(),
  deposits: Map<Ticket, Call> = Map(),
  entries: Map<Ticket, EntryId> = Map(),
  used: Set<Address> = Set(),  // The objects that have had a call since the last checkpoint.
}

pub fn Replay.new() -> Replay {
  Replay { line: 0, calls: Calls.new(), findings: Findings {}, heap: Heap.new() }
}

// Takes the log's next line.
pub fn Replay.apply(edit self, event: Event) {
  @line += 1
  match event {
    :blank => return
    :invalid(mistake) => fail BadLog.malformed(mistake)
    :call(function) => call_function(edit @calls, function, @line)
    :leave(function) => @leave(function)
    :new(object, type_name, site) => @create(object, type_name, @call(:new, site))
    :retain(object, site) => @change_count(object, @call(:retain, site))
    :release(object, site) => @change_count(object, @call(:release, site))
    :store(holder, field, object, site) => {
      store = @call(:store, site, field)
      if @may_use(holder, store) { @store(holder, object, store) }
    }
    :root(name, object, site) => @store(null, object, @call(:store, site, name))
    :free(object, site) => @free(object, @call(:free, site))
    :caller_handover(object, direction, site) => @caller_handover(object, direction, site)
    :owner_handover(object, :to, owner, site) => @give_to_owner(object, @call(:give, site, owner))
    :owner_handover(object, :from, owner, site) => @take_back(object, @call(:receive, site, owner))
    :checkpoint(name) => @checkpoint(name)
  }

  @findings.event_count += 1
}

// Judges the objects that are still alive. No event may follow.
pub fn Replay.finish(edit self) {
  @findings.still_held = @heap.holds_by_owner()
  for number in 0..@heap.address_limit() {
    if not @heap.object(Address(number)).is_alive() { continue }
    for received in @judge(Address(number), freed_line: none) {
      @findings.still_held.increment(@calls.function(received.stack))
    }
  }

  @findings.mismatches.sort_by_int(mismatch => mismatch.subject.created_line)
  @findings.cycles = @leaked_cycles()
}

fn Replay.leaked_cycles(self) -> List<Cycle> {
  var leaked = List<Cycle>()
  each_leaked_cycle(@heap, slots => {
    last = slots.max_by(slot => @deposits[slot.ticket].line) else panic("an empty cycle")
    store = @deposits[last.ticket]
    leaked.push(Cycle { subject: @subject(last.target), store, size: slots.size })
  })

  leaked
}

fn Replay.call(self, kind: Kind, site: Word, field: Word = no_word) -> Call {
  Call { kind, line: @line, stack: @calls.stack(), site, field }
}

fn Replay.subject(self, address: Address) -> Subject {
  object = @heap.object(address)
  Subject { address, type_name: object.type_name, created_line: object.created_line }
}

fn Replay.leave(edit self, named: Word) {
  if @calls.depth() == 0 { fail BadLog.no_caller }
  running = @calls.function(@calls.stack())
  if named != no_word and named != running { fail BadLog.wrong_return(named, running) }
  for _, edit account in @accounts { account.leave(@calls.depth()) }
  @calls.leave()
}

fn Replay.create(edit self, object: Address, type_name: Word, call: Call) {
  if object == null { fail BadLog.null_object }
  if @heap.object(object).is_alive() {
    fail BadLog.still_alive(object, @heap.object(object).created_line)
  }

  @heap.create(object, type_name, @line)
  @accounts[object] = Account.new()
  _ = @record(object, call)
  @findings.object_count += 1
}

// Returns false, after noting the call, if the object has been freed.
fn Replay.may_use(edit self, address: Address, call: Call) -> Bool {
  object = @heap.object(address)
  if object.is_alive() { return true }
  if address == null { fail BadLog.null_object }
  if object.created_line == 0 { fail BadLog.never_created(address) }
  stale = StaleUse { subject: @subject(address), call, freed_line: object.freed_line }
  @findings.stale_uses.push(stale)
  false
}

fn Replay.change_count(edit self, object: Address, call: Call) {
  if not @may_use(object, call) { return }
  @heap.add_to_count(object, call.kind.sign)
  _ = @record(object, call)
}

fn Replay.store(edit self, holder: Address, object: Address, store: Call) {
  slot = @heap.field(holder, store.field)
  if @heap.slot(slot).target != null {
    was = @heap.clear(slot)
    @record_drop(was, store)
  }

  if object != null and @may_use(object, store) {
    ticket = @deposit(object, store)
    @heap.fill(slot, object, ticket)
  }
}

fn Replay.record(edit self, object: Address, call: Call, undoes: EntryId? = none) -> EntryId {
  depth = @calls.depth() - Int(call.stack != @calls.stack())
  entry = @accounts[object].add(call, depth, undoes)
  @used.add(object)
  @collect_late_calls(object)
  entry
}

// Late calls of the same line are reported in the order that their objects are next used.
fn Replay.collect_late_calls(edit self, object: Address) {
  for entry in @accounts[object].late.take() {
    (blame, partner) = (@accounts[object].blame(entry, @calls), @accounts[object].partner(entry))
    @findings.late_calls.push(LateCall { subject: @subject(object), blame, partner })
  }
}

fn Replay.deposit(edit self, object: Address, call: Call) -> Ticket {
  ticket = Ticket(@deposits.size)
  entry = @record(object, call)
  @deposits[ticket] = call
  @entries[ticket] = entry
  ticket
}

fn Replay.record_drop(edit self, was: Slot, cause: Call) {
  _ = @record(was.target, Call { ..cause, kind: :drop }, undoes: @entries[was.ticket])
}

// Moves one reference between the running function and its caller.
fn Replay.caller_handover(edit self, object: Address, direction: Direction, site: Word) {
  if @calls.depth() == 0 { fail BadLog.no_caller }
  (own_kind, callers_kind): (Kind, Kind) = match direction {
    :to => (:give, :receive)
    :from => (:receive, :give)
  }

  own = @call(own_kind, site, @calls.function(@calls.caller_stack()))
  if not @may_use(object, own) { return }

  // The site is in the running function, so the caller's half has none.
  function = @calls.function(own.stack)
  callers = Call { ..@call(callers_kind, no_word, function), stack: @calls.caller_stack() }
  (give, receive) = if direction == :to { (own, callers) } else { (callers, own) }
  ticket = @deposit(object, give)
  _ = @record(object, receive, undoes: @entries[ticket])
}

fn Replay.give_to_owner(edit self, object: Address, give: Call) {
  if not @may_use(object, give) { return }
  ticket = @deposit(object, give)
  @heap.add_hold(object, give.field, ticket)
}

// An owner that has no reference hands nothing back, so the release that follows is blamed.
fn Replay.take_back(edit self, object: Address, receive: Call) {
  if not @may_use(object, receive) { return }
  ticket = @heap.remove_hold(object, receive.field) else return
  _ = @record(object, receive, undoes: @entries[ticket])
}

fn Replay.free(edit self, object: Address, free: Call) {
  if not @may_use(object, free) { return }
  var fields = List<Slot>()
  @heap.remove_fields(object, was => fields.push(was))
  for was in fields { @record_drop(was, free) }

  // A destructor releases its fields without clearing them, so a child is freed while its dying
  // parent still points to it. That's no fault.
  var holders = List<Holder>()
  for slot in @heap.references(object) {
    if @is_dying(@heap.slot(slot).holder) {
      was = @heap.clear(slot)
      @record_drop(was, free)
    } else {
      holders.push(@holder(@heap.slot(slot)))
    }
  }

  holders.reverse()
  for received in @judge(object, freed_line: @line) { holders.push(:function(received)) }
  if not holders.is_empty() {
    @findings.early_frees.push(EarlyFree { subject: @subject(object), free, holders })
  }

  // The pointers that dangle mustn't count for the next object at this address.
  for slot in @heap.references(object) {
    was = @heap.slot(slot)
    if @holder(was) is :owner(_) {
      _ = @heap.remove_hold(object, was.name)
    } else {
      _ = @heap.clear(slot)
    }
  }

  @heap.mark_freed(object, @line)
}

fn Replay.is_dying(self, holder: Address) -> Bool {
  holder != null and @heap.object(holder).count <= 0
}

fn Replay.holder(self, slot: Slot) -> Holder {
  stored = @deposits[slot.ticket]
  if stored.kind == :give { return :owner(stored) }
  if slot.holder == null { :root(stored) } else { :field(@subject(slot.holder), stored) }
}

fn Replay.checkpoint(edit self, name: Word) {
  @findings.checkpoints.push(Checkpoint { line: @line, name })
  for object in @used.keys() {
    @accounts[object].reconcile()
    @collect_late_calls(object)
  }

  @used.clear()
}

// Compares an object's count with its references for the last time. Returns the handovers by which
// running functions hold it.
fn Replay.judge(edit self, address: Address, freed_line: Int?) -> List<Call> {
  count = @heap.object(address).count
  @accounts[address].reconcile()
  @collect_late_calls(address)
  account = replace(edit @accounts[address], Account.new())
  (blames, held) = (account.unmatched().map(entry => account.blame(entry, @calls)), account.held())
  references = Int(@heap.object(address).references) + held.size

  // The heap and the ledger keep their numbers apart, so this checks each against the other.
  gap = count - references
  if blames.size != gap.abs() or blames.any(blame => blame.call.kind.sign != gap.sign()) {
    panic("the unmatched calls don't account for the gap")
  }

  if gap != 0 {
    mismatch = Mismatch { subject: @subject(address), count, references, freed_line, blames }
    @findings.mismatches.push(mismatch)
  }

  held
}
