// The plain replay, which the fast one is compared with. It takes one event at a time, and tells
// the ledger about every call.
import /src/calls { Calls }
import ./cycles { each_leaked_cycle }
import ./lines { Direction, Event }
import /src/addresses { Address, null }
import /src/words { Word, no_word }
import /src/logs { call_function }
import /src/replay { BadLog }
import /src/findings {
  Checkpoint, Cycle, EarlyFree, Findings, Holder, LateCall, Mismatch, StaleUse, Subject,
}
import ./heap { Heap, Slot }
import /src/ledger { AccountId, Call, Kind, Ledger, Origin, Remainder, Ticket }

pub type Replay {
  pub readonly line: Int,
  pub readonly calls: Calls,
  pub readonly findings: Findings,
  heap: Heap,
  ledger: Ledger,
  accounts: Map<Address, AccountId> = Map(),
  deposits: Map<Ticket, Call> = Map(),
}

pub fn Replay.new() -> Replay {
  Replay {
    line: 0,
    calls: Calls.new(),
    findings: Findings {},
    heap: Heap.new(),
    ledger: Ledger.new(),
  }
}

// Takes the log's next line.
pub fn Replay.apply(edit self, event: Event) {
  @line += 1
  match event {
    :blank => return
    :invalid(mistake) => fail BadLog.malformed(mistake)
    :call(function) => call_function(edit @calls, function, @line)
    :leave(function) => @leave(function)
    :new(object, type_name, site) => @create(object, type_name, @call(:new, site))
    :retain(object, site) => @change_count(object, @call(:retain, site))
    :release(object, site) => @change_count(object, @call(:release, site))
    :store(holder, field, object, site) => {
      store = @call(:store, site, field)
      if @may_use(holder, store) { @store(holder, object, store) }
    }
    :root(name, object, site) => @store(null, object, @call(:store, site, name))
    :free(object, site) => @free(object, @call(:free, site))
    :caller_handover(object, direction, site) => @caller_handover(object, direction, site)
    :owner_handover(object, :to, owner, site) => @give_to_owner(object, @call(:give, site, owner))
    :owner_handover(object, :from, owner, site) => @take_back(object, @call(:receive, site, owner))
    :checkpoint(name) => @checkpoint(name)
  }

  @findings.event_count += 1
}

// Judges the objects that are still alive. No event may follow.
pub fn Replay.finish(edit self) {
  @findings.still_held = @heap.holds_by_owner()
  for number in 0..@heap.address_limit() {
    if not @heap.object(Address(number)).is_alive() { continue }
    for received in @judge(Address(number), freed_line: none) {
      @findings.still_held.increment(@calls.function(received.stack))
    }
  }

  @findings.mismatches.sort_by_int(mismatch => mismatch.subject.created_line)
  @findings.cycles = @leaked_cycles()
}

fn Replay.leaked_cycles(self) -> List<Cycle> {
  var leaked = List<Cycle>()
  each_leaked_cycle(@heap, slots => {
    last = slots.max_by(slot => @deposits[slot.ticket].line) else panic("an empty cycle")
    store = @deposits[last.ticket]
    leaked.push(Cycle { subject: @subject(last.target), store, size: slots.size })
  })

  leaked
}

fn Replay.call(self, kind: Kind, site: Word, field: Word = no_word) -> Call {
  Call { kind, line: @line, stack: @calls.stack(), site, field }
}

fn Replay.subject(self, address: Address) -> Subject {
  object = @heap.object(address)
  Subject { address, type_name: object.type_name, created_line: object.created_line }
}

fn Replay.leave(edit self, named: Word) {
  if @calls.depth() == 0 { fail BadLog.no_caller }
  running = @calls.function(@calls.stack())
  if named != no_word and named != running { fail BadLog.wrong_return(named, running) }
  @calls.leave()
}

fn Replay.create(edit self, object: Address, type_name: Word, call: Call) {
  if object == null { fail BadLog.null_object }
  if @heap.object(object).is_alive() {
    fail BadLog.still_alive(object, @heap.object(object).created_line)
  }

  @heap.create(object, type_name, @line)
  @accounts[object] = @ledger.open(object)
  @ledger.record(@accounts[object], call, Origin.of(call, @calls), @calls)
  @findings.object_count += 1
}

// Returns false, after noting the call, if the object has been freed.
fn Replay.may_use(edit self, address: Address, call: Call) -> Bool {
  object = @heap.object(address)
  if object.is_alive() { return true }
  if address == null { fail BadLog.null_object }
  if object.created_line == 0 { fail BadLog.never_created(address) }
  stale = StaleUse { subject: @subject(address), call, freed_line: object.freed_line }
  @findings.stale_uses.push(stale)
  false
}

fn Replay.change_count(edit self, object: Address, call: Call) {
  if not @may_use(object, call) { return }
  @heap.add_to_count(object, call.kind.sign)
  @ledger.record(@accounts[object], call, Origin.of(call, @calls), @calls)
}

fn Replay.store(edit self, holder: Address, object: Address, store: Call) {
  slot = @heap.field(holder, store.field)
  if @heap.slot(slot).target != null {
    record_drop(edit @ledger, @accounts, @heap.clear(slot), store, @calls)
  }

  if object != null and @may_use(object, store) {
    ticket = @deposit(object, store)
    @heap.fill(slot, object, ticket)
  }
}

fn Replay.deposit(edit self, object: Address, call: Call) -> Ticket {
  ticket = @ledger.deposit(@accounts[object], call, @calls)
  @deposits[ticket] = call
  ticket
}

fn record_drop(
  edit ledger: Ledger,
  accounts: Map<Address, AccountId>,
  was: Slot,
  cause: Call,
  calls: Calls,
) {
  ledger.withdraw(
    accounts[was.target],
    was.ticket,
    Call { ..cause, kind: :drop, field: was.name },
    calls,
  )
}

// Moves one reference between the running function and its caller.
fn Replay.caller_handover(edit self, object: Address, direction: Direction, site: Word) {
  if @calls.depth() == 0 { fail BadLog.no_caller }
  (own_kind, callers_kind): (Kind, Kind) = match direction {
    :to => (:give, :receive)
    :from => (:receive, :give)
  }

  own = @call(own_kind, site, @calls.function(@calls.caller_stack()))
  if not @may_use(object, own) { return }

  // The site is in the running function, so the caller's half has none.
  function = @calls.function(own.stack)
  callers = Call { ..@call(callers_kind, no_word, function), stack: @calls.caller_stack() }
  (give, receive) = if direction == :to { (own, callers) } else { (callers, own) }
  ticket = @ledger.deposit(@accounts[object], give, @calls)
  @ledger.withdraw(@accounts[object], ticket, receive, @calls)
}

fn Replay.give_to_owner(edit self, object: Address, give: Call) {
  if not @may_use(object, give) { return }
  ticket = @deposit(object, give)
  @heap.add_hold(object, give.field, ticket)
}

// An owner that has no reference hands nothing back, so the release that follows is blamed.
fn Replay.take_back(edit self, object: Address, receive: Call) {
  if not @may_use(object, receive) { return }
  ticket = @heap.remove_hold(object, receive.field) else return
  @ledger.withdraw(@accounts[object], ticket, receive, @calls)
}

fn Replay.free(edit self, object: Address, free: Call) {
  if not @may_use(object, free) { return }
  @heap.remove_fields(object, was => record_drop(edit @ledger, @accounts, was, free, @calls))

  // A destructor releases its fields without clearing them, so a child is freed while its dying
  // parent still points to it. That's no fault.
  var holders = List<Holder>()
  for slot in @heap.references(object) {
    if @is_dying(@heap.slot(slot).holder) {
      record_drop(edit @ledger, @accounts, @heap.clear(slot), free, @calls)
    } else {
      holders.push(@holder(@heap.slot(slot)))
    }
  }

  holders.reverse()
  for received in @judge(object, freed_line: @line) { holders.push(:function(received)) }
  if not holders.is_empty() {
    @findings.early_frees.push(EarlyFree { subject: @subject(object), free, holders })
  }

  // The pointers that dangle mustn't count for the next object at this address.
  for slot in @heap.references(object) {
    was = @heap.slot(slot)
    if @holder(was) is :owner(_) {
      _ = @heap.remove_hold(object, was.name)
    } else {
      _ = @heap.clear(slot)
    }

    @ledger.discard(was.ticket)
  }

  @heap.mark_freed(object, @line)
}

fn Replay.is_dying(self, holder: Address) -> Bool {
  holder != null and @heap.object(holder).count <= 0
}

fn Replay.holder(self, slot: Slot) -> Holder {
  stored = @deposits[slot.ticket]
  if stored.kind == :give { return :owner(stored) }
  if slot.holder == null { :root(stored) } else { :field(@subject(slot.holder), stored) }
}

fn Replay.checkpoint(edit self, name: Word) {
  @findings.checkpoints.push(Checkpoint { line: @line, name })
  @ledger.checkpoint(@line, @calls, (address, gap) => {
    object = @heap.object(address)
    if object.is_alive() and gap != object.count - Int(object.references) {
      panic("the unmatched calls don't account for the gap")
    }
  })
}

// Compares an object's count with its references for the last time. Returns the handovers by which
// running functions hold it.
fn Replay.judge(edit self, address: Address, freed_line: Int?) -> List<Call> {
  count = @heap.object(address).count
  Remainder { blames, held } = @ledger.close(@accounts[address], @calls)
  references = Int(@heap.object(address).references) + held.size

  // These are collected before an address can come to mean another object.
  for late in @ledger.take_late_pairs() {
    subject = @subject(late.object)
    @findings.late_calls.push(LateCall { subject, blame: late.blame, partner: late.partner })
  }

  // The heap and the ledger keep their numbers apart, so this checks each against the other.
  gap = count - references
  if blames.size != gap.abs() or blames.any(blame => blame.call.kind.sign != gap.sign()) {
    panic("the unmatched calls don't account for the gap")
  }

  if gap != 0 {
    mismatch = Mismatch { subject: @subject(address), count, references, freed_line, blames }
    @findings.mismatches.push(mismatch)
  }

  held
}
