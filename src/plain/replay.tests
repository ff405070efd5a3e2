// The plain replay, which the fast one is compared with. It takes one event at a time, and tells
// the ledger about every call.
import ./cycles { leaked_cycles }
import ./heap { Heap, Object, Place, Reference }
import ./ledger { EntryId }
import ./lines { Direction, Event }
import ./findings { Call, EarlyFree, Fault, Finding, Findings, Kind, Name, Subject }
import ./ownership { is_declared }
import ./report { shown }

pub data Refusal { message: Text }

const no_caller = Refusal { message: "no function is running, so there's no caller" }
const null_object = Refusal { message: "null isn't an object" }

// A pointer that a dying holder has to a freed object, and what's reported if the holder survives.
type Excused { holder: Name, place: Place, early: EarlyFree }

// A running function, with the gaps at its call and its own handovers with its caller.
type Run { gaps: Map<Subject, Int>, handovers: List<(Subject, Direction)> = [] }

pub type Replay {
  declarations: List<u8>,
  runs: List<Run> = [],
  step: Int = 0,
  pub readonly line: Int = 0,
  pub readonly findings: Findings = Findings {},
  pub readonly added: List<(Int, Name, Direction)> = [],  // Each added handover, with its line.
  stack: List<Name> = [],
  frames: List<Int> = [0],  // The line at which each running function began, outermost first.
  heap: Heap = Heap {},
  unmatched: List<Finding> = [],
  excused: List<Excused> = [],
  next_retain: (Name, Call)? = none,  // The event after this one, if that's a retain.
  moved_line: Int = 0,                // That of the last retain that was made before its store.
  last_line: Int = 0,                 // That of the event before this one.

  // These two only decide the order of findings that tie.
  used: Set<Name> = Set(),           // The objects that have had a call since the last checkpoint.
  holds: Set<(Name, Name)> = Set(),  // Each object that an owner holds, with that owner.
}

pub fn Replay.new(declarations: [u8]) -> Replay { Replay { declarations } }

// Takes the log's next line.
pub fn Replay.apply(edit self, event: Event, later: [Event]) {
  @line += 1
  if event != :blank { @next_retain = @first_retain(later) }
  match event {
    :blank => return
    :invalid(expected) => fail Refusal { message: "expected {expected}" }
    :call(function) => {
      @stack.insert(0, function)
      @frames.push(@line)
      @runs.push(Run { gaps: if @is_any_declared(function) { @heap.gaps() } else { Map() } })
    }
    :leave(function, returned) => @leave(function, returned)
    :new(object, type_name, site) => @create(object, type_name, @call(:new, site))
    :retain(object, site) => if @line != @moved_line {
      @change_count(object, 1, @call(:retain, site))
    }
    :release(object, site) => @change_count(object, -1, @call(:release, site))
    :store(holder, field, object, site) => if @may_use(holder, @call(:store, site)) {
      @heap.objects[holder].fields.push_unique(field)
      @store(:field(holder, field), object, @call(:store, site))
    }
    :root(name, object, site) => @store(:root(name), object, @call(:store, site))
    :free(object, site) => @free(object, @call(:free, site))
    :caller_handover(object, direction, site) => @caller_handover(object, direction, site)
    :owner_handover(object, :to, owner, site) => @give_to_owner(object, owner, @call(:give, site))
    :owner_handover(object, :from, owner, site) => @take_back(object, owner, @call(:receive, site))
    :checkpoint(name) => @checkpoint(name)
  }

  @findings.event_count += 1
  @last_line = @line
}

fn Replay.first_retain(self, later: [Event]) -> (Name, Call)? {
  at = try later.find_where(event => event != :blank)
  :retain(object, site) = later[at] else return none
  (object, Call { ..@call(:retain, site), line: @line + 1 + at })
}

// The running function is about to store an object or hand it over.
fn Replay.move_retain_up(edit self, object: Name) {
  (retained, call) = copy @next_retain else return
  if retained == object
      and @is_alive(object)
      and @heap.objects[object].account.is_handed_to(@stack.size) {
    @change_count(object, 1, call)
    (@next_retain, @moved_line) = (none, call.line)
  }
}

// Judges the objects that are still alive. No event may follow.
pub fn Replay.finish(edit self) {
  in_use = @heap.in_use()
  left = @excused.filter(pointer => in_use.has(pointer.holder)).map(pointer => pointer.early)
  for _, same in left.group_by(early => early.subject) {
    holders = same.flat_map(early => early.holders).reversed()
    @findings.early_frees.push(EarlyFree { ..same[0], holders })
  }

  for (object, owner) in @holds {
    count = @heap.references_to(object).count(reference => reference.place == :owner(owner))
    @findings.still_held.grow_by(count, owner)
  }

  for object in @heap.objects.keys() {
    if not @is_alive(object) { continue }
    for received in @judge(object) { @findings.still_held.push(received.function()) }
  }

  @findings.calls += @unmatched.sorted_by(found => found.subject.created_line)
  @findings.calls += leaked_cycles(@heap)
}

fn Replay.call(self, kind: Kind, site: Name) -> Call {
  Call { kind, line: @line, step: @step, stack: @stack, site }
}

fn Replay.leave(edit self, named: Name, returned: Name?) {
  if @stack.size == 0 { fail no_caller }
  running = @stack[0]
  if not named.is_empty() and named != running {
    fail Refusal { message: "{shown(named)} returns, but {shown(running)} is running" }
  }

  @next_retain = none  // An added handover's next event is the return.
  if is_declared(@declarations, "returns", @stack[0]) { @declared_step(:to, returned) }
  if is_declared(@declarations, "steals", @stack[0]) { @declared_step(:from, named: none) }
  for _, edit object in @heap.objects { object.account.leave(@stack.size) }
  _ = @stack.remove(0)
  @frames.pop()
  @runs.pop()
}

fn Replay.is_any_declared(self, function: Name) -> Bool {
  is_declared(@declarations, "returns", function) or is_declared(@declarations, "steals", function)
}

fn Replay.declared_step(edit self, direction: Direction, named: Name?) {
  run = copy @runs[@runs.size - 1]
  if run.handovers.any(((_, way)) => way == direction) { return }
  if named is some(object) {
    if not object.is_empty() { @add_handover(object, direction) }
    return
  }

  fits = @heap.gaps().filter_map((subject, gap) => {
    given = run.handovers.count(handover => handover == (subject, :to))
    taken = run.handovers.count(handover => handover == (subject, :from))
    balance = gap - (run.gaps.get(subject) else 0) - given + taken
    is_fit = if direction == :to { balance > 0 } else { balance < 0 }
    if is_fit { subject.name } else { none }
  })

  if fits.size == 1 { @add_handover(fits[0], direction) }
  if fits.size > 1 { @findings.undecided[@line] = @stack[0] }
}

fn Replay.add_handover(edit self, object: Name, direction: Direction) {
  @added.push((@line, object, direction))
  @step = if direction == :to { 1 } else { 2 }
  @caller_handover(object, direction, site: [])
  @step = 0
}

fn Replay.is_alive(self, address: Name) -> Bool {
  @heap.objects.get(address) is some(object) and object.freed_line is none
}

fn Replay.create(edit self, address: Name, type_name: Name, call: Call) {
  if address.is_empty() { fail null_object }
  if @is_alive(address) {
    line = @heap.objects[address].subject.created_line
    fail Refusal { message: "{shown(address)} was created at line {line}, and hasn't been freed" }
  }

  @heap.objects[address] = Object {
    subject: Subject { name: address, type_name, created_line: @line },
  }

  _ = @record(address, call)
  @findings.object_count += 1
}

// Returns false, after noting the call, if the object has been freed.
fn Replay.may_use(edit self, address: Name, call: Call) -> Bool {
  if address.is_empty() { fail null_object }
  object = @heap.objects.get(address)
    else fail Refusal { message: "{shown(address)} was never created by a new" }
  freed_line = object.freed_line else return true
  fault = Fault.stale(freed_line, object.suspect)
  @findings.calls.push(Finding { subject: object.subject, call, fault })
  false
}

fn Replay.record(
  edit self,
  object: Name,
  call: Call,
  undoes: EntryId? = none,
  was_only: Bool = true,
) -> EntryId {
  is_alone = was_only and @heap.references.all(reference => reference.target != object)
  entry = @heap.objects[object].account.add(call, @frames[..call.stack.size + 1], is_alone, undoes)
  @used.add(object)
  @collect_late_calls(object)
  entry
}

// Late calls of the same line are reported in the order that their objects are next used.
fn Replay.collect_late_calls(edit self, address: Name) {
  edit object = @heap.objects[address]
  for entry in object.account.late.take() {
    @findings.calls.push(object.finding(entry, :late(object.account.partner(entry))))
  }
}

fn Replay.change_count(edit self, object: Name, change: Int, call: Call) {
  if not @may_use(object, call) { return }
  @heap.objects[object].count += change
  references = @heap.references_to(object).size
  is_handed = @heap.objects[object].account.is_handed_to(@stack.size)
  entry = @record(object, call)
  if call.kind != :release or not is_handed or references == 0 { return }

  @heap.objects[object].account.keep_movable(entry, references)
  for _, edit holder in @heap.objects {
    is_dying = holder.count <= 0 and not holder.fields.is_empty()
    holder.dying_since = if is_dying { holder.dying_since else @line } else { none }
  }
}

fn Replay.refer(edit self, place: Place, target: Name, call: Call) {
  is_retained = @next_retain is some((object, _)) and object == target
  count = @heap.objects[target].count + Int(is_retained)
  was_only = count == 1 and @heap.references_to(target).is_empty()
  @move_retain_up(target)
  entry = @record(target, Call { ..call, is_retained: is_retained and call.kind == :store })
  @heap.references.push(Reference { place, target, entry, was_only })
}

fn Replay.undo(edit self, reference: Reference, call: Call) -> EntryId {
  @heap.references.retain(other => other != reference)
  @record(reference.target, call, reference.entry, reference.was_only)
}

fn Replay.clear(edit self, place: Place, cause: Call, dying_since: Int? = none) {
  @excused.retain(pointer => pointer.place != place)
  for reference in @heap.references.filter(reference => reference.place == place) {
    drop = @undo(reference, Call { ..cause, kind: :drop })
    (target, since) = (reference.target, dying_since else @last_line)
    references = @heap.references_to(target).size
    release = @heap.objects[target].account.move_release(drop, since, references) else continue
    @findings.calls.retain(found => found.fault != :late(release))
    @collect_late_calls(target)
  }
}

fn Replay.store(edit self, place: Place, object: Name, store: Call) {
  // The retain comes before all that the store does to its object, which may begin with a drop.
  if @heap.references_to(object).any(to => to.place == place) { @move_retain_up(object) }
  @clear(place, store)
  if not object.is_empty() and @may_use(object, store) { @refer(place, object, store) }
}

// Moves one reference between the running function and its caller.
fn Replay.caller_handover(edit self, object: Name, direction: Direction, site: Name) {
  if @stack.size == 0 { fail no_caller }
  (own_kind, callers_kind): (Kind, Kind) = match direction {
    :to => (:give, :receive)
    :from => (:receive, :give)
  }

  own = @call(own_kind, site)
  is_alive = @may_use(object, own)
  @runs[@runs.size - 1].handovers.push((@heap.objects[object].subject, direction))
  if not is_alive { return }
  if direction == :to { @move_retain_up(object) }

  // The site is in the running function, so the caller's half has none.
  callers = Call { ..@call(callers_kind, []), stack: @stack[1..] }
  (give, receive) = if direction == :to { (own, callers) } else { (callers, own) }
  given = @record(object, give)
  _ = @record(object, Call { ..receive, is_stolen: direction == :from }, undoes: given)
}

fn Replay.give_to_owner(edit self, object: Name, owner: Name, give: Call) {
  if not @may_use(object, give) { return }
  @refer(:owner(owner), object, give)
  @holds.add((object, owner))
}

// An owner that has no reference hands nothing back, so the release that follows is blamed.
fn Replay.take_back(edit self, object: Name, owner: Name, receive: Call) {
  if not @may_use(object, receive) { return }
  held = @heap.references_to(object).filter(reference => reference.place == :owner(owner))
  if held.last() is some(newest) { _ = @undo(newest, receive) }
  if held.size == 1 { @holds.swap_remove((object, owner)) }
}

fn Replay.free(edit self, object: Name, free: Call) {
  if not @may_use(object, free) { return }
  for field in @heap.objects[object].fields.reversed() {
    @clear(:field(object, field), free, @heap.objects[object].dying_since)
  }

  // A destructor releases its fields without clearing them, so a child is freed while its dying
  // parent still points to it. That's no fault.
  for reference in @heap.references_to(object).reversed() {
    if reference.place is :field(holder, _) and @heap.objects[holder].count <= 0 {
      @clear(reference.place, free)
      early = EarlyFree {
        subject: @heap.objects[object].subject,
        free,
        holders: [(@heap.holder(reference.place), @heap.filled_by(reference))],
      }

      @excused.push(Excused { holder, place: reference.place, early })
    }
  }

  @heap.objects[object].freed_line = @line
  dangling = @heap.references_to(object)
  var holders =
    dangling.map(reference => (@heap.holder(reference.place), @heap.filled_by(reference)))
  for received in @judge(object) { holders.push((:function, received)) }
  @heap.objects[object].suspect = @heap.objects[object].account.suspect(@frames)
  if not holders.is_empty() {
    @findings.early_frees.push(EarlyFree { subject: @heap.objects[object].subject, free, holders })
  }

  // The pointers that dangle mustn't count for the next object at this address.
  @heap.references.retain(reference => reference.target != object)
  for place in Set.of(dangling.map(reference => reference.place)).keys().reversed() {
    if place is :owner(owner) { @holds.swap_remove((object, owner)) }
  }
}

fn Replay.checkpoint(edit self, name: Name) {
  @findings.checkpoints.push((@line, name))
  for object in @used.keys() + @heap.objects.keys() { @reconcile(object) }
  for _, edit object in @heap.objects { object.account.after_checkpoint(@line) }
  @used.clear()
}

fn Replay.reconcile(edit self, object: Name) {
  @heap.objects[object].account.reconcile(@frames)
  @collect_late_calls(object)
}

// Compares an object's count with its references for the last time. Returns the handovers by which
// running functions hold it.
fn Replay.judge(edit self, address: Name) -> List<Call> {
  @reconcile(address)
  object = @heap.objects[address]
  (left, held) = (object.account.unmatched(), object.account.held())
  references = @heap.references_to(address).size + held.size
  expect left.size == (object.count - references).abs()
  for entry in left {
    @unmatched.push(object.finding(entry, :unmatched(object.count, references, object.freed_line)))
  }

  held
}
