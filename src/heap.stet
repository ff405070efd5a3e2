// The simulated heap: each object's count, and the slots that really refer to it.
//
// Every store updates what its target knows of the slots that refer to it. So an object's
// references and holders are what a trace of the whole heap would find, but finding them doesn't
// take a trace.
import ./addresses { Address, an_owner, null }
import ./dying { not_dying }
import ./fillings { Filling, NoteId, no_filling }
import ./ledger { AccountId }
import ./referrers { Chains, xor_of, xor_of_few, xors_after_change }
import ./suspects { SuspectId, no_suspect }
import ./words { Word, no_word }

// An object's fields are searched one by one, until it has more than this many.
const few_fields = 8

// Slot 0 is never used, so that 0 can stand for no slot.
pub type SlotId = distinct u32

pub const no_slot = SlotId(0)

// An object's state is one of these, `freed` less its suspect, or `first_account` plus its account
// in the ledger.
const freed: i32 = -1
const never_created: i32 = 0
const no_account: i32 = 1
const first_account: i32 = 2

pub type Object {
  pub count: Int = 0,  // Once the object is freed, this is the line of that.
  pub readonly created_line: Int = 0,
  pub dying_line: Int = not_dying,  // Where a holder's count fell to 0.
  pub readonly type_name: Word = no_word,
  pub readonly references: u32 = 0,
  pub readonly newest_field: SlotId = no_slot,
  referrers: u32 = 0,  // The XOR of their slots, or the newest of those once they're linked.
  pub newest_note: NoteId = 0,
  state: i32 = never_created,
}

pub inline fn Object.is_alive(self) -> Bool { @state >= no_account }

pub fn Object.freed_line(self) -> Int? {
  if @state <= freed { @count } else { none }
}

pub fn Object.suspect(self) -> SuspectId {
  if @state <= freed { SuspectId(freed - @state) } else { no_suspect }
}

pub inline fn Object.has_account(self) -> Bool { @state >= first_account }
pub inline fn Object.is_alive_without_account(self) -> Bool { @state == no_account }
pub fn Object.account(self) -> AccountId { AccountId(@state - first_account) }

pub fn Object.set_account(edit self, account: AccountId?) {
  @state = account.map(id => first_account + i32(id)) else no_account
}

pub inline fn Object.create(edit self, type_name: Word, line: Int) {
  (@count, @created_line, @type_name, @state) = (1, line, type_name, no_account)
}

pub inline fn Object.mark_freed(edit self, line: Int, suspect: SuspectId) {
  require @references == 0

  (@count, @state) = (line, freed - i32(suspect))
}

// A place that can hold a reference.
pub type Slot {
  pub filling: Filling = no_filling,
  pub readonly holder: Address,  // This is null for a root.
  pub readonly name: Word,
  pub readonly target: Address = null,

  // The holder's previous field, the owner's previous hold on the target, or the next unused slot.
  pub readonly next: SlotId = no_slot,
}

// A holder with many fields has an empty slot with no name in front of them. They're found in
// `by_name` if no other such holder had that name first, and otherwise in `by_holder`.
pub type Heap {
  pub readonly objects: List<Object> = [Object {}],
  pub readonly slots: List<Slot> = [Slot { holder: null, name: no_word }],
  unused: SlotId = no_slot,
  chains: Chains = Chains.new(0),  // This is empty until the slots are linked.
  by_name: List<SlotId> = [],
  by_holder: Map<(Address, Word), SlotId> = Map(),
  holds: Map<(Address, Word), SlotId> = Map(),  // Each owner's newest hold on each object.
  pub readonly targets: ProofOnly<List<Address>> = proof_only([null]),  // Each slot's target.
}
  claim @targets.size == @slots.size, 0 < @slots.size <= 1 << 32, @targets[0] == null
  claim every id, target in @targets { @slots[id].target == target and Int(target) < @objects.size }
  claim @chains.is_empty() or @chains.targets == @targets
  // What an object knows of its references is what a trace of every slot would find.
  claim every address: Address {
    if address != null and Int(address) < @objects.size {
      object = @objects[Int(address)]
      object.references == @targets.count_of(address)
        and if @chains.is_empty() {
          object.referrers == xor_of(@targets, address, @targets.size)
        } else {
          @chains.is_newest(SlotId(object.referrers), address)
        }
    }
  }

// Only the ways to find the objects' slots may have changed.
pub spec fn keeps_objects(objects: [Object], was: [Object]) -> Bool {
  objects.size == was.size and every at, object in objects {
    object == Object { ..was[at], referrers: object.referrers, newest_field: object.newest_field }
  }
}

// Whether the objects and the slots are the same, apart from what refers to what.
pub spec fn Heap.is_like(self, was: Heap) -> Bool {
  @objects.size == was.objects.size
    and @slots.size == was.slots.size
    and (every at, object in @objects { object.is_like(was.objects[at]) })
    and every at, slot in @slots { slot.is_like(was.slots[at]) }
}

pub spec fn Object.is_like(self, was: Object) -> Bool {
  @is_alive() == was.is_alive()
    and @count == was.count
    and @created_line == was.created_line
    and @type_name == was.type_name
}

spec fn Slot.is_like(self, was: Slot) -> Bool {
  @holder == was.holder
    and @name == was.name
    and @filling.line() == was.filling.line()
    and @filling.stack == was.filling.stack
    and @filling.site == was.filling.site
}

// Whether `older_reference` leads from one slot to another.
pub spec fn Heap.leads_to(self, from: SlotId, slot: Int) -> Bool {
  if @chains.is_empty() {
    from != no_slot and slot == Int(from)
  } else {
    @chains.leads_to(from, slot)
  }
}

pub fn Heap.new() -> Heap { Heap {} }

pub inline fn Heap.object(self, address: Address) -> edit Object { @objects[Int(address)] }
pub inline fn Heap.slot(self, slot: SlotId) -> edit Slot { @slots[Int(slot)] }

// Makes room for the addresses below a limit.
pub fn Heap.grow_to(edit self, address_limit: Int) {
  prove every address: Address {
    if Int(address) >= @objects.size {
      xor_of(@targets, address, @targets.size) == 0 and @targets.count_of(address) == 0
    }
  }

  @objects.grow_to(address_limit, Object {})
}

// Finds a field, or adds an empty one. The roots are the fields of null.
pub inline fn Heap.field(edit self, holder: Address, name: Word) -> SlotId {
  newest = @object(holder).newest_field
  var slot = newest, count = 0
  while slot != no_slot {
    if @slot(slot).name == name { return slot }
    if @slot(slot).name == no_word { return @indexed_field(holder, name) }
    slot = @slot(slot).next
    count += 1
  }

  added = @add_slot(holder, name, next: newest)
  @object(holder).newest_field = added
  if count == few_fields { @index_fields(holder) }
  added
}

fn Heap.index_fields(edit self, holder: Address) {
  newest = @object(holder).newest_field
  var slot = newest
  while slot != no_slot {
    @index(slot)
    slot = @slot(slot).next
  }

  front = @add_slot(holder, no_word, next: newest)
  @object(holder).newest_field = front
}

fn Heap.index(edit self, slot: SlotId) {
  Slot { holder, name, .. } = @slot(slot)
  @by_name.grow_to(Int(name) + 1, no_slot)
  if @by_name[Int(name)] == no_slot {
    @by_name[Int(name)] = slot
  } else {
    @by_holder[(holder, name)] = slot
  }
}

pub inline fn Heap.first_named(self, name: Word) -> SlotId { @by_name.get(Int(name)) else no_slot }
pub inline fn Heap.prefetch_index(self, name: Word) { @by_name.prefetch(Int(name)) }

fn Heap.indexed_field(edit self, holder: Address, name: Word) -> SlotId {
  named = @first_named(name)
  if named != no_slot and @slot(named).holder == holder { return named }
  if @by_holder.get((holder, name)) is some(found) { return found }

  front = @object(holder).newest_field
  added = @add_slot(holder, name, next: @slot(front).next)
  @slot(front).next = added
  @index(added)
  added
}

fn Heap.unindex_fields(edit self, holder: Address) {
  var slot = @slot(@object(holder).newest_field).next
  while slot != no_slot {
    name = @slot(slot).name
    if @by_name[Int(name)] == slot {
      @by_name[Int(name)] = no_slot
    } else {
      @by_holder.swap_remove((holder, name))
    }

    slot = @slot(slot).next
  }
}

// Takes an object's newest field out of its list. The caller empties it, and then removes it.
pub inline fn Heap.pop_field(edit self, holder: Address) -> SlotId {
  slot = @object(holder).newest_field
  if @slot(slot).holder != holder { panic("a field is in another holder's list") }
  if @slot(slot).name == no_word { @unindex_fields(holder) }
  @object(holder).newest_field = @slot(slot).next
  slot
}

inline fn Heap.add_slot(edit self, holder: Address, name: Word, next: SlotId) -> SlotId {
  if @unused == no_slot { @add_unused_slot() }
  id = @unused
  edit slot = @slots[Int(id)]
  @unused = slot.next
  (slot.holder, slot.name, slot.next) = (holder, name, next)
  id
}

fn Heap.add_unused_slot(edit self) {
  @unused = SlotId(@slots.size)
  if @is_linked() { @chains.add_slot() }
  @slots.push(Slot { holder: null, name: no_word })
  @targets = proof_only(@targets + [null])
}

pub inline fn Heap.remove_slot(edit self, slot: SlotId) {
  require @slot(slot).target == null

  @slot(slot).next = @unused
  @unused = slot
}

pub inline fn Heap.fill(edit self, slot: SlotId, target: Address, filling: Filling) {
  require @slot(slot).target == null, slot != no_slot, target != null

  proof xors_after_change(@targets, slot, target)
  edit filled = @slots[Int(slot)]
  (filled.filling, filled.target) = (filling, target)
  @targets = proof_only(@targets.with_item_at(Int(slot), target))
  edit object = @objects[Int(target)]
  object.references += 1
  if @chains.is_empty() {
    object.referrers ^= u32(slot)
  } else {
    @chains.link(slot, target, edit object.referrers)
  }
}

pub inline fn Heap.clear(edit self, slot: SlotId) {
  require @slot(slot).target != null

  proof xors_after_change(@targets, slot, null)
  target = replace(edit @slots[Int(slot)].target, null)
  @targets = proof_only(@targets.with_item_at(Int(slot), null))
  edit object = @objects[Int(target)]
  object.references -= 1
  if @chains.is_empty() {
    object.referrers ^= u32(slot)
  } else {
    @chains.unlink(slot, edit object.referrers)
  }
}

inline fn Heap.is_linked(self) -> Bool { not @chains.is_empty() }

fn Heap.link_all(edit self) {
  claim @is_linked(), keeps_objects(@objects, old @objects)

  var filled = List<SlotId>()
  for id, slot in @slots {
    invariant every listed in filled { Int(listed) < id and @targets[Int(listed)] != null }
    invariant every done in 0..id { @targets[done] == null or filled.has(SlotId(done)) }
    invariant every j in 0..filled.size {
      every i in 0..j { filled[i] != filled[j] }
    }

    if slot.target != null { filled.push(SlotId(id)) }
  }

  filled.sort_by_int(slot => @slot(slot).filling.line())
  for edit object in @objects { object.referrers = u32(no_slot) }
  @chains = Chains.new(@slots.size)
  for done, slot in filled {
    invariant @chains.targets.size == @targets.size, keeps_objects(@objects, old @objects)
    invariant every id, target in @chains.targets { target == null or target == @targets[id] }
    invariant every at, listed in filled { (@chains.targets[Int(listed)] != null) == (at < done) }
    invariant every address: Address {
      if address != null and Int(address) < @objects.size {
        @chains.is_newest(SlotId(@objects[Int(address)].referrers), address)
      }
    }

    target = @slots[Int(slot)].target
    @chains.link(slot, target, edit @objects[Int(target)].referrers)
  }
}

// With `older_reference`, this goes through the slots that refer to an object.
pub inline fn Heap.newest_reference(edit self, target: Address) -> SlotId {
  require target != null
  claim result == no_slot or @targets.get(Int(result)) == target,
    keeps_objects(@objects, old @objects)
  claim every slot, its in @targets {
    if its == target { @leads_to(result, slot) }
  }

  if @object(target).references > 1 and not @is_linked() { @link_all() }
  proof if @chains.is_empty() { xor_of_few(@targets, target) }
  SlotId(@object(target).referrers)
}

pub inline fn Heap.older_reference(self, slot: SlotId) -> SlotId {
  if @is_linked() { @chains.older(slot) } else { no_slot }
}

// Adds an empty slot for one more of an owner's references to an object.
pub fn Heap.add_hold(edit self, target: Address, owner: Word) -> SlotId {
  slot = @add_slot(an_owner, owner, next: no_slot)
  @slots[Int(slot)].next = replace(edit @holds.get_or_insert((target, owner), no_slot), slot)
  slot
}

// Takes the owner's newest hold on an object out of its list, if it has any. The caller empties it,
// and then removes it.
pub fn Heap.pop_hold(edit self, target: Address, owner: Word) -> SlotId? {
  edit newest = try @holds.get((target, owner))
  slot = newest
  newest = @slots[Int(slot)].next
  if newest == no_slot { @holds.swap_remove((target, owner)) }
  slot
}

pub fn Heap.holds_by_owner(self) -> Map<Word, Int> {
  var totals = Map<Word, Int>()
  for (_, owner), newest in @holds {
    var slot = newest
    while slot != no_slot {
      totals.increment(owner)
      slot = @slot(slot).next
    }
  }

  totals
}

// Returns the slots that refer to an object, newest first.
pub fn Heap.references(edit self, target: Address) -> List<SlotId> {
  claim every slot: SlotId { result.has(slot) == (@targets.get(Int(slot)) == target) }
  claim keeps_objects(@objects, old @objects)

  var references = List<SlotId>(), slot = @newest_reference(target)
  while slot != no_slot {
    invariant slot == no_slot or @targets.get(Int(slot)) == target

    invariant every id, its in @targets {
      if its == target { references.has(SlotId(id)) or @leads_to(slot, id) }
    }

    references.push(slot)
    slot = @older_reference(slot)
  }

  references
}
