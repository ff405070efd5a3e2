// The simulated heap: each object's count, and the slots that really refer to it.
//
// Every store updates what its target knows of the slots that refer to it. So an object's
// references and holders are what a trace of the whole heap would find, but finding them doesn't
// take a trace.
import ./addresses { Address, an_owner, null }
import ./ledger { AccountId }
import ./tickets { NoteId, Ticket, no_ticket }
import ./words { Word, no_word }

// An object's fields are searched one by one, until it has more than this many.
const few_fields = 8

// Slot 0 is never used, so that 0 can stand for no slot.
pub type SlotId = distinct u32

pub const no_slot = SlotId(0)

// An object's state is one of these, or `first_account` plus its account in the ledger.
const never_created: u32 = 0
const freed: u32 = 1
const no_account: u32 = 2
const first_account: u32 = 3

pub type Object {
  pub count: Int = 0,  // Once the object is freed, this is the line of that.
  pub readonly created_line: Int = 0,
  pub readonly type_name: Word = no_word,
  pub readonly references: u32 = 0,
  pub readonly newest_field: SlotId = no_slot,
  referrers: u32 = 0,  // The XOR of their slots, or the newest of those once they're linked.
  pub newest_note: NoteId = 0,
  state: u32 = never_created,
}

pub inline fn Object.is_alive(self) -> Bool { @state >= no_account }

pub fn Object.freed_line(self) -> Int? {
  if @state == freed { @count } else { none }
}

pub inline fn Object.has_account(self) -> Bool { @state >= first_account }
pub inline fn Object.is_alive_without_account(self) -> Bool { @state == no_account }
pub fn Object.account(self) -> AccountId { AccountId(@state - first_account) }

pub fn Object.set_account(edit self, account: AccountId?) {
  @state = account.map(id => first_account + u32(id)) else no_account
}

pub inline fn Object.create(edit self, type_name: Word, line: Int) {
  (@count, @created_line, @type_name, @state) = (1, line, type_name, no_account)
}

pub inline fn Object.mark_freed(edit self, line: Int) {
  require @references == 0

  (@count, @state) = (line, freed)
}

// A place that can hold a reference.
pub type Slot {
  pub ticket: Ticket = no_ticket,
  pub readonly holder: Address,  // This is null for a root.
  pub readonly name: Word,
  pub readonly target: Address = null,

  // The holder's previous field, the owner's previous hold on the target, or the next unused slot.
  pub readonly next: SlotId = no_slot,
}

type Links { newer: SlotId = no_slot, older: SlotId = no_slot }

// A holder with many fields has an empty slot with no name in front of them. They're found in
// `by_name` if no other such holder had that name first, and otherwise in `by_holder`.
//
// Most logs never ask for the slots that refer to an object that has several. The first time that
// one does, the slots that have the same target are linked both ways, and they're kept so from then
// on.
pub type Heap {
  pub objects: List<Object> = [Object {}],
  pub slots: List<Slot> = [Slot { holder: null, name: no_word }],
  unused: SlotId = no_slot,
  links: List<Links> = [],  // This is empty until the slots are linked.
  by_name: List<SlotId> = [],
  by_holder: Map<(Address, Word), SlotId> = Map(),
  holds: Map<(Address, Word), SlotId> = Map(),  // Each owner's newest hold on each object.
}

pub fn Heap.new() -> Heap { Heap {} }

pub inline fn Heap.object(self, address: Address) -> edit Object { @objects[Int(address)] }
pub inline fn Heap.slot(self, slot: SlotId) -> edit Slot { @slots[Int(slot)] }

// Makes room for the addresses below a limit.
pub fn Heap.grow_to(edit self, address_limit: Int) { @objects.grow_to(address_limit, Object {}) }

// Finds a field, or adds an empty one. The roots are the fields of null.
pub inline fn Heap.field(edit self, holder: Address, name: Word) -> SlotId {
  newest = @object(holder).newest_field
  var slot = newest, count = 0
  while slot != no_slot {
    if @slot(slot).name == name { return slot }
    if @slot(slot).name == no_word { return @indexed_field(holder, name) }
    slot = @slot(slot).next
    count += 1
  }

  added = @add_slot(holder, name, next: newest)
  @object(holder).newest_field = added
  if count == few_fields { @index_fields(holder) }
  added
}

fn Heap.index_fields(edit self, holder: Address) {
  newest = @object(holder).newest_field
  var slot = newest
  while slot != no_slot {
    @index(slot)
    slot = @slot(slot).next
  }

  front = @add_slot(holder, no_word, next: newest)
  @object(holder).newest_field = front
}

fn Heap.index(edit self, slot: SlotId) {
  Slot { holder, name, .. } = @slot(slot)
  @by_name.grow_to(Int(name) + 1, no_slot)
  if @by_name[Int(name)] == no_slot {
    @by_name[Int(name)] = slot
  } else {
    @by_holder[(holder, name)] = slot
  }
}

pub inline fn Heap.first_named(self, name: Word) -> SlotId { @by_name.get(Int(name)) else no_slot }
pub inline fn Heap.prefetch_index(self, name: Word) { @by_name.prefetch(Int(name)) }

fn Heap.indexed_field(edit self, holder: Address, name: Word) -> SlotId {
  named = @first_named(name)
  if named != no_slot and @slot(named).holder == holder { return named }
  if @by_holder.get((holder, name)) is some(found) { return found }

  front = @object(holder).newest_field
  added = @add_slot(holder, name, next: @slot(front).next)
  @slot(front).next = added
  @index(added)
  added
}

fn Heap.unindex_fields(edit self, holder: Address) {
  var slot = @slot(@object(holder).newest_field).next
  while slot != no_slot {
    name = @slot(slot).name
    if @by_name[Int(name)] == slot {
      @by_name[Int(name)] = no_slot
    } else {
      @by_holder.swap_remove((holder, name))
    }

    slot = @slot(slot).next
  }
}

// Takes an object's newest field out of its list. The caller empties it, and then removes it.
pub inline fn Heap.pop_field(edit self, holder: Address) -> SlotId {
  slot = @object(holder).newest_field
  if @slot(slot).name == no_word { @unindex_fields(holder) }
  @object(holder).newest_field = @slot(slot).next
  slot
}

inline fn Heap.add_slot(edit self, holder: Address, name: Word, next: SlotId) -> SlotId {
  if @unused == no_slot { @add_unused_slot() }
  id = @unused
  edit slot = @slots[Int(id)]
  @unused = slot.next
  (slot.holder, slot.name, slot.next) = (holder, name, next)
  id
}

fn Heap.add_unused_slot(edit self) {
  @unused = SlotId(@slots.size)
  @slots.push(Slot { holder: null, name: no_word })
  if @is_linked() { @links.push(Links {}) }
}

pub inline fn Heap.remove_slot(edit self, slot: SlotId) {
  require @slot(slot).target == null

  @slot(slot).next = @unused
  @unused = slot
}

pub inline fn Heap.fill(edit self, slot: SlotId, target: Address, ticket: Ticket) {
  require @slot(slot).target == null, target != null

  edit filled = @slots[Int(slot)]
  (filled.ticket, filled.target) = (ticket, target)
  @object(target).references += 1
  if @is_linked() { @link(slot) } else { @object(target).referrers ^= u32(slot) }
}

pub inline fn Heap.clear(edit self, slot: SlotId) {
  require @slot(slot).target != null

  target = replace(edit @slot(slot).target, null)
  @object(target).references -= 1
  if @is_linked() { @unlink(slot, target) } else { @object(target).referrers ^= u32(slot) }
}

inline fn Heap.is_linked(self) -> Bool { not @links.is_empty() }

fn Heap.link(edit self, slot: SlotId) {
  target = @slot(slot).target
  older = SlotId(replace(edit @object(target).referrers, u32(slot)))

  // With no older slot, this goes to slot 0, where nothing reads it.
  @links[Int(older)].newer = slot
  @links[Int(slot)] = Links { older }
}

fn Heap.unlink(edit self, slot: SlotId, target: Address) {
  Links { newer, older } = @links[Int(slot)]
  @links[Int(older)].newer = newer
  if newer == no_slot {
    @object(target).referrers = u32(older)
  } else {
    @links[Int(newer)].older = older
  }
}

fn Heap.link_all(edit self) {
  var filled = List<SlotId>()
  for id, slot in @slots {
    if slot.target != null { filled.push(SlotId(id)) }
  }

  filled.sort_by_int(slot => @slot(slot).ticket.line())
  for edit object in @objects { object.referrers = u32(no_slot) }
  @links = List.filled(@slots.size, Links {})
  for slot in filled { @link(slot) }
}

// With `older_reference`, this goes through the slots that refer to an object.
pub inline fn Heap.newest_reference(edit self, target: Address) -> SlotId {
  if @object(target).references > 1 and not @is_linked() { @link_all() }
  SlotId(@object(target).referrers)
}

pub inline fn Heap.older_reference(self, slot: SlotId) -> SlotId {
  if @is_linked() { @links[Int(slot)].older } else { no_slot }
}

// Adds an empty slot for one more of an owner's references to an object.
pub fn Heap.add_hold(edit self, target: Address, owner: Word) -> SlotId {
  slot = @add_slot(an_owner, owner, next: no_slot)
  @slots[Int(slot)].next = replace(edit @holds.get_or_insert((target, owner), no_slot), slot)
  slot
}

// Takes the owner's newest hold on an object out of its list, if it has any. The caller empties it,
// and then removes it.
pub fn Heap.pop_hold(edit self, target: Address, owner: Word) -> SlotId? {
  edit newest = try @holds.get((target, owner))
  slot = newest
  newest = @slots[Int(slot)].next
  if newest == no_slot { @holds.swap_remove((target, owner)) }
  slot
}

pub fn Heap.holds_by_owner(self) -> Map<Word, Int> {
  var totals = Map<Word, Int>()
  for (_, owner), newest in @holds {
    var slot = newest
    while slot != no_slot {
      totals.increment(owner)
      slot = @slot(slot).next
    }
  }

  totals
}

// Returns the slots that refer to an object, newest first.
pub fn Heap.references(edit self, target: Address) -> List<SlotId> {
  var references = List<SlotId>(), slot = @newest_reference(target)
  while slot != no_slot {
    references.push(slot)
    slot = @older_reference(slot)
  }

  references
}
