// The plain replay's heap: each object's count, and the slots that really refer to it.
//
// Every store updates the list of slots that refer to its target. So an object's references and
// holders are what a trace of the whole heap would find, but finding them doesn't take a trace.
import /src/addresses { Address, null }
import /src/ledger { Ticket }
import /src/pool { Id, Pile, Pool }
import /src/words { Word, no_word }

// An object's fields are searched one by one, until it has more than this many.
const few_fields = 8

pub data Object {
  type_name: Word = no_word,
  created_line: Int = 0,  // This is 0 if the address has never been used.
  freed_line: Int = 0,    // This is 0 until it's freed.
  count: Int = 0,
  references: u32 = 0,
}

pub fn Object.is_alive(self) -> Bool { @created_line > 0 and @freed_line == 0 }

// A place that can hold a reference.
pub type Slot {
  pub readonly holder: Address,  // This is null for a root, or for an owner outside the log.
  pub readonly name: Word,
  pub readonly target: Address = null,
  pub readonly ticket: Ticket = Ticket(0),

  // The slots that have the same target are linked both ways.
  newer: Id<Slot> = 0,
  older: Id<Slot> = 0,
}

type Cell {
  object: Object = Object {},
  fields: Pile<Slot> = Pile.empty<Slot>(),
  field_count: u32 = 0,
  newest_reference: Id<Slot> = 0,
}

pub type Heap {
  cells: List<Cell>,
  slots: Pool<Slot>,
  field_index: Map<(Address, Word), Id<Slot>>,  // This has only the holders with many fields.
  holds: Map<(Address, Word), Pile<Slot>>,      // What each owner has been handed of each object.
}

pub fn Heap.new() -> Heap {
  Heap {
    cells: [Cell {}],
    slots: Pool.new(Slot { holder: null, name: no_word }),
    field_index: Map(),
    holds: Map(),
  }
}

fn Heap.cell(self, address: Address) -> edit Cell { @cells[Int(address)] }

// Every address that has been created is below this.
pub fn Heap.address_limit(self) -> Int { @cells.size }

pub fn Heap.object(self, address: Address) -> Object {
  if Int(address) < @cells.size { @cell(address).object } else { Object {} }
}

pub fn Heap.slot(self, slot: Id<Slot>) -> Slot { @slots.at(slot) }

pub fn Heap.create(edit self, address: Address, type_name: Word, line: Int) {
  require address != null, not @object(address).is_alive()

  if Int(address) >= @cells.size { @cells.grow_to(Int(address) + 1, Cell {}) }
  @cell(address).object = Object { type_name, created_line: line, count: 1 }
}

pub fn Heap.add_to_count(edit self, address: Address, change: Int) {
  @cell(address).object.count += change
}

pub fn Heap.mark_freed(edit self, address: Address, line: Int) {
  require @object(address).references == 0

  @cell(address).object.freed_line = line
}

// Finds a field, or adds an empty one. The roots are the fields of null.
pub fn Heap.field(edit self, holder: Address, name: Word) -> Id<Slot> {
  if @find_field(holder, name) is some(found) { return found }
  added = @slots.add(Slot { holder, name })
  @slots.push(edit @cells[Int(holder)].fields, added)
  @cell(holder).field_count += 1

  field_count = @cell(holder).field_count
  if field_count == few_fields + 1 {
    for slot in @fields(holder) { @field_index[(holder, @slot(slot).name)] = slot }
  } else if field_count > few_fields {
    @field_index[(holder, name)] = added
  }

  added
}

fn Heap.find_field(self, holder: Address, name: Word) -> Id<Slot>? {
  if @cell(holder).field_count > few_fields { return @field_index.get((holder, name)) }
  var slot = @cell(holder).fields.top
  while not slot.is_none() {
    if @slots.at(slot).name == name { return slot }
    slot = @slots.below(slot)
  }

  none
}

pub fn Heap.fields(self, holder: Address) -> List<Id<Slot>> {
  var fields = List<Id<Slot>>(), pile = @cell(holder).fields
  while not pile.is_empty() { fields.push(@slots.pop(edit pile)) }
  fields
}

// Removes all of an object's fields, newest first, and passes on what each one held.
pub inline fn Heap.remove_fields(edit self, holder: Address, dropped: fn(Slot)) {
  is_indexed = replace(edit @cell(holder).field_count, 0) > few_fields
  while not @cell(holder).fields.is_empty() {
    slot = @slots.pop(edit @cells[Int(holder)].fields)
    if is_indexed { @field_index.swap_remove((holder, @slot(slot).name)) }
    if @slot(slot).target != null { dropped(@clear(slot)) }
    @slots.remove(slot)
  }
}

pub fn Heap.fill(edit self, slot: Id<Slot>, target: Address, ticket: Ticket) {
  require @slot(slot).target == null, target != null

  older = replace(edit @cell(target).newest_reference, slot)
  if not older.is_none() { @slots.at(older).newer = slot }
  @slots.at(slot) = Slot { ..@slot(slot), target, ticket, newer: 0, older }
  @cell(target).object.references += 1
}

// Empties a slot, and returns it as it was.
pub fn Heap.clear(edit self, slot: Id<Slot>) -> Slot {
  require @slot(slot).target != null

  was = @slot(slot)
  if not was.older.is_none() { @slots.at(was.older).newer = was.newer }
  if was.newer.is_none() {
    @cell(was.target).newest_reference = was.older
  } else {
    @slots.at(was.newer).older = was.older
  }

  @cell(was.target).object.references -= 1
  @slots.at(slot).target = null
  was
}

// Gives an owner outside the log one more reference to an object.
pub fn Heap.add_hold(edit self, target: Address, owner: Word, ticket: Ticket) {
  slot = @slots.add(Slot { holder: null, name: owner })
  @slots.push(edit @holds.get_or_insert((target, owner), Pile.empty<Slot>()), slot)
  @fill(slot, target, ticket)
}

// Takes back the owner's newest reference, if it has any.
pub fn Heap.remove_hold(edit self, target: Address, owner: Word) -> Ticket? {
  edit pile = try @holds.get((target, owner))
  slot = @slots.pop(edit pile)
  if pile.is_empty() { @holds.swap_remove((target, owner)) }
  ticket = @clear(slot).ticket
  @slots.remove(slot)
  ticket
}

pub fn Heap.holds_by_owner(self) -> Map<Word, Int> {
  var totals = Map<Word, Int>()
  for (_, owner), pile in @holds { totals.get_or_insert(owner, 0) += @slots.count(pile) }
  totals
}

// Returns the slots that refer to an object, newest first.
pub fn Heap.references(self, target: Address) -> List<Id<Slot>> {
  var references = List<Id<Slot>>(), slot = @cell(target).newest_reference
  while not slot.is_none() {
    references.push(slot)
    slot = @slots.at(slot).older
  }

  references
}
