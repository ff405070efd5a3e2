// The balances of some nested runs on each living object.
//
// Each run has a sheet, with an entry for every object whose balance isn't 0. A change only goes on
// the innermost sheet, and reaches the next one out when its run ends. The smaller of those two is
// then added to the larger, so that a deep recursion doesn't move the same entries at every return.
import ./addresses { Address, null }

// Entry 0 is never used, so that 0 can stand for no entry.
type EntryId = distinct u32
type SheetId = distinct u32

const no_entry = EntryId(0)
const no_sheet = SheetId(u32.max_value())

pub type Side = above_zero | below_zero

// Which objects have a balance on one side of 0.
pub type Fit = nothing | one(Address) | several

type Entry {
  balance: Int = 0,
  object: Address = null,
  sheet: SheetId = no_sheet,
  outer: EntryId = no_entry,     // The object's entry on the nearest sheet further out.
  previous: EntryId = no_entry,  // These link the entries on one side of a sheet.
  next: EntryId = no_entry,      // This links the unused entries too.
}

type Sheet { size: u32 = 0, firsts: [EntryId; 2] = [no_entry; 2] }

inline fn Sheet.first(self, side: Side) -> edit EntryId { @firsts[Int(side)] }

inline fn side_of(balance: Int) -> Side {
  if balance > 0 { :above_zero } else { :below_zero }
}

pub type Balances {
  depth: Size = 0,
  order: List<SheetId> = [],  // The runs' sheets from the outermost, and then the unused ones.
  sheets: List<Sheet> = [],
  entries: List<Entry> = [Entry {}],
  unused: EntryId = no_entry,
  innermost: List<EntryId> = [],  // Each object's entry that's furthest in.
}

pub fn Balances.new() -> Balances { Balances {} }

inline fn Balances.entry(self, id: EntryId) -> edit Entry { @entries[Int(id)] }
inline fn Balances.sheet(self, id: SheetId) -> edit Sheet { @sheets[Int(id)] }
inline fn Balances.top(self) -> SheetId { @order[@depth - 1] }

pub fn Balances.begin_run(edit self) {
  if @depth == @order.size {
    @order.push(SheetId(@sheets.size))
    @sheets.push(Sheet {})
  }

  @depth += 1
}

pub fn Balances.end_run(edit self) {
  require @depth > 0

  @depth -= 1
  if @depth == 0 { return @empty(@order[0], into: none) }
  (outer, inner) = (@order[@depth - 1], @order[@depth])
  if @sheet(outer).size < @sheet(inner).size { @order.swap(@depth - 1, @depth) }
  @empty(@order[@depth], into: @top())
}

// Changes an object's balance in every run.
pub inline fn Balances.change(edit self, object: Address, amount: Int) {
  if @depth > 0 { @add(@top(), object, amount) }
}

// Changes it in the innermost run alone, as a handover with that run's caller does.
pub fn Balances.change_innermost(edit self, object: Address, amount: Int) {
  own = @remove(@top(), object)
  if @depth > 1 { @add(@order[@depth - 2], object, -amount) }
  @put(@top(), object, own + amount)
}

// Drops an object that has been freed from every run.
pub inline fn Balances.forget(edit self, object: Address) {
  if @depth > 0 { @remove_everywhere(object) }
}

// Looks at the innermost run.
pub fn Balances.fit(self, side: Side) -> Fit {
  first = @sheet(@top()).first(side)
  if first == no_entry { return :nothing }
  if @entry(first).next == no_entry { :one(@entry(first).object) } else { :several }
}

fn Balances.remove_everywhere(edit self, object: Address) {
  while @innermost.get(Int(object)) is some(id) and id != no_entry {
    _ = @remove(@entry(id).sheet, object)
  }
}

inline fn Balances.empty(edit self, sheet: SheetId, into: SheetId?) {
  for side in Side.all {
    while @sheet(sheet).first(side) != no_entry {
      object = @entry(@sheet(sheet).first(side)).object
      balance = @remove(sheet, object)
      if into is some(other) { @add(other, object, balance) }
    }
  }
}

// No sheet further in may have the object.
fn Balances.add(edit self, sheet: SheetId, object: Address, amount: Int) {
  balance = @remove(sheet, object) + amount
  @put(sheet, object, balance)
}

// Takes an object off a sheet, and returns the balance that it had there. At most one sheet further
// in may have it.
inline fn Balances.remove(edit self, sheet: SheetId, object: Address) -> Int {
  first = @innermost.get(Int(object)) else return 0
  id = if @entry(first).sheet == sheet { first } else { @entry(first).outer }
  if @entry(id).sheet != sheet { return 0 }

  Entry { balance, outer, previous, next, .. } = @entry(id)
  if id == first { @innermost[Int(object)] = outer } else { @entry(first).outer = outer }
  if previous == no_entry {
    @sheet(sheet).first(side_of(balance)) = next
  } else {
    @entry(previous).next = next
  }

  if next != no_entry { @entry(next).previous = previous }
  @sheet(sheet).size -= 1
  @entry(id).next = replace(edit @unused, id)
  balance
}

// Neither this sheet nor any further in may have the object.
inline fn Balances.put(edit self, sheet: SheetId, object: Address, balance: Int) {
  if balance == 0 { return }
  if @unused == no_entry {
    @unused = EntryId(@entries.size)
    @entries.push(Entry {})
  }

  id = @unused
  @unused = @entry(id).next
  @innermost.grow_to(Int(object) + 1, no_entry)
  outer = replace(edit @innermost[Int(object)], id)
  next = replace(edit @sheet(sheet).first(side_of(balance)), id)
  @entry(id) = Entry { balance, object, sheet, outer, next }
  if next != no_entry { @entry(next).previous = id }
  @sheet(sheet).size += 1
}
