// The plain ledger. Each object has lists of calls for every running function, and a return passes
// them up at once. It remembers every pair, and finds an origin by going back through them.
import ./findings { Call }

// A position in an account's `entries`.
pub type EntryId = Int

// A drop or a receive `undoes` a store or a give.
type Entry {
  call: Call,
  frames: List<Int>,  // From the top level to the function that made the call.
  undoes: EntryId?,
  partner: EntryId? = none,
  was_checked: Bool = false,
  was_cancelled_at_checkpoint: Bool = false,
}

type Shelf = handed | own_ups | own_downs | inner_ups | inner_downs

// An entry that has no partner yet, with the depth of the function that has it.
type Waiting { id: EntryId, depth: Int, shelf: Shelf }

pub type Account {
  entries: List<Entry> = [],
  waiting: List<Waiting> = [],  // The top of a shelf comes last.
  pub late: List<EntryId> = [],
}

pub fn Account.new() -> Account { Account {} }

pub fn Account.add(edit self, call: Call, frames: [Int], undoes: EntryId?) -> EntryId {
  (id, depth) = (@entries.size, frames.size - 1)
  @entries.push(Entry { call, frames, undoes })
  shelf: Shelf = match call.kind {
    :receive => :handed
    :new | :retain | :drop => :own_ups
    :release | :give | :store => :own_downs
    :free => panic("a free needs no partner")
  }

  @waiting.push(Waiting { id, depth, shelf })
  if shelf == :own_downs and @on(depth, [:handed, :own_ups]).max() is some(up) { @pair([up], [id]) }
  id
}

// Returns what's on some shelves, each from its top down.
fn Account.on(self, depth: Int, shelves: [Shelf]) -> List<EntryId> {
  shelves.flat_map(shelf => {
    @waiting
      .filter(item => item.depth == depth and item.shelf == shelf)
      .map(item => item.id)
      .reversed()
  })
}

fn Account.pair(edit self, ups: [EntryId], downs: [EntryId]) {
  for i in 0..min(ups.size, downs.size) {
    for (id, partner) in [(ups[i], downs[i]), (downs[i], ups[i])] {
      @entries[id].partner = partner
      @waiting.retain(item => item.id != id)
      if @entries[id].was_checked { @late.push(id) }
    }
  }
}

const down_shelves = [Shelf.own_downs, :inner_downs]

// The function at this depth returns.
pub fn Account.leave(edit self, depth: Int) {
  if not @waiting.any(item => item.depth == depth) { return }
  @pair(@on(depth, [:own_ups]), @on(depth, [:own_downs]))
  @pair(@on(depth, [:handed, :own_ups, :inner_ups]), @on(depth, down_shelves))
  @pair(@on(depth - 1, [:inner_ups]), @on(depth, down_shelves))
  @pass_up(depth, [:handed, :own_ups, :inner_ups], :inner_ups)
  @pass_up(depth, down_shelves, :inner_downs)
}

fn Account.pass_up(edit self, depth: Int, from: [Shelf], shelf: Shelf) {
  for id in @on(depth, from).reversed() {
    @waiting.retain(item => item.id != id)
    @waiting.push(Waiting { id, depth: depth - 1, shelf })
  }
}

// Pairs within each running function, and then between them from the innermost outward. What they
// were handed goes last.
pub fn Account.reconcile(edit self) {
  depths = Set.of(@waiting.map(item => item.depth)).keys().sorted().reversed()
  rounds: List<List<Shelf>> = [[:own_ups, :inner_ups], [:handed]]
  for up_shelves in rounds {
    for depth in depths { @pair(@on(depth, up_shelves), @on(depth, down_shelves)) }
    ups = depths.flat_map(depth => @on(depth, up_shelves))
    @pair(ups, depths.flat_map(depth => @on(depth, down_shelves)))
  }

  for item in @waiting { @entries[item.id].was_checked = item.shelf != :handed }
}

pub fn Account.after_checkpoint(edit self) {
  for edit entry in @entries {
    entry.was_cancelled_at_checkpoint = entry.partner is not none
  }
}

// Returns the last call that cancelled with a reference of a caller that's still running.
pub fn Account.suspect(self, running: [Int]) -> Call? {
  last = @entries.last_where(entry => {
    partner = @entries[entry.partner else return false]
    owner = partner.frames[partner.frames.size - 1]
    entry.call.kind is :release | :store | :give
      and not entry.was_cancelled_at_checkpoint
      and partner.call.kind is :new | :retain | :receive
      and entry.frames[..entry.frames.size - 1].has(owner)
      and running.has(owner)
  })

  last?.call
}

// Of the calls that share a line, the newest is reported first.
pub fn Account.unmatched(self) -> List<EntryId> {
  @waiting.filter(item => item.shelf != :handed).map(item => item.id).reversed()
}

// Returns what the running functions were handed, from the innermost and newest.
pub fn Account.held(self) -> List<Call> {
  handed = @waiting.filter(item => item.shelf == :handed).sorted_by(item => (-item.depth, -item.id))
  handed.map(item => @entries[item.id].call)
}

pub fn Account.is_handed_to(self, depth: Int) -> Bool { not @on(depth, [:handed]).is_empty() }

pub fn Account.call(self, id: EntryId) -> Call { @entries[id].call }
pub fn Account.partner(self, id: EntryId) -> Call { @call(@partner_id(id)) }

fn Account.partner_id(self, id: EntryId) -> EntryId {
  @entries[id].partner else panic("an account has both an up and a down left")
}

pub fn Account.origin(self, id: EntryId) -> Call? {
  var first = id
  while @entries[first].undoes is some(undone) { first = @partner_id(undone) }
  if first == id { none } else { @call(first) }
}
