// The plain ledger. Each object has lists of calls for every running function, and a return passes
// them up at once. It remembers every pair, and finds an origin by going back through them.
import ./findings { Call }
import ./losses { Loss, Made, journeys, loss_of }

// A position in an account's `entries`.
pub type EntryId = Int

// A drop or a receive `undoes` a store or a give.
type Entry {
  call: Call,
  frames: List<Int>,  // From the top level to the function that made the call.
  gap: Int,
  is_alone: Bool,
  undoes: EntryId?,
  partner: EntryId? = none,
  was_checked: Bool = false,
  was_cancelled_at_checkpoint: Bool = false,
}

type Shelf = handed | own_ups | own_downs | inner_ups | inner_downs

// An entry that has no partner yet, with the depth of the function that has it.
type Waiting { id: EntryId, depth: Int, shelf: Shelf }

pub type Account {
  entries: List<Entry> = [],
  waiting: List<Waiting> = [],  // The top of a shelf comes last.
  losses: List<Loss> = [],
  checkpoint_line: Int = 0,
  movable: List<EntryId> = [],  // The releases that may yet pair with a drop.
  pub late: List<EntryId> = [],
}

pub fn Account.new() -> Account { Account {} }

pub fn Account.add(
  edit self,
  call: Call,
  frames: [Int],
  is_alone: Bool,
  undoes: EntryId?,
) -> EntryId {
  (id, depth) = (@entries.size, frames.size - 1)
  shelf: Shelf = match call.kind {
    :receive => :handed
    :new | :retain | :drop => :own_ups
    :release | :give | :store => :own_downs
    :free => panic("a free needs no partner")
  }

  gap = @waiting.sum(item => if down_shelves.has(item.shelf) { -1 } else { 1 })
  @entries.push(Entry { call, frames, gap: gap + Int(shelf != :own_downs), is_alone, undoes })
  @waiting.push(Waiting { id, depth, shelf })
  if shelf == :own_downs and @newest_own(depth) is some(up) { @join(up, id) }
  id
}

fn Account.newest_own(self, depth: Int) -> EntryId? {
  [Shelf.own_ups, :handed]
    .filter_map(shelf => @on(depth, [shelf]).first())
    .max_by(id => @call(id).line)
}

// A function keeps eight more releases of each sort than there are references to drop.
pub fn Account.keep_movable(edit self, release: EntryId, references: Int) {
  @movable.push(release)
  same = @movable_like(@entries[release].frames, @partner(release).kind == :receive)
  if same.size > references + 8 { @movable.retain(id => id != same[0]) }
}

fn Account.movable_like(self, frames: [Int], took_handed: Bool) -> List<EntryId> {
  @movable.filter(
    id => @entries[id].frames == frames and (@partner(id).kind == :receive) == took_handed
  )
}

// Pairs a drop with a release that its function made at a line or after it. Returns that release.
pub fn Account.move_release(edit self, drop: EntryId, since: Int, references: Int) -> Call? {
  frames = @entries[drop].frames
  release = try [false, true]
    .flat_map(took_handed => @movable_like(frames, took_handed).last_items(8).reversed())
    .filter(id => @call(id).line >= since)
    .min_by(id => @partner(id).line)
  (up, depth) = (@partner_id(release), frames.size - 1)
  @movable.retain(id => id != release)
  @join(drop, release)
  @entries[up].partner = none
  later = @waiting.find_where(item => @call(item.id).line > @call(drop).line)  // A store's retain.
  @waiting.insert(later else @waiting.size, @place(up, frames))

  while @is_handed_to(depth) {
    down = copy @on(depth, [:own_downs]).first() else break
    if @call(down).line < @call(up).line { break }
    @join(@newest_own(depth) else panic("it holds one"), down)
    if @call(down).kind == :release { @keep_movable(down, references) }
  }

  @call(release)
}

// Returns what's on some shelves, each from its top down.
fn Account.on(self, depth: Int, shelves: [Shelf]) -> List<EntryId> {
  shelves.flat_map(shelf => {
    @waiting
      .filter(item => item.depth == depth and item.shelf == shelf)
      .map(item => item.id)
      .reversed()
  })
}

fn Account.join(edit self, up: EntryId, down: EntryId) {
  for (id, partner) in [(up, down), (down, up)] {
    @entries[id].partner = partner
    @waiting.retain(item => item.id != id)
    if @entries[id].was_checked { @late.push(id) }
  }
}

// `own_balance` is that of the function that's returning, if one is.
fn Account.pair(edit self, ups: [EntryId], downs: [EntryId], own_balance: Int? = none) {
  for i in 0..min(ups.size, downs.size) {
    (up, down) = (@made(ups[i]), @made(downs[i]))
    is_own = own_balance is not none and up.frames == down.frames
    source = @source(ups[i]).map(id => @made(id))
    is_undone = @sequel(downs[i]) is some(id) and @made(id).time() <= up.time()
    if not (is_own and own_balance == 0)
        and loss_of(up, down, source, is_own, is_undone) is some(loss)
        and loss.down.call.line > @checkpoint_line {
      @losses.push(loss)
    }

    @join(ups[i], downs[i])
  }
}

fn Account.made(self, id: EntryId) -> Made {
  Entry { call, frames, gap, is_alone, .. } = @entries[id]
  Made { call, frames, gap, is_alone }
}

// Returns the store or the give that a reference came from, if that has no partner.
fn Account.source(self, up: EntryId) -> EntryId? {
  down = try @entries[up].undoes
  @source(@entries[down].partner else return down)
}

// Returns the drop or the receive that a stored reference came to, if that has no partner.
fn Account.sequel(self, down: EntryId) -> EntryId? {
  up = try @entries.find_where(entry => entry.undoes == down)
  @sequel(@entries[up].partner else return up)
}

const down_shelves = [Shelf.own_downs, :inner_downs]

// The function at this depth returns.
pub fn Account.leave(edit self, depth: Int) {
  if not @waiting.any(item => item.depth == depth) { return }
  own_balance = @on(depth, [:handed, :own_ups]).size - @on(depth, [:own_downs]).size
  @pair(@on(depth, [:own_ups]), @on(depth, [:own_downs]), own_balance)
  @pair(@on(depth, [:handed, :own_ups, :inner_ups]), @on(depth, down_shelves), own_balance)
  @pair(@on(depth - 1, [:inner_ups]), @on(depth, down_shelves))
  @pass_up(depth, [:handed, :own_ups, :inner_ups], :inner_ups)
  @pass_up(depth, down_shelves, :inner_downs)
}

fn Account.pass_up(edit self, depth: Int, from: [Shelf], shelf: Shelf) {
  for id in @on(depth, from).reversed() {
    @waiting.retain(item => item.id != id)
    @waiting.push(Waiting { id, depth: depth - 1, shelf })
  }
}

// Pairs within each running function, and then between them from the innermost outward. What they
// were handed goes last.
pub fn Account.reconcile(edit self, running: [Int]) {
  depths = Set.of(@waiting.map(item => item.depth)).keys().sorted().reversed()
  rounds: List<List<Shelf>> = [[:own_ups, :inner_ups], [:handed]]
  for up_shelves in rounds {
    for at, depth in depths {
      @pair(@on(depth, up_shelves), @on(depth, down_shelves))
      ups = depths[..at + 1].flat_map(inner => @on(inner, up_shelves))
      @pair(ups, depths[..at + 1].flat_map(inner => @on(inner, down_shelves)))
    }
  }

  if not @losses.is_empty() { @follow_losses(running) }
  for item in @waiting { @entries[item.id].was_checked = item.shelf != :handed }
}

// Of the losses with the same gap, only the latest counts, and the earliest is the late partner.
fn Account.follow_losses(edit self, running: [Int]) {
  all = @losses.take()
  by_gap = all.sorted_by(loss => loss.up.gap).group_by(loss => loss.up.gap)
  latest = by_gap.values().filter_map(same => same.max_by(loss => loss.up.time()))
  if @waiting.any(item => down_shelves.has(item.shelf)) { return }

  var left = List<EntryId>()
  while left.count(id => @call(id).line < @checkpoint_line) < latest.size {
    depth = @waiting.map(item => item.depth).max() else break
    tops = [Shelf.handed, :own_ups, :inner_ups].filter_map(shelf => @on(depth, [shelf]).first())
    newest = tops.max_by(id => @call(id).line) else panic("nothing is waiting there")
    @waiting.retain(item => item.id != newest)
    left.insert(0, newest)
  }

  references = left.map(id => @made(id))
  counted = latest.filter(loss => {
    @waiting.size + references.count(made => made.time() < loss.up.time()) >= loss.needs
  })

  for at, path in journeys(references, counted) {
    if path.is_empty() { continue }
    first = by_gap[path[0].up.gap].min_by(loss => loss.down.call.line) else panic("it has one")
    left[at] = @pass_on(left[at], first.down, path[path.size - 1].up)
  }

  var placed = left.map(id => @place(id, running))
  placed.sort_by(item => if item.shelf == :inner_ups { 0 } else { @call(item.id).line })
  @waiting += placed
}

// Enters two calls again, as those that took a reference and that brought it back.
fn Account.pass_on(edit self, reference: EntryId, down: Made, up: Made) -> EntryId {
  id = @entries.size
  @entries.push(Entry {
    call: down.call,
    frames: down.frames,
    gap: 0,
    is_alone: false,
    undoes: none,
    was_cancelled_at_checkpoint: true,
  })

  @entries.push(Entry { call: up.call, frames: up.frames, gap: 0, is_alone: false, undoes: id })
  @join(reference, id)
  id + 1
}

fn Account.place(self, id: EntryId, running: [Int]) -> Waiting {
  frames = @entries[id].frames
  depth = frames.count(frame => running.has(frame)) - 1
  own: Shelf = if @call(id).kind == :receive { :handed } else { :own_ups }
  Waiting { id, depth, shelf: if depth == frames.size - 1 { own } else { :inner_ups } }
}

pub fn Account.after_checkpoint(edit self, line: Int) {
  @checkpoint_line = line
  @movable.clear()
  for edit entry in @entries {
    entry.was_cancelled_at_checkpoint = entry.partner is not none
  }
}

// Returns the last call that cancelled with a reference of a caller that's still running.
pub fn Account.suspect(self, running: [Int]) -> Call? {
  last = @entries.last_where(entry => {
    partner = @entries[entry.partner else return false]
    owner = partner.frames[partner.frames.size - 1]
    entry.call.kind is :release | :store | :give
      and not entry.was_cancelled_at_checkpoint
      and partner.call.kind is :new | :retain | :receive
      and entry.frames[..entry.frames.size - 1].has(owner)
      and running.has(owner)
  })

  last?.call
}

// Of the calls that share a line, the newest is reported first.
pub fn Account.unmatched(self) -> List<EntryId> {
  @waiting.filter(item => item.shelf != :handed).map(item => item.id).reversed()
}

// Returns what the running functions were handed, from the innermost and newest.
pub fn Account.held(self) -> List<Call> {
  handed = @waiting.filter(item => item.shelf == :handed).reversed().sorted_by(item => -item.depth)
  handed.map(item => @entries[item.id].call)
}

pub fn Account.is_handed_to(self, depth: Int) -> Bool { not @on(depth, [:handed]).is_empty() }

pub fn Account.call(self, id: EntryId) -> Call { @entries[id].call }
pub fn Account.partner(self, id: EntryId) -> Call { @call(@partner_id(id)) }

fn Account.partner_id(self, id: EntryId) -> EntryId {
  @entries[id].partner else panic("an account has both an up and a down left")
}

pub fn Account.origin(self, id: EntryId) -> Call? {
  var first = id
  while @entries[first].undoes is some(undone) { first = @partner_id(undone) }
  if first == id { none } else { @call(first) }
}
