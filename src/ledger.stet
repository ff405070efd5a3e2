// Pairs each object's calls within the call tree, and keeps only those that have no partner yet.
//
// Every call moves the gap between an object's count and its references up or down by one. Two that
// move it opposite ways cancel, the closest in the tree first. What a function leaves unmatched
// passes to its caller.
//
// A return does no work here. An object's calls are only passed up when it's next used, and then
// they go straight to the nearest frame that's still running.
import ./addresses { Address, null }
import ./calls { Calls, Frame, Stack, top_level }
import ./pool { Id, Pile, Pool }
import ./words { Word, no_word }

// A reference that appears needs a retain, so it moves the gap as a release does. One that goes
// away needs a release, so it moves the gap as a retain does. A handover is a give in one place
// and a receive in another.
pub table Kind | sign: Int {
  new          | 1
  retain       | 1
  drop         | 1
  receive      | 1
  release      | -1
  give         | -1
  store        | -1
  free         | 0
}

// `field` is where a reference was stored, or the owner that was given it. Only a holder's call
// needs that.
pub data Call { kind: Kind, line: Int, stack: Stack, site: Word, field: Word = no_word }

// The new or retain that made a reference, which may have been stored and dropped many times since.
pub data Origin { kind: Kind, function: Word, site: Word }

// A call that has no partner. Only a drop or a receive has an origin.
pub data Blame { call: Call, origin: Origin? = none }

// What's left in an account. `held` has the references that were handed to a frame that's still
// running. They're real, so they aren't blamed.
pub data Remainder { blames: List<Blame> = [], held: List<Call> = [] }

pub fn Blame.of(call: Call) -> Blame { Blame { call } }

pub fn Origin.of(call: Call, calls: Calls) -> Origin {
  Origin { kind: call.kind, function: calls.function(call.stack), site: call.site }
}

// A store and its drop, or a give and its receive, are two halves of one reference. Pairing a store
// with a drop joins two such chains, and only the ends are kept. They point to each other by
// `twin`, until the first end is paired with a new or a retain, which becomes the last end's
// `origin`.
type Entry {
  call: Call,
  origin: Origin,
  account: AccountId,
  twin: Id<Entry> = 0,
  is_ticket: Bool = false,
}

fn Entry.blame(self) -> Blame {
  Blame { call: @call, origin: if @call.kind is :drop | :receive { @origin } else { none } }
}

// Stands for a reference that's stored, until it's dropped.
pub type Ticket = distinct u32

fn entry_of(ticket: Ticket) -> Id<Entry> { Id<Entry>(u32(ticket)) }

// A frame's own calls are kept apart from those that the functions it called left unmatched. The
// references that it was handed are apart too, since it really holds them for as long as it runs.
table Shelf   | sign: Int {
  handed      | 1
  own_ups     | 1
  own_downs   | -1
  inner_ups   | 1
  inner_downs | -1
}

// One object's unmatched calls in one frame.
type Level { frame: Frame, piles: [Pile<Entry>; 5] = [Pile.empty<Entry>(); 5] }

fn Level.pile(self, shelf: Shelf) -> edit Pile<Entry> { @piles[Int(shelf)] }
fn Level.has(self, shelf: Shelf) -> Bool { not @pile(shelf).is_empty() }
fn Level.is_empty(self) -> Bool { @piles.all(pile => pile.is_empty()) }

pub type AccountId = distinct u32

// The levels were all on the stack when the object was last used, and the deepest is on top.
type Account {
  object: Address = null,  // This is null while the account isn't in use.
  levels: Pile<Level> = Pile.empty<Level>(),
  ups: u32 = 0,
  downs: u32 = 0,
  handed: u32 = 0,  // How many of the ups are on a `handed` shelf.
  is_changed: Bool = false,
}

// A call that had no partner at a checkpoint, and got one afterward.
pub data LatePair { object: Address, blame: Blame, partner: Call }

pub type Ledger {
  accounts: List<Account>,
  unused_accounts: List<AccountId> = [],
  levels: Pool<Level>,
  entries: Pool<Entry>,
  changed: List<AccountId> = [],  // The accounts that have changed since the last checkpoint.
  checkpoint_line: Int = 0,
  late_pairs: List<LatePair> = [],
}

pub fn Ledger.new() -> Ledger {
  call = Call { kind: :new, line: 0, stack: Stack(0), site: no_word }
  origin = Origin { kind: :new, function: no_word, site: no_word }
  Ledger {
    accounts: [],
    levels: Pool.new(Level { frame: top_level }),
    entries: Pool.new(Entry { call, origin, account: AccountId(0) }),
  }
}

fn Ledger.account(self, id: AccountId) -> edit Account { @accounts[Int(id)] }

pub fn Ledger.open(edit self, object: Address) -> AccountId {
  id = @unused_accounts.pop() else AccountId(@accounts.size)
  @accounts.grow_to(Int(id) + 1, Account {})
  @account(id).object = object
  id
}

pub fn Ledger.has_downs(self, account: AccountId) -> Bool { @account(account).downs > 0 }

// A checkpoint goes through the accounts in the order that they were first marked.
pub fn Ledger.mark_changed(edit self, account: AccountId) {
  if not replace(edit @account(account).is_changed, true) { @changed.push(account) }
}

// Records a call that the running function or its caller makes.
pub fn Ledger.record(edit self, account: AccountId, call: Call, origin: Origin, calls: Calls) {
  @post(account, @entries.add(Entry { call, origin, account }), maker(call, calls), calls)
}

// Records a store or a give, which the running function or its caller makes.
pub fn Ledger.deposit(edit self, account: AccountId, call: Call, calls: Calls) -> Ticket {
  origin = Origin.of(call, calls)
  down = @entries.add(Entry { call, origin, account })
  up = @entries.add(Entry { call, origin, account, twin: down, is_ticket: true })
  @entries.at(down).twin = up
  @post(account, down, maker(call, calls), calls)
  Ticket(u32(up))
}

// Records the drop or the receive that goes with a deposit.
pub fn Ledger.withdraw(edit self, account: AccountId, ticket: Ticket, call: Call, calls: Calls) {
  require @entries.at(entry_of(ticket)).account == account

  @use_up(ticket)
  @entries.at(entry_of(ticket)).call = call
  @post(account, entry_of(ticket), maker(call, calls), calls)
}

// Takes back a ticket whose deposit has found its partner, and returns the reference's origin. The
// drop or the receive can then be recorded like any other call.
pub fn Ledger.redeem(edit self, ticket: Ticket) -> Origin? {
  Entry { origin, twin, .. } = @entries.at(entry_of(ticket))
  if not twin.is_none() { return none }
  @discard(ticket)
  origin
}

// A function's stack is never the same as its caller's.
fn maker(call: Call, calls: Calls) -> Frame {
  if call.stack == calls.stack() { calls.frame() } else { calls.caller_frame() }
}

// Gives up a ticket that has no twin in an open account.
pub fn Ledger.discard(edit self, ticket: Ticket) {
  @use_up(ticket)
  @entries.remove(entry_of(ticket))
}

// A ticket that was used twice would overwrite some other call.
inline fn Ledger.use_up(edit self, ticket: Ticket) {
  require @entries.at(entry_of(ticket)).is_ticket

  @entries.at(entry_of(ticket)).is_ticket = false
}

fn Ledger.post(edit self, account: AccountId, entry: Id<Entry>, frame: Frame, calls: Calls) {
  @catch_up(account, calls)
  @mark_changed(account)
  level = @level_for(account, frame)
  @add_own(level, entry)
  @remove_empty_levels(account)
}

// Calls pair up as brackets do. An up doesn't pair with an earlier down until the frame ends, or an
// extra release would take the retain of a correct pair that follows it.
fn Ledger.add_own(edit self, level: Id<Level>, entry: Id<Entry>) {
  kind = @entries.at(entry).call.kind
  if kind.sign > 0 {
    return @shelve(level, if kind == :receive { :handed } else { :own_ups }, entry)
  }

  is_handed_later = @top_line(level, :handed) > @top_line(level, :own_ups)
  latest: Shelf = if is_handed_later { :handed } else { :own_ups }
  if @levels.at(level).has(latest) {
    up = @pop(level, latest)
    @pair(up, entry)
  } else {
    @shelve(level, :own_downs, entry)
  }
}

inline fn Ledger.shelve(edit self, level: Id<Level>, shelf: Shelf, entry: Id<Entry>) {
  @entries.push(edit @levels.at(level).pile(shelf), entry)
  edit totals = @accounts[Int(@entries.at(entry).account)]
  if shelf.sign > 0 { totals.ups += 1 } else { totals.downs += 1 }
  if shelf == :handed { totals.handed += 1 }
}

inline fn Ledger.pop(edit self, level: Id<Level>, shelf: Shelf) -> Id<Entry> {
  entry = @entries.pop(edit @levels.at(level).pile(shelf))
  edit totals = @accounts[Int(@entries.at(entry).account)]
  if shelf.sign > 0 { totals.ups -= 1 } else { totals.downs -= 1 }
  if shelf == :handed { totals.handed -= 1 }
  entry
}

// An empty pile's top is the pool's filler, whose line is 0.
fn Ledger.top_line(self, level: Id<Level>, shelf: Shelf) -> Int {
  @entries.at(@levels.at(level).pile(shelf).top).call.line
}

// Leaves each account with only the calls that make up its gap, and passes that gap to `check`. The
// accounts that haven't changed are like that already.
pub fn Ledger.checkpoint(edit self, line: Int, calls: Calls, check: fn(Address, Int)) {
  for i in 0..@changed.size {
    account = @changed[i]
    @reconcile(account, calls)
    @account(account).is_changed = false
    Account { object, ups, downs, .. } = @account(account)
    if object != null { check(object, Int(ups) - Int(downs)) }
  }

  @changed.clear()
  @checkpoint_line = line
}

pub fn Ledger.has_late_pairs(self) -> Bool { not @late_pairs.is_empty() }
pub fn Ledger.take_late_pairs(edit self) -> List<LatePair> { @late_pairs.take() }

// Ends an account, and returns the calls that are left, in the log's order. Its tickets
// can't be withdrawn after this.
pub fn Ledger.close(edit self, account: AccountId, calls: Calls) -> Remainder {
  @reconcile(account, calls)
  var left = Remainder {}
  while not @account(account).levels.is_empty() {
    level = @account(account).levels.top
    for shelf in Shelf.all {
      while @levels.at(level).has(shelf) {
        id = @pop(level, shelf)
        entry = @entries.at(id)
        if shelf == :handed { left.held.push(entry.call) } else { left.blames.push(entry.blame()) }

        @entries.remove(id)
      }
    }

    @remove_top_level(account)
  }

  _ = @close_if_empty(account)
  left.blames.sort_by_int(blame => blame.call.line)
  left
}

// Ends an account that has no calls left. Its tickets can still be redeemed.
pub fn Ledger.close_if_empty(edit self, account: AccountId) -> Bool {
  if @account(account).ups > 0 or @account(account).downs > 0 { return false }
  while not @account(account).levels.is_empty() { @remove_top_level(account) }
  @account(account).object = null
  @unused_accounts.push(account)
  true
}

// Pairs all that can be paired, in the frames that are still running too. What those frames were
// handed goes last, as they may still hold it.
fn Ledger.reconcile(edit self, account: AccountId, calls: Calls) {
  @catch_up(account, calls)
  @settle_across(account, [:own_ups, :inner_ups], other_ups: @account(account).handed)
  @settle_across(account, [:handed], other_ups: 0)
  @remove_empty_levels(account)
}

// Those that are below a level with calls have to wait.
inline fn Ledger.remove_empty_levels(edit self, account: AccountId) {
  loop {
    top = @account(account).levels.top
    if top.is_none() or not @levels.at(top).is_empty() { return }
    @remove_top_level(account)
  }
}

// Pairs the ups on some shelves with any downs, first within a level and then between levels. It
// works outward and stops as soon as either runs out, so that a deep stack costs nothing extra.
fn Ledger.settle_across(edit self, account: AccountId, shelves: [Shelf], other_ups: u32) {
  var up = @account(account).levels.top, down = up
  while @account(account).ups > other_ups and @account(account).downs > 0 {
    if up.is_none() or down.is_none() { panic("the totals count calls that no level has") }
    @settle(up, shelves, up)
    @settle(down, shelves, down)
    @settle(up, shelves, down)
    if shelves.any(shelf => @levels.at(up).has(shelf)) {
      down = @levels.below(down)
    } else {
      up = @levels.below(up)
    }
  }
}

// Passes up what's left in the frames that have returned since the object was last used.
pub fn Ledger.catch_up(edit self, account: AccountId, calls: Calls) {
  while not @account(account).levels.is_empty() {
    level = @account(account).levels.top
    running = calls.nearest_running(@levels.at(level).frame)
    if running == @levels.at(level).frame { return }

    @cancel(level, :own_ups, level, :own_downs)
    @settle(level, [:handed, :own_ups, :inner_ups], level)
    @pass_up(account, level, running)
  }
}

// Adds what the top level's function left unmatched, which is all ups or all downs, to its
// caller's.
fn Ledger.pass_up(edit self, account: AccountId, level: Id<Level>, caller: Frame) {
  @account(account).handed -= @entries.count(@levels.at(level).pile(:handed))
  @move(level, :own_ups, level, :inner_ups)
  @move(level, :handed, level, :inner_ups)
  @move(level, :own_downs, level, :inner_downs)

  below = @levels.below(level)
  if below.is_none() or @levels.at(below).frame < caller {
    @levels.at(level).frame = caller
  } else {
    // As with a frame's own calls, only the downs that come after an up are paired with it now.
    @cancel(below, :inner_ups, level, :inner_downs)
    @move(level, :inner_ups, below, :inner_ups)
    @move(level, :inner_downs, below, :inner_downs)
  }

  @remove_empty_levels(account)
}

// Puts all that's on one shelf on top of another.
inline fn Ledger.move(
  edit self,
  from_level: Id<Level>,
  from: Shelf,
  to_level: Id<Level>,
  to: Shelf,
) {
  moved = replace(edit @levels.at(from_level).pile(from), Pile.empty<Entry>())
  @entries.push_all(edit @levels.at(to_level).pile(to), moved)
}

// Pairs the ups on some shelves of one level with the downs of another, until either runs out.
inline fn Ledger.settle(edit self, up_level: Id<Level>, shelves: [Shelf], down_level: Id<Level>) {
  for ups in shelves {
    @cancel(up_level, ups, down_level, :own_downs)
    @cancel(up_level, ups, down_level, :inner_downs)
  }
}

inline fn Ledger.cancel(
  edit self,
  up_level: Id<Level>,
  ups: Shelf,
  down_level: Id<Level>,
  downs: Shelf,
) {
  while @levels.at(up_level).has(ups) and @levels.at(down_level).has(downs) {
    up = @pop(up_level, ups)
    down = @pop(down_level, downs)
    @pair(up, down)
  }
}

fn Ledger.pair(edit self, up: Id<Entry>, down: Id<Entry>) {
  @note_if_late(up, partner: down)
  @note_if_late(down, partner: up)

  first = @entries.at(up).twin
  last = @entries.at(down).twin
  if not first.is_none() { @entries.at(first).twin = last }
  if not last.is_none() {
    @entries.at(last).twin = first
    @entries.at(last).origin = @entries.at(up).origin
  }

  @entries.remove(up)
  @entries.remove(down)
}

// A declared reference that's released in the end was held all along.
inline fn Ledger.note_if_late(edit self, id: Id<Entry>, partner: Id<Entry>) {
  if @entries.at(id).call.line > @checkpoint_line or @entries.at(id).call.kind == :receive {
    return
  }

  entry = @entries.at(id)
  object = @account(entry.account).object
  @late_pairs.push(LatePair { object, blame: entry.blame(), partner: @entries.at(partner).call })
}

// Finds or adds the level of the running function or of its caller. The caller's is below the
// running function's, if that has one.
fn Ledger.level_for(edit self, account: AccountId, frame: Frame) -> Id<Level> {
  edit pile = @accounts[Int(account)].levels
  top = pile.top
  is_covered = not top.is_none() and @levels.at(top).frame > frame
  nearest = if is_covered { @levels.below(top) } else { top }
  if not nearest.is_none() and @levels.at(nearest).frame >= frame { return nearest }

  level = @levels.add(Level { frame })
  if is_covered { _ = @levels.pop(edit pile) }
  @levels.push(edit pile, level)
  if is_covered { @levels.push(edit pile, top) }
  level
}

fn Ledger.remove_top_level(edit self, account: AccountId) {
  level = @levels.pop(edit @accounts[Int(account)].levels)
  @levels.remove(level)
}
