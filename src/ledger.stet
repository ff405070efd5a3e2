// Pairs each object's calls within the call tree, and keeps only those that have no partner yet.
//
// Every call moves the gap between an object's count and its references up or down by one. Two that
// move it opposite ways cancel, the closest in the tree first. What a function leaves unmatched
// passes to its caller.
//
// A return does no work here. An object's calls are only passed up when it's next used, and then
// they go straight to the nearest frame that's still running.
//
// This file has the accounts, and pairs a function's own calls as they're recorded. Each other job
// has a part of its own.
import ./addresses { Address, null }
import ./calls { Calls, Frame, Snapshot, Stack, top_level }
import ./losses { Losses, Pair, Place, Step }
import ./pool { Home, Id, Pile, Pool, top_of_pile }
import ./words { Word, no_word }

part ledger/settling, ledger/auditing, ledger/lost_references, ledger/long_loops
part next_event/store_in_ledger, next_event/release_in_ledger
part proofs/ledger

// A reference that appears needs a retain, so it moves the gap as a release does. One that goes
// away needs a release, so it moves the gap as a retain does. A handover is a give in one place
// and a receive in another.
pub table Kind | sign: Int {
  new          | 1
  retain       | 1
  drop         | 1
  receive      | 1
  release      | -1
  give         | -1
  store        | -1
  free         | 0
}

// `field` is where a reference was stored, or the owner that was given it. Only a holder's call
// needs that. A call `is_shared` if some other field, root or owner held the object then, or if it
// empties a slot that wasn't given the object's only reference.
pub data Call {
  kind: Kind,
  is_inward: Bool = false,    // Whether it's half of a `handover OBJECT from ...`.
  is_stolen: Bool = false,    // Whether it's the receive of one from the caller.
  is_retained: Bool = false,  // Whether it's a store whose very next event is a retain for it.
  is_shared: Bool = false,
  line: Int,
  stack: Stack,
  site: Word,
  field: Word = no_word,
}

// The two handovers that a return may add share its line, and the one from the caller is second.
pub fn Call.order(self) -> Int { 2 * @line + Int(@is_inward) }

// The calls that one line of source made are reported together.
pub fn Call.group(self, calls: Calls) -> (Kind, Word, Word) {
  (@kind, calls.function(@stack), @site)
}

// The new or retain that made a reference, which may have been stored and dropped many times since.
pub data Origin { kind: Kind, function: Word, site: Word }

// A call that has no partner. Only a drop or a receive has an origin.
pub data Blame { call: Call, origin: Origin? = none }

pub fn Blame.of(call: Call) -> Blame { Blame { call } }

pub fn Origin.of(call: Call, calls: Calls) -> Origin {
  Origin { kind: call.kind, function: calls.function(call.stack), site: call.site }
}

// A store and its drop, or a give and its receive, are two halves of one reference. Pairing a store
// with a drop joins two such chains, and only the ends are kept. They point to each other by
// `twin`, until the first end is paired with a new or a retain, which becomes the last end's
// `origin`.
type Entry {
  call: Call,
  origin: Origin,
  account: AccountId,
  frame: Frame = top_level,  // The one that made the call, once that's posted.
  loose_count: Int = 0,      // As in a Step.
  twin: Id<Entry> = 0,
  is_ticket: Bool = false,
}

fn Entry.blame(self) -> Blame {
  has_origin = @call.kind is :drop | :receive and @origin.kind is :new | :retain
  Blame { call: @call, origin: if has_origin { @origin } else { none } }
}

fn Entry.step(self) -> Step {
  Step { call: @call, frame: @frame, loose_count: @loose_count }
}

// Stands for a reference that's stored, until it's dropped.
pub type Ticket = distinct u32

fn entry_of(ticket: Ticket) -> Id<Entry> { Id<Entry>(u32(ticket)) }

// A frame's own calls are kept apart from those that the functions it called left unmatched. The
// references that it was handed are apart too, since it really holds them for as long as it runs.
table Shelf   | sign: Int {
  handed      | 1
  own_ups     | 1
  own_downs   | -1
  inner_ups   | 1
  inner_downs | -1
}

fn own_shelf(up: Kind) -> Shelf {
  if up == :receive { :handed } else { :own_ups }
}

// One object's unmatched calls in one frame.
//
// The levels between this one and its `shortcut` have no ups but those that they were handed. That
// stays true, since only the innermost level is given other ups, or is removed.
type Level {
  frame: Frame,
  shortcut: Id<Level> = 0,
  piles: [Pile<Entry>; 5] = [Pile.empty<Entry>(); 5],
}

fn Level.pile(self, shelf: Shelf) -> edit Pile<Entry> { @piles[Int(shelf)] }
fn Level.has(self, shelf: Shelf) -> Bool { not @pile(shelf).is_empty() }
fn Level.has_downs(self) -> Bool { @has(:own_downs) or @has(:inner_downs) }
fn Level.is_empty(self) -> Bool { @piles.all(pile => pile.is_empty()) }

pub type AccountId = distinct u32

// The levels were all on the stack when the object was last used, and the innermost is on top.
type Account {
  object: Address = null,  // This is null while the account isn't in use.
  levels: Pile<Level> = Pile.empty<Level>(),
  ups: u32 = 0,
  downs: u32 = 0,
  handed: u32 = 0,  // How many of the ups are on a `handed` shelf.
  is_changed: Bool = false,
}

// Where an entry waits for its partner.
type Spot { account: AccountId, level: Id<Level>, shelf: Shelf }

pub type Ledger {
  max_open_pairs: Size,
  early_pairs: Map<AccountId, List<EarlyPairs>> = Map(),  // The innermost function's are last.
  accounts: List<Account>,
  unused_accounts: List<AccountId> = [],
  levels: Pool<Level, AccountId>,
  entries: Pool<Entry, Spot>,
  changed: List<AccountId> = [],  // The accounts that have changed since the last checkpoint.
  checkpoint_line: Int = 0,
  checkpoint_frames: Snapshot = Snapshot.new(),
  late_pairs: List<LatePair> = [],
  losses: Map<Address, Losses> = Map(),  // Those since the last checkpoint.
  movable_count: Int = 0,                // How many releases may still give their partners back.
  wait: Wait = :no_store,
}
  // The totals count the entries that are on the account's shelves.
  claim every id, account in @accounts {
    account.ups == @entries.homes.count(home => is_counted(home, id, 1))
      and account.downs == @entries.homes.count(home => is_counted(home, id, -1))
  }
  // Each level is in one open account's pile, and each waiting entry is on one shelf of its
  // account.
  claim @accounts.size <= 1 << 32
  claim every id, account in @accounts { @levels.is_pile(account.levels, AccountId(id)) }
  claim every level: Id<Level> {
    if @levels.homes.get(Int(level)) is some(:pile(account)) {
      Int(account) < @accounts.size
        and @accounts[Int(account)].object != null
        and every shelf: Shelf {
          @entries.is_pile(@levels.at(level).pile(shelf), Spot { account, level, shelf })
        }
    }
  }
  claim every id, home in @entries.homes {
    entry = @entries.nodes[id].value
    (home == :detached or not entry.is_ticket)
      and if home is :pile(spot) {
        @levels.is_in(spot.level, :pile(spot.account))
          and entry.account == spot.account
          and entry.call.kind.sign == spot.shelf.sign
          and (spot.shelf != :handed or entry.call.kind == :receive)
      }
  }
  // A handed reference is only on that shelf in its receiver's own level.
  claim every id, home in @entries.homes {
    if home is :pile(spot) and spot.shelf == :handed {
      @levels.nodes.get(Int(spot.level))?.value.frame == @entries.nodes[id].value.frame
    }
  }
  // A shortcut never outlasts the level that it leads to.
  claim every level: Id<Level> {
    if @levels.homes.get(Int(level)) is some(:pile(_)) {
      shortcut = @levels.at(level).shortcut
      shortcut.is_none() or @levels.is_under(shortcut, level)
    }
  }
  // The next checkpoint will see every account that has calls to pair.
  claim every id, account in @accounts {
    if account.is_changed {
      @changed.has(AccountId(id))
    } else {
      account.ups == 0 or account.downs == 0
    }
  }
  // No account is opened twice.
  claim every at, id in @unused_accounts {
    Int(id) < @accounts.size
      and @accounts[Int(id)].object == null
      and every earlier in 0..at { @unused_accounts[earlier] != id }
  }

// This is null unless the account is open.
pub spec fn Ledger.object(self, account: AccountId) -> Address {
  if Int(account) < @accounts.size { @accounts[Int(account)].object } else { null }
}

// What an account's unmatched calls add up to.
pub spec fn Ledger.gap(self, account: AccountId) -> Int {
  if Int(account) < @accounts.size {
    @accounts[Int(account)].ups - @accounts[Int(account)].downs
  } else {
    0
  }
}

// Every account but one has the object and the gap that it had.
pub spec fn Ledger.keeps_others(self, was: Ledger, account: AccountId) -> Bool {
  every id: AccountId {
    id == account or (@object(id) == was.object(id) and @gap(id) == was.gap(id))
  }
}

// One account's gap has moved by `change`, and no other has.
pub spec fn Ledger.adds(self, was: Ledger, account: AccountId, change: Int) -> Bool {
  @keeps_others(was, account)
    and @object(account) == was.object(account)
    and @gap(account) == was.gap(account) + change
}

pub spec fn Ledger.keeps_gaps(self, was: Ledger) -> Bool {
  every id: AccountId { @object(id) == was.object(id) and @gap(id) == was.gap(id) }
}

// Whether an entry is a reference that was handed to a function that's still running.
spec fn Ledger.is_held(self, entry: Int, calls: Calls) -> Bool {
  @entries.homes.get(entry) is some(:pile(spot))
    and spot.shelf == :handed
    and @levels.nodes.get(Int(spot.level)) is some(level)
    and calls.is_running(level.value.frame)
}

pub spec fn Ledger.holds(self, call: Call, calls: Calls) -> Bool {
  any id, entry in @entries.nodes { entry.value.call == call and @is_held(id, calls) }
}

// Whether a call is waiting for its partner, and isn't held.
pub spec fn Ledger.may_blame(self, call: Call, calls: Calls) -> Bool {
  any id, entry in @entries.nodes {
    entry.value.call == call and @entries.homes[id] is :pile(_) and not @is_held(id, calls)
  }
}

// Whether all that can be paired has been.
pub spec fn Ledger.is_settled(self, account: AccountId) -> Bool {
  totals = @accounts.get(Int(account)) else return true
  totals.ups == 0 or totals.downs == 0
}

pub fn Ledger.new(max_open_pairs: Size = usual_max_open_pairs) -> Ledger {
  claim every account: AccountId { result.object(account) == null }

  call = Call { kind: :new, line: 0, stack: Stack(0), site: no_word }
  origin = Origin { kind: :new, function: no_word, site: no_word }
  Ledger {
    max_open_pairs,
    accounts: [],
    levels: Pool.new<Level, AccountId>(Level { frame: top_level }),
    entries: Pool.new<Entry, Spot>(Entry { call, origin, account: AccountId(0) }),
  }
}

fn Ledger.account(self, id: AccountId) -> edit Account { @accounts[Int(id)] }

pub fn Ledger.open(edit self, object: Address) -> AccountId {
  proved require object != null
  claim (old self).object(result) == null, @object(result) == object, @gap(result) == 0
  claim @keeps_others(old self, result)

  id = @unused_accounts.pop() else AccountId(@accounts.size)
  if Int(id) == @accounts.size { @accounts.push(Account {}) }
  @accounts[Int(id)].object = object
  id
}

// The most calls that it has had to keep at once, which is what its memory depends on.
pub fn Ledger.most_calls(self) -> Size { @entries.nodes.size - 1 }

pub fn Ledger.has_downs(self, account: AccountId) -> Bool { @account(account).downs > 0 }

// Whether a running frame holds a handed reference. Returns none if later frames' levels hide that.
pub fn Ledger.has_handed(self, account: AccountId, frame: Frame) -> Bool? {
  top = @levels.at(@account(account).levels.top)
  if top.frame > frame { none } else { top.frame == frame and top.has(:handed) }
}

// A checkpoint goes through the accounts in the order that they were first marked.
pub fn Ledger.mark_changed(edit self, account: AccountId) {
  if @account(account).is_changed { return }
  @changed.push(account)
  @account(account).is_changed = true
}

// Records a call that the running function or its caller makes.
pub fn Ledger.record(edit self, account: AccountId, call: Call, origin: Origin, calls: Calls) {
  proved require @object(account) != null, call.kind != :free
  claim @adds(old self, account, call.kind.sign)
  claim if call.kind == :receive { @holds(call, calls) }

  @post(account, @entries.add(Entry { call, origin, account }), maker(call, calls), calls)
  if call.kind == :retain and @wait == :in_account(account) { @end_wait(calls, is_retained: true) }
}

// Records a store or a give, which the running function or its caller makes.
pub fn Ledger.deposit(edit self, account: AccountId, call: Call, calls: Calls) -> Ticket {
  proved require @object(account) != null, call.kind != :free
  claim @adds(old self, account, call.kind.sign)

  origin = Origin.of(call, calls)
  down = @entries.add(Entry { call, origin, account })
  up = @entries.add(Entry { call, origin, account, twin: down, is_ticket: true })
  @entries.at(down).twin = up
  @post(account, down, maker(call, calls), calls)
  Ticket(u32(up))
}

// Records the drop or the receive that goes with a deposit.
pub fn Ledger.withdraw(edit self, account: AccountId, ticket: Ticket, call: Call, calls: Calls) {
  require @entries.at(entry_of(ticket)).account == account
  proved require @object(account) != null, call.kind != :free
  claim @adds(old self, account, call.kind.sign)
  claim if call.kind == :receive { @holds(call, calls) }

  @use_up(ticket)
  @entries.at(entry_of(ticket)).call = call
  @post(account, entry_of(ticket), maker(call, calls), calls)
}

// Takes back a ticket whose deposit has found its partner, and returns the reference's origin. The
// drop or the receive can then be recorded like any other call.
pub fn Ledger.redeem(edit self, ticket: Ticket) -> Origin? {
  claim @keeps_gaps(old self)

  Entry { origin, twin, .. } = @entries.at(entry_of(ticket))
  if not twin.is_none() { return none }
  @discard(ticket)
  origin
}

// A function's stack is never the same as its caller's.
fn maker(call: Call, calls: Calls) -> Frame {
  if call.stack == calls.stack() { calls.frame() } else { calls.caller_frame() }
}

// Gives up a ticket that has no twin in an open account.
pub fn Ledger.discard(edit self, ticket: Ticket) {
  claim @keeps_gaps(old self)

  @use_up(ticket)
  @entries.remove(entry_of(ticket))
}

// A ticket that was used twice would overwrite some other call.
inline fn Ledger.use_up(edit self, ticket: Ticket) {
  require @entries.at(entry_of(ticket)).is_ticket

  @entries.at(entry_of(ticket)).is_ticket = false
}

fn Ledger.post(edit self, account: AccountId, entry: Id<Entry>, frame: Frame, calls: Calls) {
  proved require calls.is_running(frame)
  proved require @object(account) != null, @is_in_hand(entry)
  proved require @entries.at(entry).account == account, @entries.at(entry).call.kind != :free
  claim @adds(old self, account, old @entries.at(entry).call.kind.sign)
  claim if old @entries.at(entry).call.kind == :receive {
    @is_held(Int(entry), calls) and @keeps_calls(old self)
  }

  @entries.at(entry).frame = frame
  gap = Int(@account(account).ups) - Int(@account(account).downs)
  @entries.at(entry).loose_count = gap + Int(@entries.at(entry).call.kind.sign > 0)
  @catch_up(account, calls)
  @mark_changed(account)
  level = @level_for(account, frame)
  if @entries.at(entry).call.kind.sign > 0 {
    @shelve(level, own_shelf(@entries.at(entry).call.kind), entry)
  } else {
    @add_down(account, level, entry, calls)
  }
}

fn Ledger.add_down(edit self, account: AccountId, level: Id<Level>, down: Id<Entry>, calls: Calls) {
  proved require @is_changed(account), @has_level(account, level), @is_in_hand(down)
  proved require @entries.at(down).account == account, @entries.at(down).call.kind.sign < 0
  claim @adds(old self, account, -1)

  downs = @account(account).downs
  @pair_or_shelve(level, down)
  if @account(account).downs == downs {
    if not @early_pairs.is_empty() { @reopen_next(account, @levels.at(level).frame, calls) }
  } else if @wait is not :in_account(_) {
    @limit_open_pairs(account, level, :own_downs, calls)
  }

  @remove_empty_levels(account)
}

// Calls pair up as brackets do. An up doesn't pair with an earlier down until the frame ends, or an
// extra release would take the retain of a correct pair that follows it.
fn Ledger.pair_or_shelve(edit self, level: Id<Level>, entry: Id<Entry>) {
  proved require @is_changed(@entries.at(entry).account)
  proved require @is_in_hand(entry),
    @has_level(@entries.at(entry).account, level),
    @entries.at(entry).call.kind.sign < 0
  claim @adds(old self, old @entries.at(entry).account, -1), @levels.homes == old @levels.homes

  latest = @latest_own(level)
  if @should_wait(level, @entries.at(entry).call.line) {
    @wait = :in_account(@entries.at(entry).account)
    @shelve(level, :own_downs, entry)
  } else if @levels.at(level).has(latest) {
    up = @pop(level, latest)
    @pair(up, entry)
  } else {
    @shelve(level, :own_downs, entry)
  }
}

inline fn Ledger.latest_own(self, level: Id<Level>) -> Shelf {
  if @top_line(level, :handed) > @top_line(level, :own_ups) { :handed } else { :own_ups }
}

inline fn Ledger.shelve(edit self, level: Id<Level>, shelf: Shelf, entry: Id<Entry>) {
  proved require @is_changed(@entries.at(entry).account)
    or (shelf.sign > 0 and @accounts.get(Int(@entries.at(entry).account))?.downs == 0)
  proved require shelf != :handed or @entries.at(entry).call.kind == :receive
  proved require @is_in_hand(entry),
    @has_level(@entries.at(entry).account, level),
    @entries.at(entry).call.kind.sign == shelf.sign
  proved require shelf != :handed or @entries.at(entry).frame == @levels.at(level).frame
  claim @adds(old self, old @entries.at(entry).account, shelf.sign)

  spec spot = @spot(level, shelf)
  @entries.push(edit @levels.at(level).pile(shelf), entry, proof_only(spot))
  edit totals = @accounts[Int(@entries.at(entry).account)]
  if shelf.sign > 0 { totals.ups += 1 } else { totals.downs += 1 }
  if shelf == :handed { totals.handed += 1 }
}

inline fn Ledger.pop(edit self, level: Id<Level>, shelf: Shelf) -> Id<Entry> {
  spec account = (old self).account_of(level)
  proved require @has_level(account, level)
  claim @adds(old self, account, -shelf.sign),
    @keeps_entries(old self),
    @levels.homes == old @levels.homes
  claim @account(account).ups <= old @account(account).ups,
    @account(account).downs <= old @account(account).downs
  claim @is_in_hand(result), (old @entries).is_in(result, :pile(Spot { account, level, shelf }))
  claim @entries.homes == (old @entries.homes).with_item_at(Int(result), :detached),
    @keeps_marks(old self)

  spec spot = @spot(level, shelf)
  entry = @entries.pop(edit @levels.at(level).pile(shelf), proof_only(spot))
  edit totals = @accounts[Int(@entries.at(entry).account)]
  if shelf.sign > 0 { totals.ups -= 1 } else { totals.downs -= 1 }
  if shelf == :handed { totals.handed -= 1 }
  entry
}

inline fn Ledger.innermost_level(self, account: AccountId) -> Id<Level> {
  claim @has_level(account, result), result == @account(account).levels.top

  level = @account(account).levels.top
  if level.is_none() { panic("an account has no call to take") }
  level
}

fn Ledger.size(self, level: Id<Level>, shelf: Shelf) -> Int { @levels.at(level).pile(shelf).size }

// An empty pile's top is the pool's filler, whose line is 0.
fn Ledger.top_line(self, level: Id<Level>, shelf: Shelf) -> Int {
  @entries.at(@levels.at(level).pile(shelf).top).call.line
}

// Those that are below a level with calls have to wait.
inline fn Ledger.remove_empty_levels(edit self, account: AccountId) {
  claim @keeps_totals(old self),
    @keeps_frames(old self, except: 0),
    identical(@entries, old @entries),
    @is_trimmed(account)

  loop {
    top = @account(account).levels.top
    if top.is_none() or not @levels.at(top).is_empty() { return }
    proof top_of_pile(@levels, @account(account).levels, account)
    @remove_innermost_level(account)
  }
}

fn Ledger.pair(edit self, up: Id<Entry>, down: Id<Entry>) {
  proved require @is_in_hand(up), @is_in_hand(down), up != down
  claim @keeps_entries(old self), @accounts == old @accounts
  claim @entries.homes
    == (old @entries.homes).with_item_at(Int(up), :unused).with_item_at(Int(down), :unused)

  @note_if_late(@entries.at(up), partner: @entries.at(down).call)
  @note_if_late(@entries.at(down), partner: @entries.at(up).call)

  first = @entries.at(up).twin
  last = @entries.at(down).twin
  if not first.is_none() { @entries.at(first).twin = last }
  if not last.is_none() {
    @entries.at(last).twin = first
    @entries.at(last).origin = @entries.at(up).origin
  }

  @entries.remove(up)
  @entries.remove(down)
}

// Finds or adds the level of the running function or of its caller. The caller's is below the
// running function's, if that has one.
fn Ledger.level_for(edit self, account: AccountId, frame: Frame) -> Id<Level> {
  proved require @object(account) != null
  claim @has_level(account, result), @keeps_totals(old self), @levels.at(result).frame == frame

  edit pile = @accounts[Int(account)].levels
  top = pile.top
  is_covered = not top.is_none() and @levels.at(top).frame > frame
  nearest = if is_covered { @levels.below(top) } else { top }
  if not nearest.is_none() and @levels.at(nearest).frame == frame { return nearest }

  level = @levels.add(Level { frame, shortcut: nearest })
  if is_covered { _ = @levels.pop(edit pile, proof_only(account)) }
  @levels.push(edit pile, level, proof_only(account))
  if is_covered { @levels.push(edit pile, top, proof_only(account)) }
  prove every shelf: Shelf {
    @entries.is_pile(@levels.at(level).pile(shelf), Spot { account, level, shelf })
  } by {
    top_of_pile(@entries, @levels.at(level).pile(shelf), Spot { account, level, shelf })
  }

  level
}

fn Ledger.remove_innermost_level(edit self, account: AccountId) {
  proved require Int(account) < @accounts.size,
    @has_level(account, @account(account).levels.top),
    @levels.at(@account(account).levels.top).is_empty()
  claim @keeps_totals(old self)

  spec top = @account(account).levels.top
  prove every home in @entries.homes {
    if home is :pile(spot) { spot.level != top }
  }

  level = @levels.pop(edit @accounts[Int(account)].levels, proof_only(account))
  @levels.remove(level)
}
