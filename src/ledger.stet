// Pairs each object's calls within the call tree, and keeps only those that have no partner yet.
//
// Every call moves the gap between an object's count and its references up or down by one. Two that
// move it opposite ways cancel, the closest in the tree first. What a function leaves unmatched
// passes to its caller.
//
// A return does no work here. An object's calls are only passed up when it's next used, and then
// they go straight to the nearest frame that's still running.
import ./addresses { Address, null }
import ./calls { Calls, Frame, Snapshot, Stack, top_level }
import ./losses { Losses, Pair, Place, Step }
import ./pool { Home, Id, Pile, Pool, top_of_pile }
import ./words { Word, no_word }

part ledger/long_loops, proofs/ledger

// A reference that appears needs a retain, so it moves the gap as a release does. One that goes
// away needs a release, so it moves the gap as a retain does. A handover is a give in one place
// and a receive in another.
pub table Kind | sign: Int {
  new          | 1
  retain       | 1
  drop         | 1
  receive      | 1
  release      | -1
  give         | -1
  store        | -1
  free         | 0
}

// `field` is where a reference was stored, or the owner that was given it. Only a holder's call
// needs that. A call `is_shared` if some other field, root or owner held the object then, or if it
// empties a slot that wasn't given the object's only reference.
pub data Call {
  kind: Kind,
  is_inward: Bool = false,    // Whether it's half of a `handover OBJECT from ...`.
  is_stolen: Bool = false,    // Whether it's the receive of one from the caller.
  is_retained: Bool = false,  // Whether it's a store whose very next event is a retain for it.
  is_shared: Bool = false,
  line: Int,
  stack: Stack,
  site: Word,
  field: Word = no_word,
}

// The two handovers that a return may add share its line, and the one from the caller is second.
pub fn Call.order(self) -> Int { 2 * @line + Int(@is_inward) }

// The calls that one line of source made are reported together.
pub fn Call.group(self, calls: Calls) -> (Kind, Word, Word) {
  (@kind, calls.function(@stack), @site)
}

// The new or retain that made a reference, which may have been stored and dropped many times since.
pub data Origin { kind: Kind, function: Word, site: Word }

// A call that has no partner. Only a drop or a receive has an origin.
pub data Blame { call: Call, origin: Origin? = none }

// What's left in an account. `held` has the references that were handed to a frame that's still
// running. They're real, so they aren't blamed. `suspect` is the last call that closing the account
// paired with a reference of a caller that's still running.
pub data Remainder { blames: List<Blame> = [], held: List<Call> = [], suspect: Call? = none }

// Whether there's just one call for each step of a gap, and all of them go its way.
pub spec fn Remainder.accounts_for(self, gap: Int) -> Bool {
  @blames.size + @held.size == gap.abs() and @goes_with(gap)
}

spec fn Remainder.goes_with(self, gap: Int) -> Bool {
  (every call in @held { gap > 0 and call.kind == :receive }) and every blame in @blames {
    blame.call.kind.sign == if gap > 0 { 1 } else { -1 }
  }
}

pub fn Blame.of(call: Call) -> Blame { Blame { call } }

pub fn Origin.of(call: Call, calls: Calls) -> Origin {
  Origin { kind: call.kind, function: calls.function(call.stack), site: call.site }
}

// A store and its drop, or a give and its receive, are two halves of one reference. Pairing a store
// with a drop joins two such chains, and only the ends are kept. They point to each other by
// `twin`, until the first end is paired with a new or a retain, which becomes the last end's
// `origin`.
type Entry {
  call: Call,
  origin: Origin,
  account: AccountId,
  frame: Frame = top_level,  // The one that made the call, once that's posted.
  loose_count: Int = 0,      // As in a Step.
  twin: Id<Entry> = 0,
  is_ticket: Bool = false,
}

fn Entry.blame(self) -> Blame {
  has_origin = @call.kind is :drop | :receive and @origin.kind is :new | :retain
  Blame { call: @call, origin: if has_origin { @origin } else { none } }
}

fn Entry.step(self) -> Step {
  Step { call: @call, frame: @frame, loose_count: @loose_count }
}

// Stands for a reference that's stored, until it's dropped.
pub type Ticket = distinct u32

fn entry_of(ticket: Ticket) -> Id<Entry> { Id<Entry>(u32(ticket)) }

// A release that has a partner for now. The ticket stands for that partner's reference.
pub data MovableRelease { call: Call, partner: Step, ticket: Ticket }

// A frame's own calls are kept apart from those that the functions it called left unmatched. The
// references that it was handed are apart too, since it really holds them for as long as it runs.
table Shelf   | sign: Int {
  handed      | 1
  own_ups     | 1
  own_downs   | -1
  inner_ups   | 1
  inner_downs | -1
}

fn own_shelf(up: Kind) -> Shelf {
  if up == :receive { :handed } else { :own_ups }
}

// One object's unmatched calls in one frame.
//
// The levels between this one and its `shortcut` have no ups but those that they were handed. That
// stays true, since only the innermost level is given other ups, or is removed.
type Level {
  frame: Frame,
  shortcut: Id<Level> = 0,
  piles: [Pile<Entry>; 5] = [Pile.empty<Entry>(); 5],
}

fn Level.pile(self, shelf: Shelf) -> edit Pile<Entry> { @piles[Int(shelf)] }
fn Level.has(self, shelf: Shelf) -> Bool { not @pile(shelf).is_empty() }
fn Level.is_empty(self) -> Bool { @piles.all(pile => pile.is_empty()) }

pub type AccountId = distinct u32

// The levels were all on the stack when the object was last used, and the innermost is on top.
type Account {
  object: Address = null,  // This is null while the account isn't in use.
  levels: Pile<Level> = Pile.empty<Level>(),
  ups: u32 = 0,
  downs: u32 = 0,
  handed: u32 = 0,  // How many of the ups are on a `handed` shelf.
  is_changed: Bool = false,
}

// How things stand with the function whose calls are being paired.
type Stage = running | returned | returned_in_balance

// Where an entry waits for its partner.
type Spot { account: AccountId, level: Id<Level>, shelf: Shelf }

// A call that had no partner at a checkpoint, and got one afterward.
pub data LatePair { object: Address, blame: Blame, partner: Call }

pub type Ledger {
  max_open_pairs: Size,
  early_pairs: Map<AccountId, List<EarlyPairs>> = Map(),  // The innermost function's are last.
  accounts: List<Account>,
  unused_accounts: List<AccountId> = [],
  levels: Pool<Level, AccountId>,
  entries: Pool<Entry, Spot>,
  changed: List<AccountId> = [],  // The accounts that have changed since the last checkpoint.
  checkpoint_line: Int = 0,
  checkpoint_frames: Snapshot = Snapshot.new(),
  late_pairs: List<LatePair> = [],
  losses: Map<Address, Losses> = Map(),  // Those since the last checkpoint.
  suspect: Call? = none,                 // This only has a meaning just after `reconcile`.
  movable_count: Int = 0,                // How many releases may still give their partners back.
  waiting_line: Int = 0,                 // That of a store or a give that may wait for its retain.
  waiting: AccountId? = none,            // The account in which it does.
}
  // The totals count the entries that are on the account's shelves.
  claim every id, account in @accounts {
    account.ups == @entries.homes.count(home => is_counted(home, id, 1))
      and account.downs == @entries.homes.count(home => is_counted(home, id, -1))
  }
  // Each level is in one open account's pile, and each waiting entry is on one shelf of its
  // account.
  claim @accounts.size <= 1 << 32
  claim every id, account in @accounts { @levels.is_pile(account.levels, AccountId(id)) }
  claim every level: Id<Level> {
    if @levels.homes.get(Int(level)) is some(:pile(account)) {
      Int(account) < @accounts.size
        and @accounts[Int(account)].object != null
        and every shelf: Shelf {
          @entries.is_pile(@levels.at(level).pile(shelf), Spot { account, level, shelf })
        }
    }
  }
  claim every id, home in @entries.homes {
    entry = @entries.nodes[id].value
    (home == :detached or not entry.is_ticket)
      and if home is :pile(spot) {
        @levels.is_in(spot.level, :pile(spot.account))
          and entry.account == spot.account
          and entry.call.kind.sign == spot.shelf.sign
          and (spot.shelf != :handed or entry.call.kind == :receive)
      }
  }
  // A shortcut never outlasts the level that it leads to.
  claim every level: Id<Level> {
    if @levels.homes.get(Int(level)) is some(:pile(_)) {
      shortcut = @levels.at(level).shortcut
      shortcut.is_none() or @levels.is_under(shortcut, level)
    }
  }
  // The next checkpoint will see every account that has calls to pair.
  claim every id, account in @accounts {
    if account.is_changed {
      @changed.has(AccountId(id))
    } else {
      account.ups == 0 or account.downs == 0
    }
  }
  // No account is opened twice.
  claim every at, id in @unused_accounts {
    Int(id) < @accounts.size
      and @accounts[Int(id)].object == null
      and every earlier in 0..at { @unused_accounts[earlier] != id }
  }

// This is null unless the account is open.
pub spec fn Ledger.object(self, account: AccountId) -> Address {
  if Int(account) < @accounts.size { @accounts[Int(account)].object } else { null }
}

// What an account's unmatched calls add up to.
pub spec fn Ledger.gap(self, account: AccountId) -> Int {
  if Int(account) < @accounts.size {
    @accounts[Int(account)].ups - @accounts[Int(account)].downs
  } else {
    0
  }
}

// Every account but one has the object and the gap that it had.
pub spec fn Ledger.keeps_others(self, was: Ledger, account: AccountId) -> Bool {
  every id: AccountId {
    id == account or (@object(id) == was.object(id) and @gap(id) == was.gap(id))
  }
}

// One account's gap has moved by `change`, and no other has.
pub spec fn Ledger.adds(self, was: Ledger, account: AccountId, change: Int) -> Bool {
  @keeps_others(was, account)
    and @object(account) == was.object(account)
    and @gap(account) == was.gap(account) + change
}

pub spec fn Ledger.keeps_gaps(self, was: Ledger) -> Bool {
  every id: AccountId { @object(id) == was.object(id) and @gap(id) == was.gap(id) }
}

// Whether an entry is a reference that was handed to a function that's still running.
spec fn Ledger.is_held(self, entry: Int, calls: Calls) -> Bool {
  @entries.homes.get(entry) is some(:pile(spot))
    and spot.shelf == :handed
    and @levels.nodes.get(Int(spot.level)) is some(level)
    and calls.is_running(level.value.frame)
}

pub spec fn Ledger.holds(self, call: Call, calls: Calls) -> Bool {
  any id, entry in @entries.nodes { entry.value.call == call and @is_held(id, calls) }
}

// Whether a call is waiting for its partner, and isn't held.
pub spec fn Ledger.may_blame(self, call: Call, calls: Calls) -> Bool {
  any id, entry in @entries.nodes {
    entry.value.call == call and @entries.homes[id] is :pile(_) and not @is_held(id, calls)
  }
}

// Whether all that can be paired has been.
pub spec fn Ledger.is_settled(self, account: AccountId) -> Bool {
  totals = @accounts.get(Int(account)) else return true
  totals.ups == 0 or totals.downs == 0
}

pub fn Ledger.new(max_open_pairs: Size = usual_max_open_pairs) -> Ledger {
  claim every account: AccountId { result.object(account) == null }

  call = Call { kind: :new, line: 0, stack: Stack(0), site: no_word }
  origin = Origin { kind: :new, function: no_word, site: no_word }
  Ledger {
    max_open_pairs,
    accounts: [],
    levels: Pool.new<Level, AccountId>(Level { frame: top_level }),
    entries: Pool.new<Entry, Spot>(Entry { call, origin, account: AccountId(0) }),
  }
}

fn Ledger.account(self, id: AccountId) -> edit Account { @accounts[Int(id)] }

pub fn Ledger.open(edit self, object: Address) -> AccountId {
  proved require object != null
  claim (old self).object(result) == null, @object(result) == object, @gap(result) == 0
  claim @keeps_others(old self, result)

  id = @unused_accounts.pop() else AccountId(@accounts.size)
  if Int(id) == @accounts.size { @accounts.push(Account {}) }
  @accounts[Int(id)].object = object
  id
}

// The most calls that it has had to keep at once, which is what its memory depends on.
pub fn Ledger.most_calls(self) -> Size { @entries.nodes.size - 1 }

pub fn Ledger.has_downs(self, account: AccountId) -> Bool { @account(account).downs > 0 }

// Whether a running frame holds a handed reference. Returns none if later frames' levels hide that.
pub fn Ledger.has_handed(self, account: AccountId, frame: Frame) -> Bool? {
  top = @levels.at(@account(account).levels.top)
  if top.frame > frame { none } else { top.frame == frame and top.has(:handed) }
}

// A checkpoint goes through the accounts in the order that they were first marked.
pub fn Ledger.mark_changed(edit self, account: AccountId) {
  if @account(account).is_changed { return }
  @changed.push(account)
  @account(account).is_changed = true
}

// Records a call that the running function or its caller makes.
pub fn Ledger.record(edit self, account: AccountId, call: Call, origin: Origin, calls: Calls) {
  proved require @object(account) != null, call.kind != :free
  claim @adds(old self, account, call.kind.sign)
  claim if call.kind == :receive { @holds(call, calls) }

  @post(account, @entries.add(Entry { call, origin, account }), maker(call, calls), calls)
  if call.kind == :retain and @waiting == account { @stop_waiting(calls, is_retained: true) }
}

// If the store or the give at this line is in a function that holds a handed reference, it isn't
// paired until its retain has been recorded. Any other event has to `stop_waiting` first.
pub fn Ledger.expect_retain_after(edit self, line: Int) { @waiting_line = line }

pub fn Ledger.waiting_object(self) -> Address? { @account(try @waiting).object }

// Enters the call that's waiting as though it had only just been made.
pub fn Ledger.stop_waiting(edit self, calls: Calls, is_retained: Bool = false) {
  claim @keeps_gaps(old self)

  account = @waiting.take() else panic("no call is waiting")
  @waiting_line = 0
  @mark_changed(account)
  level = @innermost_level(account)
  down = @pop(level, :own_downs)

  // The retain counts as having come before the receive that goes with a give, too.
  if is_retained { @entries.at(@entries.at(down).twin).loose_count += 1 }
  @add_down(account, level, down, calls)
}

// Says that the store at this line, if it has no partner yet, is about to get its retain.
pub fn Ledger.mark_retained(edit self, account: AccountId, line: Int) {
  newest = @levels.at(@account(account).levels.top).pile(:own_downs).top
  edit call = @entries.at(newest).call
  if call.line == line and call.kind == :store { call.is_retained = true }
}

// Records a store or a give, which the running function or its caller makes.
pub fn Ledger.deposit(edit self, account: AccountId, call: Call, calls: Calls) -> Ticket {
  proved require @object(account) != null, call.kind != :free
  claim @adds(old self, account, call.kind.sign)

  origin = Origin.of(call, calls)
  down = @entries.add(Entry { call, origin, account })
  up = @entries.add(Entry { call, origin, account, twin: down, is_ticket: true })
  @entries.at(down).twin = up
  @post(account, down, maker(call, calls), calls)
  Ticket(u32(up))
}

// Records the drop or the receive that goes with a deposit.
pub fn Ledger.withdraw(edit self, account: AccountId, ticket: Ticket, call: Call, calls: Calls) {
  require @entries.at(entry_of(ticket)).account == account
  proved require @object(account) != null, call.kind != :free
  claim @adds(old self, account, call.kind.sign)
  claim if call.kind == :receive { @holds(call, calls) }

  @use_up(ticket)
  @entries.at(entry_of(ticket)).call = call
  @post(account, entry_of(ticket), maker(call, calls), calls)
}

// Takes back a ticket whose deposit has found its partner, and returns the reference's origin. The
// drop or the receive can then be recorded like any other call.
pub fn Ledger.redeem(edit self, ticket: Ticket) -> Origin? {
  claim @keeps_gaps(old self)

  Entry { origin, twin, .. } = @entries.at(entry_of(ticket))
  if not twin.is_none() { return none }
  @discard(ticket)
  origin
}

// Records a release by the running function, which can be moved if that holds a handed reference.
pub fn Ledger.record_movable(
  edit self,
  account: AccountId,
  call: Call,
  calls: Calls,
) -> MovableRelease? {
  proved require @object(account) != null, call.kind == :release
  claim @adds(old self, account, -1)

  @catch_up(account, calls)
  if @has_handed(account, calls.frame()) != true {
    @record(account, call, Origin.of(call, calls), calls)
    return none
  }

  level = @account(account).levels.top
  partner = @entries.at(@levels.at(level).pile(@latest_own(level)).top).step()
  @movable_count += 1
  MovableRelease { call, partner, ticket: @deposit(account, call, calls) }
}

// Pairs a release with the drop that has just been recorded, and gives its first partner back.
pub fn Ledger.move_release(edit self, account: AccountId, release: MovableRelease, calls: Calls) {
  require release.call.kind == :release, release.partner.call.kind.sign > 0
  proved require @object(account) != null
  claim @keeps_gaps(old self)

  @record(account, release.call, Origin.of(release.call, calls), calls)
  up = entry_of(release.ticket)
  @use_up(release.ticket)
  (@entries.at(up).call, @entries.at(up).account) = (release.partner.call, account)
  @post(account, up, calls.frame(), calls)
  @entries.at(up).loose_count = release.partner.loose_count
  @movable_count -= 1
}

// Whether the running function has a down from after a line, and holds a handed reference.
pub fn Ledger.can_retry(self, account: AccountId, line: Int, calls: Calls) -> Bool {
  level = @account(account).levels.top
  @top_line(level, :own_downs) > line and @has_handed(account, calls.frame()) == true
}

// Enters that down again. If it's a release, it can be moved in its turn.
pub fn Ledger.retry(edit self, account: AccountId, calls: Calls) -> MovableRelease? {
  proved require @object(account) != null
  claim @keeps_gaps(old self)

  @mark_changed(account)
  level = @innermost_level(account)
  down = @pop(level, :own_downs)
  call = @entries.at(down).call
  if call.kind == :release {
    @entries.remove(down)
    return @record_movable(account, call, calls)
  }

  // The event after it has come already, so it mustn't wait for a retain now.
  if call.line == @waiting_line { @waiting_line = 0 }
  @add_down(account, level, down, calls)
  none
}

// Takes a movable release that cancelled with its partner before the ledger was told of either.
pub fn Ledger.add_movable(edit self, call: Call, partner: Step, origin: Origin) -> MovableRelease {
  claim @keeps_gaps(old self)

  id = @entries.add(Entry { call, origin, account: AccountId(0), is_ticket: true })
  @movable_count += 1
  MovableRelease { call, partner, ticket: Ticket(u32(id)) }
}

// Leaves some releases with the partners that they have, and empties the list.
pub fn Ledger.forget(edit self, edit releases: List<MovableRelease>) {
  claim @keeps_gaps(old self)

  while releases.pop() is some(release) {
    id = entry_of(release.ticket)
    edit source = @entries.at(@entries.at(id).twin)
    if source.twin == id { source.twin = 0 }
    @discard(release.ticket)
    @movable_count -= 1
  }
}

// A function's stack is never the same as its caller's.
fn maker(call: Call, calls: Calls) -> Frame {
  if call.stack == calls.stack() { calls.frame() } else { calls.caller_frame() }
}

// Gives up a ticket that has no twin in an open account.
pub fn Ledger.discard(edit self, ticket: Ticket) {
  claim @keeps_gaps(old self)

  @use_up(ticket)
  @entries.remove(entry_of(ticket))
}

// A ticket that was used twice would overwrite some other call.
inline fn Ledger.use_up(edit self, ticket: Ticket) {
  require @entries.at(entry_of(ticket)).is_ticket

  @entries.at(entry_of(ticket)).is_ticket = false
}

fn Ledger.post(edit self, account: AccountId, entry: Id<Entry>, frame: Frame, calls: Calls) {
  proved require calls.is_running(frame)
  proved require @object(account) != null, @is_in_hand(entry)
  proved require @entries.at(entry).account == account, @entries.at(entry).call.kind != :free
  claim @adds(old self, account, old @entries.at(entry).call.kind.sign)
  claim if old @entries.at(entry).call.kind == :receive {
    @is_held(Int(entry), calls) and @keeps_calls(old self)
  }

  @entries.at(entry).frame = frame
  gap = Int(@account(account).ups) - Int(@account(account).downs)
  @entries.at(entry).loose_count = gap + Int(@entries.at(entry).call.kind.sign > 0)
  @catch_up(account, calls)
  @mark_changed(account)
  level = @level_for(account, frame)
  if @entries.at(entry).call.kind.sign > 0 {
    @shelve(level, own_shelf(@entries.at(entry).call.kind), entry)
  } else {
    @add_down(account, level, entry, calls)
  }
}

fn Ledger.add_down(edit self, account: AccountId, level: Id<Level>, down: Id<Entry>, calls: Calls) {
  proved require @is_changed(account), @has_level(account, level), @is_in_hand(down)
  proved require @entries.at(down).account == account, @entries.at(down).call.kind.sign < 0
  claim @adds(old self, account, -1)

  downs = @account(account).downs
  @pair_or_shelve(level, down)
  if @account(account).downs == downs {
    if not @early_pairs.is_empty() { @reopen_next(account, @levels.at(level).frame, calls) }
  } else if @waiting is none {
    @limit_open_pairs(account, level, :own_downs, calls)
  }

  @remove_empty_levels(account)
}

// Calls pair up as brackets do. An up doesn't pair with an earlier down until the frame ends, or an
// extra release would take the retain of a correct pair that follows it.
fn Ledger.pair_or_shelve(edit self, level: Id<Level>, entry: Id<Entry>) {
  proved require @is_changed(@entries.at(entry).account)
  proved require @is_in_hand(entry),
    @has_level(@entries.at(entry).account, level),
    @entries.at(entry).call.kind.sign < 0
  claim @adds(old self, old @entries.at(entry).account, -1), @levels.homes == old @levels.homes

  latest = @latest_own(level)
  if @should_wait(level, @entries.at(entry).call.line) {
    @waiting = @entries.at(entry).account
    @shelve(level, :own_downs, entry)
  } else if @levels.at(level).has(latest) {
    up = @pop(level, latest)
    @pair(up, entry)
  } else {
    @shelve(level, :own_downs, entry)
  }
}

inline fn Ledger.latest_own(self, level: Id<Level>) -> Shelf {
  if @top_line(level, :handed) > @top_line(level, :own_ups) { :handed } else { :own_ups }
}

// A store that replaces its own object pairs with that drop, wherever its retain is.
inline fn Ledger.should_wait(self, level: Id<Level>, line: Int) -> Bool {
  line == @waiting_line and @levels.at(level).has(:handed) and @top_line(level, :own_ups) != line
}

inline fn Ledger.shelve(edit self, level: Id<Level>, shelf: Shelf, entry: Id<Entry>) {
  proved require @is_changed(@entries.at(entry).account)
    or (shelf.sign > 0 and @accounts.get(Int(@entries.at(entry).account))?.downs == 0)
  proved require shelf != :handed or @entries.at(entry).call.kind == :receive
  proved require @is_in_hand(entry),
    @has_level(@entries.at(entry).account, level),
    @entries.at(entry).call.kind.sign == shelf.sign
  claim @adds(old self, old @entries.at(entry).account, shelf.sign)

  spec spot = @spot(level, shelf)
  @entries.push(edit @levels.at(level).pile(shelf), entry, proof_only(spot))
  edit totals = @accounts[Int(@entries.at(entry).account)]
  if shelf.sign > 0 { totals.ups += 1 } else { totals.downs += 1 }
  if shelf == :handed { totals.handed += 1 }
}

inline fn Ledger.pop(edit self, level: Id<Level>, shelf: Shelf) -> Id<Entry> {
  spec account = (old self).account_of(level)
  proved require @has_level(account, level)
  claim @adds(old self, account, -shelf.sign),
    @keeps_calls(old self),
    @levels.homes == old @levels.homes
  claim @account(account).ups <= old @account(account).ups,
    @account(account).downs <= old @account(account).downs
  claim @is_in_hand(result), (old @entries).is_in(result, :pile(Spot { account, level, shelf }))
  claim @entries.homes == (old @entries.homes).with_item_at(Int(result), :detached),
    @keeps_marks(old self)

  spec spot = @spot(level, shelf)
  entry = @entries.pop(edit @levels.at(level).pile(shelf), proof_only(spot))
  edit totals = @accounts[Int(@entries.at(entry).account)]
  if shelf.sign > 0 { totals.ups -= 1 } else { totals.downs -= 1 }
  if shelf == :handed { totals.handed -= 1 }
  entry
}

inline fn Ledger.innermost_level(self, account: AccountId) -> Id<Level> {
  claim @has_level(account, result), result == @account(account).levels.top

  level = @account(account).levels.top
  if level.is_none() { panic("an account has no call to take") }
  level
}

fn Ledger.size(self, level: Id<Level>, shelf: Shelf) -> Int { @levels.at(level).pile(shelf).size }

// An empty pile's top is the pool's filler, whose line is 0.
fn Ledger.top_line(self, level: Id<Level>, shelf: Shelf) -> Int {
  @entries.at(@levels.at(level).pile(shelf).top).call.line
}

// Leaves each account with only the calls that make up its gap, and returns the objects that have
// none left. The accounts that haven't changed are like that already.
pub fn Ledger.checkpoint(edit self, line: Int, calls: Calls) -> List<Address> {
  claim @keeps_gaps(old self), every account: AccountId { @is_settled(account) }

  var balanced = List<Address>()
  for i in 0..@changed.size {
    invariant @keeps_gaps(old self)

    account = @changed[i]
    @audit(account, calls)
    @account(account).is_changed = false
    Account { object, ups, downs, .. } = @account(account)
    if object != null and ups == downs { balanced.push(object) }
  }

  @changed.clear()
  if not @losses.is_empty() { @losses = Map() }
  @checkpoint_line = line
  @checkpoint_frames.update(calls)
  balanced
}

pub fn Ledger.has_late_pairs(self) -> Bool { not @late_pairs.is_empty() }
pub fn Ledger.take_late_pairs(edit self) -> List<LatePair> { @late_pairs.take() }

// Ends an account, and returns the calls that are left, in the log's order. Its tickets
// can't be withdrawn after this.
pub fn Ledger.close(edit self, account: AccountId, calls: Calls) -> Remainder {
  proved require @object(account) != null
  claim result.accounts_for((old self).gap(account)), @keeps_others(old self, account)

  @audit(account, calls)
  @close_settled(account, calls)
}

fn Ledger.close_settled(edit self, account: AccountId, calls: Calls) -> Remainder {
  proved require @object(account) != null, @is_settled(account)
  claim result.accounts_for((old self).gap(account)), @keeps_others(old self, account)

  // A reference that was handed to a function isn't blamed while that function runs.
  claim every blame in result.blames { (old self).may_blame(blame.call, calls) }

  var left = Remainder { suspect: @suspect }
  while not @account(account).levels.is_empty() {
    invariant @is_closing(old self, account, left), @spares_held(old self, left, calls)

    level = @account(account).levels.top
    proof top_of_pile(@levels, @account(account).levels, account)
    for done, shelf in Shelf.all {
      invariant @is_closing(old self, account, left),
        @spares_held(old self, left, calls),
        @has_level(account, level),
        level == @account(account).levels.top
      invariant every at in 0..done { @levels.at(level).piles[at].is_empty() }

      while @levels.at(level).has(shelf) {
        invariant @is_closing(old self, account, left),
          @spares_held(old self, left, calls),
          @has_level(account, level),
          level == @account(account).levels.top
        invariant every at in 0..done { @levels.at(level).piles[at].is_empty() }

        id = @pop(level, shelf)
        entry = @entries.at(id)
        if shelf == :handed { left.held.push(entry.call) } else { left.blames.push(entry.blame()) }

        @entries.remove(id)
      }
    }

    @remove_innermost_level(account)
  }

  proof no_levels_no_calls(self, account)
  prove left.accounts_for((old self).gap(account))
  _ = @close_if_empty(account)
  left.blames.sort_by_int(blame => blame.call.line)
  left
}

// Ends an account that has no calls left. Its tickets can still be redeemed.
pub fn Ledger.close_if_empty(edit self, account: AccountId) -> Bool {
  proved require @object(account) != null
  claim if result {
    (old self).gap(account) == 0 and @keeps_others(old self, account)
  } else {
    @keeps_gaps(old self)
  }

  if @account(account).ups > 0 or @account(account).downs > 0 { return false }
  @remove_empty_levels(account)
  proof no_calls_no_levels(self, account)
  if not @losses.is_empty() and @movable_count == 0 {
    @losses.swap_remove(@account(account).object)
  }

  if not @early_pairs.is_empty() { @early_pairs.swap_remove(account) }
  @account(account).object = null
  @unused_accounts.push(account)
  true
}

// Leaves an account with just the calls that make up its gap.
fn Ledger.audit(edit self, account: AccountId, calls: Calls) {
  claim @keeps_gaps(old self),
    @is_settled(account),
    @keeps_marks(old self),
    @changed == old @changed

  @catch_up(account, calls)
  @reopen_handed(account)
  @reconcile(account, calls)
  @follow_losses(account, calls)
}

// Pairs all that can be paired, in the frames that are still running too. What those frames were
// handed goes last, as they may still hold it.
fn Ledger.reconcile(edit self, account: AccountId, calls: Calls) {
  claim @only_pairs(old self), @is_settled(account), @keeps_held(old self, calls)

  @suspect = none  // The pairs so far were in frames that have returned.
  @settle_across(account, [:own_ups, :inner_ups], other_ups: @account(account).handed)
  @settle_across(account, [:handed], other_ups: 0)
  @remove_empty_levels(account)
}

// Moves each reference that was passed on and lost to the function that last received or dropped
// it. Only those since the last checkpoint can have been taken, and one older for each loss.
fn Ledger.follow_losses(edit self, account: AccountId, calls: Calls) {
  proved require Int(account) < @accounts.size, @is_settled(account)
  claim @keeps_gaps(old self),
    @is_settled(account),
    @keeps_marks(old self),
    @changed == old @changed

  object = @account(account).object
  if object == null or @losses.is_empty() { return }
  losses = @losses.swap_remove(object) else return
  if @has_downs(account) { return }

  var left = List<Entry>(), checked = 0
  while @account(account).ups > 0 and checked < losses.size() {
    invariant @has_out(old self, account, left.size)

    entry = @take_newest_up(account)
    checked += Int(entry.call.line < @checkpoint_line)
    left.push(entry)
  }

  left.reverse()
  trails = losses.trails(left.map(entry => entry.step()), older_count: @account(account).ups)
  for at, trail in trails {
    @note_if_late(left[at], partner: trail.passed_by)
    left[at] = Entry { ..left[at], call: trail.end.call, frame: trail.end.frame }
  }

  // A frame's own calls go back in the log's order, and the others as they were.
  left.sort_by(entry => {
    running = calls.nearest_running(entry.frame)
    (running, if running == entry.frame { entry.call.line } else { 0 })
  })

  for done, entry in left {
    invariant @has_out(old self, account, left.size - done)

    @put_back(account, entry, calls)
  }
}

// Takes the newest of the ups that are on top of the innermost level's shelves.
fn Ledger.take_newest_up(edit self, account: AccountId) -> Entry {
  proved require @object(account) != null, not @has_downs(account)
  claim @has_out(old self, account, 1)

  level = @innermost_level(account)
  var newest = Shelf.handed
  for shelf in [Shelf.own_ups, :inner_ups] {
    if @top_line(level, shelf) > @top_line(level, newest) { newest = shelf }
  }

  id = @pop(level, newest)
  entry = @entries.at(id)
  @entries.remove(id)
  @remove_empty_levels(account)
  entry
}

fn Ledger.put_back(edit self, account: AccountId, up: Entry, calls: Calls) {
  require up.call.kind.sign > 0
  proved require @object(account) != null, not @has_downs(account)
  claim @has_out(old self, account, -1)
  claim if up.call.kind == :receive and calls.is_running(up.frame) { @holds(up.call, calls) }

  running = calls.nearest_running(up.frame)
  shelf: Shelf = if running == up.frame { own_shelf(up.call.kind) } else { :inner_ups }
  level = @level_for(account, running)
  @shelve(level, shelf, @entries.add(Entry { ..up, account, is_ticket: false }))
}

// Those that are below a level with calls have to wait.
inline fn Ledger.remove_empty_levels(edit self, account: AccountId) {
  claim @keeps_totals(old self),
    @keeps_frames(old self, except: 0),
    identical(@entries, old @entries),
    @is_trimmed(account)

  loop {
    top = @account(account).levels.top
    if top.is_none() or not @levels.at(top).is_empty() { return }
    proof top_of_pile(@levels, @account(account).levels, account)
    @remove_innermost_level(account)
  }
}

// Pairs the ups on some shelves with any downs, first within a level and then between levels. It
// works outward and stops as soon as either runs out, so that a deep stack costs nothing extra.
fn Ledger.settle_across(edit self, account: AccountId, shelves: [Shelf], other_ups: u32) {
  proved require Int(account) < @accounts.size, every shelf in shelves { shelf.sign > 0 }
  claim @only_pairs(old self)
  claim if other_ups == 0 { @is_settled(account) }
  claim @reshelves_nothing(old self)

  var up = @account(account).levels.top, down = up
  while @account(account).ups > other_ups and @account(account).downs > 0 {
    invariant @only_pairs(old self), @reshelves_nothing(old self)
    invariant up.is_none() or @has_level(account, up), down.is_none() or @has_level(account, down)

    if up.is_none() or down.is_none() { panic("the totals count calls that no level has") }
    @settle(up, shelves, up, :running)
    @settle(down, shelves, down, :running)
    @settle(up, shelves, down, :running)
    if shelves.any(shelf => @levels.at(up).has(shelf)) {
      down = @levels.below(down)
    } else if shelves.has(:handed) {
      up = @levels.below(up)
    } else {
      up = @take_shortcut(up)
    }
  }
}

// Levels that only have handed references outlast a checkpoint, so each search that passes them
// halves the way for the next.
fn Ledger.take_shortcut(edit self, from: Id<Level>) -> Id<Level> {
  to = @levels.at(from).shortcut
  if not to.is_none() and not @levels.at(to).has(:own_ups) and not @levels.at(to).has(:inner_ups) {
    @levels.at(from).shortcut = @levels.at(to).shortcut
  }

  to
}

// Passes up what's left in the frames that have returned since the object was last used.
pub fn Ledger.catch_up(edit self, account: AccountId, calls: Calls) {
  claim @only_pairs(old self), @keeps_held(old self, calls)

  while not @account(account).levels.is_empty() {
    invariant @only_pairs(old self), @keeps_held(old self, calls)

    proof top_of_pile(@levels, @account(account).levels, account)
    level = @account(account).levels.top
    running = calls.nearest_running(@levels.at(level).frame)
    if running == @levels.at(level).frame { return }

    own_ups = @size(level, :handed) + @size(level, :own_ups)
    stage: Stage = if own_ups == @size(level, :own_downs) {
      :returned_in_balance
    } else {
      :returned
    }

    @cancel(level, :own_ups, level, :own_downs, stage)
    @settle(level, [:handed, :own_ups, :inner_ups], level, stage)
    has_downs = @levels.at(level).has(:own_downs) or @levels.at(level).has(:inner_downs)
    @pass_up(account, level, running)
    caller = @account(account).levels.top
    proof top_of_pile(@levels, @account(account).levels, account)
    if has_downs and not caller.is_none() {
      @limit_open_pairs(account, caller, :inner_downs, calls)
    }
  }
}

// Adds what the innermost level's function left unmatched, which is all ups or all downs, to its
// caller's.
fn Ledger.pass_up(edit self, account: AccountId, level: Id<Level>, caller: Frame) {
  proved require @has_level(account, level)
  claim @only_pairs(old self), @only_reshelves(old self, level)

  @account(account).handed -= @levels.at(level).pile(:handed).size
  @reshelve(level, :own_ups, level, :inner_ups)
  @reshelve(level, :handed, level, :inner_ups)
  @reshelve(level, :own_downs, level, :inner_downs)

  prove @only_reshelves(old self, level)
  below = @levels.below(level)
  if below.is_none() or @levels.at(below).frame < caller {
    @levels.at(level).frame = caller
  } else {
    // As with a frame's own calls, only the downs that come after an up are paired with it now.
    @cancel(below, :inner_ups, level, :inner_downs, :returned)
    prove @only_reshelves(old self, level)
    @reshelve(level, :inner_ups, below, :inner_ups)
    prove @only_reshelves(old self, level)
    @reshelve(level, :inner_downs, below, :inner_downs)
  }

  @remove_empty_levels(account)
}

// Puts all that's on one shelf on top of another.
inline fn Ledger.reshelve(
  edit self,
  from_level: Id<Level>,
  from: Shelf,
  to_level: Id<Level>,
  to: Shelf,
) {
  proved require @are_levels(from_level, to_level),
    from.sign == to.sign,
    to != :handed,
    from_level != to_level or from != to
  claim @only_pairs(old self),
    @levels.homes == old @levels.homes,
    @only_reshelves(old self, from_level)

  spec (source, target) = (@spot(from_level, from), @spot(to_level, to))
  moved = replace(edit @levels.at(from_level).pile(from), Pile.empty<Entry>())
  @entries.push_all(
    edit @levels.at(to_level).pile(to),
    moved,
    proof_only(target),
    proof_only(source),
  )
}

// Pairs the ups on some shelves of one level with the downs of another, until either runs out.
inline fn Ledger.settle(
  edit self,
  up_level: Id<Level>,
  shelves: [Shelf],
  down_level: Id<Level>,
  stage: Stage,
) {
  proved require @are_levels(up_level, down_level), every shelf in shelves { shelf.sign > 0 }
  claim @only_pairs(old self), @levels.homes == old @levels.homes, @reshelves_nothing(old self)

  for ups in shelves {
    invariant @only_pairs(old self),
      @reshelves_nothing(old self),
      @levels.homes == old @levels.homes

    @cancel(up_level, ups, down_level, :own_downs, stage)
    @cancel(up_level, ups, down_level, :inner_downs, stage)
  }
}

inline fn Ledger.cancel(
  edit self,
  up_level: Id<Level>,
  ups: Shelf,
  down_level: Id<Level>,
  downs: Shelf,
  stage: Stage,
) {
  proved require @are_levels(up_level, down_level), ups.sign > 0, downs.sign < 0
  claim @only_pairs(old self), @levels.homes == old @levels.homes, @reshelves_nothing(old self)

  while @levels.at(up_level).has(ups) and @levels.at(down_level).has(downs) {
    invariant @only_pairs(old self),
      @reshelves_nothing(old self),
      @levels.homes == old @levels.homes

    up = @pop(up_level, ups)
    down = @pop(down_level, downs)
    if ups != :inner_ups { @note_if_suspect(down, partner: up) }
    if @entries.at(up).call.kind is :drop | :receive { @note_if_lost(up, ups, down, stage) }
    @pair(up, down)
  }
}

fn Ledger.pair(edit self, up: Id<Entry>, down: Id<Entry>) {
  proved require @is_in_hand(up), @is_in_hand(down), up != down
  claim @keeps_calls(old self), @accounts == old @accounts
  claim @entries.homes
    == (old @entries.homes).with_item_at(Int(up), :unused).with_item_at(Int(down), :unused)

  @note_if_late(@entries.at(up), partner: @entries.at(down).call)
  @note_if_late(@entries.at(down), partner: @entries.at(up).call)

  first = @entries.at(up).twin
  last = @entries.at(down).twin
  if not first.is_none() { @entries.at(first).twin = last }
  if not last.is_none() {
    @entries.at(last).twin = first
    @entries.at(last).origin = @entries.at(up).origin
  }

  @entries.remove(up)
  @entries.remove(down)
}

// A handed reference was a real one at the checkpoint, if its function was running then.
pub inline fn Ledger.is_late(self, step: Step) -> Bool {
  step.call.line <= @checkpoint_line
    and not (step.call.kind == :receive and @checkpoint_frames.has(step.frame))
}

inline fn Ledger.note_if_late(edit self, entry: Entry, partner: Call) {
  if not @is_late(entry.step()) { return }
  object = @account(entry.account).object
  @late_pairs.push(LatePair { object, blame: entry.blame(), partner })
}

fn Ledger.note_if_lost(edit self, id: Id<Entry>, shelf: Shelf, partner: Id<Entry>, stage: Stage) {
  (up, down) = (@entries.at(id), @entries.at(partner))
  place: Place = if shelf == :inner_ups or down.frame < up.frame {
    :outside
  } else if down.frame > up.frame or stage == :running {
    :inside
  } else {
    :own
  }

  // A function that returns in balance has lost nothing (rule 4 in NOTES.md).
  if place == :own and stage == :returned_in_balance { return }
  (source, sequel) = (@twin_step(up), @twin_step(down))
  loss = Pair { up: up.step(), down: down.step(), place, source, sequel }.loss() else return
  if loss.down.call.line < @checkpoint_line { return }
  @losses.get_or_insert(@account(up.account).object, Losses.new()).add(loss)
}

fn Ledger.twin_step(self, entry: Entry) -> Step? {
  twin = @entries.at(entry.twin)
  if entry.twin.is_none() or twin.is_ticket { none } else { twin.step() }
}

// If a frame is still running, it's a caller of every frame that began after it.
inline fn Ledger.note_if_suspect(edit self, id: Id<Entry>, partner: Id<Entry>) {
  (down, up) = (@entries.at(id), @entries.at(partner))
  if up.call.kind != :drop and up.frame < down.frame and down.call.line > (@suspect?.line else 0) {
    @suspect = down.call
  }
}

// Finds or adds the level of the running function or of its caller. The caller's is below the
// running function's, if that has one.
fn Ledger.level_for(edit self, account: AccountId, frame: Frame) -> Id<Level> {
  proved require @object(account) != null
  claim @has_level(account, result), @keeps_totals(old self), @levels.at(result).frame == frame

  edit pile = @accounts[Int(account)].levels
  top = pile.top
  is_covered = not top.is_none() and @levels.at(top).frame > frame
  nearest = if is_covered { @levels.below(top) } else { top }
  if not nearest.is_none() and @levels.at(nearest).frame == frame { return nearest }

  level = @levels.add(Level { frame, shortcut: nearest })
  if is_covered { _ = @levels.pop(edit pile, proof_only(account)) }
  @levels.push(edit pile, level, proof_only(account))
  if is_covered { @levels.push(edit pile, top, proof_only(account)) }
  prove every shelf: Shelf {
    @entries.is_pile(@levels.at(level).pile(shelf), Spot { account, level, shelf })
  } by {
    top_of_pile(@entries, @levels.at(level).pile(shelf), Spot { account, level, shelf })
  }

  level
}

fn Ledger.remove_innermost_level(edit self, account: AccountId) {
  proved require Int(account) < @accounts.size,
    @has_level(account, @account(account).levels.top),
    @levels.at(@account(account).levels.top).is_empty()
  claim @keeps_totals(old self)

  spec top = @account(account).levels.top
  prove every home in @entries.homes {
    if home is :pile(spot) { spot.level != top }
  }

  level = @levels.pop(edit @accounts[Int(account)].levels, proof_only(account))
  @levels.remove(level)
}
