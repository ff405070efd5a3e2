// Pairs each object's calls within the call tree, and keeps only those that have no partner yet.
//
// Every call moves the gap between an object's count and its references up or down by one. Two that
// move it opposite ways cancel, the closest in the tree first. What a function leaves unmatched
// passes to its caller.
//
// A return does no work here. An object's calls are only passed up when it's next used, and then
// they go straight to the nearest frame that's still running.
import ./calls { Calls, Frame, Stack, top_level }
import ./events { Address, Word, no_word }
import ./pool { Id, Pile, Pool }

// A reference that appears needs a retain, so it moves the gap as a release does. One that goes
// away needs a release, so it moves the gap as a retain does.
pub table Kind | sign: Int {
  new          | 1
  retain       | 1
  drop         | 1
  release      | -1
  store        | -1
  free         | 0
}

// `field` is where a reference was stored or dropped.
pub data Call { kind: Kind, line: Int, stack: Stack, site: Word, field: Word = no_word }

// A call that has no partner. For an up, `origin` is the new or retain that made the reference,
// which may have been stored and dropped many times since. For a down, it's the call itself.
pub data Blame { call: Call, origin: Call }

pub fn Blame.of(call: Call) -> Blame { Blame { call, origin: call } }

// A store and the drop that undoes it are two halves of one reference. Pairing a store with a drop
// joins two such chains, and only the ends are kept. They point to each other by `twin`, until the
// first end is paired with a new or a retain, which becomes the last end's `origin`.
type Entry { call: Call, origin: Call, twin: Id<Entry> = 0 }

// Stands for a reference that's stored, until it's dropped.
pub type Ticket { entry: Id<Entry> }

pub const no_ticket = Ticket { entry: 0 }

// A frame's own calls are kept apart from those that the functions it called left unmatched.
type Shelf = own_ups | own_downs | inner_ups | inner_downs

// The order in which a frame's remaining calls are paired.
const pairings: [(Shelf, Shelf); 4] = [
  (:own_ups, :own_downs),
  (:own_ups, :inner_downs),
  (:inner_ups, :own_downs),
  (:inner_ups, :inner_downs),
]

// One object's unmatched calls in one frame.
type Level { frame: Frame, piles: [Pile<Entry>; 4] = [Pile.empty<Entry>(); 4] }

fn Level.pile(self, shelf: Shelf) -> edit Pile<Entry> { @piles[Int(shelf)] }
fn Level.is_empty(self) -> Bool { @piles.all(pile => pile.is_empty()) }

// The levels were all on the stack when the object was last used, and the deepest is on top.
type Account { levels: Pile<Level> = Pile.empty<Level>() }

pub type Ledger { accounts: List<Account>, levels: Pool<Level>, entries: Pool<Entry> }

pub fn Ledger.new() -> Ledger {
  filler = Call { kind: :new, line: 0, stack: Stack(0), site: no_word }
  Ledger {
    accounts: [],
    levels: Pool.new(Level { frame: top_level }),
    entries: Pool.new(Entry { call: filler, origin: filler }),
  }
}

fn Ledger.account(self, object: Address) -> edit Account { @accounts[Int(object)] }

// Records a call that the running function makes.
pub fn Ledger.record(edit self, object: Address, call: Call, calls: Calls) {
  @post(object, @entries.add(Entry { call, origin: call }), calls)
}

// Records a store.
pub fn Ledger.deposit(edit self, object: Address, call: Call, calls: Calls) -> Ticket {
  down = @entries.add(Entry { call, origin: call })
  up = @entries.add(Entry { call, origin: call, twin: down })
  @entries.at(down).twin = up
  @post(object, down, calls)
  Ticket { entry: up }
}

// Records the drop that undoes a store.
pub fn Ledger.withdraw(edit self, object: Address, ticket: Ticket, call: Call, calls: Calls) {
  @entries.at(ticket.entry).call = call
  @post(object, ticket.entry, calls)
}

// Gives up a ticket whose account has been closed.
pub fn Ledger.discard(edit self, ticket: Ticket) { @entries.remove(ticket.entry) }

pub fn Ledger.deposited_by(self, ticket: Ticket) -> Call { @entries.at(ticket.entry).call }

fn Ledger.post(edit self, object: Address, entry: Id<Entry>, calls: Calls) {
  if Int(object) >= @accounts.size { @accounts.grow_to(Int(object) + 1, Account {}) }
  @catch_up(object, calls)
  level = @level_for(object, calls.frame())

  // Calls pair up as brackets do. An up doesn't pair with an earlier down until the frame ends, or
  // an extra release would take the retain of a correct pair that follows it.
  if @entries.at(entry).call.kind.sign > 0 {
    @entries.push(edit @levels.at(level).pile(:own_ups), entry)
  } else if @levels.at(level).pile(:own_ups).is_empty() {
    @entries.push(edit @levels.at(level).pile(:own_downs), entry)
  } else {
    up = @entries.pop(edit @levels.at(level).pile(:own_ups))
    @pair(up, entry)
    if @levels.at(level).is_empty() { @remove_top_level(object) }
  }
}

// Ends the object's account, and returns the calls that are left, in the log's order. Its tickets
// can't be withdrawn after this.
pub fn Ledger.close(edit self, object: Address, calls: Calls) -> List<Blame> {
  @reconcile(object, calls)
  var blames = List<Blame>()
  while not @account(object).levels.is_empty() {
    level = @account(object).levels.top
    for shelf in Shelf.all {
      while not @levels.at(level).pile(shelf).is_empty() {
        entry = @entries.pop(edit @levels.at(level).pile(shelf))
        blames.push(Blame { call: @entries.at(entry).call, origin: @entries.at(entry).origin })
        @entries.remove(entry)
      }
    }

    @remove_top_level(object)
  }

  blames.sort_by_int(blame => blame.call.line)
  blames
}

// Pairs all that can be paired, in the frames that are still running too: first within each frame,
// and then between frames, from the deepest outward.
fn Ledger.reconcile(edit self, object: Address, calls: Calls) {
  @catch_up(object, calls)
  deepest = @account(object).levels.top
  var level = deepest
  while not level.is_none() {
    @settle(level, level)
    level = @levels.below(level)
  }

  var up = deepest, down = deepest
  while not up.is_none() and not down.is_none() {
    @settle(up, down)
    if @levels.at(up).pile(:own_ups).is_empty() and @levels.at(up).pile(:inner_ups).is_empty() {
      up = @levels.below(up)
    } else {
      down = @levels.below(down)
    }
  }
}

// Passes up what's left in the frames that have returned since the object was last used.
fn Ledger.catch_up(edit self, object: Address, calls: Calls) {
  while not @account(object).levels.is_empty() {
    level = @account(object).levels.top
    running = calls.nearest_running(@levels.at(level).frame)
    if running == @levels.at(level).frame { return }

    @settle(level, level)
    ups = @gather(level, :inner_ups, :own_ups)
    downs = @gather(level, :inner_downs, :own_downs)
    @remove_top_level(object)
    if not ups.is_empty() or not downs.is_empty() {
      @inherit(@level_for(object, running), ups, downs)
    }
  }
}

// Adds what a function left unmatched to its caller's level. Only one of the piles has any calls.
fn Ledger.inherit(edit self, level: Id<Level>, ups: Pile<Entry>, downs: Pile<Entry>) {
  @entries.push_all(edit @levels.at(level).pile(:inner_ups), ups)

  // As with a frame's own calls, only the downs that come after an up are paired with it now.
  var unmatched = downs
  while not unmatched.is_empty() and not @levels.at(level).pile(:inner_ups).is_empty() {
    up = @entries.pop(edit @levels.at(level).pile(:inner_ups))
    down = @entries.pop(edit unmatched)
    @pair(up, down)
  }

  @entries.push_all(edit @levels.at(level).pile(:inner_downs), unmatched)
}

fn Ledger.gather(edit self, level: Id<Level>, lower: Shelf, upper: Shelf) -> Pile<Entry> {
  var pile = @levels.at(level).pile(lower)
  @entries.push_all(edit pile, @levels.at(level).pile(upper))
  pile
}

// Pairs the ups of one level with the downs of another, until it runs out of either.
fn Ledger.settle(edit self, up_level: Id<Level>, down_level: Id<Level>) {
  for (ups, downs) in pairings { @cancel(up_level, ups, down_level, downs) }
}

inline fn Ledger.cancel(
  edit self,
  up_level: Id<Level>,
  ups: Shelf,
  down_level: Id<Level>,
  downs: Shelf,
) {
  while not @levels.at(up_level).pile(ups).is_empty()
      and not @levels.at(down_level).pile(downs).is_empty() {
    up = @entries.pop(edit @levels.at(up_level).pile(ups))
    down = @entries.pop(edit @levels.at(down_level).pile(downs))
    @pair(up, down)
  }
}

fn Ledger.pair(edit self, up: Id<Entry>, down: Id<Entry>) {
  first = @entries.at(up).twin
  last = @entries.at(down).twin
  if not first.is_none() { @entries.at(first).twin = last }
  if not last.is_none() {
    @entries.at(last).twin = first
    @entries.at(last).origin = @entries.at(up).origin
  }

  @entries.remove(up)
  @entries.remove(down)
}

// Returns the top level, after adding one for the frame unless the top one is at least as deep.
fn Ledger.level_for(edit self, object: Address, frame: Frame) -> Id<Level> {
  top = @account(object).levels.top
  if not top.is_none() and @levels.at(top).frame >= frame { return top }
  level = @levels.add(Level { frame })
  @levels.push(edit @accounts[Int(object)].levels, level)
  level
}

fn Ledger.remove_top_level(edit self, object: Address) {
  level = @levels.pop(edit @accounts[Int(object)].levels)
  @levels.remove(level)
}
