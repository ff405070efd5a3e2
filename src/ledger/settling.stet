// Pairs the calls that different functions made.
//
// `catch_up` does that for the functions that have returned. `reconcile` does it for those that are
// still running too, so it waits for a checkpoint or the end of an account.
part of ledger

// How things stand with the function whose calls are being paired.
type Stage = running | returned | returned_in_balance

// Passes up what's left in the frames that have returned since the object was last used.
pub fn Ledger.catch_up(edit self, account: AccountId, calls: Calls) {
  claim @only_pairs(old self), @keeps_held(old self, calls)

  while not @account(account).levels.is_empty() {
    invariant @only_pairs(old self), @keeps_held(old self, calls)

    proof top_of_pile(@levels, @account(account).levels, account)
    level = @account(account).levels.top
    running = calls.nearest_running(@levels.at(level).frame)
    if running == @levels.at(level).frame { return }

    own_ups = @size(level, :handed) + @size(level, :own_ups)
    stage: Stage = if own_ups == @size(level, :own_downs) {
      :returned_in_balance
    } else {
      :returned
    }

    // A function that has returned makes no suspect of its helpers.
    var discarded: Call? = none
    @cancel(level, :own_ups, level, :own_downs, stage, edit discarded)
    if @levels.at(level).has_downs() {
      @settle(level, [:handed, :own_ups, :inner_ups], level, stage, edit discarded)
    }

    has_downs = @levels.at(level).has_downs()
    @pass_up(account, level, running)
    caller = @account(account).levels.top
    proof top_of_pile(@levels, @account(account).levels, account)
    if has_downs and not caller.is_none() {
      @limit_open_pairs(account, caller, :inner_downs, calls)
    }
  }
}

// Adds what the innermost level's function left unmatched, which is all ups or all downs, to its
// caller's.
fn Ledger.pass_up(edit self, account: AccountId, level: Id<Level>, caller: Frame) {
  proved require @has_level(account, level)
  claim @only_pairs(old self), @only_reshelves(old self, level)

  @account(account).handed -= @levels.at(level).pile(:handed).size
  @reshelve(level, :own_ups, level, :inner_ups)
  @reshelve(level, :handed, level, :inner_ups)
  @reshelve(level, :own_downs, level, :inner_downs)

  prove @only_reshelves(old self, level)
  below = @levels.below(level)
  if below.is_none() or @levels.at(below).frame < caller {
    @levels.at(level).frame = caller
  } else {
    // As with a frame's own calls, only the downs that come after an up are paired with it now.
    var discarded: Call? = none
    @cancel(below, :inner_ups, level, :inner_downs, :returned, edit discarded)
    prove @only_reshelves(old self, level)
    @reshelve(level, :inner_ups, below, :inner_ups)
    @reshelve(level, :inner_downs, below, :inner_downs)
  }

  @remove_empty_levels(account)
}

// Puts all that's on one shelf on top of another.
inline fn Ledger.reshelve(
  edit self,
  from_level: Id<Level>,
  from: Shelf,
  to_level: Id<Level>,
  to: Shelf,
) {
  proved require @are_levels(from_level, to_level),
    from.sign == to.sign,
    to != :handed,
    from_level != to_level or from != to
  claim @only_pairs(old self),
    @levels.homes == old @levels.homes,
    @only_reshelves(old self, from_level)

  spec (source, target) = (@spot(from_level, from), @spot(to_level, to))
  moved = replace(edit @levels.at(from_level).pile(from), Pile.empty<Entry>())
  @entries.push_all(
    edit @levels.at(to_level).pile(to),
    moved,
    proof_only(target),
    proof_only(source),
  )
}

// Pairs all that can be paired, in the frames that are still running too. What those frames were
// handed goes last, as they may still hold it. Returns the suspect, which is the last call that
// took a reference of one of its function's callers.
fn Ledger.reconcile(edit self, account: AccountId, calls: Calls) -> Call? {
  claim @only_pairs(old self), @is_settled(account), @keeps_held(old self, calls)

  var suspect: Call? = none
  @settle_across(account, [:own_ups, :inner_ups], other_ups: @account(account).handed, edit suspect)
  @settle_across(account, [:handed], other_ups: 0, edit suspect)
  @remove_empty_levels(account)
  suspect
}

// Pairs the ups on some shelves with any downs, first within a level and then between levels. It
// works outward and stops as soon as either runs out, so that a deep stack costs nothing extra.
fn Ledger.settle_across(
  edit self,
  account: AccountId,
  shelves: [Shelf],
  other_ups: u32,
  edit suspect: Call?,
) {
  proved require Int(account) < @accounts.size, every shelf in shelves { shelf.sign > 0 }
  claim @only_pairs(old self)
  claim if other_ups == 0 { @is_settled(account) }
  claim @reshelves_nothing(old self)

  var up = @account(account).levels.top, down = up
  while @account(account).ups > other_ups and @account(account).downs > 0 {
    invariant @only_pairs(old self), @reshelves_nothing(old self)
    invariant up.is_none() or @has_level(account, up), down.is_none() or @has_level(account, down)

    if up.is_none() or down.is_none() { panic("the totals count calls that no level has") }
    @settle(up, shelves, up, :running, edit suspect)
    @settle(down, shelves, down, :running, edit suspect)
    @settle(up, shelves, down, :running, edit suspect)
    if shelves.any(shelf => @levels.at(up).has(shelf)) {
      down = @levels.below(down)
    } else if shelves.has(:handed) {
      up = @levels.below(up)
    } else {
      up = @take_shortcut(up)
    }
  }
}

// Levels that only have handed references outlast a checkpoint, so each search that passes them
// halves the way for the next.
fn Ledger.take_shortcut(edit self, from: Id<Level>) -> Id<Level> {
  to = @levels.at(from).shortcut
  if not to.is_none() and not @levels.at(to).has(:own_ups) and not @levels.at(to).has(:inner_ups) {
    @levels.at(from).shortcut = @levels.at(to).shortcut
  }

  to
}

// Pairs the ups on some shelves of one level with the downs of another, until either runs out.
inline fn Ledger.settle(
  edit self,
  up_level: Id<Level>,
  shelves: [Shelf],
  down_level: Id<Level>,
  stage: Stage,
  edit suspect: Call?,
) {
  proved require @are_levels(up_level, down_level), every shelf in shelves { shelf.sign > 0 }
  claim @only_pairs(old self), @levels.homes == old @levels.homes, @reshelves_nothing(old self)

  for ups in shelves {
    invariant @only_pairs(old self),
      @reshelves_nothing(old self),
      @levels.homes == old @levels.homes

    @cancel(up_level, ups, down_level, :own_downs, stage, edit suspect)
    @cancel(up_level, ups, down_level, :inner_downs, stage, edit suspect)
  }
}

inline fn Ledger.cancel(
  edit self,
  up_level: Id<Level>,
  ups: Shelf,
  down_level: Id<Level>,
  downs: Shelf,
  stage: Stage,
  edit suspect: Call?,
) {
  proved require @are_levels(up_level, down_level), ups.sign > 0, downs.sign < 0
  claim @only_pairs(old self), @levels.homes == old @levels.homes, @reshelves_nothing(old self)

  while @levels.at(up_level).has(ups) and @levels.at(down_level).has(downs) {
    invariant @only_pairs(old self),
      @reshelves_nothing(old self),
      @levels.homes == old @levels.homes

    up = @pop(up_level, ups)
    down = @pop(down_level, downs)
    if stage == :running and ups != :inner_ups { @note_if_suspect(down, partner: up, edit suspect) }
    if @entries.at(up).call.kind is :drop | :receive { @note_if_lost(up, ups, down, stage) }
    @pair(up, down)
  }
}

// Keeps the last down that took a caller's reference. If a frame is still running, it's a caller of
// every frame that began after it.
inline fn Ledger.note_if_suspect(self, id: Id<Entry>, partner: Id<Entry>, edit suspect: Call?) {
  (down, up) = (@entries.at(id), @entries.at(partner))
  if up.call.kind != :drop and up.frame < down.frame and down.call.line > (suspect?.line else 0) {
    suspect = down.call
  }
}
