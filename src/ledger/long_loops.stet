// Keeps a long loop from filling the ledger with pairs that would only cancel when it returns.
//
// The oldest of them cancel early. A function's own ups may still be wanted after that, by its
// later downs or as references that it holds. So those pairs are counted, and are opened again as
// needed.
part of ledger

pub const usual_max_open_pairs = 1_000

// Some pairs whose ups were on one shelf of a running function. One pair stands for them all.
type EarlyPairs { up: Entry, down: Entry, count: Int }

fn EarlyPairs.is_handed(self) -> Bool { @up.call.kind == :receive }

fn EarlyPairs.is_held(self, calls: Calls) -> Bool {
  @is_handed() and not calls.has_returned(@up.frame)
}

fn EarlyPairs.place(self) -> (Frame, Bool) { (@up.frame, @is_handed()) }

// The oldest stands for handed references, and the newest for others, so a down takes those first.
inline fn EarlyPairs.add(edit self, more: EarlyPairs) {
  @count += more.count
  if (more.up.call.line < @up.call.line) == @is_handed() { (@up, @down) = (more.up, more.down) }
}

// A down has been put on a shelf, and may be one too many.
fn Ledger.limit_open_pairs(
  edit self,
  account: AccountId,
  level: Id<Level>,
  downs: Shelf,
  calls: Calls,
) {
  proved require @has_level(account, level), downs.sign < 0
  claim @only_pairs(old self), @levels.homes == old @levels.homes, @reshelves_nothing(old self)

  if @size(level, downs) <= 2 * @max_open_pairs { return }
  top = @account(account).levels.top
  @cancel_oldest(top, :inner_ups, level, downs, calls)
  @cancel_oldest(top, :own_ups, level, downs, calls)
  @cancel_oldest(top, :handed, level, downs, calls)

  // A function may also keep handing references to its caller. If the caller was handed one after
  // this function began, then this function gave it.
  caller = @levels.below(top)
  if not caller.is_none() and @levels.at(top).frame.began_before(@top_line(caller, :handed)) {
    @cancel_oldest(caller, :handed, level, downs, calls)
  }
}

// It takes a while to get to the oldest, so this waits until there are twice as many.
fn Ledger.cancel_oldest(
  edit self,
  up_level: Id<Level>,
  ups: Shelf,
  down_level: Id<Level>,
  downs: Shelf,
  calls: Calls,
) {
  proved require @are_levels(up_level, down_level), ups.sign > 0, downs.sign < 0
  claim @only_pairs(old self), @levels.homes == old @levels.homes, @reshelves_nothing(old self)

  if min(@size(up_level, ups), @size(down_level, downs)) > 2 * @max_open_pairs {
    @cancel_below(@max_open_pairs, up_level, ups, down_level, downs, calls)
  }
}

// Leaves some pairs on top of two shelves, and cancels the rest.
fn Ledger.cancel_below(
  edit self,
  spared: Size,
  up_level: Id<Level>,
  ups: Shelf,
  down_level: Id<Level>,
  downs: Shelf,
  calls: Calls,
) {
  proved require @are_levels(up_level, down_level), ups.sign > 0, downs.sign < 0
  decreases spared
  claim @only_pairs(old self), @levels.homes == old @levels.homes, @reshelves_nothing(old self)
  claim @keeps_marks(old self)

  if spared > 0 {
    up = @pop(up_level, ups)
    down = @pop(down_level, downs)
    @cancel_below(spared - 1, up_level, ups, down_level, downs, calls)
    @shelve(up_level, ups, up)
    @shelve(down_level, downs, down)
    return
  }

  var early: EarlyPairs? = none
  while @levels.at(up_level).has(ups) and @levels.at(down_level).has(downs) {
    up = @pop(up_level, ups)
    down = @pop(down_level, downs)
    pair = EarlyPairs { up: @entries.at(up), down: @entries.at(down), count: 1 }
    if ups != :inner_ups and not @is_late(pair.up.step()) and not @is_late(pair.down.step()) {
      if edit early is some(pairs) { pairs.add(pair) } else { early = copy pair }
    }

    @pair(up, down)
  }

  if early is some(pairs) { @count_early(pairs, calls) }
}

fn Ledger.count_early(edit self, pairs: EarlyPairs, calls: Calls) {
  edit all = @early_pairs.get_or_insert(pairs.up.account, [])
  drop_returned(edit all, calls)
  at = all.partition_point(other => other.place() < pairs.place())
  if at < all.size and all[at].place() == pairs.place() {
    all[at].add(pairs)
  } else {
    all.insert(at, pairs)
  }
}

fn drop_returned(edit all: List<EarlyPairs>, calls: Calls) {
  while all.last() is some(pairs) and calls.has_returned(pairs.up.frame) { all.pop() }
}

// A function's down has taken one of its ups. If the next had cancelled early, this brings it back.
fn Ledger.reopen_next(edit self, account: AccountId, frame: Frame, calls: Calls) {
  proved require @object(account) != null
  claim @keeps_gaps(old self)

  var all = @early_pairs.swap_remove(account) else return
  drop_returned(edit all, calls)
  for at in all.partition_point(pairs => pairs.up.frame < frame)..all.size {
    Entry { call, frame: owner, .. } = all[at].up
    level = @level_for(account, frame)
    if owner == frame and all[at].count > 0 and @top_line(level, own_shelf(call.kind)) < call.line {
      @reopen(account, level, edit all[at])
    }
  }

  if not all.is_empty() { @early_pairs[account] = all }
}

// A handed reference is the last to cancel, so it's still held if its down can take some other up.
// Any other early pairs would have cancelled by now.
fn Ledger.reopen_handed(edit self, account: AccountId, calls: Calls) {
  proved require Int(account) < @accounts.size
  claim @keeps_gaps(old self), @only_adds_downs(old self, account, calls)

  if @early_pairs.is_empty() { return }
  var all = @early_pairs.swap_remove(account) else return
  var level = @account(account).levels.top
  while not level.is_none() and edit all.last() is some(pairs) {
    invariant @keeps_gaps(old self), level.is_none() or @has_level(account, level)
    invariant @only_adds_downs(old self, account, calls)

    Account { ups, downs, handed, .. } = @account(account)
    if ups - handed <= downs { return }
    if @levels.at(level).frame > pairs.up.frame {
      level = @levels.below(level)
    } else if @levels.at(level).frame == pairs.up.frame
        and pairs.is_held(calls)
        and pairs.count > 0 {
      @reopen(account, level, edit pairs)
    } else {
      all.pop()
    }
  }
}

fn Ledger.reopen(edit self, account: AccountId, level: Id<Level>, edit pairs: EarlyPairs) {
  require @account(account).is_changed, pairs.up.call.kind.sign > 0, pairs.down.call.kind.sign < 0
  proved require @has_level(account, level), @levels.at(level).frame == pairs.up.frame
  claim @keeps_gaps(old self), @levels.homes == old @levels.homes
  claim every calls: Calls {
    every call: Call {
      if is_running_receiver(pairs.up.call, pairs.up.frame, calls) and @may_blame(call, calls) {
        (old self).may_blame(call, calls) or call.kind.sign < 0
      }
    }
  }

  pairs.count -= 1
  @shelve(level, own_shelf(pairs.up.call.kind), @entries.add(stand_in(pairs.up, account)))
  @shelve(level, :inner_downs, @entries.add(stand_in(pairs.down, account)))
}

// It isn't known which reference it was for, so it has no twin, and makes no loss.
fn stand_in(entry: Entry, account: AccountId) -> Entry {
  Entry { call: entry.call, origin: entry.origin, account, frame: entry.frame }
}
