// The terms and lemmas that only the ledger's own proofs use.
part of ledger

// Whether an entry is on its way to a shelf, or to its partner.
spec fn Ledger.is_in_hand(self, entry: Id<Entry>) -> Bool {
  @entries.is_in(entry, :detached) and not @entries.at(entry).is_ticket
}

spec fn Ledger.has_level(self, account: AccountId, level: Id<Level>) -> Bool {
  @levels.is_in(level, :pile(account))
}

spec fn Ledger.account_of(self, level: Id<Level>) -> AccountId {
  if @levels.homes.get(Int(level)) is some(:pile(account)) { account } else { AccountId(0) }
}

// Whether both are levels of one account.
spec fn Ledger.are_levels(self, a: Id<Level>, b: Id<Level>) -> Bool {
  @has_level(@account_of(a), a) and @has_level(@account_of(a), b)
}

spec fn Ledger.spot(self, level: Id<Level>, shelf: Shelf) -> Spot {
  Spot { account: @account_of(level), level, shelf }
}

spec fn Ledger.keeps_calls(self, was: Ledger) -> Bool {
  @entries.nodes.size == was.entries.nodes.size and every id, node in was.entries.nodes {
    entry = @entries.nodes[id].value
    entry.call == node.value.call
      and entry.account == node.value.account
      and entry.is_ticket == node.value.is_ticket
  }
}

// The same, and each call is still that of the same frame.
spec fn Ledger.keeps_entries(self, was: Ledger) -> Bool {
  @keeps_calls(was)
    and every id, node in was.entries.nodes { @entries.nodes[id].value.frame == node.value.frame }
}

spec fn Ledger.is_changed(self, account: AccountId) -> Bool {
  @accounts.get(Int(account))?.is_changed else false
}

spec fn Ledger.keeps_marks(self, was: Ledger) -> Bool {
  every account: AccountId { @is_changed(account) == was.is_changed(account) }
}

spec fn Ledger.keeps_totals(self, was: Ledger) -> Bool {
  @accounts.size == was.accounts.size and every id, account in was.accounts {
    @accounts[id].object == account.object
      and @accounts[id].is_changed == account.is_changed
      and @accounts[id].ups == account.ups
      and @accounts[id].downs == account.downs
  }
}

// Entries that were on shelves may have been paired or passed up, and that's all.
spec fn Ledger.only_pairs(self, was: Ledger) -> Bool {
  @keeps_gaps(was) and @keeps_entries(was) and every id, home in was.entries.homes {
    if home == :detached { @entries.homes[id] == :detached }
  }
}

// What has been taken out of a settled account, and what it still has, make up the gap that it had.
spec fn Ledger.is_closing(self, was: Ledger, account: AccountId, left: Remainder) -> Bool {
  taken = left.blames.size + left.held.size
  gap = was.gap(account)
  Int(account) < @accounts.size
    and left.goes_with(gap)
    and @keeps_others(was, account)
    and @object(account) == was.object(account)
    and if gap > 0 {
      @accounts[Int(account)].downs == 0 and @accounts[Int(account)].ups + taken == gap
    } else {
      @accounts[Int(account)].ups == 0 and @accounts[Int(account)].downs + taken == -gap
    }
}

// Some ups have been taken out of an account that has no downs.
spec fn Ledger.has_out(self, was: Ledger, account: AccountId, count: Int) -> Bool {
  @adds(was, account, -count) and @keeps_marks(was) and @accounts.get(Int(account))?.downs == 0
}

// The account's innermost level isn't empty.
spec fn Ledger.is_trimmed(self, account: AccountId) -> Bool {
  Int(account) < @accounts.size
    and (@accounts[Int(account)].levels.is_empty()
      or (@levels.nodes.get(Int(@accounts[Int(account)].levels.top)) is some(node)
        and not node.value.is_empty()))
}

proof fn no_calls_no_levels(ledger: Ledger, account: AccountId) {
  require ledger.is_trimmed(account),
    ledger.account(account).ups == 0,
    ledger.account(account).downs == 0
  claim every home in ledger.levels.homes { home != :pile(account) }

  top_of_pile(ledger.levels, ledger.account(account).levels, account)
}

proof fn no_levels_no_calls(ledger: Ledger, account: AccountId) {
  require Int(account) < ledger.accounts.size, ledger.account(account).levels.is_empty()
  claim ledger.account(account).ups == 0, ledger.account(account).downs == 0
}

// `except` is a level, or 0 for none.
spec fn Ledger.keeps_frames(self, was: Ledger, except: Int) -> Bool {
  @levels.nodes.size == was.levels.nodes.size and every id, level in was.levels.nodes {
    id == except or @levels.nodes[id].value.frame == level.value.frame
  }
}

// Each entry has been paired, or is where it was.
spec fn Ledger.reshelves_nothing(self, was: Ledger) -> Bool {
  @keeps_frames(was, except: 0)
    and @entries.homes.size == was.entries.homes.size
    and every id, home in @entries.homes { home == was.entries.homes[id] or home == :unused }
}

spec fn Ledger.only_reshelves(self, was: Ledger, level: Id<Level>) -> Bool {
  @keeps_frames(was, except: Int(level))
    and @entries.homes.size == was.entries.homes.size
    and every id, home in @entries.homes {
      home == was.entries.homes[id]
        or home == :unused
        or (was.entries.homes[id] is :pile(spot) and spot.level == level)
    }
}

// No entry has become one that could be blamed.
spec fn Ledger.keeps_held(self, was: Ledger, calls: Calls) -> Bool {
  every id, home in @entries.homes {
    if home is :pile(_) and not @is_held(id, calls) {
      was.entries.homes.get(id) is some(:pile(_)) and not was.is_held(id, calls)
    }
  }
}

// No call has become one that could be blamed.
spec fn Ledger.adds_no_blame(self, was: Ledger, calls: Calls) -> Bool {
  every call: Call {
    if @may_blame(call, calls) { was.may_blame(call, calls) }
  }
}

// The same, apart from downs that are sure to cancel.
spec fn Ledger.only_adds_downs(self, was: Ledger, account: AccountId, calls: Calls) -> Bool {
  every call: Call {
    if @may_blame(call, calls) { was.may_blame(call, calls) or @must_cancel(account, call) }
  }
}

// An account that has more ups than downs is left with no downs.
spec fn Ledger.must_cancel(self, account: AccountId, call: Call) -> Bool {
  call.kind.sign < 0 and @gap(account) > 0
}

// Whether an up that has been taken out will be held again, or else can rightly be blamed.
spec fn Ledger.may_put_back(self, up: Entry, passed_on: [Step], calls: Calls) -> Bool {
  is_running_receiver(up.call, up.frame, calls)
    or @may_blame(up.call, calls)
    or is_lost_at(up.call, passed_on, calls)
}

spec fn Ledger.spares_held(self, was: Ledger, left: Remainder, calls: Calls) -> Bool {
  @keeps_held(was, calls)
    and @keeps_calls(was)
    and every blame in left.blames { was.may_blame(blame.call, calls) }
}

spec fn is_counted(home: Home<Spot>, account: Int, sign: Int) -> Bool {
  home is :pile(spot) and Int(spot.account) == account and spot.shelf.sign == sign
}
