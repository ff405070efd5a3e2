// Works out which calls an object has left, at a checkpoint and when its account ends.
part of ledger

// What's left in an account. `held` has the references that were handed to a frame that's still
// running. They're real, so they aren't blamed. `suspect` is the last call that closing the account
// paired with a reference of a caller that's still running.
// `passed_on` has the drops and receives where the references that were passed on ended up.
pub data Remainder {
  blames: List<Blame> = [],
  held: List<Call> = [],
  suspect: Call? = none,
  passed_on: ProofOnly<List<Step>> = proof_only([]),
}

// Whether there's just one call for each step of a gap, and all of them go its way.
pub spec fn Remainder.accounts_for(self, gap: Int) -> Bool {
  @blames.size + @held.size == gap.abs() and @goes_with(gap)
}

spec fn Remainder.goes_with(self, gap: Int) -> Bool {
  (every call in @held { gap > 0 and call.kind == :receive }) and every blame in @blames {
    blame.call.kind.sign == if gap > 0 { 1 } else { -1 }
  }
}

// A call that had no partner at a checkpoint, and got one afterward.
pub data LatePair { object: Address, blame: Blame, partner: Call }

// Leaves each account with only the calls that make up its gap, and returns the objects that have
// none left. The accounts that haven't changed are like that already.
pub fn Ledger.checkpoint(edit self, line: Int, calls: Calls) -> List<Address> {
  claim @keeps_gaps(old self), every account: AccountId { @is_settled(account) }

  var balanced = List<Address>()
  for i in 0..@changed.size {
    invariant @keeps_gaps(old self)

    account = @changed[i]
    _ = @audit(account, calls)
    @account(account).is_changed = false
    Account { object, ups, downs, .. } = @account(account)
    if object != null and ups == downs { balanced.push(object) }
  }

  @changed.clear()
  if not @losses.is_empty() { @losses = Map() }
  @checkpoint_line = line
  @checkpoint_frames.update(calls)
  balanced
}

// A handed reference was a real one at the checkpoint, if its function was running then.
pub inline fn Ledger.is_late(self, step: Step) -> Bool {
  step.call.line <= @checkpoint_line
    and not (step.call.kind == :receive and @checkpoint_frames.has(step.frame))
}

inline fn Ledger.note_if_late(edit self, entry: Entry, partner: Call) {
  if @is_late(entry.step()) { @add_late_pair(entry, partner) }
}

// This is rare, so it's kept out of the loops that pair calls.
fn Ledger.add_late_pair(edit self, entry: Entry, partner: Call) {
  object = @account(entry.account).object
  @late_pairs.push(LatePair { object, blame: entry.blame(), partner })
}

pub fn Ledger.has_late_pairs(self) -> Bool { not @late_pairs.is_empty() }

pub fn Ledger.take_late_pairs(edit self) -> List<LatePair> { @late_pairs.take() }

// Ends an account, and returns the calls that are left, in the log's order. Its tickets
// can't be withdrawn after this.
pub fn Ledger.close(edit self, account: AccountId, calls: Calls) -> Remainder {
  proved require @object(account) != null
  claim result.accounts_for((old self).gap(account)), @keeps_others(old self, account)

  // A reference that was handed to a function isn't blamed while that function runs, unless it was
  // passed on. Then it's blamed where it ended up, and never on a receiver that's still running.
  claim every blame in result.blames {
    (old self).may_blame(blame.call, calls) or is_lost_at(blame.call, result.passed_on, calls)
  }

  Audit { suspect, passed_on } = @audit(account, calls)
  Remainder { ..@close_settled(account, calls), suspect, passed_on }
}

fn Ledger.close_settled(edit self, account: AccountId, calls: Calls) -> Remainder {
  proved require @object(account) != null, @is_settled(account)
  claim result.accounts_for((old self).gap(account)), @keeps_others(old self, account)

  // A reference that was handed to a function isn't blamed while that function runs.
  claim every blame in result.blames { (old self).may_blame(blame.call, calls) }

  var left = Remainder {}
  while not @account(account).levels.is_empty() {
    invariant @is_closing(old self, account, left), @spares_held(old self, left, calls)

    level = @account(account).levels.top
    proof top_of_pile(@levels, @account(account).levels, account)
    for done, shelf in Shelf.all {
      invariant @is_closing(old self, account, left),
        @spares_held(old self, left, calls),
        @has_level(account, level),
        level == @account(account).levels.top
      invariant every at in 0..done { @levels.at(level).piles[at].is_empty() }

      while @levels.at(level).has(shelf) {
        invariant @is_closing(old self, account, left),
          @spares_held(old self, left, calls),
          @has_level(account, level),
          level == @account(account).levels.top
        invariant every at in 0..done { @levels.at(level).piles[at].is_empty() }

        id = @pop(level, shelf)
        entry = @entries.at(id)
        if shelf == :handed { left.held.push(entry.call) } else { left.blames.push(entry.blame()) }

        @entries.remove(id)
      }
    }

    @remove_innermost_level(account)
  }

  proof no_levels_no_calls(self, account)
  prove left.accounts_for((old self).gap(account))
  _ = @close_if_empty(account)
  left.blames.sort_by_int(blame => blame.call.line)
  left
}

// Ends an account that has no calls left. Its tickets can still be redeemed.
pub fn Ledger.close_if_empty(edit self, account: AccountId) -> Bool {
  proved require @object(account) != null
  claim if result {
    (old self).gap(account) == 0 and @keeps_others(old self, account)
  } else {
    @keeps_gaps(old self)
  }

  if @account(account).ups > 0 or @account(account).downs > 0 { return false }
  @remove_empty_levels(account)
  proof no_calls_no_levels(self, account)
  if not @losses.is_empty() and @movable_count == 0 {
    @losses.swap_remove(@account(account).object)
  }

  if not @early_pairs.is_empty() { @early_pairs.swap_remove(account) }
  @account(account).object = null
  @unused_accounts.push(account)
  true
}

// These are as in a Remainder.
type Audit { suspect: Call?, passed_on: ProofOnly<List<Step>> }

// Leaves an account with just the calls that make up its gap.
fn Ledger.audit(edit self, account: AccountId, calls: Calls) -> Audit {
  claim @keeps_gaps(old self),
    @is_settled(account),
    @keeps_marks(old self),
    @changed == old @changed
  claim every call: Call {
    if @may_blame(call, calls) {
      (old self).may_blame(call, calls)
        or is_lost_at(call, result.passed_on, calls)
        or @must_cancel(account, call)
    }
  }

  @catch_up(account, calls)
  @reopen_handed(account, calls)
  suspect = @reconcile(account, calls)
  Audit { suspect, passed_on: @follow_losses(account, calls) }
}
