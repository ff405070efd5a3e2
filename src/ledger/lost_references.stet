// Notes the pairs that may hide a lost reference, and moves the blame when an account is audited.
// src/losses.stet decides which pairs those are, and which references they take.
part of ledger

// Whether a reference ended up at a call, which isn't the receive of a function that's running.
pub spec fn is_lost_at(call: Call, passed_on: [Step], calls: Calls) -> Bool {
  any end in passed_on {
    end.call == call and not is_running_receiver(call, end.frame, calls)
  }
}

spec fn is_running_receiver(call: Call, frame: Frame, calls: Calls) -> Bool {
  call.kind == :receive and calls.is_running(frame)
}

fn Ledger.note_if_lost(edit self, id: Id<Entry>, shelf: Shelf, partner: Id<Entry>, stage: Stage) {
  (up, down) = (@entries.at(id), @entries.at(partner))
  place: Place = if shelf == :inner_ups or down.frame < up.frame {
    :outside
  } else if down.frame > up.frame or stage == :running {
    :inside
  } else {
    :own
  }

  // A function that returns in balance has lost nothing (rule 4 in NOTES.md).
  if place == :own and stage == :returned_in_balance { return }
  (source, sequel) = (@twin_step(up), @twin_step(down))
  loss = Pair { up: up.step(), down: down.step(), place, source, sequel }.loss() else return
  if loss.down.call.line < @checkpoint_line { return }
  @losses.get_or_insert(@account(up.account).object, Losses.new()).add(loss)
}

fn Ledger.twin_step(self, entry: Entry) -> Step? {
  twin = @entries.at(entry.twin)
  if entry.twin.is_none() or twin.is_ticket { none } else { twin.step() }
}

// Moves each reference that was passed on and lost to the function that last received or dropped
// it. Only those since the last checkpoint can have been taken, and one older for each loss.
// Returns where they ended up.
fn Ledger.follow_losses(edit self, account: AccountId, calls: Calls) -> ProofOnly<List<Step>> {
  proved require Int(account) < @accounts.size, @is_settled(account)
  claim @keeps_gaps(old self),
    @is_settled(account),
    @keeps_marks(old self),
    @changed == old @changed
  claim every call: Call {
    if @may_blame(call, calls) {
      (old self).may_blame(call, calls) or is_lost_at(call, result, calls)
    }
  }

  object = @account(account).object
  if object == null or @losses.is_empty() { return proof_only([]) }
  losses = @losses.swap_remove(object) else return proof_only([])
  if @has_downs(account) { return proof_only([]) }

  var left = List<Entry>(), checked = 0
  while @account(account).ups > 0 and checked < losses.size() {
    invariant @has_out(old self, account, left.size), @adds_no_blame(old self, calls)
    invariant every taken in left { (old self).may_put_back(taken, [], calls) }

    entry = @take_newest_up(account)
    checked += Int(entry.call.line < @checkpoint_line)
    left.push(entry)
  }

  left.reverse()
  trails = losses.trails(left.map(entry => entry.step()), older_count: @account(account).ups)
  spec var passed_on = List<Step>()
  for at, trail in trails {
    invariant every taken in left { (old self).may_put_back(taken, passed_on, calls) }

    spec passed_on += [trail.end]
    @note_if_late(left[at], partner: trail.passed_by)
    left[at] = Entry { ..left[at], call: trail.end.call, frame: trail.end.frame }
  }

  // A frame's own calls go back in the log's order, and the others as they were.
  left.sort_by(entry => {
    running = calls.nearest_running(entry.frame)
    (running, if running == entry.frame { entry.call.line } else { 0 })
  })

  for done, entry in left {
    invariant @has_out(old self, account, left.size - done)

    @put_back(account, entry, calls)
  }

  proof_only(passed_on)
}

// Takes the newest of the ups that are on top of the innermost level's shelves.
fn Ledger.take_newest_up(edit self, account: AccountId) -> Entry {
  proved require @object(account) != null, not @has_downs(account)
  claim @has_out(old self, account, 1)
  claim every calls: Calls {
    @adds_no_blame(old self, calls) and (old self).may_put_back(result, [], calls)
  }

  level = @innermost_level(account)
  var newest = Shelf.handed
  for shelf in [Shelf.own_ups, :inner_ups] {
    if @top_line(level, shelf) > @top_line(level, newest) { newest = shelf }
  }

  id = @pop(level, newest)
  entry = @entries.at(id)
  @entries.remove(id)
  @remove_empty_levels(account)
  entry
}

fn Ledger.put_back(edit self, account: AccountId, up: Entry, calls: Calls) {
  require up.call.kind.sign > 0
  proved require @object(account) != null, not @has_downs(account)
  claim @has_out(old self, account, -1)
  claim if up.call.kind == :receive and calls.is_running(up.frame) { @holds(up.call, calls) }
  claim every call: Call {
    if @may_blame(call, calls) {
      (old self).may_blame(call, calls)
        or (call == up.call and not is_running_receiver(call, up.frame, calls))
    }
  }

  running = calls.nearest_running(up.frame)
  shelf: Shelf = if running == up.frame { own_shelf(up.call.kind) } else { :inner_ups }
  level = @level_for(account, running)
  @shelve(level, shelf, @entries.add(Entry { ..up, account, is_ticket: false }))
}
