// The ledger's share of release_then_drop.stet. It undoes a release's first pairing, so that the
// release can pair with the drop that came after it.
part of ledger

// A release that has a partner for now. The ticket stands for that partner's reference.
pub data MovableRelease { call: Call, partner: Step, ticket: Ticket }

// Records a release by the running function, which can be moved if that holds a handed reference.
pub fn Ledger.record_movable(
  edit self,
  account: AccountId,
  call: Call,
  calls: Calls,
) -> MovableRelease? {
  proved require @object(account) != null, call.kind == :release
  claim @adds(old self, account, -1)

  @catch_up(account, calls)
  if @has_handed(account, calls.frame()) != true {
    @record(account, call, Origin.of(call, calls), calls)
    return none
  }

  level = @account(account).levels.top
  partner = @entries.at(@levels.at(level).pile(@latest_own(level)).top).step()
  @movable_count += 1
  MovableRelease { call, partner, ticket: @deposit(account, call, calls) }
}

// Takes a movable release that cancelled with its partner before the ledger was told of either.
pub fn Ledger.add_movable(edit self, call: Call, partner: Step, origin: Origin) -> MovableRelease {
  claim @keeps_gaps(old self)

  id = @entries.add(Entry { call, origin, account: AccountId(0), is_ticket: true })
  @movable_count += 1
  MovableRelease { call, partner, ticket: Ticket(u32(id)) }
}

// Pairs a release with the drop that has just been recorded, and gives its first partner back.
pub fn Ledger.move_release(edit self, account: AccountId, release: MovableRelease, calls: Calls) {
  require release.call.kind == :release, release.partner.call.kind.sign > 0
  proved require @object(account) != null
  claim @keeps_gaps(old self)

  @record(account, release.call, Origin.of(release.call, calls), calls)
  up = entry_of(release.ticket)
  @use_up(release.ticket)
  (@entries.at(up).call, @entries.at(up).account) = (release.partner.call, account)
  @post(account, up, calls.frame(), calls)
  @entries.at(up).loose_count = release.partner.loose_count
  @movable_count -= 1
}

// Whether the running function has a down from after a line, and holds a handed reference.
pub fn Ledger.can_retry(self, account: AccountId, line: Int, calls: Calls) -> Bool {
  level = @account(account).levels.top
  @top_line(level, :own_downs) > line and @has_handed(account, calls.frame()) == true
}

// Enters that down again. If it's a release, it can be moved in its turn.
pub fn Ledger.retry(edit self, account: AccountId, calls: Calls) -> MovableRelease? {
  proved require @object(account) != null
  claim @keeps_gaps(old self)

  @mark_changed(account)
  level = @innermost_level(account)
  down = @pop(level, :own_downs)
  call = @entries.at(down).call
  if call.kind == :release {
    @entries.remove(down)
    return @record_movable(account, call, calls)
  }

  // The event after it has come already, so it mustn't wait for a retain now.
  if @wait == :may_begin(call.line) { @wait = :no_store }
  @add_down(account, level, down, calls)
  none
}

// Leaves some releases with the partners that they have, and empties the list.
pub fn Ledger.forget(edit self, edit releases: List<MovableRelease>) {
  claim @keeps_gaps(old self)

  while releases.pop() is some(release) {
    id = entry_of(release.ticket)
    edit source = @entries.at(@entries.at(id).twin)
    if source.twin == id { source.twin = 0 }
    @discard(release.ticket)
    @movable_count -= 1
  }
}
