// The ledger's share of store_then_retain.stet. In a function that holds a handed reference, a
// store or a give is shelved with no partner, and is entered again once the next event is known.
part of ledger

// At most one store waits at a time. Recording its retain ends the wait, and any other event has to
// call `end_wait` first.
type Wait = no_store | may_begin(store_line: Int) | in_account(AccountId)

pub fn Ledger.let_store_wait(edit self, line: Int) { @wait = :may_begin(store_line: line) }

// A store that replaces its own object pairs with that drop, wherever its retain is.
inline fn Ledger.should_wait(self, level: Id<Level>, line: Int) -> Bool {
  @wait == :may_begin(line)
    and @levels.at(level).has(:handed)
    and @top_line(level, :own_ups) != line
}

pub fn Ledger.waiting_object(self) -> Address? {
  if @wait is :in_account(account) { @account(account).object } else { none }
}

// Enters the store that's waiting as though it had only just been made.
pub fn Ledger.end_wait(edit self, calls: Calls, is_retained: Bool = false) {
  claim @keeps_gaps(old self)

  :in_account(account) = replace(edit @wait, :no_store) else panic("no store is waiting")
  @mark_changed(account)
  level = @innermost_level(account)
  down = @pop(level, :own_downs)

  // The retain counts as having come before the receive that goes with a give, too.
  if is_retained { @entries.at(@entries.at(down).twin).loose_count += 1 }
  @add_down(account, level, down, calls)
}

// Sets `is_retained` on the store at this line, if that's on a shelf. It needn't be waiting.
pub fn Ledger.mark_retained(edit self, account: AccountId, line: Int) {
  newest = @levels.at(@account(account).levels.top).pile(:own_downs).top
  edit call = @entries.at(newest).call
  if call.line == line and call.kind == :store { call.is_retained = true }
}
