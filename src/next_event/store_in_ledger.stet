// Keeps a store or a give from pairing until its retain has been recorded.
part of ledger

// If the store or the give at this line is in a function that holds a handed reference, it isn't
// paired until its retain has been recorded. Any other event has to `stop_waiting` first.
pub fn Ledger.expect_retain_after(edit self, line: Int) { @waiting_line = line }

// A store that replaces its own object pairs with that drop, wherever its retain is.
inline fn Ledger.should_wait(self, level: Id<Level>, line: Int) -> Bool {
  line == @waiting_line and @levels.at(level).has(:handed) and @top_line(level, :own_ups) != line
}

pub fn Ledger.waiting_object(self) -> Address? { @account(try @waiting).object }

// Enters the call that's waiting as though it had only just been made.
pub fn Ledger.stop_waiting(edit self, calls: Calls, is_retained: Bool = false) {
  claim @keeps_gaps(old self)

  account = @waiting.take() else panic("no call is waiting")
  @waiting_line = 0
  @mark_changed(account)
  level = @innermost_level(account)
  down = @pop(level, :own_downs)

  // The retain counts as having come before the receive that goes with a give, too.
  if is_retained { @entries.at(@entries.at(down).twin).loose_count += 1 }
  @add_down(account, level, down, calls)
}

// Says that the store at this line, if it has no partner yet, is about to get its retain.
pub fn Ledger.mark_retained(edit self, account: AccountId, line: Int) {
  newest = @levels.at(@account(account).levels.top).pile(:own_downs).top
  edit call = @entries.at(newest).call
  if call.line == line and call.kind == :store { call.is_retained = true }
}
