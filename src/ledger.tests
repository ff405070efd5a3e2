import ./logs { call_function }

// Plays one object's history, in which + is a retain, - is a release, s is a store, d drops the
// oldest store, and parentheses are a call. The first symbol is line 1, and each
// one's site is its line.
fn blames(history: Str) -> List<Blame> {
  var ledger = Ledger.new(), calls = Calls.new(), tickets = List<Ticket>()
  account = ledger.open(Address(3))
  for at, symbol in history.bytes {
    call = Call { kind: :retain, line: at + 1, stack: calls.stack(), site: Word(at + 1) }
    match symbol {
      '(' => call_function(edit calls, no_word, call.line)
      ')' => calls.leave()
      '+' => ledger.record(account, call, Origin.of(call, calls), calls)
      '-' => ledger.record(account, Call { ..call, kind: :release }, Origin.of(call, calls), calls)
      's' => tickets.push(ledger.deposit(account, Call { ..call, kind: :store }, calls))
      'd' => ledger.withdraw(account, tickets.remove(0), Call { ..call, kind: :drop }, calls)
      else => panic("unknown symbol")
    }
  }

  ledger.close(account, calls).blames
}

// Returns the history with each retain or release that has a partner replaced by a dot.
fn unmatched(history: Str) -> Text {
  var shown = history.replace("+", ".").replace("-", ".").into_bytes()
  for blame in blames(history) { shown[blame.call.line - 1] = history[blame.call.line - 1] }

  shown.into_text_lossy()
}

test "balanced pairs cancel, in either order and across functions" {
  history = each("+-", "-+", "(+)(-)", "(-)(+)", "+((-))", "((+))-", "+(-", "-((+")
  expect unmatched(history) == history.replace("+", ".").replace("-", ".")
}

test "correct pairs don't take the blame from a mistake in the same function" {
  expect unmatched("(+-++-+-)") == "(..+....)"
  expect unmatched("(+--+-+-)") == "(..-....)"
  expect unmatched("(-)(+)(-)") == "(-)(.)(.)"
}

test "a function's own calls pair before those of the functions that it calls" {
  expect unmatched("(+(+)-)") == "(.(+).)"
  expect unmatched("(+(-)-)") == "(.(-).)"
  expect unmatched("(+(-)(+))") == "(.(.)(+))"
}

test "calls pair in the smallest subtree that has both" {
  expect unmatched("((+)(-))(-)") == "((.)(.))(-)"
  expect unmatched("(+)((-)(+))") == "(+)((.)(.))"
  expect unmatched("(-+(+") == "(..(+"
}

test "what's left is exactly the gap" (steps: List<u8>) {
  var history = "+", depth = 0
  for step in steps {
    symbol = "+-()"[step % 4]
    if symbol == ')' and depth == 0 { continue }
    depth += Int(symbol == '(') - Int(symbol == ')')
    history.push_char(Char(symbol))
  }

  gap = history.count("+") - history.count("-")
  left = unmatched(history)
  expect left.count("+") == max(gap, 0) and left.count("-") == max(-gap, 0)
}

fn lines_and_origins(history: Str) -> List<(Int, Int?)> {
  blames(history).map(blame => (blame.call.line, blame.origin.map(origin => Int(origin.site))))
}

test "a dropped reference is traced to the retain that made it" {
  expect lines_and_origins("(+s)(+s)(d-)(d)") == [(14, 6)]
  expect lines_and_origins("(s+)(d)") == [(6, 3)]
  expect lines_and_origins("(+s)(ds)(ds)(d)") == [(14, 2)]
}

test "a store is blamed for its missing retain, and not the release that goes with its drop" {
  expect lines_and_origins("(+s)(s)(d-)(d-)") == [(6, none)]
}

test "a reference that's stored and dropped without being owned is harmless" {
  expect blames("(s)(d)") == []
}
