const object = Address(3)

// Plays one object's history, in which + is a retain, - is a release, and parentheses are a call.
// Returns the history with each call that has a partner replaced by a dot.
fn unmatched(history: Str) -> Text {
  var ledger = Ledger.new(), calls = Calls.new()
  for at, symbol in history.bytes {
    if symbol == '(' {
      calls.enter(no_word, at + 1)
    } else if symbol == ')' {
      calls.leave()
    } else {
      kind: Kind = if symbol == '+' { :retain } else { :release }
      ledger.record(object, Call { kind, line: at + 1, stack: calls.stack(), site: no_word }, calls)
    }
  }

  var shown = history.replace("+", ".").replace("-", ".").into_bytes()
  for blame in ledger.close(object, calls) {
    shown[blame.call.line - 1] = history[blame.call.line - 1]
  }

  shown.into_text_lossy()
}

test "balanced pairs cancel, in either order and across functions" {
  history = each("+-", "-+", "(+)(-)", "(-)(+)", "+((-))", "((+))-", "+(-", "-((+")
  expect unmatched(history) == history.replace("+", ".").replace("-", ".")
}

test "correct pairs don't take the blame from a mistake in the same function" {
  expect unmatched("(+-++-+-)") == "(..+....)"
  expect unmatched("(+--+-+-)") == "(..-....)"
  expect unmatched("(-)(+)(-)") == "(-)(.)(.)"
}

test "a function's own calls pair before those of the functions that it calls" {
  expect unmatched("(+(+)-)") == "(.(+).)"
  expect unmatched("(+(-)-)") == "(.(-).)"
  expect unmatched("(+(-)(+))") == "(.(.)(+))"
}

test "calls pair in the smallest subtree that has both" {
  expect unmatched("((+)(-))(-)") == "((.)(.))(-)"
  expect unmatched("(+)((-)(+))") == "(+)((.)(.))"
  expect unmatched("(-+(+") == "(..(+"
}

test "what's left is exactly the gap" (steps: List<u8>) {
  var history = "+", depth = 0
  for step in steps {
    symbol = "+-()"[step % 4]
    if symbol == ')' and depth == 0 { continue }
    depth += Int(symbol == '(') - Int(symbol == ')')
    history.push_char(Char(symbol))
  }

  gap = history.count("+") - history.count("-")
  left = unmatched(history)
  expect left.count("+") == max(gap, 0) and left.count("-") == max(-gap, 0)
}
