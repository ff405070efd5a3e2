fn parsed(text: Str) -> List<Event> {
  var vocabulary = Vocabulary.new(), events = List<Event>()
  vocabulary.parse(text, edit events)
  events
}

// The numbers that a log's first address and first two words get.
const first = Address(3)
const one = Word(2)
const two = Word(3)

test "each form is read" {
  expect parsed("call f\nreturn f\nreturn\n") == [:call(one), :leave(one), :leave(no_word)]
  expect parsed("new a T x.c:1\n") == [:new(first, one, two)]
  expect parsed("retain a\nrelease a x.c:1\n") == [:retain(first, no_word), :release(first, one)]
  expect parsed("store a next a x.c:1\n") == [:store(first, one, first, two)]
  expect parsed("root g a\nfree a\n") == [:root(one, first, no_word), :free(first, no_word)]
  expect parsed("handover a to caller\n") == [:caller_handover(first, :to, no_word)]
  expect parsed("handover a from pool x.c:1\n") == [:owner_handover(first, :from, one, two)]
  expect parsed("checkpoint\ncheckpoint x\n") == [:checkpoint(no_word), :checkpoint(one)]
}

test "null can be written as printf writes it" {
  expect parsed("root g {each("null", "(nil)", "0x0")}\n") == [:root(one, null, no_word)]
}

test "blank lines and comments keep their place, and spacing is free" {
  expect parsed("\n # a b c d e f g h\n\t call \t f \r\n") == [:blank, :blank, :call(one)]
}

test "a line with too few or too many words is invalid" {
  (line, mistake) = each(
    ("retian a", Mistake.unknown),
    ("call", Mistake.call),
    ("call f g", Mistake.call),
    ("return f g", Mistake.leave),
    ("new a", Mistake.new),
    ("new a T s t", Mistake.new),
    ("retain", Mistake.retain),
    ("retain a s t", Mistake.retain),
    ("release", Mistake.release),
    ("release a s t", Mistake.release),
    ("store a f", Mistake.store),
    ("store a f b s t u v w", Mistake.store),
    ("root g", Mistake.root),
    ("root g a s t", Mistake.root),
    ("free", Mistake.free),
    ("free a s t", Mistake.free),
    ("handover a to", Mistake.handover),
    ("handover a with caller", Mistake.handover),
    ("handover a to caller s t", Mistake.handover),
    ("checkpoint a b", Mistake.checkpoint),
  )
  expect parsed("{line}\n") == [:invalid(mistake)]
}

test "a name can't send commands to the terminal" {
  var vocabulary = Vocabulary.new()
  word = vocabulary.word([27, 'c', 255])
  expect vocabulary.text(word) == "\u{fffd}c\u{fffd}"
}
