import ./addresses { Addresses, addresses_of }
import ./logs { batch_of }
import ./words { Word, Words }

// Writes each call and event back out, with its line and with _ for a word that's missing.
fn parsed(text: Str) -> List<Text> {
  batch = batch_of(text)
  var shown = List<(Line, Text)>()
  objects = addresses_of(batch.objects)
  names = objects.map(object => Addresses.text(object))
  for run in batch.runs[2..] { shown.push((run.first_line, "call {spelled(run.function)}")) }
  for event in batch.events {
    operands: Text = match event.action {
      :store =>
        "{names[event.holder()]} {spelled(batch.fields[event.field()])} {names[event.object]}"
      :root => "{spelled(batch.fields[event.field()])} {names[event.object]}"
      :new | :to_owner | :from_owner => "{names[event.object]} {spelled(Word(event.detail))}"
      :retain | :after_store | :release | :before_drop | :free | :to_caller | :from_caller =>
        names[event.object]
      :borrow =>
        "{names[event.object]} until {event.halves().1.line} at {spelled(event.halves().1.site)}"
      :before_store => {
        next = event.next_retain().map(retain => "{retain.line} {names[retain.object]}")
        "{names[event.object]} then {next else "_"}"
      }
      :checkpoint | :enter | :exit | :leave | :wrong_return | :rebase => spelled(Word(event.detail))
      :malformed => Mistake.all[event.detail].name
    }

    site = if event.site == no_word { "" } else { " at {spelled(event.site)}" }
    shown.push((event.line, "{event.action.name} {operands}{site}"))
  }

  shown.sorted().map(((line, event)) => "{line} {event}")
}

fn spelled(word: Word) -> Text {
  if word == no_word { "_" } else { Words.text(word) }
}

test "each form is read, however it's spaced" {
  (lines, events) = each(
    ("call f;return f;return;return g", "1 call f;3 leave _;4 leave g"),
    ("call f;return g", "1 call f;2 wrong_return g"),
    ("call f;return f a;return g a", "1 call f;3 leave g"),
    ("call f;return g a", "1 call f;2 wrong_return g"),
    ("new a f x;call f;return f x", "1 new a f at x;2 call f"),
    ("new a T x.c:1", "1 new a T at x.c:1"),
    ("retain a;release b x.c:1;call f", "1 retain a;2 release b at x.c:1;3 call f"),
    (
      "retain a s;call f;return;release a t;call g",
      "1 borrow a until 4 at t at s;2 call f;5 call g",
    ),
    ("retain a;call f;release a;call g", "1 retain a;2 call f;3 release a;4 call g"),
    ("store a next b x.c:1", "1 before_store b then _;1 store a next b at x.c:1"),
    ("root g a;#;retain b s", "1 before_store a then 3 b at s;1 root g a;3 after_store b at s"),
    ("root g a;call f;return;retain a", "1 root g a;2 call f;4 retain a"),
    ("root g a;free a", "1 root g a;2 free a"),
    ("handover a to caller;handover a from caller", "1 to_caller a;2 from_caller a"),
    (
      "handover a from pool x.c:1;handover a to to",
      "1 from_owner a pool at x.c:1;2 before_store a then _;2 to_owner a to",
    ),
    ("checkpoint;checkpoint x", "1 checkpoint _;2 checkpoint x"),
  )
  text = "{lines};".replace(" ", each(" ", "\t", "  ")).replace(";", each("\n", "\r\n"))
  expect parsed(text).join(";") == events
}

test "names and tails of every length are read" {
  for size in 1..140 {
    name = "n".repeat(size)
    expect parsed("store {name} {name}f {name}o {name}s\n")
      == ["1 before_store {name}o then _", "1 store {name} {name}f {name}o at {name}s"]
    expect parsed("retain a {name}\nretain {name}\n") == ["1 retain a at {name}", "2 retain {name}"]
  }
}

test "more tails than are remembered" {
  stem = each("f", "a_function_whose_name_is_too_long_for_the_quick_table_of_tails_")
  var parser = Parser.new(), batch = Batch.new()
  for round in 0..7 {
    names = List.filled_by(10_000, i => "{stem}{10_000 * round + i}")
    text = names.map(name => "call {name}\nreturn {name}\n").join("")
    expect parser.parse(concat([text, [u8(0); padding]]), edit batch) == text.size
    expect batch.events.is_empty() and batch.runs[2..].map(run => spelled(run.function)) == names
  }
}

test "an empty text has no lines" { expect batch_of("").line_count == 0 }

test "a release that's far from its retain is an event of its own" {
  expect parsed("retain a{"\n".repeat(255)}release a\ncall f\n")
    == ["1 borrow a until 256 at _", "257 call f"]
  expect parsed("retain a{"\n".repeat(256)}release a\ncall f\n")
    == ["1 retain a", "257 release a", "258 call f"]
}

test "null can be written as printf writes it" {
  expect parsed("root g {each("null", "(nil)", "0x0")}\n")
    == ["1 before_store null then _", "1 root g null"]
}

test "blank lines and comments keep their place, and spacing is free" {
  expect parsed("\n # a b c d e f g h\n\t call \t f \r\n") == ["3 call f"]
}

test "a line with too few or too many words is invalid" {
  (line, mistake) = each(
    ("retian a", Mistake.unknown),
    ("call", Mistake.call),
    ("call f g", Mistake.call),
    ("return f a b", Mistake.leave),
    ("new a", Mistake.new),
    ("new a T s t", Mistake.new),
    ("retain", Mistake.retain),
    ("retain a s t", Mistake.retain),
    ("release", Mistake.release),
    ("release a s t", Mistake.release),
    ("store a f", Mistake.store),
    ("store a f b s t u v w", Mistake.store),
    ("root g", Mistake.root),
    ("root g a s t", Mistake.root),
    ("free", Mistake.free),
    ("free a s t", Mistake.free),
    ("handover a to", Mistake.handover),
    ("handover a with caller", Mistake.handover),
    ("handover a to caller s t", Mistake.handover),
    ("checkpoint a b", Mistake.checkpoint),
  )
  expect parsed("{line}\n") == ["1 malformed {mistake.name}"]
}

test "a name can't send commands to the terminal" {
  expect Words.text(Words.number([27, 'c', 255])) == "\u{fffd}c\u{fffd}"
}

test "a release that a drop may follow is an event of its own" {
  next = each("", "free b\n", "root g b\n", "\nstore b x b\n")
  expect parsed("retain a\nrelease a\n{next}")[..2] == ["1 retain a", "2 before_drop a"]
}
