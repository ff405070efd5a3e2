import random
import ./logs { lines }
import ./plain/ownership as plain

fn said_of(function: [u8], declarations: Str) -> (Bool, Bool) {
  Convention { returns, steals } = Ownership.parse(lines(declarations)).convention(function)
  (returns, steals)
}

test "a name matches a function's whole name, and only a star is special" {
  (name, matched, missed) = each(
    ("get", "get", "Get"),
    ("get", "get", "get_row"),
    ("*_get", "_get", "a_get_b"),
    ("make_*", "make_row", "remake_row"),
    ("a*a", "aa", "a"),
    ("*ab*ab", "abab", "ab"),
    ("a**b", "ab", "ba"),
    ("a?*", "a?", "ab"),
    ("[a]\\*", "[a]\\b", "a*"),
    ("#*", "#a", "a"),
  )
  expect said_of(matched, "returns {name}") == (true, false)
  expect said_of(missed, "returns {name}") == (false, false)
}

test "a name needn't be UTF-8" {
  ownership = Ownership.parse(concat(["steals ", [u8(255)], "*"]))
  expect ownership.convention([255, 'a']).steals and not ownership.convention([254, 'a']).steals
}

test "neither only takes back what earlier lines said" {
  expect said_of("f", "returns f; steals *") == (true, true)
  expect said_of("f", "returns f; steals *; neither f") == (false, false)
  expect said_of("f", "returns f; neither *; steals f") == (false, true)
  expect said_of("f", "neither f; returns *; neither g") == (true, false)
}

test "spacing, blank lines and comments are as in the log" {
  expect said_of("f", "# steals f;;\t returns \t f\r;  #;#steals f") == (true, false)
}

test "any other line is refused with its number" {
  line = each("returns", "steals f 2", "returns f # why", "return f", "Neither f", "f")
  expect Ownership.parse(lines("returns g;;{line};oops")) fails BadDeclaration { line: 3 }
}

fn any_word(edit rng: random.Rng, letters: Str, longest: Int) -> Text {
  List.filled_by(1 + rng.below(longest), _ => "{Char(letters[rng.below(letters.size)])}").join("")
}

test "each function has the plain version's convention" (seed: u64) {
  var rng = random.new(seed), text = ""
  for _ in 0..rng.below(6) {
    text.add("{Verb.all[rng.below(3)].name} {any_word(edit rng, "ab*", longest: 5)}\n")
  }

  for _ in 0..30 {
    function = any_word(edit rng, "ab", longest: 6)
    expect said_of(function, text)
      == (plain.is_declared(text, "returns", function), plain.is_declared(text, "steals", function))
  }
}
