// Words that share a prefix of any length, so that they differ before, at or after the inline part.
test "words get the numbers that a plain list gives them" (drawn: List<(u8, u8)>) {
  var names = Names.new(), plain = List<List<u8>>()
  for (prefix, last) in drawn {
    word = List.filled(prefix % 40, u8(0)) + [last % 3]
    plain.push_unique(word)
    number = names.number(word)
    expect Int(number) == plain.find(word) and names.spelling(number) == word
  }

  expect names.size() == plain.size
}

test "numbers survive the table's growth" {
  prefix = each("0x", "a_long_name_that_is_not_stored_inline_")
  var names = Names.new()
  for _ in 0..2 {
    for i in 0..1000 { expect names.number("{prefix}{i}") == u32(i) }
  }
}

test "a list of words gets the numbers that they'd get one by one" (drawn: List<(u8, u8)>) {
  var words = Spellings.new(), one_by_one = Names.new(), expected = List<u32>()
  for (prefix, last) in drawn {
    word = List.filled(prefix % 40, u8('!')) + [last % 3]
    words.add(word)
    expected.push(one_by_one.number(word))
  }

  // The first few are known before the rest are looked up.
  var names = Names.new()
  for at in 0..drawn.size / 3 { _ = names.number(words.word(at)) }
  found = names.find_each(words)
  expect found.complete(names.number_each(found.missing), number => number) == expected
}
