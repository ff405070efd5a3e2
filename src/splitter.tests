fn expect_plain_split(text: [u8]) {
  var splitter = Splitter.new()
  splitter.scan(concat([text, [u8('x'); padding]]))
  for at in 0..text.size {
    expect splitter.line_end(at) == at + text[at..].find_or_end('\n')
    size = text[at..].find_where(byte => byte.is_space()) else panic("the text ends in a newline")
    expect splitter.word_size(at) == size or (size > window and splitter.word_size(at) == 64)
  }
}

// Runs of one byte make words and gaps that start and end anywhere in a block, or span several.
test "lines and words are those of a plain split" (runs: List<(u8, u8)>) {
  bytes = runs.flat_map(((kind, length)) => List.filled(length % 70, "ab \t\r\n"[kind % 6]))
  expect_plain_split(bytes + ['\n'])
}

test "every byte, on each side of a block's end" {
  for length in 62..=64 {
    for byte in 0..256 {
      expect_plain_split(List.filled(length, u8('a')) + [u8(byte), 'b', '\n'])
    }
  }
}
