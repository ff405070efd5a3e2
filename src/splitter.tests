fn expect_plain_split(text: [u8]) {
  padded = concat([text, [u8('\n'); padding]])
  for at in 0..text.size {
    expect line_size(padded[at..at + padding]) == min(text[at..].find_or_end('\n'), padding) + 1
    next = padded[at..at + 32]
    expect printable_size(next) == (next.find_where(byte => byte <= ' ') else 32)
    expect indentation(next) == (next.find_where(byte => byte is not ' ' | '\t') else 32)
  }
}

// Runs of one byte make words and gaps that start and end anywhere in a block, or span several.
test "lines and words are those of a plain split" (runs: List<(u8, u8)>) {
  bytes = runs.flat_map(((kind, length)) => List.filled(length % 70, "ab \t\r\n"[kind % 6]))
  expect_plain_split(bytes + ['\n'])
}

test "every byte, on each side of a block's end" {
  for length in 62..=64 {
    for byte in 0..256 {
      expect_plain_split(List.filled(length, u8('a')) + [u8(byte), 'b', '\n'])
    }
  }
}
