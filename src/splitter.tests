fn expect_plain_split(text: [u8]) {
  padded = concat([text, [u8('\n'); padding]])
  var ends = no_line_ends
  for offset in 0..text.size by section_size {
    section = text[offset..].first_items(section_size)
    count = find_line_ends(padded[offset..offset + padding], section.size, edit ends)
    expect ends[..count].map(end => Int(end)) == section.find_all_bytes("\n")
  }

  for at in 0..text.size {
    next = padded[at..at + 32]
    expect printable_size(next) == (next.find_where(byte => byte <= ' ') else 64)
    expect indentation(next) == (next.find_where(byte => byte is not ' ' | '\t') else 32)
  }
}

// Runs of one byte make words and gaps that start and end anywhere in a block, or span several.
test "lines and words are those of a plain split" (runs: List<(u8, u8)>) {
  bytes = runs.flat_map(((kind, length)) => List.filled(length % 70, "ab \t\r\n"[kind % 6]))
  expect_plain_split(bytes + ['\n'])
}

test "every byte, on each side of a block's end" {
  for length in 62..=64 {
    for byte in 0..256 {
      expect_plain_split(List.filled(length, u8('a')) + [u8(byte), 'b', '\n'])
    }
  }
}
