fn expect_plain_split(text: [u8]) {
  lines = split(text)
  found = List.filled_by(lines.size(), at => {
    line = lines.line(at)
    List.filled_by(line.size(), i => copy line.word(i))
  })

  var expected = text.split('\n').map(line => line.words().map(word => copy word))
  expected.pop()
  expect found == expected
}

// Runs of one byte make words and gaps that start and end anywhere in a block, or span several.
test "lines and words are those of a plain split" (runs: List<(u8, u8)>) {
  bytes = runs.flat_map(((kind, length)) => List.filled(length % 70, "ab \t\r\n"[kind % 6]))
  expect_plain_split(bytes + ['\n'])
}

test "every byte, on each side of a block's end" {
  for length in 62..=64 {
    for byte in 0..256 {
      expect_plain_split(List.filled(length, u8('a')) + [u8(byte), 'b', '\n'])
    }
  }
}

test "an empty text has no lines" { expect_plain_split("") }
