// A table only compares words whose hashes are alike, so its own tests seldom get this far.
test "words that differ in one byte are told apart, even if their hashes collide" {
  for size in 1..=2 * max_short_bytes {
    for at in 0..size {
      var words = Spellings.new()
      words.add(List.filled(size, u8('a')))
      words.add(List.filled_by(size, i => if i == at { u8('b') } else { u8('a') }))
      (first, second) = (words.keys[0], words.keys[1])
      colliding = if second.is_short() { second } else { Key { ..second, low: first.low } }
      expect words.has_at(0, words, first) and not words.has_at(0, words, colliding)
    }
  }
}
