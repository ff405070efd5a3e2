// The objects or the fields that a batch names, each listed about once, in the order of first use.
import ./spellings { Key, Spellings, max_short_bytes }

const recent_bits = 12

// `recent` has the positions of short words. Listing a word twice does no harm, and a position is
// checked before it's used, so that never has to be cleared.
pub type Listing { pub readonly words: Spellings, recent: [u16; 1 << recent_bits] }

pub fn Listing.new() -> Listing {
  Listing { words: Spellings.new(), recent: [0; 1 << recent_bits] }
}

pub fn Listing.clear(edit self) { @words.clear() }

pub inline fn Listing.position(edit self, key: Key) -> u16 {
  edit position = @recent[key.quick_hash(recent_bits)]
  if position < @words.keys.size and @words.keys[position] == key { return position }
  position = u16(@words.keys.size)
  @words.add_short(key)
  position
}

// Returns none for an empty word.
pub fn Listing.position_of_any(edit self, word: [u8]) -> u16? {
  if word.is_empty() { return none }
  if word.size <= max_short_bytes { return @position(Key.of_short(word)) }
  @words.add(word)
  u16(@words.keys.size - 1)
}
