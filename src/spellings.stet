// A list of words, in which one of up to 16 bytes is two numbers and needs no other memory.

pub const max_short_bytes = 16

// A short word's key is its bytes, each XORed with a space, and then zeros. It has no spaces, so no
// two get the same key, and the first byte isn't 0. For a long word that byte is 0, the rest of
// `low` is a hash, and `high` is where the word is in `Spellings.long`.
pub type Key { low: u64, high: u64 }

const eight_spaces = u64(0x2020_2020_2020_2020)

// The mask at 16 + n keeps the first n bytes of a number, for any n from -16 to 64.
const byte_masks: [u64; 81] = make_byte_masks()

fn make_byte_masks() -> [u64; 81] {
  var table = [u64(0); 81]
  for n in 1..=64 { table[16 + n] = u64.max_value() >> (64 - 8 * min(n, 8)) }
  table
}

pub inline fn first_bytes(bytes: u64, count: Int) -> u64 {
  require -16 <= count <= 64

  bytes & byte_masks[16 + count]
}

// Returns the key of the word that takes up the first `size` bytes of `text`.
pub inline fn Key.at_start(text: [u8], size: Int) -> Key {
  require size <= max_short_bytes <= text.size, size > 0

  Key {
    low: first_bytes(text.load_le64(0) ^ eight_spaces, size),
    high: first_bytes(text.load_le64(8) ^ eight_spaces, size - 8),
  }
}

pub fn Key.of_short(word: [u8]) -> Key {
  var padded = [u8(0); max_short_bytes]
  padded[..word.size].copy_from(word)
  Key.at_start(padded, word.size)
}

pub inline fn Key.is_short(self) -> Bool { @low & 255 != 0 }

pub inline fn Key.hash(self) -> u64 {
  mix(@low, if @is_short() { @high } else { 0 })
}

// Returns a number below 2^bits. It's for caches, where a collision only costs a little time.
pub inline fn quick_hash(value: u64, bits: Int) -> Size {
  Int((value *% 0x9e37_79b9_7f4a_7c15) >> (64 - bits))
}

pub inline fn Key.quick_hash(self, bits: Int) -> Size {
  quick_hash(@low +% @high.rotate_left(5), bits)
}

// The constants are the fractions of the golden ratio and of pi.
pub inline fn mix(a: u64, b: u64) -> u64 {
  (x, y) = (a ^ 0x9e37_79b9_7f4a_7c15, b ^ 0x243f_6a88_85a3_08d3)
  (x *% y) ^ x.mul_high(y)
}

pub fn hash_bytes(bytes: [u8]) -> u64 {
  var hash = u64(bytes.size)
  for at in 0..bytes.size by 8 { hash = mix(hash, bytes[at..].load_le64_padded()) }
  hash
}

pub type Spellings {
  pub readonly keys: List<Key> = [],
  long: List<u8> = [],  // The long words, each after eight bytes with its size.
}

pub fn Spellings.new() -> Spellings { Spellings {} }

pub fn Spellings.clear(edit self) {
  @keys.clear()
  @long.clear()
}

pub inline fn Spellings.add_short(edit self, key: Key) { @keys.push(key) }

pub fn Spellings.add(edit self, word: [u8]) {
  if word.size <= max_short_bytes { return @add_short(Key.of_short(word)) }
  @keys.push(Key { low: hash_bytes(word) <<% 8, high: u64(@long.size) })
  @long.put_le64(u64(word.size))
  @long.extend(word)
}

pub fn Spellings.add_from(edit self, other: Spellings, key: Key) {
  if key.is_short() { @add_short(key) } else { @add(other.long_word(key)) }
}

pub fn Spellings.word(self, at: Size) -> List<u8> {
  key = @keys[at]
  if not key.is_short() { return @long_word(key) }
  padded = concat([(key.low ^ eight_spaces).le_bytes(), (key.high ^ eight_spaces).le_bytes()])
  padded.cut(' ').0
}

// Whether the word at `at` is the one that has `key` in `other`.
pub inline fn Spellings.has_at(self, at: Size, other: Spellings, key: Key) -> Bool {
  own = @keys[at]
  if key.is_short() { return own == key }
  own.low == key.low and @long_word(own) == other.long_word(key)
}

fn Spellings.long_word(self, key: Key) -> [u8] {
  at = Int(key.high)
  @long[at + 8..at + 8 + Int(@long.load_le64(at))]
}
