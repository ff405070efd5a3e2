// A line's tail is what follows its keyword and its objects, such as " to caller row.c:24\n". A
// program prints only so many of those, so each is split and numbered once, and then remembered.
import ./names { Names }
import ./spellings { first_bytes, mix }
import ./words { Word, Words, no_word }

// A valid tail has at most three words, so `size` stops at four. Missing words are no_word.
pub data Tail { words: [Word; 3], size: u32 }

const no_words = Tail { words: [no_word; 3], size: 0 }

const max_short_tail = 32

// When this many are remembered, they're all forgotten.
const max_remembered = 4096
const slot_count = 4 * max_remembered

// `bytes` is the tail, padded with zeros. It ends in a newline, so the padding is never mistaken
// for a part of it.
type Short { bytes: [u64; 4], tail: Tail }

// A slot has a position in `shorts`. The first of those matches no tail, and marks a free slot.
pub type Tails {
  slots: [u16; slot_count],
  shorts: List<Short>,
  long_names: Names,
  longs: List<Tail>,
}

pub fn Tails.new() -> Tails {
  unused = Short { bytes: [0; 4], tail: no_words }
  Tails { slots: [0; slot_count], shorts: [unused], long_names: Names.new(), longs: [] }
}

// Returns the tail that takes up the first `size` bytes of `text`.
pub inline fn Tails.at_start(edit self, text: [u8], size: Int) -> Tail {
  require text.size >= max_short_tail, size > 0

  if size > max_short_tail { return @long(text[..size]) }
  bytes = padded(text, size)
  var at = home(bytes)
  loop {
    known = @shorts[@slots[at]]
    difference = (known.bytes[0] ^ bytes[0])
      | (known.bytes[1] ^ bytes[1])
      | (known.bytes[2] ^ bytes[2])
      | (known.bytes[3] ^ bytes[3])
    if difference == 0 { return known.tail }
    if @slots[at] == 0 { return @add_short(text, size) }
    at = (at + 1) % slot_count
  }
}

fn Tails.add_short(edit self, text: [u8], size: Int) -> Tail {
  if @shorts.size > max_remembered {
    @slots.fill(0)
    @shorts.truncate(1)
  }

  short = Short { bytes: padded(text, size), tail: split(text[..size]) }
  var at = home(short.bytes)
  while @slots[at] != 0 { at = (at + 1) % slot_count }
  @slots[at] = u16(@shorts.size)
  @shorts.push(short)
  short.tail
}

fn Tails.long(edit self, text: [u8]) -> Tail {
  if @longs.size > max_remembered { (@long_names, @longs) = (Names.new(), []) }
  number = @long_names.number(text)
  if number == @longs.size { @longs.push(split(text)) }
  @longs[number]
}

inline fn padded(text: [u8], size: Int) -> [u64; 4] {
  [
    first_bytes(text.load_le64(0), size),
    first_bytes(text.load_le64(8), size - 8),
    first_bytes(text.load_le64(16), size - 16),
    first_bytes(text.load_le64(24), size - 24),
  ]
}

inline fn home(bytes: [u64; 4]) -> Int {
  Int(mix(bytes[0] +% bytes[2], bytes[1] +% bytes[3]) % slot_count)
}

fn split(text: [u8]) -> Tail {
  var tail = no_words
  for word in text.words() {
    tail.size += 1
    if tail.size > tail.words.size { break }
    tail.words[tail.size - 1] = Words.number(word)
  }

  tail
}
