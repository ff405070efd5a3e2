// A line's tail is what follows its keyword and its objects, such as " to caller row.c:24\n". A
// program prints only so many of those, so each is split and numbered once, and then remembered.
import masks
import ./spellings { first_bytes, quick_hash }
import ./words { Word, Words, no_word }

// A valid tail has at most three words, so `size` stops at four. Missing words are no_word.
pub data Tail { words: [Word; 3], size: u32 }

// When this many are remembered, they're all forgotten.
const max_remembered = 1 << 16

// Most are also in a quicker table, unless they're too long or it has no room for them. Each has
// two slots to choose from.
const max_quick_size = 64
const slot_bits = 14
const slot_count = 1 << slot_bits

type Quick { bytes: [u8; max_quick_size], tail: Tail }

// A slot has a position in `quick`. The first of those has no newline, so it matches no tail.
pub type Tails { slots: [u16; slot_count], quick: List<Quick>, all: Map<List<u8>, Tail> }

const no_words = Tail { words: [no_word; 3], size: 0 }

pub fn Tails.new() -> Tails {
  unused = Quick { bytes: [0; max_quick_size], tail: no_words }
  Tails { slots: [0; slot_count], quick: [unused], all: Map() }
}

// Looks in the quick table for the tail that takes up the first `size` bytes of `text`.
pub inline fn Tails.find(self, text: [u8], size: Int) -> read Tail? {
  require text.size >= max_quick_size

  if not 0 < size <= max_quick_size { return none }
  slot = home(text, size)
  first = @quick[@slots[slot]]
  if first.matches(text, size) { return first.tail }
  second = @quick[@slots[slot ^ 1]]
  if second.matches(text, size) { second.tail } else { none }
}

// A tail has one newline, so one that begins with all of another is the same.
inline fn Quick.matches(self, text: [u8], size: Int) -> Bool {
  claim if 0 <= size <= max_quick_size <= text.size {
    result == every at in 0..size { text[at] == @bytes[at] }
  }

  if size <= 32 {
    return (~masks.bitmask_x32(k => text[k] == @bytes[k])).trailing_zeros() >= size
  }

  masks.first_set_bit(~masks.bitmask_x64(k => text[k] == @bytes[k])) >= size
}

// A tail that ends before its line does has no newline, so `find` never takes it for another.
pub fn Tails.find_or_add(edit self, text: [u8], size: Int) -> Tail {
  if @all.get(text[..size]) is some(known) { return known }
  if @all.size == max_remembered { self = Tails.new() }
  tail = split(text[..size])
  @all[text[..size]] = tail
  if size <= max_quick_size and @quick.size < slot_count / 2 { @add_quick(text, size, tail) }
  tail
}

fn Tails.add_quick(edit self, text: [u8], size: Int, tail: Tail) {
  first = home(text, size)
  slot = if @slots[first] == 0 { first } else { first ^ 1 }
  if @slots[slot] != 0 { return }
  @slots[slot] = u16(@quick.size)
  var bytes = [u8(0); max_quick_size]
  bytes[..size].copy_from(text[..size])
  @quick.push(Quick { bytes, tail })
}

// This only looks at the first 8 bytes and the last 16, which have a site's file and line.
inline fn home(text: [u8], size: Int) -> Size {
  words = if size <= 24 {
    (
      first_bytes(text.load_le64(0), size),
      first_bytes(text.load_le64(8), size - 8),
      first_bytes(text.load_le64(16), size - 16),
    )
  } else {
    (text.load_le64(0), text.load_le64(size - 16), text.load_le64(size - 8))
  }

  quick_hash(words.0 +% words.1.rotate_left(5) +% words.2.rotate_left(11), slot_bits)
}

fn split(text: [u8]) -> Tail {
  var tail = no_words
  for word in text.words() {
    tail.size += 1
    if tail.size > tail.words.size { break }
    tail.words[tail.size - 1] = Words.number(word)
  }

  tail
}
