// Gives each distinct word a small number, so that the replay can index arrays and never compares
// text.

const initial_slots = 64

// The first 16 bytes of a word are stored in the table itself. Addresses are shorter than that, so
// looking one up touches a single slot and nothing else.
const inline_bytes = 16

// A slot of size 0 is free, since a word is never empty.
type Slot { low: u64 = 0, high: u64 = 0, size: u32 = 0, number: u32 = 0 }

// An open-addressing table. The number of slots is a power of two, and at most half are in use.
pub type Names {
  slots: List<Slot>,
  spellings: List<u8>,  // All of the words, end to end.
  starts: List<Size>,   // Where each word starts, and then where the last one ends.
}

pub fn Names.new() -> Names {
  Names { slots: List.filled(initial_slots, Slot {}), spellings: [], starts: [0] }
}

pub fn Names.size(self) -> Int { @starts.size - 1 }

pub fn Names.spelling(self, number: u32) -> [u8] {
  @spellings[@starts[number]..@starts[Int(number) + 1]]
}

// Words are numbered from 0, in the order that they're first seen.
pub fn Names.number(edit self, word: [u8]) -> u32 {
  require word.size > 0

  low = word.load_le64_padded()
  high = high_half(word)
  var at = @home(word)
  while @slots[at].size != 0 {
    slot = @slots[at]
    if slot.low == low and slot.high == high and slot.size == stored_size(word) {
      if word.size <= inline_bytes or @spelling(slot.number) == word { return slot.number }
    }

    at = (at + 1) & (@slots.size - 1)
  }

  number = u32(@size())
  @slots[at] = Slot { low, high, size: stored_size(word), number }
  @spellings.extend(word)
  @starts.push(@spellings.size)
  if @size() > @slots.size / 2 { @grow() }
  number
}

pub inline fn Names.prefetch(self, word: [u8]) { @slots.prefetch(@home(word)) }

fn Names.grow(edit self) {
  smaller = replace(edit @slots, List.filled(2 * @slots.size, Slot {}))
  for slot in smaller {
    if slot.size == 0 { continue }
    var at = @home(@spelling(slot.number))
    while @slots[at].size != 0 { at = (at + 1) & (@slots.size - 1) }
    @slots[at] = slot
  }
}

inline fn Names.home(self, word: [u8]) -> Int {
  var hash = mix(word.load_le64_padded())
  for at in 8..word.size by 8 { hash = mix(hash ^ word[at..].load_le64_padded()) }
  Int(hash & u64(@slots.size - 1))
}

inline fn high_half(word: [u8]) -> u64 {
  if word.size > 8 { word[8..].load_le64_padded() } else { 0 }
}

// Long words are told apart by their spelling, so they can all share one size.
inline fn stored_size(word: [u8]) -> u32 { u32(min(word.size, inline_bytes + 1)) }

// The factor is 2^64 over the golden ratio.
inline fn mix(bits: u64) -> u64 {
  factor = u64(0x9e37_79b9_7f4a_7c15)
  (bits *% factor) ^ bits.mul_high(factor)
}
