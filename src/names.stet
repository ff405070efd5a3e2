// Gives each distinct word a small number, so that the replay can index arrays and never compares
// text.
import ./spellings { Key, Spellings }

const initial_slots = 64

// An open-addressing table. The number of slots is a power of two, and at most half are in use. A
// free slot is 0. The low bits of another are a word's number plus 1, and the bits that numbers
// don't need yet are from its hash, so that a search seldom looks at the wrong word.
pub type Names { slots: List<u32>, spellings: Spellings, scratch: Spellings }

pub fn Names.new() -> Names {
  Names {
    slots: List.filled(initial_slots, u32(0)),
    spellings: Spellings.new(),
    scratch: Spellings.new(),
  }
}

pub fn Names.size(self) -> Int { @spellings.keys.size }

pub fn Names.spelling(self, number: u32) -> List<u8> { @spellings.word(number) }

// Words are numbered from 0, in the order that they're first seen.
pub fn Names.number(edit self, word: [u8]) -> u32 {
  require word.size > 0

  var words = replace(edit @scratch, Spellings.new())
  words.clear()
  words.add(word)
  number = @number_of(words, words.keys[0])
  @scratch = words
  number
}

// The numbers of a list of words, apart from those that had none when they were looked up.
pub type Found { numbers: List<u32> = [], pub readonly missing: Spellings = Spellings.new() }

const no_number = u32.max_value()

pub fn Found.nothing() -> Found { Found {} }

pub inline fn Found.number(self, at: Size) -> u32? {
  if @numbers[at] == no_number { none } else { @numbers[at] }
}

pub fn Found.missing_word(self, at: Size) -> List<u8> {
  require @number(at) is none

  @missing.word(@numbers[..at].count(number => number == no_number))
}

// Returns every word's number, given those of the missing words.
pub inline fn Found.complete<T>(self, added: [u32], convert: fn(u32) -> T) -> List<T> {
  if added.is_empty() { return @numbers.map(convert) }
  var used = 0
  @numbers.map(
    number => convert(
      if number == no_number { added[replace(edit used, used + 1)] } else { number }
    )
  )
}

// This changes nothing, so several cores can do it at once.
pub fn Names.find_each(self, words: Spellings) -> Found {
  @prefetch(words)
  var missing = Spellings.new()
  numbers = words.keys.map(key => {
    number = @search(words, key).number
    if number == no_number { missing.add_from(words, key) }
    number
  })

  Found { numbers, missing }
}

pub fn Names.number_each(edit self, words: Spellings) -> List<u32> {
  for key in words.keys { @slots.prefetch(@home(key.hash())) }
  words.keys.map(key => @number_of(words, key))
}

// The table outgrows the cache, so this fetches what the searches will read, many lines at once.
inline fn Names.prefetch(self, words: Spellings) {
  for key in words.keys { @slots.prefetch(@home(key.hash())) }
  for key in words.keys {
    @spellings.keys.prefetch(Int(@slots[@home(key.hash())] & @number_bits()) - 1)
  }
}

inline fn Names.number_of(edit self, words: Spellings, key: Key) -> u32 {
  Search { number, at } = @search(words, key)
  if number == no_number { @add(at, words, key) } else { number }
}

// A search ends at its word's slot, or at a free one.
type Search { number: u32, at: Int }

inline fn Names.search(self, words: Spellings, key: Key) -> Search {
  hash = key.hash()
  var at = @home(hash)
  while @slots[at] != 0 {
    untagged = @slots[at] ^ @tag(hash)
    if untagged <= @number_bits() and @spellings.has_at(untagged - 1, words, key) {
      return Search { number: untagged - 1, at }
    }

    at = (at + 1) & (@slots.size - 1)
  }

  Search { number: no_number, at }
}

fn Names.add(edit self, at: Int, words: Spellings, key: Key) -> u32 {
  @spellings.add_from(words, key)
  @slots[at] = @tag(key.hash()) | u32(@size())
  if @size() > @slots.size / 2 { @grow() }
  u32(@size() - 1)
}

fn Names.grow(edit self) {
  size = 2 * @slots.size
  @slots = []  // The keys are enough to fill the new table, so the old one can go first.
  @slots = List.filled(size, u32(0))
  for number, key in @spellings.keys {
    var at = @home(key.hash())
    while @slots[at] != 0 { at = (at + 1) & (size - 1) }
    @slots[at] = @tag(key.hash()) | u32(number + 1)
  }
}

inline fn Names.home(self, hash: u64) -> Int { Int(hash >> 1) & (@slots.size - 1) }
inline fn Names.number_bits(self) -> u32 { u32.wrap(@slots.size - 1) }
inline fn Names.tag(self, hash: u64) -> u32 { u32(hash >> 32) & ~@number_bits() }
