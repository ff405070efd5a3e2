// Finds where lines and words end. One pass over the text, 64 bytes at a time, notes each newline
// and each space as a bit, and the parser then reads those.
import masks

const block_size = 64

// A text has to be followed by this many bytes, of any value, since it's read in whole blocks.
pub const padding = 2 * block_size

// A number that's loaded from any bit on has at least this many bits of the bitmap.
const window = 56

pub type Splitter { newlines: List<u8> = [], spaces: List<u8> = [] }

pub fn Splitter.new() -> Splitter { Splitter {} }

pub simd fn Splitter.scan(edit self, padded: [u8]) {
  blocks = padded.size / block_size
  @newlines.grow_to(8 * blocks, 0)
  @spaces.grow_to(8 * blocks, 0)
  edit newlines = @newlines[..8 * blocks]
  edit spaces = @spaces[..8 * blocks]
  for i in 0..blocks {
    block = padded[i * block_size..(i + 1) * block_size]
    newlines.store_le64(8 * i, masks.bitmask_x64(k => block[k] == '\n'))
    spaces.store_le64(8 * i, masks.bitmask_x64(k => block[k].is_space()))
  }
}

// Returns the position of the first newline from `from` on. The text has to have one.
pub inline fn Splitter.line_end(self, from: Size) -> Size {
  var at = from
  while bits_from(@newlines, at) == 0 { at += window }
  at + masks.first_set_bit(bits_from(@newlines, at))
}

// Returns how many bytes come before the next space or newline, and may give 64 for over 56.
pub inline fn Splitter.word_size(self, at: Size) -> Int {
  masks.first_set_bit(bits_from(@spaces, at))
}

inline fn bits_from(bitmap: [u8], at: Size) -> u64 { bitmap.load_le64(at / 8) >> (at % 8) }
