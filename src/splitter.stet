// Finds where lines and words end, by looking at many bytes at once.
import masks

const block_size = 64

// Lines are found this many bytes at a time, so that they're parsed while they're still in the
// cache.
pub const section_size = 4096

// The parser looks at this many bytes from the start of a line, however short that is.
pub const window_size = 128

// A text has to be followed by this many bytes, of any value, so that every section can be read
// whole.
pub const padding = section_size + window_size

pub type LineEnds = [u16; section_size + block_size]

pub const no_line_ends: LineEnds = [0; section_size + block_size]

// Lists the newlines in the first `size` bytes, and returns how many there are.
pub simd fn find_line_ends(padded: [u8], size: Size, edit ends: LineEnds) -> Size {
  require size <= section_size, padded.size == padding

  var count: Size = 0
  for at in 0..size by block_size {
    block = padded[at..at + block_size]
    var newlines = masks.bitmask_x64(k => block[k] == '\n')
    edit found = ends[count..count + block_size]
    count += newlines.count_ones()

    // Few blocks have more than this. Writing some that are wrong costs less than a loop's branch.
    for k in 0..4 { found[k] = take_first(edit newlines, at) }
    var k = 4
    while newlines != 0 {
      for more in 0..4 { found[k + more] = take_first(edit newlines, at) }
      k += 4
    }
  }

  while count > 0 and ends[count - 1] >= size { count -= 1 }
  count
}

inline fn take_first(edit bits: u64, offset: Int) -> u16 {
  first = masks.first_set_bit(bits)
  bits = masks.clear_first_set_bit(bits)
  u16(offset + first)
}

// Returns how many of the first 32 bytes come before a space or a control character, or 64 if all
// do.
pub inline fn printable_size(text: [u8]) -> Int {
  require text.size >= 32

  masks.first_set_bit(masks.bitmask_x32(k => text[k] <= ' '))
}

// Returns how many of the first 32 bytes are spaces and tabs.
pub inline fn indentation(text: [u8]) -> Int {
  require text.size >= 32

  masks.first_set_bit(~u64(masks.bitmask_x32(k => text[k] == ' ' or text[k] == '\t')))
}
