// Finds where lines and words end, by looking at many bytes at once.
import masks

// The parser looks at this many bytes from the start of a line, however short that is. So a text
// has to be followed by as many, of any value.
pub const padding = 128

// Returns the size of the first line with its newline, or more than `padding` if it's longer than
// that.
pub inline fn line_size(text: [u8]) -> Int {
  require text.size == padding
  claim 0 < result <= padding + 1, every at in 0..result - 1 { text[at] != '\n' }
  claim result > padding or text[result - 1] == '\n'

  first = masks.bitmask_x64(k => text[k] == '\n')
  if first != 0 { return masks.first_set_bit(first) + 1 }
  64 + masks.first_set_bit(masks.bitmask_x64(k => text[64 + k] == '\n')) + 1
}

// Returns how many of the first 32 bytes come before a space or a control character.
pub inline fn printable_size(text: [u8]) -> Int {
  require text.size >= 32

  masks.bitmask_x32(k => text[k] <= ' ').trailing_zeros()
}

// Returns how many of the first 32 bytes come before one that isn't a space or a tab.
pub inline fn indentation(text: [u8]) -> Int {
  require text.size >= 32
  claim 0 <= result <= 32, every at in 0..result { text[at] is ' ' | '\t' }

  (~masks.bitmask_x32(k => text[k] == ' ' or text[k] == '\t')).trailing_zeros()
}
