// Splits text into lines and words, 64 bytes at a time, with no allocation for each line.
import masks

const block_size = 64

// One line's words. `edges` has where each starts and ends in the text.
pub type Line { text: [u8], edges: [Size] }

pub inline fn Line.size(self) -> Int { @edges.size / 2 }
pub inline fn Line.word(self, at: Size) -> [u8] { @text[@edges[2 * at]..@edges[2 * at + 1]] }

// `starts` has the first edge of each line, and then the number of edges.
pub type Lines { text: [u8], edges: List<Size>, starts: List<Size> }

pub fn Lines.size(self) -> Int { @starts.size - 1 }

pub inline fn Lines.line(self, at: Size) -> Line {
  Line { text: @text, edges: @edges[@starts[at]..@starts[at + 1]] }
}

pub simd fn split(text: [u8]) -> Lines {
  require text.is_empty() or text.last() == '\n'

  var lines = Lines { text, edges: [], starts: [0] }, at: Size = 0
  while at + block_size <= text.size {
    lines.scan_block(text[at..at + block_size], at)
    at += block_size
  }

  var padded = [u8(' '); block_size]
  padded[..text.size - at].copy_from(text[at..])
  lines.scan_block(padded, at)
  lines
}

inline fn Lines.scan_block(edit self, block: [u8], at: Size) {
  require block.size == block_size

  // An odd number of edges so far means that the last block ended inside a word.
  in_word = ~masks.bitmask_x64(k => block[k].is_space())
  var edges = in_word ^ ((in_word <<% 1) | u64(@edges.size % 2))

  var newlines = masks.bitmask_x64(k => block[k] == '\n')
  while newlines != 0 {
    through_newline = newlines ^ (newlines - 1)
    @starts.push(@edges.size + (edges & through_newline).count_ones())
    newlines = masks.clear_first_set_bit(newlines)
  }

  while edges != 0 {
    @edges.push(at + masks.first_set_bit(edges))
    edges = masks.clear_first_set_bit(edges)
  }
}
