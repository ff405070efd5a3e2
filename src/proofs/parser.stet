// How the number of lines grows as the parser goes through a text.
part of parser

spec fn is_line(text: [u8], size: Int) -> Bool {
  text.get(size - 1) == '\n' and every at in 0..size - 1 { text[at] != '\n' }
}

proof fn no_more_lines(text: [u8], start: Int, end: Int) {
  require 0 <= start <= end <= text.size, every at in start..end { text[at] != '\n' }
  claim text[..end].count_of('\n') == text[..start].count_of('\n')
}

proof fn one_more_line(text: [u8], start: Int, end: Int) {
  require 0 <= start < end <= text.size,
    text[end - 1] == '\n',
    every at in start..end - 1 { text[at] != '\n' }
  claim text[..end].count_of('\n') == text[..start].count_of('\n') + 1
}
