// The names of functions, types, fields, owners, checkpoints and places in the source.
import printf
import ./names { Names }
import ./spellings { Spellings }

pub type Word = distinct u32

// The table begins with the words that mean something to us, so that their numbers are constants.
// No line can spell the first.
const known_spellings: List<Text> = ["\n", "caller", "to", "from"]
pub const no_word = Word(0)
pub const caller_word = Word(1)
pub const to_word = Word(2)
pub const from_word = Word(3)

// Every parser numbers its words here. Which one gets to a word first can differ from run to run,
// so nothing that's printed may depend on the order of the numbers.
pub locked port Words = WordTable { number, number_each, text }

default Words = WordTable.new()

pub type WordTable { names: Names }

pub fn WordTable.new() -> WordTable {
  var names = Names.new()
  for spelling in known_spellings { _ = names.number(spelling) }
  WordTable { names }
}

pub fn WordTable.number(edit self, spelling: [u8]) -> Word { Word(@names.number(spelling)) }

pub fn WordTable.number_each(edit self, spellings: Spellings) -> List<Word> {
  var words = List<Word>()
  words.reserve(spellings.keys.size)
  @names.number_each(spellings, number => words.push(Word(number)))
  words
}

pub fn WordTable.text(self, word: Word) -> Text { printable(@names.spelling(u32(word))) }

pub fn printable(bytes: [u8]) -> Text { printf.replace_control_chars(bytes.utf8_lossy()) }
