// The names of functions, types, fields, owners, checkpoints and places in the source.
import printf
import ./names { Found, Names }
import ./spellings { Spellings }

pub type Word = distinct u32

// The table begins with the words that mean something to us, so that their numbers are constants.
// No line can spell the first.
const known_spellings: List<Text> = ["\n", "caller", "to", "from"]
pub const no_word = Word(0)
pub const caller_word = Word(1)
pub const to_word = Word(2)
pub const from_word = Word(3)

// Every parser numbers its words here. Which one gets to a word first can differ from run to run,
// so nothing that's printed may depend on the order of the numbers.
pub locked port Words = WordTable { number, find_each, number_each, spelling, text }

default Words = WordTable.new()

pub type WordTable { names: Names }

pub fn WordTable.new() -> WordTable {
  var names = Names.new()
  for spelling in known_spellings { _ = names.number(spelling) }
  WordTable { names }
}

pub fn WordTable.number(edit self, spelling: [u8]) -> Word { Word(@names.number(spelling)) }

pub fn WordTable.find_each(self, spellings: Spellings) -> Found { @names.find_each(spellings) }

pub fn WordTable.number_each(edit self, spellings: Spellings) -> List<u32> {
  @names.number_each(spellings)
}

pub fn WordTable.spelling(self, word: Word) -> List<u8> { @names.spelling(u32(word)) }

pub fn WordTable.text(self, word: Word) -> Text { printable(@spelling(word)) }

// This only keeps other cores waiting if some of the words are new.
pub fn words_of(spellings: Spellings) -> List<Word> {
  if spellings.keys.is_empty() { return [] }
  found = Words.find_each(spellings)
  added = if found.missing.keys.is_empty() { [] } else { Words.number_each(found.missing) }
  found.complete(added, number => Word(number))
}

pub fn printable(bytes: [u8]) -> Text { printf.replace_control_chars(bytes.utf8_lossy()) }
