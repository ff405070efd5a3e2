// The log's format. Each line becomes one event, in which every word is a number.
import printf
import ./names { Names }
import ./splitter { Line, split }

// The name of an object. It can be used again once the object is freed.
pub type Address = distinct u32

// The name of a function, a type, a field, an owner, a checkpoint or a place in the source.
pub type Word = distinct u32

// Both tables begin with the words that mean something to us, so that their numbers are constants.
const null_spellings: List<Text> = ["null", "(nil)", "0x0"]
pub const null = Address(0)
pub const no_word = Word(0)
const caller = Word(1)

pub type Direction = to | from

pub type Event =
  | blank
  | call(function: Word)
  | leave(function: Word)
  | new(object: Address, type_name: Word, site: Word)
  | retain(object: Address, site: Word)
  | release(object: Address, site: Word)
  | store(holder: Address, field: Word, object: Address, site: Word)
  | root(name: Word, object: Address, site: Word)
  | free(object: Address, site: Word)
  | caller_handover(object: Address, direction: Direction, site: Word)
  | owner_handover(object: Address, direction: Direction, owner: Word, site: Word)
  | checkpoint(name: Word)
  | invalid(Mistake)

// A line that has no form is `unknown`. The others are misuses of the form with that name.
pub table Mistake | expected: Str {
  unknown         | "call, return, new, retain, release, store, root, free, handover or checkpoint"
  call            | "call FUNCTION"
  leave           | "return [FUNCTION]"
  new             | "new OBJECT TYPE [SITE]"
  retain          | "retain OBJECT [SITE]"
  release         | "release OBJECT [SITE]"
  store           | "store HOLDER FIELD OBJECT [SITE]"
  root            | "root NAME OBJECT [SITE]"
  free            | "free OBJECT [SITE]"
  handover        | "handover OBJECT to|from caller|OWNER [SITE]"
  checkpoint      | "checkpoint [NAME]"
}

// Objects have a table of their own, so that the one for the other words stays in the cache.
pub type Vocabulary { addresses: Names, words: Names }

pub fn Vocabulary.new() -> Vocabulary {
  var vocabulary = Vocabulary { addresses: Names.new(), words: Names.new() }
  for spelling in null_spellings { _ = vocabulary.address(spelling) }
  _ = vocabulary.word("\n")  // This is no_word, which no line can spell.
  _ = vocabulary.word("caller")
  vocabulary
}

pub fn Vocabulary.address_text(self, address: Address) -> Text {
  printable(@addresses.spelling(u32(address)))
}

pub fn Vocabulary.text(self, word: Word) -> Text { printable(@words.spelling(u32(word))) }

fn printable(bytes: [u8]) -> Text { printf.replace_control_chars(bytes.utf8_lossy()) }

// Adds an event for each line. Every line has to end with a newline.
pub fn Vocabulary.parse(edit self, text: [u8], edit events: List<Event>) {
  lines = split(text)
  for at in 0..lines.size() { events.push(@event(lines.line(at))) }
}

fn Vocabulary.event(edit self, line: Line) -> Event {
  if line.size() == 0 { return :blank }
  keyword = line.word(0)
  if keyword == "retain" {
    if not 2 <= line.size() <= 3 { return :invalid(:retain) }
    :retain(@address(line.word(1)), @optional(line, 2))
  } else if keyword == "release" {
    if not 2 <= line.size() <= 3 { return :invalid(:release) }
    :release(@address(line.word(1)), @optional(line, 2))
  } else if keyword == "call" {
    if line.size() != 2 { return :invalid(:call) }
    :call(@word(line.word(1)))
  } else if keyword == "return" {
    if line.size() > 2 { return :invalid(:leave) }
    :leave(@optional(line, 1))
  } else if keyword == "store" {
    if not 4 <= line.size() <= 5 { return :invalid(:store) }
    :store(@address(line.word(1)), @word(line.word(2)), @address(line.word(3)), @optional(line, 4))
  } else if keyword == "new" {
    if not 3 <= line.size() <= 4 { return :invalid(:new) }
    :new(@address(line.word(1)), @word(line.word(2)), @optional(line, 3))
  } else if keyword == "free" {
    if not 2 <= line.size() <= 3 { return :invalid(:free) }
    :free(@address(line.word(1)), @optional(line, 2))
  } else if keyword == "root" {
    if not 3 <= line.size() <= 4 { return :invalid(:root) }
    :root(@word(line.word(1)), @address(line.word(2)), @optional(line, 3))
  } else if keyword == "handover" {
    @handover(line) else :invalid(:handover)
  } else if keyword == "checkpoint" {
    if line.size() > 2 { return :invalid(:checkpoint) }
    :checkpoint(@optional(line, 1))
  } else if keyword.starts_with("#") {
    :blank
  } else {
    :invalid(:unknown)
  }
}

fn Vocabulary.handover(edit self, line: Line) -> Event? {
  if not 4 <= line.size() <= 5 { return none }
  direction: Direction = if line.word(2) == "to" {
    :to
  } else if line.word(2) == "from" {
    :from
  } else {
    return none
  }

  object = @address(line.word(1))
  party = @word(line.word(3))
  site = @optional(line, 4)
  if party == caller { return :caller_handover(object, direction, site) }
  :owner_handover(object, direction, party, site)
}

pub fn Vocabulary.address(edit self, spelling: [u8]) -> Address {
  number = @addresses.number(spelling)
  if number < null_spellings.size { null } else { Address(number) }
}

pub fn Vocabulary.word(edit self, spelling: [u8]) -> Word { Word(@words.number(spelling)) }

fn Vocabulary.optional(edit self, line: Line, at: Size) -> Word {
  if at < line.size() { @word(line.word(at)) } else { no_word }
}
