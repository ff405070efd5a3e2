// The plain parser, which turns one line into one event.
import /src/events { Address, Mistake, Vocabulary, Word, no_word }

pub type Direction = to | from

pub type Event =
  | blank
  | call(function: Word)
  | leave(function: Word)
  | new(object: Address, type_name: Word, site: Word)
  | retain(object: Address, site: Word)
  | release(object: Address, site: Word)
  | store(holder: Address, field: Word, object: Address, site: Word)
  | root(name: Word, object: Address, site: Word)
  | free(object: Address, site: Word)
  | caller_handover(object: Address, direction: Direction, site: Word)
  | owner_handover(object: Address, direction: Direction, owner: Word, site: Word)
  | checkpoint(name: Word)
  | invalid(Mistake)

pub fn parse_line(line: [u8], edit names: Vocabulary) -> Event {
  words = line.words().list()
  if words.is_empty() or words[0].starts_with("#") { return :blank }
  keyword = words[0]
  if keyword == "retain" {
    if not 2 <= words.size <= 3 { return :invalid(:retain) }
    :retain(names.address(words[1]), optional(words, 2, edit names))
  } else if keyword == "release" {
    if not 2 <= words.size <= 3 { return :invalid(:release) }
    :release(names.address(words[1]), optional(words, 2, edit names))
  } else if keyword == "call" {
    if words.size != 2 { return :invalid(:call) }
    :call(names.word(words[1]))
  } else if keyword == "return" {
    if words.size > 2 { return :invalid(:leave) }
    :leave(optional(words, 1, edit names))
  } else if keyword == "store" {
    if not 4 <= words.size <= 5 { return :invalid(:store) }
    holder = names.address(words[1])
    :store(holder, names.word(words[2]), names.address(words[3]), optional(words, 4, edit names))
  } else if keyword == "new" {
    if not 3 <= words.size <= 4 { return :invalid(:new) }
    :new(names.address(words[1]), names.word(words[2]), optional(words, 3, edit names))
  } else if keyword == "free" {
    if not 2 <= words.size <= 3 { return :invalid(:free) }
    :free(names.address(words[1]), optional(words, 2, edit names))
  } else if keyword == "root" {
    if not 3 <= words.size <= 4 { return :invalid(:root) }
    :root(names.word(words[1]), names.address(words[2]), optional(words, 3, edit names))
  } else if keyword == "handover" {
    handover(words, edit names) else :invalid(:handover)
  } else if keyword == "checkpoint" {
    if words.size > 2 { return :invalid(:checkpoint) }
    :checkpoint(optional(words, 1, edit names))
  } else {
    :invalid(:unknown)
  }
}

fn handover(words: [[u8]], edit names: Vocabulary) -> Event? {
  if not 4 <= words.size <= 5 or (words[2] != "to" and words[2] != "from") { return none }
  direction: Direction = if words[2] == "to" { :to } else { :from }
  object = names.address(words[1])
  site = optional(words, 4, edit names)
  if words[3] == "caller" { return :caller_handover(object, direction, site) }
  :owner_handover(object, direction, names.word(words[3]), site)
}

fn optional(words: [[u8]], at: Size, edit names: Vocabulary) -> Word {
  if at < words.size { names.word(words[at]) } else { no_word }
}
