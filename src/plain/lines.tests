// The plain parser, which turns one line into one event.
import /src/addresses { Address, Addresses }
import /src/batch { Mistake }
import /src/words { Word, Words, no_word }

pub type Direction = to | from

pub type Event =
  | blank
  | call(function: Word)
  | leave(function: Word)
  | new(object: Address, type_name: Word, site: Word)
  | retain(object: Address, site: Word)
  | release(object: Address, site: Word)
  | store(holder: Address, field: Word, object: Address, site: Word)
  | root(name: Word, object: Address, site: Word)
  | free(object: Address, site: Word)
  | caller_handover(object: Address, direction: Direction, site: Word)
  | owner_handover(object: Address, direction: Direction, owner: Word, site: Word)
  | checkpoint(name: Word)
  | invalid(Mistake)

pub fn parse_line(line: [u8]) -> Event {
  words = line.words().list()
  if words.is_empty() or words[0].starts_with("#") { return :blank }
  keyword = words[0]
  if keyword == "retain" {
    if not 2 <= words.size <= 3 { return :invalid(:retain) }
    :retain(Addresses.number(words[1]), optional(words, 2))
  } else if keyword == "release" {
    if not 2 <= words.size <= 3 { return :invalid(:release) }
    :release(Addresses.number(words[1]), optional(words, 2))
  } else if keyword == "call" {
    if words.size != 2 { return :invalid(:call) }
    :call(Words.number(words[1]))
  } else if keyword == "return" {
    if words.size > 2 { return :invalid(:leave) }
    :leave(optional(words, 1))
  } else if keyword == "store" {
    if not 4 <= words.size <= 5 { return :invalid(:store) }
    holder = Addresses.number(words[1])
    :store(holder, Words.number(words[2]), Addresses.number(words[3]), optional(words, 4))
  } else if keyword == "new" {
    if not 3 <= words.size <= 4 { return :invalid(:new) }
    :new(Addresses.number(words[1]), Words.number(words[2]), optional(words, 3))
  } else if keyword == "free" {
    if not 2 <= words.size <= 3 { return :invalid(:free) }
    :free(Addresses.number(words[1]), optional(words, 2))
  } else if keyword == "root" {
    if not 3 <= words.size <= 4 { return :invalid(:root) }
    :root(Words.number(words[1]), Addresses.number(words[2]), optional(words, 3))
  } else if keyword == "handover" {
    handover(words) else :invalid(:handover)
  } else if keyword == "checkpoint" {
    if words.size > 2 { return :invalid(:checkpoint) }
    :checkpoint(optional(words, 1))
  } else {
    :invalid(:unknown)
  }
}

fn handover(words: [[u8]]) -> Event? {
  if not 4 <= words.size <= 5 or (words[2] != "to" and words[2] != "from") { return none }
  direction: Direction = if words[2] == "to" { :to } else { :from }
  object = Addresses.number(words[1])
  site = optional(words, 4)
  if words[3] == "caller" { return :caller_handover(object, direction, site) }
  :owner_handover(object, direction, Words.number(words[3]), site)
}

fn optional(words: [[u8]], at: Size) -> Word {
  if at < words.size { Words.number(words[at]) } else { no_word }
}
