// The plain parser, which turns one line into one event.
import ./findings { Name }

pub type Direction = to | from

pub type Event =
  | blank
  | call(function: Name)
  | leave(function: Name, returned: Name?)
  | new(object: Name, type_name: Name, site: Name)
  | retain(object: Name, site: Name)
  | release(object: Name, site: Name)
  | store(holder: Name, field: Name, object: Name, site: Name)
  | root(name: Name, object: Name, site: Name)
  | free(object: Name, site: Name)
  | caller_handover(object: Name, direction: Direction, site: Name)
  | owner_handover(object: Name, direction: Direction, owner: Name, site: Name)
  | checkpoint(name: Name)
  | invalid(expected: Text)

pub fn parse_line(line: [u8]) -> Event {
  words = line.words().list()
  if words.is_empty() or words[0].starts_with("#") { return :blank }
  keyword = words[0]
  if keyword == "retain" {
    if not 2 <= words.size <= 3 { return :invalid("retain OBJECT [SITE]") }
    :retain(object_name(words[1]), optional(words, 2))
  } else if keyword == "release" {
    if not 2 <= words.size <= 3 { return :invalid("release OBJECT [SITE]") }
    :release(object_name(words[1]), optional(words, 2))
  } else if keyword == "call" {
    if words.size != 2 { return :invalid("call FUNCTION") }
    :call(words[1])
  } else if keyword == "return" {
    if words.size > 3 { return :invalid("return [FUNCTION [RESULT]]") }
    :leave(optional(words, 1), words.get(2).map(word => object_name(word)))
  } else if keyword == "store" {
    if not 4 <= words.size <= 5 { return :invalid("store HOLDER FIELD OBJECT [SITE]") }
    holder = object_name(words[1])
    :store(holder, words[2], object_name(words[3]), optional(words, 4))
  } else if keyword == "new" {
    if not 3 <= words.size <= 4 { return :invalid("new OBJECT TYPE [SITE]") }
    :new(object_name(words[1]), words[2], optional(words, 3))
  } else if keyword == "free" {
    if not 2 <= words.size <= 3 { return :invalid("free OBJECT [SITE]") }
    :free(object_name(words[1]), optional(words, 2))
  } else if keyword == "root" {
    if not 3 <= words.size <= 4 { return :invalid("root NAME OBJECT [SITE]") }
    :root(words[1], object_name(words[2]), optional(words, 3))
  } else if keyword == "handover" {
    handover(words) else :invalid("handover OBJECT to|from caller|OWNER [SITE]")
  } else if keyword == "checkpoint" {
    if words.size > 2 { return :invalid("checkpoint [NAME]") }
    :checkpoint(optional(words, 1))
  } else {
    :invalid("call, return, new, retain, release, store, root, free, handover or checkpoint")
  }
}

fn handover(words: [[u8]]) -> Event? {
  if not 4 <= words.size <= 5 or (words[2] != "to" and words[2] != "from") { return none }
  direction: Direction = if words[2] == "to" { :to } else { :from }
  object = object_name(words[1])
  site = optional(words, 4)
  if words[3] == "caller" { return :caller_handover(object, direction, site) }
  :owner_handover(object, direction, words[3], site)
}

fn optional(words: [[u8]], at: Size) -> Name {
  if at < words.size { words[at] } else { [] }
}

fn object_name(word: [u8]) -> Name {
  if word == "null" or word == "(nil)" or word == "0x0" { [] } else { word }
}
