// The log's format. A line is a keyword, some names of objects and fields, and a tail.
import ./addresses { Addresses }
import ./batch { Action, Batch, Event, Line, Mistake, max_lines, no_result, place_detail }
import ./listing { Listing }
import ./spellings { Key, max_short_bytes }
import ./splitter { indentation, line_size, padding, printable_size }
import ./tails { Tail, Tails }
import ./words { caller_word, from_word, no_word, to_word, words_of }

part proofs/parser

// What a line has between its keyword and its tail.
type Operands = nothing | object | field_and_object | holder_field_and_object

// `least` is how many words the tail needs. All but a call's can have one more.
table Form   | keyword: Str | operands: Operands       | least: u32 | mistake: Mistake {
  call       | "call"       | :nothing                 | 1          | :call
  leave      | "return"     | :nothing                 | 0          | :leave
  retain     | "retain"     | :object                  | 0          | :retain
  release    | "release"    | :object                  | 0          | :release
  new        | "new"        | :object                  | 1          | :new
  free       | "free"       | :object                  | 0          | :free
  store      | "store"      | :holder_field_and_object | 0          | :store
  root       | "root"       | :field_and_object        | 0          | :root
  handover   | "handover"   | :object                  | 2          | :handover
  checkpoint | "checkpoint" | :nothing                 | 0          | :checkpoint
}

// Positions in the batch's lists.
type Named { holder: u16 = 0, field: u16 = 0, object: u16 = 0 }

pub type Parser { tails: Tails, objects: Listing, fields: Listing, results: Listing }

pub fn Parser.new() -> Parser {
  Parser {
    tails: Tails.new(),
    objects: Listing.new(),
    fields: Listing.new(),
    results: Listing.new(),
  }
}

spec fn ends_line(text: [u8], at: Int) -> Bool { at == 0 or text.get(at - 1) == '\n' }

// Fills the batch from some whole lines, which are followed by `padding`. Returns how many bytes it
// took, which is all unless there are too many lines for one batch.
pub fn Parser.parse(edit self, padded: [u8], edit batch: Batch, shows_calls: Bool = false) -> Size {
  require padded.size == padding or padded[padded.size - padding - 1] == '\n'
  claim result + padding <= padded.size, batch.text == padded[..result]

  // No line is cut in two, skipped or counted twice.
  claim ends_line(padded, result), batch.is_counted()

  batch.restart(shows_calls)
  @objects.clear()
  @fields.clear()
  @results.clear()
  var at = @usual_lines(padded, 0, edit batch)
  while at + padding < padded.size and batch.line_count < max_lines {
    invariant at + padding <= padded.size, batch.line_count == padded[..at].count_of('\n')
    invariant batch.line_count < max_lines or ends_line(padded, at)

    end = at + padded[at..].find_or_end('\n')
    proof one_more_line(padded, at, end + 1)
    batch.line_count += 1
    @any_line(padded, at, end, batch.line_count, edit batch)
    at = @usual_lines(padded, end + 1, edit batch)
  }

  batch.end()
  batch.objects = Addresses.find_each(@objects.words)
  batch.fields = words_of(@fields.words)
  batch.results = @results.words
  batch.text = proof_only(padded[..at])
  at
}

// Parses lines up to one that's unusual in any way, and returns where it stopped. This loop makes
// no calls, so that its variables stay in registers.
simd fn Parser.usual_lines(edit self, padded: [u8], from: Size, edit batch: Batch) -> Size {
  proved require from + padding <= padded.size,
    ends_line(padded, padded.size - padding),
    ends_line(padded, from)
  proved require batch.line_count == padded[..from].count_of('\n')
  claim result + padding <= padded.size, batch.line_count == padded[..result].count_of('\n')
  claim batch.line_count < max_lines or ends_line(padded, result)

  var at = from, line = batch.line_count + 1
  while at + padding < padded.size and line <= max_lines {
    // `at` is in line number `line`, at its start or after some of its indentation.
    invariant at + padding <= padded.size, line == padded[..at].count_of('\n') + 1

    spec start = at
    text = padded[at..at + padding]
    head = text.load_le32(0)
    if begins(head, text, "return\n") {
      batch.leave(no_word, line)
      at += 7
    } else if begins(head, text, "call") {
      at += @usual_line(:call, text, line, edit batch) else break
    } else if begins(head, text, "release ") {
      at += @usual_line(:release, text, line, edit batch) else break
    } else if begins(head, text, "retain ") {
      at += @usual_line(:retain, text, line, edit batch) else break
    } else if begins(head, text, "handover") and text[8] == ' ' {
      at += @usual_line(:handover, text, line, edit batch) else break
    } else if begins(head, text, "store ") {
      at += @usual_line(:store, text, line, edit batch) else break
    } else if begins(head, text, "new ") {
      at += @usual_line(:new, text, line, edit batch) else break
    } else if begins(head, text, "free ") {
      at += @usual_line(:free, text, line, edit batch) else break
    } else if begins(head, text, "return") {
      at += @usual_line(:leave, text, line, edit batch) else break
    } else if begins(head, text, "root ") {
      at += @usual_line(:root, text, line, edit batch) else break
    } else if text[0] is ' ' | '\t' {
      at += indentation(text)
      proof no_more_lines(padded, start, at)
      continue
    } else {
      break
    }

    proof one_more_line(padded, start, at)
    line += 1
  }

  batch.line_count = line - 1
  at
}

// `head` is the text's first four bytes, and `start` has four to eight.
inline fn begins(head: u32, text: [u8], start: [u8]) -> Bool {
  head == start.load_le32(0) and text.load_le32(start.size - 4) == start.load_le32(start.size - 4)
}

// Parses a line if its names are short and printable, with one space before each, and its tail is
// in the quick table. All the tails there begin with a space or a newline, so the word before has
// really ended. Returns the line's size.
inline fn Parser.usual_line(
  edit self,
  form: Form,
  text: [u8],
  line: Line,
  edit batch: Batch,
) -> Size? {
  require text.size == padding
  claim if result is some(taken) { is_line(text, taken) }
  claim batch.line_count == old batch.line_count

  size = line_size(text)
  has_holder = form.operands == :holder_field_and_object
  has_field = has_holder or form.operands == :field_and_object
  has_object = form.operands != :nothing
  holder_at = form.keyword.size
  field_at = skip_name(text, holder_at, has_holder) else return none
  if has_holder and text[field_at] != ' ' { return none }
  object_at = skip_name(text, field_at, has_field) else return none
  if has_field and text[object_at] != ' ' { return none }
  tail_at = skip_name(text, object_at, has_object) else return none
  tail = @tails.find(text[tail_at..], size - tail_at) else return none
  if form == :leave and tail.size > 1 { return none }

  var named = Named {}
  if has_holder {
    named.holder = @objects.position(key(text, holder_at, field_at))
  }

  if has_field {
    named.field = @fields.position(key(text, field_at, object_at))
  }

  if has_object {
    named.object = @objects.position(key(text, object_at, tail_at))
  }

  add_line(edit batch, form, named, tail, line)
  size
}

// Goes from the space before a name to the one after it, if the line has that name.
inline fn skip_name(text: [u8], before: Size, has_name: Bool) -> Size? {
  if not has_name { return before }
  size = printable_size(text[before + 1..])
  if 1 <= size <= max_short_bytes { before + 1 + size } else { none }
}

inline fn key(text: [u8], before: Size, end: Size) -> Key {
  Key.at_start(text[before + 1..], end - before - 1)
}

fn Parser.any_line(edit self, text: [u8], start: Size, end: Size, line: Line, edit batch: Batch) {
  var at = start
  keyword = next_word(text[..end], edit at)
  if keyword.is_empty() or keyword[0] == '#' {
    batch.blank_count += 1
    return
  }

  form = Form.all.first_where(form => form.keyword == keyword)
    else return refuse(edit batch, :unknown, line)
  if form == :leave and @return_with_result(text, at, end, line, edit batch) { return }
  named = @any_names(form.operands, text[..end], edit at)
    else return refuse(edit batch, form.mistake, line)
  add_line(edit batch, form, named, @tails.find_or_add(text[at..], end + 1 - at), line)
}

// Returns false unless a return has just a function and a result. A result is no part of the tail,
// since a program prints any number of different ones.
fn Parser.return_with_result(
  edit self,
  text: [u8],
  tail_at: Size,
  end: Size,
  line: Line,
  edit batch: Batch,
) -> Bool {
  var at = tail_at
  _ = next_word(text[..end], edit at)
  tail_size = at - tail_at
  returned = next_word(text[..end], edit at)
  if returned.is_empty() or not next_word(text[..end], edit at).is_empty() { return false }

  function = @tails.find_or_add(text[tail_at..], tail_size).words[0]
  position = if batch.shows_calls { @results.position_of_any(returned) } else { none }
  batch.leave(function, line, position else no_result)
  true
}

fn Parser.any_names(edit self, operands: Operands, text: [u8], edit at: Size) -> Named? {
  var named = Named {}
  if operands == :holder_field_and_object {
    named.holder = try @objects.position_of_any(next_word(text, edit at))
  }

  if operands is :holder_field_and_object | :field_and_object {
    named.field = try @fields.position_of_any(next_word(text, edit at))
  }

  if operands != :nothing {
    named.object = try @objects.position_of_any(next_word(text, edit at))
  }

  named
}

const spaces = ascii_set_where(byte => byte.is_space())

// Returns an empty word at the end of the text.
fn next_word(text: [u8], edit at: Size) -> [u8] {
  start = text.skip(at, spaces)
  at = start + text[start..].find_in_or_end(spaces)
  text[start..at]
}

inline fn add_line(edit batch: Batch, form: Form, named: Named, tail: Tail, line: Line) {
  most = if form == :call { form.least } else { form.least + 1 }
  if not form.least <= tail.size <= most { return refuse(edit batch, form.mistake, line) }
  [first, second, third] = tail.words
  event = Event { action: :retain, run: batch.run, object: named.object, line, site: first }
  if form is :free | :store | :root { batch.announce_drop(line) }
  match form {
    :call => batch.enter(first, line)
    :leave => batch.leave(first, line)
    :retain => batch.add_retain(event)
    :release => batch.add_release(Event { ..event, action: :release })
    :free => batch.add(Event { ..event, action: :free })
    :new => batch.add(Event { ..event, action: :new, site: second, detail: u32(first) })
    :store => batch.add_store_or_give(Event {
      ..event,
      action: :store,
      detail: place_detail(named.holder, named.field),
    })
    :root => batch.add_store_or_give(Event { ..event, action: :root, detail: named.field })
    :checkpoint =>
      batch.add(Event { ..event, action: :checkpoint, site: no_word, detail: u32(first) })
    :handover => {
      if first != to_word and first != from_word { return refuse(edit batch, :handover, line) }
      is_caller = second == caller_word
      detail = if is_caller { u32(batch.caller()) } else { u32(second) }
      handed = Event { ..event, action: handover(first == to_word, is_caller), site: third, detail }
      if first == to_word { batch.add_store_or_give(handed) } else { batch.add(handed) }
    }
  }
}

inline fn handover(is_to: Bool, is_caller: Bool) -> Action {
  if is_caller {
    return if is_to { :to_caller } else { :from_caller }
  }

  if is_to { :to_owner } else { :from_owner }
}

inline fn refuse(edit batch: Batch, mistake: Mistake, line: Line) {
  batch.add(Event { action: :malformed, run: batch.run, line, detail: u32(Int(mistake)) })
}
