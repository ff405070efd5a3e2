// The log's format. A line is a keyword, some names of objects and fields, and a tail.
import ./batch { Action, Batch, Event, Mistake, Recent, max_batch_bytes }
import ./spellings { Key, Spellings, first_bytes, max_short_bytes }
import ./splitter { Splitter, padding }
import ./tails { Tail, Tails }
import ./words { Words, caller_word, from_word, no_word, to_word }

// What a line has between its keyword and its tail.
type Operands = nothing | object | field_and_object | holder_field_and_object

// `least` is how many words the tail needs. All but a call's can have one more.
table Form   | keyword: Str | operands: Operands       | least: u32 | mistake: Mistake {
  call       | "call"       | :nothing                 | 1          | :call
  leave      | "return"     | :nothing                 | 0          | :leave
  retain     | "retain"     | :object                  | 0          | :retain
  release    | "release"    | :object                  | 0          | :release
  new        | "new"        | :object                  | 1          | :new
  free       | "free"       | :object                  | 0          | :free
  store      | "store"      | :holder_field_and_object | 0          | :store
  root       | "root"       | :field_and_object        | 0          | :root
  handover   | "handover"   | :object                  | 2          | :handover
  checkpoint | "checkpoint" | :nothing                 | 0          | :checkpoint
}

// Positions in the batch's lists.
type Named { holder: u16 = 0, field: u16 = 0, object: u16 = 0 }

pub type Parser {
  splitter: Splitter,
  tails: Tails,
  recent_objects: Recent,
  recent_fields: Recent,
  fields: Spellings,
}

pub fn Parser.new() -> Parser {
  Parser {
    splitter: Splitter.new(),
    tails: Tails.new(),
    recent_objects: Recent.new(),
    recent_fields: Recent.new(),
    fields: Spellings.new(),
  }
}

// Fills the batch from some whole lines, which are followed by `padding`.
pub fn Parser.parse(edit self, padded: [u8], edit batch: Batch) {
  require padded.size == padding or padded[padded.size - padding - 1] == '\n'

  batch.restart()
  @fields.clear()
  @splitter.scan(padded)
  batch.line_count = @parse_lines(padded, edit batch)
  batch.fields = Words.number_each(@fields)
}

// Returns the number of lines.
simd fn Parser.parse_lines(edit self, text: [u8], edit batch: Batch) -> u32 {
  var at: Size = 0, line: u32 = 1
  while at + padding < text.size {
    head = text.load_le64(at)
    if begins(head, "return\n") {
      batch.leave(no_word, line)
      at += 7
    } else if begins(head, "call ") {
      at = @usual_line(:call, text, at, line, edit batch)
    } else if begins(head, "release ") {
      at = @usual_line(:release, text, at, line, edit batch)
    } else if begins(head, "retain ") {
      at = @usual_line(:retain, text, at, line, edit batch)
    } else if begins(head, "handover") and text[at + 8] == ' ' {
      at = @usual_line(:handover, text, at, line, edit batch)
    } else if begins(head, "store ") {
      at = @usual_line(:store, text, at, line, edit batch)
    } else if begins(head, "new ") {
      at = @usual_line(:new, text, at, line, edit batch)
    } else if begins(head, "free ") {
      at = @usual_line(:free, text, at, line, edit batch)
    } else if begins(head, "return") and text[at + 6].is_space() {
      at = @usual_line(:leave, text, at, line, edit batch)
    } else if begins(head, "root ") {
      at = @usual_line(:root, text, at, line, edit batch)
    } else if text[at] is ' ' | '\t' {
      at = text.skip(at, indentation)
      continue
    } else {
      at = @any_line(text, at, line, edit batch)
    }

    line += 1
  }

  line - 1
}

const indentation = ascii_set(" \t")

inline fn begins(head: u64, start: [u8]) -> Bool {
  first_bytes(head, start.size) == start.load_le64_padded()
}

// Parses a line whose names are short and have one space between them, and passes on any other.
// Returns where the next line starts.
inline fn Parser.usual_line(
  edit self,
  form: Form,
  text: [u8],
  start: Size,
  line: u32,
  edit batch: Batch,
) -> Size {
  var at: Size = start + form.keyword.size, named = Named {}
  end = @splitter.line_end(start)
  if form.operands == :holder_field_and_object {
    key = @short_name(text, edit at, end) else return @any_line(text, start, line, edit batch)
    named.holder = @recent_objects.position(edit batch.objects, key)
  }

  if form.operands is :holder_field_and_object | :field_and_object {
    key = @short_name(text, edit at, end) else return @any_line(text, start, line, edit batch)
    named.field = @recent_fields.position(edit @fields, key)
  }

  if form.operands != :nothing {
    key = @short_name(text, edit at, end) else return @any_line(text, start, line, edit batch)
    named.object = @recent_objects.position(edit batch.objects, key)
  }

  add_line(edit batch, form, named, @tails.at_start(text[at..], end + 1 - at), line)
  end + 1
}

// Moves `at` from the space before a name to the one after it.
inline fn Parser.short_name(self, text: [u8], edit at: Size, end: Size) -> Key? {
  size = @splitter.word_size(at + 1)
  if at >= end or not 1 <= size <= max_short_bytes { return none }
  key = Key.at_start(text[at + 1..], size)
  at += 1 + size
  key
}

// Returns where the next line starts.
fn Parser.any_line(edit self, text: [u8], start: Size, line: u32, edit batch: Batch) -> Size {
  end = @splitter.line_end(start)
  var at = start
  keyword = next_word(text[..end], edit at)
  if keyword.is_empty() or keyword[0] == '#' {
    batch.blank_count += 1
    return end + 1
  }

  form = Form.all.first_where(form => form.keyword == keyword) else {
    refuse(edit batch, :unknown, line)
    return end + 1
  }

  if @any_names(form.operands, text[..end], edit at, edit batch) is some(named) {
    add_line(edit batch, form, named, @tails.at_start(text[at..], end + 1 - at), line)
  } else {
    refuse(edit batch, form.mistake, line)
  }

  end + 1
}

fn Parser.any_names(
  edit self,
  operands: Operands,
  text: [u8],
  edit at: Size,
  edit batch: Batch,
) -> Named? {
  var named = Named {}
  if operands == :holder_field_and_object {
    named.holder = try list_word(next_word(text, edit at), edit batch.objects)
  }

  if operands is :holder_field_and_object | :field_and_object {
    named.field = try list_word(next_word(text, edit at), edit @fields)
  }

  if operands != :nothing {
    named.object = try list_word(next_word(text, edit at), edit batch.objects)
  }

  named
}

const spaces = ascii_set_where(byte => byte.is_space())

// Returns an empty word at the end of the text.
fn next_word(text: [u8], edit at: Size) -> [u8] {
  start = text.skip(at, spaces)
  at = start + text[start..].find_in_or_end(spaces)
  text[start..at]
}

fn list_word(word: [u8], edit listed: Spellings) -> u16? {
  if word.is_empty() { return none }
  listed.add(word)
  u16(listed.keys.size - 1)
}

inline fn add_line(edit batch: Batch, form: Form, named: Named, tail: Tail, line: u32) {
  most = if form == :call { form.least } else { form.least + 1 }
  if not form.least <= tail.size <= most { return refuse(edit batch, form.mistake, line) }
  [first, second, third] = tail.words
  event = Event { action: :retain, run: batch.run, object: named.object, line, site: first }
  match form {
    :call => batch.enter(first, line)
    :leave => batch.leave(first, line)
    :retain => batch.add(event)
    :release => batch.add(Event { ..event, action: :release })
    :free => batch.add(Event { ..event, action: :free })
    :new => batch.add(Event { ..event, action: :new, site: second, detail: u32(first) })
    :store =>
      batch.add(Event { ..event, action: :store, holder: named.holder, detail: named.field })
    :root => batch.add(Event { ..event, action: :root, detail: named.field })
    :checkpoint =>
      batch.add(Event { ..event, action: :checkpoint, site: no_word, detail: u32(first) })
    :handover => {
      if first != to_word and first != from_word { return refuse(edit batch, :handover, line) }
      action = handover(is_to: first == to_word, is_caller: second == caller_word)
      batch.add(Event { ..event, action, site: third, detail: u32(second) })
    }
  }
}

table handover(is_to: Bool, is_caller: Bool) -> Action {
  true  | true  => :to_caller
  false | true  => :from_caller
  true  | false => :to_owner
  false | false => :from_owner
}

fn refuse(edit batch: Batch, mistake: Mistake, line: u32) {
  batch.add(Event { action: :malformed, run: batch.run, line, detail: u32(Int(mistake)) })
}
