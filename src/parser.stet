// The log's format. A line is a keyword, some names of objects and fields, and a tail.
import ./batch { Action, Batch, Event, Line, Mistake, max_lines, place_detail }
import ./addresses { Addresses }
import ./listing { Listing }
import ./spellings { Key, max_short_bytes }
import ./splitter {
  LineEnds, find_line_ends, indentation, no_line_ends, padding, printable_size, section_size,
  window_size,
}
import ./tails { Tail, Tails }
import ./words { caller_word, from_word, no_word, to_word, words_of }

// What a line has between its keyword and its tail.
type Operands = nothing | object | field_and_object | holder_field_and_object

// `least` is how many words the tail needs. All but a call's can have one more.
table Form   | keyword: Str | operands: Operands       | least: u32 | mistake: Mistake {
  call       | "call"       | :nothing                 | 1          | :call
  leave      | "return"     | :nothing                 | 0          | :leave
  retain     | "retain"     | :object                  | 0          | :retain
  release    | "release"    | :object                  | 0          | :release
  new        | "new"        | :object                  | 1          | :new
  free       | "free"       | :object                  | 0          | :free
  store      | "store"      | :holder_field_and_object | 0          | :store
  root       | "root"       | :field_and_object        | 0          | :root
  handover   | "handover"   | :object                  | 2          | :handover
  checkpoint | "checkpoint" | :nothing                 | 0          | :checkpoint
}

// Positions in the batch's lists.
type Named { holder: u16 = 0, field: u16 = 0, object: u16 = 0 }

pub type Parser { line_ends: LineEnds, tails: Tails, objects: Listing, fields: Listing }

pub fn Parser.new() -> Parser {
  Parser {
    line_ends: no_line_ends,
    tails: Tails.new(),
    objects: Listing.new(),
    fields: Listing.new(),
  }
}

// Fills the batch from some whole lines, which are followed by `padding`. Returns how many bytes it
// took, which is all unless there are too many lines for one batch.
pub fn Parser.parse(edit self, padded: [u8], edit batch: Batch) -> Size {
  require padded.size == padding or padded[padded.size - padding - 1] == '\n'

  batch.restart()
  @objects.clear()
  @fields.clear()
  size = padded.size - padding
  var start: Size = 0
  while start < size {
    section = padded[start..start + padding]
    count = find_line_ends(section, min(size - start, section_size), edit @line_ends)
    if batch.line_count + max(count, 1) > max_lines { break }
    if count == 0 {
      end = padded[start..].find_or_end('\n')
      batch.line_count += 1
      @any_line(padded[start..], 0, end, batch.line_count, edit batch)
      start += end + 1
    } else {
      @parse_section(section, count, edit batch)
      start += @line_ends[count - 1] + 1
    }
  }

  batch.objects = Addresses.find_each(@objects.words)
  batch.fields = words_of(@fields.words)
  start
}

fn Parser.parse_section(edit self, section: [u8], count: Size, edit batch: Batch) {
  var done = @usual_lines(section, 0, count, edit batch)
  while done < count {
    line = batch.line_count + u16(done + 1)
    @any_line(section, @line_start(done), @line_ends[done], line, edit batch)
    done = @usual_lines(section, done + 1, count, edit batch)
  }

  batch.line_count += u16(count)
}

inline fn Parser.line_start(self, at: Size) -> Size {
  if at == 0 { 0 } else { @line_ends[at - 1] + 1 }
}

// Parses a section's lines from the one at `first`, up to one that's unusual in any way, and
// returns which that is. This loop makes no calls, so that its variables stay in registers.
simd fn Parser.usual_lines(
  edit self,
  section: [u8],
  first: Size,
  count: Size,
  edit batch: Batch,
) -> Size {
  require section.size == padding, first <= count <= section_size, batch.line_count <= max_lines

  lines_before = batch.line_count
  var next = @line_start(first)
  for at in first..count {
    var start = replace(edit next, Int(@line_ends[at]) + 1)
    if section[start] is ' ' | '\t' { start += indentation(section[start..]) }
    (text, size, line) =
      (section[start..start + window_size], next - start, lines_before + u16(at + 1))
    head = text.load_le32(0)
    is_parsed = if begins(head, text, "return\n") {
      batch.leave(no_word, line)
      true
    } else if begins(head, text, "call") {
      @usual_line(:call, text, size, line, edit batch)
    } else if begins(head, text, "release ") {
      @usual_line(:release, text, size, line, edit batch)
    } else if begins(head, text, "retain ") {
      @usual_line(:retain, text, size, line, edit batch)
    } else if begins(head, text, "handover") and text[8] == ' ' {
      @usual_line(:handover, text, size, line, edit batch)
    } else if begins(head, text, "store ") {
      @usual_line(:store, text, size, line, edit batch)
    } else if begins(head, text, "new ") {
      @usual_line(:new, text, size, line, edit batch)
    } else if begins(head, text, "free ") {
      @usual_line(:free, text, size, line, edit batch)
    } else if begins(head, text, "return") {
      @usual_line(:leave, text, size, line, edit batch)
    } else {
      begins(head, text, "root ") and @usual_line(:root, text, size, line, edit batch)
    }

    if not is_parsed { return at }
  }

  count
}

// `head` is the text's first four bytes, and `start` has four to eight.
inline fn begins(head: u32, text: [u8], start: [u8]) -> Bool {
  head == start.load_le32(0) and text.load_le32(start.size - 4) == start.load_le32(start.size - 4)
}

// Parses a line if its names are short and printable, with one space before each, and its tail is
// in the quick table. All the tails there begin with a space or a newline, so the word before has
// really ended.
inline fn Parser.usual_line(
  edit self,
  form: Form,
  text: [u8],
  size: Int,
  line: Line,
  edit batch: Batch,
) -> Bool {
  require text.size == window_size

  has_holder = form.operands == :holder_field_and_object
  has_field = has_holder or form.operands == :field_and_object
  has_object = form.operands != :nothing
  holder_at = form.keyword.size
  field_at = skip_name(text, holder_at, has_holder) else return false
  if has_holder and text[field_at] != ' ' { return false }
  object_at = skip_name(text, field_at, has_field) else return false
  if has_field and text[object_at] != ' ' { return false }
  tail_at = skip_name(text, object_at, has_object) else return false
  tail = @tails.find(text[tail_at..], size - tail_at) else return false

  var named = Named {}
  if has_holder {
    named.holder = @objects.position(key(text, holder_at, field_at))
  }

  if has_field {
    named.field = @fields.position(key(text, field_at, object_at))
  }

  if has_object {
    named.object = @objects.position(key(text, object_at, tail_at))
  }

  add_line(edit batch, form, named, tail, line)
  true
}

// Goes from the space before a name to the one after it, if the line has that name.
inline fn skip_name(text: [u8], before: Size, has_name: Bool) -> Size? {
  if not has_name { return before }
  size = printable_size(text[before + 1..])
  if 1 <= size <= max_short_bytes { before + 1 + size } else { none }
}

inline fn key(text: [u8], before: Size, end: Size) -> Key {
  Key.at_start(text[before + 1..], end - before - 1)
}

fn Parser.any_line(edit self, text: [u8], start: Size, end: Size, line: Line, edit batch: Batch) {
  var at = start
  keyword = next_word(text[..end], edit at)
  if keyword.is_empty() or keyword[0] == '#' {
    batch.blank_count += 1
    return
  }

  form = Form.all.first_where(form => form.keyword == keyword)
    else return refuse(edit batch, :unknown, line)
  named = @any_names(form.operands, text[..end], edit at)
    else return refuse(edit batch, form.mistake, line)
  add_line(edit batch, form, named, @tails.find_or_add(text[at..], end + 1 - at), line)
}

fn Parser.any_names(edit self, operands: Operands, text: [u8], edit at: Size) -> Named? {
  var named = Named {}
  if operands == :holder_field_and_object {
    named.holder = try @objects.position_of_any(next_word(text, edit at))
  }

  if operands is :holder_field_and_object | :field_and_object {
    named.field = try @fields.position_of_any(next_word(text, edit at))
  }

  if operands != :nothing {
    named.object = try @objects.position_of_any(next_word(text, edit at))
  }

  named
}

const spaces = ascii_set_where(byte => byte.is_space())

// Returns an empty word at the end of the text.
fn next_word(text: [u8], edit at: Size) -> [u8] {
  start = text.skip(at, spaces)
  at = start + text[start..].find_in_or_end(spaces)
  text[start..at]
}

inline fn add_line(edit batch: Batch, form: Form, named: Named, tail: Tail, line: Line) {
  most = if form == :call { form.least } else { form.least + 1 }
  if not form.least <= tail.size <= most { return refuse(edit batch, form.mistake, line) }
  [first, second, third] = tail.words
  event = Event { action: :retain, run: batch.run, object: named.object, line, site: first }
  match form {
    :call => batch.enter(first, line)
    :leave => batch.leave(first, line)
    :retain => batch.add(event)
    :release => batch.add(Event { ..event, action: :release })
    :free => batch.add(Event { ..event, action: :free })
    :new => batch.add(Event { ..event, action: :new, site: second, detail: u32(first) })
    :store =>
      batch.add(Event { ..event, action: :store, detail: place_detail(named.holder, named.field) })
    :root => batch.add(Event { ..event, action: :root, detail: named.field })
    :checkpoint =>
      batch.add(Event { ..event, action: :checkpoint, site: no_word, detail: u32(first) })
    :handover => {
      if first != to_word and first != from_word { return refuse(edit batch, :handover, line) }
      is_caller = second == caller_word
      detail = if is_caller { u32(batch.caller()) } else { u32(second) }
      batch.add(Event {
        ..event,
        action: handover(first == to_word, is_caller),
        site: third,
        detail,
      })
    }
  }
}

inline fn handover(is_to: Bool, is_caller: Bool) -> Action {
  if is_caller {
    return if is_to { :to_caller } else { :from_caller }
  }

  if is_to { :to_owner } else { :from_owner }
}

inline fn refuse(edit batch: Batch, mistake: Mistake, line: Line) {
  batch.add(Event { action: :malformed, run: batch.run, line, detail: u32(Int(mistake)) })
}
