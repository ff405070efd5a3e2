// The calls that the ledger hasn't been told about yet. Nearly all of them turn out to cancel, and
// then it never is.
//
// Each object has a list of notes, newest first. A note is only dropped along with the one that the
// ledger would pair it with, so telling the ledger about the rest gives the same findings as
// telling it about all.
import ./addresses { Address }
import ./batch { Line, RunId }
import ./heap { Heap, Object, SlotId, no_slot }
import ./ledger { Kind, Origin }
import ./tickets { NoteId }
import ./words { Word, no_word }

// A list ends in one of these. The second says that its object is in `noted` already.
pub const no_note = NoteId(0)
const no_more_notes = NoteId(1)

pub inline fn is_note(id: NoteId) -> Bool { id > no_more_notes }

const no_run = RunId(u16.max_value())
const no_origin = Origin { kind: :new, function: no_word, site: no_word }

// `run` made the call, while `running` was the innermost. They differ for the caller's half of a
// handover. As in the ledger, a down and the up that undoes it are twins. While a down's reference
// is still stored, it has a `slot` in place of a twin.
pub data Note {
  kind: Kind,
  run: RunId,
  running: RunId,
  line: Line,
  site: Word,
  origin: Origin = no_origin,  // This is only for a drop or a receive that has no twin.
  twin: NoteId = no_note,
  slot: SlotId = no_slot,
  older: NoteId = no_note,
  open_in: RunId = no_run,  // For an up with no twin, this is `run`.
}

pub inline fn Note.is_up(self) -> Bool { @kind.sign > 0 }

pub type Notebook { notes: List<Note>, pub readonly noted: List<Address> }

pub fn Notebook.new() -> Notebook {
  ending = Note { kind: :free, run: no_run, running: no_run, line: 0, site: no_word }
  Notebook { notes: [ending, ending], noted: [] }
}

pub inline fn Notebook.note(self, id: NoteId) -> edit Note { @notes[Int(id)] }

pub inline fn Notebook.add(edit self, address: Address, edit object: Object, note: Note) -> NoteId {
  if object.newest_note == no_note {
    @noted.push(address)
    object.newest_note = no_more_notes
  }

  id = NoteId(@notes.size)
  open_in = if note.is_up() and note.twin == no_note { note.run } else { no_run }
  @notes.push(Note { ..note, older: object.newest_note, open_in })
  object.newest_note = id
  id
}

// Calls pair up as brackets do. So if an object's newest note is an up that a run made, it's the
// partner of a down in that run.
pub inline fn Notebook.partner(self, object: Object, run: RunId) -> NoteId? {
  if @note(object.newest_note).open_in == run { object.newest_note } else { none }
}

// The note that this removes can still be read.
pub inline fn Notebook.take_partner(self, edit object: Object, run: RunId) -> NoteId? {
  id = try @partner(object, run)
  object.newest_note = @note(id).older
  id
}

// Returns how far an object's notes move the gap between its count and its references.
pub inline fn Notebook.gap(self, object: Object) -> Int {
  var gap = 0, id = object.newest_note
  while is_note(id) {
    gap += @note(id).kind.sign
    id = @note(id).older
  }

  gap
}

pub inline fn discard_notes(edit object: Object) {
  object.newest_note = min(object.newest_note, no_more_notes)
}

// No object may have notes left.
pub fn Notebook.clear(edit self, edit heap: Heap) {
  for address in @noted { heap.object(address).newest_note = no_note }
  @noted.clear()
  @notes.truncate(2)
}
