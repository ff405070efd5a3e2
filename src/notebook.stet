// The calls that the ledger hasn't been told about yet. Nearly all of them turn out to cancel, and
// then it never is.
//
// Each object has a list of notes, newest first. A note is only dropped along with the one that the
// ledger would pair it with, so telling the ledger about the rest gives the same findings as
// telling it about all.
import ./addresses { Address }
import ./batch { Line, Run, RunId, base }
import ./fillings { NoteId }
import ./heap { Object, SlotId, no_slot }
import ./ledger { Kind, Origin }
import ./words { Word, no_word }

// A list ends in one of these. The second says that its object is in `noted` already.
pub const no_note = NoteId(0)
const no_more_notes = NoteId(1)

pub inline fn is_note(id: NoteId) -> Bool { id > no_more_notes }

// It's quicker to ask the ledger than to search more notes than this again and again.
const max_searched_notes = 32

const no_run = u32.max_value()
const no_origin = Origin { kind: :new, function: no_word, site: no_word }

// `run` made the call, while `running` was the innermost. They differ for the caller's half of a
// handover. As in the ledger, a down and the up that undoes it are twins. While a down's reference
// is still stored, it has a `slot` in place of a twin.
pub data Note {
  kind: Kind,
  is_stolen: Bool = false,  // These three are as in a Call.
  is_retained: Bool = false,
  is_shared: Bool = false,
  run: RunId,
  running: RunId,
  line: Line,
  site: Word,
  origin: Origin = no_origin,  // This is only for a drop or a receive that has no twin.
  twin: NoteId = no_note,
  slot: SlotId = no_slot,
  older: NoteId = no_note,
  open_in: u32 = no_run,  // For an up with no twin, this is `run`.
}

pub inline fn Note.is_up(self) -> Bool { @kind.sign > 0 }

// Whether it's a reference that a run created, retained or was handed, and that run is still going.
pub inline fn Note.is_owned(self, now: Line, runs: [Run]) -> Bool {
  @kind is :new | :retain | :receive and runs[Int(@run)].last_line > now
}

// Whether a caller of the down's function owns it.
pub inline fn Note.is_callers(self, down: Note, now: Line, runs: [Run]) -> Bool {
  @run < down.run and @is_owned(now, runs)
}

// What a note and the older ones in its list add up to.
spec data Total { gap: Int }

pub type Notebook {
  pub readonly notes: List<Note>,
  pub readonly noted: List<Address>,
  totals: ProofOnly<List<Total>> = proof_only([Total { gap: 0 }, Total { gap: 0 }]),
}
  claim @totals.size == @notes.size, @notes.size >= 2
  claim every id, note in @notes {
    if id < 2 {
      @totals[id].gap == 0 and note.open_in == no_run
    } else {
      Int(note.older) < id
        and note.kind != :free
        and (note.open_in == no_run or note.is_up())
        and @totals[id].gap == note.kind.sign + @totals[Int(note.older)].gap
    }
  }

// How far a list of notes moves the gap between its object's count and references.
pub spec fn Notebook.total(self, newest: NoteId) -> Int { @totals.get(Int(newest))?.gap else 0 }

pub spec fn Notebook.sign(self, id: NoteId) -> Int { @notes.get(Int(id))?.kind.sign else 0 }

pub fn Notebook.new() -> Notebook {
  ending = Note { kind: :free, run: base, running: base, line: 0, site: no_word }
  Notebook { notes: [ending, ending], noted: [] }
}

pub inline fn Notebook.note(self, id: NoteId) -> edit Note { @notes[Int(id)] }

pub inline fn Notebook.add(edit self, address: Address, edit object: Object, note: Note) -> NoteId {
  proved require note.kind != :free, Int(object.newest_note) < @notes.size

  if object.newest_note == no_note {
    @noted.push(address)
    object.newest_note = no_more_notes
  }

  id = NoteId(@notes.size)
  open_in = if note.is_up() and note.twin == no_note { u32(note.run) } else { no_run }
  @totals = proof_only(@totals + [Total { gap: note.kind.sign + @total(object.newest_note) }])
  @notes.push(Note { ..note, older: object.newest_note, open_in })
  object.newest_note = id
  id
}

// Calls pair up as brackets do. So if an object's newest note is an up that a run made, it's the
// partner of a down in that run.
pub inline fn Notebook.partner(self, object: Object, run: RunId) -> NoteId? {
  if @note(object.newest_note).open_in == u32(run) { object.newest_note } else { none }
}

// The note that this removes can still be read.
pub inline fn Notebook.take_partner(self, edit object: Object, run: RunId) -> NoteId? {
  id = try @partner(object, run)
  object.newest_note = @note(id).older
  id
}

pub inline fn Notebook.has_owned(self, object: Object, now: Line, runs: [Run]) -> Bool {
  var id = object.newest_note
  while is_note(id) {
    if @note(id).is_owned(now, runs) { return true }
    id = @note(id).older
  }

  false
}

// Whether a run has a receive that none of its later downs has taken. Returns none if there are too
// many notes to search.
pub inline fn Notebook.has_handed(self, object: Object, run: RunId, runs: [Run]) -> Bool? {
  var id = object.newest_note, downs = 0
  for _ in 0..max_searched_notes {
    note = @note(id)
    if not is_note(id) or note.line < runs[Int(run)].first_line { return false }
    if note.run == run {
      if note.kind == :receive and downs == 0 { return true }
      if not note.is_up() { downs += 1 } else if downs > 0 { downs -= 1 }
    }

    id = note.older
  }

  none
}

pub inline fn discard_notes(edit object: Object) {
  object.newest_note = min(object.newest_note, no_more_notes)
}

pub fn Notebook.clear(edit self) {
  @noted.clear()
  @notes.truncate(2)
  @totals = proof_only(@totals[..2])
}
