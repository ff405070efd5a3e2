// What a slot remembers of the store or the handover that filled it.
import ./calls { Stack }
import ./ledger { Origin, Ticket }
import ./words { Word, no_word }

// A position in the notebook.
pub type NoteId = distinct u32

// Where a stored reference came from. Until its store has a partner that isn't known, and this says
// where the store is waiting for one.
pub type Source = known(Origin) | in_notes(NoteId) | in_ledger(Ticket)

type Tag = from_new | from_retain | in_notes | in_ledger

// There's one of these for every reference in the heap, so the Source is packed. Its tag shares a
// number with the line and `was_only`, and a note or a ledger's ticket takes the place of the
// origin's function.
pub type Filling {
  line_and_tag: Int,
  pub readonly stack: Stack,
  pub readonly site: Word,
  function_or_id: u32,
  origin_site: Word,
}

pub const no_filling = Filling.new(0, Stack(0), no_word, :in_notes(NoteId(0)))

pub inline fn Filling.new(
  line: Int,
  stack: Stack,
  site: Word,
  source: Source,
  was_only: Bool = false,
) -> Filling {
  (tag, function_or_id, origin_site): (Tag, u32, Word) = match source {
    :known(origin) => {
      (
        if origin.kind == :new { :from_new } else { :from_retain },
        u32(origin.function),
        origin.site,
      )
    }
    :in_notes(note) => (:in_notes, u32(note), no_word)
    :in_ledger(ticket) => (:in_ledger, u32(ticket), no_word)
  }

  Filling {
    line_and_tag: 8 * line + 4 * Int(was_only) + Int(tag),
    stack,
    site,
    function_or_id,
    origin_site,
  }
}

pub fn Filling.line(self) -> Int { @line_and_tag >> 3 }

// Whether the slot was given its object's only reference.
pub inline fn Filling.was_only(self) -> Bool { @line_and_tag & 4 != 0 }

pub inline fn Filling.source(self) -> Source {
  tag = @line_and_tag & 3
  if tag == Int(Tag.in_notes) { return :in_notes(NoteId(@function_or_id)) }
  if tag == Int(Tag.in_ledger) { return :in_ledger(Ticket(@function_or_id)) }
  :known(Origin {
    kind: if tag == Int(Tag.from_new) { :new } else { :retain },
    function: Word(@function_or_id),
    site: @origin_site,
  })
}

pub inline fn Filling.set_source(edit self, source: Source) {
  self = Filling.new(@line(), @stack, @site, source, @was_only())
}

pub fn Filling.set_was_only(edit self, was_only: Bool) {
  self = Filling.new(@line(), @stack, @site, @source(), was_only)
}
