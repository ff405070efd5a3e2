// The calls that a use after free is traced back to. Each is numbered, so that a freed object has
// room for its own.
import ./ledger { Kind }
import ./words { Word }

// A release, a store or a give that used up a reference of one of its function's callers.
pub data Suspect { kind: Kind, function: Word, site: Word }

pub type SuspectId = distinct u32

pub const no_suspect = SuspectId(0)

pub type Suspects { listed: List<Suspect?> = [none], ids: Map<Suspect, SuspectId> = Map() }
  claim @listed.size > 0, @listed[0] is none
  claim every suspect, id in @ids { Int(id) < @listed.size and @listed[Int(id)] == suspect }

pub fn Suspects.new() -> Suspects { Suspects {} }

pub fn Suspects.at(self, id: SuspectId) -> Suspect? { @listed[Int(id)] }

pub fn Suspects.number(edit self, suspect: Suspect) -> SuspectId {
  claim @at(result) == suspect, (old @listed).is_prefix_of(@listed)

  id = @ids.get_or_insert(suspect, SuspectId(@listed.size))
  if Int(id) == @listed.size { @listed.push(suspect) }
  id
}
