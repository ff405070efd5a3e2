// The plain heap: the objects, and one list of all the references.
import ./ledger { Account, EntryId }
import /src/addresses { Address }
import /src/findings { Holder, Subject }
import /src/ledger as fast { Call }
import /src/words { Word }

pub data Object {
  subject: Subject,
  freed_line: Int? = none,
  count: Int = 1,
  fields: List<Word> = [],  // In the order that they were first stored to.
  account: Account = Account.new(),
}

pub type Place = field(holder: Address, name: Word) | root(Word) | owner(Word)

pub data Reference { place: Place, target: Address, entry: EntryId }

pub data Heap {
  objects: Map<Address, Object> = Map(),
  references: List<Reference> = [],  // The oldest comes first.
}

pub fn Heap.references_to(self, target: Address) -> List<Reference> {
  @references.filter(reference => reference.target == target)
}

pub fn Heap.filled_by(self, reference: Reference) -> Call {
  @objects[reference.target].account.call(reference.entry)
}

pub fn Heap.holder(self, reference: Reference) -> Holder {
  match reference.place {
    :field(holder, _) => :field(@objects[holder].subject, @filled_by(reference))
    :root(_) => :root(@filled_by(reference))
    :owner(_) => :owner(@filled_by(reference))
  }
}
