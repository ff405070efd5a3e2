// The plain heap: the objects, and one list of all the references.
import ./ledger { Account, EntryId }
import ./findings { Call, Fault, Finding, Holder, Name, Subject }

pub data Object {
  subject: Subject,
  freed_line: Int? = none,
  suspect: Call? = none,
  count: Int = 1,
  // It was a holder with no count at each movable release from this line on.
  dying_since: Int? = none,
  fields: List<Name> = [],  // In the order that they were first stored to.
  account: Account = Account.new(),
}

pub fn Object.finding(self, entry: EntryId, fault: Fault) -> Finding {
  Finding { subject: @subject, call: @account.call(entry), origin: @account.origin(entry), fault }
}

pub type Place = field(holder: Name, name: Name) | root(Name) | owner(Name)

// `was_only` says that the object had no other reference when this was stored and retained.
pub data Reference { place: Place, target: Name, entry: EntryId, was_only: Bool }

pub data Heap {
  objects: Map<Name, Object> = Map(),
  references: List<Reference> = [],  // The oldest comes first.
}

pub fn Heap.references_to(self, target: Name) -> List<Reference> {
  @references.filter(reference => reference.target == target)
}

// Returns each living object's count less its references.
pub fn Heap.gaps(self) -> Map<Subject, Int> {
  Map.of_pairs(@objects.filter_map((name, object) => {
    if object.freed_line is not none { return none }
    (object.subject, object.count - @references.count(reference => reference.target == name))
  }))
}

pub fn Heap.filled_by(self, reference: Reference) -> Call {
  @objects[reference.target].account.call(reference.entry)
}

pub fn Heap.holder(self, place: Place) -> Holder {
  match place {
    :field(holder, name) => :field(@objects[holder].subject, name)
    :root(name) => :root(name)
    :owner(name) => :owner(name)
  }
}

// Returns the objects that have a count, and all that those, the roots and the owners lead to.
pub fn Heap.in_use(self) -> Set<Name> {
  var used = Set.of(@objects.filter((_, object) => object.count > 0).keys())
  for _ in 0..@objects.size {
    for to in @references {
      if not (to.place is :field(holder, _) and not used.has(holder)) { used.add(to.target) }
    }
  }

  used
}
