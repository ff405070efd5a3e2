// What the plain replay finds. Names are kept as they're spelled, and a stack is a list of them.
import ./ownership { is_match }

// A name that's missing is empty, and so is null.
pub type Name = List<u8>

pub type Kind = new | retain | drop | receive | release | give | store | free

// The stack begins with the innermost function. `step` is 1 or 2 in an added handover.
pub data Call {
  kind: Kind,
  line: Int,
  step: Int,
  stack: List<Name>,
  site: Name,
  is_stolen: Bool = false,    // Whether it receives a reference from the caller.
  is_retained: Bool = false,  // Whether it's a store, and the next event retains its object.
}

pub fn Call.function(self) -> Name { @stack.first() else [] }

pub data Subject { name: Name, type_name: Name, created_line: Int }

// A call that's reported. `origin` is the new or the retain that made a reference which was dropped
// or received.
pub data Finding { subject: Subject, call: Call, origin: Call? = none, fault: Fault }

pub fn Finding.is_ignored(self, names: [Text]) -> Bool {
  not @call.stack.is_empty() and names.any(name => is_match(name, @call.stack[0]))
}

pub type Fault =
  | stale(freed_line: Int, suspect: Call?)
  | unmatched(count: Int, references: Int, freed_line: Int?)
  | cycle(size: Int)
  | late(partner: Call)

pub type Holder = field(Subject, Name) | root(Name) | owner(Name) | function

// Each holder comes with the call that made it one.
pub data EarlyFree { subject: Subject, free: Call, holders: List<(Holder, Call)> }

pub data Findings {
  calls: List<Finding> = [],
  early_frees: List<EarlyFree> = [],
  checkpoints: List<(Int, Name)> = [],
  still_held: List<Name> = [],        // The owner or the function, for each reference.
  undecided: Map<Int, Name> = Map(),  // The line and the function of each return with several fits.
  event_count: Int = 0,
  object_count: Int = 0,
}
