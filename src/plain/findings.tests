// What the plain replay finds. Names are kept as they're spelled, and a stack is a list of them.
import ./ownership { is_match }

// A name that's missing is empty, and so is null.
pub type Name = List<u8>

pub type Kind = new | retain | drop | receive | release | give | store | free

// The stack begins with the innermost function. `step` is 1 or 2 in an added handover.
pub data Call {
  kind: Kind,
  line: Int,
  step: Int,
  stack: List<Name>,
  site: Name,
  is_stolen: Bool = false,    // Whether it receives a reference from the caller.
  is_retained: Bool = false,  // Whether it's a store, and the next event retains its object.
}

pub fn Call.function(self) -> Name { @stack.first() else [] }

pub data Subject { name: Name, type_name: Name, created_line: Int }

// A call that's reported. `origin` is the new or the retain that made a reference which was dropped
// or received.
pub data Finding { subject: Subject, call: Call, origin: Call? = none, fault: Fault }

fn Call.is_named(self, names: [Text]) -> Bool {
  not @stack.is_empty() and names.any(name => is_match(name, @stack[0]))
}

// A use after free is printed with all those from its line of source, and with their suspects.
pub fn Finding.is_ignored(self, names: [Text], all: [Finding]) -> Bool {
  if not @call.is_named(names) { return false }
  @fault is not :stale(_, _) or all.all(other => {
    :stale(_, some(suspect)) = other.fault else return true
    (other.call.kind, other.call.function(), other.call.site)
        != (@call.kind, @call.function(), @call.site)
      or suspect.is_named(names)
  })
}

pub type Fault =
  | stale(freed_line: Int, suspect: Call?)
  | unmatched(count: Int, references: Int, freed_line: Int?)
  | cycle(size: Int)
  | late(partner: Call)

pub type Holder = field(Subject, Name) | root(Name) | owner(Name) | function

// Each holder comes with the call that made it one.
pub data EarlyFree { subject: Subject, free: Call, holders: List<(Holder, Call)> }

pub data Findings {
  calls: List<Finding> = [],
  early_frees: List<EarlyFree> = [],
  checkpoints: List<(Int, Name)> = [],
  still_held: List<Name> = [],        // The owner or the function, for each reference.
  undecided: Map<Int, Name> = Map(),  // The line and the function of each return with several fits.
  event_count: Int = 0,
  object_count: Int = 0,
}
