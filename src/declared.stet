// The declared functions that are running, and what each has to hand over when it returns.
import ./addresses { Address }
import ./balances { Balances }
import ./ownership { Convention, Ownership }
import ./words { Word, Words }

// Which way a function hands a reference over, and what that does to its balance.
pub table Direction | sign: Int {
  to_caller         | -1
  from_caller       | 1
}

pub type Declared {
  ownership: Ownership,
  conventions: List<Convention?> = [],  // Each function's, once it has been called.
  steps: List<Convention> = [],         // What each run has yet to do, from the outermost.
  pub balances: Balances = Balances.new(),
}

pub fn Declared.new(take ownership: Ownership) -> Declared { Declared { ownership } }

pub inline fn Declared.has_runs(self) -> Bool { not @steps.is_empty() }

// If this is true of the innermost function, its run is the innermost one here.
pub inline fn Declared.has(self, function: Word) -> Bool {
  @conventions.get(Int(function)) is some(some(convention)) and convention.is_declared()
}

pub fn Declared.enter(edit self, function: Word) {
  @conventions.grow_to(Int(function) + 1, none)
  convention = @conventions[Int(function)] else @ownership.convention(Words.spelling(function))
  @conventions[Int(function)] = convention
  if not convention.is_declared() { return }
  @steps.push(convention)
  @balances.begin_run()
}

pub fn Declared.leave(edit self) {
  @steps.pop()
  @balances.end_run()
}

pub inline fn Declared.steps_left(self) -> Convention { @steps[@steps.size - 1] }

// The innermost run makes a handover with its caller. A freed object is none, as it has no balance.
pub fn Declared.note_handover(edit self, living: Address?, direction: Direction) {
  edit left = @steps[@steps.size - 1]
  match direction {
    :to_caller => left.returns = false
    :from_caller => left.steals = false
  }

  if living is some(object) { @balances.change_innermost(object, direction.sign) }
}
