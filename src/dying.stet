// The holders whose count has fallen to 0, and that haven't been freed yet.
import ./addresses { Address }
import ./heap { Object, no_slot }

// One that's `revived` has a count again. It keeps its `dying_line`, since a destructor may only be
// borrowing it, until there's a release that mustn't be taken for that destructor's.
pub type Dying {
  count: Int = 0,
  pub readonly first_line: Int = 0,  // None has been dying since before this.
  pub revived: Set<Address> = Set(),
}

pub const not_dying = Int.max_value()

pub fn Dying.new() -> Dying { Dying {} }

pub inline fn Dying.has_any(self) -> Bool { @count > 0 or not @revived.is_empty() }

// An object's count has fallen to 0, or it has got its first field since then.
pub inline fn Dying.add(edit self, edit object: Object, line: Int) {
  if object.newest_field == no_slot { return }
  if not @has_any() { @first_line = line }
  @count += 1
  object.dying_line = min(object.dying_line, line)
}

// An object's count has risen to 1.
pub fn Dying.revive(edit self, address: Address, object: Object) {
  if object.dying_line == not_dying { return }
  @count -= 1
  @revived.add(address)
}

// An object is being freed. Returns the line since which it has been dying, or `not_dying`.
pub inline fn Dying.remove(edit self, edit object: Object) -> Int {
  @count -= Int(object.dying_line != not_dying and object.count <= 0)
  replace(edit object.dying_line, not_dying)
}
