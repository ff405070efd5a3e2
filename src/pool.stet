// Many small stacks that share one list of nodes. A stack takes 8 bytes and no allocation, and one
// can be put on top of another in a single step.

// Node 0 is never used, so that 0 can stand for no node.
pub type Id<T> = distinct u32

pub fn Id.is_none(self) -> Bool { u32(self) == 0 }

// `bottom` means nothing while the pile is empty.
pub type Pile<T> { pub readonly top: Id<T> = 0, bottom: Id<T> = 0 }

pub fn Pile.empty<T>() -> Pile<T> { Pile<T> {} }
pub fn Pile.is_empty(self) -> Bool { @top.is_none() }

type Node<T> { value: T, below: Id<T> }

pub type Pool<T> { nodes: List<Node<T>>, unused: Id<T> }

// `filler` is only there to occupy node 0.
pub fn Pool.new<T>(take filler: T) -> Pool<T> {
  Pool { nodes: [Node { value: filler, below: Id<T>(0) }], unused: Id<T>(0) }
}

pub fn Pool.at(self, id: Id<T>) -> edit T { @nodes[Int(id)].value }
pub fn Pool.below(self, id: Id<T>) -> Id<T> { @nodes[Int(id)].below }

// The new node is in no pile.
pub inline fn Pool.add(edit self, take value: T) -> Id<T> {
  id = @unused
  if id.is_none() {
    @nodes.push(Node { value, below: id })
    return Id<T>(@nodes.size - 1)
  }

  @unused = @below(id)
  @at(id) = value
  id
}

// The node has to be in no pile.
pub fn Pool.remove(edit self, id: Id<T>) {
  @nodes[Int(id)].below = @unused
  @unused = id
}

pub fn Pool.push(edit self, edit pile: Pile<T>, id: Id<T>) {
  if pile.is_empty() { pile.bottom = id }
  @nodes[Int(id)].below = pile.top
  pile.top = id
}

pub fn Pool.pop(self, edit pile: Pile<T>) -> Id<T> {
  require not pile.is_empty()

  id = pile.top
  pile.top = @below(id)
  id
}

// This visits every node of the pile.
pub fn Pool.count(self, pile: Pile<T>) -> u32 {
  var count: u32 = 0, id = pile.top
  while not id.is_none() {
    count += 1
    id = @below(id)
  }

  count
}

// Puts all of `upper` on top of `pile`, in the same order.
pub fn Pool.push_all(edit self, edit pile: Pile<T>, upper: Pile<T>) {
  if upper.is_empty() { return }
  if pile.is_empty() { pile.bottom = upper.bottom }
  @nodes[Int(upper.bottom)].below = pile.top
  pile.top = upper.top
}
