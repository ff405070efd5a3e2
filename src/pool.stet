// Many small stacks that share one list of nodes. A stack takes 8 bytes and no allocation, and one
// can be put on top of another in a single step.
//
// For the proofs, each stack has a name of type N, and `homes` says where each node is.

// Node 0 is never used, so that 0 can stand for no node.
pub type Id<T> = distinct u32

pub fn Id.is_none(self) -> Bool { u32(self) == 0 }

// `bottom` means nothing while the pile is empty.
pub type Pile<T> { pub readonly top: Id<T> = 0, bottom: Id<T> = 0, pub readonly size: u32 = 0 }

pub fn Pile.empty<T>() -> Pile<T> { Pile<T> {} }
pub fn Pile.is_empty(self) -> Bool { @top.is_none() }

pub type Node<T> { pub readonly value: T, below: Id<T> }

// A `detached` node is in use, but isn't in any pile.
pub type Home<N> = nowhere | unused | detached | pile(N)

// How far a node is from the bottom of its stack, counting from 1.
spec data Height { value: Int }

pub type Pool<T, N: Equal> {
  pub readonly nodes: List<Node<T>>,
  unused: Id<T>,
  pub readonly homes: ProofOnly<List<Home<N>>>,
  heights: ProofOnly<List<Height>>,
}
  claim @homes.size == @nodes.size, @heights.size == @nodes.size, 0 < @nodes.size <= 1 << 32
  claim @homes[0] == :nowhere,
    @heights[0].value == 0,
    has_top(@homes, @heights, :unused, Int(@unused))
  // The links go down a stack one node at a time, so they miss none of its nodes.
  claim every id in 1..@nodes.size {
    below = Int(@nodes[id].below)
    if @homes[id] != :detached {
      below < @nodes.size
        and (below == 0 or @homes[below] == @homes[id])
        and @heights[id].value == @heights[below].value + 1
        and @heights[id].value > 0
    }
  }
  claim every a in 1..@nodes.size {
    every b in 1..@nodes.size {
      if @homes[a] == @homes[b]
          and @homes[a] != :detached
          and @heights[a].value == @heights[b].value {
        a == b
      }
    }
  }

spec fn has_top<N: Equal>(homes: [Home<N>], heights: [Height], home: Home<N>, top: Int) -> Bool {
  homes.size == heights.size
    and 0 <= top < homes.size
    and (top == 0 or homes[top] == home)
    and every id in 0..homes.size {
      if homes[id] == home { heights[id].value <= heights[top].value }
    }
}

spec fn has_pile<T, N: Equal>(homes: [Home<N>], heights: [Height], pile: Pile<T>, name: N) -> Bool {
  opaque
  bottom = Int(pile.bottom)
  has_top(homes, heights, :pile(name), Int(pile.top))
    and (pile.is_empty()
      or (bottom < homes.size and homes[bottom] == :pile(name) and heights[bottom].value == 1))
}

// Whether the pile has just the nodes whose home has that name.
pub spec fn Pool.is_pile(self, pile: Pile<T>, name: N) -> Bool {
  has_pile(@homes, @heights, pile, name)
}

pub spec fn Pool.is_in(self, id: Id<T>, home: Home<N>) -> Bool {
  0 < Int(id) < @homes.size and @homes[Int(id)] == home
}

pub spec fn Pool.is_under(self, lower: Id<T>, upper: Id<T>) -> Bool {
  Int(upper) < @homes.size
    and @is_in(lower, @homes[Int(upper)])
    and @heights[Int(lower)].value < @heights[Int(upper)].value
}

pub spec fn Pool.keeps_values(self, was: Pool<T, N>) -> Bool {
  @nodes.size == was.nodes.size
    and every id in 0..@nodes.size { identical(@nodes[id].value, was.nodes[id].value) }
}

pub spec fn Pool.keeps_piles(self, was: Pool<T, N>, except: [N]) -> Bool {
  every pile: Pile<T> {
    every name: N {
      if was.is_pile(pile, name) and not except.has(name) { @is_pile(pile, name) }
    }
  }
}

// `filler` is only there to occupy node 0.
pub fn Pool.new<T, N: Equal>(take filler: T) -> Pool<T, N> {
  claim result.homes == [:nowhere], identical(result.nodes[0].value, filler)

  Pool {
    nodes: [Node { value: filler, below: Id<T>(0) }],
    unused: Id<T>(0),
    homes: proof_only([:nowhere]),
    heights: proof_only([Height { value: 0 }]),
  }
}

pub fn Pool.at(self, id: Id<T>) -> edit T { @nodes[Int(id)].value }

pub fn Pool.below(self, id: Id<T>) -> Id<T> { @nodes[Int(id)].below }

// The new node is in no pile.
pub inline fn Pool.add(edit self, take value: T) -> Id<T> {
  claim @is_in(result, :detached), identical(@at(result), value)
  claim if Int(result) < old @homes.size {
    (old self).is_in(result, :unused)
      and @homes == (old @homes).with_item_at(Int(result), :detached)
  } else {
    @homes == old @homes + [:detached]
  }

  claim every id, node in old @nodes {
    id == Int(result) or identical(@nodes[id].value, node.value)
  }

  claim @keeps_piles(old self, except: [])

  id = @unused
  if id.is_none() {
    @nodes.push(Node { value, below: id })
    @homes = proof_only(@homes + [:detached])
    @heights = proof_only(@heights + [Height { value: 0 }])
    return Id<T>(@nodes.size - 1)
  }

  @unused = @nodes[Int(id)].below
  @nodes[Int(id)].value = value
  @homes = proof_only(@homes.with_item_at(Int(id), :detached))
  id
}

pub fn Pool.remove(edit self, id: Id<T>) {
  proved require @is_in(id, :detached)
  claim @homes == (old @homes).with_item_at(Int(id), :unused), @keeps_values(old self)
  claim @keeps_piles(old self, except: [])

  @homes = proof_only(@homes.with_item_at(Int(id), :unused))
  @heights =
    proof_only(@heights.with_item_at(Int(id), Height { value: @heights[Int(@unused)].value + 1 }))
  @nodes[Int(id)].below = @unused
  @unused = id
}

pub fn Pool.push(edit self, edit pile: Pile<T>, id: Id<T>, name: ProofOnly<N>) {
  proved require @is_in(id, :detached), @is_pile(pile, name)
  claim @homes == (old @homes).with_item_at(Int(id), :pile(name)), @keeps_values(old self)
  claim @is_pile(pile, name), pile.top == id
  claim @keeps_piles(old self, except: [name])

  @homes = proof_only(@homes.with_item_at(Int(id), :pile(name)))
  @heights =
    proof_only(@heights.with_item_at(Int(id), Height { value: @heights[Int(pile.top)].value + 1 }))
  if pile.is_empty() { pile.bottom = id }
  @nodes[Int(id)].below = pile.top
  pile.top = id
  pile.size += 1
}

pub fn Pool.pop(edit self, edit pile: Pile<T>, name: ProofOnly<N>) -> Id<T> {
  require not pile.is_empty()
  proved require @is_pile(pile, name)
  claim result == old pile.top, (old self).is_in(result, :pile(name)), @is_pile(pile, name)
  claim @homes == (old @homes).with_item_at(Int(result), :detached), @keeps_values(old self)
  claim @keeps_piles(old self, except: [name])

  id = pile.top
  pile.top = @below(id)
  pile.size -= 1
  @homes = proof_only(@homes.with_item_at(Int(id), :detached))
  id
}

// Puts all of `upper` on top of `pile`, in the same order.
pub fn Pool.push_all(
  edit self,
  edit pile: Pile<T>,
  upper: Pile<T>,
  name: ProofOnly<N>,
  uppers: ProofOnly<N>,
) {
  proved require @is_pile(pile, name), @is_pile(upper, uppers), name != uppers
  claim @homes == (old @homes).map(home => if home == :pile(uppers) { :pile(name) } else { home })
  claim @is_pile(pile, name), @is_pile(Pile.empty<T>(), uppers), @keeps_values(old self)
  claim @keeps_piles(old self, except: [name, uppers])

  if upper.is_empty() { return }
  spec rise = @heights[Int(pile.top)].value
  @heights = proof_only(
    range_list(0, @homes.size).map(id => Height {
      value: @heights[id].value + if @homes[id] == :pile(uppers) { rise } else { 0 },
    })
  )
  @homes = proof_only(@homes.map(home => if home == :pile(uppers) { :pile(name) } else { home }))
  if pile.is_empty() { pile.bottom = upper.bottom }
  @nodes[Int(upper.bottom)].below = pile.top
  pile.top = upper.top
  pile.size += upper.size
}

pub proof fn top_of_pile<T, N: Equal>(pool: Pool<T, N>, pile: Pile<T>, name: N) {
  claim if pile.is_empty() {
    pool.is_pile(pile, name) == every home in pool.homes { home != :pile(name) }
  }

  claim if not pile.is_empty() and pool.is_pile(pile, name) { pool.is_in(pile.top, :pile(name)) }
}
