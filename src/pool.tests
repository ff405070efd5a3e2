type Side = left | right
type Step = push(Side, u8) | pop(Side) | move_onto(Side)

test "piles behave as lists do, and reuse their nodes" (steps: List<Step>) {
  var pool = Pool.new<u8, Side>(u8(0)), piles = [Pile.empty<u8>(); 2], most_held = 0
  var lists = [List<u8>(), List<u8>()]
  for step in steps {
    match step {
      :push(side, value) => {
        id = pool.add(value)
        pool.push(edit piles[Int(side)], id, proof_only(side))
        lists[Int(side)].push(value)
      }
      :pop(side) => if lists[Int(side)].pop() is some(value) {
        id = pool.pop(edit piles[Int(side)], proof_only(side))
        expect pool.at(id) == value
        pool.remove(id)
      }
      :move_onto(side) => {
        upper = replace(edit piles[1 - Int(side)], Pile.empty<u8>())
        pool.push_all(
          edit piles[Int(side)],
          upper,
          proof_only(side),
          proof_only(Side.all[1 - Int(side)]),
        )
        moved = lists[1 - Int(side)].take()
        lists[Int(side)].append(moved)
      }
    }

    most_held = max(most_held, lists[0].size + lists[1].size)
    for i in 0..2 {
      expect piles[i].is_empty() == lists[i].is_empty()
      expect Int(piles[i].size) == lists[i].size
    }
  }

  expect pool.nodes.size == most_held + 1
}
