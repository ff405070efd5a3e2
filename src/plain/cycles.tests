// Finds the one kind of leak that leaves every count right: objects that only hold each other.
import ./heap { Heap, Slot }
import /src/addresses { Address, null }

type Mark = unseen | on_path | explained

// Passes on the slots of each leaked cycle. No two of the cycles share an object, and whatever else
// is leaked without a mismatch can be reached from one of them.
pub fn each_leaked_cycle(heap: Heap, found: fn([Slot])) {
  var marks = trace_from_outside(heap), path = List<Slot>()
  for number in 0..marks.size {
    // An object that the trace missed is held only by others that it missed. So going from holder
    // to holder ends in a new cycle, or joins an earlier path.
    var object = Address(number)
    while marks[Int(object)] == :unseen {
      marks[Int(object)] = :on_path
      slot = heap.slot(heap.references(object)[0])
      path.push(slot)
      object = slot.holder
    }

    if path.find_where(slot => slot.target == object) is some(start) { found(path[start..]) }
    for slot in path { marks[Int(slot.target)] = :explained }
    path.clear()
  }
}

fn trace_from_outside(heap: Heap) -> List<Mark> {
  var marks = List.filled(heap.address_limit(), Mark.unseen), waiting = List<Address>()
  for number in 0..marks.size {
    if marks[number] == :explained or is_only_held_by_fields(heap, Address(number)) { continue }
    waiting.push(Address(number))
    while waiting.pop() is some(object) {
      if replace(edit marks[Int(object)], :explained) == :explained { continue }
      for slot in heap.fields(object) { waiting.push(heap.slot(slot).target) }
    }
  }

  marks
}

// If the count isn't that of the slots, then a function holds the object or it has been reported.
fn is_only_held_by_fields(heap: Heap, address: Address) -> Bool {
  object = heap.object(address)
  object.references > 0
    and object.count == Int(object.references)
    and heap.references(address).all(slot => heap.slot(slot).holder != null)
}
