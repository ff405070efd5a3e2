// Finds the one kind of leak that leaves every count right: objects that only hold each other.
import ./addresses { Address }
import ./heap { Heap, Slot }
import ./reach { reached }

type Mark = unseen | on_path | explained

// Returns the slots of each leaked cycle. No two of the cycles share an object, and whatever else
// is leaked without a mismatch can be reached from one of them.
pub fn leaked(edit heap: Heap) -> List<List<Slot>> {
  var marks = trace_from_outside(heap), path = List<Slot>(), found = List<List<Slot>>()
  for number in 0..marks.size {
    if marks[number] != :unseen { continue }

    // An object that the trace missed is held only by others that it missed. So going from holder
    // to holder ends in a new cycle, or joins an earlier path.
    var object = Address(number)
    while marks[Int(object)] == :unseen {
      marks[Int(object)] = :on_path
      newest = heap.newest_reference(object)
      slot = heap.slot(newest)
      path.push(slot)
      object = slot.holder
    }

    if path.find_where(slot => slot.target == object) is some(start) { found.push(path[start..]) }
    for slot in path { marks[Int(slot.target)] = :explained }
    path.clear()
  }

  found
}

fn trace_from_outside(heap: Heap) -> List<Mark> {
  // If the count isn't that of the slots, then a function holds the object or it has been reported.
  reached(heap, object => object.references == 0 or object.count != Int(object.references))
    .map(is_reached => if is_reached { Mark.explained } else { Mark.unseen })
}
