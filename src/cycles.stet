// Finds the one kind of leak that leaves every count right: objects that only hold each other.
import ./addresses { Address, is_object }
import ./heap { Heap, Slot, no_slot }

type Mark = unseen | on_path | explained

// Returns the slots of each leaked cycle. No two of the cycles share an object, and whatever else
// is leaked without a mismatch can be reached from one of them.
pub fn leaked(edit heap: Heap) -> List<List<Slot>> {
  var marks = trace_from_outside(heap), path = List<Slot>(), found = List<List<Slot>>()
  for number in 0..marks.size {
    if marks[number] != :unseen { continue }

    // An object that the trace missed is held only by others that it missed. So going from holder
    // to holder ends in a new cycle, or joins an earlier path.
    var object = Address(number)
    while marks[Int(object)] == :unseen {
      marks[Int(object)] = :on_path
      newest = heap.newest_reference(object)
      slot = heap.slot(newest)
      path.push(slot)
      object = slot.holder
    }

    if path.find_where(slot => slot.target == object) is some(start) { found.push(path[start..]) }
    for slot in path { marks[Int(slot.target)] = :explained }
    path.clear()
  }

  found
}

fn trace_from_outside(heap: Heap) -> List<Mark> {
  // If the count isn't that of the slots, then a function holds the object or it has been reported.
  var marks = heap.objects.map(object => {
    is_held = object.references > 0 and object.count == Int(object.references)
    if is_held { Mark.unseen } else { Mark.explained }
  })

  for slot in heap.slots {
    if not is_object(slot.holder) { marks[Int(slot.target)] = :explained }
  }

  var waiting = List<Address>()
  for number, mark in marks {
    if mark == :explained and heap.objects[number].is_alive() { waiting.push(Address(number)) }
  }

  // This goes a layer at a time, so that the reads for many objects can overlap.
  while not waiting.is_empty() {
    for object in waiting.take() {
      var field = heap.object(object).newest_field
      while field != no_slot {
        Slot { target, next, .. } = heap.slot(field)
        if replace(edit marks[Int(target)], :explained) == :unseen { waiting.push(target) }
        field = next
      }
    }
  }

  marks
}
