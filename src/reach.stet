// Traces the heap.
import ./addresses { Address, is_object }
import ./heap { Heap, Object, no_slot }

// Says for each address whether it can be reached from a root, an owner or a starting object.
pub fn reached(heap: Heap, is_start: fn(Object) -> Bool) -> List<Bool> {
  var marks = heap.objects.map(is_start)
  for slot in heap.slots {
    if not is_object(slot.holder) { marks[Int(slot.target)] = true }
  }

  var waiting = List<Address>()
  for number, is_marked in marks {
    if is_marked and heap.objects[number].is_alive() { waiting.push(Address(number)) }
  }

  // This goes a layer at a time, so that the reads for many objects can overlap.
  while not waiting.is_empty() {
    for object in waiting.take() {
      var field = heap.object(object).newest_field
      while field != no_slot {
        slot = heap.slot(field)
        if not replace(edit marks[Int(slot.target)], true) { waiting.push(slot.target) }
        field = slot.next
      }
    }
  }

  marks
}
