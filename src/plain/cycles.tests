// Finds the one kind of leak that leaves every count right: objects that only hold each other.
import ./heap { Heap, Reference }
import ./findings { Finding, Name }

// No two of the cycles share an object. Each is found by going from holder to newest holder.
pub fn leaked_cycles(heap: Heap) -> List<Finding> {
  var leaked = unreached(heap), cycles = List<Finding>()
  while leaked.first() is some(start) {
    var object = copy start, path = List<Reference>()
    while leaked.has(object) {
      leaked.retain(other => other != object)
      newest = heap.references_to(object).last() else panic("it has a holder")
      :field(holder, _) = newest.place else panic("only fields hold it")
      object = holder
      path.push(newest)
    }

    from = path.find_where(reference => reference.target == object) else continue
    cycle = path[from..]
    last = cycle.max_by(reference => heap.filled_by(reference).line) else panic("an empty cycle")
    subject = heap.objects[last.target].subject
    cycles.push(Finding { subject, call: heap.filled_by(last), fault: :cycle(cycle.size) })
  }

  cycles
}

// If the count isn't that of the slots, then a function holds the object or it has been reported.
fn unreached(heap: Heap) -> List<Name> {
  var left = heap.objects
    .filter((name, object) => object.count > 0 and object.count == heap.references_to(name).size)
    .keys()
  for _ in 0..heap.objects.size {
    left = left.filter(object => {
      heap.references_to(object).all(to => to.place is :field(holder, _) and left.has(holder))
    })
  }

  left
}
