type Three = u8 where it < 3

// `fill` stores into so many fields that the holder needs the index.
type Step = store(Three, u8, Three) | fill(Three, Three) | remove_fields(Three)

fn Heap.store(edit self, holder: Address, name: Word, target: Address) {
  slot = @field(holder, name)
  if @slot(slot).target != null { @clear(slot) }
  if target != null { @fill(slot, target, no_filling) }
}

test "an object's references are those that a scan of every field finds" (
  steps: List<Step>,
  unchecked: u8,
) {
  var heap = Heap.new(), plain = Map<(Address, Word), Address>()
  heap.grow_to(3)
  for done, step in steps {
    match step {
      :store(holder, name, target) => {
        heap.store(Address(holder), Word(1 + name % 12), Address(target))
        plain[(Address(holder), Word(1 + name % 12))] = Address(target)
      }
      :fill(holder, target) => for name in 1..=few_fields + 2 {
        heap.store(Address(holder), Word(name), Address(target))
        plain[(Address(holder), Word(name))] = Address(target)
      }
      :remove_fields(holder) => {
        var dropped = 0
        while heap.object(Address(holder)).newest_field != no_slot {
          slot = heap.pop_field(Address(holder))
          if heap.slot(slot).target != null {
            heap.clear(slot)
            dropped += 1
          }

          heap.remove_slot(slot)
        }

        expect dropped == plain.count((key, target) => key.0 == Address(holder) and target != null)
        plain.retain((key, _) => key.0 != Address(holder))
      }
    }

    // The first check links the slots, so some steps come before it.
    if done < min(unchecked % 8, steps.size - 1) { continue }
    for i in 1..3 {
      expected = plain.filter((_, target) => target == Address(i)).keys()
      found =
        heap.references(Address(i)).map(slot => (heap.slot(slot).holder, heap.slot(slot).name))
      expect found.sorted() == expected.sorted()
      expect Int(heap.object(Address(i)).references) == expected.size
    }
  }
}
