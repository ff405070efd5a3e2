// The terms that only the books' own proofs use.
part of books

spec fn Books.taken_total(self) -> Int { @taken.sum(id => @notebook.sign(id)) }

// The notes in `taken` are all that one object had, and make up what it's short by.
spec fn Books.has_taken(self, object: Address) -> Bool {
  @is_alive(object)
    and not is_note(@heap.object(object).newest_note)
    and @is_short(object, @taken_total())
}

// Nothing has changed in the heap that's simulated, and only one object's notes have.
spec fn Books.only_posts(self, was: Books, object: Address) -> Bool {
  @heap.is_like(was.heap)
    and @heap.targets == was.heap.targets
    and every at, other in was.heap.objects {
      at == Int(object) or @heap.objects[at].newest_note == other.newest_note
    }
}
