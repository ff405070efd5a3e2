// The heap outgrows the cache, so what a batch's events will read is fetched ahead of them. That
// takes a few stages, since an object has to arrive before its slots can be asked for.
//
// A batch lists its objects and fields in the order that they're first used. So the part of a list
// that an event needs is about as far through the list as the event is through the batch.
import ./addresses { Address }
import ./batch { Batch }
import ./heap { Heap }

// The events are replayed in steps of this many.
pub const step_size = 128

// How many steps before it's needed each stage runs.
const first_stage = 6
const second_stage = 4
const third_stage = 2

pub type Lookahead { batch: read Batch, objects: [Address], steps: Int, step_fraction: Int }

pub fn Lookahead.new(batch: Batch, objects: [Address]) -> Lookahead {
  steps = batch.events.size.ceil_div(step_size)
  Lookahead { batch, objects, steps, step_fraction: (1 << 32) / max(steps, 1) }
}

pub fn Lookahead.before_batch(self, heap: Heap) {
  for step in -first_stage..0 { @before_step(heap, step) }
}

pub fn Lookahead.before_step(self, heap: Heap, step: Int) {
  prefetch_all(@part(@batch.events, step + third_stage))
  prefetch_all(@part(@batch.runs, step + second_stage))
  for object in @part(@objects, step + first_stage) { heap.objects.prefetch(Int(object)) }
  for name in @part(@batch.fields, step + first_stage) { heap.prefetch_index(name) }

  for object in @part(@objects, step + second_stage) {
    heap.slots.prefetch(Int(heap.object(object).newest_field))
  }

  for name in @part(@batch.fields, step + second_stage) {
    heap.slots.prefetch(Int(heap.first_named(name)))
  }

  for object in @part(@objects, step + third_stage) {
    heap.slots.prefetch(Int(heap.slot(heap.object(object).newest_field).next))
  }
}

// This is close to size * step / steps, with no division.
inline fn Lookahead.share(self, size: Size, step: Int) -> Int {
  (size * step * @step_fraction) >> 32
}

inline fn Lookahead.part<T>(self, items: [T], step: Int) -> [T] {
  if not 0 <= step < @steps { return items[..0] }
  items[@share(items.size, step)..@share(items.size, step + 1)]
}

// Another core wrote the batch, so it's far away too. Four events or runs fit in a cache line.
inline fn prefetch_all<T>(items: [T]) {
  for at in 0..items.size by 4 { items.prefetch(at) }
}
