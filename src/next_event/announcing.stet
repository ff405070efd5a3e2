// Two rules depend on which event is the very next: store_then_retain.stet has one, and
// release_then_drop.stet has the other. The parser marks where they may apply, so that the replay
// needn't look ahead at every event. A call or a return counts as an event, and a blank line
// doesn't.
//
// The next event may be in a later batch. So a batch also marks its last event, and says what its
// first one is.
part of batch

// The `detail` of a marked event that ends its batch.
const in_later_batch = u32.max_value()

// The number that the latest line would have if there were no blank ones.
inline fn Batch.event_number(self, latest: Line) -> Line { latest - @blank_count }

pub inline fn Batch.add_store_or_give(edit self, event: Event) {
  @add(event)
  @last_store = @event_number(event.line)
}

pub inline fn Batch.add_retain(edit self, retain: Event) {
  if @event_number(retain.line) != @last_store + 1 { return @add(retain) }
  if @last_store == 0 {
    @first_retained = retain.object
    return @add(retain)
  }

  store_line = @events[@events.size - 1].line
  @announce_store(retain)
  @add(Event { ..retain, action: :after_store, detail: u32(store_line) })
}

// Puts a `before_store` in front of the last event. It has that event's line and object, and the
// rest is its retain's. With no retain, its `detail` is `in_later_batch`.
inline fn Batch.announce_store(edit self, retain: Event?) {
  store = @events[@events.size - 1]
  detail = if retain is some(next) { pack(next.object, next.line) } else { in_later_batch }
  site = retain?.site else no_word
  @events[@events.size - 1] = Event { ..store, action: :before_store, site, detail }
  @add(store)
}

// For a `before_store`, returns the retain that follows the store, unless the batch ends there.
pub inline fn Event.next_retain(self) -> Event? {
  if @detail == in_later_batch { return none }
  (object, line) = unpack(@detail)
  Event { action: :retain, run: @run, line, object, site: @site }
}

// For an `after_store`, returns the line of its store.
pub inline fn Event.store_line(self) -> Line { Line(@detail) }

// The event at this line is about to be added, and may drop a reference.
pub inline fn Batch.announce_drop(edit self, line: Line) {
  if @event_number(line) != @last_release + 1 { return }
  if @last_release == 0 { @first_drop = line } else { @mark_release(is_last: false) }
}

// Makes the last event a `before_drop`, whose `detail` is the position of the event after it.
inline fn Batch.mark_release(edit self, is_last: Bool) {
  if @events[@events.size - 1].action == :borrow {
    (retain, release) = @events[@events.size - 1].halves()
    @events[@events.size - 1] = retain
    @add(release)
  }

  @events[@events.size - 1].action = :before_drop
  @events[@events.size - 1].detail = if is_last { in_later_batch } else { u32(@events.size) }
}

// Returns the store, the root or the free that follows a `before_drop`, unless the batch ends
// there.
pub inline fn Batch.event_after(self, release: Event) -> Event? {
  if release.detail == in_later_batch { return none }
  @events[release.detail + u32(@events[release.detail].action == :before_store)]
}

// If the last event is a store, its retain may be in a later batch, and so may a release's drop.
pub fn Batch.end(edit self) {
  last = @event_number(@line_count)
  if last == 0 { return }
  if @last_release == last { @mark_release(is_last: true) }
  if @last_store == last { @announce_store(retain: none) }
}
