// Some lines of the log, parsed with no knowledge of those before them, so that any core can do it.
import ./names { Found }
import ./spellings { Spellings }
import ./words { Word, no_word }

part next_event/announcing

// A line has at most two objects, so every position in a batch fits in 16 bits.
pub const max_lines = 32_000

// A line's number in its batch, from 1.
pub type Line = u16

// Walking from a run to the base takes at most this many steps.
const max_run_depth = 32

// One call of a function. The runs form a tree, in which a caller comes before what it calls.
pub type RunId = distinct u16

// The base is the frame that was running when the batch began, or after the last `leave` or
// `rebase`.
pub const base = RunId(1)
pub const caller_of_base = RunId(0)

// Lines count from the batch's start. The last is `still_running` unless the batch has the return.
pub data Run { function: Word, first_line: Line, last_line: Line, caller: RunId }

pub const still_running = u16.max_value()

// Calls, and the returns that match them, only show in the runs, unless the batch `shows_calls`.
pub type Action =
  | retain
  | release
  | borrow  // A retain, and its release, with no other event between them.
  | new
  | free
  | store
  | root
  | to_caller
  | from_caller
  | to_owner
  | from_owner
  | checkpoint
  | before_drop   // A release. A store or a free is next, or the batch's end.
  | before_store  // A store or a give is next, and then a retain or the batch's end.
  | after_store   // That retain.
  | enter         // The event's run begins.
  | exit          // It returns, and isn't the base.
  | leave         // The base returns.
  | rebase        // The event's run becomes the base.
  | wrong_return  // The event's run returns under another name.
  | malformed

// `object` is a position in the batch's `objects`. For a store or a root, `detail` has positions
// too, and for a handover with the caller it's the caller's run. For a malformed line it's the
// Mistake. Otherwise it's a Word: a type, an owner, the site of a borrow's release, or the name of
// a checkpoint or of a function that returns. A return's `object` is a position in `results`, or
// `no_result`. src/next_event/announcing.stet fills in and reads the events that it marks.
pub data Event {
  action: Action,
  span: u8 = 0,  // How many lines later a borrow's release is.
  run: RunId,
  line: Line,
  object: u16 = 0,
  site: Word = no_word,
  detail: u32 = 0,
}

pub const no_result = u16.max_value()

inline fn pack(high: u16, low: u16) -> u32 { u32(high) << 16 | u32(low) }
inline fn unpack(detail: u32) -> (u16, u16) { (u16(detail >> 16), u16(detail & 0xffff)) }

pub inline fn place_detail(holder: u16, field: u16) -> u32 { pack(holder, field) }

// These are positions in the batch's `objects` and `fields`.
pub inline fn Event.holder(self) -> u16 { unpack(@detail).0 }
pub inline fn Event.field(self) -> u16 { unpack(@detail).1 }

// Returns a borrow's retain and release.
pub inline fn Event.halves(self) -> (Event, Event) {
  retain = Event { action: :retain, run: @run, line: @line, object: @object, site: @site }
  (retain, Event { ..retain, action: :release, line: @line + @span, site: Word(@detail) })
}

pub inline fn Event.caller(self) -> RunId { RunId(@detail) }

// A line that has no form is `unknown`. The others are misuses of the form with that name.
pub table Mistake | expected: Str {
  unknown         | "call, return, new, retain, release, store, root, free, handover or checkpoint"
  call            | "call FUNCTION"
  leave           | "return [FUNCTION [RESULT]]"
  new             | "new OBJECT TYPE [SITE]"
  retain          | "retain OBJECT [SITE]"
  release         | "release OBJECT [SITE]"
  store           | "store HOLDER FIELD OBJECT [SITE]"
  root            | "root NAME OBJECT [SITE]"
  free            | "free OBJECT [SITE]"
  handover        | "handover OBJECT to|from caller|OWNER [SITE]"
  checkpoint      | "checkpoint [NAME]"
}

pub type Batch {
  pub readonly events: List<Event> = [],
  pub readonly runs: List<Run> = [],
  pub objects: Found = Found.nothing(),
  pub fields: List<Word> = [],
  // These may not be objects, so they aren't numbered yet.
  pub results: Spellings = Spellings.new(),
  pub line_count: Line = 0,
  pub blank_count: Line = 0,
  pub readonly run: RunId = base,            // The one that's running after the last line.
  pub readonly first_retained: u16? = none,  // The object, if the very first event is a retain.
  pub readonly first_drop: Line? = none,     // Its line, if it may drop a reference.
  pub readonly shows_calls: Bool = false,
  depth: Int = 0,
  last_store: Line = 0,  // The `event_number` of the latest store or give, or 0.
  last_release: Line = 0,  // The same, for a release.
  pub text: ProofOnly<List<u8>> = proof_only([]),  // What it was parsed from.
}

pub spec fn Batch.is_counted(self) -> Bool { @line_count == @text.count_of('\n') }

pub fn Batch.new() -> Batch { Batch {} }

// The replay's core read these lists last, and a write has to wait for it to let go of a cache
// line. Writing once to each line now makes those waits overlap.
fn Batch.claim_memory(edit self) {
  for at in 0..@events.size by 4 { @events[at].line = 0 }
  for at in 0..@runs.size by 5 { @runs[at].first_line = 0 }
}

pub fn Batch.restart(edit self, shows_calls: Bool) {
  @claim_memory()
  @events.clear()
  @runs.clear()
  unknown = Run {
    function: no_word,
    first_line: 0,
    last_line: still_running,
    caller: caller_of_base,
  }

  @runs.extend([unknown, unknown])
  (@line_count, @blank_count, @run, @depth) = (0, 0, base, 0)
  (@first_retained, @last_store, @shows_calls) = (none, 0, shows_calls)
  (@first_drop, @last_release) = (none, 0)
}

pub inline fn Batch.caller(self) -> RunId { @runs[Int(@run)].caller }

pub inline fn Batch.add(edit self, event: Event) { @events.push(event) }

pub inline fn Batch.add_release(edit self, release: Event) {
  @last_release = @event_number(release.line)
  if edit @events.last() is some(last)
      and last.action == :retain
      and last.object == release.object
      and last.run == release.run
      and u8.of(release.line - last.line) is some(span) {
    (last.action, last.span, last.detail) = (:borrow, span, u32(release.site))
  } else {
    @add(release)
  }
}

pub inline fn Batch.enter(edit self, function: Word, line: Line) {
  if @depth == max_run_depth {
    @add(Event { action: :rebase, run: @run, line })
    (@run, @depth) = (base, 0)
  }

  @runs.push(Run { function, first_line: line, last_line: still_running, caller: @run })
  @run = RunId(@runs.size - 1)
  @depth += 1
  if @shows_calls { @add(Event { action: :enter, run: @run, line }) }
}

pub inline fn Batch.leave(edit self, named: Word, line: Line, returned: u16 = no_result) {
  if @run == base {
    return @add(Event { action: :leave, run: base, line, object: returned, detail: u32(named) })
  }

  if named != no_word and named != @runs[Int(@run)].function {
    return @add(Event { action: :wrong_return, run: @run, line, detail: u32(named) })
  }

  if @shows_calls {
    @add(Event { action: :exit, run: @run, line, object: returned })
  }

  edit ended = @runs[Int(@run)]
  ended.last_line = line
  @run = ended.caller
  @depth -= 1
}
