// The call stack of the program that wrote the log.
import ./spellings { quick_hash }
import ./words { Word, no_word }

// One run of a function, known by the line of its `call`. So of two frames that are both running,
// the deeper one is the greater.
pub type Frame = distinct Int

pub fn Frame.began_before(self, line: Int) -> Bool { Int(self) < line }

// What's outside every logged call. It never returns.
pub const top_level = Frame(0)

// A chain of function names. All the frames that have the same chain share one.
pub type Stack = distinct u32

type Link { caller: Stack, function: Word }
type Running { frame: Frame, stack: Stack }

// Remembers a stack's number, which is quicker than looking in the Map.
type Recent { link: Link, stack: Stack }

const recent_bits = 10

pub type Calls {
  running: List<Running>,
  links: List<Link>,
  stacks: Map<Link, Stack>,
  recent: List<Recent>,
}
  claim every j in 0..@running.size {
    every i in 0..j { @running[i].frame < @running[j].frame }
  }
  // Neither table is ever out of date, and no chain of functions has two numbers.
  claim every link, stack in @stacks { @links.get(Int(stack)) == link }
  claim every cached in @recent {
    cached.stack == empty_stack or @stacks.get(cached.link) == cached.stack
  }

pub spec fn Calls.is_running(self, frame: Frame) -> Bool {
  any running in @running { running.frame == frame }
}

pub const empty_stack = Stack(0)

pub fn Calls.new() -> Calls {
  Calls {
    running: [Running { frame: top_level, stack: empty_stack }],
    links: [Link { caller: empty_stack, function: no_word }],
    stacks: Map(),
    recent: List.filled(1 << recent_bits, Recent {
      link: Link { caller: empty_stack, function: no_word },
      stack: empty_stack,
    }),
  }
}

pub fn Calls.depth(self) -> Int { @running.size - 1 }
pub fn Calls.frame(self) -> Frame { @running[@depth()].frame }
pub fn Calls.stack(self) -> Stack { @running[@depth()].stack }
pub fn Calls.caller_frame(self) -> Frame { @running[@depth() - 1].frame }
pub fn Calls.caller_stack(self) -> Stack { @running[@depth() - 1].stack }

// Returns the stack of a function that's called from another stack.
pub inline fn Calls.extend(edit self, caller: Stack, function: Word) -> Stack {
  claim @links.get(Int(result)) == Link { caller, function }, (old @links).is_prefix_of(@links)
  claim if (old @stacks).get(Link { caller, function }) is some(known) { result == known }

  link = Link { caller, function }
  at = quick_hash(u64(caller) << 32 | u64(function), recent_bits)
  if @recent[at].link != link or @recent[at].stack == empty_stack {
    stack = @number(link)
    @recent[at] = Recent { link, stack }
  }

  @recent[at].stack
}

fn Calls.number(edit self, link: Link) -> Stack {
  stack = @stacks.get_or_insert(link, Stack(@links.size))
  if Int(stack) == @links.size { @links.push(link) }
  stack
}

pub fn Calls.enter(edit self, stack: Stack, line: Int) {
  require Frame(line) > @frame()

  @running.push(Running { frame: Frame(line), stack })
}

pub fn Calls.leave(edit self) {
  require @depth() > 0

  @running.pop()
}

// Returns the frame itself if it's still running, and otherwise its nearest caller that is. A
// running frame that began earlier was on the stack all the while, so it's one of the callers.
pub fn Calls.nearest_running(self, frame: Frame) -> Frame {
  claim @is_running(result), if @is_running(frame) { result == frame }

  if @frame() <= frame { return @frame() }
  @running[@running.partition_point(running => running.frame <= frame) - 1].frame
}

pub fn Calls.has_returned(self, frame: Frame) -> Bool {
  claim result == not @is_running(frame)

  @nearest_running(frame) != frame
}

// Returns the innermost function, or no_word at the top level.
pub fn Calls.function(self, stack: Stack) -> Word { @links[Int(stack)].function }

// The same, for claims, which need an answer for any number.
pub spec fn Calls.innermost(self, stack: Stack) -> Word {
  @links.get(Int(stack))?.function else no_word
}

// Returns the functions from the innermost outward, and at most `limit` of them.
pub fn Calls.functions(self, stack: Stack, limit: Size) -> List<Word> {
  var functions = List<Word>(), at = stack
  while at != empty_stack and functions.size < limit {
    functions.push(@function(at))
    at = @links[Int(at)].caller
  }

  functions
}

// The frames that were running at some earlier line, with the deepest last.
pub type Snapshot { frames: List<Frame> }

pub fn Snapshot.new() -> Snapshot { Snapshot { frames: [] } }

// This only visits the frames that have begun or returned since the last update.
pub fn Snapshot.update(edit self, calls: Calls) {
  @frames.truncate(calls.running.size)
  while @frames.last() is some(frame) and frame != calls.running[@frames.size - 1].frame {
    @frames.pop()
  }

  for running in calls.running[@frames.size..] { @frames.push(running.frame) }
}

pub fn Snapshot.has(self, frame: Frame) -> Bool {
  @frames.get(@frames.partition_point(other => other < frame)) == frame
}
