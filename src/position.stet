// Where the replay is in a batch. Most events never look at the call stack, so it's only brought to
// a run when one does, and a run's stack is only numbered when one asks for it.
import ./batch { Line, Run, RunId, base }
import ./calls { Calls, Stack, empty_stack }
import ./words { Word }

const unknown = empty_stack  // Only the base can really have that.

pub type Position {
  pub readonly calls: Calls,
  pub readonly lines_before: Int = 0,  // How many lines came before the batch.
  run: RunId = base,                   // The innermost frame of `calls`.
  stacks: List<Stack> = [],            // Each run's stack, if it's known.
}

pub fn Position.new() -> Position { Position { calls: Calls.new() } }

pub fn Position.begin_batch(edit self, runs: [Run]) {
  @stacks.clear()
  @stacks.grow_to(runs.size, unknown)
  @stacks[Int(base)] = @calls.stack()
}

pub fn Position.end_batch(edit self, line_count: Line) {
  claim @lines_before == old @lines_before + line_count

  @lines_before += line_count
}

pub inline fn Position.line(self, in_batch: Line) -> Int { @lines_before + in_batch }

pub inline fn Position.function(self, runs: [Run], run: RunId) -> Word {
  if run == base { @calls.function(@stacks[Int(base)]) } else { runs[Int(run)].function }
}

pub inline fn Position.is_top_level(self, run: RunId) -> Bool {
  run == base and @stacks[Int(base)] == empty_stack
}

pub inline fn Position.stack(edit self, runs: [Run], run: RunId) -> Stack {
  known = @stacks[Int(run)]
  if known != unknown or run == base { known } else { @find_stack(runs, run) }
}

fn Position.find_stack(edit self, runs: [Run], run: RunId) -> Stack {
  Run { caller, function, .. } = runs[Int(run)]
  stack = @calls.extend(@stack(runs, caller), function)
  @stacks[Int(run)] = stack
  stack
}

// Makes `calls` what it was while a run was the innermost. That can be earlier than it is now.
pub fn Position.go_to(edit self, runs: [Run], run: RunId) {
  while @run > run {
    @calls.leave()
    @run = runs[Int(@run)].caller
  }

  if @run == run { return }
  @go_to(runs, runs[Int(run)].caller)
  @calls.enter(@stack(runs, run), @line(runs[Int(run)].first_line))
  @run = run
}

pub fn Position.rebase(edit self, runs: [Run], run: RunId) {
  @go_to(runs, run)
  @run = base
  @stacks[Int(base)] = @calls.stack()
}

pub fn Position.leave_base(edit self) {
  require @run == base

  @calls.leave()
  @stacks[Int(base)] = @calls.stack()
}
