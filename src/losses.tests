// Passes an object's only reference from place to place, all over the call tree, and expects the
// report to say where it ended up. The logs from the comments in losses.stet are at the end.
import random
import ./ledger { Kind }
import ./logs { findings_of }
import ./words { Words }

// `balance` is what a function's own calls add up to.
type Function {
  balance: Int = 0,
  has_released: Bool = false,
  is_checked: Bool = false,
  gives_after_check: Bool = false,
}

// The call that last brought the reference to a function.
type Arrival { kind: Kind, line: Int, function: Int }

type Walk {
  rng: random.Rng,
  log: List<Text> = ["new box Box", "root box box"],
  functions: List<Function> = [Function {}],
  running: List<Int> = [0],
  last: Arrival? = none,
}

const places: List<(Text, Text)> = [
  ("root g a", "root g null"),
  ("store box x a", "store box x null"),
  ("handover a to pool", "handover a from pool"),
]

fn Walk.function(self, outward: Int = 0) -> Int { @running[@running.size - 1 - outward] }

fn Walk.enter(edit self) {
  @log.push("call f{@functions.size}")
  @running.push(@functions.size)
  @functions.push(Function {})
}

fn Walk.leave(edit self) {
  if @running.size == 1 { return }
  @log.push("return")
  @running.pop()
}

// A borrow begins with another object, or its retain could count as that of the last store.
fn Walk.wander(edit self, has_checkpoints: Bool) {
  for _ in 0..@rng.below(5) {
    match @rng.below(10) {
      0..=3 => @enter()
      4..=7 => @leave()
      8 => @log.extend(["retain box", "retain a", "release a", "release box"])
      else => if has_checkpoints {
        @log.push("checkpoint")
        for function in @running { @functions[function].is_checked = true }
      }
    }
  }
}

fn Walk.give(edit self, giver: Int) {
  edit function = @functions[giver]
  function.balance -= 1
  function.gives_after_check = function.is_checked
}

fn Walk.arrive(edit self, kind: Kind, function: Int) {
  @functions[function].balance += 1
  @last = Arrival { kind, line: @log.size, function }
}

// A second reference comes and goes, with a helper making one of its two calls.
fn Walk.share_a_borrow(edit self) {
  for function in @running { @functions[function].has_released = true }
  if @rng.below(2) == 0 {
    @log.extend(["call get", "retain a", "return", "release a"])
    @give(@function())
  } else {
    @log.extend(["retain a", "call consume", "release a", "return"])
    @functions[@function()].balance += 1
  }
}

fn Walk.pass_on(edit self, has_checkpoints: Bool) {
  if @running.size > 1 and @rng.below(2) == 0 {
    // A steal may be logged after the release that uses it up, so that wouldn't be a loss.
    giver = if @functions[@function()].has_released { 0 } else { @rng.below(2) }
    @log.push("handover a {["to", "from"][giver]} caller")
    @give(@function(giver))
    @arrive(:receive, @function(1 - giver))
  } else {
    (way_in, way_out) = places[@rng.below(places.size)]
    @log.push(way_in)
    @give(@function())
    @wander(has_checkpoints)
    @log.push(way_out)
    @arrive(if way_out.ends_with("null") { :drop } else { :receive }, @function())
  }
}

fn expect_last_holder(seed: u64, has_checkpoints: Bool) {
  var walk = Walk { rng: random.new(seed) }
  for _ in 0..walk.rng.below(4) { walk.enter() }
  walk.log.push("new a T")
  walk.arrive(:new, walk.function())
  for _ in 0..=walk.rng.below(6) {
    walk.wander(has_checkpoints)
    if walk.rng.below(4) == 0 { walk.share_a_borrow() }
    walk.pass_on(has_checkpoints)
  }

  walk.wander(has_checkpoints)
  last = walk.last else panic("the reference is nowhere")
  findings = findings_of(walk.log.join(";"))
  blamed = findings.mismatches.flat_map(m => m.blames.map(b => (b.call.kind, b.call.line)))
  holders = findings.still_held.keys().map(name => Words.text(name))
  (function, is_running) = (walk.functions[last.function], walk.running.has(last.function))
  if is_running and last.kind == :receive {
    expect blamed.is_empty() and holders.size == 1
    if last.function > 0 { expect holders[0] == "f{last.function}" }
  } else if is_running or (function.balance != 0 and not function.gives_after_check) {
    expect blamed == [(last.kind, last.line)] and holders.is_empty()
  } else if not function.is_checked {
    expect not blamed.has((last.kind, last.line))  // This is rule 4.
  }
}

test "an only reference is held or lost by the function that last had it" (
  seed: u64,
  has_checkpoints: Bool,
) {
  for turn in 0..20 { expect_last_holder(seed +% u64(turn), has_checkpoints) }
}

// Returns the lines of the calls that are blamed, once an object has been created on line 1.
fn blamed_lines(log: Str) -> List<Int> {
  findings_of("new a T; {log}").mismatches.flat_map(m => m.blames.map(blame => blame.call.line))
}

const put = "call put; root g a; return"
const keep = "call keep; handover a from caller; return"
const take_back = "call take; handover a from pool; return"

test "an only reference is lost where it arrives, whatever that call cancels with" {
  expect blamed_lines("retain a; call f; release a; {put}; root g null") == [8]
}

test "a steal that's never used is lost, though another reference was used" {
  expect blamed_lines("retain a; call wrap; {keep}; return; root g a") == [5]
}

test "what's taken back from an owner is lost, unless a later call may have used it" {
  lend = "retain a; call f; handover a to pool"
  expect blamed_lines("{lend}; {take_back}; return; root g a") == [1]
  expect blamed_lines("{lend}; {put}; {take_back}; return") == [9]
}

test "a reference that's stored and dropped is only lost if every loose one is left" {
  expect blamed_lines("retain a; {put}; root g null") == [1, 6]
  expect blamed_lines("retain a; {put}; handover a to pool; root g null") == [1]
}

test "a receive that cancels with a later call is only lost if every loose one is left" {
  expect blamed_lines("call f; {keep}; release a; return; retain a") == [4]
  expect blamed_lines("call f; call keep; retain a; handover a from caller; return; root g a")
    == [1]
}
