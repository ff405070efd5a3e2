// Checks the replay against a plain model of the heap, on logs of arbitrary events. The model keeps
// no totals and pairs no calls. It learns an object's references by looking at every slot.
import random
import ./findings { Findings }
import ./ledger { Call }
import ./logs { findings_of, stored_line }

// With so few names, the steps keep running into each other.
type Name = Int where 0 <= it < 3

type Action =
  | call
  | leave
  | retain
  | release
  | store
  | root
  | clear
  | free
  | to_caller
  | from_caller
  | to_owner
  | from_owner
  | checkpoint

type Step { action: Action, object: Name, holder: Name, name: Name }

type Place = field(holder: Int, name: Int) | root(Int) | owner(Int)
type Reference { place: Place, target: Int, line: Int }

// A call on an object, and which way it moved the gap. A frame is known by the line of its `call`.
type Move { line: Int, sign: Int, frame: Int }

// `receivers` has the frame that got each handover.
type Object { created_line: Int, count: Int = 1, moves: List<Move> = [], receivers: List<Int> = [] }

// What a trace of the heap learned about one object. Running functions may hold up to `declared`
// more references than the slots do.
type Trace { line: Int, object: Object, references: Int, declared: Int, frames: List<Int> }

type Model {
  log: List<Text> = [],
  frames: List<Int> = [0],
  checked_frames: Set<Int> = Set(),  // Those that were running at a checkpoint.
  objects: Map<Int, Object> = Map(),
  references: List<Reference> = [],
  checkpoint_traces: List<Trace> = [],
  last_traces: List<Trace> = [],
  dangling: List<(Int, Int)> = [],  // The line of a free, and that of a store that it left behind.

  // Every pointer to a freed object that's still in its place, with the line of the free.
  stale: List<(Int, Reference)> = [],
}

fn Model.apply(edit self, step: Step) {
  Step { action, object, holder, name } = step
  if action is :leave | :to_caller | :from_caller and @frames.size == 1 { return }
  @create_if_missing(object)
  match action {
    :call => {
      @log.push("call f{name}")
      @frames.push(@log.size)
    }
    :leave => {
      @log.push("return")
      @frames.pop()
    }
    :retain | :release => {
      @log.push("{action.name} {object}")
      change = if action == :retain { 1 } else { -1 }
      @objects[object].count += change
      @move(object, change)
    }
    :store => {
      @create_if_missing(holder)
      @log.push("store {holder} {name} {object}")
      @overwrite(:field(holder, name))
      @refer(:field(holder, name), object)
    }
    :root | :clear => {
      @log.push(if action == :root { "root {name} {object}" } else { "root {name} null" })
      @overwrite(:root(name))
      if action == :root { @refer(:root(name), object) }
    }
    :free => @free(object)
    :to_caller => @hand_over(object, "to", giver: @frame(), receiver: @caller())
    :from_caller => @hand_over(object, "from", giver: @caller(), receiver: @frame())
    :to_owner => {
      @log.push("handover {object} to {name}")
      @refer(:owner(name), object)
    }
    :from_owner => @take_back(object, name)
    :checkpoint => {
      @log.push("checkpoint")
      @checked_frames.extend(@frames)
      for alive in @objects.keys() { @checkpoint_traces.push(@trace(alive)) }
    }
  }
}

fn Model.create_if_missing(edit self, object: Int) {
  if @objects.has(object) { return }
  @log.push("new {object} T")
  @objects[object] = Object { created_line: @log.size }
  @move(object, 1)
}

fn Model.frame(self) -> Int { @frames[@frames.size - 1] }
fn Model.caller(self) -> Int { @frames[@frames.size - 2] }

fn Model.move(edit self, object: Int, sign: Int, frame: Int? = none) {
  move = Move { line: @log.size, sign, frame: frame else @frame() }
  @objects[object].moves.push(move)
}

fn Model.refer(edit self, place: Place, target: Int) {
  @references.push(Reference { place, target, line: @log.size })
  @move(target, -1)
}

fn Model.drop_where(edit self, is_dropped: fn(Reference) -> Bool) {
  for reference in @references.filter(is_dropped) { @move(reference.target, 1) }
  @references.retain(reference => not is_dropped(reference))
}

fn Model.overwrite(edit self, place: Place) {
  @drop_where(reference => reference.place == place)
  @stale.retain(((_, pointer)) => pointer.place != place)
}

fn Model.hand_over(edit self, object: Int, direction: Str, giver: Int, receiver: Int) {
  @log.push("handover {object} {direction} caller")
  @move(object, -1, giver)
  @move(object, 1, receiver)
  @objects[object].receivers.push(receiver)
}

fn Model.take_back(edit self, object: Int, owner: Int) {
  @log.push("handover {object} from {owner}")
  at = @references.find_last_where(r => r.place == :owner(owner) and r.target == object) else return
  _ = @references.remove(at)
  @move(object, 1)
  @objects[object].receivers.push(@frame())
}

fn Model.free(edit self, object: Int) {
  @log.push("free {object}")
  @stale += @references.filter(to => to.target == object).map(pointer => (@log.size, pointer))
  @stale.retain(((_, pointer)) => not (pointer.place is :field(holder, _) and holder == object))
  dying = @objects.filter((_, other) => other.count <= 0).keys()
  @drop_where(reference => {
    :field(holder, _) = reference.place else return false
    holder == object or (reference.target == object and dying.has(holder))
  })

  @last_traces.push(@trace(object))
  for reference in @references {
    if reference.target == object { @dangling.push((@log.size, reference.line)) }
  }

  @references.retain(reference => reference.target != object)
  @objects.swap_remove(object)
}

// Whether the program can get to a place, from outside the heap or from an object that has a count.
fn Model.can_reach(self, place: Place, steps: Int) -> Bool {
  :field(holder, _) = place else return true
  @objects[holder].count > 0
    or (steps > 0
      and @references.any(to => to.target == holder and @can_reach(to.place, steps - 1)))
}

fn Model.trace(self, object: Int) -> Trace {
  Trace {
    line: @log.size,
    object: @objects[object],
    references: @references.count(reference => reference.target == object),
    declared: @objects[object].receivers.count(frame => @frames.has(frame)),
    frames: @frames,
  }
}

// Adds up the calls, after checking that the object really had each, and that none is used twice.
fn Trace.total(self, calls: [Call]) -> Int {
  moves = calls.map(call => (call.line, call.kind.sign))
  for move in moves {
    expect moves.count(m => m == move) <= @object.moves.count(m => (m.line, m.sign) == move)
  }

  moves.sum(((_, sign)) => sign)
}

fn Trace.expect_last_verdict(self, findings: Findings) {
  found = findings.mismatches.filter(m => m.subject.created_line == @object.created_line)
  [mismatch] = found else {
    expect found.is_empty() and 0 <= @object.count - @references <= @declared
    return
  }

  gap = mismatch.count - mismatch.references
  expect mismatch.count == @object.count
  expect 0 <= mismatch.references - @references <= if gap > 0 { @declared } else { 0 }
  expect gap != 0 and mismatch.blames.size == gap.abs()
  expect @total(mismatch.blames.map(blame => blame.call)) == gap
}

fn Trace.maker(self, call: Call) -> Int {
  move = @object.moves.first_where(move => move.line == call.line and move.sign == call.kind.sign)
  move?.frame else panic("the object had no such call")
}

fn Trace.is_held(self, call: Call) -> Bool { call.kind == :receive and @frames.has(@maker(call)) }

// A function isn't blamed for what it was handed while it runs. Nor is it blamed for more than its
// own calls leave over, and a reference that it handed on isn't left over. But it may drop or take
// back another's reference and lose it, unless it returns in balance.
fn Trace.expect_fair_blames(self, findings: Findings, checked_frames: Set<Int>) {
  mismatch =
    findings.mismatches.first_where(m => m.subject.created_line == @object.created_line) else return
  for blame in mismatch.blames {
    (frame, sign) = (@maker(blame.call), blame.call.kind.sign)
    is_running = @frames.has(frame)
    expect not (blame.call.kind == :receive and is_running)
    if checked_frames.has(frame) or (is_running and sign < 0) { continue }

    left_over = @object.moves.filter(move => move.frame == frame).sum(move => move.sign)
    own = mismatch.blames.map(other => other.call).filter(call => @maker(call) == frame)
    if blame.call.kind is not :drop | :receive {
      expect own.count(call => call.kind is not :drop | :receive) <= sign * left_over
    } else if not is_running {
      expect left_over != 0 and own.size <= max(left_over, 0) + 1
    }
  }
}

// The references that make up a freed object's count, and aren't in slots, are running functions'.
fn Trace.expect_holding_functions(self, findings: Findings) {
  holding = findings.early_frees
    .filter(early => early.free.line == @line)
    .flat_map(early => early.holders.filter_map(holder => if holder is :function(call) {
      call
    } else {
      none
    }))

  mismatch = findings.mismatches.first_where(m => m.subject.created_line == @object.created_line)
  expect @references + holding.size == (mismatch?.references else @object.count)
  expect @total(holding) == holding.size
  expect holding.all(call => @is_held(call))
}

fn Trace.unmatched(self, findings: Findings) -> List<Call> {
  findings.mismatches
    .filter(mismatch => mismatch.subject.created_line == @object.created_line)
    .flat_map(mismatch => mismatch.blames.map(blame => blame.call))
}

// Whatever made a gap at a checkpoint is reported, as either unmatched or matched late. Those are
// just the calls that would be blamed if the log ended there.
fn Trace.expect_checkpoint_verdict(self, findings: Findings, if_ended: Findings) {
  matched_later = findings.late_calls
    .filter(late => late.subject.created_line == @object.created_line and late.partner.line > @line)
    .map(late => late.blame.call)
  open =
    (@unmatched(findings) + matched_later).filter(call => call.line < @line and not @is_held(call))
  expect 0 <= @object.count - @references - @total(open) <= @declared
  expect open.map(call => call.line).sorted() == @unmatched(if_ended).map(call => call.line)
}

fn expect_agreement(steps: [Step]) {
  var model = Model {}
  for step in steps { model.apply(step) }
  freed = copy model.last_traces
  for alive in model.objects.keys() { model.last_traces.push(model.trace(alive)) }

  findings = findings_of(model.log.join(";"))
  expect findings.object_count == model.last_traces.size and findings.stale_uses.is_empty()
  for seen in model.last_traces { seen.expect_last_verdict(findings) }
  for seen in model.last_traces { seen.expect_fair_blames(findings, model.checked_frames) }
  for seen in freed { seen.expect_holding_functions(findings) }
  for seen in model.checkpoint_traces {
    seen.expect_checkpoint_verdict(findings, findings_of(model.log[..seen.line].join(";")))
  }

  dangling = findings.early_frees.flat_map(early => {
    slots = early.holders.filter(holder => holder is not :function(_))
    slots.map(holder => (early.free.line, stored_line(holder)))
  })

  // Whatever excused it at the time, no pointer that the program can still follow goes unreported.
  left = model.stale
    .filter(((_, pointer)) => model.can_reach(pointer.place, steps: model.objects.size))
    .map(((freed_line, pointer)) => (freed_line, pointer.line))
  expect dangling == model.dangling + left.filter(pointer => not model.dangling.has(pointer))
}

test "findings agree with a trace of the whole heap" (steps: List<Step>) { expect_agreement(steps) }

// Each log uses its own mix of actions, so some never free, never return or never hand over.
test "findings agree with a trace of the whole heap, in long logs" (seed: u64) {
  var rng = random.new(seed)
  actions = List.filled_by(12, _ => Action.all[rng.below(Action.all.size)])
  expect_agreement(List.filled_by(120, _ => {
    action = actions[rng.below(actions.size)]
    Step { action, object: rng.below(3), holder: rng.below(3), name: rng.below(3) }
  }))
}

// Every store here has its retain, and object 0 is the only one in a root.
test "a cycle is reported just if counting can never free it" (links: List<(u8, u8)>) {
  edges = links.first_items(8).map(((from, to)) => (from % 5, to % 5))
  var log = "new 0 T; root g 0; new 1 T; new 2 T; new 3 T; new 4 T"
  for i, (from, to) in edges { log.add("; retain {to}; store {from} {i} {to}") }
  log.add("; release 1; release 2; release 3; release 4")

  var alive: List<u8> = [0, 1, 2, 3, 4], reached: List<u8> = [0]
  for _ in 0..5 {
    for (from, to) in edges {
      if reached.has(from) { reached.push_unique(to) }
    }

    held = edges.filter(((from, _)) => alive.has(from)).map(((_, to)) => to) + [0]
    unheld = alive.remove(alive.find_where(object => not held.has(object)) else continue)
    for (from, to) in edges {
      if from == unheld { log.add("; release {to}") }
    }

    log.add("; free {unheld}")
  }

  findings = findings_of(log)
  expect findings.mismatches.is_empty()
  expect findings.cycles.is_empty() == (alive.size == reached.size)
}
