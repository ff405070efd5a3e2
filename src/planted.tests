// Writes the log of a correct program, leaves out one call, and expects the blame to land on that
// call's partner and on nothing else.
import random
import ./ledger { Kind }
import ./logs { findings_of }

const object_count = 3
const max_depth = 4

// The ways in which a correct function uses an object.
type Idiom = borrow | replace_root | call_getter | call_stealer | lend_to_owner | lock_and_unlock

// Forgetting the call at `line` should get this other one blamed.
type Omission { line: Int, blamed: (Kind, Int) }

type Program {
  rng: random.Rng,
  log: List<Text> = [],
  omissions: List<Omission> = [],
  current: Int? = none,  // What the root named `current` holds.
}

// Returns the number of the line.
fn Program.write(edit self, line: Str) -> Int {
  @log.push(line)
  @log.size
}

fn Program.may_forget(edit self, line: Int, kind: Kind, partner: Int) {
  @omissions.push(Omission { line, blamed: (kind, partner) })
}

fn Program.call_some(edit self, depth: Int) {
  if depth < max_depth {
    for _ in 0..@rng.below(3) { @call_one(depth + 1) }
  }
}

fn Program.call_one(edit self, depth: Int) {
  idiom = Idiom.all[@rng.below(Idiom.all.size)]
  object = @rng.below(object_count)
  @log.push("call {idiom.name}")
  match idiom {
    :borrow => @borrow(object, depth)
    :replace_root => @replace_root(object, depth)
    :call_getter => @call_getter(object, depth)
    :call_stealer => @call_stealer(object, depth)
    :lend_to_owner => @lend_to_owner(object, depth)
    :lock_and_unlock => @lock_and_unlock(object)
  }

  @log.push("return")
}

// Makes other calls while the function owns a reference, and then releases it.
fn Program.use_and_release(edit self, object: Int, depth: Int, kind: Kind, gained: Int) -> Int {
  @call_some(depth)
  release = @write("release {object}")
  @may_forget(release, kind, gained)
  release
}

fn Program.borrow(edit self, object: Int, depth: Int) {
  retain = @write("retain {object}")
  release = @use_and_release(object, depth, :retain, retain)
  @may_forget(retain, :release, release)
}

fn Program.replace_root(edit self, object: Int, depth: Int) {
  if @current == object { return }
  retain = @write("retain {object}")
  store = @write("root current {object}")
  @may_forget(retain, :store, store)
  previous = replace(edit @current, object) else return
  _ = @use_and_release(previous, depth, :drop, store)
}

fn Program.call_getter(edit self, object: Int, depth: Int) {
  @log.push("call get")
  retain = @write("retain {object}")
  @call_some(depth)
  handover = @write("handover {object} to caller")
  @may_forget(retain, :give, handover)
  @log.push("return")
  _ = @use_and_release(object, depth, :receive, handover)
}

fn Program.call_stealer(edit self, object: Int, depth: Int) {
  retain = @write("retain {object}")
  @log.push("call steal")
  handover = @write("handover {object} from caller")
  @may_forget(retain, :give, handover)
  _ = @use_and_release(object, depth, :receive, handover)
  @log.push("return")
}

fn Program.lend_to_owner(edit self, object: Int, depth: Int) {
  retain = @write("retain {object}")
  give = @write("handover {object} to pool")
  @may_forget(retain, :give, give)
  @call_some(depth)
  if @rng.below(2) == 0 { return }  // The pool keeps it.
  receive = @write("handover {object} from pool")
  _ = @use_and_release(object, depth, :receive, receive)
}

fn Program.lock_and_unlock(edit self, object: Int) {
  @log.push("call lock")
  retain = @write("retain {object}")
  @log.extend(["return", "call unlock"])
  release = @write("release {object}")
  @log.push("return")
  @may_forget(retain, :release, release)
  @may_forget(release, :retain, retain)
}

// Stores what a getter returned, and still holds its own reference at a checkpoint. It has an
// object of its own, since that checkpoint would move the blame for any earlier missing retain.
fn Program.keep_result(edit self) {
  object = object_count
  @log.extend(["call keep", "call get", "retain {object}", "handover {object} to caller", "return"])
  var both: List<Text> = ["root kept{@log.size} {object}", "retain {object}"]
  @rng.shuffle(edit both)
  @log.extend(both + ["checkpoint", "release {object}", "return"])
}

fn correct_program(seed: u64) -> Program {
  var program = Program { rng: random.new(seed) }
  for i in 0..=object_count { program.log.extend(["new {i} T", "root {i} {i}"]) }
  for _ in 0..4 {
    if program.rng.below(4) == 0 { program.keep_result() }
    program.call_one(0)
    if program.rng.below(2) == 0 { program.log.push("checkpoint") }
  }

  program
}

test "a correct program has no findings" (seed: u64) {
  expect findings_of(correct_program(seed).log.join(";")).is_clean()
}

test "one forgotten call gets just its partner blamed" (seed: u64) {
  var program = correct_program(seed)
  omission = program.omissions[program.rng.below(program.omissions.size)]
  program.log[omission.line - 1] = ""

  findings = findings_of(program.log.join(";"))
  blames = findings.mismatches.flat_map(mismatch => mismatch.blames)
  expect blames.map(blame => (blame.call.kind, blame.call.line)) == [omission.blamed]
  expect findings.late_calls.is_empty()
}
