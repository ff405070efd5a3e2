// Writes logs for comparing the command with its plain version. Each log has its own mix of steps,
// so that some are nearly correct and others are full of mistakes.
import random

type Step =
  | call
  | leave
  | nest
  | recurse
  | retain
  | release
  | borrow
  | store
  | retain_and_store
  | store_and_retain
  | clear
  | release_and_clear
  | fill
  | free
  | to_caller
  | from_caller
  | to_owner
  | from_owner
  | checkpoint
  | use_freed
  | blank

// These have every length that the parser treats in its own way, and bytes that look like spaces.
const stems: List<Text> = [
  "",
  "0x55d0c8a012a",
  "fifteen_bytes_o",
  "sixteen_bytes_of",
  "a\0\u{1}",
  "a/path/that/is/longer/than/the/sixty/four/bytes/of/the/widest/vector.c:",
]

type Writer {
  rng: random.Rng,
  steps: List<Step> = [],
  object_count: Int = 1,
  is_tidy: Bool = true,  // Whether words are short, with one space between them.
  log: Text = "",
  running: List<Text> = [],
  alive: Set<Text> = Set(),
  freed: List<Text> = [],
}

pub fn any_log(seed: u64, length: Int) -> Text {
  var writer = Writer { rng: random.new(seed) }
  writer.steps = List.filled_by(12, _ => Step.all[writer.rng.below(Step.all.size)])
  writer.object_count = 1 + writer.rng.below(6)
  writer.is_tidy = writer.rng.below(4) > 0
  for _ in 0..length { writer.any_step(nesting: 0) }
  writer.log
}

// These name the functions of any_log and of short_lives.
pub fn any_declarations(seed: u64) -> Text {
  var writer = Writer { rng: random.new(seed ^ 1) }
  for _ in 0..2 + writer.rng.below(5) {
    verb = writer.pick(["returns", "returns", "steals", "steals", "neither"])
    writer.write("{verb} {writer.pick(["*", "*", "*0", "*1", "2", "*3", "f", "g*", "h", "make"])}")
  }

  writer.log
}

pub fn any_ignored_names(seed: u64) -> List<Text> {
  var writer = Writer { rng: random.new(seed ^ 2) }
  count = 1 + writer.rng.below(4)
  List.filled_by(count, _ => writer.pick(["*", "*0", "*1", "2", "*3", "4*", "f", "g*", "h"]))
}

fn Writer.pick(edit self, choices: [Str]) -> Text { choices[@rng.below(choices.size)] }

fn Writer.name(edit self, count: Int) -> Text {
  number = @rng.below(count)
  "{if @is_tidy { "" } else { stems[number % stems.size] }}{number}"
}

fn Writer.write(edit self, line: Str) {
  if @is_tidy { return @log.add("{line}\n") }
  gap = @pick([" ", " ", " ", "\t", "  ", " \r "])
  @log.add(@pick(["", "", "  ", "\t"]) + line.replace(" ", gap) + @pick(["\n", "\r\n", " \n"]))
}

fn Writer.write_at_site(edit self, line: Str) {
  @write(if @rng.below(8) == 0 { line } else { "{line} {@name(6)}" })
}

fn Writer.object(edit self) -> Text {
  object = @name(@object_count)
  if @alive.add(object) { @write_at_site("new {object} {@name(3)}") }
  object
}

fn Writer.place(edit self) -> Text {
  if @rng.below(3) == 0 { "root {@name(4)}" } else { "store {@object()} {@name(4)}" }
}

fn Writer.call(edit self) {
  @running.push(@name(5))
  @write("call {@running[@running.size - 1]}")
}

fn Writer.leave(edit self) {
  function = @running.pop() else return
  created = @alive.keys() + @freed
  returned = @pick([@pick(["null", "(nil)", "0x0"]), created[@rng.below(created.size)]])
  @write(@pick(["return", "return {function}", "return {function} {returned}"]))
}

fn Writer.some_steps(edit self, nesting: Int) {
  if nesting < 3 {
    for _ in 0..@rng.below(4) { @any_step(nesting + 1) }
  }
}

fn Writer.any_step(edit self, nesting: Int) {
  step = @steps[@rng.below(@steps.size)]
  object = @object()
  match step {
    :call => @call()
    :leave => @leave()
    :nest => {
      @call()
      @some_steps(nesting)
      @leave()
    }
    :recurse => {
      for _ in 0..@rng.below(40) { @call() }
      @some_steps(nesting)
      for _ in 0..@rng.below(40) { @leave() }
    }
    :retain | :release => @write_at_site("{step.name} {object}")
    :borrow => {
      @write_at_site("retain {object}")
      @some_steps(nesting)
      @write_at_site("release {object}")
    }
    :store | :retain_and_store | :store_and_retain => {
      if step == :retain_and_store { @write_at_site("retain {object}") }
      @write_at_site("{@place()} {object}")
      if step == :store_and_retain { @write_at_site("retain {object}") }
    }
    :clear => @write_at_site("{@place()} {@pick(["null", "(nil)", "0x0"])}")
    :release_and_clear => {
      place = @place()
      for line in ["{place} {object}", "release {object}", "{place} null"] {
        @write_at_site(line)
        if @rng.below(3) == 0 { @some_steps(nesting) }
      }
    }
    :fill => for _ in 0..6 { @write_at_site("store {object} {@name(12)} {@object()}") }
    :free => {
      if @rng.below(4) > 0 { @write_at_site("release {object}") }
      @write_at_site("free {object}")
      @alive.swap_remove(object)
      @freed.push_unique(object)
    }
    :to_caller | :from_caller => if not @running.is_empty() {
      @write_at_site("handover {object} {if step == :to_caller { "to" } else { "from" }} caller")
    }
    :to_owner => @write_at_site("handover {object} to {@name(3)}")
    :from_owner => @write_at_site("handover {object} from {@name(3)}")
    :checkpoint => @write_at_site("checkpoint")
    :use_freed => {
      freed = @freed.filter(name => not @alive.has(name)).last() else return
      uses = ["retain #", "free #", "root 0 #", "store # 0 {@name(9)}", "handover # from 0"]
      @write_at_site(uses[@rng.below(uses.size)].replace("#", freed))
    }
    :blank => @write(@pick(["", "# retain {object}", "#"]))
  }
}
