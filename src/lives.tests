// Writes logs in which one address has many short lives. Nearly all end with a free at the right
// count, which any_log seldom gets to, and each free is followed by a use at a site of its own.
import random

// A # stands for a site.
const steps: List<Text> = [
  "call f",
  "call g",
  "return",
  "retain a #",
  "release a #",
  "call h;retain a #;return",
  "call h;release a #;return",
  "call get;retain a #;handover a to caller #;return",
  "root g a #",
  "root g null #",
  "store box x a #",
  "store box y a #",
  "handover a to caller #",
  "handover a from caller #",
  "handover a to pool #",
  "handover a from pool #",
  "checkpoint",
]

// The ways to get from one of a life's last calls to the next.
const paths: List<Text> = ["", "", "call f", "call g", "return", "return;call g"]

type Writer {
  rng: random.Rng,
  log: List<Text> = [],
  depth: Int = 0,
  count: Int = 0,
  pooled: Int = 0,
}

pub fn short_lives(seed: u64) -> Text {
  var writer = Writer { rng: random.new(seed) }
  mix = List.filled_by(10, _ => writer.pick(steps))
  for _ in 0..20 { writer.life(mix) }
  writer.log.join("\n") + "\n"
}

fn Writer.pick(edit self, choices: [Text]) -> Text { choices[@rng.below(choices.size)] }

fn Writer.write(edit self, lines: Str) {
  for line in lines.split(';') {
    if @depth == 0 and (line == "return" or line.contains("caller")) { continue }
    @depth += Int(line.starts_with("call")) - Int(line == "return")
    @count += Int(line.starts_with("retain a")) - Int(line.starts_with("release a"))
    @pooled = max(@pooled + Int(line.contains("to pool")) - Int(line.contains("from pool")), 0)
    @log.push(line.replace("#", "a.c:{@log.size + 1}"))
  }
}

fn Writer.write_nearby(edit self, lines: Str) {
  path = @pick(paths)
  @write("{path};{lines}")
}

fn Writer.life(edit self, mix: [Text]) {
  (@count, @pooled) = (1, 0)
  birth = @pick(["new a T #", "call make;new a T #;handover a to caller #;return"])
  @write("new box Box;{birth}")
  for _ in 0..@rng.below(12) {
    step = @pick(mix)
    @write(step)
  }

  if @rng.below(8) > 0 { @let_go() }
  @write_nearby("release box;free a;free box;retain a #")
}

fn Writer.let_go(edit self) {
  @write_nearby("root g null #")
  while @pooled > 0 { @write_nearby("handover a from pool #") }
  while @count < 0 { @write_nearby("retain a #") }
  while @count > 0 { @write_nearby("release a #") }
}
