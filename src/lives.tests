// Writes logs in which one address has many short lives. Nearly all end with a free at the right
// count, which any_log seldom gets to, and each free is followed by a use at a site of its own.
import random
import ./logs { getter }

// A # stands for a site.
const stores: List<Text> = [
  "root g a #",
  "store box x a #",
  "store box y a #",
  "handover a to caller #",
  "handover a to pool #",
]

const other_steps: List<Text> = [
  "call f",
  "call g",
  "return",
  "retain a #",
  "release a #",
  "call h;retain a #;return",
  "call h;release a #;return",
  getter,
  "root g null #",
  "handover a from caller #",
  "handover a from pool #",
  "checkpoint",
]

// After any of these, the running function holds a handed reference.
const handovers: List<Text> = [
  getter,
  "{getter};retain a #",
  "{getter};call h;release a #;return",
  "call steal;handover a from caller #",
  "handover a to pool #;handover a from pool #",
]

// How a function that has just been handed a reference stores one more.
pub type Order = store_first | retain_first

// The ways to get from one of a life's last calls to the next.
const paths: List<Text> = ["", "", "call f", "call g", "return", "return;call g"]

type Writer {
  rng: random.Rng,
  order: Order,
  log: List<Text> = [],
  depth: Int = 0,
  count: Int = 0,
  pooled: Int = 0,
}

pub fn short_lives(seed: u64, order: Order = :store_first) -> Text {
  var writer = Writer { rng: random.new(seed), order }
  mix = List.filled_by(10, _ => writer.pick(stores + other_steps))
  for _ in 0..20 { writer.life(mix) }
  writer.log.join("\n") + "\n"
}

fn Writer.pick(edit self, choices: [Text]) -> Text { choices[@rng.below(choices.size)] }

fn Writer.write(edit self, lines: Str) {
  for line in lines.split(';') {
    if @depth == 0 and (line == "return" or line.contains("caller")) { continue }
    @depth += Int(line.starts_with("call")) - Int(line == "return")
    @count += Int(line.starts_with("retain a")) - Int(line.starts_with("release a"))
    @pooled = max(@pooled + Int(line.contains("to pool")) - Int(line.contains("from pool")), 0)
    @log.push(line.replace("#", "a.c:{@log.size + 1}"))
  }
}

fn Writer.write_nearby(edit self, lines: Str) {
  path = @pick(paths)
  @write("{path};{lines}")
}

fn Writer.life(edit self, mix: [Text]) {
  (@count, @pooled) = (1, 0)
  birth = @pick(["new a T #", "call make;new a T #;handover a to caller #;return"])
  @write("new box Box;{birth}")
  for _ in 0..@rng.below(12) {
    step = @pick(mix)
    if @rng.below(10) == 0 { @receive_and_store() } else { @write(step) }
  }

  if @rng.below(8) > 0 { @let_go() }
  @write_nearby("release box;free a;free box;retain a #")
}

// The call at the end keeps a later retain from being the store's next event in just one order.
fn Writer.receive_and_store(edit self) {
  (handover, store) = (@pick(handovers), @pick(stores))
  var both: List<Text> = [
    store.replace("#", "store.c:{@log.size}"),
    "retain a retain.c:{@log.size}",
  ]
  if @order == :retain_first { both.reverse() }
  @write("{handover};{both.join(";")};call h;return")
}

fn Writer.let_go(edit self) {
  @write_nearby("root g null #")
  while @pooled > 0 { @write_nearby("handover a from pool #") }
  while @count < 0 { @write_nearby("retain a #") }
  while @count > 0 { @write_nearby("release a #") }
}
