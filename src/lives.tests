// Writes logs in which one address has many short lives. Nearly all end with a free at the right
// count, which any_log seldom gets to, and each free is followed by a use at a site of its own.
import ./logs { getter }
import ./writer { Writer }

// A # stands for a site.
const stores: List<Text> = [
  "root g a #",
  "store box x a #",
  "store box y a #",
  "handover a to caller #",
  "handover a to pool #",
]

const other_steps: List<Text> = [
  "call f",
  "call g",
  "return",
  "retain a #",
  "release a #",
  "call h;retain a #;return",
  "call h;release a #;return",
  getter,
  "root g null #",
  "handover a from caller #",
  "handover a from pool #",
  "checkpoint",
]

// After any of these, the running function holds a handed reference.
const handovers: List<Text> = [
  getter,
  "{getter};retain a #",
  "{getter};call h;release a #;return",
  "call steal;handover a from caller #",
  "handover a to pool #;handover a from pool #",
]

// How a function that has just been handed a reference stores one more.
pub type Order = store_first | retain_first

// The ways to get from one of a life's last calls to the next.
const paths: List<Text> = ["", "", "call f", "call g", "return", "return;call g"]

pub fn short_lives(seed: u64, order: Order = :store_first) -> Text {
  var writer = Writer.new(seed)
  mix = List.filled_by(10, _ => writer.pick(stores + other_steps))
  for _ in 0..20 { writer.life(mix, order) }
  writer.text()
}

fn Writer.write_nearby(edit self, lines: Str) {
  @write_any(paths)
  @write(lines)
}

fn Writer.life(edit self, mix: [Text], order: Order) {
  start = @log.size
  @write("new box Box")
  @write_any(["new a T #", "call make;new a T #;handover a to caller #;return"])
  for _ in 0..@rng.below(12) {
    step = @pick(mix)
    if @rng.below(10) == 0 { @receive_and_store(order) } else { @write(step) }
  }

  if @rng.below(8) > 0 { @let_go(start) }
  @write_nearby("release box;free a;free box;retain a #")
}

// The call at the end keeps a later retain from being the store's next event in just one order.
fn Writer.receive_and_store(edit self, order: Order) {
  @write_any(handovers)
  chosen = @pick(stores)
  (store, retain) = (@with_sites(chosen), @with_sites("retain a #"))
  @write(if order == :store_first { "{store};{retain}" } else { "{retain};{store}" })
  @write("call h;return")
}

// Takes back all that the pool has, and brings the count to 0. The life began at `start`.
fn Writer.let_go(edit self, start: Size) {
  var count = 1, pooled = 0
  for line in @log[start..] {
    count += Int(line.starts_with("retain a")) - Int(line.starts_with("release a"))
    pooled = max(pooled + Int(line.contains("to pool")) - Int(line.contains("from pool")), 0)
  }

  @write_nearby("root g null #")
  for _ in 0..pooled { @write_nearby("handover a from pool #") }
  for _ in 0..count.abs() {
    @write_nearby(if count < 0 { "retain a #" } else { "release a #" })
  }
}
