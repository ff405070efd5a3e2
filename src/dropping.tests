// Writes logs in which functions that hold a handed reference let go of stored ones, among other
// calls and mistakes. It mustn't matter whether each release comes before its drop or after it.
import ./logs { getter, named_sites }
import ./writer { Writer }

pub type Order = release_first | drop_first

// After any of these, the running function holds a handed reference.
const handovers: List<Text> = [
  getter,
  "{getter};{getter}",
  "{getter};retain a #",
  "{getter};retain a #;checkpoint",
  "{getter};call h;release a #;return",
  "retain a #;call steal;handover a from caller #",
  "retain a #;call wrap;call steal;handover a from caller #",
  "retain a #;handover a to pool #;handover a from pool #",
]

// These may come between a dying holder's releases and its free.
const asides: List<Text> = [
  "",
  "retain a #;release a #",
  "retain b;release b",
  "call h;retain b;call log;return;release b;return",
  "call h;retain a #;return",
  "call h;{getter};release a #;return",
]

const other_steps: List<Text> = [
  "call f",
  "return",
  "return",
  "retain a #",
  "release a #",
  "checkpoint",
  "call h;retain a #;return",
]

pub fn dropping_log(seed: u64, order: Order) -> Text {
  var writer = Writer.new(seed)
  writer.write("new a T;root first a")
  for _ in 0..=writer.rng.below(6) {
    writer.receive()
    writer.let_go(order)
    for _ in 0..writer.rng.below(4) { writer.write_any(other_steps) }
  }

  writer.text()
}

// A checkpoint would cancel the handed reference with an extra release, unless each has a retain.
fn Writer.receive(edit self) {
  lines = @pick(handovers)
  if lines.ends_with("checkpoint") {
    for _ in 0..@log.count(line => line.starts_with("release a")) {
      @write("call h;retain a;return")
    }
  }

  @write(lines)
}

fn Writer.let_go(edit self, order: Order) {
  (fill, drop): (Text, Text) = match @rng.below(5) {
    0 => (
      "retain a #;root g a #",
      @pick(["root g null #", ";root g null #", "root g a #;retain a #"]),
    )
    1 => (
      "new b T;retain a #;store b x a #",
      @pick(["store b x null #;release b;free b", "free b #"]),
    )
    else => return @destroy_holder(order)
  }

  @write(fill)
  @write_in_order(order, "release a #", drop)
  @write("call log;return")
}

fn Writer.write_in_order(edit self, order: Order, releases: Str, drop: Str) {
  var both: List<Text> = [@with_sites(releases), @with_sites(drop)]
  if order == :drop_first { both.reverse() }
  @write(both.join(";"))
}

// This has a function of its own. Once releases have taken all that a function was handed, it holds
// no more, so the next one would stay with some older retain.
fn Writer.destroy_holder(edit self, order: Order) {
  @write("call f;new b T")
  @receive()
  fields = 1 + @rng.below(3)
  for field in 0..fields { @write("retain a #;store b {field} a #") }
  aside = @pick(asides)
  @write("release b")
  @write_in_order(order, "release a #;".repeat(fields), "{aside};free b #")
}

test "with a handed reference, a release and its drop can come in either order" (seed: u64) {
  expect named_sites(dropping_log(seed, :release_first))
    == named_sites(dropping_log(seed, :drop_first))
}
