// Writes logs in which functions that hold a handed reference let go of stored ones, among other
// calls and mistakes. It mustn't matter whether each release comes before its drop or after it.
import random
import ./logs { getter, named_sites }

pub type Order = release_first | drop_first

// After any of these, the running function holds a handed reference.
const handovers: List<Text> = [
  getter,
  "{getter};{getter}",
  "{getter};retain a #",
  "{getter};retain a #;checkpoint",
  "{getter};call h;release a #;return",
  "retain a #;call steal;handover a from caller #",
  "retain a #;call wrap;call steal;handover a from caller #",
  "retain a #;handover a to pool #;handover a from pool #",
]

// These may come between a dying holder's releases and its free.
const asides: List<Text> = [
  "",
  "retain a #;release a #",
  "retain b;release b",
  "call h;retain b;call log;return;release b;return",
  "call h;retain a #;return",
  "call h;{getter};release a #;return",
]

const other_steps: List<Text> = [
  "call f",
  "return",
  "return",
  "retain a #",
  "release a #",
  "checkpoint",
  "call h;retain a #;return",
]

type Writer { rng: random.Rng, order: Order, log: List<Text> = [], depth: Int = 0, sites: Int = 0 }

pub fn dropping_log(seed: u64, order: Order) -> Text {
  var writer = Writer { rng: random.new(seed), order }
  writer.write("new a T;root first a")
  for _ in 0..=writer.rng.below(6) {
    writer.receive()
    writer.let_go()
    for _ in 0..writer.rng.below(4) { writer.write_any(other_steps) }
  }

  writer.log.join("\n") + "\n"
}

fn Writer.pick(edit self, choices: [Text]) -> Text {
  var lines = List<Text>()
  for line in choices[@rng.below(choices.size)].split(';') {
    @sites += 1
    lines.push(line.replace("#", "a.c:{@sites}"))
  }

  lines.join(";")
}

fn Writer.write(edit self, lines: Str) {
  for line in lines.split(';') {
    if @depth == 0 and line == "return" { continue }
    @depth += Int(line.starts_with("call")) - Int(line == "return")
    @log.push(line)
  }
}

fn Writer.write_any(edit self, choices: [Text]) {
  lines = @pick(choices)
  @write(lines)
}

// A checkpoint would cancel the handed reference with an extra release, unless each has a retain.
fn Writer.receive(edit self) {
  lines = @pick(handovers)
  if lines.ends_with("checkpoint") {
    for _ in 0..@log.count(line => line.starts_with("release a")) {
      @write("call h;retain a;return")
    }
  }

  @write(lines)
}

fn Writer.let_go(edit self) {
  (fill, drop): (Text, Text) = match @rng.below(5) {
    0 => (
      "retain a #;root g a #",
      @pick(["root g null #", ";root g null #", "root g a #;retain a #"]),
    )
    1 => (
      "new b T;retain a #;store b x a #",
      @pick(["store b x null #;release b;free b", "free b #"]),
    )
    else => return @destroy_holder()
  }

  @write_any([fill])
  release = @pick(["release a #"])
  @write(if @order == :release_first { "{release};{drop}" } else { "{drop};{release}" })
  @write("call log;return")
}

// This has a function of its own. Once releases have taken all that a function was handed, it holds
// no more, so the next one would stay with some older retain.
fn Writer.destroy_holder(edit self) {
  @write("call f;new b T")
  @receive()
  var releases = ""
  for field in 0..=@rng.below(3) {
    @write_any(["retain a #;store b {field} a #"])
    releases += @pick(["release a #;"])
  }

  drop = @pick(asides) + @pick([";free b #;"])
  @write("release b;" + if @order == :release_first { releases + drop } else { drop + releases })
}

test "with a handed reference, a release and its drop can come in either order" (seed: u64) {
  expect named_sites(dropping_log(seed, :release_first))
    == named_sites(dropping_log(seed, :drop_first))
}
