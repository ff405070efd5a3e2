// Writes the logs that lives.tests and dropping.tests draw. Lines come with semicolons between
// them, and each # in them stands for a site of its own.
import random

pub type Writer {
  pub rng: random.Rng,
  pub readonly log: List<Text> = [],
  depth: Int = 0,
  sites: Int = 0,
}

pub fn Writer.new(seed: u64) -> Writer { Writer { rng: random.new(seed) } }

pub fn Writer.text(self) -> Text { @log.join("\n") + "\n" }

pub fn Writer.pick(edit self, choices: [Text]) -> Text { choices[@rng.below(choices.size)] }

// Numbers the sites now, for lines that should have the same ones in whichever order they're
// written.
pub fn Writer.with_sites(edit self, lines: Str) -> Text {
  var numbered = List<Text>()
  for line in lines.split(';') {
    @sites += Int(line.has('#'))
    numbered.push(line.replace("#", "a.c:{@sites}"))
  }

  numbered.join(";")
}

// Leaves out the lines that the top level can't have.
pub fn Writer.write(edit self, lines: Str) {
  numbered = @with_sites(lines)
  for line in numbered.split(';') {
    if @depth == 0 and (line == "return" or line.contains("caller")) { continue }
    @depth += Int(line.starts_with("call")) - Int(line == "return")
    @log.push(line)
  }
}

pub fn Writer.write_any(edit self, choices: [Text]) {
  lines = @pick(choices)
  @write(lines)
}
