// Puts findings into words, with the calls grouped across objects.
import ./addresses { Addresses }
import ./calls { Calls, Stack }
import ./findings { EarlyFree, Findings, Holder, Mismatch, Subject }
import ./ignored { Ignored }
import ./ledger { Blame, Call, Kind, Origin }
import ./replay { BadLog }
import ./suspects { Suspect }
import ./words { Word, Words, no_word }

const shown_functions = 8

// How many types, stacks or origins a group lists before it sums up the rest.
const shown_variants = 3

// A call that's reported. `index` says which finding it came from.
type Item { subject: Subject, blame: Blame, index: Int, suspect: Suspect? = none }

// What it takes to turn numbers back into names.
pub type Report { pub calls: read Calls }

table wording(kind: Kind) -> (Str, Str) {
  :new     => ("Missing release", "The object is created here, and never released.")
  :retain  => ("Missing release", "This retain has no release.")
  :drop    => ("Missing release", "A stored reference is dropped here without a release.")
  :receive => ("Missing release", "This function is handed a reference, and doesn't release it.")
  :give    => ("Missing retain", "This function hands over a reference that it doesn't own.")
  :release => ("Extra release", "This release has no retain.")
  :store   => ("Missing retain", "A reference is stored here without a retain.")
  :free    => panic("a free needs no partner")
}

// Only a call that raised the gap is called a leak, so handing a reference over never is.
claim every kind: Kind {
  if kind != :free {
    (wording(kind).0 == "Missing release") == (kind is :new | :retain | :drop | :receive)
  }
}

pub fn Report.early_free(self, early: EarlyFree) -> Text {
  var text = "Freed while still referenced at line {early.free.line}: {@object(early.subject)}\n"
  text.add("  Freed in {@place(early.free)}\n  Stack: {@stack(early.free.stack)}\n")
  for holder in early.holders { text.add("  Held by {@holder(holder)}\n") }
  text
}

fn Report.holder(self, holder: Holder) -> Text {
  match holder {
    :field(subject, stored) => {
      "field {@name(stored.field)} of {@object(subject)}, stored in {@event(stored)}"
    }
    :root(stored) => "root {@name(stored.field)}, stored in {@event(stored)}"
    :owner(given) => "{@name(given.field)}, which was handed it in {@event(given)}"
    :function(received) => "{@place(received)}, which was handed it at line {received.line}"
  }
}

// Returns everything but the early frees, which are printed as they happen.
pub fn Report.conclusion(self, findings: Findings, ignored: Ignored) -> Text {
  @stale_uses(findings, ignored)
    + @unmatched_calls(findings, ignored)
    + @cycles(findings, ignored)
    + @late_calls(findings, ignored)
    + @still_held(findings)
    + @undecided(findings)
    + @left_out(ignored)
    + summary(findings)
}

fn Report.stale_uses(self, findings: Findings, ignored: Ignored) -> Text {
  var items = List<Item>(), text = ""
  for index, stale in findings.stale_uses {
    if ignored.has_stale_use(stale, @calls) { continue }
    blame = Blame.of(stale.call)
    items.push(Item { subject: stale.subject, blame, index, suspect: stale.suspect })
  }

  for group in @all_groups(items) {
    stale = findings.stale_uses[group[0].index]
    text.add("Use after free in {@place(stale.call)}\n")
    text.add("  This {event_name(stale.call.kind)} comes after the object was freed.\n")
    text.add("{@details(group)}, which was freed at line {stale.freed_line}\n\n")
  }

  text
}

fn event_name(kind: Kind) -> Str {
  if kind is :give | :receive { "handover" } else { kind.name }
}

fn Report.unmatched_calls(self, findings: Findings, ignored: Ignored) -> Text {
  var items = List<Item>(), text = ""
  for index, mismatch in findings.mismatches {
    for blame in mismatch.blames { items.push(Item { subject: mismatch.subject, blame, index }) }
  }

  for group in @groups(items, ignored) {
    call = group[0].blame.call
    (title, explanation) = wording(call.kind)
    text.add("{title} in {@place(call)}\n  {explanation}\n")
    text.add("{@details(group)}, which {balance(findings.mismatches[group[0].index])}\n")
    text.add("{@first_seen(findings, call)}\n")
  }

  text
}

fn Report.cycles(self, findings: Findings, ignored: Ignored) -> Text {
  var items = List<Item>(), text = ""
  for index, cycle in findings.cycles {
    items.push(Item { subject: cycle.subject, blame: Blame.of(cycle.store), index })
  }

  for group in @groups(items, ignored) {
    cycle = findings.cycles[group[0].index]
    text.add("Leaked cycle in {@place(cycle.store)}\n")
    text.add("  This store closes a cycle that no root reaches, so its counts never fall to 0.\n")
    text.add("{@details(group)}, in a cycle of {cycle.size.with_noun("object")}\n\n")
  }

  text
}

fn Report.late_calls(self, findings: Findings, ignored: Ignored) -> Text {
  var items = List<Item>(), text = ""
  for index, late in findings.late_calls {
    items.push(Item { subject: late.subject, blame: late.blame, index })
  }

  for group in @groups(items, ignored) {
    late = findings.late_calls[group[0].index]
    text.add("Late partner in {@place(late.blame.call)}\n")
    text.add("  {why_late(late.blame.call.kind)}\n")
    text.add("{@details(group)}, and only matched in {@event(late.partner)}\n")
    text.add("{@first_seen(findings, late.blame.call)}\n")
  }

  text
}

fn why_late(kind: Kind) -> Text {
  if kind == :receive {
    return "This function is handed a reference, and returns without releasing it."
  }

  "This {event_name(kind)} is still unmatched at a checkpoint."
}

// A loop that never returns can pile these up, so they're shown though they aren't blamed.
fn Report.still_held(self, findings: Findings) -> Text {
  if findings.still_held.is_empty() { return "" }
  holders = commonest(findings.still_held, name => "by {@function_at(name, no_word)}", "by others")
  "Handed over and still held, so not blamed: {holders.join(", ")}.\n"
}

fn Report.undecided(self, findings: Findings) -> Text {
  if findings.undecided.is_empty() { return "" }
  functions = commonest(findings.undecided, name => "in {@name(name)}", "in others")
  "Several objects fit, so no handover was added: {functions.join(", ")}.\n"
}

fn Report.left_out(self, ignored: Ignored) -> Text {
  if ignored.counts.is_empty() { return "" }
  functions = commonest(ignored.counts, name => "in {@name(name)}", "in others")
  "Ignored: {functions.join(", ")}.\n"
}

fn Report.first_seen(self, findings: Findings, call: Call) -> Text {
  // A function that's handed a reference isn't blamed at a checkpoint before it returns.
  if call.kind == :receive { return "" }

  checkpoint = findings.checkpoint_after(call.line) else return ""
  name = if checkpoint.name == no_word { "" } else { " {@name(checkpoint.name)}" }
  "  First seen by the checkpoint{name} at line {checkpoint.line}\n"
}

fn Report.groups(self, take items: List<Item>, ignored: Ignored) -> List<List<Item>> {
  items.retain(item => not ignored.has(item.blame.call, @calls))
  @all_groups(items)
}

// The largest group comes first, and each is in the log's order.
fn Report.all_groups(self, take items: List<Item>) -> List<List<Item>> {
  items.sort_by_int(item => item.blame.call.order())
  var groups = Map<(Kind, Word, Word), List<Item>>()
  for item in items {
    groups.get_or_insert(item.blame.call.group(@calls), []).push(item)
  }

  groups.into_list().map(((_, group)) => group).sorted_by(group => -group.size)
}

// Describes a group, and ends in the middle of a line about its first object.
fn Report.details(self, group: [Item]) -> Text {
  var seen = Set<Int>(), types = Map<Word, Int>(), stacks = Map<Stack, Int>()
  var origins = Map<Origin, Int>(), suspects = Map<Suspect, Int>()
  for item in group {
    if seen.add(item.subject.created_line) { types.increment(item.subject.type_name) }
    stacks.increment(item.blame.call.stack)
    if item.blame.origin is some(origin) { origins.increment(origin) }
    if item.suspect is some(suspect) { suspects.increment(suspect) }
  }

  type_list = commonest(types, name => @name(name), "of other types").join(", ")
  var text = "  {group.size.with_noun("call")} on {seen.size.with_noun("object")}: {type_list}\n"
  for line in commonest(stacks, stack => "from {@stack(stack)}", "from other stacks") {
    text.add("  {line}\n")
  }

  for line in commonest(origins, origin => @origin(origin), "began elsewhere") {
    text.add("  {line}\n")
  }

  for line in commonest(suspects, suspect => @suspect(suspect), "after other calls") {
    text.add("  {line}\n")
  }

  text + "  First at line {group[0].blame.call.line}, on {@object(group[0].subject)}"
}

fn Report.origin(self, origin: Origin) -> Text {
  "began with the {origin.kind.name} in {@function_at(origin.function, origin.site)}"
}

fn Report.suspect(self, suspect: Suspect) -> Text {
  place = @function_at(suspect.function, suspect.site)
  "after the {event_name(suspect.kind)} in {place} took a caller's reference"
}

// Describes the few commonest keys, each after its count, and then counts the rest.
fn commonest<K: Key + Copy>(counts: Map<K, Int>, describe: fn(K) -> Text, rest: Str) -> List<Text> {
  ranked = counts.entry_list().sorted_by(entry => -entry.value)
  shown = ranked.first_items(shown_variants)
  var parts = shown.map(entry => "{entry.value.with_commas()} {describe(entry.key)}")
  if ranked.size > shown.size {
    parts.push("{ranked[shown.size..].sum(entry => entry.value).with_commas()} {rest}")
  }

  parts
}

fn balance(mismatch: Mismatch) -> Text {
  numbers = "count {mismatch.count.with_commas()} and {mismatch.references.with_noun("reference")}"
  if mismatch.freed_line is some(line) { return "was freed at line {line} with {numbers}" }
  "ends with {numbers}"
}

fn summary(findings: Findings) -> Text {
  var parts = List<Text>()
  if not findings.mismatches.is_empty() {
    calls = findings.mismatches.sum(mismatch => mismatch.blames.size)
    objects = findings.mismatches.size
    parts.push("{calls.with_noun("unmatched call")} on {objects.with_noun("object")}")
  }

  if not findings.early_frees.is_empty() {
    // A free is reported again if another of its holders turns out not to have been dying.
    objects = Set.of(findings.early_frees.map(early => early.free.line)).size
    parts.push("{objects.with_noun("object")} freed while referenced")
  }

  if not findings.stale_uses.is_empty() {
    parts.push("{findings.stale_uses.size.with_noun("use")} after free")
  }

  if not findings.cycles.is_empty() { parts.push(findings.cycles.size.with_noun("leaked cycle")) }

  if not findings.late_calls.is_empty() {
    parts.push("{findings.late_calls.size.with_noun("call")} matched only after a checkpoint")
  }

  verdict = if findings.is_clean() {
    "every count matches its references"
  } else {
    parts.join(", ")
  }

  events = findings.event_count.with_noun("event")
  "Replayed {events} on {findings.object_count.with_noun("object")}: {verdict}."
}

pub fn Report.bad_log(self, problem: BadLog) -> Text {
  match problem {
    :malformed(mistake) => "expected {mistake.expected}"
    :never_created(address) => "{Addresses.text(address)} was never created by a new"
    :null_object => "null isn't an object"
    :still_alive(address, line) => {
      "{Addresses.text(address)} was created at line {line}, and hasn't been freed"
    }
    :no_caller => "no function is running, so there's no caller"
    :wrong_return(named, running) => "{@name(named)} returns, but {@name(running)} is running"
  }
}

fn Report.name(self, word: Word) -> Text { Words.text(word) }

fn Report.object(self, subject: Subject) -> Text {
  "{@name(subject.type_name)} {Addresses.text(subject.address)}"
}

fn Report.event(self, call: Call) -> Text { "{@place(call)} at line {call.line}" }

fn Report.place(self, call: Call) -> Text { @function_at(@calls.function(call.stack), call.site) }

fn Report.function_at(self, function: Word, site: Word) -> Text {
  name = if function == no_word { "the top level" } else { @name(function) }
  if site == no_word { name } else { "{name} ({@name(site)})" }
}

fn Report.stack(self, stack: Stack) -> Text {
  functions = @calls.functions(stack, shown_functions + 1)
  if functions.is_empty() { return "the top level" }
  shown = functions.first_items(shown_functions).map(function => @name(function)).join(" < ")
  if functions.size > shown_functions { "{shown} < ..." } else { shown }
}
