// The plain report, which words every kind of finding in one way.
import printf
import ./findings { Call, EarlyFree, Fault, Finding, Findings, Kind, Name }

pub fn shown(name: Name) -> Text { printf.replace_control_chars(name.utf8_lossy()) }

fn function_name(name: Name) -> Text {
  if name.is_empty() { "the top level" } else { shown(name) }
}

fn place(call: Call) -> Text {
  function_name(call.function()) + if call.site.is_empty() { "" } else { " ({shown(call.site)})" }
}

fn stack_text(stack: [Name]) -> Text {
  if stack.is_empty() { return "the top level" }
  stack.first_items(8).map(name => shown(name)).join(" < ")
    + if stack.size > 8 { " < ..." } else { "" }
}

pub fn early_free_text(early: EarlyFree) -> Text {
  EarlyFree { subject, free, holders } = early
  var text = "Freed while still referenced at line {free.line}: "
    + "{shown(subject.type_name)} {shown(subject.name)}\n"
    + "  Freed in {place(free)}\n  Stack: {stack_text(free.stack)}\n"
  for (holder, call) in holders {
    who = match holder {
      :field(parent, name) => "field {shown(name)} of {shown(parent.type_name)} {shown(parent.name)}, stored in {place(call)}"
      :root(name) => "root {shown(name)}, stored in {place(call)}"
      :owner(name) => "{shown(name)}, which was handed it in {place(call)}"
      :function => "{place(call)}, which was handed it"
    }

    text.add("  Held by {who} at line {call.line}\n")
  }

  text + "\n"
}

// The report's parts, in order.
type Section = stale | unmatched | cycle | late

table section_of(fault: Fault) -> Section {
  :stale(_, _)        => :stale
  :unmatched(_, _, _) => :unmatched
  :cycle(_)           => :cycle
  :late(_)            => :late
}

pub fn conclusion(findings: Findings, ignored: [Text]) -> Text {
  var text = ""
  for section in Section.all {
    calls = findings.calls.filter(found => section_of(found.fault) == section)
    groups = calls
      .sorted_by(found => (found.call.line, found.call.step))
      .group_by(found => source(found.call))
      .values()
    for group in groups.sorted_by(group => -group.size) {
      if not group[0].is_ignored(ignored, findings.calls) {
        text.add(group_text(group, findings.checkpoints))
      }
    }
  }

  if not findings.still_held.is_empty() {
    holders = tally(findings.still_held, name => "by {function_name(name)}", "by others")
    text.add("Handed over and still held, so not blamed: {holders.join(", ")}.\n")
  }

  if not findings.undecided.is_empty() {
    functions = tally(findings.undecided.values(), name => "in {shown(name)}", "in others")
    text.add("Several objects fit, so no handover was added: {functions.join(", ")}.\n")
  }

  left_out = findings.calls.filter(found => found.is_ignored(ignored, findings.calls))
  text + ignored_line(left_out) + summary(findings)
}

// A store that's in several sections counts in the first. The drops of one free only look alike.
fn ignored_line(left_out: [Finding]) -> Text {
  if left_out.is_empty() { return "" }
  functions = left_out
    .filter(found => not left_out.any(other => is_repeat(found, other)))
    .sorted_by(found => (found.call.line, found.call.step))
    .map(found => found.call.function())
  "Ignored: {tally(functions, name => "in {shown(name)}", "in others").join(", ")}.\n"
}

fn is_repeat(found: Finding, other: Finding) -> Bool {
  found.call.kind == :store
    and other.call == found.call
    and Int(section_of(other.fault)) < Int(section_of(found.fault))
}

// Leaves only what all the calls from one line of source have in common.
fn source(call: Call) -> Call {
  Call { kind: call.kind, line: 0, step: 0, stack: call.stack.first_items(1), site: call.site }
}

fn group_text(group: [Finding], checkpoints: [(Int, Name)]) -> Text {
  Finding { subject, call, fault, .. } = group[0]
  (title, explanation) = wording(section_of(fault), call.kind)
  objects = Set.of(group.map(found => found.subject)).keys()
  types = tally(objects.map(object => object.type_name), name => shown(name), "of other types")
  origins = group.filter_map(found => found.origin.map(source))
  var lines: List<Text> = [
    "{title} in {place(call)}",
    explanation,
    "{group.size.with_noun("call")} on {objects.size.with_noun("object")}: {types.join(", ")}",
  ]

  lines += tally(
    group.map(found => found.call.stack),
    stack => "from {stack_text(stack)}",
    "from other stacks",
  )
  lines += tally(
    origins,
    origin => "began with the {origin.kind.name} in {place(origin)}",
    "began elsewhere",
  )
  lines += tally(
    group.filter_map(found => if found.fault is :stale(_, some(took)) {
      source(took)
    } else {
      none
    }),
    took => "after the {event_name(took.kind)} in {place(took)} took a caller's reference",
    "after other calls",
  )
  lines.push(
    "First at line {call.line}, on {shown(subject.type_name)} {shown(subject.name)}, {outcome(fault)}"
  )
  if section_of(fault) is :unmatched | :late
      and call.kind != :receive
      and checkpoints.first_where(checkpoint => checkpoint.0 > call.line) is some((line, name)) {
    lines.push("First seen by the checkpoint {shown(name)}".trim_suffix(" ") + " at line {line}")
  }

  lines.join("\n  ") + "\n\n"
}

fn event_name(kind: Kind) -> Str {
  if kind is :give | :receive { "handover" } else { kind.name }
}

fn wording(section: Section, kind: Kind) -> (Text, Text) {
  event = event_name(kind)
  match (section, kind) {
    (:stale, _) => ("Use after free", "This {event} comes after the object was freed.")
    (:cycle, _) => (
      "Leaked cycle",
      "This store closes a cycle that no root reaches, so its counts never fall to 0.",
    )
    (:late, :receive) =>
      ("Late partner", "This function is handed a reference, and returns without releasing it.")
    (:late, _) => ("Late partner", "This {event} is still unmatched at a checkpoint.")
    (_, :new) => ("Missing release", "The object is created here, and never released.")
    (_, :retain) => ("Missing release", "This retain has no release.")
    (_, :drop) => ("Missing release", "A stored reference is dropped here without a release.")
    (_, :receive) =>
      ("Missing release", "This function is handed a reference, and doesn't release it.")
    (_, :release) => ("Extra release", "This release has no retain.")
    (_, :give) => ("Missing retain", "This function hands over a reference that it doesn't own.")
    (_, :store) => ("Missing retain", "A reference is stored here without a retain.")
    (_, :free) => panic("a free needs no partner")
  }
}

fn outcome(fault: Fault) -> Text {
  match fault {
    :stale(line, _) => "which was freed at line {line}"
    :unmatched(count, references, freed_line) => {
      ending = freed_line.map(line => "was freed at line {line}") else "ends"
      "which {ending} with count {count.with_commas()} and {references.with_noun("reference")}"
    }
    :cycle(size) => "in a cycle of {size.with_noun("object")}"
    :late(partner) => "and only matched in {place(partner)} at line {partner.line}"
  }
}

// Describes the three commonest items, and counts the rest.
fn tally<T: Key + Copy>(items: [T], describe: fn(T) -> Text, rest: Str) -> List<Text> {
  count = Map.of(items, item => (item, items.count(other => other == item)))
  commonest = copy count.keys().sorted_by(item => -count[item]).first_items(3)
  var parts = commonest.map(item => "{count[item].with_commas()} {describe(item)}")
  others = items.count(item => not commonest.has(item))
  if others > 0 { parts.push("{others.with_commas()} {rest}") }
  parts
}

fn summary(findings: Findings) -> Text {
  sections = findings.calls.map(found => section_of(found.fault))
  unmatched = findings.calls.filter(found => found.fault is :unmatched(_, _, _))
  objects = Set.of(unmatched.map(found => found.subject)).size
  parts = [
    "{unmatched.size.with_noun("unmatched call")} on {objects.with_noun("object")}",
    "{Set.of(findings.early_frees.map(early => early.subject)).size.with_noun("object")} freed while referenced",
    "{sections.count(section => section == :stale).with_noun("use")} after free",
    sections.count(section => section == :cycle).with_noun("leaked cycle"),
    "{sections.count(section => section == :late).with_noun("call")} matched only after a checkpoint",
  ].filter(part => not part.starts_with("0"))

  verdict = if parts.is_empty() { "every count matches its references" } else { parts.join(", ") }
  events = findings.event_count.with_noun("event")
  "Replayed {events} on {findings.object_count.with_noun("object")}: {verdict}.\n"
}
