// The file that says which functions return a reference, and which steal one.

// Which ways a function hands a reference over with its caller.
pub data Convention { returns: Bool = false, steals: Bool = false }

pub inline fn Convention.is_declared(self) -> Bool { @returns or @steals }

pub data BadDeclaration { line: Int }

type Verb = returns | steals | neither

// The number of the last line that has each verb, or 0.
type LastLines = [Int; 3]

// A name with no `*` is kept apart, so that a long list of those takes no search.
pub type Ownership {
  names: Map<List<u8>, LastLines> = Map(),
  patterns: Map<List<u8>, LastLines> = Map(),
}

pub fn Ownership.undeclared() -> Ownership { Ownership {} }

pub fn Ownership.parse(text: [u8]) -> Ownership {
  var ownership = Ownership {}
  for at, line in text.split('\n').list() {
    words = line.words().list()
    if words.is_empty() or words[0].starts_with("#") { continue }
    [keyword, name] = words else fail BadDeclaration { line: at + 1 }
    verb = Verb.all.first_where(verb => verb.name == keyword)
      else fail BadDeclaration { line: at + 1 }
    edit listed = if name.has('*') { ownership.patterns } else { ownership.names }
    listed.get_or_insert(name, [0; 3])[Int(verb)] = at + 1
  }

  ownership
}

pub fn Ownership.is_empty(self) -> Bool { @names.is_empty() and @patterns.is_empty() }

pub fn Ownership.convention(self, function: [u8]) -> Convention {
  var last = @names.get(function) else [0; 3]
  for pattern, lines in @patterns {
    if not matches(pattern, function) { continue }
    for verb, line in lines { last[verb] = max(last[verb], line) }
  }

  [returns, steals, neither] = last
  Convention { returns: returns > neither, steals: steals > neither }
}

// Taking each part between two `*`s as early as possible leaves the most for the rest, so there's
// no need to go back.
pub fn matches(pattern: [u8], name: [u8]) -> Bool {
  (prefix, some(starred)) = pattern.cut('*') else return name == pattern
  var rest = name.strip_prefix(prefix) else return false, parts = starred
  while parts.cut('*') is (part, some(later)) {
    at = rest.find_bytes(part) else return false
    (rest, parts) = (rest[at + part.size..], later)
  }

  rest.ends_with(parts)
}
