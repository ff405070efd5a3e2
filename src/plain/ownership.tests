// The plain declarations, which are read again from the top for each question.

pub fn is_declared(declarations: [u8], verb: Str, function: [u8]) -> Bool {
  var answer = false
  for line in declarations.split('\n') {
    [said, name] = line.words().list() else continue
    if not is_match(name, function) { continue }
    if said == verb { answer = true }
    if said == "neither" { answer = false }
  }

  answer
}

pub fn is_match(name: [u8], function: [u8]) -> Bool {
  if name.is_empty() { return function.is_empty() }
  if name[0] != '*' {
    return function.first() == name[0] and is_match(name[1..], function[1..])
  }

  is_match(name[1..], function) or (not function.is_empty() and is_match(name, function[1..]))
}
