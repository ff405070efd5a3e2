import ./logs { call_function }

const f = Word(5)
const g = Word(6)

test "a frame that has returned leads to its nearest running caller" {
  var calls = Calls.new()
  call_function(edit calls, f, 1)
  call_function(edit calls, g, 2)
  call_function(edit calls, g, 3)
  calls.leave()
  calls.leave()
  call_function(edit calls, g, 6)
  expect [0, 1, 2, 3, 6].map(line => Int(calls.nearest_running(Frame(line)))) == [0, 1, 1, 1, 6]
}

test "the same chain of functions is the same stack" {
  var calls = Calls.new()
  call_function(edit calls, f, 1)
  call_function(edit calls, g, 2)
  inner = calls.stack()
  calls.leave()
  call_function(edit calls, g, 4)
  expect calls.stack() == inner
  expect calls.functions(inner, 9) == [g, f] and calls.functions(inner, 1) == [g]

  calls.leave()
  calls.leave()
  call_function(edit calls, g, 7)
  expect calls.stack() != inner
}
