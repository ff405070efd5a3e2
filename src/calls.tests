const f = Word(5)
const g = Word(6)

test "a frame that has returned leads to its nearest running caller" {
  var calls = Calls.new()
  calls.enter(f, 1)
  calls.enter(g, 2)
  calls.enter(g, 3)
  calls.leave()
  calls.leave()
  calls.enter(g, 6)
  expect [0, 1, 2, 3, 6].map(line => Int(calls.nearest_running(Frame(line)))) == [0, 1, 1, 1, 6]
}

test "the same chain of functions is the same stack" {
  var calls = Calls.new()
  calls.enter(f, 1)
  calls.enter(g, 2)
  inner = calls.stack()
  calls.leave()
  calls.enter(g, 4)
  expect calls.stack() == inner
  expect calls.functions(inner, 9) == [g, f] and calls.functions(inner, 1) == [g]

  calls.leave()
  calls.leave()
  calls.enter(g, 7)
  expect calls.stack() != inner
}
