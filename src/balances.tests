import random

type Step = begin | end | up | down | to_caller | from_caller | free

const object_count = 5

// The plain version changes every run's own list at once, and passes nothing outward.
fn plain_fit(run: [Int], sign: Int) -> Fit {
  first = run.find_where(balance => balance.sign() == sign) else return :nothing
  if run.count(balance => balance.sign() == sign) > 1 { :several } else { :one(Address(first)) }
}

test "the innermost run has the plain version's balances" (seed: u64) {
  var rng = random.new(seed), balances = Balances.new(), runs = List<[Int; object_count]>()
  mix = List.filled_by(10, _ => Step.all[rng.below(Step.all.size)]) + [:begin, :end]
  used = 1 + rng.below(object_count)
  for _ in 0..300 {
    (step, object) = (mix[rng.below(mix.size)], rng.below(used))
    amount = if step is :up | :from_caller { 1 } else { -1 }
    match step {
      :begin => {
        balances.begin_run()
        runs.push([0; object_count])
      }
      :end => if runs.pop() is not none { balances.end_run() }
      :up | :down => {
        balances.change(Address(object), amount)
        for edit run in runs { run[object] += amount }
      }
      :to_caller | :from_caller => if edit runs.last() is some(run) {
        balances.change_innermost(Address(object), amount)
        run[object] += amount
      }
      :free => {
        balances.forget(Address(object))
        for edit run in runs { run[object] = 0 }
      }
    }

    run = runs.last() else continue
    expect balances.fit(:above_zero) == plain_fit(run, 1)
    expect balances.fit(:below_zero) == plain_fit(run, -1)
  }
}

test "changes that cancel and objects that are freed leave no memory behind" {
  var balances = Balances.new()
  balances.begin_run()
  for _ in 0..100 {
    balances.begin_run()
    balances.change(Address(3), 1)
    balances.change(Address(4), 1)
    balances.end_run()
    balances.change(Address(3), -1)
    balances.forget(Address(4))
  }

  expect balances.entries.size == 3 and balances.sheets.size == 2
}
