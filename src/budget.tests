test "checks and a removal each have the whole limit, and start again by themselves" {
  (work, other): (Work, Work) = each((:checks, :removal), (:removal, :checks))
  var budget = Budget(3s)
  expect budget.spend(work, 2s) and budget.spend(other, 3s) and budget.spend(work, 1s)

  budget.restart(other)
  expect budget.spend(other, 3s)
  expect not budget.spend(work, 1ms)
}
