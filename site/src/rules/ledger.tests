test "only the first of two mouths gets a speck" {
  var ledger = Ledger(1, 2)
  expect ledger.hatch(0)
  expect ledger.swallow(0, 1)
  expect not ledger.swallow(0, 0)
  expect ledger.catches == [0, 1]
}

test "a slot is used again by a new speck, but only once it's empty" {
  var ledger = Ledger(1, 1)
  expect ledger.hatch(0)
  expect not ledger.hatch(0)
  first = ledger.slots[0]
  expect ledger.swallow(0, 0) and ledger.hatch(0)
  expect ledger.slots[0] != first
  expect (ledger.hatched, ledger.swallowed()) == (2, 1)
}

test "a withered speck can't be swallowed" {
  var ledger = Ledger(1, 1)
  expect ledger.hatch(0)
  ledger.wither(0)
  expect not ledger.swallow(0, 0)
  expect (ledger.living(), ledger.withered, ledger.swallowed()) == (0, 1, 0)
}

test "a ray's meals still count after it has gone, but not for another ray" {
  var ledger = Ledger(6, 3)
  for slot, ray in [0, 1, 1, 2, 2, 2] { expect ledger.hatch(slot) and ledger.swallow(slot, ray) }
  ledger.keep_rays([0, 2])
  ledger.add_ray()
  expect ledger.catches == [1, 3, 0]
  expect (ledger.swallowed(), ledger.living()) == (6, 0)
}
