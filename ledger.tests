import ./amounts { Quantity }

fn deposit(part: PartNumber, amount: Price, quantity: Quantity = 1) -> Deposit {
  Deposit { part, quantity, amount }
}

test "the earliest deposits with the same part and amount are canceled" {
  var ledger =
    Ledger([deposit("A", 40), deposit("A", 50, 2), deposit("B", 50), deposit("A", 50, 3)])
  expect ledger.cancel(deposit("A", 50, 3)) == 3
  expect ledger.remaining() == [deposit("A", 40), deposit("B", 50), deposit("A", 50, 2)]
}

test "a deposit is canceled only once" {
  var ledger = Ledger([deposit("A", 50, 2)])
  expect ledger.cancel(deposit("A", 50, 3)) == 2
  expect ledger.cancel(deposit("A", 50)) == 0
  expect ledger.remaining().is_empty()
}

test "deposits for another part or amount stay as they were" (deposits: List<Deposit>) {
  others = deposits.filter(other => other.part != "A" or other.amount != 50)
  var ledger = Ledger(others)
  expect ledger.cancel(deposit("A", 50)) == 0
  expect ledger.remaining() == others
}

test "entries may add up to more than an Int holds" {
  most = deposit("A", 50, Int.max_value())
  var ledger = Ledger([most, most, most])
  expect ledger.cancel(most) == most.quantity
  expect ledger.remaining() == [most, most]
}
