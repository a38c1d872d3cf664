import ./samples { deposit }

const at_fifty = Wanted { part: "A", amount: 50 }
const at_any_amount = Wanted { part: "A" }

test "the earliest deposits with the same part and amount are canceled" {
  var ledger =
    Ledger([deposit("A", 40), deposit("A", 50, 2), deposit("B", 50), deposit("A", 50, 3)])
  expect ledger.cancel(at_fifty, 3) == [deposit("A", 50, 2), deposit("A", 50)]
  expect ledger.remaining() == [deposit("A", 40), deposit("B", 50), deposit("A", 50, 2)]
}

test "with no amount, the earliest that are left on the part are canceled" {
  var ledger = Ledger([deposit("B", 30), deposit("A", 50), deposit("A", 40), deposit("A", 50, 3)])
  expect ledger.cancel(at_fifty, 1) == [deposit("A", 50)]
  expect ledger.cancel(at_any_amount, 2) == [deposit("A", 40), deposit("A", 50)]
  expect ledger.remaining() == [deposit("B", 30), deposit("A", 50, 2)]
}

test "a deposit is canceled only once" {
  var ledger = Ledger([deposit("A", 50, 2)])
  expect ledger.cancel(each(at_fifty, at_any_amount), 3) == [deposit("A", 50, 2)]
  expect ledger.cancel(each(at_fifty, at_any_amount), 1).is_empty()
  expect ledger.remaining().is_empty()
}

test "deposits for another part or amount stay as they were" (deposits: List<Deposit>) {
  others = deposits.filter(other => other.part != "A" or other.amount != 50)
  var ledger = Ledger(others)
  expect ledger.cancel(at_fifty, 1).is_empty()
  expect ledger.remaining() == others
}

test "entries may add up to more than an Int holds" {
  most = deposit("A", 50, Int.max_value())
  var ledger = Ledger([most, most, most])
  expect ledger.cancel(at_fifty, most.quantity) == [most]
  expect ledger.remaining() == [most, most]
}
