import ./samples { back, deposit, sold }

// The fee is 10%.
fn refund_of(receipt: Receipt, items: [ReturnItem], open_deposits: [Deposit] = []) -> Refund {
  take_back([Return { receipt, items }], open_deposits, 10).refunds[0]
}

fn pumps_and_seals() -> Receipt {
  Receipt { lines: [sold("PUMP", 3, 100, core_charge: 40), sold("SEAL", 2, 50)], tax: 32 }
}

test "a return refunds the price, its share of the tax and the deposits that are open" {
  open = [deposit("PUMP", 35), deposit("PUMP", 40)]
  expect refund_of(pumps_and_seals(), [back("PUMP", 2)], open) == Refund {
    lines: [
      ReturnedLine {
        part: "PUMP",
        quantity: 2,
        defective: false,
        price: 100,
        amount: 200,
        core_charge: 40,
        deposits: [open[1], open[0]],
        no_open_deposit: 0,
        deposit_amount: 75,
      },
    ],
    returned_parts: 200,
    returned_tax: 16,
    returned_deposits: 75,
    restocking_fee: 20,
    receipt: Receipt {
      lines: [sold("PUMP", 1, 100, core_charge: 40), sold("SEAL", 2, 50)],
      tax: 16,
    },
  }
}

test "a line's JSON counts all of its deposits, lists those of another amount, and reads back" {
  open = [deposit("PUMP", 40), deposit("PUMP", 35), deposit("PUMP", 40)]
  line = refund_of(pumps_and_seals(), [back("PUMP", 3)], open).lines[0]
  written = `{"part":"PUMP","quantity":3,"defective":false,"price":100.00,"amount":300.00,`
    + `"core_charge":40.00,"deposits_refunded":3,"no_open_deposit":0,"deposit_amount":115.00,`
    + `"other_deposits":[{"part":"PUMP","quantity":1,"amount":35.00}]}`

  expect json.encode(line) == written and json.decode_strict<ReturnedLine>(written) == line
  expect json.try_decode<ReturnedLine>(written.replace(`refunded":3`, `refunded":0`)) is none
}

test "only the units that aren't defective pay the fee, and an emptied line is gone" {
  given = refund_of(pumps_and_seals(), [back("SEAL"), back("SEAL", defective: true)])
  expect given.returned_parts == 100 and given.restocking_fee == 5
  expect given.receipt.lines == [sold("PUMP", 3, 100, core_charge: 40)]
}

test "the fee and the tax are rounded once for a return, and half a cent goes up" {
  receipt = Receipt {
    lines: [sold("A", 1, 0.02), sold("B", 1, 0.03), sold("C", 1, 0.05)],
    tax: 0.01,
  }

  both = refund_of(receipt, [back("A"), back("B")])
  expect both.returned_tax == 0.01 and both.restocking_fee == 0.01

  one = refund_of(receipt, [back("B")])
  expect one.returned_tax == 0 and one.restocking_fee == 0
}

test "a receipt with no value refunds no tax" {
  given = refund_of(Receipt { lines: [sold("GIFT", 1, 0)], tax: 5 }, [back("GIFT")])
  expect given.returned_tax == 0 and given.receipt == Receipt { lines: [], tax: 5 }
}

test "two returns can't refund the same deposit, and the first gets it" {
  request = Return { receipt: pumps_and_seals(), items: [back("PUMP")] }
  outcome = take_back([request, request], [deposit("PUMP", 40)], 0)
  expect outcome.refunds.map(given => given.returned_deposits) == [40, 0]
  expect outcome.open_deposits.is_empty()
}

test "an earlier return may take the deposit that's equal to a later one's" {
  dearer = Receipt { lines: [sold("PUMP", 1, 100, core_charge: 50)], tax: 0 }
  requests = [dearer, pumps_and_seals()].map(receipt => Return { receipt, items: [back("PUMP")] })
  open = [deposit("PUMP", 40), deposit("PUMP", 35)]
  expect take_back(requests, open, 0).refunds.map(given => given.returned_deposits) == [40, 35]
}

test "a part with no core charge cancels no deposit, and isn't said to lack one" {
  open = [deposit("SEAL", 0), deposit("SEAL", 5)]
  outcome = take_back([Return { receipt: pumps_and_seals(), items: [back("SEAL", 2)] }], open, 0)
  expect outcome.open_deposits == open and outcome.refunds[0].lines[0].no_open_deposit == 0
}

fn refusal_of(requests: [Return]) -> Text {
  _ = take_back(requests, [], 0) catch e { return "{e}" }
  "nothing"
}

test "a refusal names the first bad return, its first bad item and the reason" {
  receipt = Receipt {
    lines: [sold("A", 2, 1), ReceiptLine { ..sold("OIL", 1, 9), final_sale: true }],
    tax: 0,
  }

  good = Return { receipt, items: [back("A", 2), back("OIL", defective: true)] }
  twice = Receipt { ..receipt, lines: receipt.lines + [sold("A", 1, 3)] }
  (bad, message) = each(
    (Return { receipt, items: [back("X"), back("OIL")] }, "X isn't on the receipt"),
    (Return { receipt: twice, items: [back("X")] }, "A is listed twice on the receipt"),
    (
      Return { receipt, items: [back("OIL", 2), back("X")] },
      "OIL was a final sale, and comes back only if it's defective",
    ),
    (
      Return { receipt, items: [back("A"), back("A", Int.max_value())] },
      "A has more units coming back than the receipt has",
    ),
  )

  expect refusal_of([good, bad, bad]) == "return 2: {message}"
}

test "the largest amounts are refunded exactly, and larger ones are refused" {
  most: Price = amounts.Money.units(Int.max_value())
  given = refund_of(Receipt { lines: [sold("A", 1, most)], tax: most }, [back("A")])
  expect given.returned_parts == most and given.returned_tax == most

  expect refund_of(Receipt { lines: [sold("A", 2, most)], tax: 0 }, [back("A")]) fails TooLarge {}
  expect refund_of(
    Receipt { lines: [sold("A", 2, 1, core_charge: most)], tax: 0 },
    [back("A", 2)],
    [Deposit { part: "A", quantity: 2, amount: most }],
  ) fails TooLarge {}
}

table Number | text: PartNumber {
  a          | "A"
  b          | "B"
  c          | "C"
}

type Few = Int where 1 <= it <= 4
type Dollars = Int where 0 <= it <= 2
type Sale { quantity: Few, cents: u16, deposit: Dollars, is_final: Bool }
type Held { number: Number, quantity: Few, deposit: Dollars }
type Brought { number: Number, quantity: Few, is_defective: Bool }

fn in_cents(count: Int) -> Price { amounts.Money.units(count) }

fn rounded(numerator: Int, denominator: Int) -> Int {
  (2 * numerator + denominator) / (2 * denominator)
}

// A plain model of one receipt and the open deposits, which keeps each unit by itself.
type Model { units: List<ReceiptLine>, tax: Int, deposits: List<Deposit> }

fn Model.new(receipt: Receipt, open_deposits: [Deposit]) -> Model {
  Model {
    units: receipt.lines.flat_map(line => List.filled(line.quantity, ReceiptLine {
      ..line,
      quantity: 1,
    })),
    tax: receipt.tax.units,
    deposits: open_deposits.flat_map(open => List.filled(open.quantity, Deposit {
      ..open,
      quantity: 1,
    })),
  }
}

// Returns the cents for parts, tax, deposits and a fee of 12.5%, or none for a refusal.
fn Model.take_back(edit self, items: [ReturnItem]) -> [Int; 4]? {
  value = @units.sum(unit => unit.price.units)
  var parts = 0, restocked = 0, deposits = 0
  for item in items {
    for _ in 0..item.quantity {
      unit = @units.remove(try @units.find_where(left => left.part == item.part))
      if unit.final_sale and not item.defective { return none }
      parts += unit.price.units
      if not item.defective { restocked += unit.price.units }

      paid = Deposit { part: unit.part, amount: unit.core_charge }
      found = @deposits.find(paid) else @deposits.find_where(open => open.part == unit.part)
      if paid.amount > 0 and found is some(at) { deposits += @deposits.remove(at).amount.units }
    }
  }

  tax = if value == 0 { 0 } else { rounded(@tax * parts, value) }
  @tax -= tax
  [parts, tax, deposits, rounded(restocked, 8)]
}

test "split returns match a model, and come to exactly the first receipt" (
  sales: [Sale; 3],
  tax: u16,
  held: [Held; 5],
  visits: List<[Brought; 2]>,
) {
  var first = Receipt { lines: [], tax: in_cents(tax) }
  for at, sale in sales {
    line =
      sold(Number.all[at].text, sale.quantity, in_cents(sale.cents), in_cents(100 * sale.deposit))
    first.lines.push(ReceiptLine { ..line, final_sale: sale.is_final })
  }

  var receipt = copy first, parts_back: Price = 0, tax_back: Price = 0
  var open = held.map(entry => {
    Deposit {
      part: entry.number.text,
      quantity: entry.quantity,
      amount: in_cents(100 * entry.deposit),
    }
  })

  for visit in visits {
    items = visit.map(brought => back(brought.number.text, brought.quantity, brought.is_defective))
    var model = Model(receipt, open)
    expected = model.take_back(items) else {
      expect take_back([Return { receipt, items }], open, 12.5) fails BadReturn { number: 1, .. }
      continue
    }

    outcome = take_back([Return { receipt, items }], open, 12.5)
    given = outcome.refunds[0]
    expect [
      given.returned_parts,
      given.returned_tax,
      given.returned_deposits,
      given.restocking_fee,
    ].map(amount => amount.units) == expected
    expect Model(given.receipt, outcome.open_deposits) == model
    expect json.decode_strict<List<ReturnedLine>>(json.encode(given.lines)) == given.lines

    parts_back += given.returned_parts
    tax_back += given.returned_tax
    receipt = given.receipt
    open = outcome.open_deposits
  }

  rest =
    refund_of(receipt, receipt.lines.map(line => back(line.part, line.quantity, defective: true)))
  expect rest.receipt.lines.is_empty() and parts_back + rest.returned_parts == first.value()
  expect tax_back + rest.returned_tax == if first.value() == 0 { 0 } else { first.tax }
}
