// Receipts, and the parts that come back on them.
import amounts { Money }
import counter { Order, Ticket }
import deposits { Deposit }
import json
import receipts { Receipt }
import refunds { Return, ReturnItem }
import server/scenarios { run_command, write_file }
import ../../samples { back, deposit, example_dealer, item, sold, with_returns }
import ./main {
  fee_and_final_sale, outcome_of, part_return, printed_rows, refused, renumber_alternator,
  ticket_for, ticket_from, with_examples,
}

fn with_return_terms(scene: fn()) {
  with_examples(() => {
    write_file("dealer.json", with_returns(fee_and_final_sale))
    scene()
  })
}

// Brings some of the example order back, with its receipt and its open deposits.
fn example_return(items: [ReturnItem]) -> Order {
  sale = ticket_from("dealer.json order.json")
  Order {
    account: "hillside",
    returns: [Return { receipt: sale.receipt, items }],
    open_deposits: sale.cores.open_deposits,
  }
}

// The parts, tax and deposits that are refunded, the fee, and what's due.
fn Ticket.refunded(self) -> List<Money> {
  [
    @totals.returned_parts,
    @totals.returned_tax,
    @totals.returned_deposits,
    @totals.restocking_fee,
    @totals.due,
  ]
}

fn deposit_rows(next: Order) -> List<Text> {
  printed_rows(next).filter(row => row.contains("Deposit refunded"))
}

// Receipts and refunds

test "a sale's JSON has a receipt, and return terms that it doesn't meet aren't printed"
    with scenarios {
  with_examples(() => {
    before = run_command("dealer.json order.json")
    write_file("dealer.json", with_returns(fee_and_final_sale))
    expect run_command("dealer.json order.json") == before

    sale = ticket_from("dealer.json order.json")
    expect sale.totals.due == 586.98
    expect sale.receipt == Receipt {
      lines: [
        sold("ALT-300", 2, 144, core_charge: 45),
        sold("BAT-48", 1, 138.67, core_charge: 18),
        sold("BLT-8", 4, 1.36),
        sold("HRN-12", 2, 19.72),
      ],
      tax: 38.90,
    }

    expect json.encode(sale.receipt)
      .contains(`{"part":"BLT-8","quantity":4,"price":1.36,"core_charge":0.00,"final_sale":false}`)
  })
}

test "the README's return has the example order's receipt and deposits" with scenarios {
  with_examples(() => {
    expect json.decode_strict<Order>(part_return)
      == example_return([back("ALT-300"), back("BLT-8", 2, defective: true)])
    expect ticket_from("dealer.json", part_return.utf8_lossy()).totals.due == -203.82
  })
}

test "the rest comes back on the receipt that's left" with scenarios {
  with_return_terms(() => {
    first = ticket_for(example_return([back("ALT-300")]))
    items = [back("ALT-300"), back("BAT-48"), back("BLT-8", 4), back("HRN-12", 2)]
    next = Order {
      account: "hillside",
      returns: [Return { receipt: first.returns[0].receipt, items }],
      open_deposits: first.cores.open_deposits,
    }

    expect outcome_of(next).stdout.ends_with("Returned parts with no open deposit\n  1 x ALT-300\n")

    rest = ticket_for(next)
    expect rest.refunded() == [327.55, 27.02, 18, 32.76, -339.81]
    expect rest.returns[0].lines.map(line => line.no_open_deposit) == [1, 0, 0, 0]
    expect rest.returns[0].receipt == Receipt { lines: [], tax: 0 }
  })
}

test "a defective part is exchanged for nothing" with scenarios {
  with_return_terms(() => {
    exchange = Order {
      ..example_return([back("BAT-48", defective: true)]),
      items: [item("BAT-48")],
    }

    ticket = ticket_for(exchange)
    expect (ticket.totals.parts, ticket.totals.tax, ticket.totals.core_charges)
      == (138.67, 11.44, 18)
    expect ticket.refunded() == [138.67, 11.44, 18, 0, 0]
    expect ticket.receipt
      == Receipt { lines: [sold("BAT-48", 1, 138.67, core_charge: 18)], tax: 11.44 }

    with_core = ticket_for(Order { ..exchange, cores: [item("BAT-48")] })
    expect with_core.totals.due == -18
    expect with_core.cores.open_deposits == [deposit("ALT-300", 45)]

    // The return can't take the new battery's deposit.
    expect ticket_for(Order { ..exchange, open_deposits: [] }).refunded()
      == [138.67, 11.44, 0, 0, 18]
  })
}

test "a refund goes by the receipt, and only the fee by today's terms" with scenarios {
  with_return_terms(() => {
    next = Order { ..example_return([back("HRN-12", 2)]), open_deposits: [] }
    write_file(
      "dealer.json",
      with_returns(fee_and_final_sale)
        .replace(`"HRN-12": {`, `"HRN-14": {`)
        .replace("14.50", "30.00")
        .replace(`"replacements": {`, `"replacements": {"HRN-12": [{"part": "HRN-14"}],`)
        .replace("8.25", "10")
        .replace(`"hillside": {`, `"hillside": {"free_returns": true,`),
    )

    expect ticket_for(next).refunded() == [39.44, 3.25, 0, 0, -42.69]
    expect ticket_for(next).returns[0].restocking_fee == 0
    expect ticket_for(Order { ..next, account: none }).refunded() == [39.44, 3.25, 0, 3.94, -38.75]

    // The example order now sells HRN-14, which can't come back under its old number.
    expect outcome_of(example_return([back("HRN-12")]))
      == refused("order: return 1: HRN-12 isn't on the receipt")
  })
}

test "one order returns parts on two receipts" with scenarios {
  with_return_terms(() => {
    bolts = ticket_for(Order { items: [item("BLT-8", 3)] }).receipt
    harness = ticket_for(Order { account: "city-fleet", items: [item("HRN-12")] }).receipt
    expect bolts.tax == 0.42 and harness == Receipt { lines: [sold("HRN-12", 1, 18.13)], tax: 0 }

    ticket = ticket_for(Order {
      account: "city-fleet",
      returns: [
        Return { receipt: bolts, items: [back("BLT-8")] },
        Return { receipt: harness, items: [back("HRN-12")] },
      ],
    })

    expect ticket.refunded() == [19.83, 0.14, 0, 1.98, -17.99]
    expect ticket.returns.map(refund => refund.returned_parts) == [1.70, 18.13]
  })
}

test "a return with no items refunds nothing, and leaves the receipt and deposits" with scenarios {
  with_examples(() => {
    var next = json.decode_strict<Order>(part_return)
    next.returns[0].items = []
    ticket = ticket_for(next)
    expect ticket.totals.due == 0 and ticket.returns[0].receipt == next.returns[0].receipt
    expect ticket.cores.open_deposits == [deposit("ALT-300", 45), deposit("BAT-48", 18)]
  })
}

test "a bad return prints no ticket" with scenarios {
  with_return_terms(() => {
    expect outcome_of(example_return([back("ALT-100")]))
      == refused("order: return 1: ALT-100 isn't on the receipt")
    expect outcome_of(example_return([back("BLT-8", 3), back("BLT-8", 2, defective: true)]))
      == refused("order: return 1: BLT-8 has more units coming back than the receipt has")

    var twice = example_return([back("HRN-12")])
    twice.returns[0].receipt.lines.push(sold("BLT-8", 4, 1.36))
    expect outcome_of(twice) == refused("order: return 1: BLT-8 is listed twice on the receipt")
  })
}

// Final sales

test "a final sale is marked on the ticket, beside any other remark, and its receipt"
    with scenarios {
  with_return_terms(() => {
    oil = `{"account": "hillside", "items": [{"part": "BLT-8"}, {"part": "OIL-55"}]}`
    expect ticket_from("dealer.json", oil).receipt.lines.map(line => line.final_sale)
      == [false, true]

    trade = run_command("dealer.json", input: oil).stdout
    expect trade.contains(" 780.00  capped at retail, final sale\n") and trade.contains(" 1.36\n")
    expect run_command("dealer.json", input: `{"items": [{"part": "OIL-55"}]}`).stdout
      .contains(" 780.00  final sale\n")
  })
}

test "a final sale comes back only if it's defective, whatever today's terms" with scenarios {
  with_return_terms(() => {
    receipt = ticket_for(Order { account: "hillside", items: [item("OIL-55")] }).receipt
    if each(false, true) { write_file("dealer.json", example_dealer) }

    var next = Order { account: "hillside", returns: [Return { receipt, items: [back("OIL-55")] }] }
    expect outcome_of(next)
      == refused("order: return 1: OIL-55 was a final sale, and comes back only if it's defective")

    next.returns[0].items[0].defective = true
    expect ticket_for(next).totals.due == -844.35
  })
}

test "a part that was sold before its category became final sale still comes back" with scenarios {
  with_examples(() => {
    receipt = ticket_for(Order { items: [item("OIL-55")] }).receipt
    write_file("dealer.json", with_returns(fee_and_final_sale))
    expect ticket_for(Order { returns: [Return { receipt, items: [back("OIL-55")] }] }).refunded()
      == [780, 64.35, 0, 78, -766.35]
  })
}

// The deposits on returned parts

test "a returned part refunds its deposit, and a core can't refund it again" with scenarios {
  with_return_terms(() => {
    next = example_return([back("ALT-300")])
    ticket = ticket_for(next)
    expect ticket.refunded() == [144, 11.88, 45, 14.40, -186.48]
    expect ticket.returns[0].receipt.lines[0] == sold("ALT-300", 1, 144, core_charge: 45)
    expect ticket.returns[0].receipt.tax == 27.02
    expect ticket.cores.open_deposits == [deposit("BAT-48", 18)]

    expect outcome_of(next).stdout
      .lines()
      .any(line => line.words().list() == ["Refund", "due", "186.48"])

    with_core = ticket_for(Order { ..next, cores: [item("ALT-100")] })
    expect with_core.totals.due == -186.48 and with_core.cores.uncredited_cores == [item("ALT-100")]
  })
}

test "a returned part refunds an older deposit after the core charge has changed" with scenarios {
  with_examples(() => {
    first = ticket_for(Order { items: [item("ALT-300")] })
    write_file("dealer.json", example_dealer.replace("45.00", "50.00"))
    second = ticket_for(Order {
      items: [item("ALT-300")],
      cores: [item("ALT-300")],
      open_deposits: first.cores.open_deposits,
    })

    next = Order {
      returns: [Return { receipt: second.receipt, items: [back("ALT-300")] }],
      open_deposits: second.cores.open_deposits,
    }

    third = ticket_for(next)
    expect (first.totals.due, second.totals.due, third.totals.due) == (239.85, 194.85, -239.85)
    expect deposit_rows(next) == ["1 ALT-300 Deposit refunded -45.00 -45.00"]
    expect third.returns[0].lines[0].no_open_deposit == 0 and third.cores.open_deposits.is_empty()
  })
}

test "returned parts take the deposit that's equal to theirs, and then the earliest"
    with scenarios {
  with_examples(() => {
    receipt = Receipt { lines: [sold("ALT-300", 4, 180, core_charge: 50)], tax: 59.40 }
    open: List<Deposit> = [
      deposit("BAT-48", 18),
      deposit("ALT-300", 40),
      deposit("ALT-300", 55),
      deposit("ALT-300", 50),
    ]

    var next = Order {
      returns: [Return { receipt, items: [back("ALT-300", 2)] }],
      open_deposits: open,
    }

    two = ticket_for(next)
    expect two.totals.due == -479.70 and two.cores.open_deposits == [open[2], open[0]]
    expect deposit_rows(next)
      == ["1 ALT-300 Deposit refunded -50.00 -50.00", "1 ALT-300 Deposit refunded -40.00 -40.00"]

    next.returns[0].items[0].quantity = 4
    four = ticket_for(next)
    expect four.totals.returned_deposits == 145 and four.totals.due == -924.40
    expect four.returns[0].lines[0].no_open_deposit == 1 and four.cores.open_deposits == [open[0]]
  })
}

test "a returned line's JSON lists other deposits only if it refunded some" with scenarios {
  with_examples(() => {
    var next = example_return([back("ALT-300")])
    expect run_command("--json dealer.json", input: json.encode(next)).stdout
      .contains(`"deposits_refunded":1,"no_open_deposit":0,"deposit_amount":45.00}`)

    next.open_deposits[0].amount = 40
    expect run_command("--json dealer.json", input: json.encode(next)).stdout
      .contains(`40.00,"other_deposits":[{"part":"ALT-300","quantity":1,"amount":40.00}]}`)
  })
}

test "a returned part takes no deposit on a number that it replaced" with scenarios {
  with_examples(() => {
    renumber_alternator(`"ALT-300": [{"part": "ALT-400"}]`)
    ticket = ticket_for(Order {
      ..example_return([back("ALT-400")]),
      open_deposits: [deposit("ALT-300", 45)],
    })

    expect ticket.totals.returned_deposits == 0
      and ticket.cores.open_deposits == [deposit("ALT-300", 45)]
  })
}
