// Limits that README.md lists. Each could cost someone money, and the owner has let it stand.
import counter { Order }
import refunds { Return }
import server/scenarios { write_file }
import ../../samples { back, deposit, item, with_replacements, with_returns }
import ./main { outcome_of, ticket_for, with_examples }

test "a customer who returns an exchanged part gets nothing for their core" with scenarios {
  with_examples(() => {
    sale = ticket_for(Order { items: [item("ALT-300")], cores: [item("ALT-300")] })
    next = Order { returns: [Return { receipt: sale.receipt, items: [back("ALT-300")] }] }
    expect sale.totals.due == 194.85 and ticket_for(next).totals.due == -194.85
    expect outcome_of(next).stdout.ends_with("Returned parts with no open deposit\n  1 x ALT-300\n")
  })
}

test "an account's free returns cover a walk-in customer's receipt" with scenarios {
  with_examples(() => {
    source = with_returns(`{"restocking_fee": 10}`)
    write_file("dealer.json", source.replace(`"hillside": {`, `"hillside": {"free_returns": true,`))
    sale = ticket_for(Order { items: [item("ALT-300")] })
    next = Order {
      returns: [Return { receipt: sale.receipt, items: [back("ALT-300")] }],
      open_deposits: sale.cores.open_deposits,
    }

    expect ticket_for(next).totals.due == -221.85
    expect ticket_for(Order { ..next, account: "hillside" }).totals.due == -239.85
  })
}

test "two cores can earn less on two visits than on one" with scenarios {
  with_examples(() => {
    write_file(
      "dealer.json",
      with_replacements(`"KIT-1": [{"part": "ALT-300"}, {"part": "BAT-48"}]`),
    )
    both = Order {
      cores: [item("KIT-1"), item("ALT-300")],
      open_deposits: [deposit("ALT-300", 45), deposit("BAT-48", 18)],
    }

    expect ticket_for(both).totals.due == -63

    first = ticket_for(Order { ..both, cores: [item("KIT-1")] })
    second =
      ticket_for(Order { cores: [item("ALT-300")], open_deposits: first.cores.open_deposits })
    expect first.totals.due == -45 and second.totals.due == 0
    expect second.cores.open_deposits == [deposit("BAT-48", 18)]
  })
}

test "a part whose category is misspelled escapes a final sale" with scenarios {
  with_examples(() => {
    source = with_returns(`{"final_sale": ["fluids"]}`)
    oil = `"OIL-5": {"description": "Engine oil", "category": "Fluids", "cost": 60.00}`
    write_file("dealer.json", source.replace(`"OIL-55":`, "{oil}, \"OIL-55\":"))
    sale = ticket_for(Order { items: [item("OIL-5")] })
    expect sale.totals.due == 110.42 and not sale.receipt.lines[0].final_sale

    next = Order { returns: [Return { receipt: sale.receipt, items: [back("OIL-5")] }] }
    expect ticket_for(next).totals.due == -110.42
  })
}
