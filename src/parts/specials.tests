// Advertised prices, and how they meet floors, accounts and returns.
import amounts { Price }
import counter { Order, Ticket }
import json
import pricing { Basis }
import receipts { Receipt }
import refunds { Return }
import server/scenarios { run_command, write_file }
import ../../samples { back, example_dealer, item, sold, with_returns, with_specials }
import ./main { fee_and_final_sale, outcome_of, refused, ticket_for, ticket_from, with_examples }

const two_specials = `{"ALT-300": 159.99, "HRN-12": 21.00}`

fn Ticket.prices(self) -> List<(Price, Basis)> {
  @lines.map(line => (line.price.charged, line.price.basis))
}

test "a walk-in customer pays the special, and sees the regular price" with scenarios {
  with_examples(() => {
    write_file("dealer.json", with_specials(two_specials))
    next = Order { items: [item("ALT-300")] }
    expect outcome_of(next).stdout.contains(" 180.00  159.99  159.99  special\n")
    expect run_command("--json dealer.json", input: json.encode(next)).stdout
      .contains(`"price":{"charged":159.99,"retail":180.00,"basis":"special"}`)

    ticket = ticket_for(next)
    expect (ticket.totals.tax, ticket.totals.core_charges, ticket.totals.due) == (13.20, 45, 218.19)
    expect ticket.receipt
      == Receipt { lines: [sold("ALT-300", 1, 159.99, core_charge: 45)], tax: 13.20 }
  })
}

test "an old number leads to the specials in its kit" with scenarios {
  with_examples(() => {
    write_file("dealer.json", with_specials(two_specials))
    next = Order { items: [item("ALT-100", 2)], freight: 12.50, cores: [item("ALT-100")] }
    text = outcome_of(next).stdout
    expect text.contains(" 319.98  special\n") and text.contains(" 42.00  special\n")
    expect text.contains(" 6.80\n")

    ticket = ticket_for(next)
    expect ticket.prices() == [(159.99, :special), (1.70, :retail), (21, :special)]
    expect (ticket.totals.parts, ticket.totals.tax, ticket.totals.due) == (368.78, 31.46, 457.74)
  })
}

test "a special that isn't below retail has no effect, and no remark" with scenarios {
  with_examples(() => {
    write_file("dealer.json", with_specials(each(`{"BLT-8": 1.70}`, `{"BLT-8": 2.00}`)))
    next = Order { items: [item("BLT-8", 3)] }
    expect outcome_of(next).stdout.contains(" 1.70  1.70    5.10\n")

    ticket = ticket_for(next)
    expect ticket.prices() == [(1.70, :retail)] and ticket.totals.due == 5.52
  })
}

test "specials don't change the ticket of an account whose prices beat them" with scenarios {
  with_examples(() => {
    before = run_command("dealer.json order.json")
    write_file("dealer.json", with_specials(two_specials))
    expect run_command("dealer.json order.json") == before
    expect ticket_from("dealer.json order.json").totals.due == 586.98
  })
}

test "a special caps an account's price, and stops at the floor" with scenarios {
  with_examples(() => {
    write_file("dealer.json", with_specials(`{"OIL-55": 749.00, "ALT-300": 130.00}`))
    expect outcome_of(Order { account: "hillside", items: [item("OIL-55")] }).stdout
      .contains(" 780.00  749.00  749.00  special\n")
    expect outcome_of(Order { items: [item("ALT-300")] }).stdout
      .contains(" 180.00  141.18  141.18  minimum price\n")
  })
}

test "a special below the floor is remarked, even where retail is the floor" with scenarios {
  with_examples(() => {
    (specials, basis, remark) = each(
      (`{"BAT-48": 129.99}`, Basis.margin_floor, "  minimum price"),
      (`{"BAT-48": 160.00}`, Basis.retail, ""),
      (`{}`, Basis.retail, ""),
    )

    write_file(
      "dealer.json",
      with_specials(specials, example_dealer.replace(`"batteries": 25`, `"batteries": 35`)),
    )
    next = Order { items: [item("BAT-48")] }
    ticket = ticket_for(next)
    expect ticket.prices() == [(160, basis)] and ticket.totals.due == 191.20
    expect outcome_of(next).stdout.contains(" 160.00  160.00  160.00{remark}\n")
  })
}

test "a special is remarked before a final sale" with scenarios {
  with_examples(() => {
    write_file("dealer.json", with_specials(`{"OIL-55": 749.00}`, with_returns(fee_and_final_sale)))
    next = Order { items: [item("OIL-55")] }
    expect outcome_of(next).stdout.contains(" 749.00  special, final sale\n")

    totals = ticket_for(next).totals
    expect totals.tax == 61.79 and totals.due == 810.79
  })
}

test "a part comes back at the special that was paid, after that has ended" with scenarios {
  with_examples(() => {
    write_file("dealer.json", with_specials(two_specials))
    sale = ticket_for(Order { items: [item("ALT-300")] })
    write_file("dealer.json", example_dealer)
    next = Order {
      returns: [Return { receipt: sale.receipt, items: [back("ALT-300")] }],
      open_deposits: sale.cores.open_deposits,
    }

    expect ticket_for(next).totals.due == -218.19
  })
}

test "a bad special refuses the dealer, whatever the order" with scenarios {
  with_examples(() => {
    (specials, reason) = each(
      (
        `{"ZZZ-1": 5.00, "ALT-100": 159.99}`,
        "there's a special for ALT-100, which isn't a current part",
      ),
      (`{"ZZZ-1": 5.00}`, "there's a special for ZZZ-1, which isn't a current part"),
      (`{"HRN-12": -1}`, `"specials.HRN-12, line 2": can't be negative`),
    )

    write_file("dealer.json", with_specials(specials))
    expect run_command("dealer.json order.json") == refused("dealer: {reason}")
    expect run_command("dealer.json", input: `{}`) == refused("dealer: {reason}")
  })
}
