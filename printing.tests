import ./counter { Account, Dealer, Order }
import ./pricing { Agreement, Terms }
import ./samples { item, sample_dealer }

fn printed(order: Order) -> Text { ticket_text(sample_dealer().quote(order)) }

test "a ticket shows substitutions, freight, tax and cores" {
  order = Order {
    account: "garage",
    items: [item("OLD", 3)],
    freight: 12,
    cores: [item("OLD", 2), item("JUNK")],
  }

  expect printed(order) == """
    Parts ticket: trade account garage

    Substitutions
      3 x OLD replaced by 3 x PUMP, 6 x SEAL

    Qty  Part  Description         Retail    Each  Amount
      3  PUMP  Pump                150.00  135.00  405.00
      3  PUMP  Core charge                  40.00  120.00
      6  SEAL  Seal                  3.00    2.70   16.20
      2  PUMP  Core returned: OLD          -40.00  -80.00

               Parts                               421.20
               Freight                              12.00
               Tax                                  42.12
               Core charges                        120.00
               Core credits                        -80.00
               Total due                           515.32

    Cores with no deposit to cancel
      1 x JUNK

    Deposits still open
      1 x PUMP at 40.00

    """
}

test "a ticket that pays the customer ends with the refund" {
  text =
    printed(Order { cores: [item("PUMP")], open_deposits: [Deposit { part: "PUMP", amount: 35 }] })
  expect text.starts_with("Parts ticket: retail\n\nQty")
  expect text.words().list().last_items(3) == ["Refund", "due", "35.00"]
}

fn printed_on(terms: Terms) -> Text {
  sample = sample_dealer()
  account = Account { agreement: Agreement { terms } }
  dealer = Dealer(sample.catalog, sample.pricing, sample.tax, Map.of_pairs([("garage", account)]))
  ticket_text(dealer.quote(Order { account: "garage", items: [item("SEAL")] }))
}

test "a trade price that isn't the agreed one says why" {
  expect printed_on(:off_retail(90)).contains(" 2.00  minimum price\n")
  expect printed_on(:cost_plus(90)).contains(" 3.00  capped at retail\n")
}

test "a part number can't add a line to the ticket" {
  forged = printed(Order { cores: [item("X\nTotal due 0.00")] })
  expect forged.lines().size == printed(Order { cores: [item("X")] }).lines().size
}
