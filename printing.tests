import ./counter { Account, Dealer, Order }
import ./pricing { Agreement, Terms }
import ./receipts { Receipt, ReceiptLine, ReturnTerms }
import ./refunds { Return, ReturnItem }
import ./samples { back, deposit, item, sample_dealer, sold }

fn printed(order: Order) -> Text { ticket_text(sample_dealer().quote(order)) }

test "a ticket shows substitutions, freight, tax and cores" {
  order = Order {
    account: "garage",
    items: [item("OLD", 3)],
    freight: 12,
    cores: [item("OLD", 2), item("JUNK")],
  }

  expect printed(order) == """
    Parts ticket: trade account garage

    Substitutions
      3 x OLD replaced by 3 x PUMP, 6 x SEAL

    Qty  Part  Description         Retail    Each  Amount
      3  PUMP  Pump                150.00  135.00  405.00
      3  PUMP  Core charge                  40.00  120.00
      6  SEAL  Seal                  3.00    2.70   16.20
      2  PUMP  Core returned: OLD          -40.00  -80.00

               Parts                               421.20
               Freight                              12.00
               Tax                                  42.12
               Core charges                        120.00
               Core credits                        -80.00
               Total due                           515.32

    Cores with no deposit to cancel
      1 x JUNK

    Deposits still open
      1 x PUMP at 40.00

    """
}

test "a ticket that pays the customer ends with the refund" {
  text = printed(Order { cores: [item("PUMP")], open_deposits: [deposit("PUMP", 35)] })
  expect text.starts_with("Parts ticket: retail\n\nQty")
  expect text.words().list().last_items(3) == ["Refund", "due", "35.00"]
}

fn printed_on(terms: Terms) -> Text {
  sample = sample_dealer()
  account = Account { agreement: Agreement { terms } }
  dealer = Dealer(sample.catalog, sample.pricing, sample.tax, Map.of_pairs([("garage", account)]))
  ticket_text(dealer.quote(Order { account: "garage", items: [item("SEAL")] }))
}

test "a trade price that isn't the agreed one says why" {
  expect printed_on(:off_retail(90)).contains(" 2.00  minimum price\n")
  expect printed_on(:cost_plus(90)).contains(" 3.00  capped at retail\n")
}

test "a part number can't add a line to the ticket" {
  forged = printed(Order { cores: [item("X\nTotal due 0.00")] })
  expect forged.lines().size == printed(Order { cores: [item("X")] }).lines().size
}

test "a ticket shows the parts that came back, their deposits and the four totals" {
  sample = sample_dealer()
  terms = ReturnTerms { restocking_fee: 10 }
  dealer = Dealer(sample.catalog, sample.pricing, sample.tax, sample.accounts, terms)
  sale = dealer.quote(Order { items: [item("OLD", 3)], cores: [item("PUMP")] })
  items = [back("PUMP", 3), back("SEAL", defective: true)]
  order = Order {
    items: [item("SEAL")],
    open_deposits: sale.cores.open_deposits,
    returns: [Return { receipt: sale.receipt, items }],
  }

  expect ticket_text(dealer.quote(order)) == """
    Parts ticket: retail

    Qty  Part  Description        Retail     Each   Amount
      1  SEAL  Seal                 3.00     3.00     3.00
      3  PUMP  Part returned              -150.00  -450.00
      2  PUMP  Deposit refunded            -40.00   -80.00
      1  SEAL  Part returned                -3.00    -3.00  defective

               Parts                                  3.00
               Freight                                0.00
               Tax                                    0.30
               Core charges                           0.00
               Core credits                           0.00
               Returned parts                      -453.00
               Returned tax                         -45.30
               Returned deposits                    -80.00
               Restocking fee                        45.00
               Refund due                           530.00

    Returned parts with no open deposit
      1 x PUMP

    """
}

test "a returned line has one row for each amount of deposit that it refunds" {
  receipt = sample_dealer().quote(Order { items: [item("PUMP", 6)] }).receipt
  paid: List<Price> = [35, 45, 40, 35, 40, 35, 30]
  text = printed(Order {
    open_deposits: paid.map(amount => deposit("PUMP", amount)),
    returns: [Return { receipt, items: [back("PUMP", 6)] }],
  })

  expect text.lines().filter(line => line.contains("Deposit refunded")) == [
    "  2  PUMP  Deposit refunded            -40.00   -80.00",
    "  3  PUMP  Deposit refunded            -35.00  -105.00",
    "  1  PUMP  Deposit refunded            -45.00   -45.00",
  ]
}

// The part is free, and has a core charge but no open deposit.
fn printed_return(part: Text) -> Text {
  line = sold(part, 1, 0, core_charge: 5)
  receipt = Receipt { lines: [line], tax: 0 }
  printed(Order { returns: [Return { receipt, items: [back(part)] }] })
}

test "a return that refunds nothing still shows its totals" {
  expect printed_return("X")
    .lines()
    .any(line => line.words().list() == ["Returned", "parts", "0.00"])
}

test "a part number on a receipt can't add a line to the ticket" {
  expect printed_return("X\nTotal due 0.00").lines().size == printed_return("X").lines().size
}
