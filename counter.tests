import ./samples { back, deposit, item, sample_dealer, sold }

test "a retail ticket has the kit's parts, their deposits, freight and tax" {
  ticket =
    sample_dealer().quote(Order { items: [item("OLD", 2)], freight: 12, cores: [item("OLD")] })
  expect ticket.substitutions
    == [Substitution { replaced: item("OLD", 2), by: [item("PUMP", 2), item("SEAL", 4)] }]
  expect ticket.lines.map(line => (line.part, line.quantity, line.amount))
    == [("PUMP", 2, 300), ("SEAL", 4, 12)]
  expect ticket.totals == Totals {
    parts: 312,
    freight: 12,
    tax: 31.20,
    core_charges: 80,
    core_credits: 40,
    due: 395.20,
  }
}

test "a trade discount leaves the deposit and the freight alone" {
  expect sample_dealer()
      .quote(Order { account: "garage", items: [item("PUMP")], freight: 12 }).totals
    == Totals {
      parts: 135,
      freight: 12,
      tax: 13.50,
      core_charges: 40,
      core_credits: 0,
      due: 200.50,
    }
}

test "each account gets its own terms for each category" {
  sample = sample_dealer()
  var parts = copy sample.catalog.parts, accounts = copy sample.accounts
  parts["SEAL"].category = "seals"
  accounts["garage"].agreement.category_terms["seals"] = :cost_plus(5)
  accounts["city"].agreement.terms = :cost_plus(60)
  dealer = Dealer(Catalog(parts, sample.catalog.replacements), sample.pricing, sample.tax, accounts)

  garage = dealer.quote(Order { account: "garage", items: [item("OLD")] })
  expect garage.lines.map(line => (line.price.charged, line.price.basis))
    == [(135, :agreement), (2.10, :agreement)]

  city = dealer.quote(Order { account: "city", items: [item("OLD")] })
  expect city.lines.map(line => (line.price.charged, line.price.basis))
    == [(150, :retail_cap), (3, :retail_cap)]
}

test "freight is taxed if the dealer says so, and an exempt account pays no tax" {
  dealer = sample_dealer(on_freight: true)
  order = Order { items: [item("PUMP")], freight: 12 }
  expect dealer.quote(order).totals.tax == 16.20
  expect dealer.quote(Order { ..order, account: "city" }).totals.tax == 0
}

test "a receipt has what each unit was charged, and no tax on freight" {
  dealer = sample_dealer(on_freight: true)
  order = Order { account: "garage", items: [item("OLD", 2)], freight: 12 }
  expect dealer.quote(order).receipt
    == Receipt { lines: [sold("PUMP", 2, 135, core_charge: 40), sold("SEAL", 4, 2.70)], tax: 28.08 }

  expect dealer.quote(Order { ..order, account: "city" }).receipt.tax == 0
  expect dealer.quote(Order { freight: 12 }).receipt == Receipt { lines: [], tax: 0 }
}

test "a core that comes back later is refunded, but only once" {
  dealer = sample_dealer()
  sale = dealer.quote(Order { items: [item("PUMP")] })
  refund = dealer.quote(Order { cores: [item("PUMP")], open_deposits: sale.cores.open_deposits })
  again = dealer.quote(Order { cores: [item("PUMP")], open_deposits: refund.cores.open_deposits })
  expect refund.totals.due == -40
  expect again.totals.due == 0 and again.cores.uncredited_cores == [item("PUMP")]
}

test "a refund is what was paid, even if the core charge has changed since" {
  order = Order { cores: [item("PUMP")], open_deposits: [deposit("PUMP", 35)] }
  expect sample_dealer().quote(order).totals.due == -35
}

test "two equal sales have equal receipts, and one order can return both" {
  dealer = sample_dealer()
  first = dealer.quote(Order { items: [item("PUMP")] })
  second = dealer.quote(Order { items: [item("PUMP")], open_deposits: first.cores.open_deposits })
  expect first.receipt == second.receipt

  request = Return { receipt: first.receipt, items: [back("PUMP")] }
  order = Order { returns: [request, request], open_deposits: second.cores.open_deposits }
  expect dealer.quote(order).totals.due == -410
}

test "an empty order comes to nothing" { expect sample_dealer().quote(Order {}).totals.due == 0 }

test "an unknown account or part is refused, and so is a total that doesn't fit" {
  dealer = sample_dealer()
  expect dealer.quote(Order { account: "garge" }) fails UnknownAccount { name: "garge" }
  expect dealer.quote(Order {
    items: [item("PUMP"), item("X")],
  }) fails catalog.Problem.unknown_part("X")

  expect dealer.quote(Order { items: [item("PUMP", 1 << 60)] }) fails amounts.TooLarge {}
}

test "a total is refused only when it's a cent too large" {
  dealer = sample_dealer()
  most: Price = Money.units(Int.max_value())
  order = Order { items: [item("PUMP")], freight: most - 205 }
  expect dealer.quote(order).totals.due == most
  expect dealer.quote(Order { ..order, account: "garage" }).totals.due == most - 16.50
  expect dealer.quote(Order { ..order, freight: order.freight + 0.01 }) fails amounts.TooLarge {}
}

test "returns are refused when what's charged, or what's paid back, is a cent too large" {
  sample = sample_dealer()
  terms = ReturnTerms { restocking_fee: 100 }
  dealer = Dealer(sample.catalog, sample.pricing, sample.tax, sample.accounts, terms)
  most: Price = Money.units(Int.max_value())
  line = sold("X", 1, most - 1)
  request = Return { receipt: Receipt { lines: [line], tax: 1 }, items: [back("X")] }

  order = Order { returns: [request], freight: 1 }
  expect dealer.quote(order).totals.due == 0
  expect dealer.quote(Order { ..order, freight: 1.01 }) fails amounts.TooLarge {}

  cent = deposit("PUMP", 0.01)
  expect dealer.quote(Order {
    ..order,
    cores: [item("PUMP")],
    open_deposits: [cent],
  }) fails amounts.TooLarge {}
}

test "a special reaches a part through an old number, and the tax and receipt follow it" {
  ticket = sample_dealer(specials: [("PUMP", 140)]).quote(Order { items: [item("OLD", 2)] })
  expect ticket.lines.map(line => line.price) == [
    UnitPrice { charged: 140, retail: 150, basis: :special },
    UnitPrice { charged: 3, retail: 3, basis: :retail },
  ]

  expect ticket.receipt.lines.map(line => line.price) == [140, 3] and ticket.receipt.tax == 29.20
  expect ticket.totals.core_charges == 80 and ticket.totals.due == 401.20
}

test "the first special for an old or unknown number is refused, whatever its price" {
  expect sample_dealer(specials: [("X", 1), ("PUMP", 140), ("OLD", 999)]) fails UnknownSpecial {
    part: "OLD",
  }

  expect sample_dealer(specials: [("pump", 140), ("X", 1)]) fails UnknownSpecial { part: "X" }
  expect sample_dealer(specials: [("pump", 140)]) fails UnknownSpecial { part: "pump" }
}

table Number | text: PartNumber {
  old_number | "OLD"
  pump       | "PUMP"
  seal       | "SEAL"
}

test "totals match a model of the sample dealer" (
  asked: List<Number>,
  returned: List<Number>,
  freight: u16,
  is_trade: Bool,
  on_freight: Bool,
) {
  pumps = asked.count(number => number != :seal)
  seals = asked.count(number => number == :seal) + 2 * asked.count(number => number == :old_number)
  parts = if is_trade { pumps * 13_500 + seals * 270 } else { pumps * 15_000 + seals * 300 }
  tax = (parts + (if on_freight { freight } else { 0 }) + 5) / 10
  cores_owed = max(pumps - returned.count(number => number != :seal), 0)

  ticket = sample_dealer(on_freight).quote(Order {
    account: if is_trade { "garage" } else { none },
    items: asked.map(number => item(number.text)),
    freight: Money.units(freight),
    cores: returned.map(number => item(number.text)),
  })

  expect ticket.totals.due.units == parts + freight + tax + cores_owed * 4_000
  expect ticket.cores.open_deposits.sum(deposit => deposit.quantity) == cores_owed
}

// A seal's floor is 2.00, its trade price 2.70 and its retail price 3.00.
test "every special on a seal, up to and past its retail price, matches a model" {
  special = each(0..=310)
  is_trade = each(false, true)
  walk_in = special.clamp(200, 300)
  parts = if is_trade { 13_500 + 2 * min(270, walk_in) } else { 15_000 + 2 * walk_in }

  order = Order { account: if is_trade { "garage" } else { none }, items: [item("OLD")] }
  ticket = sample_dealer(specials: [("SEAL", Money.units(special))]).quote(order)
  expect ticket.totals.due.units == parts + (parts + 5) / 10 + 4_000

  regular = sample_dealer().quote(order)
  expect ticket.totals.due < regular.totals.due or ticket == regular
  expect ticket.lines[0] == regular.lines[0]
}
