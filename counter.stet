// The library's entry point: a dealer turns an order into a ticket.

pub module

part dealer, dealer_rules, quote_laws, ticket, ticket_rules

import json { Json }
import ./amounts { Money, Percent, Price, Quantity, share_in_cents }
import ./catalog { Catalog, Item, PartNumber, Substitution }
import ./deposits { Deposit, Settlement }
import ./pricing { Agreement, Policy, UnitPrice, keeps_margin }
import ./receipts { FeeRate, Receipt, ReceiptLine, ReturnTerms }
import ./refunds { BadReturn, Refund, Return }

pub data UnknownAccount { name: Text }

pub UnknownAccount is Shown {
  fn text(self) -> Text { "there's no trade account named {@name}" }
}

// An order would sell a part with a cost of 0, which stands for one that isn't known yet.
pub data UnknownCost { part: PartNumber }

pub UnknownCost is Shown {
  fn text(self) -> Text { "{@part} has a cost of 0, so it can't be priced" }
}

// The claims here are promises about one ticket. Those that compare two are in quote_laws.stet.
pub fn Dealer.quote(self, order: Order) -> Ticket
    fails UnknownAccount | catalog.Problem | BadReturn | UnknownCost | amounts.TooLarge {
  spec fee = @fee_rate(order.account)

  // The lines are just what the order's numbers come to, and the substitutions show each step once.
  claim if succeeds {
    every number: PartNumber {
      units_sold(result.lines, number) == @catalog.units_supplied(order.items, number)
    }
  }

  claim if succeeds { has_one_line_per_part(result.lines) }
  claim if succeeds { @catalog.explains(order.items, result.substitutions) }
  claim if succeeds { catalog.are_in_chain_order(result.substitutions) }

  // Each price is fair and as agreed, and nothing is given away.
  claim if succeeds {
    every line in result.lines {
      @is_fair(line)
        and @is_as_agreed(line, @agreement_of(order.account))
        and line.price.charged > 0
    }
  }

  // The ticket is this customer's, and adds up.
  claim if succeeds { result.account == order.account }
  claim if succeeds { result.adds_up() and result.totals.freight == order.freight }
  claim if succeeds {
    result.totals.tax.units == @tax_cents(order.account, result.totals.parts.units, order.freight)
  }

  // The receipt has what was charged, and each return is refunded by its own receipt.
  claim if succeeds { @is_receipt_for(result.receipt.lines, result.lines) }
  claim if succeeds {
    result.receipt.tax.units == @tax_cents(order.account, result.totals.parts.units, freight: 0)
  }

  claim if succeeds { refunds.are_refunds_for(result.returns, order.returns, fee) }

  // No core or deposit is lost, or counted twice.
  claim if succeeds { result.cores.accounts_for_cores(order.cores) }
  claim if succeeds {
    left = refunds.take_back(order.returns, order.open_deposits, fee).open_deposits
    items = @catalog.resolve(order.items).items
    refunds.accounts_for_deposits(result.returns, left, order.open_deposits)
      and result.cores.accounts_for_deposits(@all_deposits(left, items))
  }

  // A core cancels only a deposit that it fits, and isn't turned away while one stays open.
  claim if succeeds { result.cores.credits_only_fits(@catalog) }
  claim if succeeds { result.cores.misses_no_refund(@catalog) }

  // The dealer never pays back more than was deposited.
  claim if succeeds {
    result.totals.core_credits.units + result.totals.returned_deposits.units
      <= deposits.value_in_cents(order.open_deposits) + result.totals.core_charges.units
  }

  // A refusal names something that's in the order, and really is wrong.
  claim if fails UnknownAccount { name } { order.account == name and not @accounts.has(name) }
  claim if fails catalog.Problem.unknown_part(number) {
    not @catalog.knows(number) and any item in order.items { item.part == number }
  }

  claim if fails BadReturn(mistake) { mistake.is_in(order.returns) }

  // A cost is blamed only if the account, the numbers and the returns are good, and then it's the
  // first by part number.
  claim if fails UnknownCost { part } {
    @serves(order.account)
      and refunds.take_back(order.returns, order.open_deposits, fee) returns _
      and @catalog.resolve(order.items) returns resolution
      and @is_first_without_cost(part, resolution.items)
  }

  // An order is refused only for its account, by one of these steps, for a cost of 0, or for too
  // large an amount.
  claim succeeds
    == (@serves(order.account)
      and @catalog.resolve(order.items) returns resolution
      and refunds.take_back(order.returns, order.open_deposits, fee) returns returned
      and deposits.settle(
        @catalog,
        @all_deposits(returned.open_deposits, resolution.items),
        order.cores,
      ) returns cores
      and @has_costs(resolution.items)
      and @has_retail_prices(resolution.items)
      and @charges_cents(resolution.items, order.account, order.freight)
          + refunds.fee_cents(returned.refunds)
        <= Int.max_value()
      and deposits.refund_in_cents(cores.credits) + refunds.credit_cents(returned.refunds)
        <= Int.max_value())

  account = @find_account(order.account)
  resolution = @catalog.resolve(order.items)
  lines = @price_lines(resolution.items, account)

  // Returns go first, and cores get only the deposits that they leave, so none is refunded twice.
  returned = refunds.take_back(order.returns, order.open_deposits, @fee_for(account))
  @check_costs(resolution.items)
  cores =
    deposits.settle(@catalog, @all_deposits(returned.open_deposits, resolution.items), order.cores)

  parts = amounts.total(lines, line => line.amount)
  tax = @tax_for(account, parts, order.freight)
  core_charges = deposits.total_value(@deposits_on(resolution.items))
  core_credits = deposits.total_value(cores.credits.map(credit => credit.cancels))
  Ticket {
    account: order.account,
    substitutions: resolution.substitutions,
    lines,
    cores,
    totals: add_up(parts, order.freight, tax, core_charges, core_credits, returned.refunds),
    receipt: Receipt { lines: @receipt_lines(lines), tax: @tax_for(account, parts, freight: 0) },
    returns: returned.refunds,
  }
}

// A misspelled account is refused, since treating it as retail would overcharge the customer.
fn Dealer.find_account(self, name: Text?) -> read Account? {
  claim if succeeds {
    identical(result?.agreement, @agreement_of(name))
      and (result?.tax_exempt == true) == @is_exempt(name)
      and @fee_for(result) == @fee_rate(name)
  }

  wanted = try name
  account = @accounts.get(wanted) else fail UnknownAccount { name: wanted }
  account
}

fn Dealer.check_costs(self, items: [Item]) {
  claim succeeds == @has_costs(items)
  claim if fails UnknownCost { part } { @is_first_without_cost(part, items) }

  unknown = items.filter(item => @catalog.parts[item.part].cost == 0)
  if unknown.map(item => item.part).min() is some(part) { fail UnknownCost { part } }
}

fn Dealer.price_lines(self, items: [Item], account: read Account?) -> List<Line> {
  claim if succeeds { @has_retail_prices(items) }
  claim if fails {
    not @has_retail_prices(items) or @parts_cents(items, account?.agreement) > Int.max_value()
  }

  claim if succeeds {
    result.sum(line => line.amount.units) == @parts_cents(items, account?.agreement)
  }

  claim if succeeds {
    result.size == items.size and every at, line in result { line.part == items[at].part }
  }

  claim if succeeds {
    every line in result { @is_fair(line) and @is_as_agreed(line, account?.agreement) }
  }

  claim if succeeds {
    every number: PartNumber {
      units_sold(result, number) == catalog.quantity_of(items, number)
    }
  }

  claim if succeeds {
    result.sum(line => line.core_charge.units * line.quantity) == @core_cents(items)
  }

  var lines = List<Line>()
  for item in items { lines.push(@price_line(item, account)) }
  lines
}

fn Dealer.price_line(self, item: Item, account: read Account?) -> Line {
  part = @catalog.parts[item.part]
  price = @pricing.unit_price(part, account?.agreement, @specials.get(item.part))
  Line {
    part: item.part,
    description: part.description,
    quantity: item.quantity,
    price,
    amount: amounts.multiply(price.charged, item.quantity),
    core_charge: part.core_charge,
  }
}

fn Dealer.fee_for(self, account: read Account?) -> FeeRate {
  if account?.free_returns == true { 0 } else { @return_terms.restocking_fee }
}

fn Dealer.receipt_lines(self, lines: [Line]) -> List<ReceiptLine> {
  claim @is_receipt_for(result, lines)

  lines.map(line => ReceiptLine {
    part: line.part,
    quantity: line.quantity,
    price: line.price.charged,
    core_charge: line.core_charge,
    final_sale: @return_terms.is_final_sale(@catalog.parts[line.part]),
  })
}

// Deposits come straight from the catalog, so that no price or account can affect them.
fn Dealer.deposits_on(self, items: [Item]) -> List<Deposit> {
  claim deposits.value_in_cents(result) == @core_cents(items)
  claim every deposit in result {
    @catalog.parts.get(deposit.part)?.core_charge == deposit.amount
  }

  claim result.size <= items.size
  claim every part: PartNumber {
    every amount: Price {
      deposits.units_held(result, part, amount) == @units_charged(items, part, amount)
    }
  }

  var charged = List<Deposit>()
  for item in items {
    amount = @catalog.parts[item.part].core_charge
    if amount > 0 {
      charged.push(Deposit { part: item.part, quantity: item.quantity, amount })
    }
  }

  charged
}

// Cores may cancel the deposits from earlier tickets, and those on the items that are sold now.
fn Dealer.all_deposits(self, earlier: [Deposit], items: [Item]) -> List<Deposit> {
  // The claims of `quote` call this, so here is what it has to hold.
  claim every part: PartNumber {
    every amount: Price {
      deposits.units_held(result, part, amount)
        == deposits.units_held(earlier, part, amount) + @units_charged(items, part, amount)
    }
  }

  claim deposits.value_in_cents(result) == deposits.value_in_cents(earlier) + @core_cents(items)
  claim result.size <= earlier.size + items.size

  earlier + @deposits_on(items)
}

fn Dealer.tax_for(self, account: read Account?, parts: Price, freight: Price) -> Price {
  spec cents = if account?.tax_exempt == true { 0 } else { @tax.cents_on(parts.units, freight) }

  claim if succeeds { result.units == cents }
  claim if fails { parts.units + freight.units + cents > Int.max_value() }

  if account?.tax_exempt == true { 0 } else { @tax.on(parts, freight) }
}

// Tax is rounded once for the whole ticket. Deposits are refundable, so they aren't taxed.
fn Tax.on(self, parts: Price, freight: Price) -> Price {
  claim if succeeds { result.units == @cents_on(parts.units, freight) }
  claim if fails {
    parts.units + freight.units + @cents_on(parts.units, freight) > Int.max_value()
  }

  amounts.percent_of(if @on_freight { amounts.add(parts, freight) } else { parts }, @rate)
}
