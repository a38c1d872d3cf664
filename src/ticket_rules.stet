// The terms that the claims about a ticket use, and the rule that compares two tickets.
part of counter

// The line sells a current part between its floor and retail, with the catalog's core charge.
pub spec fn Dealer.is_fair(self, line: Line) -> Bool {
  part = @catalog.parts.get(line.part) else return false
  line.core_charge == part.core_charge
    and line.price.retail.units == @pricing.retail_cents(part)
    and part.cost <= line.price.charged <= line.price.retail
    and keeps_margin(line.price.charged.units, part.cost, @pricing.required_margin(part))
    and line.amount == line.price.charged * line.quantity
}

spec fn Dealer.agreement_of(self, account: Text?) -> Agreement? {
  if account is some(name) and @accounts.has(name) { @accounts[name].agreement } else { none }
}

// The line has the price that this agreement gives its part, and the true reason for it.
pub spec fn Dealer.is_as_agreed(self, line: Line, agreement: Agreement?) -> Bool {
  part = @catalog.parts.get(line.part) else return false
  line.price.charged.units == @pricing.charged_cents(part, agreement)
    and @pricing.has_true_basis(line.price, part, agreement)
}

pub spec fn units_sold(lines: [Line], number: PartNumber) -> Int {
  lines.sum(line => if line.part == number { line.quantity } else { 0 })
}

// The part numbers only rise, so no part has two lines.
pub spec fn has_one_line_per_part(lines: [Line]) -> Bool {
  every at, line in lines {
    every earlier in 0..at { lines[earlier].part < line.part }
  }
}

pub spec fn Ticket.adds_up(self) -> Bool {
  @totals.parts == @lines.sum(line => line.amount)
    and @totals.core_charges.units == @lines.sum(line => line.core_charge.units * line.quantity)
    and @totals.core_credits.units == deposits.refund_in_cents(@cores.credits)
    and @totals.due
      == @totals.parts + @totals.freight + @totals.tax + @totals.core_charges - @totals.core_credits
}

spec fn Dealer.core_cents(self, items: [Item]) -> Int {
  items.sum(item => {
    if @catalog.parts.get(item.part) is some(part) {
      part.core_charge.units * item.quantity
    } else {
      0
    }
  })
}

// How many deposits of this amount the items add for a part.
spec fn Dealer.units_charged(self, items: [Item], part: PartNumber, amount: Price) -> Int {
  if amount > 0 and @catalog.parts.get(part)?.core_charge == amount {
    catalog.quantity_of(items, part)
  } else {
    0
  }
}

spec fn Dealer.retail_cents(self, items: [Item]) -> Int {
  items.sum(item => {
    if @catalog.parts.get(item.part) is some(part) {
      @pricing.retail_cents(part) * item.quantity
    } else {
      0
    }
  })
}

// A retail customer's lines come to exactly the retail value, and nobody's come to more.
spec fn Dealer.is_within_retail(self, lines: [Line], items: [Item], is_retail: Bool) -> Bool {
  cents = lines.sum(line => line.amount.units)
  cents <= @retail_cents(items) and if is_retail { cents == @retail_cents(items) }
}

spec fn Tax.cents_on(self, parts: Price, freight: Price) -> Int {
  share_in_cents(parts.units + (if @on_freight { freight.units } else { 0 }), @rate)
}

// No account makes an order dearer, or makes any difference to its cores.
pub proof fn trade_never_pays_more(dealer: Dealer, order: Order) {
  claim if dealer.quote(order) returns trade
      and dealer.quote(Order { ..order, account: none }) returns retail {
    trade.totals.due <= retail.totals.due
      and trade.totals.core_charges == retail.totals.core_charges
      and trade.cores == retail.cores
  }
}
