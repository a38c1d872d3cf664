// The terms that the claims about a ticket use.
part of counter

// The line sells a current part between its floor and retail, with the catalog's description and
// core charge.
pub spec fn Dealer.is_fair(self, line: Line) -> Bool {
  part = @catalog.parts.get(line.part) else return false
  line.description == part.description
    and line.core_charge == part.core_charge
    and line.price.retail.units == @pricing.retail_cents(part)
    and part.cost <= line.price.charged <= line.price.retail
    and keeps_margin(line.price.charged.units, part.cost, @pricing.required_margin(part))
    and line.amount == line.price.charged * line.quantity
}

// A retail customer needs no account.
spec fn Dealer.serves(self, account: Text?) -> Bool {
  name = account else return true
  @accounts.has(name)
}

spec fn Dealer.is_exempt(self, account: Text?) -> Bool {
  account is some(name) and @accounts.has(name) and @accounts[name].tax_exempt
}

spec fn Dealer.has_free_returns(self, account: Text?) -> Bool {
  account is some(name) and @accounts.has(name) and @accounts[name].free_returns
}

spec fn Dealer.fee_rate(self, account: Text?) -> FeeRate {
  if @has_free_returns(account) { 0 } else { @return_terms.restocking_fee }
}

spec fn Dealer.agreement_of(self, account: Text?) -> Agreement? {
  if account is some(name) and @accounts.has(name) { @accounts[name].agreement } else { none }
}

// The line has the price that this agreement and any special give its part, and the true reason.
pub spec fn Dealer.is_as_agreed(self, line: Line, agreement: Agreement?) -> Bool {
  part = @catalog.parts.get(line.part) else return false
  special = @specials.get(line.part)
  line.price.charged.units == @pricing.charged_cents(part, agreement, special)
    and @pricing.has_true_basis(line.price, part, agreement, special)
}

// The receipt has each line as it was charged, and marks just those in a final-sale category.
pub spec fn Dealer.is_receipt_for(self, receipt: [ReceiptLine], lines: [Line]) -> Bool {
  opaque
  receipt.size == lines.size and every at, sold in receipt {
    sold.part == lines[at].part
      and sold.quantity == lines[at].quantity
      and sold.price == lines[at].price.charged
      and sold.core_charge == lines[at].core_charge
      and @catalog.parts.get(sold.part) is some(part)
      and sold.final_sale
        == (any category in @return_terms.final_sale { part.category == category })
  }
}

pub spec fn units_sold(lines: [Line], number: PartNumber) -> Int {
  lines.sum(line => if line.part == number { line.quantity } else { 0 })
}

// The part numbers only rise, so no part has two lines.
pub spec fn has_one_line_per_part(lines: [Line]) -> Bool {
  every at, line in lines {
    every earlier in 0..at { lines[earlier].part < line.part }
  }
}

pub spec fn Ticket.adds_up(self) -> Bool {
  @totals.parts == @lines.sum(line => line.amount)
    and @totals.core_charges.units == @lines.sum(line => line.core_charge.units * line.quantity)
    and @totals.core_credits.units == deposits.refund_in_cents(@cores.credits)
    and @totals.returned_parts.units == @returns.sum(refund => refund.returned_parts.units)
    and @totals.returned_tax.units == @returns.sum(refund => refund.returned_tax.units)
    and @totals.returned_deposits.units == refunds.deposit_cents(@returns)
    and @totals.restocking_fee.units == refunds.fee_cents(@returns)
    and @totals.due
      == @totals.parts
        + @totals.freight
        + @totals.tax
        + @totals.core_charges
        - @totals.core_credits
        - @totals.returned_parts
        - @totals.returned_tax
        - @totals.returned_deposits
        + @totals.restocking_fee
}

spec fn Dealer.core_cents(self, items: [Item]) -> Int {
  items.sum(item => {
    if @catalog.parts.get(item.part) is some(part) {
      part.core_charge.units * item.quantity
    } else {
      0
    }
  })
}

// How many deposits of this amount the items add for a part.
spec fn Dealer.units_charged(self, items: [Item], part: PartNumber, amount: Price) -> Int {
  if amount > 0 and @catalog.parts.get(part)?.core_charge == amount {
    catalog.quantity_of(items, part)
  } else {
    0
  }
}

spec fn Tax.cents_on(self, parts_cents: Int, freight: Price) -> Int {
  share_in_cents(parts_cents + (if @on_freight { freight.units } else { 0 }), @rate)
}

spec fn Dealer.tax_cents(self, account: Text?, parts_cents: Int, freight: Price) -> Int {
  if @is_exempt(account) { 0 } else { @tax.cents_on(parts_cents, freight) }
}

spec fn Dealer.parts_cents(self, items: [Item], agreement: Agreement?) -> Int {
  items.sum(item => {
    if @catalog.parts.get(item.part) is some(part) {
      @pricing.charged_cents(part, agreement, @specials.get(item.part)) * item.quantity
    } else {
      0
    }
  })
}

// What an order comes to before its returns and core credits, if `items` are its current parts.
spec fn Dealer.charges_cents(self, items: [Item], account: Text?, freight: Price) -> Int {
  parts = @parts_cents(items, @agreement_of(account))
  parts + freight.units + @tax_cents(account, parts, freight) + @core_cents(items)
}

// Each line shows its retail price, so that has to fit even if the customer pays less.
spec fn Dealer.has_retail_prices(self, items: [Item]) -> Bool {
  every item in items {
    @catalog.parts.get(item.part) is some(part) and @pricing.retail_cents(part) <= Int.max_value()
  }
}

spec fn Dealer.lacks_cost(self, number: PartNumber) -> Bool {
  @catalog.parts.get(number) is some(part) and part.cost == 0
}

spec fn Dealer.has_costs(self, items: [Item]) -> Bool {
  every item in items { not @lacks_cost(item.part) }
}

spec fn Dealer.is_first_without_cost(self, number: PartNumber, items: [Item]) -> Bool {
  @lacks_cost(number)
    and (any item in items { item.part == number })
    and every item in items { number <= item.part or not @lacks_cost(item.part) }
}
