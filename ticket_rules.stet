// The terms that the claims about a ticket use, and the rules that follow from them.
part of counter

// The line sells a current part between its floor and retail, with the catalog's description and
// core charge.
pub spec fn Dealer.is_fair(self, line: Line) -> Bool {
  part = @catalog.parts.get(line.part) else return false
  line.description == part.description
    and line.core_charge == part.core_charge
    and line.price.retail.units == @pricing.retail_cents(part)
    and part.cost <= line.price.charged <= line.price.retail
    and keeps_margin(line.price.charged.units, part.cost, @pricing.required_margin(part))
    and line.amount == line.price.charged * line.quantity
}

// A retail customer needs no account.
spec fn Dealer.serves(self, account: Text?) -> Bool {
  name = account else return true
  @accounts.has(name)
}

spec fn Dealer.is_exempt(self, account: Text?) -> Bool {
  account is some(name) and @accounts.has(name) and @accounts[name].tax_exempt
}

spec fn Dealer.has_free_returns(self, account: Text?) -> Bool {
  account is some(name) and @accounts.has(name) and @accounts[name].free_returns
}

spec fn Dealer.fee_rate(self, account: Text?) -> FeeRate {
  if @has_free_returns(account) { 0 } else { @return_terms.restocking_fee }
}

spec fn Dealer.agreement_of(self, account: Text?) -> Agreement? {
  if account is some(name) and @accounts.has(name) { @accounts[name].agreement } else { none }
}

// The line has the price that this agreement and any special give its part, and the true reason.
pub spec fn Dealer.is_as_agreed(self, line: Line, agreement: Agreement?) -> Bool {
  part = @catalog.parts.get(line.part) else return false
  special = @specials.get(line.part)
  line.price.charged.units == @pricing.charged_cents(part, agreement, special)
    and @pricing.has_true_basis(line.price, part, agreement, special)
}

// The receipt has each line as it was charged, and marks just those in a final-sale category.
pub spec fn Dealer.is_receipt_for(self, receipt: [ReceiptLine], lines: [Line]) -> Bool {
  opaque
  receipt.size == lines.size and every at, sold in receipt {
    sold.part == lines[at].part
      and sold.quantity == lines[at].quantity
      and sold.price == lines[at].price.charged
      and sold.core_charge == lines[at].core_charge
      and @catalog.parts.get(sold.part) is some(part)
      and sold.final_sale
        == (any category in @return_terms.final_sale { part.category == category })
  }
}

pub spec fn units_sold(lines: [Line], number: PartNumber) -> Int {
  lines.sum(line => if line.part == number { line.quantity } else { 0 })
}

// The part numbers only rise, so no part has two lines.
pub spec fn has_one_line_per_part(lines: [Line]) -> Bool {
  every at, line in lines {
    every earlier in 0..at { lines[earlier].part < line.part }
  }
}

pub spec fn Ticket.adds_up(self) -> Bool {
  @totals.parts == @lines.sum(line => line.amount)
    and @totals.core_charges.units == @lines.sum(line => line.core_charge.units * line.quantity)
    and @totals.core_credits.units == deposits.refund_in_cents(@cores.credits)
    and @totals.returned_parts.units == @returns.sum(refund => refund.returned_parts.units)
    and @totals.returned_tax.units == @returns.sum(refund => refund.returned_tax.units)
    and @totals.returned_deposits.units == refunds.deposit_cents(@returns)
    and @totals.restocking_fee.units == refunds.fee_cents(@returns)
    and @totals.due
      == @totals.parts
        + @totals.freight
        + @totals.tax
        + @totals.core_charges
        - @totals.core_credits
        - @totals.returned_parts
        - @totals.returned_tax
        - @totals.returned_deposits
        + @totals.restocking_fee
}

spec fn Dealer.core_cents(self, items: [Item]) -> Int {
  items.sum(item => {
    if @catalog.parts.get(item.part) is some(part) {
      part.core_charge.units * item.quantity
    } else {
      0
    }
  })
}

// How many deposits of this amount the items add for a part.
spec fn Dealer.units_charged(self, items: [Item], part: PartNumber, amount: Price) -> Int {
  if amount > 0 and @catalog.parts.get(part)?.core_charge == amount {
    catalog.quantity_of(items, part)
  } else {
    0
  }
}

// What a customer with no account pays for the items.
spec fn Dealer.walk_in_cents(self, items: [Item]) -> Int {
  items.sum(item => {
    if @catalog.parts.get(item.part) is some(part) {
      @pricing.charged_cents(part, none, @specials.get(item.part)) * item.quantity
    } else {
      0
    }
  })
}

// A retail customer's lines come to exactly the walk-in price, and nobody's come to more.
spec fn Dealer.is_within_retail(self, lines: [Line], items: [Item], is_retail: Bool) -> Bool {
  cents = lines.sum(line => line.amount.units)
  cents <= @walk_in_cents(items) and if is_retail { cents == @walk_in_cents(items) }
}

spec fn Tax.cents_on(self, parts_cents: Int, freight: Price) -> Int {
  share_in_cents(parts_cents + (if @on_freight { freight.units } else { 0 }), @rate)
}

spec fn Dealer.parts_cents(self, items: [Item], agreement: Agreement?) -> Int {
  items.sum(item => {
    if @catalog.parts.get(item.part) is some(part) {
      @pricing.charged_cents(part, agreement, @specials.get(item.part)) * item.quantity
    } else {
      0
    }
  })
}

// What an order comes to before its returns and core credits, if `items` are its current parts.
spec fn Dealer.charges_cents(self, items: [Item], account: Text?, freight: Price) -> Int {
  parts = @parts_cents(items, @agreement_of(account))
  tax = if @is_exempt(account) { 0 } else { @tax.cents_on(parts, freight) }
  parts + freight.units + tax + @core_cents(items)
}

// Each line shows its retail price, so that has to fit even if the customer pays less.
spec fn Dealer.has_retail_prices(self, items: [Item]) -> Bool {
  every item in items {
    @catalog.parts.get(item.part) is some(part) and @pricing.retail_cents(part) <= Int.max_value()
  }
}

spec fn Dealer.lacks_cost(self, number: PartNumber) -> Bool {
  @catalog.parts.get(number) is some(part) and part.cost == 0
}

spec fn Dealer.has_costs(self, items: [Item]) -> Bool {
  every item in items { not @lacks_cost(item.part) }
}

spec fn Dealer.is_first_without_cost(self, number: PartNumber, items: [Item]) -> Bool {
  @lacks_cost(number)
    and (any item in items { item.part == number })
    and every item in items { number <= item.part or not @lacks_cost(item.part) }
}

// An order for known numbers with good returns is priced, unless it would sell a part that costs 0,
// or something in it is too large to work out.
pub proof fn good_order_is_priced(dealer: Dealer, order: Order) {
  require dealer.serves(order.account), dealer.catalog.can_supply(order.items)
  require refunds.can_take_back(order.returns, order.open_deposits)

  spec fee = dealer.fee_rate(order.account)
  claim not refunds.take_back(order.returns, order.open_deposits, fee) fails
  claim if dealer.quote(order) fails
      and refunds.take_back(order.returns, order.open_deposits, fee) returns returned {
    items = dealer.catalog.resolve(order.items).items
    not deposits.can_settle(dealer.all_deposits(returned.open_deposits, items), order.cores)
      or not dealer.has_costs(items)
      or not dealer.has_retail_prices(items)
      or dealer.charges_cents(items, order.account, order.freight)
          + refunds.fee_cents(returned.refunds)
        > Int.max_value()
      or deposits.value_in_cents(returned.open_deposits)
          + dealer.core_cents(items)
          + refunds.credit_cents(returned.refunds)
        > Int.max_value()
  }
}

// An order that's priced at retail is refused with an account only if there's no such account.
pub proof fn trade_is_never_turned_away(dealer: Dealer, order: Order) {
  claim if dealer.quote(Order { ..order, account: none }) returns _ and dealer.quote(order) fails {
    not dealer.serves(order.account)
  }

  refunds.fee_changes_nothing_else(order.returns, order.open_deposits, dealer.fee_rate(none))
  if dealer.catalog.resolve(order.items) returns resolution {
    trade_charges_are_no_more(dealer, resolution.items, order.account, order.freight)
  }
}

proof fn trade_charges_are_no_more(dealer: Dealer, items: [Item], account: Text?, freight: Price) {
  claim dealer.charges_cents(items, account, freight) <= dealer.charges_cents(items, none, freight)

  prove 0 <= dealer.parts_cents(items, dealer.agreement_of(account))
  prove dealer.parts_cents(items, dealer.agreement_of(account)) <= dealer.parts_cents(items, none)
}

// No account makes an order dearer, or makes any difference to its cores.
pub proof fn trade_never_pays_more(dealer: Dealer, order: Order) {
  claim if dealer.quote(order) returns trade
      and dealer.quote(Order { ..order, account: none }) returns retail {
    trade.totals.due <= retail.totals.due
      and trade.totals.core_charges == retail.totals.core_charges
      and trade.cores == retail.cores
  }

  // That holds for each part too, even where a retail customer pays less than the retail price.
  claim if dealer.quote(order) returns trade
      and dealer.quote(Order { ..order, account: none }) returns retail {
    every line in trade.lines {
      every walk_in in retail.lines {
        if line.part == walk_in.part { line.price.charged <= walk_in.price.charged }
      }
    }
  }

  refunds.fee_changes_nothing_else(order.returns, order.open_deposits, dealer.fee_rate(none))
}

// A walk-in customer who pays more than was advertised is always told why.
pub proof fn no_special_is_missed_in_silence(dealer: Dealer, order: Order) {
  require order.account is none
  claim if dealer.quote(order) returns ticket {
    every line in ticket.lines {
      if dealer.specials.get(line.part) is some(advertised) and line.price.charged > advertised {
        line.price.basis == :margin_floor
      }
    }
  }
}

// The dealers differ in nothing but their specials.
pub spec fn Dealer.has_terms_of(self, other: Dealer) -> Bool {
  identical(@catalog, other.catalog)
    and identical(@pricing, other.pricing)
    and identical(@tax, other.tax)
    and identical(@accounts, other.accounts)
    and identical(@return_terms, other.return_terms)
}

// This dealer is the other one with any number of specials added.
pub spec fn Dealer.adds_specials_to(self, other: Dealer) -> Bool {
  @has_terms_of(other) and every number, price in other.specials { @specials.get(number) == price }
}

// Adding specials makes no order dearer, and gets none refused, whoever the customer is.
pub proof fn specials_never_cost_more(before: Dealer, after: Dealer, order: Order) {
  require after.adds_specials_to(before)
  claim if before.quote(order) returns _ { not after.quote(order) fails }
  claim if before.quote(order) returns regular and after.quote(order) returns reduced {
    reduced.totals.due <= regular.totals.due
  }

  if before.catalog.resolve(order.items) returns resolution {
    special_charges_are_no_more(before, after, resolution.items, order.account, order.freight)
  }
}

proof fn special_charges_are_no_more(
  before: Dealer,
  after: Dealer,
  items: [Item],
  account: Text?,
  freight: Price,
) {
  require after.adds_specials_to(before)
  claim after.charges_cents(items, account, freight)
    <= before.charges_cents(items, account, freight)

  agreement = before.agreement_of(account)
  prove after.parts_cents(items, agreement) <= before.parts_cents(items, agreement)
}

// A part that isn't on special has the same price and basis, whatever else is on special.
pub proof fn other_parts_keep_their_prices(before: Dealer, after: Dealer, order: Order) {
  require after.has_terms_of(before), before.specials.is_empty()
  claim if before.quote(order) returns regular and after.quote(order) returns ticket {
    every line in ticket.lines {
      every usual in regular.lines {
        if line.part == usual.part and not after.specials.has(line.part) {
          line.price == usual.price
        }
      }
    }
  }
}

// Each deposit is refunded for a returned part, is refunded for a core, or stays open: one of the
// three.
pub proof fn deposit_is_refunded_once(
  dealer: Dealer,
  order: Order,
  part: PartNumber,
  amount: Price,
) {
  claim if dealer.quote(order) returns ticket {
    refunds.deposits_refunded(ticket.returns, part, amount)
        + deposits.units_refunded(ticket.cores.credits, part, amount)
        + deposits.units_held(ticket.cores.open_deposits, part, amount)
      == deposits.units_held(order.open_deposits, part, amount)
        + dealer.units_charged(dealer.catalog.resolve(order.items).items, part, amount)
  }
}

// A receipt is never worth more than was paid, and all of its tax can be refunded.
pub proof fn receipt_is_what_was_paid(dealer: Dealer, order: Order) {
  claim if dealer.quote(order) returns ticket {
    receipts.cents_on(ticket.receipt.lines) == ticket.totals.parts.units
      and ticket.receipt.tax <= ticket.totals.tax
      and ticket.receipt.has_no_stray_tax()
  }

  if dealer.quote(order) returns ticket {
    receipt_has_the_same_value(dealer, ticket.receipt.lines, ticket.lines)
  }
}

proof fn receipt_has_the_same_value(dealer: Dealer, receipt: [ReceiptLine], lines: [Line]) {
  require dealer.is_receipt_for(receipt, lines), every line in lines { dealer.is_fair(line) }
  claim receipts.cents_on(receipt) == lines.sum(line => line.amount.units)

  if lines.size > 0 {
    receipt_has_the_same_value(dealer, receipt[..lines.size - 1], lines[..lines.size - 1])
  }
}
