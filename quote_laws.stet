// The promises that compare two quotes, or that follow from the claims of `quote`.
part of counter

// An order for known numbers with good returns is priced, unless it would sell a part that costs 0,
// or something in it is too large to work out.
pub proof fn good_order_is_priced(dealer: Dealer, order: Order) {
  require dealer.serves(order.account), dealer.catalog.can_supply(order.items)
  require refunds.can_take_back(order.returns, order.open_deposits)

  spec fee = dealer.fee_rate(order.account)
  claim not refunds.take_back(order.returns, order.open_deposits, fee) fails
  claim if dealer.quote(order) fails
      and refunds.take_back(order.returns, order.open_deposits, fee) returns returned {
    items = dealer.catalog.resolve(order.items).items
    not deposits.can_settle(dealer.all_deposits(returned.open_deposits, items), order.cores)
      or not dealer.has_costs(items)
      or not dealer.has_retail_prices(items)
      or dealer.charges_cents(items, order.account, order.freight)
          + refunds.fee_cents(returned.refunds)
        > Int.max_value()
      or deposits.value_in_cents(returned.open_deposits)
          + dealer.core_cents(items)
          + refunds.credit_cents(returned.refunds)
        > Int.max_value()
  }
}

// An order that's priced at retail is refused with an account only if there's no such account.
pub proof fn trade_is_never_turned_away(dealer: Dealer, order: Order) {
  claim if dealer.quote(Order { ..order, account: none }) returns _ and dealer.quote(order) fails {
    not dealer.serves(order.account)
  }

  refunds.fee_changes_nothing_else(order.returns, order.open_deposits, dealer.fee_rate(none))
  if dealer.catalog.resolve(order.items) returns resolution {
    trade_charges_are_no_more(dealer, resolution.items, order.account, order.freight)
  }
}

proof fn trade_charges_are_no_more(dealer: Dealer, items: [Item], account: Text?, freight: Price) {
  claim 0
    <= dealer.parts_cents(items, dealer.agreement_of(account))
    <= dealer.parts_cents(items, none)
  claim dealer.charges_cents(items, account, freight) <= dealer.charges_cents(items, none, freight)
}

// No account makes an order dearer, or makes any difference to its cores.
pub proof fn trade_never_pays_more(dealer: Dealer, order: Order) {
  claim if dealer.quote(order) returns trade
      and dealer.quote(Order { ..order, account: none }) returns retail {
    trade.totals.due <= retail.totals.due
      and trade.totals.parts <= retail.totals.parts
      and trade.totals.core_charges == retail.totals.core_charges
      and trade.cores == retail.cores
  }

  // That holds for each part too, even where a retail customer pays less than the retail price.
  claim if dealer.quote(order) returns trade
      and dealer.quote(Order { ..order, account: none }) returns retail {
    every line in trade.lines {
      every walk_in in retail.lines {
        if line.part == walk_in.part { line.price.charged <= walk_in.price.charged }
      }
    }
  }

  refunds.fee_changes_nothing_else(order.returns, order.open_deposits, dealer.fee_rate(none))
  ticket_follows_steps(dealer, order)
  ticket_follows_steps(dealer, Order { ..order, account: none })
  if dealer.catalog.resolve(order.items) returns resolution {
    trade_charges_are_no_more(dealer, resolution.items, order.account, order.freight)
  }
}

// A walk-in customer who pays more than was advertised is always told why.
pub proof fn no_special_is_missed_in_silence(dealer: Dealer, order: Order) {
  require order.account is none
  claim if dealer.quote(order) returns ticket {
    every line in ticket.lines {
      if dealer.specials.get(line.part) is some(advertised) and line.price.charged > advertised {
        line.price.basis == :margin_floor
      }
    }
  }
}

// The dealers differ in nothing but their specials.
pub spec fn Dealer.has_terms_of(self, other: Dealer) -> Bool {
  identical(@catalog, other.catalog)
    and identical(@pricing, other.pricing)
    and identical(@tax, other.tax)
    and identical(@accounts, other.accounts)
    and identical(@return_terms, other.return_terms)
}

// This dealer is the other one with any number of specials added.
pub spec fn Dealer.adds_specials_to(self, other: Dealer) -> Bool {
  @has_terms_of(other) and every number, price in other.specials { @specials.get(number) == price }
}

// Adding specials makes no order dearer, and gets none refused, whoever the customer is.
pub proof fn specials_never_cost_more(before: Dealer, after: Dealer, order: Order) {
  require after.adds_specials_to(before)
  claim if before.quote(order) returns _ { not after.quote(order) fails }
  claim if before.quote(order) returns regular and after.quote(order) returns reduced {
    reduced.totals.due <= regular.totals.due
  }

  ticket_follows_steps(before, order)
  ticket_follows_steps(after, order)
  if before.catalog.resolve(order.items) returns resolution {
    special_charges_are_no_more(before, after, resolution.items, order.account, order.freight)
  }
}

proof fn special_charges_are_no_more(
  before: Dealer,
  after: Dealer,
  items: [Item],
  account: Text?,
  freight: Price,
) {
  require after.adds_specials_to(before)
  claim after.charges_cents(items, account, freight)
    <= before.charges_cents(items, account, freight)

  agreement = before.agreement_of(account)
  prove after.parts_cents(items, agreement) <= before.parts_cents(items, agreement)
}

// A part that isn't on special has the same price and basis, whatever else is on special.
pub proof fn other_parts_keep_their_prices(before: Dealer, after: Dealer, order: Order) {
  require after.has_terms_of(before), before.specials.is_empty()
  claim if before.quote(order) returns regular and after.quote(order) returns ticket {
    every line in ticket.lines {
      every usual in regular.lines {
        if line.part == usual.part and not after.specials.has(line.part) {
          line.price == usual.price
        }
      }
    }
  }
}

// Each deposit is refunded for a returned part, is refunded for a core, or stays open: one of the
// three.
pub proof fn deposit_is_refunded_once(
  dealer: Dealer,
  order: Order,
  part: PartNumber,
  amount: Price,
) {
  claim if dealer.quote(order) returns ticket {
    refunds.deposits_refunded(ticket.returns, part, amount)
        + deposits.units_refunded(ticket.cores.credits, part, amount)
        + deposits.units_held(ticket.cores.open_deposits, part, amount)
      == deposits.units_held(order.open_deposits, part, amount)
        + dealer.units_charged(dealer.catalog.resolve(order.items).items, part, amount)
  }
}

// A receipt is never worth more than was paid, and all of its tax can be refunded.
pub proof fn receipt_is_what_was_paid(dealer: Dealer, order: Order) {
  claim if dealer.quote(order) returns ticket {
    receipts.cents_on(ticket.receipt.lines) == ticket.totals.parts.units
      and ticket.receipt.tax <= ticket.totals.tax
      and ticket.receipt.has_no_stray_tax()
  }

  if dealer.quote(order) returns ticket {
    receipt_has_the_same_value(dealer, ticket.receipt.lines, ticket.lines)
  }
}

proof fn receipt_has_the_same_value(dealer: Dealer, receipt: [ReceiptLine], lines: [Line]) {
  require dealer.is_receipt_for(receipt, lines), every line in lines { dealer.is_fair(line) }
  claim receipts.cents_on(receipt) == lines.sum(line => line.amount.units)

  if lines.size > 0 {
    receipt_has_the_same_value(dealer, receipt[..lines.size - 1], lines[..lines.size - 1])
  }
}

// Which step each amount comes from. Only the laws need this, to compare two tickets.
proof fn ticket_follows_steps(dealer: Dealer, order: Order) {
  claim if dealer.quote(order) returns ticket {
    dealer.catalog.resolve(order.items) returns resolution
      and refunds.take_back(
        order.returns,
        order.open_deposits,
        dealer.fee_rate(order.account),
      ) returns returned
      and ticket.totals.parts.units
        == dealer.parts_cents(resolution.items, dealer.agreement_of(order.account))
      and ticket.totals.core_charges.units == dealer.core_cents(resolution.items)
      and ticket.returns == returned.refunds
      and ticket.cores == deposits.settle(
        dealer.catalog,
        dealer.all_deposits(returned.open_deposits, resolution.items),
        order.cores,
      )
  }

  unfold Dealer.quote
}
