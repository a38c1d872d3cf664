// The terms that the claims about returns use, and the rules about fees and split returns.
part of refunds

spec fn units_asked(items: [ReturnItem], part: PartNumber) -> Int {
  items.sum(item => if item.part == part { item.quantity } else { 0 })
}

pub spec fn units_returned(lines: [ReturnedLine], part: PartNumber) -> Int {
  lines.sum(line => if line.part == part { line.quantity } else { 0 })
}

spec fn cents_left(lines: [Left<ReceiptLine>]) -> Int {
  lines.sum(left => left.entry.price.units * left.count)
}

spec fn units_left(lines: [Left<ReceiptLine>], part: PartNumber) -> Int {
  lines.sum(left => if left.entry.part == part { left.count } else { 0 })
}

// Leaving out the lines that are used up changes no total.
proof fn no_line_is_dropped(lines: [Left<ReceiptLine>]) {
  claim cents_on(rest_of(lines)) == cents_left(lines)
  claim every part: PartNumber { units_on(rest_of(lines), part) == units_left(lines, part) }

  if lines.size > 0 { no_line_is_dropped(lines[..lines.size - 1]) }
}

spec fn is_listed_twice(lines: [ReceiptLine], part: PartNumber) -> Bool {
  any at, line in lines {
    line.part == part and any earlier in 0..at { lines[earlier].part == part }
  }
}

// The return really has this mistake.
pub spec fn Return.has_mistake(self, part: PartNumber, reason: Reason) -> Bool {
  lines = @receipt.lines
  match reason {
    :listed_twice => is_listed_twice(lines, part)
    :not_on_receipt => (any item in @items { item.part == part })
      and every line in lines { line.part != part }
    :final_sale => (any item in @items { item.part == part and not item.defective })
      and any line in lines { line.part == part and line.final_sale }
    :too_many => units_asked(@items, part) > units_on(lines, part)
  }
}

pub spec fn Return.is_allowed(self) -> Bool {
  every part: PartNumber {
    every reason: Reason { not @has_mistake(part, reason) }
  }
}

pub spec fn BadReturn.is_in(self, requests: [Return]) -> Bool {
  1 <= @number <= requests.size and requests[@number - 1].has_mistake(@part, @reason)
}

// No return has a mistake, and neither a receipt nor the deposits are too large to add up.
pub spec fn can_take_back(requests: [Return], open_deposits: [Deposit]) -> Bool {
  opaque
  every request in requests {
    request.is_allowed()
      and cents_on(request.receipt.lines) <= Int.max_value()
      and value_in_cents(open_deposits) <= Int.max_value()
  }
}

// The line is this item, at the price and the core charge that it was sold for.
spec fn ReturnedLine.is_for(self, item: ReturnItem, sold: ReceiptLine) -> Bool {
  @part == item.part
    and @part == sold.part
    and @quantity == item.quantity
    and @defective == item.defective
    and @price == sold.price
    and @amount.units == sold.price.units * item.quantity
    and @core_charge == sold.core_charge
    and unit_count(@deposits) + @no_open_deposit
      == (if sold.core_charge > 0 { item.quantity } else { 0 })
    and (every deposit in @deposits { deposit.part == @part })
    and @deposit_amount.units == value_in_cents(@deposits)
}

spec fn ReturnedLine.took_only_own_amount(self) -> Bool {
  every deposit in @deposits { deposit.amount == @core_charge }
}

spec fn are_lines_for(lines: [ReturnedLine], items: [ReturnItem], receipt: Receipt) -> Bool {
  lines.size == items.size and every at, line in lines {
    any sold in receipt.lines { line.is_for(items[at], sold) }
  }
}

// Every unit and every cent of the receipt either came back or is left, on the same terms.
spec fn divides(receipt: Receipt, returned: [ReturnedLine], left: [ReceiptLine]) -> Bool {
  returned.sum(line => line.amount.units) + cents_on(left) == cents_on(receipt.lines)
    and (every part: PartNumber {
      units_returned(returned, part) + units_on(left, part) == units_on(receipt.lines, part)
    })
    and every line in left {
      any sold in receipt.lines { line == ReceiptLine { ..sold, quantity: line.quantity } }
    }
}

// To the nearest cent, with half a cent rounded up.
spec fn tax_cents(tax: Int, returned: Int, value: Int) -> Int {
  if value == 0 { 0 } else { (2 * tax * returned + value) / (2 * value) }
}

// The refund is what the receipt says for these items. Nothing but the return decides it.
pub spec fn Refund.answers(self, request: Return) -> Bool {
  brought = request.receipt
  are_lines_for(@lines, request.items, brought)
    and divides(brought, @lines, @receipt.lines)
    and @returned_parts.units == @lines.sum(line => line.amount.units)
    and @returned_deposits.units == @lines.sum(line => line.deposit_amount.units)
    and @returned_tax.units
      == tax_cents(brought.tax.units, @returned_parts.units, cents_on(brought.lines))
    and @returned_tax.units + @receipt.tax.units == brought.tax.units
}

pub spec fn Refund.has_fee(self, fee: FeeRate) -> Bool {
  restocked = @lines.sum(line => if line.defective { 0 } else { line.amount.units })
  @restocking_fee.units == share_in_cents(restocked, fee)
}

pub spec fn are_refunds_for(refunds: [Refund], requests: [Return], fee: FeeRate) -> Bool {
  opaque
  refunds.size == requests.size and every at, given in refunds {
    requests[at].is_allowed() and given.answers(requests[at]) and given.has_fee(fee)
  }
}

spec fn deposits_in(lines: [ReturnedLine], part: PartNumber, amount: Price) -> Int {
  lines.sum(line => units_held(line.deposits, part, amount))
}

// How many deposits with this part and amount were refunded for returned parts.
pub spec fn deposits_refunded(refunds: [Refund], part: PartNumber, amount: Price) -> Int {
  refunds.sum(given => deposits_in(given.lines, part, amount))
}

// A part is said to have no open deposit only if none is left on it, and takes one of another
// amount only if none of its own is left.
spec fn misses_no_deposit(lines: [ReturnedLine], ledger: Ledger) -> Bool {
  every line in lines {
    (line.no_open_deposit == 0 or ledger.has_none(Wanted { part: line.part }))
      and (line.took_only_own_amount() or ledger.open_units(line.part, line.core_charge) == 0)
  }
}

// The ledger lost just the deposits that these lines refund.
spec fn were_canceled(lines: [ReturnedLine], before: Ledger, after: Ledger) -> Bool {
  lines.sum(line => line.deposit_amount.units) + after.open_cents() == before.open_cents()
    and misses_no_deposit(lines, after)
    and every part: PartNumber {
      every amount: Price {
        deposits_in(lines, part, amount) + after.open_units(part, amount)
            == before.open_units(part, amount)
          and after.open_units(part, amount) <= before.open_units(part, amount)
      }
    }
}

// Each deposit is refunded once, at its own amount, or stays open, and then no unit of its part is
// said to have no open deposit, and no unit with that core charge took another amount.
pub spec fn accounts_for_deposits(refunds: [Refund], left: [Deposit], before: [Deposit]) -> Bool {
  opaque
  (every part: PartNumber {
    every amount: Price {
      deposits_refunded(refunds, part, amount) + units_held(left, part, amount)
        == units_held(before, part, amount)
    }
  })
    and every given in refunds {
      every line in given.lines {
        (line.no_open_deposit == 0 or every open in left { open.part != line.part })
          and (line.took_only_own_amount() or units_held(left, line.part, line.core_charge) == 0)
      }
    }
}

// What the refunds pay back, before their fees.
pub spec fn credit_cents(refunds: [Refund]) -> Int {
  refunds.sum(given => given.returned_parts.units)
    + refunds.sum(given => given.returned_tax.units)
    + deposit_cents(refunds)
}

pub spec fn deposit_cents(refunds: [Refund]) -> Int {
  refunds.sum(given => given.returned_deposits.units)
}

pub spec fn fee_cents(refunds: [Refund]) -> Int { refunds.sum(given => given.restocking_fee.units) }

// The fee changes neither whether returns are accepted, nor what they pay back, nor the deposits
// that stay open.
pub proof fn fee_changes_nothing_else(requests: [Return], open_deposits: [Deposit], fee: FeeRate) {
  claim (take_back(requests, open_deposits, fee) returns _)
    == (take_back(requests, open_deposits, 0) returns _)
  claim if take_back(requests, open_deposits, fee) returns charged
      and take_back(requests, open_deposits, 0) returns waived {
    waived.open_deposits == charged.open_deposits
      and credit_cents(waived.refunds) == credit_cents(charged.refunds)
      and fee_cents(waived.refunds) == 0
  }
}

// The receipt to bring after these refunds.
spec fn latest_receipt(first: Receipt, refunds: [Refund]) -> Receipt {
  if refunds.last() is some(last) { last.receipt } else { first }
}

// However the returns are split, what's been refunded and what's left add up to the first receipt.
// So it's never more than that, and once no line is left, it's exactly that.
pub proof fn split_returns_add_up(first: Receipt, requests: [Return], refunds: [Refund]) {
  require first.has_no_stray_tax(), refunds.size == requests.size
  require every at, given in refunds {
    given.answers(requests[at]) and requests[at].receipt == latest_receipt(first, refunds[..at])
  }

  spec left = latest_receipt(first, refunds)
  claim every part: PartNumber {
    refunds.sum(given => units_returned(given.lines, part)) + units_on(left.lines, part)
      == units_on(first.lines, part)
  }

  claim refunds.sum(given => given.returned_parts.units) + cents_on(left.lines)
    == cents_on(first.lines)
  claim refunds.sum(given => given.returned_tax.units) + left.tax.units == first.tax.units
  claim left.has_no_stray_tax()
  claim if left.lines.is_empty() { left.tax == 0 }

  if refunds.size > 0 {
    last = refunds.size - 1
    split_returns_add_up(first, requests[..last], refunds[..last])
  }
}
