// Parts that come back with their receipts, and what's refunded for them.

pub module

part refund_json, refund_rules

import json { Json }
import ./amounts { Count, Price, Quantity, TooLarge, share_in_cents }
import ./catalog { PartNumber }
import ./deposits { Deposit, unit_count, units_held, value_in_cents }
import ./ledger { Ledger, Wanted }
import ./leftovers { Left, rest_of }
import ./receipts { FeeRate, Receipt, ReceiptLine, cents_on, units_on }

pub data ReturnItem { part: PartNumber, quantity: Quantity = 1, defective: Bool = false }
pub data Return { receipt: Receipt, items: List<ReturnItem> }

pub data ReturnedLine {
  part: PartNumber,
  quantity: Quantity,
  defective: Bool,
  price: Price,
  amount: Price,       // This is for all of the units, without their core charges.
  core_charge: Price,  // This is for each unit.
  // Each unit with a core charge refunded one of these deposits, or found none open. Those for the
  // core charge itself come first, as one entry, and then the others as they were canceled.
  deposits: List<Deposit>,
  no_open_deposit: Count,
  deposit_amount: Price,  // This is for all of the deposits.
}

pub data Refund {
  lines: List<ReturnedLine>,  // There's one for each of the return's items.
  returned_parts: Price,
  returned_tax: Price,
  returned_deposits: Price,
  restocking_fee: Price,
  receipt: Receipt,  // This is what's left, for the next return.
}

pub data Outcome { refunds: List<Refund>, open_deposits: List<Deposit> }

pub type Reason = listed_twice | not_on_receipt | final_sale | too_many

// An order's returns are numbered from 1.
pub data BadReturn { number: Int, part: PartNumber, reason: Reason }

pub BadReturn is Shown {
  fn text(self) -> Text { "return {@number}: {@part} {explanation(@reason)}" }
}

table explanation(reason: Reason) -> Str {
  :listed_twice   => "is listed twice on the receipt"
  :not_on_receipt => "isn't on the receipt"
  :final_sale     => "was a final sale, and comes back only if it's defective"
  :too_many       => "has more units coming back than the receipt has"
}

// Refunds each return in turn, and charges its restocking fee.
pub fn take_back(requests: [Return], open_deposits: [Deposit], fee: FeeRate) -> Outcome
    fails BadReturn | TooLarge {
  claim if can_take_back(requests, open_deposits) { succeeds }
  claim if fails BadReturn(mistake) { mistake.is_in(requests) }
  claim if succeeds { are_refunds_for(result.refunds, requests, fee) }
  claim if succeeds {
    accounts_for_deposits(result.refunds, result.open_deposits, open_deposits)
  }

  claim if succeeds {
    deposit_cents(result.refunds) + value_in_cents(result.open_deposits)
      == value_in_cents(open_deposits)
  }

  claim if requests.is_empty() {
    succeeds and result.refunds.is_empty() and result.open_deposits == open_deposits
  }

  // The fee comes last, so that waiving it can't change a refusal or anything that's paid back.
  claim succeeds == (refund_in_full(requests, open_deposits) returns _)
  claim if succeeds and refund_in_full(requests, open_deposits) returns full {
    result.open_deposits == full.open_deposits
      and credit_cents(result.refunds) == credit_cents(full.refunds)
  }

  var outcome = refund_in_full(requests, open_deposits)
  charge_fees(edit outcome.refunds, fee)
  outcome
}

fn charge_fees(edit refunds: [Refund], fee: FeeRate) {
  proved require every given in refunds {
    given.returned_parts.units == given.lines.sum(line => line.amount.units)
  }

  claim never panics
  claim succeeds
  claim every at, given in refunds {
    given.has_fee(fee)
      and given == Refund { ..(old refunds)[at], restocking_fee: given.restocking_fee }
  }

  for edit given in refunds {
    restocked = amounts.total(given.lines, line => if line.defective { 0 } else { line.amount })
    given.restocking_fee = amounts.percent_of(restocked, fee)
  }
}

// The returns share the open deposits, so none is refunded twice.
fn refund_in_full(requests: [Return], open_deposits: [Deposit]) -> Outcome {
  claim if succeeds { are_refunds_for(result.refunds, requests, fee: 0) }

  // Most orders have no returns, and a ledger would double the time for one with many deposits.
  if requests.is_empty() { return Outcome { refunds: [], open_deposits } }

  var ledger = Ledger(open_deposits), refunds = List<Refund>()
  for at, request in requests {
    invariant refunds.size == at and every done, given in refunds {
      requests[done].is_allowed() and given.answers(requests[done]) and given.has_fee(0)
    }

    invariant deposit_cents(refunds) + ledger.open_cents() == value_in_cents(open_deposits)
    invariant every given in refunds { misses_no_deposit(given.lines, ledger) }
    invariant every part: PartNumber {
      every amount: Price {
        deposits_refunded(refunds, part, amount) + ledger.open_units(part, amount)
          == units_held(open_deposits, part, amount)
      }
    }

    refunds.push(refund(request, at + 1, edit ledger))
  }

  remaining = ledger.remaining()
  proof deposits.each_deposit_is_held(remaining)
  Outcome { refunds, open_deposits: remaining }
}

fn refund(request: Return, number: Int, edit ledger: Ledger) -> Refund {
  claim if fails BadReturn(mistake) {
    mistake.number == number and request.has_mistake(mistake.part, mistake.reason)
  }

  claim if fails TooLarge(_) {
    max(cents_on(request.receipt.lines), (old ledger).open_cents()) > Int.max_value()
  }

  claim if succeeds {
    request.is_allowed() and result.answers(request) and result.has_fee(0)
  }

  claim if succeeds { were_canceled(result.lines, old ledger, ledger) }

  receipt = request.receipt
  value = receipt.value()
  (lines, lines_left) = take_items(request, number, edit ledger)
  parts = amounts.total(lines, line => line.amount)
  tax = tax_share(receipt.tax, parts, value)
  Refund {
    returned_parts: parts,
    returned_tax: tax,
    returned_deposits: amounts.total(lines, line => line.deposit_amount),
    restocking_fee: 0,
    lines,
    receipt: Receipt { lines: lines_left, tax: receipt.tax - tax },
  }
}

// The last units take all of the tax that's left, so no cent is lost to rounding.
fn tax_share(tax: Price, returned: Price, value: Price) -> Price {
  require returned <= value
  claim result.units == tax_cents(tax.units, returned.units, value.units) and result <= tax

  if value == 0 { return 0 }
  tax.mul_div(returned.units, value.units, :half_up) else never
}

// Returns the lines that came back, and those that stay on the receipt.
fn take_items(
  request: Return,
  number: Int,
  edit ledger: Ledger,
) -> (List<ReturnedLine>, List<ReceiptLine>) {
  claim if fails BadReturn(mistake) {
    mistake.number == number and request.has_mistake(mistake.part, mistake.reason)
  }

  claim if fails TooLarge(_) {
    max(cents_on(request.receipt.lines), (old ledger).open_cents()) > Int.max_value()
  }

  claim if succeeds { request.is_allowed() }
  claim if succeeds { are_lines_for(result.0, request.items, request.receipt) }
  claim if succeeds { divides(request.receipt, result.0, result.1) }
  claim if succeeds { were_canceled(result.0, old ledger, ledger) }

  positions = positions_by_part(request.receipt.lines, number)

  var returned = List<ReturnedLine>()
  var unreturned = leftovers.untouched(request.receipt.lines)
  for at, item in request.items {
    spec lines = request.receipt.lines

    invariant unreturned.size == lines.size
      and every place, left in unreturned { left.entry == lines[place] }
    invariant every left in unreturned {
      left.count + units_asked(request.items[..at], left.entry.part) == left.entry.quantity
    }

    invariant every done in request.items[..at] {
      positions.has(done.part) and (done.defective or not lines[positions[done.part]].final_sale)
    }

    invariant are_lines_for(returned, request.items[..at], request.receipt)
    invariant returned.sum(line => line.amount.units) + cents_left(unreturned) == cents_on(lines)
    invariant every part: PartNumber {
      units_returned(returned, part) == units_asked(request.items[..at], part)
    }

    invariant every part: PartNumber {
      units_returned(returned, part) + units_left(unreturned, part) == units_on(lines, part)
    }

    invariant were_canceled(returned, old ledger, ledger)

    part = item.part
    position = positions.get(part) else fail BadReturn { number, part, reason: :not_on_receipt }
    edit left = unreturned[position]
    if left.entry.final_sale and not item.defective {
      fail BadReturn { number, part, reason: :final_sale }
    }

    if item.quantity > left.count { fail BadReturn { number, part, reason: :too_many } }
    left.count -= item.quantity
    returned.push(returned_line(item, left.entry, edit ledger))
  }

  proof no_line_is_dropped(unreturned)
  (returned, leftovers.remaining(unreturned))
}

fn positions_by_part(lines: [ReceiptLine], number: Int) -> Map<PartNumber, Size> {
  claim if fails BadReturn(mistake) {
    mistake.number == number
      and mistake.reason == :listed_twice
      and is_listed_twice(lines, mistake.part)
  }

  claim if succeeds {
    every at, line in lines { result.get(line.part) == at }
  }

  claim if succeeds {
    every part, at in result {
      at < lines.size and lines[at].part == part and units_on(lines, part) == lines[at].quantity
    }
  }

  var positions = Map<PartNumber, Size>()
  for at, line in lines {
    invariant every done in 0..at { positions.get(lines[done].part) == done }
    invariant every part, done in positions { done < at and lines[done].part == part }

    if positions.has(line.part) {
      fail BadReturn { number, part: line.part, reason: :listed_twice }
    }

    positions[line.part] = at
  }

  positions
}

fn returned_line(item: ReturnItem, sold: ReceiptLine, edit ledger: Ledger) -> ReturnedLine {
  claim if fails {
    max(sold.price.units * item.quantity, (old ledger).open_cents()) > Int.max_value()
  }

  claim if succeeds and item.part == sold.part { result.is_for(item, sold) }
  claim if succeeds { were_canceled([result], old ledger, ledger) }

  charged = if sold.core_charge > 0 { item.quantity } else { 0 }
  var refunded = ledger.cancel(Wanted { part: item.part, amount: sold.core_charge }, charged)
  matched = refunded.sum(deposit => deposit.quantity)
  proof deposits.equal_deposits_add_up(refunded, item.part, sold.core_charge)

  // The JSON only counts these, so a line with several entries wouldn't read back the same.
  if refunded.size > 1 { refunded = [Deposit { ..refunded[0], quantity: matched }] }
  if matched < charged {
    others = ledger.cancel(Wanted { part: item.part }, charged - matched)
    proof deposits.each_deposit_is_held(others)
    refunded.append(others)
  }

  ReturnedLine {
    part: item.part,
    quantity: item.quantity,
    defective: item.defective,
    price: sold.price,
    amount: amounts.multiply(sold.price, item.quantity),
    core_charge: sold.core_charge,
    no_open_deposit: charged - refunded.sum(deposit => deposit.quantity),
    deposit_amount: deposits.total_value(refunded),
    deposits: refunded,
  }
}
