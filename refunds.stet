// Parts that come back with their receipts, and what's refunded for them.

pub module

import ./amounts { Count, Price, Quantity, TooLarge }
import ./catalog { PartNumber }
import ./deposits { Deposit }
import ./ledger { Ledger }
import ./receipts { FeeRate, Receipt, ReceiptLine }

pub data ReturnItem { part: PartNumber, quantity: Quantity = 1, defective: Bool = false }
pub data Return { receipt: Receipt, items: List<ReturnItem> }

pub data ReturnedLine {
  part: PartNumber,
  quantity: Quantity,
  defective: Bool,
  price: Price,
  amount: Price,       // This is for all of the units, without their core charges.
  core_charge: Price,  // This is for each unit.
  // Each unit with a core charge is counted in one of these two.
  deposits_refunded: Count,
  no_open_deposit: Count,
  deposit_amount: Price,  // This is for all of the deposits that were refunded.
}

pub data Refund {
  lines: List<ReturnedLine>,  // There's one for each of the return's items.
  returned_parts: Price,
  returned_tax: Price,
  returned_deposits: Price,
  restocking_fee: Price,
  receipt: Receipt,  // This is what's left, for the next return.
}

pub data Outcome { refunds: List<Refund>, open_deposits: List<Deposit> }

pub type Reason = listed_twice | not_on_receipt | final_sale | too_many

// An order's returns are numbered from 1.
pub data BadReturn { number: Int, part: PartNumber, reason: Reason }

pub BadReturn is Shown {
  fn text(self) -> Text { "return {@number}: {@part} {explanation(@reason)}" }
}

table explanation(reason: Reason) -> Str {
  :listed_twice   => "is listed twice on the receipt"
  :not_on_receipt => "isn't on the receipt"
  :final_sale     => "was a final sale, and comes back only if it's defective"
  :too_many       => "has more units coming back than the receipt has"
}

// Refunds each return in turn. They share the open deposits, so none is refunded twice.
pub fn take_back(requests: [Return], open_deposits: [Deposit], fee: FeeRate) -> Outcome
    fails BadReturn | TooLarge {
  // Most orders have no returns, and a ledger would double the time for one with many deposits.
  if requests.is_empty() { return Outcome { refunds: [], open_deposits } }

  var ledger = Ledger(open_deposits), refunds = List<Refund>()
  for at, request in requests { refunds.push(refund(request, at + 1, fee, edit ledger)) }
  Outcome { refunds, open_deposits: ledger.remaining() }
}

pub fn Outcome.waive_fees(edit self) {
  for edit given in @refunds { given.restocking_fee = 0 }
}

fn refund(request: Return, number: Int, fee: FeeRate, edit ledger: Ledger) -> Refund {
  receipt = request.receipt
  value = receipt.value()
  (lines, lines_left) = take_items(request, number, edit ledger)
  parts = amounts.total(lines, line => line.amount)
  tax = tax_share(receipt.tax, parts, value)
  restocked = amounts.total(lines, line => if line.defective { 0 } else { line.amount })
  Refund {
    returned_parts: parts,
    returned_tax: tax,
    returned_deposits: amounts.total(lines, line => line.deposit_amount),
    restocking_fee: amounts.percent_of(restocked, fee),
    lines,
    receipt: Receipt { lines: lines_left, tax: receipt.tax - tax },
  }
}

// The last units take all of the tax that's left, so no cent is lost to rounding.
fn tax_share(tax: Price, returned: Price, value: Price) -> Price {
  require returned <= value

  if value == 0 { return 0 }
  tax.mul_div(returned.units, value.units, :half_up) else never
}

// How many of a line's units haven't come back yet.
type Left { line: ReceiptLine, count: Count }

// Returns the lines that came back, and those that stay on the receipt.
fn take_items(
  request: Return,
  number: Int,
  edit ledger: Ledger,
) -> (List<ReturnedLine>, List<ReceiptLine>) {
  positions = positions_by_part(request.receipt.lines, number)

  var returned = List<ReturnedLine>()
  var stock = request.receipt.lines.map(line => Left { line, count: line.quantity })
  for item in request.items {
    part = item.part
    position = positions.get(part) else fail BadReturn { number, part, reason: :not_on_receipt }
    edit left = stock[position]
    if left.line.final_sale and not item.defective {
      fail BadReturn { number, part, reason: :final_sale }
    }

    if item.quantity > left.count { fail BadReturn { number, part, reason: :too_many } }
    left.count -= item.quantity
    returned.push(returned_line(item, left.line, edit ledger))
  }

  (returned, remaining_lines(stock))
}

fn positions_by_part(lines: [ReceiptLine], number: Int) -> Map<PartNumber, Size> {
  var positions = Map<PartNumber, Size>()
  for at, line in lines {
    if positions.has(line.part) {
      fail BadReturn { number, part: line.part, reason: :listed_twice }
    }

    positions[line.part] = at
  }

  positions
}

fn returned_line(item: ReturnItem, sold: ReceiptLine, edit ledger: Ledger) -> ReturnedLine {
  deposit = Deposit { part: item.part, quantity: item.quantity, amount: sold.core_charge }
  refunded = if deposit.amount > 0 { ledger.cancel(deposit) } else { 0 }
  ReturnedLine {
    part: item.part,
    quantity: item.quantity,
    defective: item.defective,
    price: sold.price,
    amount: amounts.multiply(sold.price, item.quantity),
    core_charge: sold.core_charge,
    deposits_refunded: refunded,
    no_open_deposit: if deposit.amount > 0 { item.quantity - refunded } else { 0 },
    deposit_amount: amounts.multiply(deposit.amount, refunded),
  }
}

fn remaining_lines(stock: [Left]) -> List<ReceiptLine> {
  var lines = List<ReceiptLine>()
  for left in stock {
    if left.count > 0 {
      lines.push(ReceiptLine { ..left.line, quantity: left.count })
    }
  }

  lines
}
