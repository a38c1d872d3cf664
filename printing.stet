// A ticket as plain text, for the customer.

pub module

import printf
import unicode
import ./amounts { Money, Price }
import ./catalog { Item, Substitution }
import ./counter { Line, Ticket, Totals }
import ./deposits { Credit, Deposit }
import ./pricing { Basis }
import ./refunds { ReturnedLine }

type Row = List<Text>

const headings: Row = ["Qty", "Part", "Description", "Retail", "Each", "Amount"]

pub fn ticket_text(ticket: Ticket) -> Text fails amounts.TooLarge {
  customer = if ticket.account is some(name) { "trade account {name}" } else { "retail" }
  "Parts ticket: {printf.replace_control_chars(customer)}\n"
    + section("Substitutions", ticket.substitutions.map(substitution_text))
    + "\n{charges_table(ticket)}"
    + section("Returned parts with no open deposit", parts_without_deposits(ticket).map(item_text))
    + section("Cores with no deposit to cancel", ticket.cores.uncredited_cores.map(item_text))
    + section("Deposits still open", ticket.cores.open_deposits.map(deposit_text))
}

// A section with nothing in it is left out.
fn section(title: Str, entries: [Text]) -> Text {
  if entries.is_empty() { return "" }
  "\n{title}\n" + entries.map(entry => "  {printf.replace_control_chars(entry)}\n").join("")
}

fn parts_without_deposits(ticket: Ticket) -> List<Item> {
  var items = List<Item>()
  for refund in ticket.returns {
    for line in refund.lines {
      if line.no_open_deposit > 0 {
        items.push(Item { part: line.part, quantity: line.no_open_deposit })
      }
    }
  }

  items
}

fn item_text(item: Item) -> Text { "{item.quantity} x {item.part}" }

fn substitution_text(step: Substitution) -> Text {
  "{item_text(step.replaced)} replaced by {step.by.map(item_text).join(", ")}"
}

fn deposit_text(deposit: Deposit) -> Text {
  "{deposit.quantity} x {deposit.part} at {deposit.amount}"
}

fn charges_table(ticket: Ticket) -> Text {
  final_sales = Set.of(ticket.receipt.lines.filter(line => line.final_sale).map(line => line.part))

  var rows: List<Row> = [headings]
  for line in ticket.lines {
    rows.push(part_row(line, is_final_sale: final_sales.has(line.part)))
    if line.core_charge > 0 { rows.push(core_charge_row(line)) }
  }

  for refund in ticket.returns {
    for line in refund.lines {
      rows.push(returned_row(line))
      rows += returned_deposit_rows(line)
    }
  }

  rows += ticket.cores.credits.map(credit_row)
  rows.push([])
  rows += total_rows(ticket.totals, has_returns: not ticket.returns.is_empty())
  unicode.format_table(rows, [:right, :left, :left, :right, :right, :right])
}

fn part_row(line: Line, is_final_sale: Bool) -> Row {
  price = line.price
  var row: Row = [
    "{line.quantity}",
    line.part,
    line.description,
    "{price.retail}",
    "{price.charged}",
    "{line.amount}",
  ]

  var remarks = List<Str>()
  if remark(price.basis) is some(text) { remarks.push(text) }
  if is_final_sale { remarks.push("final sale") }
  if not remarks.is_empty() { row.push(remarks.join(", ")) }
  row
}

// Explains a price that isn't the customer's usual one, whether that's retail or agreed.
table remark(basis: Basis) -> Str? {
  :retail or :agreement => none
  :margin_floor         => "minimum price"
  :retail_cap           => "capped at retail"
  :special              => "special"
}

fn core_charge_row(line: Line) -> Row {
  deposit = Deposit { part: line.part, quantity: line.quantity, amount: line.core_charge }
  deposit_row(deposit, "Core charge", sign: 1)
}

// A receipt has no description, and the catalog may have dropped the part.
fn returned_row(line: ReturnedLine) -> Row {
  var row: Row = [
    "{line.quantity}",
    line.part,
    "Part returned",
    "",
    "{-line.price}",
    "{-line.amount}",
  ]
  if line.defective { row.push("defective") }
  row
}

// Deposits of the same amount share a row.
fn returned_deposit_rows(line: ReturnedLine) -> List<Row> {
  var units = Map<Price, Int>()
  for deposit in line.deposits { units.get_or_insert(deposit.amount, 0) += deposit.quantity }

  units.map((amount, quantity) => {
    deposit_row(Deposit { part: line.part, quantity, amount }, "Deposit refunded", sign: -1)
  })
}

fn credit_row(credit: Credit) -> Row {
  deposit_row(credit.cancels, "Core returned: {credit.core}", sign: -1)
}

fn deposit_row(deposit: Deposit, label: Str, sign: Int) -> Row {
  [
    "{deposit.quantity}",
    deposit.part,
    label,
    "",
    "{deposit.amount * sign}",
    "{deposit.value() * sign}",
  ]
}

fn total_rows(totals: Totals, has_returns: Bool) -> List<Row> {
  var rows: List<Row> = [
    total_row("Parts", totals.parts),
    total_row("Freight", totals.freight),
    total_row("Tax", totals.tax),
    total_row("Core charges", totals.core_charges),
    total_row("Core credits", -totals.core_credits),
  ]

  if has_returns {
    rows += [
      total_row("Returned parts", -totals.returned_parts),
      total_row("Returned tax", -totals.returned_tax),
      total_row("Returned deposits", -totals.returned_deposits),
      total_row("Restocking fee", totals.restocking_fee),
    ]
  }

  rows.push(total_row(if totals.due < 0 { "Refund due" } else { "Total due" }, totals.due.abs()))
  rows
}

fn total_row(label: Str, amount: Money) -> Row { ["", "", label, "", "", "{amount}"] }
