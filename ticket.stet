// What a customer asks for, the ticket that they get, and how its totals add up.
part of counter

pub data Order {
  account: Text? = none,  // A retail customer has none.
  items: List<Item> = [],
  freight: Price = 0,
  cores: List<Item> = [],
  open_deposits: List<Deposit> = [],  // These are from the customer's last ticket.
  returns: List<Return> = [],
}

pub data Line {
  part: PartNumber,
  description: Text,
  quantity: Quantity,
  price: UnitPrice,
  amount: Price,       // This is for all of the units, without their core charges.
  core_charge: Price,  // This is for each unit.
}

pub data Totals {
  parts: Price,
  freight: Price,
  tax: Price,
  core_charges: Price,
  core_credits: Price,
  returned_parts: Price = 0,
  returned_tax: Price = 0,
  returned_deposits: Price = 0,
  restocking_fee: Price = 0,
  due: Money,  // This is negative if the dealer owes the customer.
}

// The defaults, here and in Totals, are for JSON that was written before there were returns.
pub data Ticket {
  account: Text?,
  substitutions: List<Substitution>,
  lines: List<Line>,
  cores: Settlement,
  totals: Totals,
  receipt: Receipt = Receipt { lines: [], tax: 0 },
  returns: List<Refund> = [],
}

pub Order is Json
pub Ticket is Json

fn add_up(
  parts: Price,
  freight: Price,
  tax: Price,
  core_charges: Price,
  core_credits: Price,
  returned: [Refund],
) -> Totals {
  claim fails
    == (parts.units + freight.units + tax.units + core_charges.units + refunds.fee_cents(returned)
        > Int.max_value()
      or core_credits.units + refunds.credit_cents(returned) > Int.max_value())

  returned_parts = amounts.total(returned, refund => refund.returned_parts)
  returned_tax = amounts.total(returned, refund => refund.returned_tax)
  returned_deposits = amounts.total(returned, refund => refund.returned_deposits)
  restocking_fee = amounts.total(returned, refund => refund.restocking_fee)

  // Each side has to fit by itself, so that a lower price can't be what makes `due` too large.
  sale = amounts.add(amounts.add(parts, freight), amounts.add(tax, core_charges))
  charges = amounts.add(sale, restocking_fee)
  credits = amounts.add(
    amounts.add(returned_parts, returned_tax),
    amounts.add(returned_deposits, core_credits),
  )

  Totals {
    parts,
    freight,
    tax,
    core_charges,
    core_credits,
    returned_parts,
    returned_tax,
    returned_deposits,
    restocking_fee,
    due: charges - credits,
  }
}
