// The library's entry point: a dealer turns an order into a ticket.
import json { Json }
import ./amounts { Money, Percent, Price, Quantity, share_in_cents }
import ./catalog { Catalog, Item, PartNumber, Substitution }
import ./deposits { Deposit, Settlement }
import ./pricing { Agreement, Policy, UnitPrice }

pub data Tax { rate: Percent, on_freight: Bool = false }
pub data Account { agreement: Agreement, tax_exempt: Bool = false }

pub data Dealer {
  catalog: Catalog,
  pricing: Policy,
  tax: Tax,
  accounts: Map<Text, Account> = Map(),
}

pub data Order {
  account: Text? = none,  // A retail customer has none.
  items: List<Item> = [],
  freight: Price = 0,
  cores: List<Item> = [],
  open_deposits: List<Deposit> = [],  // These are from the customer's last ticket.
}

pub data Line {
  part: PartNumber,
  description: Text,
  quantity: Quantity,
  price: UnitPrice,
  amount: Price,       // This is for all of the units, without their core charges.
  core_charge: Price,  // This is for each unit.
}

pub data Totals {
  parts: Price,
  freight: Price,
  tax: Price,
  core_charges: Price,
  core_credits: Price,
  due: Money,  // This is negative if the dealer owes the customer.
}

pub data Ticket {
  account: Text?,
  substitutions: List<Substitution>,
  lines: List<Line>,
  cores: Settlement,
  totals: Totals,
}

pub Order is Json
pub Ticket is Json

pub data UnknownAccount { name: Text }

pub UnknownAccount is Shown {
  fn text(self) -> Text { "there's no trade account named {@name}" }
}

pub fn Dealer.quote(self, order: Order) -> Ticket {
  account = @find_account(order.account)
  resolution = @catalog.resolve(order.items)
  lines = resolution.items.map(item => @price_line(item, account))

  new_deposits = deposits_on(lines)
  cores = deposits.settle(@catalog, order.open_deposits + new_deposits, order.cores)

  parts = amounts.total(lines, line => line.amount)
  tax = if account?.tax_exempt == true { 0 } else { @tax.on(parts, order.freight) }
  core_charges = deposits.total_value(new_deposits)
  core_credits = deposits.total_value(cores.credits.map(credit => credit.cancels))
  charges = amounts.total([parts, order.freight, tax, core_charges], charge => charge)

  Ticket {
    account: order.account,
    substitutions: resolution.substitutions,
    lines,
    cores,
    totals: Totals {
      parts,
      freight: order.freight,
      tax,
      core_charges,
      core_credits,
      due: charges - core_credits,
    },
  }
}

// A misspelled account is refused, since treating it as retail would overcharge the customer.
fn Dealer.find_account(self, name: Text?) -> read Account? {
  wanted = try name
  account = @accounts.get(wanted) else fail UnknownAccount { name: wanted }
  account
}

fn Dealer.price_line(self, item: Item, account: read Account?) -> Line {
  part = @catalog.parts[item.part]
  price = @pricing.unit_price(part, account?.agreement)
  Line {
    part: item.part,
    description: part.description,
    quantity: item.quantity,
    price,
    amount: amounts.multiply(price.charged, item.quantity),
    core_charge: part.core_charge,
  }
}

pub fn Line.deposit(self) -> Deposit? {
  if @core_charge == 0 { return none }
  Deposit { part: @part, quantity: @quantity, amount: @core_charge }
}

pub fn deposits_on(lines: [Line]) -> List<Deposit> { lines.filter_map(line => line.deposit()) }

// Tax is rounded once for the whole ticket. Deposits are refundable, so they aren't taxed.
fn Tax.on(self, parts: Price, freight: Price) -> Price {
  amounts.percent_of(if @on_freight { amounts.add(parts, freight) } else { parts }, @rate)
}
