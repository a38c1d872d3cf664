// An order's open deposits, as its returned parts cancel them.

import ./amounts { Count, Price }
import ./catalog { PartNumber }
import ./deposits { Deposit }

// The entries for one part and amount may add up to more than an Int holds.
type Units = i128 where it >= 0

// Deposits with the same part and amount are counted together, so that a return needn't search.
type Tally = Map<(PartNumber, Price), Units>

pub type Ledger { deposits: List<Deposit>, open: Tally }

pub fn Ledger.new(deposits: [Deposit]) -> Ledger {
  var open = Tally()
  for deposit in deposits {
    open.get_or_insert((deposit.part, deposit.amount), 0) += deposit.quantity
  }

  Ledger { deposits, open }
}

// Cancels as many of these deposits as are open, and returns how many that was.
pub fn Ledger.cancel(edit self, wanted: Deposit) -> Count { withdraw(edit @open, wanted) }

// The deposits that are still open, in their first order. The earliest are canceled first, so it's
// the latest that are left.
pub fn Ledger.remaining(self) -> List<Deposit> {
  var unlisted = copy @open, latest_first = List<Deposit>()
  for _, deposit in reverse @deposits {
    quantity = withdraw(edit unlisted, deposit)
    if quantity > 0 { latest_first.push(Deposit { ..deposit, quantity }) }
  }

  latest_first.reversed()
}

fn withdraw(edit tally: Tally, wanted: Deposit) -> Count {
  edit units = tally.get((wanted.part, wanted.amount)) else return 0
  granted = Int(min(units, wanted.quantity))
  units -= granted
  granted
}
