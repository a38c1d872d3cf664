// An order's open deposits, as its returned parts cancel them.

import ./amounts { Count, Price }
import ./catalog { PartNumber }
import ./deposits { Deposit, units_held, value_in_cents }

// The entries for one part and amount may add up to more than an Int holds.
type Units = i128 where it >= 0

// Deposits with the same part and amount are counted together, so that a return needn't search.
type Tally = Map<(PartNumber, Price), Units>

pub type Ledger { deposits: List<Deposit>, open: Tally }
  claim every part: PartNumber {
    every amount: Price {
      units_in(@open, part, amount) <= units_held(@deposits, part, amount)
    }
  }

spec fn units_in(tally: Tally, part: PartNumber, amount: Price) -> Int {
  if tally.get((part, amount)) is some(units) { units } else { 0 }
}

spec fn cents_in(tally: Tally) -> Int {
  tally.entry_list().sum(entry => entry.key.1.units * entry.value)
}

pub spec fn Ledger.open_units(self, part: PartNumber, amount: Price) -> Int {
  units_in(@open, part, amount)
}

pub spec fn Ledger.open_cents(self) -> Int { cents_in(@open) }

pub fn Ledger.new(deposits: [Deposit]) -> Ledger {
  claim result.open_cents() == value_in_cents(deposits)
  claim every part: PartNumber {
    every amount: Price {
      result.open_units(part, amount) == units_held(deposits, part, amount)
    }
  }

  var open = Tally()
  for at, deposit in deposits {
    invariant cents_in(open) == value_in_cents(deposits[..at])
    invariant every part: PartNumber {
      every amount: Price {
        units_in(open, part, amount) == units_held(deposits[..at], part, amount)
      }
    }

    open.get_or_insert((deposit.part, deposit.amount), 0) += deposit.quantity
  }

  Ledger { deposits, open }
}

// Cancels as many of these deposits as are open, and returns how many that was.
pub fn Ledger.cancel(edit self, wanted: Deposit) -> Count { withdraw(edit @open, wanted) }

// The deposits that are still open, in their first order. The earliest are canceled first, so it's
// the latest that are left.
pub fn Ledger.remaining(self) -> List<Deposit> {
  claim value_in_cents(result) == @open_cents()
  claim every part: PartNumber {
    every amount: Price {
      units_held(result, part, amount) == @open_units(part, amount)
    }
  }

  var unlisted = copy @open, latest_first = List<Deposit>()
  for at, deposit in reverse @deposits {
    invariant value_in_cents(latest_first) + cents_in(unlisted) == cents_in(@open)
    invariant every part: PartNumber {
      every amount: Price {
        units_held(latest_first, part, amount) + units_in(unlisted, part, amount)
            == units_in(@open, part, amount)
          and units_in(unlisted, part, amount) <= units_held(@deposits[..at], part, amount)
      }
    }

    quantity = withdraw(edit unlisted, deposit)
    if quantity > 0 { latest_first.push(Deposit { ..deposit, quantity }) }
  }

  prove every key, units in unlisted { units == units_in(unlisted, key.0, key.1) and units == 0 }
  latest_first.reversed()
}

fn withdraw(edit tally: Tally, wanted: Deposit) -> Count {
  claim result == min(wanted.quantity, units_in(old tally, wanted.part, wanted.amount))
  claim cents_in(tally) + wanted.amount.units * result == cents_in(old tally)
  claim every part: PartNumber {
    every amount: Price {
      units_in(tally, part, amount)
          + (if part == wanted.part and amount == wanted.amount { result } else { 0 })
        == units_in(old tally, part, amount)
    }
  }

  edit units = tally.get((wanted.part, wanted.amount)) else return 0
  granted = Int(min(units, wanted.quantity))
  units -= granted
  granted
}
