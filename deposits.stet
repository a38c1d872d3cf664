// Core charges, and the returned cores that cancel them.

pub module

part deposit_rules

import ./amounts { Price, Quantity }
import ./catalog { Catalog, Item, PartNumber, quantity_of }
import ./matching { Cores, Pairing }

// The core charges on some units of a part. `amount` is for each unit.
pub data Deposit { part: PartNumber, quantity: Quantity = 1, amount: Price }

// As many cores of this number were accepted as the deposit has units.
pub data Credit { core: PartNumber, cancels: Deposit }

pub data Settlement {
  credits: List<Credit>,
  uncredited_cores: List<Item>,
  open_deposits: List<Deposit>,
}

pub fn Deposit.value(self) -> Price fails amounts.TooLarge { amounts.multiply(@amount, @quantity) }

pub fn total_value(deposits: [Deposit]) -> Price fails amounts.TooLarge {
  claim fails == (value_in_cents(deposits) > Int.max_value())
  claim if succeeds { result.units == value_in_cents(deposits) }

  var total: Price = 0
  for deposit in deposits { total = amounts.add(total, deposit.value()) }
  total
}

// Cancels the deposits that refund the most for these cores.
pub fn settle(catalog: Catalog, deposits: [Deposit], cores: [Item]) -> Settlement
    fails amounts.TooLarge {
  claim if can_settle(deposits, cores) { succeeds }
  claim if succeeds { result.accounts_for_cores(cores) }
  claim if succeeds { result.accounts_for_deposits(deposits) }
  claim if succeeds { refund_in_cents(result.credits) <= value_in_cents(deposits) }
  claim if succeeds { result.credits_only_fits(catalog) }
  claim if succeeds { result.misses_no_refund(catalog) }

  largest_first = deposits.sorted_by(deposit => -deposit.amount.units)
  candidates = find_fits(catalog, largest_first, cores)
  pairings = matching.pair_off(candidates, largest_first.map(deposit => deposit.quantity))
  apply(pairings, largest_first, cores, candidates)
}

// Lists the deposits that each core may cancel.
fn find_fits(catalog: Catalog, deposits: [Deposit], cores: [Item]) -> List<Cores> {
  claim every candidate in result { candidate.fits.size <= deposits.size }
  claim result.size == cores.size and every at, candidate in result {
    candidate.quantity == cores[at].quantity and every deposit: Size {
      candidate.fits.has(deposit)
        == (deposit < deposits.size and catalog.leads_to(cores[at].part, deposits[deposit].part))
    }
  }

  positions = positions_by_part(deposits)
  prove every numbers: Set<PartNumber> {
    numbers.keys().sum(number => count_listed(positions, number)) <= deposits.size
  } by {
    each_deposit_counts_once(deposits, numbers.keys())
  }

  cores.map(core => Cores {
    quantity: core.quantity,
    fits: positions_of(positions, catalog.numbers_from(core.part)),
  })
}

type Positions = Map<PartNumber, List<Size>>

spec fn is_listed(positions: Positions, number: PartNumber, at: Size) -> Bool {
  positions.get(number) is some(listed) and listed.has(at)
}

spec fn count_listed(positions: Positions, number: PartNumber) -> Int {
  positions.get(number)?.size else 0
}

fn positions_by_part(deposits: [Deposit]) -> Positions {
  claim every number: PartNumber {
    count_listed(result, number) == deposits.count(deposit => deposit.part == number)
  }

  claim every number: PartNumber {
    every at: Size {
      is_listed(result, number, at) == (at < deposits.size and deposits[at].part == number)
    }
  }

  var positions: Positions = Map()
  for done, deposit in deposits {
    invariant every number: PartNumber {
      count_listed(positions, number) == deposits[..done].count(held => held.part == number)
    }

    invariant every number: PartNumber {
      every at: Size {
        is_listed(positions, number, at) == (at < done and deposits[at].part == number)
      }
    }

    positions.get_or_insert(deposit.part, []).push(done)
  }

  positions
}

fn positions_of(positions: Positions, numbers: Set<PartNumber>) -> List<Size> {
  claim result.size == numbers.keys().sum(number => count_listed(positions, number))
  claim every at in result {
    any number in numbers { is_listed(positions, number, at) }
  }

  claim every number in numbers {
    every at: Size {
      if is_listed(positions, number, at) { result.has(at) }
    }
  }

  numbers.keys().flat_map(number => positions.get(number) else [])
}

// How much of an entry hasn't been paired off yet.
type Left<T> { entry: T, count: Count }
type Count = Int where it >= 0

// Nothing is proved about how much the flow pairs off, so this panics if it's too much or too
// little.
fn apply(
  pairings: [Pairing],
  deposits: [Deposit],
  cores: [Item],
  candidates: [Cores],
) -> Settlement {
  claim result.accounts_for_cores(cores)
  claim result.accounts_for_deposits(deposits)
  claim refund_in_cents(result.credits) <= value_in_cents(deposits)
  claim result.credits.size == pairings.size and every at, credit in result.credits {
    cores.get(pairings[at].core)?.part == credit.core
      and deposits.get(pairings[at].deposit)?.part == credit.cancels.part
  }

  claim every core in result.uncredited_cores {
    every deposit in result.open_deposits {
      any at, candidate in candidates {
        cores.get(at)?.part == core.part and any other, held in deposits {
          held.part == deposit.part and not candidate.fits.has(other)
        }
      }
    }
  }

  var credits = List<Credit>()
  var cores_left = cores.map(core => Left { entry: core, count: core.quantity })
  var deposits_left = deposits.map(deposit => Left { entry: deposit, count: deposit.quantity })
  for pairing in pairings {
    invariant every number: PartNumber {
      cores_credited(credits, number) + cores_in(cores_left, number) == quantity_of(cores, number)
    }

    invariant every part: PartNumber {
      every amount: Price {
        units_refunded(credits, part, amount) + units_in(deposits_left, part, amount)
          == units_held(deposits, part, amount)
      }
    }

    invariant refund_in_cents(credits)
        + deposits_left.sum(left => left.entry.amount.units * left.count)
      == value_in_cents(deposits)

    edit core = cores_left[pairing.core]
    edit deposit = deposits_left[pairing.deposit]
    core.count = Count.of(core.count - pairing.quantity) else panic("a core is paired only once")
    deposit.count =
      Count.of(deposit.count - pairing.quantity) else panic("a deposit is paired only once")
    credits.push(Credit {
      core: core.entry.part,
      cancels: Deposit { ..deposit.entry, quantity: pairing.quantity },
    })
  }

  if has_pair_left(candidates, cores_left, deposits_left) {
    panic("as many cores as possible are paired")
  }

  Settlement {
    credits,
    uncredited_cores: remaining_cores(cores_left),
    open_deposits: remaining_deposits(deposits_left),
  }
}

fn has_pair_left(candidates: [Cores], cores: [Left<Item>], deposits: [Left<Deposit>]) -> Bool {
  claim if result {
    any at, candidate in candidates {
      cores.get(at) is some(core)
        and core.count > 0
        and any fit in candidate.fits { deposits.get(fit) is some(deposit) and deposit.count > 0 }
    }
  }

  claim if not result {
    every at, core in cores {
      if core.count > 0 {
        at < candidates.size and every fit in candidates[at].fits { deposits.get(fit)?.count == 0 }
      }
    }
  }

  for at, core in cores {
    if core.count > 0 and candidates[at].fits.any(fit => deposits[fit].count > 0) { return true }
  }

  false
}

spec fn cores_in(cores: [Left<Item>], number: PartNumber) -> Int {
  cores.sum(left => if left.entry.part == number { left.count } else { 0 })
}

spec fn units_in(deposits: [Left<Deposit>], part: PartNumber, amount: Price) -> Int {
  deposits.sum(left => if left.entry.is_for(part, amount) { left.count } else { 0 })
}

fn remaining_cores(cores: [Left<Item>]) -> List<Item> {
  claim every number: PartNumber { quantity_of(result, number) == cores_in(cores, number) }
  claim every core in result {
    any left in cores { left.count > 0 and left.entry.part == core.part }
  }

  var remaining = List<Item>()
  for left in cores {
    if left.count > 0 { remaining.push(Item { ..left.entry, quantity: left.count }) }
  }

  remaining
}

fn remaining_deposits(deposits: [Left<Deposit>]) -> List<Deposit> {
  claim every part: PartNumber {
    every amount: Price {
      units_held(result, part, amount) == units_in(deposits, part, amount)
    }
  }

  claim every deposit in result {
    any left in deposits { left.count > 0 and left.entry.part == deposit.part }
  }

  var remaining = List<Deposit>()
  for left in deposits {
    if left.count > 0 {
      remaining.push(Deposit { ..left.entry, quantity: left.count })
    }
  }

  remaining
}
