// Core charges, and the returned cores that cancel them.

pub module

part deposit_rules

import ./amounts { Count, Price, Quantity }
import ./catalog { Catalog, Item, LatestNumbers, PartNumber, quantity_of }
import ./leftovers { Counted, Left, rest_of }
import ./matching { Fit, Pairing }

// The core charges on some units of a part. `amount` is for each unit.
pub data Deposit { part: PartNumber, quantity: Quantity = 1, amount: Price }

pub Deposit is Counted {
  fn unit_count(self) -> Quantity { @quantity }
  fn with_unit_count(self, count: Quantity) -> Deposit { Deposit { ..self, quantity: count } }
}

// As many cores of this number were accepted as the deposit has units.
pub data Credit { core: PartNumber, cancels: Deposit }

pub data Settlement {
  credits: List<Credit>,
  uncredited_cores: List<Item>,
  open_deposits: List<Deposit>,
}

pub fn Deposit.value(self) -> Price fails amounts.TooLarge { amounts.multiply(@amount, @quantity) }

pub fn total_value(deposits: [Deposit]) -> Price fails amounts.TooLarge {
  claim fails == (value_in_cents(deposits) > Int.max_value())
  claim if succeeds { result.units == value_in_cents(deposits) }

  var total: Price = 0
  for deposit in deposits { total = amounts.add(total, deposit.value()) }
  total
}

// Cancels the deposits that refund the most for these cores.
pub fn settle(catalog: Catalog, deposits: [Deposit], cores: [Item]) -> Settlement
    fails amounts.TooLarge {
  claim if can_settle(deposits, cores) { succeeds }
  claim if succeeds { result.accounts_for_cores(cores) }
  claim if succeeds { result.accounts_for_deposits(deposits) }
  claim if succeeds { refund_in_cents(result.credits) <= value_in_cents(deposits) }
  claim if succeeds { result.credits_only_fits(catalog) }
  claim if succeeds { result.misses_no_refund(catalog) }

  // A deposit is paired under its latest number, but keeps its own in the settlement.
  numbers = Set.of(deposits.map(deposit => deposit.part)).keys()
  latest = catalog.latest_numbers(numbers)
  fits = find_fits(catalog, Set.of(numbers.map(number => latest.of(number))), cores)

  largest_first = deposits.sorted_by(deposit => -deposit.amount.units)
  held =
    largest_first.map(deposit => Item { part: latest.of(deposit.part), quantity: deposit.quantity })
  settlement = apply(matching.pair_off(cores, held, fits), largest_first, cores)
  prove every open in settlement.open_deposits {
    numbers.has(open.part) and latest.of(open.part) == catalog.latest_number(open.part)
  }

  // Nothing is proved about how much the flow pairs off.
  if settlement.has_pair_left(fits, latest) { panic("as many cores as possible are paired") }
  settlement
}

// Lists which of the cores' numbers fit which of the deposits', once each.
fn find_fits(catalog: Catalog, held: Set<PartNumber>, cores: [Item]) -> List<Fit> {
  claim result.size <= Set.of(cores.map(core => core.part)).size * held.size
  claim every fit in result { catalog.leads_to(fit.core, fit.deposit) }
  claim every core in cores {
    every deposit in held {
      if catalog.leads_to(core.part, deposit) { result.has(Fit { core: core.part, deposit }) }
    }
  }

  returned = Set.of(cores.map(core => core.part)).keys()

  var fits = List<Fit>()
  for at, core in returned {
    invariant fits.size <= at * held.size
    invariant every done in returned[..at] {
      every deposit in held {
        if catalog.leads_to(done, deposit) { fits.has(Fit { core: done, deposit }) }
      }
    }

    fits += fits_of(catalog, core, held)
  }

  fits
}

fn fits_of(catalog: Catalog, core: PartNumber, held: Set<PartNumber>) -> List<Fit> {
  claim result.size <= held.size
  claim every fit in result { catalog.leads_to(fit.core, fit.deposit) }
  claim every deposit in held {
    if catalog.leads_to(core, deposit) { result.has(Fit { core, deposit }) }
  }

  catalog.numbers_from(core).intersection(held).keys().map(deposit => Fit { core, deposit })
}

// Panics if the pairings use more of an entry than there is.
fn apply(pairings: [Pairing], deposits: [Deposit], cores: [Item]) -> Settlement {
  claim result.accounts_for_cores(cores)
  claim result.accounts_for_deposits(deposits)
  claim refund_in_cents(result.credits) <= value_in_cents(deposits)
  claim result.credits.size == pairings.size and every at, credit in result.credits {
    cores.get(pairings[at].core)?.part == credit.core
      and deposits.get(pairings[at].deposit)?.part == credit.cancels.part
  }

  claim every spare in result.uncredited_cores {
    any core in cores { core.part == spare.part }
  }

  claim every open in result.open_deposits {
    any deposit in deposits { deposit.part == open.part }
  }

  var credits = List<Credit>()
  var cores_left = leftovers.untouched(cores)
  var deposits_left = leftovers.untouched(deposits)
  for pairing in pairings {
    invariant every number: PartNumber {
      cores_credited(credits, number) + cores_in(cores_left, number) == quantity_of(cores, number)
    }

    invariant every part: PartNumber {
      every amount: Price {
        units_refunded(credits, part, amount) + units_in(deposits_left, part, amount)
          == units_held(deposits, part, amount)
      }
    }

    invariant refund_in_cents(credits) + cents_in(deposits_left) == value_in_cents(deposits)

    edit core = cores_left[pairing.core]
    edit deposit = deposits_left[pairing.deposit]
    core.count = Count.of(core.count - pairing.quantity) else panic("a core is paired only once")
    deposit.count =
      Count.of(deposit.count - pairing.quantity) else panic("a deposit is paired only once")
    credits.push(Credit {
      core: core.entry.part,
      cancels: Deposit { ..deposit.entry, quantity: pairing.quantity },
    })
  }

  proof no_core_is_dropped(cores_left)
  proof no_deposit_is_dropped(deposits_left)
  Settlement {
    credits,
    uncredited_cores: leftovers.remaining(cores_left),
    open_deposits: leftovers.remaining(deposits_left),
  }
}

fn Settlement.has_pair_left(self, fits: [Fit], latest: LatestNumbers) -> Bool {
  claim result == any fit in fits {
    (any core in @uncredited_cores { core.part == fit.core })
      and any deposit in @open_deposits { latest.of(deposit.part) == fit.deposit }
  }

  spare = Set.of(@uncredited_cores.map(core => core.part))
  open = Set.of(@open_deposits.map(deposit => latest.of(deposit.part)))
  fits.any(fit => spare.has(fit.core) and open.has(fit.deposit))
}
