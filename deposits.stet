// Core charges, and the returned cores that cancel them.

pub module

part deposit_rules

import ./amounts { Count, Price, Quantity }
import ./catalog { Catalog, Item, PartNumber, quantity_of }
import ./leftovers { Counted, Left, rest_of }
import ./matching { Fit, Pairing }

// The core charges on some units of a part. `amount` is for each unit.
pub data Deposit { part: PartNumber, quantity: Quantity = 1, amount: Price }

pub Deposit is Counted {
  fn unit_count(self) -> Quantity { @quantity }
  fn with_unit_count(self, count: Quantity) -> Deposit { Deposit { ..self, quantity: count } }
}

// As many cores of this number were accepted as the deposit has units.
pub data Credit { core: PartNumber, cancels: Deposit }

pub data Settlement {
  credits: List<Credit>,
  uncredited_cores: List<Item>,
  open_deposits: List<Deposit>,
}

pub fn Deposit.value(self) -> Price fails amounts.TooLarge { amounts.multiply(@amount, @quantity) }

pub fn total_value(deposits: [Deposit]) -> Price fails amounts.TooLarge {
  claim fails == (value_in_cents(deposits) > Int.max_value())
  claim if succeeds { result.units == value_in_cents(deposits) }

  var total: Price = 0
  for deposit in deposits { total = amounts.add(total, deposit.value()) }
  total
}

// Cancels the deposits that refund the most for these cores.
pub fn settle(catalog: Catalog, deposits: [Deposit], cores: [Item]) -> Settlement
    fails amounts.TooLarge {
  claim if can_settle(deposits, cores) { succeeds }
  claim if succeeds { result.accounts_for_cores(cores) }
  claim if succeeds { result.accounts_for_deposits(deposits) }
  claim if succeeds { refund_in_cents(result.credits) <= value_in_cents(deposits) }
  claim if succeeds { result.credits_only_fits(catalog) }
  claim if succeeds { result.misses_no_refund(catalog) }

  largest_first = deposits.sorted_by(deposit => -deposit.amount.units)

  // A deposit is paired under its latest number, but keeps its own in the settlement.
  renumbered = catalog.under_latest_numbers(largest_first.map(deposit => Item {
    part: deposit.part,
    quantity: deposit.quantity,
  }))

  // The two lists line up, so a pairing has the same position in both.
  prove every at, item in renumbered { item.part == catalog.latest_number(largest_first[at].part) }

  fits = find_fits(catalog, cores, renumbered)
  proof renumbering_adds_no_pair(catalog, deposits, renumbered, cores)
  pairings = matching.pair_off(cores, renumbered, fits)

  var cores_left = leftovers.untouched(cores), deposits_left = leftovers.untouched(largest_first)
  proof order_changes_no_count(deposits, largest_first, deposits_left)
  credits = apply(pairings, edit cores_left, edit deposits_left)

  // Nothing is proved about how much the flow pairs off.
  if has_pair_left(fits, cores_left, deposits_left, renumbered) {
    panic("as many cores as possible are paired")
  }

  // Every fit was listed, so that check covers each core and deposit that are left.
  prove every core in cores_left {
    every deposit in deposits_left {
      if core.count > 0 and deposit.count > 0 {
        not does_fit(catalog, core.entry.part, deposit.entry.part)
      }
    }
  }

  proof no_core_is_dropped(cores_left)
  proof no_deposit_is_dropped(deposits_left)
  Settlement {
    credits,
    uncredited_cores: leftovers.remaining(cores_left),
    open_deposits: leftovers.remaining(deposits_left),
  }
}

// Lists which of the cores' numbers lead to which of the deposits' latest numbers, once each.
fn find_fits(catalog: Catalog, cores: [Item], renumbered: [Item]) -> List<Fit> {
  claim result.size
    <= Set.of(cores.map(core => core.part)).size * Set.of(renumbered.map(item => item.part)).size
  claim every fit in result { catalog.leads_to(fit.core, fit.latest) }
  claim every core in cores {
    every deposit in renumbered {
      if catalog.leads_to(core.part, deposit.part) {
        result.has(Fit { core: core.part, latest: deposit.part })
      }
    }
  }

  core_numbers = Set.of(cores.map(core => core.part)).keys()
  latest_numbers = Set.of(renumbered.map(item => item.part))

  var fits = List<Fit>()
  for at, core in core_numbers {
    invariant fits.size <= at * latest_numbers.size
    invariant every done in core_numbers[..at] {
      every latest in latest_numbers {
        if catalog.leads_to(done, latest) { fits.has(Fit { core: done, latest }) }
      }
    }

    fits += fits_of(catalog, core, latest_numbers)
  }

  fits
}

fn fits_of(catalog: Catalog, core: PartNumber, latest_numbers: Set<PartNumber>) -> List<Fit> {
  claim result.size <= latest_numbers.size
  claim every fit in result { catalog.leads_to(fit.core, fit.latest) }
  claim every latest in latest_numbers {
    if catalog.leads_to(core, latest) { result.has(Fit { core, latest }) }
  }

  catalog.numbers_from(core).intersection(latest_numbers).keys().map(latest => Fit { core, latest })
}

fn has_pair_left(
  fits: [Fit],
  cores: [Left<Item>],
  deposits: [Left<Deposit>],
  renumbered: [Item],
) -> Bool {
  proved require renumbered.size == deposits.size
  claim result == any fit in fits {
    (any core in cores { core.count > 0 and core.entry.part == fit.core })
      and any at, deposit in deposits { deposit.count > 0 and renumbered[at].part == fit.latest }
  }

  spare = Set.of(cores.filter_map(core => if core.count > 0 { core.entry.part } else { none }))

  var open = Set<PartNumber>()
  for at, deposit in deposits {
    invariant every done in 0..at { deposits[done].count == 0 or open.has(renumbered[done].part) }
    invariant every number in open {
      any done in 0..at { deposits[done].count > 0 and renumbered[done].part == number }
    }

    if deposit.count > 0 { open.add(renumbered[at].part) }
  }

  fits.any(fit => spare.has(fit.core) and open.has(fit.latest))
}

// Makes a credit of each pairing, and counts its units off. Panics if the pairings use more of an
// entry than there is.
fn apply(
  pairings: [Pairing],
  edit cores: [Left<Item>],
  edit deposits: [Left<Deposit>],
) -> List<Credit> {
  claim uses_cores(result, old cores, cores) and uses_deposits(result, old deposits, deposits)
  claim result.size == pairings.size and every at, credit in result {
    cores.get(pairings[at].core)?.entry.part == credit.core
      and deposits.get(pairings[at].deposit)?.entry.part == credit.cancels.part
  }

  var credits = List<Credit>()
  for pairing in pairings {
    invariant uses_cores(credits, old cores, cores)
    invariant uses_deposits(credits, old deposits, deposits)

    edit core = cores[pairing.core]
    edit deposit = deposits[pairing.deposit]
    core.count = Count.of(core.count - pairing.quantity) else panic("a core is paired only once")
    deposit.count =
      Count.of(deposit.count - pairing.quantity) else panic("a deposit is paired only once")
    credits.push(Credit {
      core: core.entry.part,
      cancels: Deposit { ..deposit.entry, quantity: pairing.quantity },
    })
  }

  credits
}
