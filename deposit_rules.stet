// The terms that the claims about cores and deposits use.
part of deposits

pub spec fn value_in_cents(deposits: [Deposit]) -> Int {
  deposits.sum(deposit => deposit.amount.units * deposit.quantity)
}

pub spec fn unit_count(deposits: [Deposit]) -> Int { deposits.sum(deposit => deposit.quantity) }

pub spec fn refund_in_cents(credits: [Credit]) -> Int {
  value_in_cents(credits.map(credit => credit.cancels))
}

pub spec fn Deposit.is_for(self, part: PartNumber, amount: Price) -> Bool {
  @part == part and @amount == amount
}

// Each core that was handed in cancels exactly one deposit, or is listed as uncredited.
pub spec fn Settlement.accounts_for_cores(self, cores: [Item]) -> Bool {
  every number: PartNumber {
    cores_credited(@credits, number) + quantity_of(@uncredited_cores, number)
      == quantity_of(cores, number)
  }
}

// Each deposit is refunded once, or stays open. Either way, it keeps its amount.
pub spec fn Settlement.accounts_for_deposits(self, deposits: [Deposit]) -> Bool {
  every part: PartNumber {
    every amount: Price {
      units_refunded(@credits, part, amount) + units_held(@open_deposits, part, amount)
        == units_held(deposits, part, amount)
    }
  }
}

// A core fits a deposit on its own number, on any number that replaced it, and on any that one of
// those replaced one for one. In each case, its chains pass the deposit's latest number.
pub spec fn does_fit(catalog: Catalog, core: PartNumber, deposit: PartNumber) -> Bool {
  catalog.leads_to(core, catalog.latest_number(deposit))
}

pub spec fn Settlement.credits_only_fits(self, catalog: Catalog) -> Bool {
  every credit in @credits { does_fit(catalog, credit.core, credit.cancels.part) }
}

// No core earns nothing while a deposit that it fits stays open.
pub spec fn Settlement.misses_no_refund(self, catalog: Catalog) -> Bool {
  every core in @uncredited_cores {
    every deposit in @open_deposits { not does_fit(catalog, core.part, deposit.part) }
  }
}

pub spec fn cores_credited(credits: [Credit], number: PartNumber) -> Int {
  credits.sum(credit => if credit.core == number { credit.cancels.quantity } else { 0 })
}

pub spec fn units_refunded(credits: [Credit], part: PartNumber, amount: Price) -> Int {
  credits.sum(credit => if credit.cancels.is_for(part, amount) {
    credit.cancels.quantity
  } else {
    0
  })
}

pub spec fn units_held(deposits: [Deposit], part: PartNumber, amount: Price) -> Int {
  deposits.sum(deposit => if deposit.is_for(part, amount) { deposit.quantity } else { 0 })
}

spec fn cores_in(cores: [Left<Item>], number: PartNumber) -> Int {
  cores.sum(left => if left.entry.part == number { left.count } else { 0 })
}

internal spec fn units_in(deposits: [Left<Deposit>], part: PartNumber, amount: Price) -> Int {
  claim result >= 0

  deposits.sum(left => if left.entry.is_for(part, amount) { left.count } else { 0 })
}

internal spec fn cents_in(deposits: [Left<Deposit>]) -> Int {
  deposits.sum(left => left.entry.amount.units * left.count)
}

// The entries are the same, less just the cores that these credits accept.
spec fn uses_cores(credits: [Credit], before: [Left<Item>], after: [Left<Item>]) -> Bool {
  after.size == before.size
    and (every at, left in after { left.entry == before[at].entry })
    and every number: PartNumber {
      cores_credited(credits, number) + cores_in(after, number) == cores_in(before, number)
    }
}

// The entries are the same, less just the deposits that these credits cancel.
spec fn uses_deposits(credits: [Credit], before: [Left<Deposit>], after: [Left<Deposit>]) -> Bool {
  after.size == before.size
    and (every at, left in after { left.entry == before[at].entry })
    and refund_in_cents(credits) + cents_in(after) == cents_in(before)
    and every part: PartNumber {
      every amount: Price {
        units_refunded(credits, part, amount) + units_in(after, part, amount)
          == units_in(before, part, amount)
      }
    }
}

// Before any is used, there are as many deposits left as were brought, however they were sorted.
proof fn order_changes_no_count(
  deposits: [Deposit],
  sorted: [Deposit],
  untouched: [Left<Deposit>],
) {
  require is_permutation(deposits, sorted), untouched.size == sorted.size
  require every at, left in untouched {
    left.entry == sorted[at] and left.count == sorted[at].quantity
  }

  claim every part: PartNumber {
    every amount: Price {
      units_in(untouched, part, amount) == units_held(sorted, part, amount)
        and units_held(sorted, part, amount) == units_held(deposits, part, amount)
    }
  }
}

// Leaving out the entries that are used up changes no total, here or in the next lemma.
proof fn no_core_is_dropped(cores: [Left<Item>]) {
  claim every number: PartNumber {
    quantity_of(rest_of(cores), number) == cores_in(cores, number)
  }

  if cores.size > 0 { no_core_is_dropped(cores[..cores.size - 1]) }
}

internal proof fn no_deposit_is_dropped(deposits: [Left<Deposit>]) {
  claim value_in_cents(rest_of(deposits)) == cents_in(deposits)
  claim every part: PartNumber {
    every amount: Price {
      units_held(rest_of(deposits), part, amount) == units_in(deposits, part, amount)
    }
  }

  if deposits.size > 0 { no_deposit_is_dropped(deposits[..deposits.size - 1]) }
}

pub proof fn each_deposit_is_held(deposits: [Deposit]) {
  claim every deposit in deposits { units_held(deposits, deposit.part, deposit.amount) > 0 }

  if deposits.size > 0 { each_deposit_is_held(deposits[..deposits.size - 1]) }
}

// Deposits that all have the same part and amount can be counted as one.
pub proof fn equal_deposits_add_up(deposits: [Deposit], part: PartNumber, amount: Price) {
  require every deposit in deposits { deposit.is_for(part, amount) }
  claim value_in_cents(deposits) == amount.units * unit_count(deposits)
  claim every number: PartNumber {
    every price: Price {
      units_held(deposits, number, price)
        == if number == part and price == amount { unit_count(deposits) } else { 0 }
    }
  }

  if deposits.size > 0 {
    equal_deposits_add_up(deposits[..deposits.size - 1], part, amount)
  }
}

// The flow can count these cores, and has room for an edge for each entry, and one from each core's
// number to each deposit's. So repeating a number costs only its entry.
pub spec fn can_settle(deposits: [Deposit], cores: [Item]) -> Bool {
  cores.sum(core => core.quantity) < (1 << 32)
    and cores.size + deposits.size + number_pairs(deposits, cores) + 2 <= (1 << 30)
}

// `settle` builds no Set of the deposits' own numbers, so a proof can't tell that one would fit. A
// SpecSet has no limit on its size.
spec fn number_pairs(deposits: [Deposit], cores: [Item]) -> Int {
  Set.of(cores.map(core => core.part)).size
    * SpecSet.of(deposits.map(deposit => deposit.part)).size()
}

// Each number has one latest number, so there are no more of those for a core to fit.
proof fn renumbering_adds_no_pair(
  catalog: Catalog,
  deposits: [Deposit],
  renumbered: [Item],
  cores: [Item],
) {
  require every item in renumbered {
    any deposit in deposits { item.part == catalog.latest_number(deposit.part) }
  }

  spec latest_numbers = Set.of(renumbered.map(item => item.part))
  claim Set.of(cores.map(core => core.part)).size * latest_numbers.size
    <= number_pairs(deposits, cores)

  numbers = SpecSet.of(deposits.map(deposit => deposit.part))
  pigeonhole(
    latest_numbers.keys(),
    latest => latest,
    numbers.keys().map(number => catalog.latest_number(number)),
  )
  prove latest_numbers.size <= numbers.size()
}
