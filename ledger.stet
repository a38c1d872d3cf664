// An order's open deposits, as its returned parts cancel them.

import ./amounts { Count, Price, Quantity }
import ./catalog { PartNumber }
import ./deposits { Deposit, cents_in, unit_count, units_held, units_in, value_in_cents }
import ./leftovers { Left }

// The deposits on a part that have this amount, or any amount if it's none.
pub data Wanted { part: PartNumber, amount: Price? = none }

pub spec fn Wanted.includes(self, deposit: Deposit) -> Bool {
  @part == deposit.part and (@amount is none or @amount == deposit.amount)
}

// The positions of the entries, earliest first, so that a return needn't search. An entry is in two
// queues, and each drops it only on finding that it's used up.
type Queues = Map<Wanted, Deque<Size>>

pub type Ledger { entries: List<Left<Deposit>>, queues: Queues }
  claim are_queues_for(@queues, @entries)

// Each queue has all of the open entries that it should, and none of another part or amount.
spec fn are_queues_for(queues: Queues, entries: [Left<Deposit>]) -> Bool {
  (every wanted, queue in queues {
    every at in queue.items() { at < entries.size and wanted.includes(entries[at].entry) }
  })
    and every wanted: Wanted {
      every at, left in entries {
        if left.count > 0 and wanted.includes(left.entry) {
          queues.has(wanted) and queues[wanted].items().has(at)
        }
      }
    }
}

pub spec fn Ledger.open_units(self, part: PartNumber, amount: Price) -> Int {
  units_in(@entries, part, amount)
}

pub spec fn Ledger.open_cents(self) -> Int { cents_in(@entries) }

pub spec fn Ledger.has_none(self, wanted: Wanted) -> Bool {
  every amount: Price {
    if wanted.amount is none or wanted.amount == amount { @open_units(wanted.part, amount) == 0 }
  }
}

// This ledger is the earlier one, less just these deposits.
pub spec fn Ledger.has_lost(self, canceled: [Deposit], before: Ledger) -> Bool {
  value_in_cents(canceled) + @open_cents() == before.open_cents() and every part: PartNumber {
    every amount: Price {
      units_held(canceled, part, amount) + @open_units(part, amount)
        == before.open_units(part, amount)
    }
  }
}

pub fn Ledger.new(deposits: [Deposit]) -> Ledger {
  claim result.open_cents() == value_in_cents(deposits)
  claim every part: PartNumber {
    every amount: Price {
      result.open_units(part, amount) == units_held(deposits, part, amount)
    }
  }

  entries = leftovers.untouched(deposits)

  var queues = Queues()
  for at, deposit in deposits {
    invariant are_queues_for(queues, entries[..at])

    queues.get_or_insert(Wanted { part: deposit.part }, Deque()).push_back(at)
    queues.get_or_insert(Wanted { part: deposit.part, amount: deposit.amount }, Deque())
      .push_back(at)
  }

  Ledger { entries, queues }
}

// Cancels up to this many units of the wanted deposits, earliest first, and returns those.
pub fn Ledger.cancel(edit self, wanted: Wanted, units: Count) -> List<Deposit> {
  claim @has_lost(result, old self)
  claim every deposit in result { wanted.includes(deposit) }
  claim unit_count(result) <= units and (unit_count(result) == units or @has_none(wanted))

  var canceled = List<Deposit>(), left = units
  while left > 0 {
    invariant @has_lost(canceled, old self) and unit_count(canceled) + left == units

    deposit = @cancel_earliest(wanted, left) else break
    left -= deposit.quantity
    canceled.push(deposit)
  }

  canceled
}

// Cancels up to this many units of one entry.
fn Ledger.cancel_earliest(edit self, wanted: Wanted, units: Quantity) -> Deposit? {
  claim if result is some(deposit) {
    @has_lost([deposit], old self) and wanted.includes(deposit) and deposit.quantity <= units
  } else {
    @entries == old @entries and @has_none(wanted)
  }

  edit queue = try @queues.get(wanted)
  while queue.first() is some(at) and @entries[at].count == 0 { queue.pop_front() }

  edit left = @entries[try queue.first()]
  quantity = min(left.count, units)
  left.count -= quantity
  Deposit { ..left.entry, quantity }
}

// The deposits that are still open, in their first order.
pub fn Ledger.remaining(self) -> List<Deposit> {
  claim value_in_cents(result) == @open_cents()
  claim every part: PartNumber {
    every amount: Price {
      units_held(result, part, amount) == @open_units(part, amount)
    }
  }

  proof deposits.no_deposit_is_dropped(@entries)
  leftovers.remaining(@entries)
}
