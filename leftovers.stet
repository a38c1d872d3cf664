// Cores, deposits and a receipt's lines are all used up a few units at a time. This keeps count.

import ./amounts { Count, Quantity }

// An entry that stands for some equal units.
pub trait Counted {
  unit_count(self) -> Quantity
  with_unit_count(self, count: Quantity) -> Self
}

// An entry as it first was, and how many of its units are left. It keeps its position in a list
// when none are.
pub data Left<T> { entry: T, count: Count }

pub fn untouched<T: Counted + Copy>(entries: [T]) -> List<Left<T>> {
  entries.map(entry => Left { entry, count: entry.unit_count() })
}

// The entries that aren't used up, in order, each with just the units that are left.
pub fn remaining<T: Counted + Copy>(entries: [Left<T>]) -> List<T> {
  claim identical(result, rest_of(entries))
  claim every entry in result {
    any left in entries {
      left.count > 0 and identical(entry, left.entry.with_unit_count(left.count))
    }
  }

  var kept = List<T>()
  for left in entries {
    if left.count > 0 { kept.push(left.entry.with_unit_count(left.count)) }
  }

  kept
}

pub spec fn rest_of<T: Counted + Copy>(entries: [Left<T>]) -> [T] {
  entries.filter(left => left.count > 0).map(left => left.entry.with_unit_count(left.count))
}
