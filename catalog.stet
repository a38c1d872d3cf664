// The parts that are sold today, and the old numbers that they replaced.

pub module

part catalog_rules

import graph
import ./amounts { Price, Quantity, TooLarge }
import ./leftovers { Counted }

pub type PartNumber = Text where not it.is_blank(), "can't be blank"

pub data Part {
  description: Text,
  category: Text? = none,
  cost: Price,
  core_charge: Price = 0,  // This is 0 for a part that isn't rebuilt.
}

pub data Item { part: PartNumber, quantity: Quantity = 1 }

pub Item is Counted {
  fn unit_count(self) -> Quantity { @quantity }
  fn with_unit_count(self, count: Quantity) -> Item { Item { ..self, quantity: count } }
}

// What takes the place of one unit of an old number. Its items may be old numbers themselves.
pub type Kit = List<Item> where not it.is_empty(), "needs at least one part"

pub type Problem =
  | unknown_part(PartNumber)
  | current_and_replaced(PartNumber)
  | dead_end(replaced: PartNumber, missing: PartNumber)
  | replacement_loop(List<PartNumber>)

pub Problem is Shown {
  fn text(self) -> Text {
    match self {
      :unknown_part(number) => "{number} isn't in the catalog"
      :current_and_replaced(number) => "{number} is both a current part and a replaced number"
      :dead_end(replaced, missing) =>
        "{replaced} is replaced by {missing}, which isn't in the catalog"
      :replacement_loop(numbers) =>
        "the replacements form a loop: {numbers.join(" -> ")} -> {numbers[0]}"
    }
  }
}

pub type Catalog {
  pub readonly parts: Map<PartNumber, Part>,
  pub readonly replacements: Map<PartNumber, Kit>,
  // For each old number, the length of its longest chain of replacements.
  depths: Map<PartNumber, Size>,
}
  claim every number, _ in @depths { @replacements.has(number) }
  // Each replacement leads to known numbers of a lower depth, so there's no loop or dead end.
  claim every number, kit in @replacements {
    not @parts.has(number) and every item in kit {
      (@parts.has(item.part) or @replacements.has(item.part))
        and depth(@depths, item.part) < depth(@depths, number)
    }
  }

// A current part has no chain.
fn depth(depths: Map<PartNumber, Size>, number: PartNumber) -> Size { depths.get(number) else 0 }

// Refuses the whole catalog if any chain is broken, so that no customer is the first to find out.
pub fn Catalog.new(
  take parts: Map<PartNumber, Part>,
  take replacements: Map<PartNumber, Kit>,
) -> Catalog fails Problem {
  claim if fails problem { problem.is_in(old parts, old replacements) }
  claim if succeeds {
    identical(result.parts, old parts) and identical(result.replacements, old replacements)
  }

  depths = measure_chains(replacements)
  for number, kit in replacements {
    if parts.has(number) { fail Problem.current_and_replaced(number) }
    for item in kit {
      if not parts.has(item.part) and not replacements.has(item.part) {
        fail Problem.dead_end(number, item.part)
      }

      if depth(depths, item.part) >= depth(depths, number) {
        panic("a chain gets shorter at each step")
      }
    }
  }

  Catalog { parts, replacements, depths }
}

// Returns the depth of each old number, or fails if there's a loop.
fn measure_chains(replacements: Map<PartNumber, Kit>) -> Map<PartNumber, Size> {
  claim if fails problem {
    problem is :replacement_loop(numbers) and is_loop(replacements, numbers)
  }

  claim if succeeds {
    every number, _ in result { replacements.has(number) }
  }

  var edges = List<(PartNumber, PartNumber)>()
  for number, kit in replacements {
    for item in kit {
      if replacements.has(item.part) { edges.push((number, item.part)) }
    }
  }

  newest_first = match graph.dependency_order(replacements.keys(), edges) {
    :sorted(numbers) => numbers
    :cycle(numbers) => {
      if not forms_loop(replacements, numbers) { panic("a cycle follows the replacements") }
      fail Problem.replacement_loop(numbers)
    }
  }

  var depths = Map<PartNumber, Size>()
  for number in newest_first {
    var deepest: Size = 0
    for item in replacements[number] { deepest = max(deepest, depth(depths, item.part)) }
    depths[number] = deepest + 1
  }

  depths
}

// `dependency_order` makes no claims, so its cycle is checked before a catalog is refused for it.
fn forms_loop(replacements: Map<PartNumber, Kit>, numbers: [PartNumber]) -> Bool {
  claim result == is_loop(replacements, numbers)

  last = numbers.last() else return false
  for at, number in numbers {
    kit = replacements.get(if at == 0 { last } else { numbers[at - 1] }) else return false
    if not kit.any(item => item.part == number) { return false }
  }

  true
}

// A number and all that come after it on its chains, whether or not they're still current.
pub fn Catalog.numbers_from(self, start: PartNumber) -> Set<PartNumber> {
  claim every number: PartNumber { result.has(number) == @leads_to(start, number) } by {
    search_is_complete(self, result, start, number)
    search_is_sound(self, result.keys(), start, result.size)
  }

  graph.reachable([start], number => {
    kit = @replacements.get(number) else return []
    kit.map(item => item.part)
  })
}

// The same items in the same order, each under what its number has become by being replaced one for
// one. A number that wasn't, or is unknown, stays as it is.
pub fn Catalog.under_latest_numbers(self, take items: List<Item>) -> List<Item> {
  claim result.size == (old items).size and every at, item in result {
    item == Item { ..(old items)[at], part: @latest_number((old items)[at].part) }
  }

  var followed = Map<PartNumber, PartNumber>(), renumbered = take items
  for at, edit item in renumbered {
    invariant @are_latest(followed)

    @follow_to_latest(edit item.part, edit followed)
  }

  renumbered
}

// Changes a number to its latest one. `followed` has the latest number of each that was passed so
// far, so that a chain that several share is followed only once.
fn Catalog.follow_to_latest(
  self,
  edit number: PartNumber,
  edit followed: Map<PartNumber, PartNumber>,
) {
  proved require @are_latest(followed)
  claim number == @latest_number(old number) and @are_latest(followed)

  var passed = List<PartNumber>()
  while @sole_replacement(number) is some(next) {
    invariant @latest_number(number) == @latest_number(old number)
    invariant every earlier in passed { @latest_number(earlier) == @latest_number(number) }

    if followed.get(number) is some(latest) {
      number = latest
      break
    }

    passed.push(replace(edit number, next))
  }

  for earlier in take passed { followed[earlier] = number }
}

spec fn Catalog.are_latest(self, followed: Map<PartNumber, PartNumber>) -> Bool {
  every number, latest in followed { latest == @latest_number(number) }
}

// What replaced this number one for one, if anything did.
fn Catalog.sole_replacement(self, number: PartNumber) -> PartNumber? {
  [item] = try @replacements.get(number) else return none
  if item.quantity == 1 { item.part } else { none }
}

// One step along a chain. The quantities in `by` are for all of the units that were replaced.
pub data Substitution { replaced: Item, by: List<Item> }

pub data Resolution {
  items: List<Item>,  // Each current part is here once, in order of part number.
  // Each old number is here once, before those that it leads to.
  substitutions: List<Substitution>,
}

// Follows the replacements of what was asked for, down to current parts.
pub fn Catalog.resolve(self, asked: [Item]) -> Resolution fails Problem | TooLarge {
  claim if @can_supply(asked) { succeeds }
  claim if succeeds {
    every item in asked { @knows(item.part) }
  }

  claim if fails Problem.unknown_part(number) {
    not @knows(number) and any item in asked { item.part == number }
  }

  claim if succeeds {
    every item in result.items { @parts.has(item.part) }
  }

  claim if succeeds {
    every target: PartNumber {
      quantity_of(result.items, target) == @units_supplied(asked, target)
    }
  }

  claim if succeeds { @explains(asked, result.substitutions) }
  claim if succeeds {
    are_in_part_order(result.items) and are_in_chain_order(result.substitutions)
  }

  var items = List<Item>(), substitutions = List<Substitution>()

  // The deepest number comes out first, so all of the chains that meet at a number have reached it
  // before it's followed. Following each chain separately could take exponential time.
  var pending = Heap<Pending>()
  @add_pending(edit pending, asked)
  while not pending.is_empty() {
    invariant every item in items { @parts.has(item.part) }
    invariant every step in substitutions { @has_step(step) }
    invariant every target: PartNumber {
      quantity_of(items, target) + quantity_replaced(substitutions, target)
        == @units_in(asked, target) - @units_pending(pending.items(), target)
    }

    invariant every target: PartNumber {
      if @replacements.has(target) {
        quantity_of(items, target) == 0
      } else {
        quantity_replaced(substitutions, target) == 0
      }
    }

    invariant are_in_part_order(items) and are_in_chain_order(substitutions)
    invariant @is_queue(pending.items())
    invariant every item in items { @is_finished(item.part, pending.items()) }
    invariant every step in substitutions { @is_finished(step.replaced.part, pending.items()) }

    invariant every entry in pending.items() { @knows(entry.item.part) or asked.has(entry.item) }

    item = @take_deepest(edit pending)
    if @replacements.get(item.part) is some(kit) {
      prove every target: PartNumber {
        @units_of(item.part, target)
          == (if item.part == target { 1 } else { 0 }) + @units_in(kit, target)
      } by {
        kit_adds_up(self, item.part, kit.size, target)
      }

      prove every target: PartNumber {
        item.quantity * @units_in(kit, target) <= @units_in(asked, target)
      }

      by = @scale(kit, item.quantity)
      @add_pending(edit pending, by)
      substitutions.push(Substitution { replaced: item, by })
    } else if @parts.has(item.part) {
      items.push(item)
    } else {
      fail Problem.unknown_part(item.part)
    }
  }

  Resolution { items, substitutions }
}

type Pending { item: Item, depth: Size }

fn is_deeper(a: Pending, b: Pending) -> Bool {
  a.depth > b.depth or (a.depth == b.depth and a.item.part < b.item.part)
}

// The order in which `resolve` takes the numbers.
spec fn Catalog.comes_before(self, a: PartNumber, b: PartNumber) -> Bool {
  depth(@depths, a) > depth(@depths, b) or (depth(@depths, a) == depth(@depths, b) and a < b)
}

spec fn Catalog.is_queue(self, pending: [Pending]) -> Bool {
  is_heap(pending, is_deeper)
    and every entry in pending { entry.depth == depth(@depths, entry.item.part) }
}

// The number's turn has passed, so it can't come up again.
spec fn Catalog.is_finished(self, number: PartNumber, pending: [Pending]) -> Bool {
  every entry in pending { @comes_before(number, entry.item.part) }
}

spec fn Catalog.units_pending(self, pending: [Pending], target: PartNumber) -> Int {
  pending.sum(entry => entry.item.quantity * @units_of(entry.item.part, target))
}

fn Catalog.add_pending(self, edit pending: Heap<Pending>, items: [Item]) {
  proved require @is_queue(pending.items())
  claim @is_queue(pending.items())
  claim every entry in pending.items() { (old pending).items().has(entry) or items.has(entry.item) }
  claim every target: PartNumber {
    @units_pending(pending.items(), target)
      == @units_pending((old pending).items(), target) + @units_in(items, target)
  }

  for at, item in items {
    invariant @is_queue(pending.items())
    invariant every entry in pending.items() {
      (old pending).items().has(entry) or items.has(entry.item)
    }

    invariant every target: PartNumber {
      @units_pending(pending.items(), target)
        == @units_pending((old pending).items(), target) + @units_in(items[..at], target)
    }

    pending.push(Pending { item, depth: depth(@depths, item.part) }, is_deeper)
  }
}

// Removes every entry for the deepest number, and adds them up.
fn Catalog.take_deepest(self, edit pending: Heap<Pending>) -> Item {
  require not pending.is_empty()
  proved require @is_queue(pending.items())
  claim if succeeds {
    @is_queue(pending.items()) and @is_finished(result.part, pending.items())
  }

  claim if fails {
    @units_pending((old pending).items(), (old pending).items()[0].item.part) > Int.max_value()
  }

  claim if succeeds { result.part == (old pending).items()[0].item.part }
  claim every entry in pending.items() { (old pending).items().has(entry) }
  claim if succeeds {
    every target: PartNumber {
      @units_pending(pending.items(), target) + result.quantity * @units_of(result.part, target)
        == @units_pending((old pending).items(), target)
    }
  }

  proof heap_root_is_minimum(pending.items(), is_deeper)
  var merged = (pending.pop(is_deeper) else never).item
  while pending.peek() is some(next) and next.item.part == merged.part {
    invariant @is_queue(pending.items()) and merged.part == (old pending).items()[0].item.part
    invariant every entry in pending.items() { (old pending).items().has(entry) }
    invariant every entry in pending.items() { not @comes_before(entry.item.part, merged.part) }
    invariant every target: PartNumber {
      @units_pending(pending.items(), target) + merged.quantity * @units_of(merged.part, target)
        == @units_pending((old pending).items(), target)
    }

    merged.quantity = merged.quantity.checked_add(next.item.quantity) else fail TooLarge {}
    pending.pop(is_deeper)
  }

  proof heap_root_is_minimum(pending.items(), is_deeper)
  merged
}

fn Catalog.scale(self, kit: [Item], times: Quantity) -> List<Item> {
  claim if fails {
    any item in kit { times * @units_in(kit, item.part) > Int.max_value() }
  }

  claim if succeeds { is_multiple(result, kit, times) }
  claim if succeeds {
    every target: PartNumber { @units_in(result, target) == times * @units_in(kit, target) }
  }

  var scaled = List<Item>()
  for at, item in kit {
    invariant every target: PartNumber {
      @units_in(scaled, target) == times * @units_in(kit[..at], target)
    }

    scaled.push(Item { ..item, quantity: item.quantity.checked_mul(times) else fail TooLarge {} })
  }

  scaled
}
