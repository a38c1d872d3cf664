// The terms that the claims about a catalog use, and the facts about chains that they need.
part of catalog

spec fn is_replaced_by(
  replacements: Map<PartNumber, Kit>,
  number: PartNumber,
  next: PartNumber,
) -> Bool {
  replacements.get(number) is some(kit) and any item in kit { item.part == next }
}

// Each number is replaced by the next, and the last by the first.
pub spec fn is_loop(replacements: Map<PartNumber, Kit>, numbers: [PartNumber]) -> Bool {
  last = numbers.last() else return false
  is_replaced_by(replacements, last, numbers[0])
    and every at in 1..numbers.size { is_replaced_by(replacements, numbers[at - 1], numbers[at]) }
}

// These parts and replacements really have the problem.
pub spec fn Problem.is_in(
  self,
  parts: Map<PartNumber, Part>,
  replacements: Map<PartNumber, Kit>,
) -> Bool {
  match self {
    :unknown_part(_) => false
    :current_and_replaced(number) => parts.has(number) and replacements.has(number)
    :dead_end(replaced, missing) => is_replaced_by(replacements, replaced, missing)
      and not parts.has(missing)
      and not replacements.has(missing)
    :replacement_loop(numbers) => is_loop(replacements, numbers)
  }
}

// An accepted catalog has none of the problems that one can be refused for.
pub proof fn has_no_problem(catalog: Catalog, problem: Problem) {
  claim not problem.is_in(catalog.parts, catalog.replacements)

  if problem is :replacement_loop(numbers) and is_loop(catalog.replacements, numbers) {
    depth_falls(catalog, numbers, numbers.size - 1)
  }
}

proof fn depth_falls(catalog: Catalog, chain: [PartNumber], end: Int) {
  require 0 <= end < chain.size
  require every at in 1..chain.size {
    is_replaced_by(catalog.replacements, chain[at - 1], chain[at])
  }

  claim depth(catalog.depths, chain[end]) <= depth(catalog.depths, chain[0])

  if end > 0 { depth_falls(catalog, chain, end - 1) }
}

pub spec fn Catalog.knows(self, number: PartNumber) -> Bool {
  @parts.has(number) or @replacements.has(number)
}

// How many of `target` one unit of `number` comes to, or passes through if `target` is an old
// number: the quantities along each chain are multiplied, and the chains are added up.
pub spec fn Catalog.units_of(self, number: PartNumber, target: PartNumber) -> Int {
  decreases (depth(@depths, number), 1, 0)
  claim result >= 0

  own = if number == target { 1 } else { 0 }
  kit = @replacements.get(number) else return own
  own + @units_in_first(number, kit.size, target)
}

// The same, for just the first `count` items of an old number's kit.
spec fn Catalog.units_in_first(self, number: PartNumber, count: Int, target: PartNumber) -> Int {
  require @replacements.has(number), 0 <= count <= @replacements[number].size
  decreases (depth(@depths, number), 0, count)
  claim result >= 0

  if count == 0 { return 0 }
  item = @replacements[number][count - 1]
  @units_in_first(number, count - 1, target) + item.quantity * @units_of(item.part, target)
}

proof fn kit_adds_up(catalog: Catalog, number: PartNumber, count: Int, target: PartNumber) {
  require catalog.replacements.has(number), 0 <= count <= catalog.replacements[number].size
  claim catalog.units_in_first(number, count, target)
    == catalog.units_in(catalog.replacements[number][..count], target)

  if count > 0 { kit_adds_up(catalog, number, count - 1, target) }
}

pub spec fn Catalog.units_in(self, items: [Item], target: PartNumber) -> Int {
  items.sum(item => item.quantity * @units_of(item.part, target))
}

pub spec fn quantity_of(items: [Item], target: PartNumber) -> Int {
  items.sum(item => if item.part == target { item.quantity } else { 0 })
}

pub spec fn quantity_replaced(steps: [Substitution], target: PartNumber) -> Int {
  steps.sum(step => if step.replaced.part == target { step.replaced.quantity } else { 0 })
}

spec fn is_multiple(items: [Item], kit: [Item], times: Int) -> Bool {
  items.size == kit.size and every at, item in items {
    item.part == kit[at].part and item.quantity == kit[at].quantity * times
  }
}

// The step shows an old number's whole kit, once for each unit that's replaced.
spec fn Catalog.has_step(self, step: Substitution) -> Bool {
  kit = @replacements.get(step.replaced.part) else return false
  is_multiple(step.by, kit, step.replaced.quantity)
}

// The steps are the catalog's, and replace just the old units that the order passes through.
pub spec fn Catalog.explains(self, asked: [Item], steps: [Substitution]) -> Bool {
  (every step in steps { @has_step(step) }) and every number: PartNumber {
    if @replacements.has(number) { quantity_replaced(steps, number) == @units_in(asked, number) }
  }
}

// No old number is replaced twice, or turns up in a kit after it was replaced.
pub spec fn are_in_chain_order(steps: [Substitution]) -> Bool {
  every at, step in steps {
    every earlier in 0..at {
      number = steps[earlier].replaced.part
      step.replaced.part != number and every item in step.by { item.part != number }
    }
  }
}

pub spec fn are_in_part_order(items: [Item]) -> Bool {
  every at, item in items {
    every earlier in 0..at { items[earlier].part < item.part }
  }
}

// How many of `target` the customer takes away, which is none of an old number.
pub spec fn Catalog.units_supplied(self, asked: [Item], target: PartNumber) -> Int {
  if @replacements.has(target) { 0 } else { @units_in(asked, target) }
}

// Every number is known, and no quantity along the way is too large to work out.
pub spec fn Catalog.can_supply(self, asked: [Item]) -> Bool {
  (every item in asked { @knows(item.part) })
    and every number: PartNumber { @units_in(asked, number) <= Int.max_value() }
}

// `target` is the number itself, or replaced it, directly or not.
pub spec fn Catalog.leads_to(self, number: PartNumber, target: PartNumber) -> Bool {
  decreases depth(@depths, number)

  if number == target { return true }
  kit = @replacements.get(number) else return false
  any item in kit { @leads_to(item.part, target) }
}

// What a number has become by being replaced one for one, in any number of steps. It's an old
// number itself if a kit replaced it next.
pub spec fn Catalog.latest_number(self, number: PartNumber) -> PartNumber {
  decreases depth(@depths, number)

  kit = @replacements.get(number) else return number
  if kit.size == 1 and kit[0].quantity == 1 { @latest_number(kit[0].part) } else { number }
}

proof fn chain_goes_on(catalog: Catalog, start: PartNumber, number: PartNumber, next: PartNumber) {
  require is_replaced_by(catalog.replacements, number, next)
  decreases depth(catalog.depths, start)
  claim if catalog.leads_to(start, number) { catalog.leads_to(start, next) }

  if catalog.replacements.get(start) is some(kit) {
    prove every item in kit {
      if catalog.leads_to(item.part, number) { catalog.leads_to(item.part, next) }
    } by {
      chain_goes_on(catalog, item.part, number, next)
    }
  }
}

// A chain that reaches a number goes on to its latest one, so no fit is lost by going by that.
pub proof fn chain_reaches_latest(catalog: Catalog, start: PartNumber, number: PartNumber) {
  decreases depth(catalog.depths, number)
  claim if catalog.leads_to(start, number) {
    catalog.leads_to(start, catalog.latest_number(number))
  }

  if catalog.replacements.get(number) is some(kit) {
    chain_goes_on(catalog, start, number, kit[0].part)
    chain_reaches_latest(catalog, start, kit[0].part)
  }
}

// A search that follows every replacement misses nothing.
proof fn search_is_complete(
  catalog: Catalog,
  found: Set<PartNumber>,
  start: PartNumber,
  target: PartNumber,
) {
  require found.has(start)
  require every number, kit in catalog.replacements {
    if found.has(number) {
      every item in kit { found.has(item.part) }
    }
  }

  decreases depth(catalog.depths, start)
  claim if catalog.leads_to(start, target) { found.has(target) }

  if catalog.replacements.get(start) is some(kit) {
    prove every item in kit {
      if catalog.leads_to(item.part, target) { found.has(target) }
    } by {
      search_is_complete(catalog, found, item.part, target)
    }
  }
}

// A search that only follows replacements stays on the chains.
proof fn search_is_sound(catalog: Catalog, found: [PartNumber], start: PartNumber, count: Int) {
  require 0 <= count <= found.size
  require every at, number in found {
    number == start
      or any earlier in 0..at { is_replaced_by(catalog.replacements, found[earlier], number) }
  }

  claim every at in 0..count { catalog.leads_to(start, found[at]) }

  if count > 0 {
    search_is_sound(catalog, found, start, count - 1)
    last = found[count - 1]
    prove every at in 0..count - 1 {
      if is_replaced_by(catalog.replacements, found[at], last) { catalog.leads_to(start, last) }
    } by {
      chain_goes_on(catalog, start, found[at], last)
    }
  }
}
