import ./catalog { Kit, Part }
import ./samples { deposit, item }

fn credit(number: PartNumber, cancels: Deposit) -> Credit { Credit { core: number, cancels } }

// OLDER was replaced by OLD, and OLD by a kit of one A and two B.
fn settled(deposits: [Deposit], cores: [Item]) -> Settlement {
  part = Part { description: "Part", cost: 1 }
  catalog = Catalog(
    Map.of_pairs([("A", part), ("B", part)]),
    Map.of_pairs([("OLDER", [item("OLD")]), ("OLD", [item("A"), item("B", 2)])]),
  )
  settle(catalog, deposits, cores)
}

test "deposits that no core cancels stay open" {
  expect settled([deposit("A", 50, 3)], [item("A")]) == Settlement {
    credits: [credit("A", deposit("A", 50))],
    uncredited_cores: [],
    open_deposits: [deposit("A", 50, 2)],
  }
}

test "a spare core, another part's core and an unknown one earn nothing" {
  expect settled([deposit("A", 50)], [item("B"), item("A", 3), item("JUNK")]) == Settlement {
    credits: [credit("A", deposit("A", 50))],
    uncredited_cores: [item("B"), item("A", 2), item("JUNK")],
    open_deposits: [],
  }
}

test "an old unit cancels only the largest of its kit's deposits" {
  expect settled([deposit("B", 20, 2), deposit("A", 50)], [item("OLDER")]) == Settlement {
    credits: [credit("OLDER", deposit("A", 50))],
    uncredited_cores: [],
    open_deposits: [deposit("B", 20, 2)],
  }
}

test "the order of the cores doesn't change the refund" {
  cores = each([item("OLD"), item("A")], [item("A"), item("OLD")])
  settlement = settled([deposit("A", 50), deposit("B", 20)], cores)
  expect settlement.credits.sorted_by(given => given.core[..])
    == [credit("A", deposit("A", 50)), credit("OLD", deposit("B", 20))]
}

test "a deposit is refunded after its part was replaced or dropped from the catalog" {
  expect settled([deposit("OLD", 45), deposit("GONE", 9)], [item("OLDER"), item("GONE")]).credits
    == [credit("OLDER", deposit("OLD", 45)), credit("GONE", deposit("GONE", 9))]
}

test "one part of a kit doesn't cancel the deposit on the unit that the kit replaced" {
  expect settled([deposit("OLD", 45)], [item("B")]).credits.is_empty()
}

test "deposits on a number and on its one-for-one replacement go by amount, and then by turn" {
  (first, second) = each(("OLDER", "OLD"), ("OLD", "OLDER"))
  expect settled(
    [deposit(first, 45), deposit(second, 50), deposit(second, 45)],
    [item("OLD", 2)],
  ).credits == [credit("OLD", deposit(second, 50)), credit("OLD", deposit(first, 45))]
}

test "of two equal deposits, the earlier is canceled" {
  expect settled([deposit("B", 20), deposit("A", 20)], [item("OLD")]).open_deposits
    == [deposit("A", 20)]
}

test "of two cores that fit the last deposit, the earlier is credited" {
  cores = each([item("OLD"), item("A")], [item("A"), item("OLD")])
  expect settled([deposit("A", 50)], cores).uncredited_cores == [cores[1]]
}

test "a repeated number's entries are each used in their own turn" {
  deposits = [deposit("A", 20, 2), deposit("A", 50, 3)]
  expect settled(deposits, [item("A", 2), item("OLD"), item("A", 3), item("OLD")]).uncredited_cores
    == [item("A"), item("OLD")]
  expect settled(deposits, [item("A", 2), item("A", 2)]) == Settlement {
    credits: [
      credit("A", deposit("A", 50, 2)),
      credit("A", deposit("A", 50)),
      credit("A", deposit("A", 20)),
    ],
    uncredited_cores: [],
    open_deposits: [deposit("A", 20)],
  }
}

// What each core fits in the catalog of `settled`, written out by hand.
table Number | text: PartNumber | fits: Str {
  older      | "OLDER"          | "OLDER OLD A B"
  kit        | "OLD"            | "OLDER OLD A B"
  a          | "A"              | "A"
  b          | "B"              | "B"
  gone       | "GONE"           | "GONE"
}

type Few = Int where 1 <= it <= 2
type Dollars = Int where 0 <= it <= 5
type Returned { number: Number, quantity: Few }
type Held { number: Number, quantity: Few, dollars: Dollars }

// Tries every deposit, and no deposit, for each single core.
fn best_refund(cores: [Number], deposits: [Held], open_units: [Int]) -> Int {
  number = cores.first() else return 0
  var best = best_refund(cores[1..], deposits, open_units)
  for at, held in deposits {
    if open_units[at] == 0 or not number.fits.words().has(held.number.text) { continue }
    var rest = copy open_units
    rest[at] -= 1
    best = max(best, held.dollars + best_refund(cores[1..], deposits, rest))
  }

  best
}

test "no search finds a larger refund" (returned: [Returned; 3], held: [Held; 4]) {
  settlement = settled(
    held.map(
      entry => deposit(entry.number.text, amounts.Money.units(entry.dollars * 100), entry.quantity)
    ),
    returned.map(entry => item(entry.number.text, entry.quantity)),
  )

  singles = returned.flat_map(entry => List.filled(entry.quantity, entry.number))
  expect total_value(settlement.credits.map(given => given.cancels)).units
    == 100 * best_refund(singles, held, held.map(entry => Int(entry.quantity)))
}

// Picks one of the numbers that there are so far.
type Pick { place: u8, quantity: Few }
type DrawnKit { first: Pick, second: Pick? }

// A and B are current, and each kit replaces one more old number.
fn drawn_catalog(kits: [DrawnKit]) -> Catalog {
  part = Part { description: "Part", cost: 1 }
  parts: Map<PartNumber, Part> = Map.of_pairs([("A", part), ("B", part)])

  var replacements = Map<PartNumber, Kit>()
  for at, drawn in kits {
    numbers = parts.keys() + replacements.keys()
    var picks: List<Pick> = [drawn.first]
    if drawn.second is some(second) { picks.push(second) }
    replacements["OLD{at}"] =
      picks.map(pick => item(numbers[Int(pick.place) % numbers.size], pick.quantity))
  }

  Catalog(parts, replacements)
}

// Replaces a current part one for one, by a new number or another current part.
fn Catalog.renumbered(self, from: PartNumber, to: PartNumber, updates_kits: Bool) -> Catalog {
  var parts = copy @parts, replacements = copy @replacements
  parts[to] = parts.swap_remove(from) else panic("the part is current")
  if updates_kits {
    for number, kit in @replacements {
      replacements[number] =
        kit.map(item => if item.part == from { Item { ..item, part: to } } else { item })
    }
  }

  replacements[from] = [item(to)]
  Catalog(parts, replacements)
}

fn Catalog.refunds(self, handed_in: PartNumber, paid_on: PartNumber) -> Bool {
  paid = deposit(paid_on, 45)
  settle(self, [paid], [item(handed_in)]).credits == [credit(handed_in, paid)]
}

// The rule for a fit, one step at a time.
fn Catalog.fits_by_model(self, handed_in: PartNumber, paid_on: PartNumber) -> Bool {
  if handed_in == paid_on { return true }
  if @replacements.get(paid_on) is some([only])
      and only.quantity == 1
      and @fits_by_model(handed_in, only.part) {
    return true
  }

  @replacements.get(handed_in) is some(kit) and kit.any(item => @fits_by_model(item.part, paid_on))
}

test "a core earns just the deposits that a model says it fits" (kits: [DrawnKit; 6]) {
  catalog = drawn_catalog(kits)
  numbers = catalog.parts.keys() + catalog.replacements.keys()
  for handed_in in numbers {
    settlement = settle(catalog, numbers.map(number => deposit(number, 45)), [item(handed_in, 9)])
    expect settlement.open_deposits.map(open => open.part)
      == numbers.filter(paid_on => not catalog.fits_by_model(handed_in, paid_on))
  }
}

type Renumbering { is_first_part: Bool, is_to_other_part: Bool, updates_kits: Bool }

test "a core still fits its deposit after any part is replaced one for one" (
  kits: [DrawnKit; 3],
  changes: [Renumbering; 3],
) {
  var before = drawn_catalog(kits)
  for at, change in changes {
    current = if change.is_first_part {
      before.parts.keys()
    } else {
      before.parts.keys().reversed()
    }

    to: PartNumber = if change.is_to_other_part and current.size > 1 {
      current[1]
    } else {
      "NEW{at}"
    }

    after = before.renumbered(current[0], to, change.updates_kits)

    numbers = current + before.replacements.keys()
    for handed_in in numbers {
      for paid_on in numbers {
        if before.refunds(handed_in, paid_on) { expect after.refunds(handed_in, paid_on) }
      }
    }

    expect after.refunds(to, current[0])
    before = after
  }
}
