import ./samples { item }

const plain_part = Part { description: "Part", cost: 1 }

// The current parts are A, B and C.
fn catalog_with(replacements: [(PartNumber, Kit)]) -> Catalog {
  Catalog(
    Map.of_pairs([("A", plain_part), ("B", plain_part), ("C", plain_part)]),
    Map.of_pairs(replacements),
  )
}

test "chains that meet again aren't a loop" {
  catalog = catalog_with([("X", [item("Y"), item("Z")]), ("Y", [item("Z")]), ("Z", [item("A")])])
  expect catalog.depths == Map.of_pairs([("X", 3), ("Y", 2), ("Z", 1)])
}

test "a number that replaces itself is refused" {
  expect catalog_with([("X", [item("X")])]) fails :replacement_loop(["X"])
}

test "a loop through a kit is refused, and only its own numbers are named" {
  expect catalog_with([
    ("X", [item("Y")]),
    ("Y", [item("A"), item("Z")]),
    ("Z", [item("Y")]),
  ]) fails :replacement_loop(["Y", "Z"])
}

test "a loop is named in the order of its replacements" {
  expect catalog_with([
    ("X", [item("Z")]),
    ("Y", [item("X")]),
    ("Z", [item("Y")]),
  ]) fails :replacement_loop(["X", "Z", "Y"])
}

test "a chain that ends at an unknown number is refused" {
  expect catalog_with([("X", [item("Y")]), ("Y", [item("A"), item("Z")])]) fails :dead_end("Y", "Z")
}

test "a number can't be both current and replaced" {
  expect catalog_with([("A", [item("B")])]) fails :current_and_replaced("A")
}

test "a current part is supplied as it is" {
  expect catalog_with([]).resolve([item("A", 3)])
    == Resolution { items: [item("A", 3)], substitutions: [] }
}

test "an unknown number is refused" {
  expect catalog_with([]).resolve([item("a")]) fails Problem.unknown_part("a")
}

test "quantities multiply along a chain, and add up where chains meet" {
  catalog = catalog_with([
    ("X", [item("Z"), item("Y", 2), item("B")]),
    ("Y", [item("Z", 3)]),
    ("Z", [item("B", 5), item("A")]),
  ])
  expect catalog.resolve([item("X", 2)]) == Resolution {
    items: [item("A", 14), item("B", 72)],
    substitutions: [
      Substitution { replaced: item("X", 2), by: [item("Z", 2), item("Y", 4), item("B", 2)] },
      Substitution { replaced: item("Y", 4), by: [item("Z", 12)] },
      Substitution { replaced: item("Z", 14), by: [item("B", 70), item("A", 14)] },
    ],
  }
}

test "a part that's asked for in several ways is listed once" {
  catalog = catalog_with([("X", [item("B", 2)])])
  expect catalog.resolve([item("B"), item("X"), item("A"), item("X")]) == Resolution {
    items: [item("A"), item("B", 5)],
    substitutions: [Substitution { replaced: item("X", 2), by: [item("B", 4)] }],
  }
}

test "a quantity that doesn't fit is refused" {
  catalog = catalog_with([("X", [item("A", 2)]), ("Y", [item("A"), item("A")])])
  expect catalog.resolve([item(each("X", "Y"), 1 << 62)]) fails TooLarge {}
}

test "the largest quantity that fits is supplied" {
  catalog = catalog_with([("X", [item("A", 2)])])
  expect catalog.resolve([item("X", (1 << 62) - 1), item("A")]).items
    == [item("A", Int.max_value())]
}

test "a number that 2^60 chains lead to is followed once" {
  var replacements: List<(PartNumber, Kit)> = [("N60", [item("A")])]
  for level in 0..60 {
    replacements.push(("N{level}", [item("L{level}"), item("R{level}")]))
    replacements.push(("L{level}", [item("N{level + 1}")]))
    replacements.push(("R{level}", [item("N{level + 1}")]))
  }

  resolution = catalog_with(replacements).resolve([item("N0")])
  expect resolution.items == [item("A", 1 << 60)] and resolution.substitutions.size == 181
}

test "only a number that was replaced one for one has another latest number" {
  catalog = catalog_with([("W", [item("X")]), ("X", [item("Y")]), ("Y", [item("A", 2)])])
  expect catalog.under_latest_numbers([item("X", 3), item("W"), item("Y"), item("A"), item("GONE")])
    == [item("Y", 3), item("Y"), item("Y"), item("A"), item("GONE")]
}

// With so few numbers, generated chains often meet or loop.
const numbers: List<PartNumber> = ["A", "B", "C", "X", "Y", "Z"]

type OldNumber = Int where 3 <= it < 6
type AnyNumber = Int where 0 <= it < 6
type Few = Int where 1 <= it <= 9
type Link { from: OldNumber, to: AnyNumber, quantity: Few }

// Follows each chain separately. Returns none if one is longer than a chain without a loop can be.
fn chain_ends(replacements: Map<PartNumber, Kit>, asked: Item, steps: Int = 0) -> List<Item>? {
  if steps > replacements.size { return none }
  kit = replacements.get(asked.part) else return [asked]
  var ends = List<Item>()
  for next in kit {
    ends += try chain_ends(replacements, item(next.part, next.quantity * asked.quantity), steps + 1)
  }

  ends
}

test "refusals and quantities match a model that walks every chain" (
  links: List<Link>,
  quantity: Few,
) {
  var replacements: Map<PartNumber, Kit> =
    Map.of_pairs([("X", [item("A")]), ("Y", [item("B")]), ("Z", [item("C")])])
  parts = catalog_with([]).parts
  for link in links {
    var proposed = copy replacements
    proposed[numbers[link.from]].push(item(numbers[link.to], link.quantity))
    if numbers.any(number => chain_ends(proposed, item(number)) is none) {
      expect Catalog(parts, proposed) fails :replacement_loop(_)
    } else {
      replacements = proposed
    }
  }

  catalog = Catalog(parts, replacements)
  for number in numbers {
    ends = chain_ends(replacements, item(number, quantity)) else panic("loops were left out")
    var expected = List<Item>()
    for part in numbers {
      total = ends.filter(end => end.part == part).sum(end => end.quantity)
      if total > 0 { expected.push(item(part, total)) }
    }

    expect catalog.resolve([item(number, quantity)]).items == expected
  }
}
