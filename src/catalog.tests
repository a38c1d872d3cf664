const plain_part = Part { description: "Part", cost: 1 }

fn item(part: PartNumber, quantity: Quantity = 1) -> Item { Item { part, quantity } }

// The current parts are A, B and C.
fn catalog_with(replacements: [(PartNumber, Kit)]) -> Catalog {
  Catalog(
    Map.of_pairs([("A", plain_part), ("B", plain_part), ("C", plain_part)]),
    Map.of_pairs(replacements),
  )
}

test "chains that meet again aren't a loop" {
  catalog = catalog_with([("X", [item("Y"), item("Z")]), ("Y", [item("Z")]), ("Z", [item("A")])])
  expect catalog.depths == Map.of_pairs([("X", 3), ("Y", 2), ("Z", 1)])
}

test "a number that replaces itself is refused" {
  expect catalog_with([("X", [item("X")])]) fails :replacement_loop(["X"])
}

test "a loop through a kit is refused, and only its own numbers are named" {
  expect catalog_with([
    ("X", [item("Y")]),
    ("Y", [item("A"), item("Z")]),
    ("Z", [item("Y")]),
  ]) fails :replacement_loop(["Y", "Z"])
}

test "a chain that ends at an unknown number is refused" {
  expect catalog_with([("X", [item("Y")]), ("Y", [item("A"), item("Z")])]) fails :dead_end("Y", "Z")
}

test "a number can't be both current and replaced" {
  expect catalog_with([("A", [item("B")])]) fails :current_and_replaced("A")
}
