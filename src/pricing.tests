// The bands are out of order on purpose.
const policy = Policy {
  bands: [
    Band { from_cost: 100, markup: 40 },
    Band { from_cost: 0, markup: 100 },
    Band { from_cost: 10, markup: 60 },
  ],
  margin_floor: 20,
  category_floors: Map.of_pairs([("glass", 50), ("oil", 0)]),
}

fn costing(cost: Price, category: Text? = none) -> Part {
  Part { description: "Part", category, cost }
}

test "a band starts at its own cost" {
  expect policy.retail_price(costing(0)) == 0
  expect policy.retail_price(costing(9.99)) == 19.98
  expect policy.retail_price(costing(10)) == 16
  expect policy.retail_price(costing(99.99)) == 159.98
  expect policy.retail_price(costing(100)) == 140
}

test "a floor is a share of the price, and is rounded up" {
  expect policy.floor_price(costing(100)) == 125
  expect policy.floor_price(costing(100.01)) == 125.02
}

test "a category's floor takes the place of the general one" {
  expect policy.floor_price(costing(100, "oil")) == 100
  expect policy.floor_price(costing(100, "brakes")) == 125
}

test "a floor above the band's price lifts the retail price" {
  expect policy.retail_price(costing(100, "glass")) == 200
}

test "bands have to give each cost exactly one markup" {
  from_zero = Band { from_cost: 0, markup: 50 }
  expect Bands.of([from_zero]) is not none
  expect Bands.of([]) is none
  expect Bands.of([Band { from_cost: 0.01, markup: 50 }]) is none
  expect Bands.of([from_zero, Band { from_cost: 0, markup: 60 }]) is none
}
