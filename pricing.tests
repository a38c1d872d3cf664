// The bands are out of order on purpose.
const policy = Policy {
  bands: [
    Band { from_cost: 100, markup: 40 },
    Band { from_cost: 0, markup: 100 },
    Band { from_cost: 10, markup: 60 },
  ],
  margin_floor: 20,
  category_floors: Map.of_pairs([("glass", 50), ("oil", 0)]),
}

fn costing(cost: Price, category: Text? = none) -> Part {
  Part { description: "Part", category, cost }
}

test "a band starts at its own cost" {
  expect policy.retail_price(costing(0)) == 0
  expect policy.retail_price(costing(9.99)) == 19.98
  expect policy.retail_price(costing(10)) == 16
  expect policy.retail_price(costing(99.99)) == 159.98
  expect policy.retail_price(costing(100)) == 140
}

test "a floor is a share of the price, and is rounded up" {
  expect policy.floor_price(costing(100)) == 125
  expect policy.floor_price(costing(100.01)) == 125.02
}

test "a category's floor takes the place of the general one" {
  expect policy.floor_price(costing(100, "oil")) == 100
  expect policy.floor_price(costing(100, "brakes")) == 125
  expect policy.floor_price(costing(100, "Oil")) == 125
}

test "a floor above the band's price lifts the retail price" {
  expect policy.retail_price(costing(100, "glass")) == 200
}

test "bands have to give each cost exactly one markup" {
  from_zero = Band { from_cost: 0, markup: 50 }
  expect Bands.of([from_zero]) is not none
  expect Bands.of([]) is none
  expect Bands.of([Band { from_cost: 0.01, markup: 50 }]) is none
  expect Bands.of([from_zero, Band { from_cost: 0, markup: 60 }]) is none
}

// A part that costs 100 has a retail price of 140, and a general floor of 125.
fn charged(agreement: Agreement?, category: Text? = none) -> (Price, Basis) {
  price = policy.unit_price(costing(100, category), agreement)
  (price.charged, price.basis)
}

test "a customer with no agreement pays retail" { expect charged(none) == (140, :retail) }

test "an agreement takes a share off retail, or adds one to the cost" {
  expect charged(Agreement { terms: :off_retail(10) }) == (126, :agreement)
  expect charged(Agreement { terms: :cost_plus(30) }) == (130, :agreement)
}

test "an agreed price is lifted to the floor" {
  expect charged(Agreement { terms: :cost_plus(25) }) == (125, :agreement)
  expect charged(Agreement { terms: :cost_plus(24.99) }) == (125, :margin_floor)
  expect charged(Agreement { terms: :off_retail(100) }, "oil") == (100, :margin_floor)
}

test "an agreed price is capped at retail" {
  expect charged(Agreement { terms: :cost_plus(40) }) == (140, :agreement)
  expect charged(Agreement { terms: :cost_plus(40.01) }) == (140, :retail_cap)
}

test "an agreed price that's too large to work out is capped at retail too" {
  agreement = Agreement { terms: :cost_plus(9_000_000_000_000_000) }
  expect policy.unit_price(costing(2_000), agreement)
    == UnitPrice { charged: 2_800, retail: 2_800, basis: :retail_cap }

  // Here the markup fits, but its sum with the cost doesn't.
  dear = costing(50_000_000_000_000_000)
  expect policy.unit_price(dear, Agreement { terms: :cost_plus(100) }).charged
    == 70_000_000_000_000_000
}

test "where the floor sets the retail price, the trade pays the same" {
  expect policy.unit_price(costing(100, "glass"), Agreement { terms: :off_retail(10) })
    == UnitPrice { charged: 200, retail: 200, basis: :margin_floor }
}

test "a category's terms take the place of the general ones, even if they're worse" {
  agreement = Agreement {
    terms: :off_retail(10),
    category_terms: Map.of_pairs([("oil", :cost_plus(35))]),
  }

  expect charged(agreement, "oil") == (135, :agreement)
  expect charged(agreement, "brakes") == (126, :agreement)
}

test "a core charge makes no difference to the price" (
  cents: u32,
  core_charge: Price,
  discount: Discount,
) {
  part = costing(amounts.Money.units(cents))
  agreement = Agreement { terms: each(:off_retail(discount), :cost_plus(discount)) }
  expect policy.unit_price(Part { ..part, core_charge }, agreement)
    == policy.unit_price(part, agreement)
}

fn on_special(special: Price, terms: Terms? = none, category: Text? = none) -> (Price, Basis) {
  agreement = terms.map(agreed => Agreement { terms: agreed })
  price = policy.unit_price(costing(100, category), agreement, special)
  (price.charged, price.basis)
}

test "a special is charged only if it's below retail, which is still shown" {
  expect policy.unit_price(costing(100), none, special: 139.99)
    == UnitPrice { charged: 139.99, retail: 140, basis: :special }
  expect on_special(each(140, 140.01, amounts.Money.units(Int.max_value()))) == (140, :retail)
}

test "a special is lifted to the floor, which is its category's if there is one" {
  expect on_special(125) == (125, :special)
  expect on_special(124.99) == (125, :margin_floor)
  expect on_special(110, category: "oil") == (110, :special)
  expect on_special(0, category: "oil") == (100, :margin_floor)
}

test "where the floor sets the retail price, a walk-in customer is told that it stopped a special" {
  expect on_special(each(150, 199.99), category: "glass") == (200, :margin_floor)
  expect on_special(200, category: "glass") == (200, :retail)
}

test "where the floor sets the retail price, a special has no effect on an account" {
  expect on_special(150, :cost_plus(99), "glass") == (200, :margin_floor)
  expect on_special(150, :cost_plus(100), "glass") == (200, :agreement)
  expect on_special(150, :cost_plus(101), "glass") == (200, :retail_cap)
}

test "a trade discount never comes off a special" {
  expect on_special(139, :off_retail(5)) == (133, :agreement)
  expect on_special(133, :off_retail(5)) == (133, :agreement)
}

test "an account pays no more than a walk-in customer, and no less than the floor" {
  expect on_special(132.99, :off_retail(5)) == (132.99, :special)
  expect on_special(139, :cost_plus(50)) == (139, :special)
  expect on_special(145, :cost_plus(50)) == (140, :retail_cap)
  expect on_special(1, :off_retail(5)) == (125, :margin_floor)
  expect on_special(1, :cost_plus(25)) == (125, :agreement)
}
