// Money, percentages and quantities. The arithmetic is exact, and fails if a result does not fit.

pub module

pub type Money = Decimal(2)
pub type Price = Money where it >= 0, "can't be negative"

// Three places are enough for a tax rate such as 8.875%.
pub type Percent = Decimal(3) where it >= 0, "can't be negative"

pub type Quantity = Int where it >= 1, "must be at least 1"
pub type Count = Int where it >= 0

pub data TooLarge {}

pub TooLarge is Shown {
  fn text(self) -> Text { "a quantity or an amount is too large to work out" }
}

pub fn add(a: Price, b: Price) -> Price fails TooLarge {
  claim fails == (a.units + b.units > Int.max_value())
  claim if succeeds { result == a + b }

  a.checked_add(b) else fail TooLarge {}
}

pub fn multiply(price: Price, quantity: Count) -> Price fails TooLarge {
  claim fails == (price.units * quantity > Int.max_value())
  claim if succeeds { result == price * quantity }

  Money.units(price.units.checked_mul(quantity) else fail TooLarge {})
}

pub fn total<T>(items: [T], price_of: fn(T) -> Price) -> Price fails TooLarge {
  claim fails == (items.sum(item => price_of(item).units) > Int.max_value())
  claim if succeeds { result == items.sum(price_of) }

  var sum: Price = 0
  for item in items { sum = add(sum, price_of(item)) }
  sum
}

// A percentage of some cents, to the nearest cent, with half a cent rounded up.
pub spec fn share_in_cents(cents: Int, percent: Percent) -> Int {
  (cents * percent.units + 50_000) / 100_000
}

pub fn percent_of(price: Price, percent: Percent) -> Price fails TooLarge {
  claim fails == (share_in_cents(price.units, percent) > Int.max_value())
  claim if succeeds { result.units == share_in_cents(price.units, percent) }
  claim if percent <= 100 { succeeds and result <= price }

  price.mul_div_decimal(percent, 100, :half_up) else fail TooLarge {}
}
