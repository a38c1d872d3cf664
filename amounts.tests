const most: Price = Money.units(Int.max_value())

test "a percentage is rounded to the nearest cent, and half a cent goes up" {
  expect percent_of(100, 8.875) == 8.88
  expect percent_of(0.10, 25) == 0.03
  expect percent_of(0.10, 24.999) == 0.02
}

test "an amount that doesn't fit is refused" {
  expect add(most, 0) == most and multiply(most, 1) == most and percent_of(most, 100) == most
  expect add(most, 0.01) fails TooLarge {}
  expect multiply(most, 2) fails TooLarge {}
  expect percent_of(most, 100.001) fails TooLarge {}
  expect total([most, most], price => price) fails TooLarge {}
}
