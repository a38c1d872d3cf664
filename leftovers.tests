import ./samples { deposit }

test "an entry keeps its terms until it's used up" {
  var entries = untouched([deposit("A", 40, 3), deposit("B", 20), deposit("A", 50, 2)])
  entries[0].count -= 2
  entries[1].count -= 1
  expect remaining(entries) == [deposit("A", 40), deposit("A", 50, 2)]
}
