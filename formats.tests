const example: [u8] = embed "examples/dealer.json"

// What's wrong with the example dealer after an edit.
fn refusal(original: Str, edited: Str) -> Text {
  _ = read_dealer(example.replace(original, edited)) catch e { return "{e}" }
  "nothing"
}

test "the example dealer is read" { expect read_dealer(example).catalog.parts.size == 5 }

test "a mistake in a dealer's file is refused, with its place" {
  expect refusal(`"margin_floor"`, `"margin_flor"`)
    == `"pricing": line 20: margin_flor isn't allowed here. Did you mean margin_floor?`
  expect refusal(`"margin_floor": 15`, `"margin_floor": 100`)
    == `"pricing.margin_floor": must be below 100`
  expect refusal(`"off_retail": 20`, `"off_retail": 101`)
    == `"accounts.hillside.agreement.terms.off_retail, line 26": can't be above 100`
  expect refusal(`"off_retail": 20`, `"off_retail": -1`)
    == `"accounts.hillside.agreement.terms.off_retail, line 26": can't be negative`
  expect refusal(`0.85`, `-0.85`) == `"parts.BLT-8.cost, line 5": can't be negative`
  expect refusal(`0.85`, `0.855`)
    == `"parts.BLT-8.cost, line 5": must have at most 2 digits after the point`
  expect refusal(`"from_cost": 0`, `"from_cost": 1`)
    == `"pricing.bands": needs a band from a cost of 0`
  expect refusal(`"from_cost": 500`, `"from_cost": 100`)
    == `"pricing.bands": has two bands from the same cost`
  expect refusal(`"BAT-48":`, `"BLT-8":`) == `"parts.BLT-8, line 5": appears twice`
  expect refusal(`"BAT-48":`, `" ":`) == `"parts. , line 4": its name can't be blank`
  expect refusal(`[{ "part": "ALT-200" }]`, `[]`)
    == `"replacements.ALT-100, line 10": needs at least one part`
  expect refusal(`"quantity": 2`, `"quantity": 0`)
    == `"replacements.ALT-200[2].quantity, line 11": must be at least 1`
  expect refusal(`"part": "HRN-12"`, `"part": "HRN-13"`)
    == `ALT-200 is replaced by HRN-13, which isn't in the catalog`
  expect refusal(`"BAT-48":`, `"ALT-100":`)
    == `ALT-100 is both a current part and a replaced number`
}

test "of several mistakes, the catalog's is named, then a floor's, then the first account's" {
  var source = example
    .replace(`"fluids": {`, `"Fluids": {`)
    .replace(
      `{ "cost_plus": 25 }`,
      `{ "cost_plus": 25 }, "category_terms": { "tires": { "cost_plus": 5 }, "glass": { "cost_plus": 5 } }`,
    )

  expect read_dealer(source) fails UnknownCategory.terms("city-fleet", "glass")

  source = source.replace(`"batteries": 25`, `"batteries": 25, "wipers": 10`)
  expect read_dealer(source) fails UnknownCategory.floor("wipers")

  // Names are sorted by their bytes, as part numbers are, so capitals come first.
  source = source.replace(`"wipers": 10`, `"wipers": 10, "Wires": 10, "belts": 10`)
  expect read_dealer(source) fails UnknownCategory.floor("Wires")

  source = source.replace(`"part": "HRN-12"`, `"part": "ALT-100"`)
  expect read_dealer(source) fails catalog.Problem.replacement_loop(["ALT-100", "ALT-200"])
}

test "a category that's misspelled on its only part is noticed through its floor" {
  expect refusal(`"category": "batteries"`, `"category": "batteries "`)
    == "there's a margin floor for category batteries, which no part has"
}
