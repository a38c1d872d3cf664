import ./samples { example_dealer, with_returns, with_specials }

fn refusal_of(source: [u8]) -> Text {
  _ = read_dealer(source) catch e { return "{e}" }
  "nothing"
}

// What's wrong with the example dealer after an edit.
fn refusal(original: Str, edited: Str) -> Text {
  refusal_of(example_dealer.replace(original, edited))
}

test "the example dealer is read" { expect read_dealer(example_dealer).catalog.parts.size == 5 }

test "a mistake in a dealer's file is refused, with its place" {
  expect refusal(`"margin_floor"`, `"margin_flor"`)
    == `"pricing": line 20: margin_flor isn't allowed here. Did you mean margin_floor?`
  expect refusal(`"margin_floor": 15`, `"margin_floor": 100`)
    == `"pricing.margin_floor": must be below 100`
  expect refusal(`"off_retail": 20`, `"off_retail": 101`)
    == `"accounts.hillside.agreement.terms.off_retail, line 26": can't be above 100`
  expect refusal(`"off_retail": 20`, `"off_retail": -1`)
    == `"accounts.hillside.agreement.terms.off_retail, line 26": can't be negative`
  expect refusal(`0.85`, `-0.85`) == `"parts.BLT-8.cost, line 5": can't be negative`
  expect refusal(`0.85`, `0.855`)
    == `"parts.BLT-8.cost, line 5": must have at most 2 digits after the point`
  expect refusal(`"from_cost": 0`, `"from_cost": 1`)
    == `"pricing.bands": needs a band from a cost of 0`
  expect refusal(`"from_cost": 500`, `"from_cost": 100`)
    == `"pricing.bands": has two bands from the same cost`
  expect refusal(`"BAT-48":`, `"BLT-8":`) == `"parts.BLT-8, line 5": appears twice`
  expect refusal(`"BAT-48":`, `" ":`) == `"parts. , line 4": its name can't be blank`
  expect refusal(`[{ "part": "ALT-200" }]`, `[]`)
    == `"replacements.ALT-100, line 10": needs at least one part`
  expect refusal(`"quantity": 2`, `"quantity": 0`)
    == `"replacements.ALT-200[2].quantity, line 11": must be at least 1`
  expect refusal(`"part": "HRN-12"`, `"part": "HRN-13"`)
    == `ALT-200 is replaced by HRN-13, which isn't in the catalog`
  expect refusal(`"BAT-48":`, `"ALT-100":`)
    == `ALT-100 is both a current part and a replaced number`
}

test "of several mistakes, the catalog's is named, then a floor's, then the first account's" {
  var source = example_dealer
    .replace(`"fluids": {`, `"Fluids": {`)
    .replace(
      `{ "cost_plus": 25 }`,
      `{ "cost_plus": 25 }, "category_terms": { "tires": { "cost_plus": 5 }, "glass": { "cost_plus": 5 } }`,
    )

  expect read_dealer(source) fails UnknownCategory.terms("city-fleet", "glass")

  source = source.replace(`"batteries": 25`, `"batteries": 25, "wipers": 10`)
  expect read_dealer(source) fails UnknownCategory.floor("wipers")

  // Names are sorted by their bytes, as part numbers are, so capitals come first.
  source = source.replace(`"wipers": 10`, `"wipers": 10, "Wires": 10, "belts": 10`)
  expect read_dealer(source) fails UnknownCategory.floor("Wires")

  source = source.replace(`"part": "HRN-12"`, `"part": "ALT-100"`)
  expect read_dealer(source) fails catalog.Problem.replacement_loop(["ALT-100", "ALT-200"])
}

test "the terms for returns are optional, and so is each of their fields" {
  expect read_dealer(example_dealer).return_terms
    == ReturnTerms { restocking_fee: 0, final_sale: Set() }
  expect read_dealer(with_returns(`{}`)).return_terms == ReturnTerms {}
  expect read_dealer(
    with_returns(`{"restocking_fee": 100, "final_sale": ["fluids", "fluids"]}`)
  ).return_terms == ReturnTerms { restocking_fee: 100, final_sale: Set.of(["fluids"]) }
}

test "a restocking fee is from 0 to 100" {
  expect refusal_of(with_returns(`{"restocking_fee": 100.001}`))
    == `"returns.restocking_fee": can't be above 100`
  expect refusal_of(with_returns(`{"restocking_fee": -1}`))
    == `"returns.restocking_fee": can't be negative`
}

test "the first unknown final-sale category by name is refused, after every other mistake" {
  source = with_returns(`{"final_sale": ["tires", "fluids", "belts", "glass"]}`)
  expect read_dealer(source) fails UnknownCategory.final_sale("belts")
  expect read_dealer(source.replace(`"fluids": {`, `"wipers": {`)) fails UnknownCategory.terms(
    "hillside",
    "wipers",
  )
  expect read_dealer(source.replace(`"batteries": 25`, `"wipers": 25`)) fails UnknownCategory.floor(
    "wipers"
  )
}

test "specials are optional" {
  expect read_dealer(example_dealer).specials.is_empty()
  expect read_dealer(with_specials(`{}`)).specials.is_empty()
}

test "a special's amount is refused as a cost is, and its entry is named" {
  amount = each(`-1`, `0.855`, `1e30`, `null`, `"cheap"`, `[1]`)
  expect read_dealer(with_specials("\{\"BLT-8\": {amount}}")) fails BadEntry { .. }
  expect refusal_of(with_specials("\{\"ALT-300\": 159.99, \"BLT-8\": {amount}}"))
    == refusal(`0.85`, amount).replace("parts.BLT-8.cost, line 5", "specials.BLT-8, line 2")
}

test "a part can't have two specials" {
  expect refusal_of(with_specials(`{"BLT-8": 1, "BLT-8": 2}`))
    == `"specials.BLT-8, line 2": appears twice`
}

test "a special's number is refused after every other mistake" {
  var source = with_specials(`{"AAA-1": 5}`)
  expect read_dealer(source) fails UnknownSpecial { part: "AAA-1" }

  source = with_returns(`{"final_sale": ["tires"]}`, source)
  expect read_dealer(source) fails UnknownCategory.final_sale("tires")

  source = source.replace(`"part": "HRN-12"`, `"part": "HRN-13"`)
  expect read_dealer(source) fails catalog.Problem.dead_end("ALT-200", "HRN-13")
}

test "a category that's misspelled on its only part is noticed through its floor" {
  expect refusal(`"category": "batteries"`, `"category": "batteries "`)
    == "there's a margin floor for category batteries, which no part has"
}

// Entries to add at the start of one of the example's lists, and the place and reason that they're
// refused with. NAME stands for an entry's name.
data Mistake { list: Str, entries: Str, place: Str, reason: Str }

const mistakes = [
  Mistake { list: "parts", entries: `NAME: 5`, place: "parts.NAME", reason: "must be an object" },
  Mistake {
    list: "parts",
    entries: `NAME: { "description": "", "cost": 1 }, NAME: { "description": "", "cost": 1 }`,
    place: "parts.NAME",
    reason: "appears twice",
  },
  Mistake {
    list: "parts",
    entries: `NAME: { "description": "" }`,
    place: "parts.NAME.cost",
    reason: "is needed",
  },
  Mistake {
    list: "parts",
    entries: `"other": { "description": NAME, "cost": 1 }, NAME: { "description": NAME, "cost": -1 }`,
    place: "parts.NAME.cost",
    reason: "can't be negative",
  },
  Mistake {
    list: "replacements",
    entries: `NAME: [{ "part": NAME, "quantity": 2 }, { "part": NAME, "quantity": 0 }]`,
    place: "replacements.NAME[1].quantity",
    reason: "must be at least 1",
  },
  Mistake {
    list: "specials",
    entries: `NAME: -1`,
    place: "specials.NAME",
    reason: "can't be negative",
  },
  Mistake {
    list: "category_floors",
    entries: `NAME: 100`,
    place: "pricing.category_floors.NAME",
    reason: "must be below 100",
  },
  Mistake {
    list: "accounts",
    entries: `NAME: { "agreement": { "category_terms": { NAME: {} } } }`,
    place: "accounts.NAME.agreement.category_terms.NAME",
    reason: "must be off_retail or cost_plus",
  },
  Mistake {
    list: "category_terms",
    entries: `NAME: { "off_retail": 101 }`,
    place: "accounts.hillside.agreement.category_terms.NAME.off_retail",
    reason: "can't be above 100",
  },
]

// Some exporters write a character as an escape even where JSON doesn't need one.
fn with_escapes(name: Str) -> Text {
  escaped = name.char_list().map(c => if Int(c) <= 0xffff { `\u` + Int(c).hex(4) } else { "{c}" })
  "\"{escaped.join("")}\""
}

fn expect_named(mistake: Mistake, name: Str, is_escaped: Bool, is_one_line: Bool) {
  full = with_specials(`{"ALT-300": 159.99}`)
  source = if is_one_line { full.replace("\n", "") } else { full }
  opening = "\"{mistake.list}\": \{"
  written = if is_escaped { with_escapes(name) } else { json.quote(name) }
  edited = source.replace(opening, "{opening} {mistake.entries.replace("NAME", written)},")

  line = source.cut_bytes(opening).0.count(byte => byte == '\n') + 1
  place = mistake.place.replace("NAME", name) + if is_one_line { "" } else { ", line {line}" }
  expect refusal_of(edited) == "\"{place}\": {mistake.reason}"
}

test "a refused entry is named, whatever its name holds" (
  text: Text,
  is_escaped: Bool,
  is_one_line: Bool,
) {
  // The prefix keeps the name from being blank, or one that the example has already.
  for mistake in mistakes { expect_named(mistake, "x{text}", is_escaped, is_one_line) }
}

test "a name that's long, or looks like JSON or a place, is given as it is" {
  name: Text = each("*", "a.*[0], line 2", `1/2" hose`, `\`, `"}],{[:`, "ÖL\n5", "9".repeat(2_000))
  is_escaped = each(false, true)
  is_one_line = each(false, true)
  for mistake in mistakes { expect_named(mistake, name, is_escaped, is_one_line) }
}

test "an entry with an unknown field, or half of a character, is named too" {
  expect refusal(`"cost": 0.85`, `"cots": 0.85`)
    == `"parts.BLT-8": line 5: cots isn't allowed here. Did you mean cost?`
  expect refusal(`"cost_plus": 25`, `"plus": 25`)
    == `"accounts.city-fleet.agreement.terms.plus, line 28": its name must be off_retail or cost_plus`
  expect refusal(`"part": "HRN-12"`, `"part": "HRN\ud800"`)
    == `"replacements.ALT-200[1].part": has half of a surrogate pair`
  expect refusal(`"BAT-48":`, `"BAT\ud800-48":`)
    == "\"parts.BAT\u{fffd}-48\": has half of a surrogate pair"
}

test "a ticket that was written before there were receipts is still read" {
  source = `{"substitutions":[],`
    + `"lines":[{"part":"BLT-8","description":"Flange bolt","quantity":1,`
    + `"price":{"charged":1.70,"retail":1.70,"basis":"retail"},"amount":1.70,"core_charge":0.00}],`
    + `"cores":{"credits":[],"uncredited_cores":[],"open_deposits":[]},`
    + `"totals":{"parts":1.70,"freight":0.00,"tax":0.14,"core_charges":0.00,`
    + `"core_credits":0.00,"due":1.84}}`

  ticket = json.decode_strict<Ticket>(source)
  expect ticket.totals.due == 1.84 and ticket.receipt.lines.is_empty()
}

test "a returned item needs only its part, but a receipt needs every field" {
  source = `{"returns": [{"items": [{"part": "A"}], "receipt": {"tax": 0, "lines": [`
    + `{"part": "A", "quantity": 1, "price": 1, "core_charge": 0, "final_sale": true}]}}]}`

  returned = read_order(source).returns[0].items[0]
  expect returned.quantity == 1 and not returned.defective
  expect read_order(source.replace(`, "final_sale": true`, "")) fails json.Error {
    path: "returns[0].receipt.lines[0].final_sale",
    ..,
  }
}

// This has each of an order's fields that can hold text.
const full_order = """
  \{"account": "a", "items": [\{"part": "b"}, \{"part": "c"}], "cores": [\{"part": "d"}],
  "open_deposits": [\{"part": "e", "amount": 1}], "returns": [\{"items": [\{"part": "f"}],
  "receipt": \{"tax": 0, "lines": [
  \{"part": "g", "quantity": 1, "price": 1, "core_charge": 0, "final_sale": true}]}}]}
  """

fn order_refusal_of(source: [u8]) -> Text {
  _ = read_order(source) catch e { return "{e}" }
  "nothing"
}

// A stray continuation, Latin-1, a character that's cut short, an overlong one and a surrogate.
const bad_bytes: List<List<u8>> = [[0xb0], [0xe9], [0xe2, 0x82], [0xc0, 0xaf], [0xed, 0xa0, 0x80]]

const word_chars = ascii_set_where(c => c is 'a'..='z' | '0'..='9' | '.')

// A control character is a syntax error wherever it is, so it shows how a place should be counted.
fn expect_bytes_placed(source: [u8], refuse: fn([u8]) -> Text) {
  for at in 0..=source.size {
    if source[..at].utf8() is none { continue }

    // A syntax error in a number or a word is placed at its start, so that's blanked first.
    kept = source[..at].trim_end_chars(word_chars)
    place = refuse(concat([kept, " ".repeat(at - kept.size), "\u{1}", source[at..]]))
        .strip_prefix("must be JSON, but has a syntax error at ")
      else panic("no syntax error")

    for bad in bad_bytes {
      expect refuse(concat([source[..at], bad, source[at..], bad]))
        == "must be JSON in UTF-8, but has an encoding error at {place}"
    }
  }
}

test "the first bad byte is placed as a syntax error would be, wherever it is" {
  (mark, line_end) = (each("", "\u{feff}"), each("\n", "\r\n", ""))
  dealer = example_dealer.replace("Flange", "Ö€𝄞").replace("\n", line_end)
  expect_bytes_placed(concat([mark, dealer]), refusal_of)

  order = full_order.replace(`"e"`, `"Ö€𝄞"`).replace("\n", line_end)
  expect_bytes_placed(concat([mark, order]), order_refusal_of)
}

test "half of a surrogate pair in any of an order's fields is named as another mistake would be" {
  value = each("a", "b", "c", "d", "e", "f", "g")
  half = each(`\ud800`, `\uDC00x`, `\ud83d\ude00\ud83d`)
  other = order_refusal_of(full_order.replace("\"{value}\"", "5"))
  expect order_refusal_of(full_order.replace("\"{value}\"", "\"{value}{half}\""))
    == other.replace("must be a string", "has half of a surrogate pair")
}

test "half of a surrogate pair in a field's own name is placed too, at any depth" {
  expect order_refusal_of(`{"items": [{"pa\ud800rt": "A"}]}`)
    == "\"items[0].pa\u{fffd}rt\": has half of a surrogate pair"
  expect order_refusal_of(`{"items": [], "co\ud800res": []}`)
    == "\"co\u{fffd}res\": has half of a surrogate pair"
  expect refusal(`"tax"`, `"t\ud800ax"`) == "\"t\u{fffd}ax\": has half of a surrogate pair"
}
