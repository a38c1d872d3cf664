// Orders and dealers that the command refuses. Bad returns and specials are with their subjects.
import counter { Order }
import receipts { Receipt }
import refunds { Return }
import server/scenarios { run_command, write_file }
import ../../samples { back, example_dealer, item, with_returns, with_specials }
import ./main {
  core_return, fee_and_final_sale, outcome_of, part_return, refused, ticket_for, ticket_from,
  with_examples,
}

// The example dealer, with a cost of 0 for ALT-300.
fn dealer_without_cost() -> List<u8> { example_dealer.replace("120.00", "0") }

// Orders

test "a bad order prints no ticket" with scenarios {
  with_examples(() => {
    expect run_command("dealer.json", input: `{"items": [{"part": "ALT-1"}]}`)
      == refused("order: ALT-1 isn't in the catalog")
    expect run_command("dealer.json", input: `{"account": "hill"}`)
      == refused("order: there's no trade account named hill")
    expect run_command(
      "dealer.json",
      input: `{"items": [{"part": "BLT-8", "quantity": 9000000000000000000}]}`,
    ) == refused("order: a quantity or an amount is too large to work out")
  })
}

test "a part that costs 0 isn't sold, whatever the account or special" with scenarios {
  with_examples(() => {
    write_file(
      "dealer.json",
      with_specials(each(`{}`, `{"ALT-300": 159.99}`), dealer_without_cost()),
    )
    refusal = refused("order: ALT-300 has a cost of 0, so it can't be priced")
    expect outcome_of(Order { items: [item("ALT-300")] }) == refusal
    expect run_command("dealer.json order.json") == refusal
  })
}

test "the first part that costs 0 is named, after an order's other mistakes" with scenarios {
  with_examples(() => {
    write_file("dealer.json", dealer_without_cost().replace("0.85", "0"))
    var next = Order { items: [item("BLT-8"), item("ALT-300")] }
    expect outcome_of(next) == refused("order: ALT-300 has a cost of 0, so it can't be priced")

    next.returns.push(Return { receipt: Receipt { lines: [], tax: 0 }, items: [back("HRN-12")] })
    expect outcome_of(next) == refused("order: return 1: HRN-12 isn't on the receipt")

    next.items.push(item("ZZZ-1"))
    expect outcome_of(next) == refused("order: ZZZ-1 isn't in the catalog")

    next.account = "hill"
    expect outcome_of(next) == refused("order: there's no trade account named hill")
  })
}

test "a part that costs 0 still comes back, as do its cores, and other parts sell" with scenarios {
  with_examples(() => {
    write_file("dealer.json", dealer_without_cost())
    expect ticket_for(Order { items: [item("BLT-8", 3)] }).totals.due == 5.52
    expect ticket_from("dealer.json", core_return.utf8_lossy()).totals.due == -45
    expect ticket_from("dealer.json", part_return.utf8_lossy()).totals.due == -203.82
  })
}

// Dealers

test "a catalog with a loop is refused, even if the order doesn't touch it" with scenarios {
  with_examples(() => {
    write_file("dealer.json", example_dealer.replace(`"part": "HRN-12"`, `"part": "ALT-100"`))
    expect run_command("dealer.json", input: `{}`)
      == refused("dealer: the replacements form a loop: ALT-100 -> ALT-200 -> ALT-100")
  })
}

test "a floor for a misspelled category refuses the dealer, whatever the order" with scenarios {
  with_examples(() => {
    write_file("dealer.json", example_dealer.replace(`"batteries": 25`, `"battery": 25`))
    refusal = refused("dealer: there's a margin floor for category battery, which no part has")
    expect run_command("dealer.json order.json") == refusal
    expect run_command("dealer.json", input: `{}`) == refusal
  })
}

test "terms for a misspelled category refuse the dealer, even at retail" with scenarios {
  with_examples(() => {
    write_file("dealer.json", example_dealer.replace(`"fluids": {`, `"Fluids": {`))
    expect run_command("dealer.json", input: `{"items": [{"part": "BLT-8"}]}`)
      == refused("dealer: account hillside has terms for category Fluids, which no part has")
  })
}

test "a misspelled final-sale category refuses the dealer, whatever the order" with scenarios {
  with_examples(() => {
    write_file("dealer.json", with_returns(fee_and_final_sale).replace(`["fluids"]`, `["fluid"]`))
    refusal = refused("dealer: there's a final-sale rule for category fluid, which no part has")
    expect run_command("dealer.json order.json") == refusal
    expect run_command("dealer.json", input: `{}`) == refusal
  })
}

// The place of a mistake

test "a refusal names the entry that's wrong, even in a file of one line" with scenarios {
  with_examples(() => {
    one_line = example_dealer.replace("\n", "")
    write_file("dealer.json", one_line.replace(`"BAT-48":`, `"BLT-8":`))
    expect run_command("dealer.json order.json") == refused(`dealer: "parts.BLT-8": appears twice`)

    write_file("dealer.json", one_line.replace(`"city-fleet":`, `"hillside":`))
    expect run_command("dealer.json order.json")
      == refused(`dealer: "accounts.hillside": appears twice`)

    write_file("dealer.json", one_line.replace("0.85", "-0.85"))
    expect run_command("dealer.json order.json")
      == refused(`dealer: "parts.BLT-8.cost": can't be negative`)
  })
}

test "a refusal is one line with no control characters, whatever a name holds" with scenarios {
  with_examples(() => {
    // A line break, a terminal's two escapes, a line separator and a direction mark.
    name = `"a\n\u001b\u009b\u2028\u202ez"`
    (original, edited) = each(
      (`"BLT-8": {`, "{name}: null, \"BLT-8\": \{"),
      (`"batteries": 25`, "{name}: 25"),
      (`"fluids": {`, "{name}: \{"),
    )

    write_file("dealer.json", example_dealer.replace(original, edited))
    outcome = run_command("dealer.json order.json")
    expect outcome.exit_code == 1 and outcome.stdout == ""
    expect outcome.stderr.contains(`a\x0a\x1b\xc2\x9b\xe2\x80\xa8\xe2\x80\xaez`)
    expect outcome.stderr.char_list().filter(c => c.is_unsafe_to_print()) == ['\n']
  })
}

test "bad text in a dealer or an order is refused with its place" with scenarios {
  with_examples(() => {
    old_degree: List<u8> = [0xb0]
    write_file("order.json", `{"items":[{"part":"A?"}]}`.bytes.replace("?", old_degree))
    expect run_command("dealer.json order.json")
      == refused("order: must be JSON in UTF-8, but has an encoding error at byte 20")

    write_file("dealer.json", example_dealer.replace("Flange bolt", concat([
      "Flange bolt 90",
      old_degree,
    ])))
    expect run_command("dealer.json order.json")
      == refused("dealer: must be JSON in UTF-8, but has an encoding error at line 5, column 46")
  })
}

test "an order with half of a surrogate pair is refused with its field" with scenarios {
  with_examples(() => {
    expect run_command("dealer.json", input: `{"items":[{"part":"BLT-8"},{"part":"A\ud800"}]}`)
      == refused(`order: "items[1].part": has half of a surrogate pair`)
  })
}
