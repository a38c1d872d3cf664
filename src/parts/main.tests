// These tests run the real main on a simulated machine.
import amounts { Price, Quantity }
import counter { Order, Ticket }
import json
import receipts { Receipt, ReceiptLine }
import server/scenarios { CommandResult, run_command, write_file }
import ../../samples { item }

const dealer: [u8] = embed "../../examples/dealer.json"
const order: [u8] = embed "../../examples/order.json"

fn with_examples(scene: fn()) {
  scenarios.run(main, autostart: false, () => {
    write_file("dealer.json", dealer)
    write_file("order.json", order)
    scene()
  })
}

fn ticket_from(arguments: Str, input: Str = "") -> Ticket {
  json.try_decode<Ticket>(run_command("--json {arguments}", input: input).stdout)
    else panic("no ticket was printed")
}

fn refused(message: Str) -> CommandResult {
  CommandResult { exit_code: 1, stderr: "parts: {message}\n" }
}

test "an old number that was replaced by a kit of three is priced" with scenarios {
  with_examples(() => {
    outcome = run_command("dealer.json order.json")
    expect outcome.exit_code == 0 and outcome.stderr == ""
    expect outcome.stdout.contains("2 x ALT-200 replaced by 2 x ALT-300, 2 x HRN-12, 4 x BLT-8")
    expect outcome.stdout.lines().any(line => line.words().list() == ["Total", "due", "586.98"])
  })
}

test "a ticket's open deposits can be passed to the next order" with scenarios {
  with_examples(() => {
    sale = ticket_from("dealer.json order.json")
    next = Order { cores: [item("ALT-100", 2)], open_deposits: sale.cores.open_deposits }
    refund = ticket_from("dealer.json", json.encode(next))
    expect refund.totals.due == -45 and refund.cores.uncredited_cores == [item("ALT-100")]
  })
}

test "a bad order prints no ticket" with scenarios {
  with_examples(() => {
    expect run_command("dealer.json", input: `{"items": [{"part": "ALT-1"}]}`)
      == refused("order: ALT-1 isn't in the catalog")
    expect run_command("dealer.json", input: `{"account": "hill"}`)
      == refused("order: there's no trade account named hill")
    expect run_command(
      "dealer.json",
      input: `{"items": [{"part": "BLT-8", "quantity": 9000000000000000000}]}`,
    ) == refused("order: a quantity or an amount is too large to work out")
  })
}

test "a catalog with a loop is refused, even if the order doesn't touch it" with scenarios {
  with_examples(() => {
    write_file("dealer.json", dealer.replace(`"part": "HRN-12"`, `"part": "ALT-100"`))
    expect run_command("dealer.json", input: `{}`)
      == refused("dealer: the replacements form a loop: ALT-100 -> ALT-200 -> ALT-100")
  })
}

test "a missing file or operand exits with 2" with scenarios {
  with_examples(() => {
    expect run_command("dealer.json x")
      == CommandResult { exit_code: 2, stderr: "parts: \"x\": no such file or folder\n" }
    expect run_command("").exit_code == 2
  })
}

test "a floor for a misspelled category refuses the dealer, whatever the order" with scenarios {
  with_examples(() => {
    write_file("dealer.json", dealer.replace(`"batteries": 25`, `"battery": 25`))
    refusal = refused("dealer: there's a margin floor for category battery, which no part has")
    expect run_command("dealer.json order.json") == refusal
    expect run_command("dealer.json", input: `{}`) == refusal
  })
}

test "terms for a misspelled category refuse the dealer, even at retail" with scenarios {
  with_examples(() => {
    write_file("dealer.json", dealer.replace(`"fluids": {`, `"Fluids": {`))
    expect run_command("dealer.json", input: `{"items": [{"part": "BLT-8"}]}`)
      == refused("dealer: account hillside has terms for category Fluids, which no part has")
  })
}

test "a category needs no floor" with scenarios {
  with_examples(() => {
    write_file(
      "dealer.json",
      dealer.replace(",\n    " + `"category_floors": { "batteries": 25 }`, ""),
    )
    expect ticket_from("dealer.json order.json").totals.due == 571.97
  })
}

test "a refusal names the entry that's wrong, even in a file of one line" with scenarios {
  with_examples(() => {
    one_line = dealer.replace("\n", "")
    write_file("dealer.json", one_line.replace(`"BAT-48":`, `"BLT-8":`))
    expect run_command("dealer.json order.json") == refused(`dealer: "parts.BLT-8": appears twice`)

    write_file("dealer.json", one_line.replace(`"city-fleet":`, `"hillside":`))
    expect run_command("dealer.json order.json")
      == refused(`dealer: "accounts.hillside": appears twice`)

    write_file("dealer.json", one_line.replace("0.85", "-0.85"))
    expect run_command("dealer.json order.json")
      == refused(`dealer: "parts.BLT-8.cost": can't be negative`)
  })
}

test "a refusal is one line with no control characters, whatever a name holds" with scenarios {
  with_examples(() => {
    // A line break, a terminal's two escapes, a line separator and a direction mark.
    name = `"a\n\u001b\u009b\u2028\u202ez"`
    (original, edited) = each(
      (`"BLT-8": {`, "{name}: null, \"BLT-8\": \{"),
      (`"batteries": 25`, "{name}: 25"),
      (`"fluids": {`, "{name}: \{"),
    )

    write_file("dealer.json", dealer.replace(original, edited))
    outcome = run_command("dealer.json order.json")
    expect outcome.exit_code == 1 and outcome.stdout == ""
    expect outcome.stderr.contains(`a\x0a\x1b\xc2\x9b\xe2\x80\xa8\xe2\x80\xaez`)
    expect outcome.stderr.char_list().filter(c => c.is_unsafe_to_print()) == ['\n']
  })
}

// The example dealer, with a restocking fee and a final-sale category.
fn dealer_with_returns() -> List<u8> {
  dealer.replace(`"tax":`, `"returns": {"restocking_fee": 10, "final_sale": ["fluids"]}, "tax":`)
}

test "a misspelled final-sale category refuses the dealer, whatever the order" with scenarios {
  with_examples(() => {
    write_file("dealer.json", dealer_with_returns().replace(`["fluids"]`, `["fluid"]`))
    refusal = refused("dealer: there's a final-sale rule for category fluid, which no part has")
    expect run_command("dealer.json order.json") == refusal
    expect run_command("dealer.json", input: `{}`) == refusal
  })
}

fn with_return_terms(scene: fn()) {
  with_examples(() => {
    write_file("dealer.json", dealer_with_returns())
    scene()
  })
}

fn sold(part: Text, quantity: Quantity, price: Price, core_charge: Price = 0) -> ReceiptLine {
  ReceiptLine { part, quantity, price, core_charge, final_sale: false }
}

test "the example order prints as before, and its JSON has a receipt" with scenarios {
  with_examples(() => {
    before = run_command("dealer.json order.json")
    write_file("dealer.json", dealer_with_returns())
    expect run_command("dealer.json order.json") == before

    sale = ticket_from("dealer.json order.json")
    expect sale.totals.due == 586.98
    expect sale.receipt == Receipt {
      lines: [
        sold("ALT-300", 2, 144, core_charge: 45),
        sold("BAT-48", 1, 138.67, core_charge: 18),
        sold("BLT-8", 4, 1.36),
        sold("HRN-12", 2, 19.72),
      ],
      tax: 38.90,
    }

    expect json.encode(sale.receipt)
      .contains(`{"part":"BLT-8","quantity":4,"price":1.36,"core_charge":0.00,"final_sale":false}`)
  })
}

test "a final sale is marked on the ticket, beside any other remark, and its receipt"
    with scenarios {
  with_return_terms(() => {
    oil = `{"account": "hillside", "items": [{"part": "BLT-8"}, {"part": "OIL-55"}]}`
    expect ticket_from("dealer.json", oil).receipt.lines.map(line => line.final_sale)
      == [false, true]

    trade = run_command("dealer.json", input: oil).stdout
    expect trade.contains(" 780.00  capped at retail, final sale\n") and trade.contains(" 1.36\n")
    expect run_command("dealer.json", input: `{"items": [{"part": "OIL-55"}]}`).stdout
      .contains(" 780.00  final sale\n")
  })
}
