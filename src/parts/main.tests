// The tests in this folder run the real main on a simulated machine. This file has the helpers that
// they share, and a plain sale. Each other file has one subject.
import counter { Order, Ticket }
import json
import receipts { Receipt }
import refunds { Return }
import server/scenarios { CommandResult, run_command, write_file }
import ../../samples {
  back, deposit, example_dealer, item, sold, with_replacements, with_returns, with_specials,
}

const order: [u8] = embed "../../examples/order.json"
pub const core_return: [u8] = embed "../../examples/core-return.json"
pub const part_return: [u8] = embed "../../examples/part-return.json"

pub const fee_and_final_sale = `{"restocking_fee": 10, "final_sale": ["fluids"]}`

pub fn with_examples(scene: fn()) {
  scenarios.run(main, autostart: false, () => {
    write_file("dealer.json", example_dealer)
    write_file("order.json", order)
    scene()
  })
}

// ALT-400 takes ALT-300's place among the parts and in ALT-200's kit, and these entries are added
// to the replacements.
pub fn renumber_alternator(entries: Str) {
  write_file(
    "dealer.json",
    with_replacements(entries, example_dealer.replace("ALT-300", "ALT-400")),
  )
}

pub fn ticket_from(arguments: Str, input: Str = "") -> Ticket {
  json.try_decode<Ticket>(run_command("--json {arguments}", input: input).stdout)
    else panic("no ticket was printed")
}

pub fn ticket_for(next: Order) -> Ticket { ticket_from("dealer.json", json.encode(next)) }

pub fn outcome_of(next: Order) -> CommandResult {
  run_command("dealer.json", input: json.encode(next))
}

// The lines of the printed ticket, with one space between their words.
pub fn printed_rows(next: Order) -> List<Text> {
  text = outcome_of(next).stdout
  text.lines().map(line => line.words().list().join(" "))
}

pub fn refused(message: Str) -> CommandResult {
  CommandResult { exit_code: 1, stderr: "parts: {message}\n" }
}

test "an old number that was replaced by a kit of three is priced" with scenarios {
  with_examples(() => {
    outcome = run_command("dealer.json order.json")
    expect outcome.exit_code == 0 and outcome.stderr == ""
    expect outcome.stdout.contains("2 x ALT-200 replaced by 2 x ALT-300, 2 x HRN-12, 4 x BLT-8")
    expect outcome.stdout.lines().any(line => line.words().list() == ["Total", "due", "586.98"])
  })
}

test "one ticket has a kit, a special, freight, a core and a return" with scenarios {
  with_examples(() => {
    write_file(
      "dealer.json",
      with_specials(`{"ALT-300": 145.00}`, with_returns(`{"restocking_fee": 10}`)),
    )
    receipt = Receipt { lines: [sold("BAT-48", 1, 156, core_charge: 18)], tax: 12.87 }
    next = Order {
      account: "city-fleet",
      items: [item("ALT-100")],
      freight: 10,
      cores: [item("ALT-200")],
      open_deposits: [deposit("BAT-48", 15)],
      returns: [Return { receipt, items: [back("BAT-48")] }],
    }

    expect printed_rows(next)[7..15] == [
      "1 ALT-300 Alternator, rebuilt 180.00 145.00 145.00 special",
      "1 ALT-300 Core charge 45.00 45.00",
      "2 BLT-8 Flange bolt 1.70 1.06 2.12",
      "1 HRN-12 Adapter harness 24.65 18.13 18.13",
      "1 BAT-48 Part returned -156.00 -156.00",
      "1 BAT-48 Deposit refunded -15.00 -15.00",
      "1 ALT-300 Core returned: ALT-200 -45.00 -45.00",
      "",
    ]

    ticket = ticket_for(next)
    totals = ticket.totals
    expect (totals.tax, totals.returned_tax, totals.restocking_fee) == (0, 12.87, 15.60)
    expect totals.due == 6.98 and ticket.cores.open_deposits.is_empty()
  })
}

test "a category needs no floor" with scenarios {
  with_examples(() => {
    write_file(
      "dealer.json",
      example_dealer.replace(",\n    " + `"category_floors": { "batteries": 25 }`, ""),
    )
    expect ticket_from("dealer.json order.json").totals.due == 571.97
  })
}

test "a missing file or operand exits with 2" with scenarios {
  with_examples(() => {
    expect run_command("dealer.json x")
      == CommandResult { exit_code: 2, stderr: "parts: \"x\": no such file or folder\n" }
    expect run_command("").exit_code == 2
  })
}
