// The tests in this folder run the real main on a simulated machine. This file has the helpers that
// they share, and a plain sale. Each other file has one subject.
import counter { Order, Ticket }
import json
import server/scenarios { CommandResult, run_command, write_file }
import ../../samples { example_dealer }

const order: [u8] = embed "../../examples/order.json"
pub const core_return: [u8] = embed "../../examples/core-return.json"
pub const part_return: [u8] = embed "../../examples/part-return.json"

pub const fee_and_final_sale = `{"restocking_fee": 10, "final_sale": ["fluids"]}`

pub fn with_examples(scene: fn()) {
  scenarios.run(main, autostart: false, () => {
    write_file("dealer.json", example_dealer)
    write_file("order.json", order)
    scene()
  })
}

// ALT-400 takes ALT-300's place among the parts and in ALT-200's kit, and these entries are added
// to the replacements.
pub fn renumber_alternator(entries: Str) {
  write_file(
    "dealer.json",
    example_dealer.replace("ALT-300", "ALT-400").replace(`"ALT-100":`, "{entries}, \"ALT-100\":"),
  )
}

pub fn ticket_from(arguments: Str, input: Str = "") -> Ticket {
  json.try_decode<Ticket>(run_command("--json {arguments}", input: input).stdout)
    else panic("no ticket was printed")
}

pub fn ticket_for(next: Order) -> Ticket { ticket_from("dealer.json", json.encode(next)) }

pub fn outcome_of(next: Order) -> CommandResult {
  run_command("dealer.json", input: json.encode(next))
}

pub fn refused(message: Str) -> CommandResult {
  CommandResult { exit_code: 1, stderr: "parts: {message}\n" }
}

test "an old number that was replaced by a kit of three is priced" with scenarios {
  with_examples(() => {
    outcome = run_command("dealer.json order.json")
    expect outcome.exit_code == 0 and outcome.stderr == ""
    expect outcome.stdout.contains("2 x ALT-200 replaced by 2 x ALT-300, 2 x HRN-12, 4 x BLT-8")
    expect outcome.stdout.lines().any(line => line.words().list() == ["Total", "due", "586.98"])
  })
}

test "a category needs no floor" with scenarios {
  with_examples(() => {
    write_file(
      "dealer.json",
      example_dealer.replace(",\n    " + `"category_floors": { "batteries": 25 }`, ""),
    )
    expect ticket_from("dealer.json order.json").totals.due == 571.97
  })
}

test "a missing file or operand exits with 2" with scenarios {
  with_examples(() => {
    expect run_command("dealer.json x")
      == CommandResult { exit_code: 2, stderr: "parts: \"x\": no such file or folder\n" }
    expect run_command("").exit_code == 2
  })
}
