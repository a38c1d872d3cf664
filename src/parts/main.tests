// These tests run the real main on a simulated machine.
import amounts { Money, Price, Quantity }
import counter { Order, Ticket }
import deposits { Deposit }
import json
import pricing { Basis }
import receipts { Receipt, ReceiptLine }
import refunds { Return, ReturnItem }
import server/scenarios { CommandResult, run_command, write_file }
import ../../samples { back, deposit, example_dealer, item, sold, with_returns, with_specials }

const order: [u8] = embed "../../examples/order.json"
const core_return: [u8] = embed "../../examples/core-return.json"
const part_return: [u8] = embed "../../examples/part-return.json"

fn with_examples(scene: fn()) {
  scenarios.run(main, autostart: false, () => {
    write_file("dealer.json", example_dealer)
    write_file("order.json", order)
    scene()
  })
}

fn ticket_from(arguments: Str, input: Str = "") -> Ticket {
  json.try_decode<Ticket>(run_command("--json {arguments}", input: input).stdout)
    else panic("no ticket was printed")
}

fn refused(message: Str) -> CommandResult {
  CommandResult { exit_code: 1, stderr: "parts: {message}\n" }
}

test "an old number that was replaced by a kit of three is priced" with scenarios {
  with_examples(() => {
    outcome = run_command("dealer.json order.json")
    expect outcome.exit_code == 0 and outcome.stderr == ""
    expect outcome.stdout.contains("2 x ALT-200 replaced by 2 x ALT-300, 2 x HRN-12, 4 x BLT-8")
    expect outcome.stdout.lines().any(line => line.words().list() == ["Total", "due", "586.98"])
  })
}

test "a ticket's open deposits can be passed to the next order" with scenarios {
  with_examples(() => {
    sale = ticket_from("dealer.json order.json")
    next = Order { cores: [item("ALT-100", 2)], open_deposits: sale.cores.open_deposits }
    refund = ticket_from("dealer.json", json.encode(next))
    expect refund.totals.due == -45 and refund.cores.uncredited_cores == [item("ALT-100")]
  })
}

test "a bad order prints no ticket" with scenarios {
  with_examples(() => {
    expect run_command("dealer.json", input: `{"items": [{"part": "ALT-1"}]}`)
      == refused("order: ALT-1 isn't in the catalog")
    expect run_command("dealer.json", input: `{"account": "hill"}`)
      == refused("order: there's no trade account named hill")
    expect run_command(
      "dealer.json",
      input: `{"items": [{"part": "BLT-8", "quantity": 9000000000000000000}]}`,
    ) == refused("order: a quantity or an amount is too large to work out")
  })
}

test "a catalog with a loop is refused, even if the order doesn't touch it" with scenarios {
  with_examples(() => {
    write_file("dealer.json", example_dealer.replace(`"part": "HRN-12"`, `"part": "ALT-100"`))
    expect run_command("dealer.json", input: `{}`)
      == refused("dealer: the replacements form a loop: ALT-100 -> ALT-200 -> ALT-100")
  })
}

test "a missing file or operand exits with 2" with scenarios {
  with_examples(() => {
    expect run_command("dealer.json x")
      == CommandResult { exit_code: 2, stderr: "parts: \"x\": no such file or folder\n" }
    expect run_command("").exit_code == 2
  })
}

test "a floor for a misspelled category refuses the dealer, whatever the order" with scenarios {
  with_examples(() => {
    write_file("dealer.json", example_dealer.replace(`"batteries": 25`, `"battery": 25`))
    refusal = refused("dealer: there's a margin floor for category battery, which no part has")
    expect run_command("dealer.json order.json") == refusal
    expect run_command("dealer.json", input: `{}`) == refusal
  })
}

test "terms for a misspelled category refuse the dealer, even at retail" with scenarios {
  with_examples(() => {
    write_file("dealer.json", example_dealer.replace(`"fluids": {`, `"Fluids": {`))
    expect run_command("dealer.json", input: `{"items": [{"part": "BLT-8"}]}`)
      == refused("dealer: account hillside has terms for category Fluids, which no part has")
  })
}

test "a category needs no floor" with scenarios {
  with_examples(() => {
    write_file(
      "dealer.json",
      example_dealer.replace(",\n    " + `"category_floors": { "batteries": 25 }`, ""),
    )
    expect ticket_from("dealer.json order.json").totals.due == 571.97
  })
}

test "a refusal names the entry that's wrong, even in a file of one line" with scenarios {
  with_examples(() => {
    one_line = example_dealer.replace("\n", "")
    write_file("dealer.json", one_line.replace(`"BAT-48":`, `"BLT-8":`))
    expect run_command("dealer.json order.json") == refused(`dealer: "parts.BLT-8": appears twice`)

    write_file("dealer.json", one_line.replace(`"city-fleet":`, `"hillside":`))
    expect run_command("dealer.json order.json")
      == refused(`dealer: "accounts.hillside": appears twice`)

    write_file("dealer.json", one_line.replace("0.85", "-0.85"))
    expect run_command("dealer.json order.json")
      == refused(`dealer: "parts.BLT-8.cost": can't be negative`)
  })
}

test "a refusal is one line with no control characters, whatever a name holds" with scenarios {
  with_examples(() => {
    // A line break, a terminal's two escapes, a line separator and a direction mark.
    name = `"a\n\u001b\u009b\u2028\u202ez"`
    (original, edited) = each(
      (`"BLT-8": {`, "{name}: null, \"BLT-8\": \{"),
      (`"batteries": 25`, "{name}: 25"),
      (`"fluids": {`, "{name}: \{"),
    )

    write_file("dealer.json", example_dealer.replace(original, edited))
    outcome = run_command("dealer.json order.json")
    expect outcome.exit_code == 1 and outcome.stdout == ""
    expect outcome.stderr.contains(`a\x0a\x1b\xc2\x9b\xe2\x80\xa8\xe2\x80\xaez`)
    expect outcome.stderr.char_list().filter(c => c.is_unsafe_to_print()) == ['\n']
  })
}

const fee_and_final_sale = `{"restocking_fee": 10, "final_sale": ["fluids"]}`

test "a misspelled final-sale category refuses the dealer, whatever the order" with scenarios {
  with_examples(() => {
    write_file("dealer.json", with_returns(fee_and_final_sale).replace(`["fluids"]`, `["fluid"]`))
    refusal = refused("dealer: there's a final-sale rule for category fluid, which no part has")
    expect run_command("dealer.json order.json") == refusal
    expect run_command("dealer.json", input: `{}`) == refusal
  })
}

fn with_return_terms(scene: fn()) {
  with_examples(() => {
    write_file("dealer.json", with_returns(fee_and_final_sale))
    scene()
  })
}

test "the example order prints as before, and its JSON has a receipt" with scenarios {
  with_examples(() => {
    before = run_command("dealer.json order.json")
    write_file("dealer.json", with_returns(fee_and_final_sale))
    expect run_command("dealer.json order.json") == before

    sale = ticket_from("dealer.json order.json")
    expect sale.totals.due == 586.98
    expect sale.receipt == Receipt {
      lines: [
        sold("ALT-300", 2, 144, core_charge: 45),
        sold("BAT-48", 1, 138.67, core_charge: 18),
        sold("BLT-8", 4, 1.36),
        sold("HRN-12", 2, 19.72),
      ],
      tax: 38.90,
    }

    expect json.encode(sale.receipt)
      .contains(`{"part":"BLT-8","quantity":4,"price":1.36,"core_charge":0.00,"final_sale":false}`)
  })
}

test "a final sale is marked on the ticket, beside any other remark, and its receipt"
    with scenarios {
  with_return_terms(() => {
    oil = `{"account": "hillside", "items": [{"part": "BLT-8"}, {"part": "OIL-55"}]}`
    expect ticket_from("dealer.json", oil).receipt.lines.map(line => line.final_sale)
      == [false, true]

    trade = run_command("dealer.json", input: oil).stdout
    expect trade.contains(" 780.00  capped at retail, final sale\n") and trade.contains(" 1.36\n")
    expect run_command("dealer.json", input: `{"items": [{"part": "OIL-55"}]}`).stdout
      .contains(" 780.00  final sale\n")
  })
}

fn ticket_for(next: Order) -> Ticket { ticket_from("dealer.json", json.encode(next)) }
fn outcome_of(next: Order) -> CommandResult { run_command("dealer.json", input: json.encode(next)) }

// Brings some of the example order back, with its receipt and its open deposits.
fn example_return(items: [ReturnItem]) -> Order {
  sale = ticket_from("dealer.json order.json")
  Order {
    account: "hillside",
    returns: [Return { receipt: sale.receipt, items }],
    open_deposits: sale.cores.open_deposits,
  }
}

// The parts, tax and deposits that are refunded, the fee, and what's due.
fn Ticket.refunded(self) -> List<Money> {
  [
    @totals.returned_parts,
    @totals.returned_tax,
    @totals.returned_deposits,
    @totals.restocking_fee,
    @totals.due,
  ]
}

test "a returned part refunds its deposit, and a core can't refund it again" with scenarios {
  with_return_terms(() => {
    next = example_return([back("ALT-300")])
    ticket = ticket_for(next)
    expect ticket.refunded() == [144, 11.88, 45, 14.40, -186.48]
    expect ticket.returns[0].receipt.lines[0] == sold("ALT-300", 1, 144, core_charge: 45)
    expect ticket.returns[0].receipt.tax == 27.02
    expect ticket.cores.open_deposits == [deposit("BAT-48", 18)]

    expect outcome_of(next).stdout
      .lines()
      .any(line => line.words().list() == ["Refund", "due", "186.48"])

    with_core = ticket_for(Order { ..next, cores: [item("ALT-100")] })
    expect with_core.totals.due == -186.48 and with_core.cores.uncredited_cores == [item("ALT-100")]
  })
}

test "the rest comes back on the receipt that's left" with scenarios {
  with_return_terms(() => {
    first = ticket_for(example_return([back("ALT-300")]))
    items = [back("ALT-300"), back("BAT-48"), back("BLT-8", 4), back("HRN-12", 2)]
    next = Order {
      account: "hillside",
      returns: [Return { receipt: first.returns[0].receipt, items }],
      open_deposits: first.cores.open_deposits,
    }

    expect outcome_of(next).stdout.ends_with("Returned parts with no open deposit\n  1 x ALT-300\n")

    rest = ticket_for(next)
    expect rest.refunded() == [327.55, 27.02, 18, 32.76, -339.81]
    expect rest.returns[0].lines.map(line => line.no_open_deposit) == [1, 0, 0, 0]
    expect rest.returns[0].receipt == Receipt { lines: [], tax: 0 }
  })
}

test "a defective part is exchanged for nothing" with scenarios {
  with_return_terms(() => {
    exchange = Order {
      ..example_return([back("BAT-48", defective: true)]),
      items: [item("BAT-48")],
    }

    ticket = ticket_for(exchange)
    expect (ticket.totals.parts, ticket.totals.tax, ticket.totals.core_charges)
      == (138.67, 11.44, 18)
    expect ticket.refunded() == [138.67, 11.44, 18, 0, 0]
    expect ticket.receipt
      == Receipt { lines: [sold("BAT-48", 1, 138.67, core_charge: 18)], tax: 11.44 }

    with_core = ticket_for(Order { ..exchange, cores: [item("BAT-48")] })
    expect with_core.totals.due == -18
    expect with_core.cores.open_deposits == [deposit("ALT-300", 45)]

    // The return can't take the new battery's deposit.
    expect ticket_for(Order { ..exchange, open_deposits: [] }).refunded()
      == [138.67, 11.44, 0, 0, 18]
  })
}

test "a refund goes by the receipt, and only the fee by today's terms" with scenarios {
  with_return_terms(() => {
    next = Order { ..example_return([back("HRN-12", 2)]), open_deposits: [] }
    write_file(
      "dealer.json",
      with_returns(fee_and_final_sale)
        .replace(`"HRN-12": {`, `"HRN-14": {`)
        .replace("14.50", "30.00")
        .replace(`"replacements": {`, `"replacements": {"HRN-12": [{"part": "HRN-14"}],`)
        .replace("8.25", "10")
        .replace(`"hillside": {`, `"hillside": {"free_returns": true,`),
    )

    expect ticket_for(next).refunded() == [39.44, 3.25, 0, 0, -42.69]
    expect ticket_for(next).returns[0].restocking_fee == 0
    expect ticket_for(Order { ..next, account: none }).refunded() == [39.44, 3.25, 0, 3.94, -38.75]

    // The example order now sells HRN-14, which can't come back under its old number.
    expect outcome_of(example_return([back("HRN-12")]))
      == refused("order: return 1: HRN-12 isn't on the receipt")
  })
}

test "one order returns parts on two receipts" with scenarios {
  with_return_terms(() => {
    bolts = ticket_for(Order { items: [item("BLT-8", 3)] }).receipt
    harness = ticket_for(Order { account: "city-fleet", items: [item("HRN-12")] }).receipt
    expect bolts.tax == 0.42 and harness == Receipt { lines: [sold("HRN-12", 1, 18.13)], tax: 0 }

    ticket = ticket_for(Order {
      account: "city-fleet",
      returns: [
        Return { receipt: bolts, items: [back("BLT-8")] },
        Return { receipt: harness, items: [back("HRN-12")] },
      ],
    })

    expect ticket.refunded() == [19.83, 0.14, 0, 1.98, -17.99]
    expect ticket.returns.map(refund => refund.returned_parts) == [1.70, 18.13]
  })
}

test "a final sale comes back only if it's defective, whatever today's terms" with scenarios {
  with_return_terms(() => {
    receipt = ticket_for(Order { account: "hillside", items: [item("OIL-55")] }).receipt
    if each(false, true) { write_file("dealer.json", example_dealer) }

    var next = Order { account: "hillside", returns: [Return { receipt, items: [back("OIL-55")] }] }
    expect outcome_of(next)
      == refused("order: return 1: OIL-55 was a final sale, and comes back only if it's defective")

    next.returns[0].items[0].defective = true
    expect ticket_for(next).totals.due == -844.35
  })
}

test "a part that was sold before its category became final sale still comes back" with scenarios {
  with_examples(() => {
    receipt = ticket_for(Order { items: [item("OIL-55")] }).receipt
    write_file("dealer.json", with_returns(fee_and_final_sale))
    expect ticket_for(Order { returns: [Return { receipt, items: [back("OIL-55")] }] }).refunded()
      == [780, 64.35, 0, 78, -766.35]
  })
}

test "a bad return prints no ticket" with scenarios {
  with_return_terms(() => {
    expect outcome_of(example_return([back("ALT-100")]))
      == refused("order: return 1: ALT-100 isn't on the receipt")
    expect outcome_of(example_return([back("BLT-8", 3), back("BLT-8", 2, defective: true)]))
      == refused("order: return 1: BLT-8 has more units coming back than the receipt has")

    var twice = example_return([back("HRN-12")])
    twice.returns[0].receipt.lines.push(sold("BLT-8", 4, 1.36))
    expect outcome_of(twice) == refused("order: return 1: BLT-8 is listed twice on the receipt")
  })
}

test "the README's return has the example order's receipt and deposits" with scenarios {
  with_examples(() => {
    expect json.decode_strict<Order>(part_return)
      == example_return([back("ALT-300"), back("BLT-8", 2, defective: true)])
    expect ticket_from("dealer.json", part_return.utf8_lossy()).totals.due == -203.82
  })
}

const two_specials = `{"ALT-300": 159.99, "HRN-12": 21.00}`

fn Ticket.prices(self) -> List<(Price, Basis)> {
  @lines.map(line => (line.price.charged, line.price.basis))
}

test "a walk-in customer pays the special, and sees the regular price" with scenarios {
  with_examples(() => {
    write_file("dealer.json", with_specials(two_specials))
    next = Order { items: [item("ALT-300")] }
    expect outcome_of(next).stdout.contains(" 180.00  159.99  159.99  special\n")
    expect run_command("--json dealer.json", input: json.encode(next)).stdout
      .contains(`"price":{"charged":159.99,"retail":180.00,"basis":"special"}`)

    ticket = ticket_for(next)
    expect (ticket.totals.tax, ticket.totals.core_charges, ticket.totals.due) == (13.20, 45, 218.19)
    expect ticket.receipt
      == Receipt { lines: [sold("ALT-300", 1, 159.99, core_charge: 45)], tax: 13.20 }
  })
}

test "an old number leads to the specials in its kit" with scenarios {
  with_examples(() => {
    write_file("dealer.json", with_specials(two_specials))
    next = Order { items: [item("ALT-100", 2)], freight: 12.50, cores: [item("ALT-100")] }
    text = outcome_of(next).stdout
    expect text.contains(" 319.98  special\n") and text.contains(" 42.00  special\n")
    expect text.contains(" 6.80\n")

    ticket = ticket_for(next)
    expect ticket.prices() == [(159.99, :special), (1.70, :retail), (21, :special)]
    expect (ticket.totals.parts, ticket.totals.tax, ticket.totals.due) == (368.78, 31.46, 457.74)
  })
}

test "the example order prints as before, since its prices beat the specials" with scenarios {
  with_examples(() => {
    before = run_command("dealer.json order.json")
    write_file("dealer.json", with_specials(two_specials))
    expect run_command("dealer.json order.json") == before
    expect ticket_from("dealer.json order.json").totals.due == 586.98
  })
}

test "a part comes back at the special that was paid, after that has ended" with scenarios {
  with_examples(() => {
    write_file("dealer.json", with_specials(two_specials))
    sale = ticket_for(Order { items: [item("ALT-300")] })
    write_file("dealer.json", example_dealer)
    next = Order {
      returns: [Return { receipt: sale.receipt, items: [back("ALT-300")] }],
      open_deposits: sale.cores.open_deposits,
    }

    expect ticket_for(next).totals.due == -218.19
  })
}

test "a special that isn't below retail has no effect, and no remark" with scenarios {
  with_examples(() => {
    write_file("dealer.json", with_specials(each(`{"BLT-8": 1.70}`, `{"BLT-8": 2.00}`)))
    next = Order { items: [item("BLT-8", 3)] }
    expect outcome_of(next).stdout.contains(" 1.70  1.70    5.10\n")

    ticket = ticket_for(next)
    expect ticket.prices() == [(1.70, :retail)] and ticket.totals.due == 5.52
  })
}

test "a special is remarked before a final sale" with scenarios {
  with_examples(() => {
    write_file("dealer.json", with_specials(`{"OIL-55": 749.00}`, with_returns(fee_and_final_sale)))
    next = Order { items: [item("OIL-55")] }
    expect outcome_of(next).stdout.contains(" 749.00  special, final sale\n")

    totals = ticket_for(next).totals
    expect totals.tax == 61.79 and totals.due == 810.79
  })
}

test "a special caps an account's price, and stops at the floor" with scenarios {
  with_examples(() => {
    write_file("dealer.json", with_specials(`{"OIL-55": 749.00, "ALT-300": 130.00}`))
    expect outcome_of(Order { account: "hillside", items: [item("OIL-55")] }).stdout
      .contains(" 780.00  749.00  749.00  special\n")
    expect outcome_of(Order { items: [item("ALT-300")] }).stdout
      .contains(" 180.00  141.18  141.18  minimum price\n")
  })
}

test "a bad special refuses the dealer, whatever the order" with scenarios {
  with_examples(() => {
    (specials, reason) = each(
      (
        `{"ZZZ-1": 5.00, "ALT-100": 159.99}`,
        "there's a special for ALT-100, which isn't a current part",
      ),
      (`{"ZZZ-1": 5.00}`, "there's a special for ZZZ-1, which isn't a current part"),
      (`{"HRN-12": -1}`, `"specials.HRN-12, line 2": can't be negative`),
    )

    write_file("dealer.json", with_specials(specials))
    expect run_command("dealer.json order.json") == refused("dealer: {reason}")
    expect run_command("dealer.json", input: `{}`) == refused("dealer: {reason}")
  })
}

// The example dealer, with a cost of 0 for ALT-300.
fn dealer_without_cost() -> List<u8> { example_dealer.replace("120.00", "0") }

test "a part that costs 0 isn't sold, whatever the account or special" with scenarios {
  with_examples(() => {
    write_file(
      "dealer.json",
      with_specials(each(`{}`, `{"ALT-300": 159.99}`), dealer_without_cost()),
    )
    refusal = refused("order: ALT-300 has a cost of 0, so it can't be priced")
    expect outcome_of(Order { items: [item("ALT-300")] }) == refusal
    expect run_command("dealer.json order.json") == refusal
  })
}

test "the first part that costs 0 is named, after an order's other mistakes" with scenarios {
  with_examples(() => {
    write_file("dealer.json", dealer_without_cost().replace("0.85", "0"))
    var next = Order { items: [item("BLT-8"), item("ALT-300")] }
    expect outcome_of(next) == refused("order: ALT-300 has a cost of 0, so it can't be priced")

    next.returns.push(Return { receipt: Receipt { lines: [], tax: 0 }, items: [back("HRN-12")] })
    expect outcome_of(next) == refused("order: return 1: HRN-12 isn't on the receipt")

    next.items.push(item("ZZZ-1"))
    expect outcome_of(next) == refused("order: ZZZ-1 isn't in the catalog")

    next.account = "hill"
    expect outcome_of(next) == refused("order: there's no trade account named hill")
  })
}

test "a part that costs 0 still comes back, as do its cores, and other parts sell" with scenarios {
  with_examples(() => {
    write_file("dealer.json", dealer_without_cost())
    expect ticket_for(Order { items: [item("BLT-8", 3)] }).totals.due == 5.52
    expect ticket_from("dealer.json", core_return.utf8_lossy()).totals.due == -45
    expect ticket_from("dealer.json", part_return.utf8_lossy()).totals.due == -203.82
  })
}

// ALT-400 takes ALT-300's place among the parts and in ALT-200's kit, and these entries are added
// to the replacements.
fn renumber_alternator(entries: Str) {
  write_file(
    "dealer.json",
    example_dealer.replace("ALT-300", "ALT-400").replace(`"ALT-100":`, "{entries}, \"ALT-100\":"),
  )
}

const alternator_deposit = deposit("ALT-300", 45)

fn ticket_for_cores(numbers: [Text]) -> Ticket {
  ticket_for(Order {
    cores: numbers.map(number => item(number)),
    open_deposits: [alternator_deposit],
  })
}

test "a deposit follows its number when that's replaced one for one" with scenarios {
  with_examples(() => {
    renumber_alternator(
      each(
        `"ALT-300": [{"part": "ALT-400"}]`,
        `"ALT-300": [{"part": "ALT-350"}], "ALT-350": [{"part": "ALT-400"}]`,
      )
    )

    for number in ["ALT-100", "ALT-400"] {
      ticket = ticket_for_cores([number])
      expect ticket.totals.due == -45
      expect ticket.cores.credits.map(credit => credit.cancels) == [alternator_deposit]
    }

    both = ticket_for_cores(["ALT-100", "ALT-400"])
    expect both.totals.due == -45 and both.cores.uncredited_cores == [item("ALT-400")]
  })
}

test "a deposit doesn't follow its number into a kit, or to two units" with scenarios {
  with_examples(() => {
    renumber_alternator(
      each(
        `"ALT-300": [{"part": "ALT-400"}, {"part": "BLT-8"}]`,
        `"ALT-300": [{"part": "ALT-400", "quantity": 2}]`,
      )
    )

    ticket = ticket_for_cores(["ALT-400"])
    expect ticket.totals.due == 0 and ticket.cores.open_deposits == [alternator_deposit]
    expect ticket_for_cores(["ALT-300"]).totals.due == -45
  })
}

// The words of each row for a returned part's deposit.
fn deposit_rows(next: Order) -> List<Text> {
  text = outcome_of(next).stdout
  text.lines()
    .filter(line => line.contains("Deposit refunded"))
    .map(line => line.words().list().join(" "))
}

test "a returned part refunds an older deposit after the core charge has changed" with scenarios {
  with_examples(() => {
    first = ticket_for(Order { items: [item("ALT-300")] })
    write_file("dealer.json", example_dealer.replace("45.00", "50.00"))
    second = ticket_for(Order {
      items: [item("ALT-300")],
      cores: [item("ALT-300")],
      open_deposits: first.cores.open_deposits,
    })

    next = Order {
      returns: [Return { receipt: second.receipt, items: [back("ALT-300")] }],
      open_deposits: second.cores.open_deposits,
    }

    third = ticket_for(next)
    expect (first.totals.due, second.totals.due, third.totals.due) == (239.85, 194.85, -239.85)
    expect deposit_rows(next) == ["1 ALT-300 Deposit refunded -45.00 -45.00"]
    expect third.returns[0].lines[0].no_open_deposit == 0 and third.cores.open_deposits.is_empty()
  })
}

test "returned parts take the deposit that's equal to theirs, and then the earliest"
    with scenarios {
  with_examples(() => {
    receipt = Receipt { lines: [sold("ALT-300", 4, 180, core_charge: 50)], tax: 59.40 }
    open: List<Deposit> = [
      deposit("BAT-48", 18),
      deposit("ALT-300", 40),
      deposit("ALT-300", 55),
      deposit("ALT-300", 50),
    ]

    var next = Order {
      returns: [Return { receipt, items: [back("ALT-300", 2)] }],
      open_deposits: open,
    }

    two = ticket_for(next)
    expect two.totals.due == -479.70 and two.cores.open_deposits == [open[2], open[0]]
    expect deposit_rows(next)
      == ["1 ALT-300 Deposit refunded -50.00 -50.00", "1 ALT-300 Deposit refunded -40.00 -40.00"]

    next.returns[0].items[0].quantity = 4
    four = ticket_for(next)
    expect four.totals.returned_deposits == 145 and four.totals.due == -924.40
    expect four.returns[0].lines[0].no_open_deposit == 1 and four.cores.open_deposits == [open[0]]
  })
}

test "a returned line's JSON lists other deposits only if it refunded some" with scenarios {
  with_examples(() => {
    var next = example_return([back("ALT-300")])
    expect run_command("--json dealer.json", input: json.encode(next)).stdout
      .contains(`"deposits_refunded":1,"no_open_deposit":0,"deposit_amount":45.00}`)

    next.open_deposits[0].amount = 40
    expect run_command("--json dealer.json", input: json.encode(next)).stdout
      .contains(`40.00,"other_deposits":[{"part":"ALT-300","quantity":1,"amount":40.00}]}`)
  })
}

test "a returned part takes no deposit on a number that it replaced" with scenarios {
  with_examples(() => {
    renumber_alternator(`"ALT-300": [{"part": "ALT-400"}]`)
    ticket =
      ticket_for(Order { ..example_return([back("ALT-400")]), open_deposits: [alternator_deposit] })
    expect ticket.totals.returned_deposits == 0
      and ticket.cores.open_deposits == [alternator_deposit]
  })
}

test "a special below the floor is remarked, even where retail is the floor" with scenarios {
  with_examples(() => {
    (specials, basis, remark) = each(
      (`{"BAT-48": 129.99}`, Basis.margin_floor, "  minimum price"),
      (`{"BAT-48": 160.00}`, Basis.retail, ""),
      (`{}`, Basis.retail, ""),
    )

    write_file(
      "dealer.json",
      with_specials(specials, example_dealer.replace(`"batteries": 25`, `"batteries": 35`)),
    )
    next = Order { items: [item("BAT-48")] }
    ticket = ticket_for(next)
    expect ticket.prices() == [(160, basis)] and ticket.totals.due == 191.20
    expect outcome_of(next).stdout.contains(" 160.00  160.00  160.00{remark}\n")
  })
}

test "bad text in a dealer or an order is refused with its place" with scenarios {
  with_examples(() => {
    old_degree: List<u8> = [0xb0]
    write_file("order.json", `{"items":[{"part":"A?"}]}`.bytes.replace("?", old_degree))
    expect run_command("dealer.json order.json")
      == refused("order: must be JSON in UTF-8, but has an encoding error at byte 20")

    write_file("dealer.json", example_dealer.replace("Flange bolt", concat([
      "Flange bolt 90",
      old_degree,
    ])))
    expect run_command("dealer.json order.json")
      == refused("dealer: must be JSON in UTF-8, but has an encoding error at line 5, column 46")
  })
}

test "an order with half of a surrogate pair is refused with its field" with scenarios {
  with_examples(() => {
    expect run_command("dealer.json", input: `{"items":[{"part":"BLT-8"},{"part":"A\ud800"}]}`)
      == refused(`order: "items[1].part": has half of a surrogate pair`)
  })
}
