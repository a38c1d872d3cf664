// Cores that come back on a later visit.
import counter { Order, Ticket }
import json
import server/scenarios { write_file }
import ../../samples { deposit, item, with_replacements }
import ./main { printed_rows, renumber_alternator, ticket_for, ticket_from, with_examples }

const alternator_deposit = deposit("ALT-300", 45)

fn ticket_for_cores(numbers: [Text]) -> Ticket {
  ticket_for(Order {
    cores: numbers.map(number => item(number)),
    open_deposits: [alternator_deposit],
  })
}

test "a ticket's open deposits can be passed to the next order" with scenarios {
  with_examples(() => {
    sale = ticket_from("dealer.json order.json")
    next = Order { cores: [item("ALT-100", 2)], open_deposits: sale.cores.open_deposits }
    refund = ticket_from("dealer.json", json.encode(next))
    expect refund.totals.due == -45 and refund.cores.uncredited_cores == [item("ALT-100")]
  })
}

test "a deposit follows its number when that's replaced one for one" with scenarios {
  with_examples(() => {
    renumber_alternator(
      each(
        `"ALT-300": [{"part": "ALT-400"}]`,
        `"ALT-300": [{"part": "ALT-350"}], "ALT-350": [{"part": "ALT-400"}]`,
      )
    )

    for number in ["ALT-100", "ALT-400"] {
      ticket = ticket_for_cores([number])
      expect ticket.totals.due == -45
      expect ticket.cores.credits.map(credit => credit.cancels) == [alternator_deposit]
    }

    both = ticket_for_cores(["ALT-100", "ALT-400"])
    expect both.totals.due == -45 and both.cores.uncredited_cores == [item("ALT-400")]
  })
}

test "a core fits a deposit on another old number with the same replacement" with scenarios {
  with_examples(() => {
    entries = `"BAT-40": [{"part": "BAT-48"}], "BAT-44": [{"part": "BAT-48"}]`
    write_file("dealer.json", with_replacements(entries))
    next = Order { cores: [item("BAT-40")], open_deposits: [deposit("BAT-44", 15)] }
    expect ticket_for(next).totals.due == -15
    expect printed_rows(next).has("1 BAT-44 Core returned: BAT-40 -15.00 -15.00")
  })
}

test "a deposit doesn't follow its number into a kit, or to two units" with scenarios {
  with_examples(() => {
    renumber_alternator(
      each(
        `"ALT-300": [{"part": "ALT-400"}, {"part": "BLT-8"}]`,
        `"ALT-300": [{"part": "ALT-400", "quantity": 2}]`,
      )
    )

    ticket = ticket_for_cores(["ALT-400"])
    expect ticket.totals.due == 0 and ticket.cores.open_deposits == [alternator_deposit]
    expect ticket_for_cores(["ALT-300"]).totals.due == -45
  })
}
