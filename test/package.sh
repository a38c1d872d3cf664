#!/bin/sh
# Adds the library to a new project, as a user would, and calls it from there.
set -eu

library=$PWD
scratch=$(mktemp -d)
trap 'rm -rf "$scratch"' EXIT
cd "$scratch"

stet new shop tool empty
cd shop
stet add "$library" parts/counter

sed -n '/^```stet$/,/^```$/p' "$library/README.md" | grep -v '^```' > src/readme.stet
cp "$library/examples/dealer.json" src/
cat > src/readme.tests <<'END'
const dealer: [u8] = embed "dealer.json"

test "the README's example prices an exchange" {
  text = exchange_alternator(dealer.utf8_lossy())
  expect text.words().list().last_items(3) == ["Total", "due", "180.17"]
}
END

cat > src/caller.stet <<'END'
import json
import parts/counter { Account, Dealer, Order, Tax, UnknownAccount, UnknownCategory }
import parts/counter/amounts { TooLarge }
import parts/counter/catalog { Catalog, Item, Part, Problem }
import parts/counter/deposits { Deposit }
import parts/counter/formats
import parts/counter/pricing { Agreement, Band, Policy }
import parts/counter/refunds { BadReturn, Return, ReturnItem }

test "a caller can build a dealer, use each step alone and tell the refusals apart" {
  part = Part { description: "Pump", cost: 100, core_charge: 40 }
  pump = Item { part: "PUMP" }
  agreement = Agreement { terms: :off_retail(10) }
  dealer = Dealer(
    catalog: Catalog(Map.of_pairs([("PUMP", part)]), Map.of_pairs([("OLD", [pump])])),
    pricing: Policy { bands: [Band { from_cost: 0, markup: 50 }] },
    tax: Tax { rate: 10 },
    accounts: Map.of_pairs([("garage", Account { agreement })]),
  )

  expect dealer.catalog.resolve([Item { part: "OLD" }]).items == [pump]
  expect dealer.pricing.unit_price(part, agreement).charged == 135

  deposit = Deposit { part: "PUMP", amount: 40 }
  expect deposits.settle(dealer.catalog, [deposit], [pump]).credits[0].cancels == deposit

  ticket = dealer.quote(formats.read_order(`{"items": [{"part": "OLD"}]}`))
  expect formats.ticket_json(ticket).contains(`"due":205.00`)

  expect dealer.quote(Order { account: "X" }) fails UnknownAccount { name: "X" }
  expect dealer.quote(Order { items: [Item { part: "X" }] }) fails Problem.unknown_part("X")
  expect dealer.quote(Order { items: [Item { ..pump, quantity: 1 << 60 }] }) fails TooLarge {}
  expect formats.read_dealer(`{"parts": {"X": 5}}`) fails formats.BadEntry { place: "parts.X", .. }
}

fn pump_dealer(category: Text?) -> Dealer {
  part = Part { description: "Pump", category, cost: 100 }
  policy = Policy {
    bands: [Band { from_cost: 0, markup: 50 }],
    category_floors: Map.of_pairs([("pumps", 50)]),
  }

  Dealer(Catalog(Map.of_pairs([("PUMP", part)]), Map()), policy, Tax { rate: 0 })
}

test "a dealer that's built in code is refused for a floor that reaches no part" {
  expect pump_dealer(none) fails UnknownCategory.floor("pumps")
  expect pump_dealer("pumps").quote(Order { items: [Item { part: "PUMP" }] }).totals.due == 200
}

fn pump_on_special(number: Text) -> Dealer {
  plain = pump_dealer("pumps")
  policy = Policy { bands: plain.pricing.bands }
  Dealer(plain.catalog, policy, plain.tax, specials: Map.of_pairs([(number, 120)]))
}

test "a caller can put a current part on special, and no other" {
  expect pump_on_special("PUMP").quote(Order { items: [Item { part: "PUMP" }] }).totals.due == 120
  expect pump_on_special("X") fails counter.UnknownSpecial { part: "X" }
}

test "a caller can tell which part has no cost" {
  plain = pump_dealer("pumps")
  part = Part { description: "Pump", category: "pumps", cost: 0 }
  dealer = Dealer(Catalog(Map.of_pairs([("PUMP", part)]), Map()), plain.pricing, plain.tax)
  expect dealer.quote(Order { items: [Item { part: "PUMP" }] })
    fails counter.UnknownCost { part: "PUMP" }
}

test "a caller can return a part once, and tell why it's refused again" {
  dealer = pump_dealer("pumps")
  items: List<ReturnItem> = [ReturnItem { part: "PUMP" }]
  sale = dealer.quote(Order { items: [Item { part: "PUMP" }] })
  refund = dealer.quote(Order { returns: [Return { receipt: sale.receipt, items }] })
  expect refund.totals.due == -200
  expect json.decode_strict<counter.Ticket>(formats.ticket_json(refund)) == refund
  expect dealer.quote(Order { returns: [Return { receipt: refund.returns[0].receipt, items }] })
    fails BadReturn { number: 1, part: "PUMP", reason: :not_on_receipt }
}
END

stet test src

# A caller can't get around that check by editing a dealer, or by making one without `new`.
expect_refused() {
  printf '%s\n' 'import parts/counter { Dealer }' '' "$1" > src/misuse.stet
  if stet check src/misuse.stet > printed 2>&1; then echo "this was allowed: $1"; exit 1; fi
  grep -q private-field printed || { cat printed; exit 1; }
}

expect_refused 'pub fn f(edit d: Dealer) { d.pricing.category_floors["x"] = 5 }'
expect_refused 'pub fn f(d: Dealer) -> Dealer { Dealer { ..d, accounts: Map() } }'
