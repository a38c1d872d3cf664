// Dealers, orders and tickets as JSON. Unknown names are refused, since a misspelled
// "margin_floor" or "core_charge" would otherwise count as 0.

pub module

import json { Json }
import ./amounts { Price }
import ./catalog { Catalog, Kit, Part, PartNumber }
import ./counter { Account, Dealer, Order, Tax, Ticket, UnknownCategory, UnknownSpecial }
import ./places { NamedMistake }
import ./pricing { Policy }
import ./receipts { FeeRate, ReturnTerms }

data DealerFile {
  parts: Map<PartNumber, Part>,
  replacements: Map<PartNumber, Kit> = Map(),
  pricing: Policy,
  tax: Tax,
  accounts: Map<Text, Account> = Map(),
  returns: ReturnsEntry = ReturnsEntry {},
  specials: Map<PartNumber, Price> = Map(),
}

// A Set would refuse a category that's listed twice, which does no harm.
data ReturnsEntry { restocking_fee: FeeRate = 0, final_sale: List<Text> = [] }

DealerFile is Json

// A mistake in one part, old number, special, category or account. Its place is such as
// "parts.BLT-8.cost, line 5", and has the names as they are, with any control characters.
pub data BadEntry { place: Text, reason: Text }

pub BadEntry is Shown {
  fn text(self) -> Text { "\"{@place}\": {@reason}" }
}

pub fn read_dealer(source: [u8]) -> Dealer
    fails BadEntry | json.Error | catalog.Problem | UnknownCategory | UnknownSpecial {
  file = places.decode<DealerFile>(source) catch NamedMistake(mistake) {
    fail BadEntry { place: mistake.place, reason: "{mistake.error.reason}" }
  }

  terms = ReturnTerms {
    restocking_fee: file.returns.restocking_fee,
    final_sale: Set.of(file.returns.final_sale),
  }

  Dealer(
    Catalog(file.parts, file.replacements),
    file.pricing,
    file.tax,
    file.accounts,
    terms,
    file.specials,
  )
}

pub fn read_order(source: [u8]) -> Order fails json.Error {
  places.decode<Order>(source) catch NamedMistake(mistake) {
    fail mistake.error.with_logged_path("{mistake.place}")
  }
}

pub fn ticket_json(ticket: Ticket) -> Text { json.encode(ticket) }
