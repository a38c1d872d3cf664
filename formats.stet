// Dealers, orders and tickets as JSON. Unknown names are refused, since a misspelled
// "margin_floor" or "core_charge" would otherwise count as 0.

pub module

import json { Json }
import ./amounts { Price }
import ./catalog { Catalog, Kit, Part, PartNumber }
import ./counter { Account, Dealer, Order, Tax, Ticket, UnknownCategory, UnknownSpecial }
import ./places
import ./pricing { Policy }
import ./receipts { FeeRate, ReturnTerms }

data DealerFile {
  parts: Map<PartNumber, Part>,
  replacements: Map<PartNumber, Kit> = Map(),
  pricing: Policy,
  tax: Tax,
  accounts: Map<Text, Account> = Map(),
  returns: ReturnsEntry = ReturnsEntry {},
  specials: Map<PartNumber, Price> = Map(),
}

// A Set would refuse a category that's listed twice, which does no harm.
data ReturnsEntry { restocking_fee: FeeRate = 0, final_sale: List<Text> = [] }

DealerFile is Json

// A mistake in one part, old number, special, category or account. Its place is such as
// "parts.BLT-8.cost, line 5", and has the names as they are, with any control characters.
pub data BadEntry { place: Text, reason: Text }

pub BadEntry is Shown {
  fn text(self) -> Text { "\"{@place}\": {@reason}" }
}

pub fn read_dealer(source: [u8]) -> Dealer
    fails BadEntry | json.Error | catalog.Problem | UnknownCategory | UnknownSpecial {
  file = json.decode_strict<DealerFile>(source) catch e {
    place = places.with_names(e, source) else fail places.with_bad_byte(e, source)
    fail BadEntry { place, reason: "{e.reason}" }
  }

  terms = ReturnTerms {
    restocking_fee: file.returns.restocking_fee,
    final_sale: Set.of(file.returns.final_sale),
  }

  Dealer(
    Catalog(file.parts, file.replacements),
    file.pricing,
    file.tax,
    file.accounts,
    terms,
    file.specials,
  )
}

pub fn read_order(source: [u8]) -> Order fails json.Error {
  json.decode_strict<Order>(source) catch e {
    place = places.with_names(e, source) else fail places.with_bad_byte(e, source)
    fail e.with_logged_path("{place}")
  }
}

pub fn ticket_json(ticket: Ticket) -> Text { json.encode(ticket) }
