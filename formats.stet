// Dealers, orders and tickets as JSON. Unknown names are refused, since a misspelled
// "margin_floor" or "core_charge" would otherwise count as 0.

pub module

import json { Json }
import ./catalog { Catalog, Kit, Part, PartNumber }
import ./counter { Account, Dealer, Order, Tax, Ticket, UnknownCategory }
import ./pricing { Policy }

data DealerFile {
  parts: Map<PartNumber, Part>,
  replacements: Map<PartNumber, Kit> = Map(),
  pricing: Policy,
  tax: Tax,
  accounts: Map<Text, Account> = Map(),
}

DealerFile is Json

pub fn read_dealer(source: [u8]) -> Dealer fails json.Error | catalog.Problem | UnknownCategory {
  file = json.decode_strict<DealerFile>(source)
  Dealer(Catalog(file.parts, file.replacements), file.pricing, file.tax, file.accounts)
}

pub fn read_order(source: [u8]) -> Order fails json.Error { json.decode_strict<Order>(source) }

pub fn ticket_json(ticket: Ticket) -> Text { json.encode(ticket) }
