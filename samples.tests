// The values and dealers that the tests of several modules share.
import ./amounts { Price, Quantity }
import ./catalog { Catalog, Item, Part, PartNumber }
import ./counter { Account, Dealer, Tax }
import ./deposits { Deposit }
import ./pricing { Agreement, Band, Policy }
import ./receipts { ReceiptLine }
import ./refunds { ReturnItem }

pub fn item(part: PartNumber, quantity: Quantity = 1) -> Item { Item { part, quantity } }

pub fn deposit(part: PartNumber, amount: Price, quantity: Quantity = 1) -> Deposit {
  Deposit { part, quantity, amount }
}

pub fn sold(
  part: PartNumber,
  quantity: Quantity,
  price: Price,
  core_charge: Price = 0,
) -> ReceiptLine {
  ReceiptLine { part, quantity, price, core_charge, final_sale: false }
}

pub fn back(part: PartNumber, quantity: Quantity = 1, defective: Bool = false) -> ReturnItem {
  ReturnItem { part, quantity, defective }
}

// OLD was replaced by a pump and two seals, which retail at 150 and 3.
pub fn sample_dealer(on_freight: Bool = false, specials: List<(PartNumber, Price)> = []) -> Dealer {
  agreement = Agreement { terms: :off_retail(10) }
  Dealer(
    catalog: Catalog(
      Map.of_pairs([
        ("PUMP", Part { description: "Pump", cost: 100, core_charge: 40 }),
        ("SEAL", Part { description: "Seal", cost: 2 }),
      ]),
      Map.of_pairs([("OLD", [item("PUMP"), item("SEAL", 2)])]),
    ),
    pricing: Policy { bands: [Band { from_cost: 0, markup: 50 }] },
    tax: Tax { rate: 10, on_freight },
    accounts: Map.of_pairs([
      ("garage", Account { agreement }),
      ("city", Account { agreement, tax_exempt: true }),
    ]),
    specials: Map.of_pairs(specials),
  )
}

pub const example_dealer: [u8] = embed "examples/dealer.json"

pub fn with_specials(specials: Str, source: [u8] = example_dealer) -> List<u8> {
  source.replace(`"parts":`, "\"specials\": {specials}, \"parts\":")
}

pub fn with_returns(terms: Str, source: [u8] = example_dealer) -> List<u8> {
  source.replace(`"tax":`, "\"returns\": {terms}, \"tax\":")
}

pub fn with_replacements(entries: Str, source: [u8] = example_dealer) -> List<u8> {
  source.replace(`"ALT-100":`, "{entries}, \"ALT-100\":")
}
