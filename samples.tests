import ./amounts { Price, Quantity }
import ./catalog { Catalog, Item, Part, PartNumber }
import ./counter { Account, Dealer, Tax }
import ./pricing { Agreement, Band, Policy }

pub fn item(part: PartNumber, quantity: Quantity = 1) -> Item { Item { part, quantity } }

// OLD was replaced by a pump and two seals, which retail at 150 and 3.
pub fn sample_dealer(on_freight: Bool = false, specials: List<(PartNumber, Price)> = []) -> Dealer {
  agreement = Agreement { terms: :off_retail(10) }
  Dealer(
    catalog: Catalog(
      Map.of_pairs([
        ("PUMP", Part { description: "Pump", cost: 100, core_charge: 40 }),
        ("SEAL", Part { description: "Seal", cost: 2 }),
      ]),
      Map.of_pairs([("OLD", [item("PUMP"), item("SEAL", 2)])]),
    ),
    pricing: Policy { bands: [Band { from_cost: 0, markup: 50 }] },
    tax: Tax { rate: 10, on_freight },
    accounts: Map.of_pairs([
      ("garage", Account { agreement }),
      ("city", Account { agreement, tax_exempt: true }),
    ]),
    specials: Map.of_pairs(specials),
  )
}
