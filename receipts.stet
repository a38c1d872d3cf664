// What a ticket sold, and what's refunded when some of it comes back.

pub module

import json { Json }
import ./amounts { Percent, Price, Quantity }
import ./catalog { Part, PartNumber }
import ./leftovers { Counted }

pub type FeeRate = Percent where it <= 100, "can't be above 100"

pub data ReturnTerms {
  restocking_fee: FeeRate = 0,
  final_sale: Set<Text> = Set(),  // Parts in these categories come back only if they're defective.
}

pub fn ReturnTerms.is_final_sale(self, part: Part) -> Bool {
  part.category is some(category) and @final_sale.has(category)
}

// No field has a default, so that a mark or a core charge that was lost isn't read as none.
pub data ReceiptLine {
  part: PartNumber,
  quantity: Quantity,
  price: Price,        // This is what one unit was charged.
  core_charge: Price,  // This is for each unit.
  final_sale: Bool,
}

pub ReceiptLine is Counted {
  fn unit_count(self) -> Quantity { @quantity }
  fn with_unit_count(self, count: Quantity) -> ReceiptLine {
    ReceiptLine { ..self, quantity: count }
  }
}

// The tax leaves out any on freight, which is never refunded.
pub data Receipt { lines: List<ReceiptLine>, tax: Price }

pub Receipt is Json

// What the lines were charged, without their core charges.
pub fn Receipt.value(self) -> Price fails amounts.TooLarge {
  claim fails == (cents_on(@lines) > Int.max_value())
  claim if succeeds { result.units == cents_on(@lines) }

  var total: Price = 0
  for line in @lines {
    total = amounts.add(total, amounts.multiply(line.price, line.quantity))
  }

  total
}

pub spec fn cents_on(lines: [ReceiptLine]) -> Int {
  lines.sum(line => line.price.units * line.quantity)
}

pub spec fn units_on(lines: [ReceiptLine], part: PartNumber) -> Int {
  lines.sum(line => if line.part == part { line.quantity } else { 0 })
}

// Tax on lines with no value could never be refunded. Only a made-up receipt has any.
pub spec fn Receipt.has_no_stray_tax(self) -> Bool { cents_on(@lines) > 0 or @tax == 0 }
