// What a ticket sold, and what's refunded when some of it comes back.

pub module

import ./amounts { Percent }

pub type FeeRate = Percent where it <= 100, "can't be above 100"

pub data ReturnTerms {
  restocking_fee: FeeRate = 0,
  final_sale: Set<Text> = Set(),  // Parts in these categories come back only if they're defective.
}
