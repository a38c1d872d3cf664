// A returned line's JSON counts all of its deposits, and lists only those of another amount than
// its core charge.
part of refunds

pub data ReturnedLineJson {
  part: PartNumber,
  quantity: Quantity,
  defective: Bool,
  price: Price,
  amount: Price,
  core_charge: Price,
  deposits_refunded: Count,
  no_open_deposit: Count,
  deposit_amount: Price,
  other_deposits: List<Deposit> = [],
}

pub ReturnedLineJson is Json { omits_defaults = true }

pub ReturnedLine is StandIn {
  fn stand_in(self) -> ReturnedLineJson {
    claim result.deposits_refunded == unit_count(@deposits)
    claim every deposit: Deposit {
      result.other_deposits.has(deposit)
        == (@deposits.has(deposit) and deposit.amount != @core_charge)
    }

    ReturnedLineJson {
      part: @part,
      quantity: @quantity,
      defective: @defective,
      price: @price,
      amount: @amount,
      core_charge: @core_charge,
      deposits_refunded: @deposits.sum(deposit => deposit.quantity),
      no_open_deposit: @no_open_deposit,
      deposit_amount: @deposit_amount,
      other_deposits: @deposits.filter(deposit => deposit.amount != @core_charge),
    }
  }

  rejection = "lists more deposits than it refunded"

  fn from_stand_in(take written: ReturnedLineJson) -> ReturnedLine? {
    var matched = written.deposits_refunded, refunded = copy written.other_deposits
    for other in refunded { matched = try Count.of(matched - other.quantity) }
    if matched > 0 {
      refunded.insert(0, Deposit {
        part: written.part,
        quantity: matched,
        amount: written.core_charge,
      })
    }

    ReturnedLine {
      part: written.part,
      quantity: written.quantity,
      defective: written.defective,
      price: written.price,
      amount: written.amount,
      core_charge: written.core_charge,
      deposits: refunded,
      no_open_deposit: written.no_open_deposit,
      deposit_amount: written.deposit_amount,
    }
  }
}
