// What one unit of a part sells for. Core charges aren't part of that price.

pub module

import ./amounts { Percent, Price, TooLarge, share_in_cents }
import ./catalog { Part }

// A band reaches up to where the next one starts, and its markup applies to the whole cost.
pub data Band { from_cost: Price, markup: Percent }

pub type Bands = List<Band>
  where it.any(band => band.from_cost == 0), "needs a band from a cost of 0",
    Set.of(it.map(band => band.from_cost)).size == it.size, "has two bands from the same cost"

// A margin is profit as a share of the selling price, whereas a markup is a share of the cost.
pub type Margin = Percent where it < 100, "must be below 100"

pub data Policy {
  bands: Bands,
  margin_floor: Margin = 0,
  category_floors: Map<Text, Margin> = Map(),  // These take the place of margin_floor.
}

fn Policy.band_for(self, cost: Price) -> Band {
  claim never panics
  claim @bands.has(result) and result.from_cost <= cost
  claim every band in @bands { not result.from_cost < band.from_cost <= cost }

  @bands.filter(band => band.from_cost <= cost).max_by(band => band.from_cost)
    else panic("a band starts at 0")
}

// The claims use this, and not `margin_for`, so that a slip in that lookup can't change them too.
pub spec fn Policy.required_margin(self, part: Part) -> Margin {
  if part.category is some(category) and @category_floors.has(category) {
    @category_floors[category]
  } else {
    @margin_floor
  }
}

pub fn Policy.margin_for(self, part: Part) -> Margin {
  claim result == @required_margin(part)

  @category_floors.get(part.category else return @margin_floor) else @margin_floor
}

pub spec fn keeps_margin(cents: Int, cost: Price, margin: Margin) -> Bool {
  (cents - cost.units) * 100_000 >= cents * margin.units
}

spec fn Policy.floor_cents(self, part: Part) -> Int {
  (part.cost.units * 100_000).ceil_div(100_000 - @required_margin(part).units)
}

// The lowest price that keeps the part's margin.
fn Policy.floor_price(self, part: Part) -> Price {
  claim fails == (@floor_cents(part) > Int.max_value())
  claim if succeeds { result.units == @floor_cents(part) }
  claim if succeeds {
    every cents: Int {
      keeps_margin(cents, part.cost, @required_margin(part)) == (cents >= result.units)
    }
  }

  whole: Percent = 100
  part.cost.mul_div_decimal(whole, whole - @margin_for(part), :up) else fail TooLarge {}
}

fn mark_up(cost: Price, markup: Percent) -> Price {
  claim fails == (cost.units + share_in_cents(cost.units, markup) > Int.max_value())
  claim if succeeds {
    result.units == cost.units + share_in_cents(cost.units, markup)
  }

  amounts.add(cost, amounts.percent_of(cost, markup))
}

pub spec fn Policy.retail_cents(self, part: Part) -> Int {
  cost = part.cost.units
  marked_up = cost + share_in_cents(cost, @band_for(part.cost).markup)
  max(marked_up, @floor_cents(part))
}

// The floor applies here too. Otherwise it could lift a trade price above retail.
pub fn Policy.retail_price(self, part: Part) -> Price fails TooLarge {
  claim fails == (@retail_cents(part) > Int.max_value())
  claim if succeeds { result.units == @retail_cents(part) }
  claim if succeeds {
    keeps_margin(result.units, part.cost, @required_margin(part))
  }

  claim if succeeds { result >= part.cost }

  max(mark_up(part.cost, @band_for(part.cost).markup), @floor_price(part))
}

pub type Discount = Percent where it <= 100, "can't be above 100"
pub type Terms = off_retail(Discount) | cost_plus(Percent)

pub data Agreement {
  terms: Terms,
  category_terms: Map<Text, Terms> = Map(),  // These take the place of terms.
}

fn Agreement.terms_for(self, part: Part) -> Terms {
  @category_terms.get(part.category else return @terms) else @terms
}

// What decided a price, so that the counter can explain one that isn't the agreed one.
pub type Basis = retail | agreement | margin_floor | retail_cap | special

pub data UnitPrice { charged: Price, retail: Price, basis: Basis }

// What an agreement makes of a part's price, before the floor and the cap. Like `required_margin`,
// it does its own lookup on purpose.
spec fn Agreement.agreed_cents(self, part: Part, retail_cents: Int) -> Int {
  terms = if part.category is some(category) and @category_terms.has(category) {
    @category_terms[category]
  } else {
    @terms
  }

  match terms {
    :off_retail(discount) => retail_cents - share_in_cents(retail_cents, discount)
    :cost_plus(markup) => part.cost.units + share_in_cents(part.cost.units, markup)
  }
}

// What one unit sells for with no special: the agreed price, raised to the floor or capped at
// retail.
spec fn Policy.regular_cents(self, part: Part, agreement: Agreement?) -> Int {
  retail = @retail_cents(part)
  trade = agreement else return retail
  min(max(trade.agreed_cents(part, retail), @floor_cents(part)), retail)
}

// The price is what its basis says, and the floor or the cap is only blamed if it changed the
// price.
spec fn Policy.has_regular_basis(
  self,
  price: UnitPrice,
  part: Part,
  agreement: Agreement?,
) -> Bool {
  trade = agreement else return price.basis == :retail
  agreed = trade.agreed_cents(part, @retail_cents(part))
  match price.basis {
    :retail | :special => false
    :agreement => price.charged.units == agreed
    :margin_floor => price.charged.units == @floor_cents(part) and agreed < price.charged.units
    :retail_cap => price.charged.units == @retail_cents(part) and agreed > price.charged.units
  }
}

// The price of a part that isn't on special.
fn Policy.regular_price(self, part: Part, agreement: read Agreement?) -> UnitPrice fails TooLarge {
  // Whatever has a retail price has a trade price too.
  claim fails == (@retail_cents(part) > Int.max_value())
  claim never panics

  claim if succeeds { result.charged.units == @regular_cents(part, agreement) }
  claim if succeeds { @has_regular_basis(result, part, agreement) }
  claim if succeeds { result.retail.units == @retail_cents(part) }
  claim if succeeds and agreement is none { result.charged == result.retail }
  claim if succeeds { part.cost <= result.charged <= result.retail }
  claim if succeeds {
    keeps_margin(result.charged.units, part.cost, @required_margin(part))
  }

  retail = @retail_price(part)
  trade = agreement else return UnitPrice { charged: retail, retail, basis: :retail }
  capped = UnitPrice { charged: retail, retail, basis: :retail_cap }
  agreed: Price = match trade.terms_for(part) {
    :off_retail(discount) => retail - amounts.percent_of(retail, discount)
    // A price that's too large to work out is above retail, which did fit.
    :cost_plus(markup) => mark_up(part.cost, markup) catch TooLarge(_) { return capped }
  }

  floor = @floor_price(part)
  if agreed < floor {
    return UnitPrice { charged: floor, retail, basis: :margin_floor }
  }

  if agreed > retail { return capped }
  UnitPrice { charged: agreed, retail, basis: :agreement }
}

// What one unit sells for: the lower of its regular price and its special, but at least the floor.
pub spec fn Policy.charged_cents(self, part: Part, agreement: Agreement?, special: Price?) -> Int {
  regular = @regular_cents(part, agreement)
  advertised = special else return regular
  max(min(advertised.units, regular), @floor_cents(part))
}

// A special, or the floor that stopped it, is named just when the price is below the regular one,
// or when a walk-in customer's special is below the floor.
pub spec fn Policy.has_true_basis(
  self,
  price: UnitPrice,
  part: Part,
  agreement: Agreement?,
  special: Price?,
) -> Bool {
  if special is some(advertised)
      and (price.charged.units < @regular_cents(part, agreement)
        or (agreement is none and advertised.units < @floor_cents(part))) {
    match price.basis {
      :special => price.charged == advertised
      :margin_floor => price.charged.units == @floor_cents(part) and advertised < price.charged
      :retail | :agreement | :retail_cap => false
    }
  } else {
    @has_regular_basis(price, part, agreement)
  }
}

// A retail customer has no agreement. A special caps a trade price too, since an account never
// pays more than a retail customer would.
pub fn Policy.unit_price(
  self,
  part: Part,
  agreement: read Agreement?,
  special: Price? = none,
) -> UnitPrice fails TooLarge {
  claim fails == (@retail_cents(part) > Int.max_value())
  claim never panics

  claim if succeeds {
    result.charged.units == @charged_cents(part, agreement, special)
  }

  claim if succeeds { @has_true_basis(result, part, agreement, special) }
  claim if succeeds { result.retail.units == @retail_cents(part) }
  claim if succeeds and agreement is none and special is none { result.charged == result.retail }
  claim if succeeds { part.cost <= result.charged <= result.retail }
  claim if succeeds {
    keeps_margin(result.charged.units, part.cost, @required_margin(part))
  }

  regular = @regular_price(part, agreement)
  advertised = special else return regular
  floor = @floor_price(part)
  reduced = if advertised < floor {
    UnitPrice { ..regular, charged: floor, basis: :margin_floor }
  } else {
    UnitPrice { ..regular, charged: advertised, basis: :special }
  }

  // A walk-in customer is told that the floor stopped a special, even if that leaves them at
  // retail.
  is_owed_reason = agreement is none and advertised < floor
  if reduced.charged < regular.charged or is_owed_reason { reduced } else { regular }
}
