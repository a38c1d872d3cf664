// A dealer's terms, and the checks that they pass before any order is priced.
part of counter

pub data Tax { rate: Percent, on_freight: Bool = false }
pub data Account { agreement: Agreement, tax_exempt: Bool = false, free_returns: Bool = false }

// A dealer can't be edited, so its names are checked once, and not for each quote.
pub type Dealer {
  pub readonly catalog: Catalog,
  pub readonly pricing: Policy,
  pub readonly tax: Tax,
  pub readonly accounts: Map<Text, Account>,
  pub readonly return_terms: ReturnTerms,
  pub readonly specials: Map<PartNumber, Price>,
}
  // No ticket can be priced without a dealer, so these hold for every one.
  claim names_only_stocked_categories(@catalog, @pricing, @accounts, @return_terms)
  claim names_only_current_parts(@catalog, @specials)

// What names a category that no current part has.
pub type UnknownCategory =
  | floor(category: Text)
  | terms(account: Text, category: Text)
  | final_sale(category: Text)

pub UnknownCategory is Shown {
  fn text(self) -> Text {
    match self {
      :floor(category) => "there's a margin floor for category {category}, which no part has"
      :terms(account, category) =>
        "account {account} has terms for category {category}, which no part has"
      :final_sale(category) =>
        "there's a final-sale rule for category {category}, which no part has"
    }
  }
}

// A special for an old or unknown number.
pub data UnknownSpecial { part: PartNumber }

pub UnknownSpecial is Shown {
  fn text(self) -> Text { "there's a special for {@part}, which isn't a current part" }
}

// Refuses a floor, terms, a final-sale rule or a special that reach no part, since the parts that
// they were meant for would quietly sell on other terms.
pub fn Dealer.new(
  take catalog: Catalog,
  take pricing: Policy,
  take tax: Tax,
  take accounts: Map<Text, Account> = Map(),
  take return_terms: ReturnTerms = ReturnTerms {},
  take specials: Map<PartNumber, Price> = Map(),
) -> Dealer fails UnknownCategory | UnknownSpecial {
  claim succeeds
    == (names_only_stocked_categories(old catalog, old pricing, old accounts, old return_terms)
      and names_only_current_parts(old catalog, old specials))

  claim if fails UnknownCategory(mistake) {
    mistake.is_in(old catalog, old pricing, old accounts, old return_terms)
  }

  claim if fails UnknownCategory(mistake) {
    every other: UnknownCategory {
      if other.is_in(old catalog, old pricing, old accounts, old return_terms) {
        not other.comes_before(mistake)
      }
    }
  }

  // A special is named only if the categories are right, and it's the first one that's wrong.
  claim if fails UnknownSpecial { part } {
    names_only_stocked_categories(old catalog, old pricing, old accounts, old return_terms)
      and (old specials).has(part)
      and not (old catalog).parts.has(part)
      and every number, _ in old specials { (old catalog).parts.has(number) or part <= number }
  }

  claim if succeeds {
    identical(result.catalog, old catalog)
      and identical(result.pricing, old pricing)
      and identical(result.tax, old tax)
      and identical(result.accounts, old accounts)
      and identical(result.return_terms, old return_terms)
      and identical(result.specials, old specials)
  }

  stocked = stocked_categories(catalog)
  if first_unknown(pricing.category_floors.keys(), stocked) is some(category) {
    fail :floor(category)
  }

  mistakes = accounts.filter_map((name, account) => {
    (name, try first_unknown(account.agreement.category_terms.keys(), stocked))
  })

  prove every mistake in mistakes {
    accounts.has(mistake.0) and accounts[mistake.0].agreement.category_terms.has(mistake.1)
  }

  if mistakes.min() is some((name, category)) { fail :terms(name, category) }
  if first_unknown(return_terms.final_sale.keys(), stocked) is some(category) {
    fail :final_sale(category)
  }

  if specials.keys().filter(number => not catalog.parts.has(number)).min() is some(part) {
    fail UnknownSpecial { part }
  }

  Dealer { catalog, pricing, tax, accounts, return_terms, specials }
}

fn stocked_categories(catalog: Catalog) -> Set<Text> {
  claim every category: Text { result.has(category) == is_stocked(catalog, category) }

  var categories = Set<Text>()
  for _, part in catalog.parts {
    if part.category is some(category) { categories.add(category) }
  }

  categories
}

// The first by name of the categories that aren't stocked.
fn first_unknown(categories: [Text], stocked: Set<Text>) -> Text? {
  claim if result is some(first) { categories.has(first) and not stocked.has(first) }
  claim every category in categories {
    stocked.has(category) or (result is some(first) and first <= category)
  }

  categories.filter(category => not stocked.has(category)).min()
}
