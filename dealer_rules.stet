// The terms that the claims about a dealer's categories and specials use.
part of counter

spec fn is_stocked(catalog: Catalog, category: Text) -> Bool {
  any _, part in catalog.parts { part.category == category }
}

// Each floor, each of an account's terms and each final-sale rule applies to a current part.
pub spec fn names_only_stocked_categories(
  catalog: Catalog,
  policy: Policy,
  accounts: Map<Text, Account>,
  return_terms: ReturnTerms,
) -> Bool {
  (every category, _ in policy.category_floors { is_stocked(catalog, category) })
    and (every category in return_terms.final_sale { is_stocked(catalog, category) })
    and every _, account in accounts {
      every category, _ in account.agreement.category_terms { is_stocked(catalog, category) }
    }
}

pub spec fn names_only_current_parts(catalog: Catalog, specials: Map<PartNumber, Price>) -> Bool {
  every number, _ in specials { catalog.parts.has(number) }
}

// The dealer really has this floor, these terms or this rule, and no part has the category.
pub spec fn UnknownCategory.is_in(
  self,
  catalog: Catalog,
  policy: Policy,
  accounts: Map<Text, Account>,
  return_terms: ReturnTerms,
) -> Bool {
  match self {
    :floor(category) => policy.category_floors.has(category) and not is_stocked(catalog, category)
    :terms(name, category) => accounts.has(name)
      and accounts[name].agreement.category_terms.has(category)
      and not is_stocked(catalog, category)
    :final_sale(category) =>
      return_terms.final_sale.has(category) and not is_stocked(catalog, category)
  }
}

// Floors come first, then terms, then final-sale rules. Each kind goes by account and by category.
pub spec fn UnknownCategory.comes_before(self, other: UnknownCategory) -> Bool {
  match (self, other) {
    (:floor(category), :floor(other_category)) => category < other_category
    (:terms(name, category), :terms(other_name, other_category)) =>
      name < other_name or (name == other_name and category < other_category)
    (:final_sale(category), :final_sale(other_category)) => category < other_category
    (:floor(_), _) | (_, :final_sale(_)) => true
    (_, :floor(_)) | (:final_sale(_), _) => false
  }
}
