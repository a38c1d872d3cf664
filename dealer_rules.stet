// The terms that the claims about a dealer's categories use.
part of counter

spec fn is_stocked(catalog: Catalog, category: Text) -> Bool {
  any _, part in catalog.parts { part.category == category }
}

// Each floor, and each of an account's terms, applies to at least one current part.
pub spec fn names_only_stocked_categories(
  catalog: Catalog,
  policy: Policy,
  accounts: Map<Text, Account>,
) -> Bool {
  (every category, _ in policy.category_floors { is_stocked(catalog, category) })
    and every _, account in accounts {
      every category, _ in account.agreement.category_terms { is_stocked(catalog, category) }
    }
}
