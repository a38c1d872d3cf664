{
  "parts": {
    "ALT-300": { "description": "Alternator, rebuilt", "cost": 120.00, "core_charge": 45.00 },
    "BAT-48": { "description": "Battery", "category": "batteries", "cost": 104.00, "core_charge": 18.00 },
    "BLT-8": { "description": "Flange bolt", "cost": 0.85 },
    "HRN-12": { "description": "Adapter harness", "cost": 14.50 },
    "OIL-55": { "description": "Engine oil, drum", "category": "fluids", "cost": 600.00 }
  },
  "replacements": {
    "ALT-100": [{ "part": "ALT-200" }],
    "ALT-200": [{ "part": "ALT-300" }, { "part": "HRN-12" }, { "part": "BLT-8", "quantity": 2 }]
  },
  "pricing": {
    "bands": [
      { "from_cost": 0, "markup": 100 },
      { "from_cost": 10, "markup": 70 },
      { "from_cost": 100, "markup": 50 },
      { "from_cost": 500, "markup": 30 }
    ],
    "margin_floor": 15,
    "category_floors": { "batteries": 25 }
  },
  "tax": { "rate": 8.25, "on_freight": true },
  "accounts": {
    "hillside": {
      "agreement": { "terms": { "off_retail": 20 }, "category_terms": { "fluids": { "cost_plus": 35 } } }
    },
    "city-fleet": { "agreement": { "terms": { "cost_plus": 25 } }, "tax_exempt": true }
  }
}
