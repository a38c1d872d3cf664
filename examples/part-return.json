{
  "account": "hillside",
  "returns": [
    {
      "receipt": {
        "lines": [
          { "part": "ALT-300", "quantity": 2, "price": 144.00, "core_charge": 45.00, "final_sale": false },
          { "part": "BAT-48", "quantity": 1, "price": 138.67, "core_charge": 18.00, "final_sale": false },
          { "part": "BLT-8", "quantity": 4, "price": 1.36, "core_charge": 0.00, "final_sale": false },
          { "part": "HRN-12", "quantity": 2, "price": 19.72, "core_charge": 0.00, "final_sale": false }
        ],
        "tax": 38.90
      },
      "items": [{ "part": "ALT-300" }, { "part": "BLT-8", "quantity": 2, "defective": true }]
    }
  ],
  "open_deposits": [
    { "part": "ALT-300", "quantity": 1, "amount": 45.00 },
    { "part": "BAT-48", "quantity": 1, "amount": 18.00 }
  ]
}
