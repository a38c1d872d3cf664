{
  "account": "hillside",
  "cores": [{ "part": "ALT-100" }],
  "open_deposits": [
    { "part": "ALT-300", "quantity": 1, "amount": 45.00 },
    { "part": "BAT-48", "quantity": 1, "amount": 18.00 }
  ]
}
