{
  "account": "hillside",
  "items": [{ "part": "ALT-100", "quantity": 2 }, { "part": "BAT-48" }],
  "freight": 12.50,
  "cores": [{ "part": "ALT-100" }]
}
