#!/bin/sh
# Sells 200,000 different parts and takes them all back, and then takes back 100,000 units of one
# part, each on its own receipt. Each run takes a second or two.
set -eu

scratch=$(mktemp -d)
trap 'rm -rf "$scratch"' EXIT
cd "$scratch"

# Prints $2 for each number below $1, with commas between. A # in it stands for the number.
repeat() {
  awk -v count="$1" -v entry="$2" 'BEGIN {
    pieces = split(entry, piece, "#")
    for (i = 0; i < count; i++) {
      printf "%s%s", (i ? "," : ""), piece[1]
      for (p = 2; p <= pieces; p++) printf "%d%s", i, piece[p]
    }
  }'
}

expect_refund() {
  timeout 30 "$PROGRAM" dealer.json order.json > ticket || { echo "no ticket for $1"; exit 1; }
  tail -n 1 ticket | grep -q "Refund due  *$1\$" || { tail -n 12 ticket; exit 1; }
}

# Each part has a category of its own, and each category is final sale.
cat > dealer.json <<END
{"pricing": {"bands": [{"from_cost": 0, "markup": 50}]}, "tax": {"rate": 10},
"parts": {$(repeat 200000 '"P#": {"description": "Part", "category": "C#", "cost": 10, "core_charge": 5}')},
"returns": {"restocking_fee": 10, "final_sale": [$(repeat 200000 '"C#"')]}}
END

echo "{\"items\": [$(repeat 200000 '{"part": "P#"}')]}" > order.json
timeout 30 "$PROGRAM" --json dealer.json order.json > sale.json

# Each unit refunds 15.00, tax of 1.50 and a deposit of 5.00.
cat > order.json <<END
{"returns": [{"receipt": $(sed 's/.*"receipt"://; s/,"returns":.*//' sale.json),
"items": [$(repeat 200000 '{"part": "P#", "defective": true}')]}],
"open_deposits": [$(repeat 200000 '{"part": "P#", "amount": 5}')]}
END
expect_refund 4300000.00

# Each unit pays a fee of 1.50 too, and each deposit is an entry of its own.
line='{"part": "P0", "quantity": 1, "price": 15, "core_charge": 5, "final_sale": false}'
request="{\"receipt\": {\"lines\": [$line], \"tax\": 1.50}, \"items\": [{\"part\": \"P0\"}]}"
cat > order.json <<END
{"returns": [$(repeat 100000 "$request")],
"open_deposits": [$(repeat 100000 '{"part": "P0", "amount": 5}')]}
END
expect_refund 2000000.00

# No deposit is for the receipts' 5.00, and no two are alike. They come to 5,000,000,000.00.
cat > order.json <<END
{"returns": [$(repeat 100000 "$request")],
"open_deposits": [$(repeat 100000 '{"part": "P0", "amount": #.50}')]}
END
expect_refund 5001500000.00
