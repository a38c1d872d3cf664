#!/bin/sh
# Prices an order of 2,000 lines and cores, from a catalog of 200,000 parts with a chain of 200,000
# replacements.
set -eu

awk 'BEGIN {
  count = 200000
  printf "{\"pricing\": {\"bands\": [{\"from_cost\": 0, \"markup\": 50}]}, \"tax\": {\"rate\": 10},\n"
  printf "\"parts\": {"
  for (i = 0; i < count; i++)
    printf "%s\"P%d\": {\"description\": \"Part\", \"cost\": 10, \"core_charge\": 5}\n", (i ? "," : ""), i
  printf "}, \"replacements\": {\"OLD%d\": [{\"part\": \"P0\", \"quantity\": 3}]\n", count
  for (i = 1; i < count; i++) printf ",\"OLD%d\": [{\"part\": \"OLD%d\"}]\n", i, i + 1
  print "}}"
}' > dealer.json

awk 'BEGIN {
  items = "{\"part\": \"OLD1\"}"
  for (i = 1; i < 2000; i++) items = items ", {\"part\": \"P" i "\"}"
  print "{\"items\": [" items "], \"cores\": [" items "]}"
}' > order.json

# There are 2,002 units at 15.00 plus tax, and two deposits of 5.00 stay open.
"$PROGRAM" dealer.json order.json > ticket
grep -q 'Total due  *33043\.00$' ticket || { tail -n 12 ticket; exit 1; }
