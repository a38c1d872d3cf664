#!/bin/sh
# Prices an order of 2,000 lines and cores, from a catalog of 200,000 parts with a chain of 200,000
# replacements.
set -eu

scratch=$(mktemp -d)
trap 'rm -rf "$scratch"' EXIT
cd "$scratch"

awk 'BEGIN {
  count = 200000
  printf "{\"pricing\": {\"bands\": [{\"from_cost\": 0, \"markup\": 50}]}, \"tax\": {\"rate\": 10},\n"
  printf "\"parts\": {"
  for (i = 0; i < count; i++)
    printf "%s\"P%d\": {\"description\": \"Part\", \"cost\": 10, \"core_charge\": 5}\n", (i ? "," : ""), i
  printf "}, \"replacements\": {\"OLD%d\": [{\"part\": \"P0\", \"quantity\": 3}]\n", count
  for (i = 1; i < count; i++) printf ",\"OLD%d\": [{\"part\": \"OLD%d\"}]\n", i, i + 1
  print "}}"
}' > dealer.json

awk 'BEGIN {
  items = "{\"part\": \"OLD1\"}"
  for (i = 1; i < 2000; i++) items = items ", {\"part\": \"P" i "\"}"
  print "{\"items\": [" items "], \"cores\": [" items "]}"
}' > order.json

# There are 2,002 units at 15.00 plus tax, and two deposits of 5.00 stay open.
"$PROGRAM" dealer.json order.json > ticket
grep -q 'Total due  *33043\.00$' ticket || { tail -n 12 ticket; exit 1; }

# Every part is on special, so the same units are 12.00 each.
awk 'NR == 2 {
  printf "\"specials\": {"
  for (i = 0; i < 200000; i++) printf "%s\"P%d\": 12", (i ? "," : ""), i
  print "},"
} { print }' dealer.json > specials.json
timeout 30 "$PROGRAM" specials.json order.json > ticket
grep -q 'Total due  *26436\.40$' ticket || { tail -n 12 ticket; exit 1; }

# Nothing is sold, so each core is checked for a missed refund, and only the oldest number earns one.
sed 's/"items": \[[^]]*\]/"open_deposits": [{"part": "P0", "amount": 5}]/' order.json > return.json
"$PROGRAM" dealer.json return.json > ticket
grep -q 'Refund due  *5\.00$' ticket || { head -n 12 ticket; exit 1; }
[ "$(grep -c '^  1 x P' ticket)" = 1999 ] || { echo "expected 1,999 uncredited cores"; exit 1; }

# Settles $1 entries for cores, which take turns at the numbers in $2, against as many deposits on
# P0, which take turns at the amounts in $3. That takes a second or two, and should refund $4.
expect_refund() {
  awk -v count="$1" -v numbers="$2" -v amounts="$3" 'BEGIN {
    number_count = split(numbers, number)
    amount_count = split(amounts, amount)
    printf "{\"cores\": ["
    for (i = 0; i < count; i++)
      printf "%s{\"part\": \"%s\"}\n", (i ? "," : ""), number[1 + i % number_count]
    printf "], \"open_deposits\": ["
    for (i = 0; i < count; i++)
      printf "%s{\"part\": \"P0\", \"amount\": %s}\n", (i ? "," : ""), amount[1 + i % amount_count]
    print "]}"
  }' > repeats.json

  timeout 30 "$PROGRAM" dealer.json repeats.json > ticket || { echo "no ticket for: $*"; exit 1; }
  grep -q "Refund due  *$4\$" ticket || { tail -n 12 ticket; exit 1; }
}

# Each unit of one part was scanned by itself.
expect_refund 10000 P0 5 50000.00

# No two neighbors are alike, and two thirds of the cores start a long chain. They earn the
# deposits of 6.00 and 7.00.
expect_refund 30000 'OLD1 P1 OLD2' '5 6 7' 130000.00

# Each number on the chain has a deposit, and each of those follows the chain to its last old number.
awk 'BEGIN {
  printf "{\"cores\": [{\"part\": \"OLD200000\", \"quantity\": 20}], \"open_deposits\": ["
  for (i = 1; i < 200000; i++) printf "%s{\"part\": \"OLD%d\", \"amount\": 5}\n", (i > 1 ? "," : ""), i
  print "]}"
}' > renumbered.json
timeout 30 "$PROGRAM" dealer.json renumbered.json > ticket
grep -q 'Refund due  *100\.00$' ticket || { head -n 32 ticket; exit 1; }

# Edits the dealer by the sed command $1, puts it on one line, and expects a refusal that has $2.
expect_refusal() {
  sed "$1" dealer.json | tr -d '\n' > refused.json
  code=0
  "$PROGRAM" refused.json order.json > ticket 2> err || code=$?
  [ "$code" = 1 ] && grep -qF "$2" err || { head -c 200 err; exit 1; }
}

# The chain is closed into a loop of 200,000 numbers.
expect_refusal 's/"part": "P0"/"part": "OLD1"/' 'form a loop'

expect_refusal 's/"P199999":/"P123456":/' '"parts.P123456": appears twice'
expect_refusal 's/{"part": "OLD200000"}//' '"replacements.OLD199999": needs at least one part'

# The last part's description has a degree sign in an old encoding.
sed '/"P199999":/s/Part/Part?/' dealer.json | LC_ALL=C tr '?' '\260' > refused.json
code=0
"$PROGRAM" refused.json order.json > ticket 2> err || code=$?
[ "$code" = 1 ] && grep -q 'UTF-8.* line 200001, column 34$' err || { head -c 200 err; exit 1; }

# Each part gets a category of its own.
expect_refusal 's/"P\([0-9]*\)": {/&"category": "C\1", /
  s/"bands":/"category_floors": {"C199999": 5, "C200000": 5}, &/' 'floor for category C200000,'
