#!/bin/sh
# Adds the library to a new project, as a user would, and calls it from there.
set -eu

library=$(cd "$(dirname "$0")/.." && pwd)

stet new shop tool empty
cd shop
stet add "$library" parts/counter

sed -n '/^```stet$/,/^```$/p' "$library/README.md" | grep -v '^```' > src/readme.stet
cp "$library/examples/dealer.json" src/
cat > src/readme.tests <<'END'
const dealer: [u8] = embed "dealer.json"

test "the README's example prices an exchange" {
  text = exchange_alternator(dealer.utf8_lossy())
  expect text.words().list().last_items(3) == ["Total", "due", "180.17"]
}
END

stet test src
