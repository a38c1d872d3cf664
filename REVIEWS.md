# Reviews

## 2027-01-08, after specials (03049c7)
**No bug found.**

### What I tried
- 4,000 random dealers, each with four visits that carry receipts and deposits forward, against a separate exact model. Specials changed between visits, and were drawn within a cent of the floor, the agreed price and retail. Prices, bases, amounts due, open deposits and ties among cores all matched, and the printed rows added up.
- 7,092 dealer's files with one value or name replaced, dropped or repeated. None panicked, and each refusal of an entry named it. By hand: odd numbers and text, a byte-order mark, a file cut short, a ticket piped in as an order, and a full disk.
- The library from another project, on 433,000 generated orders, many of them refused. None panicked, and each ticket printed and was read back from its JSON.
- Orders of 64,000 lines, cores, deposits or returned parts. The slowest, with overlapping kits, took 8 s.

### For the owner to decide
Each of these follows README.md or NOTES.md, but could cost someone money. They use the example dealer.

1. **A special below the floor isn't honored, and nothing warns the dealer** (an open question in NOTES.md). The ticket says that a walk-in customer pays the special, but one of 130.00 on ALT-300 is charged as 141.18. Where retail is the floor, there isn't even a remark: with a floor of 35 for batteries, a special of 129.99 on BAT-48 is charged as 160.00.
2. **A rise in a core charge can strand a deposit.** Buy an ALT-300, with its deposit of 45.00. The core charge goes up to 50.00. Buy a second, bringing that open deposit and the first one's core, which cancels the new 50.00. Then return the second with its receipt. The refund is 194.85, with "no open deposit", and the 45.00 stays open, though the customer has kept one alternator and handed in one core. Without the rise, the refund is 239.85.
3. **A customer who returns an exchanged part gets nothing for their core.** Buy an ALT-300 and hand in a core, for 194.85, and then return the part. The refund is 194.85, and the ticket doesn't say that the dealer still has the old unit, worth 45.00.
4. **An account can get a walk-in special** (the other open question). With 749.00 on OIL-55, hillside pays 749.00 and not 780.00.
5. **Any account's `free_returns` covers anyone's receipt.** With a fee of 10%, a walk-in customer's ALT-300 refunds 221.85, but 239.85 on an order for such an account.

These gaps are known, and NOTES.md or README.md has them as settled. I saw each again:
- Receipts and deposits are trusted. One sale of 239.85, with its receipt brought twice, refunds 434.70. A made-up deposit of 9,999.00 on an unknown number is refunded for a core of that number.
- A misspelled category on one part escapes its floor. A second battery that costs 104.00, in category "battery", is sold to hillside for 124.80 and not 138.67.
- Cores and deposits on 4,000 numbers from one chain take 9 s and 1.2 GB. No real chain is likely to be that long.
