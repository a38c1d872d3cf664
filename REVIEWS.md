# Reviews

## 2027-01-08, after specials (03049c7)
**No bug found.**

### What I tried
- 4,000 random dealers, each with four visits that carry receipts and deposits forward, against a separate exact model. Specials changed between visits, and were drawn within a cent of the floor, the agreed price and retail. Prices, bases, amounts due, open deposits and ties among cores all matched, and the printed rows added up.
- 7,092 dealer's files with one value or name replaced, dropped or repeated. None panicked, and each refusal of an entry named it. By hand: odd numbers and text, a byte-order mark, a file cut short, a ticket piped in as an order, and a full disk.
- The library from another project, on 433,000 generated orders, many of them refused. None panicked, and each ticket printed and was read back from its JSON.
- Orders of 64,000 lines, cores, deposits or returned parts. The slowest, with overlapping kits, took 8 s.

### For the owner to decide
Each of these follows README.md or NOTES.md, but could cost someone money. They use the example dealer.

1. **A special below the floor isn't honored, and nothing warns the dealer** (an open question in NOTES.md). The ticket says that a walk-in customer pays the special, but one of 130.00 on ALT-300 is charged as 141.18. Where retail is the floor, there isn't even a remark: with a floor of 35 for batteries, a special of 129.99 on BAT-48 is charged as 160.00.
2. **A rise in a core charge can strand a deposit.** Buy an ALT-300, with its deposit of 45.00. The core charge goes up to 50.00. Buy a second, bringing that open deposit and the first one's core, which cancels the new 50.00. Then return the second with its receipt. The refund is 194.85, with "no open deposit", and the 45.00 stays open, though the customer has kept one alternator and handed in one core. Without the rise, the refund is 239.85.
3. **A customer who returns an exchanged part gets nothing for their core.** Buy an ALT-300 and hand in a core, for 194.85, and then return the part. The refund is 194.85, and the ticket doesn't say that the dealer still has the old unit, worth 45.00.
4. **An account can get a walk-in special** (the other open question). With 749.00 on OIL-55, hillside pays 749.00 and not 780.00.
5. **Any account's `free_returns` covers anyone's receipt.** With a fee of 10%, a walk-in customer's ALT-300 refunds 221.85, but 239.85 on an order for such an account.

These gaps are known, and NOTES.md or README.md has them as settled. I saw each again:
- Receipts and deposits are trusted. One sale of 239.85, with its receipt brought twice, refunds 434.70. A made-up deposit of 9,999.00 on an unknown number is refunded for a core of that number.
- A misspelled category on one part escapes its floor. A second battery that costs 104.00, in category "battery", is sold to hillside for 124.80 and not 138.67.
- Cores and deposits on 4,000 numbers from one chain take 9 s and 1.2 GB. No real chain is likely to be that long.

## 2027-01-08, a second look (b7b2bbf)
**No bug found.**

### What I tried
- 10,000 sales with huge amounts and rates, most at the largest quantity that fits or one more, and a return of each that was priced. Every amount due and every refusal matched an exact model.
- 6,000 settlements of up to 2^32 − 1 cores across overlapping kits. Each earned the largest refund, by a separate model.
- 6,000 catalogs, over half with loops or other problems. Just those were refused, and each loop that was named was real.
- 15,000 orders and 15,000 dealer's files with up to four changes at once, such as escaped or repeated names, half a surrogate pair and nested junk. None panicked, and each refusal was one line.
- Control characters, direction overrides, Japanese and emoji in numbers, descriptions and accounts. The printed ticket replaced the unsafe ones, and the JSON kept each description.
- Links, slow pipes, folders, closed input and output, and a dealer's file that was being rewritten during 600 runs. No ticket mixed two versions.
- A million parts, 5,000 bands, 5,000 accounts with 200 terms each, a kit of 32,000 parts, and 32,000 returns. The slowest took 1.4 s.
- The library from another project. `resolve`, `settle` and `take_back` alone agreed with `quote`, and quotes took about as long with 200,000 parts, specials and accounts as with 10.

### For the owner to decide
Each of these follows README.md or NOTES.md, but could cost someone money. They use the example dealer, and go on from the five above.

6. **Shortening a chain can strand a deposit.** A customer asks for ALT-100, and pays a deposit of 45.00 on ALT-300. Later ALT-400 replaces ALT-300, and their ALT-100 core still earns 45.00. But if ALT-200's kit is also updated to name ALT-400 directly, it earns nothing, though ALT-100 leads to the same current parts.
7. **A cost of 0 gives a part away, with no warning.** If an export has 0 for an unknown cost, ALT-300 sells for 0.00 plus its deposit, even with a special of 159.99.
8. **A return without its open deposits can't be put right by bringing them later.** Buy an ALT-300 for 239.85, and return it with only the receipt. The refund is 194.85, with "no open deposit". The receipt that's left has no ALT-300, so a second try with the deposit is refused, and the customer has no core to hand in for the 45.00.
9. **Any old number can be a core, even one that never had a core charge.** Let an old harness HRN-10 be replaced by HRN-12 and ALT-300. Handing in that harness refunds an alternator's deposit of 45.00.
10. **Two cores can earn less on two visits than on one.** Let KIT-1 be replaced by ALT-300 and BAT-48, and buy one of each. A KIT-1 core and an ALT-300 core together earn 63.00. If the KIT-1 core comes first, it takes the 45.00, and the ALT-300 core later earns nothing.
11. **A misspelled category also escapes a final sale.** With `"final_sale": ["fluids"]`, a second oil that costs 60.00, in category "Fluids", is sold unmarked and comes back for all of its 110.42.
