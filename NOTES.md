# Notes

## Open questions about the spec
None.

## Rules that must always hold
1. If I ask for an old number, I get only current parts, in the quantities that the replacements multiply out to.
2. A catalog whose replacements go round in a loop is refused.
3. As a trade customer, I never pay more than a retail customer would, for a part or for the whole ticket, even on a special.
4. No part is sold below its margin floor, and so never below its cost, even on a special.
5. My core charge is the catalog's, with no markup or discount.
6. Each core that I hand in cancels at most one deposit, and no deposit is refunded twice, as long as each order brings the open deposits of my latest ticket.
7. My ticket adds up to the cent.
8. My trade price is the one that I agreed for that category, unless the floor or what a retail customer would pay overrides it, and then the ticket says so. My discount comes off the regular retail price, and never off a special.
9. My core cancels only a deposit that it fits, and isn't turned away while such a deposit stays open.
10. My ticket shows each substitution that was made, and no other.
11. A good catalog or order isn't refused, and my trade account can order whatever a retail customer can.
12. No ticket is priced while one of my floors, agreed terms or final-sale rules names a category that no part has.
13. If I'm refused for a category, the floor, terms or final-sale rule that's named really is in my data, and no part has that category.
14. When an entry in my dealer's file is refused, I'm told which entry.
15. However I split my returns, bringing the latest receipt each time, I never get back more units, price or tax than it first had. Once everything is back, I've had exactly those, less fees.
16. A deposit is refunded in full and once at most: for a returned part or for a core, never both.
17. A special never makes anyone's ticket dearer.
18. A part that isn't on special is priced as if there were no specials.
19. No ticket is priced while one of my specials is for an old or unknown number.
20. No ticket sells a part for 0.00.
21. A core still fits its deposit after I replace a current part one for one, and update my kits.
22. A returned part is said to have no open deposit only if none that I brought is left on that part.
23. As a walk-in customer, if I pay more than a special, my ticket says "minimum price".

## Other rules
- Part numbers, categories and account names match exactly, including their case.
- One unknown part or account refuses the whole order. One loop, dead end, or number that's both current and replaced refuses the whole catalog.
- Of several mistakes in a dealer, one is named: a problem in the catalog first, then a floor's category, then an account's, then a final-sale one, then a special's number. Among accounts, categories or specials it's the first by name, sorted by bytes as part numbers are.
- A refusal gives an entry's whole name, with its JSON escapes undone. The command prints a control character in it as `\x0a` or the like.
- A file that isn't valid JSON is refused as a whole, and no entry is named. A syntax error, or the first byte that isn't UTF-8, has its line and column, counted in characters from 1. On the first line it has its byte instead, counted from 0 after any byte-order mark.
- An order that would sell a part that costs 0, and is too large as well, may be refused for either.
- A ticket has one line for each current part, in order of part number, however many ways it was asked for.
- A markup or a discount is rounded to the nearest cent for each unit, and tax once for the ticket. Half a cent goes up. A floor is always rounded up.
- A margin floor above the band's price lifts the retail price too, so that it can't put a trade price above retail.
- A special is remarked for an account only if it lowers what that account pays. So one whose own price equals the special, or is already the floor, keeps its own `basis`.
- A part at the bottom of one band can retail for less than one at the top of the band below.
- Freight is passed on as it's given, with no markup or discount.
- Core charges aren't taxed, so a refund is exactly the deposit that was paid.
- A core fits a deposit on its own number, or on any number that replaced it, directly or not. It also fits one whose number was replaced one for one by any of those, in one step or several. So two old numbers that were both replaced one for one by the same number fit each other's deposits.
- An old core whose number was replaced by a kit cancels one deposit on a part of that kit, whichever refunds the customer the most.
- A core that fits no open deposit earns nothing, and is listed on the ticket, even if its number is unknown.
- Of two equal deposits, the earlier is canceled first. Of two cores that fit the last deposit, the earlier is credited. If the credited cores can be paired with the canceled deposits in several ways, the ticket shows any one of them.
- A refund is the deposit that was paid, even if the catalog's core charge has changed since.
- A receipt has what each unit was charged, and the tax that the ticket would have without freight. Freight and its tax are never refunded.
- A part comes back under the number and at the price on its receipt, whatever today's catalog, tax or account. Replacements aren't followed.
- The tax refunded is the receipt's tax × the value returned ÷ the value of all its lines, without core charges. It's 0 if that value is 0, even if a made-up receipt has tax.
- The restocking fee is a percentage of the value of the returned units that aren't defective. It's untaxed, and waived if the order's account has `free_returns`.
- The fee and the tax refunded are each rounded once for each return. Half a cent goes up.
- Each returned unit with a core charge cancels the earliest of the order's open deposits with the same part and amount. If none is left at its turn, it cancels the earliest that's left on that part, and refunds that deposit's own amount, even if a later unit's core charge is that amount. If the part has none left at all, it's still taken back, and the ticket says so. It never cancels a deposit that's charged on the same ticket.
- A returned item prints one row for each amount of deposit that it refunded: its own core charge first, and then the others in the order that they were canceled.
- Returns go first, in the order given, and so do the items of each. Cores then settle against the remaining deposits and the ticket's new ones.
- A part sold in a final-sale category is marked on the ticket and its receipt. The receipt's mark decides, and such a part comes back only if it's defective.
- One bad return refuses the whole order: for a receipt that lists a part twice, a part that's not on it, a final sale, or more units than it has. The first bad return is named. In it, a part that's listed twice comes first, and then the first bad item, for the first of those reasons. An unknown account or part comes before any return.
- Two returns that bring equal receipts are both refunded, since they may be two real sales. Each open deposit is still refunded only once.
- A receipt needs all of its fields, so that a lost mark or core charge isn't read as none. A return may have no items, and then refunds nothing.
- A ticket's JSON from before there were receipts is read with an empty one.
- The library saves nothing, and the caller vouches for earlier deposits and receipts. An order that's sent twice is refunded twice, and a made-up deposit or receipt is refunded in full.
- A chain of thousands of numbers may be slow to settle. It's followed once for each different number that's handed in, so 8,000 numbers from one chain take 2 s, and that grows with the square. So does memory, if each has a deposit too and isn't replaced one for one.
- An order is refused if a quantity doesn't fit in 63 bits, or in cents, a part's retail price, the value of a receipt that's brought, all that the ticket charges (with fees), or all that it pays back (for cores and returns). An agreed price that doesn't fit is capped at retail.
- An order is refused if it hands in 2^32 cores or more. It may be if its entries for cores and deposits, plus its cores' different numbers × its deposits' different numbers, come to more than 2^30 − 2.
