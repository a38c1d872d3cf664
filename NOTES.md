# Notes

## Open questions about the spec
None.

## Rules that must always hold
1. If I ask for an old number, I get only current parts, in the quantities that the replacements multiply out to. My ticket shows each substitution that was made, and no other.
2. A catalog whose replacements go round in a loop is refused.
3. As a trade customer, I never pay more than a retail customer would, for a part or for the whole ticket, even on a special.
4. My trade price is the one that I agreed for that category, unless the floor or what a retail customer would pay overrides it, and then the ticket says so. My discount comes off the regular retail price, and never off a special.
5. No part is sold below its margin floor, below its cost or for 0.00, even on a special.
6. A special never makes anyone's ticket dearer, and a part that isn't on special is priced as if there were no specials.
7. As a walk-in customer, if I pay more than a special, my ticket says "minimum price".
8. My ticket adds up to the cent.
9. My core charge is the catalog's, with no markup or discount.
10. Each core that I hand in cancels at most one deposit. A deposit is refunded in full and once at most, for a returned part or for a core, as long as each order brings the open deposits of my latest ticket.
11. My core cancels only a deposit that it fits, and isn't turned away while such a deposit stays open. It still fits after the dealer replaces a current part one for one, and updates the kits.
12. However I split my returns, bringing the latest receipt each time, I never get back more units, price or tax than it first had. Once everything is back, I've had exactly those, less fees.
13. A returned part is said to have no open deposit only if none that I brought is left on that part.
14. A good catalog or order isn't refused, and my trade account can order whatever a retail customer can.
15. No ticket is priced while one of my floors, agreed terms or final-sale rules names a category that no part has, or one of my specials is for an old or unknown number.
16. When an entry in my dealer's file is refused, I'm told which entry. If it's refused for a category, that entry really is in my data, and no part has that category.

## Other rules
These are the rules that neither SPEC.md nor README.md gives.

### Names
- Part numbers, categories and account names match exactly, including their case, and are sorted by their bytes.

### Prices
- A markup or a discount is rounded to the nearest cent for each unit, and tax once for the ticket. Half a cent goes up. A floor is always rounded up.
- A part at the bottom of one band can retail for less than one at the top of the band below.
- A special is remarked for an account only if it lowers what that account pays. So one whose own price equals the special, or is already the floor, keeps its own `basis`.
- Freight has no markup or discount.

### Cores and deposits
- Core charges aren't taxed. A refund is the deposit that was paid, even if the catalog's core charge has changed since.
- An old core whose number was replaced by a kit cancels one deposit on a part of that kit, whichever refunds the customer the most.
- Two old numbers that were both replaced one for one by the same number fit each other's deposits.
- A core that fits no open deposit earns nothing, and is listed on the ticket, even if its number is unknown.
- If the credited cores can be paired with the canceled deposits in several ways, the ticket shows any one of them.

### Returns
- Freight and its tax are never refunded.
- A part comes back under the number and at the price on its receipt, whatever today's catalog, tax or account. Replacements aren't followed.
- A final sale is marked on the ticket and its receipt. The receipt's mark decides a return, whatever today's terms.
- The tax refunded is the receipt's tax × the value returned ÷ the value of all its lines, without core charges. It's 0 if that value is 0, even if a made-up receipt has tax.
- The restocking fee is untaxed. It and the tax refunded are each rounded once for each return, and half a cent goes up.
- Returns go first, in the order given, and so do the items of each. So a returned unit may take the deposit that equals a later one's core charge, and never takes one that's charged on the same ticket. Cores then settle against the remaining deposits and the ticket's new ones.
- A returned item prints one row for each amount of deposit that it refunded: its own core charge first, and then the others in the order that they were canceled.
- A receipt needs all of its fields. A return may have no items, and then refunds nothing.
- A ticket's JSON that has no `receipt` is read with an empty one.

### Refusals
- Of several mistakes in a dealer, one is named: a problem in the catalog first, then a floor's category, then an account's, then a final-sale one, then a special's number. Among accounts, categories or specials it's the first by name.
- Of several mistakes in an order, an unknown account or part comes before any return, and then the first bad return is named. In it, a part that's listed twice comes first, and then the first bad item: for not being on the receipt, else for a final sale, else for too many units.
- An order that would sell a part that costs 0, and is too large as well, may be refused for either.
- A refusal gives an entry's whole name, with its JSON escapes undone. The command prints a control character in it as `\x0a` or the like.
- A file that isn't valid JSON is refused as a whole, and no entry is named. A syntax error, or the first byte that isn't UTF-8, has its line and column, counted in characters from 1. On the first line it has its byte instead, counted from 0 after any byte-order mark.

### Size
- An order is refused if a quantity doesn't fit in 63 bits, or in cents, a part's retail price, the value of a receipt that's brought, all that the ticket charges (with fees), or all that it pays back (for cores and returns). An agreed price that doesn't fit is capped at retail.
- An order is refused if it hands in 2^32 cores or more. It may be if its entries for cores and deposits, plus its cores' different numbers × its deposits' different numbers, come to more than 2^30 − 2.
- A chain of thousands of numbers may be slow to settle. It's followed once for each different number that's handed in, so 8,000 numbers from one chain take 2 s, and that grows with the square. So does memory, if each has a deposit too and isn't replaced one for one.
