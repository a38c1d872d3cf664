# Notes

## Open questions about the spec
- **Which wins when a margin floor is above the band's retail price?** Lifting only the trade price would put it above retail, so the floor lifts the retail price too.
- **Are core charges taxed?** That differs from place to place. Here they never are, so a refund is exactly the deposit that was paid.
- **Which deposit does an old core cancel when its number was replaced by a kit?** Any one deposit on a part of that kit, whichever refunds the customer the most. The catalog doesn't say what kind of unit an old number was.

## Rules that must always hold
1. If I ask for an old number, I get only current parts, in the quantities that the replacements multiply out to.
2. A catalog whose replacements go round in a loop is refused.
3. As a trade customer, I never pay more than a retail customer would, for a part or for the whole ticket.
4. No part is sold below its margin floor, and so never below its cost.
5. My core charge is the catalog's, with no markup or discount.
6. Each core that I hand in cancels at most one deposit, and no deposit is refunded twice.
7. My ticket adds up to the cent.
