# Notes

## Open questions about the spec
- **Which companies are "the group being reported"?** Any company can head a report. Its group is itself, and each company of which members together hold more than 50% in that month. A company held at 50% or less is an outsider.
- **What if the seller and the buyer report different amounts?** Each side is removed in full, so the total has only trade with outsiders. The difference is listed beside the table, and doesn't stop a month from being finalized, since the spec names only three things that do.
- **Which profit do minority owners share in?** Their company's own, trade with members included, and losses too. Where a sale's two sides differ, the difference is taken from the seller's profit first, so nobody has a share of profit that the group didn't make.
- **Can a final month be reopened?** No. A correction goes in a later month.

## What must always hold
1. Every row adds across exactly, in whole cents: the companies plus the removals make the total.
2. A sale is removed when both its buyer and its seller belong to the group being reported, and never otherwise. Trading with ourselves can't change the group's profit.
3. Every submitted line is counted once, at the month's rate, under the heading that it's mapped to.
4. The minority owners' share and the group owners' share make up the profit exactly, and a wholly owned company sets nothing aside.
5. A month isn't finalized while a submission, an exchange rate or a heading's mapping is missing.
6. A final statement never changes, and nor do the submissions behind it.
7. An accountant sees and changes only their own companies' figures, and only a controller sets mappings, rates and shares.
