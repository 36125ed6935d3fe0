# Notes

## Open questions about the spec
None.

## What must always hold
1. Every row adds across exactly, in whole cents: the companies plus the removals make the total.
2. A sale is removed when both its buyer and its seller belong to the group being reported, and never otherwise. Trading with ourselves can't change the group's profit.
3. Every submitted line is counted once, at the month's rate, under the heading that it's mapped to.
4. The minority owners' share and the group owners' share make up the profit exactly, and a wholly owned company sets nothing aside.
5. A month isn't finalized while a submission, an exchange rate or a heading's mapping is missing.
6. A final statement never changes, and nor do the submissions behind it.
7. An accountant sees and changes only their own companies' figures, and only a controller sets mappings, rates and shares.
8. A withdrawn submission is missing, so no group that needs it can be finalized until it's sent again.
9. A submission behind a final statement can't be withdrawn. If withdrawing and finalizing race, they never both succeed.
10. The CSV lists exactly the unmatched trade that the same statement's JSON does.
11. A draft shows the books of the group and the month that were asked for.
12. Every figure in a period's table is exactly the sum of its months' figures for the same company and heading, so two quarters add up to their half year, to the cent.
13. In a period, every row adds across, and every column adds down to its profit.
14. A period has no table while any of its months is incomplete, and a final period never changes.
15. Each figure that a CSV shows with `?zeros=hide` is the same as in the full CSV.
16. Without `zeros=hide`, a CSV has every row, and is the same byte for byte whatever else is in the query.
17. In every CSV, short or full, each row adds across and each column adds down to its profit.
18. A statement with unmatched trade is never finalized without its own fingerprint.
19. No two companies in a CSV have the same label.

## Other rules
- Any company can head a report. Its group is itself, and each company of which members together hold more than 50% in that month. A company held at 50% or less is an outsider.
- Both sides of a trade between members are removed in full, so the total has only trade with outsiders. A difference between them is listed in the JSON and the CSV, and even a cent of it means that finalizing needs the draft's fingerprint.
- Minority owners share in their company's own profit, trade with members included, and losses too. Where a sale's two sides differ, the difference is taken from the seller's profit first, so nobody has a share of profit that the group didn't make. Two members' opposite differences cancel before that, as they do when both book a rebate as income, or a recharge as an expense.
- A final month can't be reopened. A correction goes in a later month.
- A final subgroup doesn't fix rates, mappings or shares for its parent.
- A company's currency can't change while it has a submission.
- Amounts have two places in every currency.
- An accountant may submit any month, from 0000 to 9999.
- Whoever may submit for a company may withdraw its submission, and it's then as if that had never been sent. Mappings and other months stay.
- Membership and shares go by whole months. A head's share is multiplied along each chain of members, and the chains are added, rounding down at the 16th place of a percent.
- No company may own a part of itself in any month, even through others. A company's stakes come to 100% at most, and it has up to 100 owners, with percentages of up to 4 places.
- Each line is translated by itself, and half a cent goes away from zero.
- A rate is for one month and one direction, and is never inverted or chained. A member in another currency needs one even if it has no lines. It's above 0, at most 100,000,000, and has up to 10 places.
- A submission with no lines counts as submitted. One that repeats a kind, heading and counterparty is refused, as is an unknown counterparty, the company itself, or another currency than the company's.
- An amount may be negative, and is under 10^15 in size. If a group's translated lines come to more than 10^16, ignoring signs, its statement gets 422.
- Local headings are matched exactly, and a line of zero needs a mapping too. Mappings aren't dated, so a change reaches every month that isn't final.
- A line keeps its effect on profit under any heading, so income that's mapped to an expense heading lowers that expense.
- A statement has a row for every heading: income first, and then by code. Its columns are the head, and then the members by code.
- Two names are only the same if they match exactly, so Acme and ACME get no codes in a CSV. A final month goes by the names that it saved, and a period by the ones that it shows.
- In the CSV's first column, a name that a spreadsheet would convert, such as 007, gets a ' before it, whether it's a heading's or a seller's. In other columns, only a name that could run as a formula does.
- `?zeros=hide` leaves a heading out of a CSV only if all of its cells in that CSV are 0.00. Each row is judged by itself, so two rows that cancel each other both stay. No other row or column is ever left out.
- A `zeros` that has a bad value or is given twice gets 400, even if the head is unknown or the report is incomplete.
- Each group is finalized separately, and that locks its members' submissions for the month.
- If finalizing keeps conflicting with other writes, they wait while it tries again alone. For the largest group that's about 10 s. Beside other finalizations, it may still get 503.
- A period counts each month as the same head's report shows it, all as of one moment. Nothing is translated, shared or rounded again, and reading it locks nothing.
- A period's columns and rows are those that any of its months has, each named as in the last such month. Headings are matched by code and kind.
- A period's unmatched trade adds up only the months that list that seller and buyer, and leaves them out if the sums agree.
- A period gets 422 if any month does, even if another is incomplete, or if it would show a figure over 10^16 in size. That includes the CSV's differences, so the JSON and the CSV are refused together. A sum that isn't shown may be larger.
- A period that's reversed or over 12 months gets 400, even if its head is unknown too.
- A company or a heading can be deleted only while nothing refers to it. A final statement keeps its own copy of the headings.
- A token and its role are checked once the whole request has arrived. Work that has begun by the time they're revoked may still finish.
- Codes are 1 to 40 of a-z, 0-9, - and _, and names are up to 100 characters. There can be 500 companies, 500 headings, and 2,000 lines in a submission.
