# Notes

## What must always hold
1. Every table adds up exactly, in whole cents, for a month or a period, as JSON or as a full or short CSV. In each row the companies plus the removals make the total, and each column adds down to its profit.
2. A sale is removed when both its buyer and its seller belong to the group being reported, and never otherwise. Trading with ourselves can't change the group's profit.
3. A draft shows the books of the group and the month that were asked for. Every submitted line is counted once, at the month's rate, under the heading that it's mapped to.
4. The minority owners' share and the group owners' share make up the profit exactly, and a wholly owned company sets nothing aside.
5. While a submission, an exchange rate or a heading's mapping is missing, that month can't be finalized, and no period that includes it has a table. A withdrawn submission is missing until it's sent again.
6. A statement with unmatched trade is never finalized without its own fingerprint.
7. What's final stays so. A final statement or period never changes, and the submissions behind it can't be changed or withdrawn, even by a request that races with finalizing.
8. Every figure in a period's table is exactly the sum of its months' figures for the same company and heading, so two quarters add up to their half year, to the cent.
9. A CSV, full or short, shows the same figures and exactly the same unmatched trade as its statement's JSON.
10. No two companies in a CSV have the same label.
11. An accountant sees and changes only their own companies' figures, and only a controller sets mappings, rates and shares.

## Other rules
These are the rules that neither SPEC.md nor README.md gives.

### Companies, owners and access
- Codes are 1 to 40 of a-z, 0-9, - and _, and names are up to 100 characters. There can be 500 companies, 500 headings, and 2,000 lines in a submission.
- A company or a heading can be deleted only while nothing refers to it. A final statement keeps its own copy of the headings.
- No company may own a part of itself in any month, even through others. A company's stakes come to 100% at most, and it has up to 100 owners, with percentages of up to 4 places.
- A token and its role are checked once the whole request has arrived. Work that has begun by the time they're revoked may still finish.

### Submissions, rates and mappings
- A month can be in any year from 0000 to 9999.
- A submission with no lines counts as submitted. One that repeats a kind, heading and counterparty is refused, as is an unknown counterparty, the company itself, or another currency than the company's.
- An amount may be negative, and is under 10^15 in size.
- A rate is for one month and one direction, and is never inverted or chained. A member in another currency needs one even if it has no lines. It's above 0, at most 100,000,000, and has up to 10 places.
- Local headings are matched exactly, and a line of zero needs a mapping too. Mappings aren't dated, so a change reaches every month that isn't final.

### A month's statement
- Wherever a figure is rounded to the cent, half a cent goes away from zero.
- A line keeps its effect on profit under any heading, so income that's mapped to an expense heading lowers that expense.
- Minority owners share in their company's losses too.
- Where a sale's two sides differ, the difference is taken from the seller's profit before the minority's total is worked out, so nobody has a share of profit that the group didn't make. Two members' opposite differences cancel before that, as they do when both book a rebate as income, or a recharge as an expense.
- The rows are in order of kind, with income first, and then of code. The columns after the head's are in order of code.

### Finalizing
- Even a cent of difference between a seller and a buyer is unmatched trade.
- A fingerprint covers only the statement, so two months with identical statements share one.
- A repeat needs no fingerprint, even if the statement lists unmatched trade, but a wrong one is still refused.
- Each group is finalized separately, and that locks its members' submissions for the month.
- If finalizing keeps conflicting with other writes, they wait while it tries again alone. For the largest group that's about 10 s.

### Periods
- Reading a period locks nothing.
- A period names each company and heading as the last month that has it does.
- A period gets 422 for a month that's too large, even if another is incomplete. Its own limit includes the CSV's differences, so the JSON and the CSV are refused together. A sum that isn't shown may be larger.
- A period that's reversed or over 12 months gets 400, even if its head is unknown too.

### The CSV
- Acme and ACME are different names, and get no codes. A final month goes by the names that it saved, and a period by the ones that it shows.
- In the first column, a name that a spreadsheet would convert, such as 007, gets a ' before it, whether it's a heading's or a seller's. In other columns, only a name that could run as a formula does.
- `?zeros=hide` judges each row by itself, so two rows that cancel each other both stay.
- A `zeros` that has a bad value or is given twice gets 400, even if the head is unknown, the period is bad or the report is incomplete. Other names in the query are ignored.
