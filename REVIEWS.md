# Reviews

## 2027-01-07, at 4df13df

One bug, which is about time. I saw no wrong figure, lost data, panic or leak.

### What I tried
All of it was on the built server, with Postgres 15 on four cores.
- 42 queries on both CSV routes, odd amounts, rates, names and months, repeated and unknown JSON fields, formulas as names, and figures at the 10^16 limit.
- Trade that's one-sided, late or disputed both ways. Changing headings, rates and owners after a month is final.
- A stranger, and an accountant on other companies' and the group's routes. Repeated finalizing, and bad fingerprints.
- 100 accountants submitting at once. Races of finalizing with resubmitting and withdrawing, of two owners that make a circle, and of a currency with a submission. A period read during writes.
- The largest group: a year of final months, six drafts at once, a slow download of its CSV, and `kill -9` while finalizing, followed by a restart.
- Adding companies to a database that's already in use, which found the bug.

### Bug: after a few companies join, a year's report takes 96 s instead of 7 s
**Input.** Start with an empty database and one income heading, `sales`.
1. Add 90 EUR companies, `c00` to `c89`, with `c00` owning 80% of each of the others from 2027-01. Each maps 4,000 local headings, `Account 0000` to `Account 3999`, to `sales`. For each month of 2027, each submits 2,000 incomes of 100, under the even-numbered headings.
2. Leave the server idle for two minutes. `GET /groups/c00/periods/2027-01/2027-12` then takes 6.9 s.
3. Add eight more, `c90` to `c97`, with the same mappings and submissions. `c00` owns 80% of `c90`, which owns 80% of the other seven.
4. Leave it idle for two minutes again, and ask for the reports below.

**Right answer.** The time should follow the number of lines, which has grown by 9%. README.md gives 4 to 8 s for a year of 50 such companies, and buying a small group is an ordinary event.

**What it did.** It answered 200, but slowly, with nothing else running:

| Request | Lines | Took | Should take about |
|-|-:|-:|-:|
| `/groups/c00/periods/2027-01/2027-12` | 2,352,000 | 96 s | 7 s |
| `/groups/c90/periods/2027-01/2027-12` | 192,000 | 81 s | 0.6 s |
| `/groups/c00/statements/2027-12` | 196,000 | 9.2 s | 0.7 s |

Waiting doesn't end it. Once all 98 had submitted 2028-01 too, the first request still took 50 s. After I ran `analyze mapping` in the database by hand, the two periods took 7.1 s and 0.6 s, and their replies were the same, so don't run that before reproducing it.

In another database, with about 100 companies of 2,000 mappings each, one new company's own report on ten months of 2,000 lines took 5 s.

### For the owner to decide
README.md or NOTES.md names each of these, so I don't count them as bugs. Each starts from README.md's first month.

1. **A month's short CSV can hide money that its subtotals include.** hq charges uk a fee of 100 EUR, under headings that nothing else uses. With `?zeros=hide`, Acme SA's only income row is Sales of 1000.00, above a Total income of 1100.00. Nothing in the sheet explains the 100.00, and this is the sheet that goes to the board. The ticket asks for it.
2. **A period's short CSV keeps rows that the ticket says to leave out.** With that same fee, the period from that month to itself has two rows whose Total is 0.00, and the month's CSV has neither. One answer settles both this and the last: see the open question in NOTES.md.
3. **One forgotten `counterparty` changes the group's profit, and the month can still be finalized.** If uk leaves `hq` off its sale, the final profit is 1100.00 instead of 850.00, and the minority gets 70.00 instead of 20.00. The only sign is an entry under unmatched trade, and the month can't be reopened. If both leave it off, the profit is right, but Sales and Costs are each 250.00 too large, with no sign at all. Should finalizing with unmatched trade need a confirmation?
4. **A parent can contradict its final subgroup.** Give hq a parent that owns all of it and has no lines. Finalize hq, and change the month's rate from 1.25 to 2. The parent's profit is 760.00, while hq's final one is 850.00. Neither report mentions the other's rate.
5. **A period's Sold and Bought aren't the period's whole trade.** uk sells 250.00 in each of two months, and hq books 250.00 and then 240.00. The period lists 250.00 sold and 240.00 bought, where their books say 500.00 and 490.00. The difference is right, but the CSV doesn't say that the months which agree are left out.
