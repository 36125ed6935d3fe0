# Reviews

## 2027-01-07, at 4df13df

One bug, which is about time. I saw no wrong figure, lost data, panic or leak.

### What I tried
All of it was on the built server, with Postgres 15 on four cores.
- 42 queries on both CSV routes, odd amounts, rates, names and months, repeated and unknown JSON fields, formulas as names, and figures at the 10^16 limit.
- Trade that's one-sided, late or disputed both ways. Changing headings, rates and owners after a month is final.
- A stranger, and an accountant on other companies' and the group's routes. Repeated finalizing, and bad fingerprints.
- 100 accountants submitting at once. Races of finalizing with resubmitting and withdrawing, of two owners that make a circle, and of a currency with a submission. A period read during writes.
- The largest group: a year of final months, six drafts at once, a slow download of its CSV, and `kill -9` while finalizing, followed by a restart.
- Adding companies to a database that's already in use, which found the bug.

### Bug: after a few companies join, a year's report takes 96 s instead of 7 s
**Input.** Start with an empty database and one income heading, `sales`.
1. Add 90 EUR companies, `c00` to `c89`, with `c00` owning 80% of each of the others from 2027-01. Each maps 4,000 local headings, `Account 0000` to `Account 3999`, to `sales`. For each month of 2027, each submits 2,000 incomes of 100, under the even-numbered headings.
2. Leave the server idle for two minutes. `GET /groups/c00/periods/2027-01/2027-12` then takes 6.9 s.
3. Add eight more, `c90` to `c97`, with the same mappings and submissions. `c00` owns 80% of `c90`, which owns 80% of the other seven.
4. Leave it idle for two minutes again, and ask for the reports below.

**Right answer.** The time should follow the number of lines, which has grown by 9%. README.md gives 4 to 8 s for a year of 50 such companies, and buying a small group is an ordinary event.

**What it did.** It answered 200, but slowly, with nothing else running:

| Request | Lines | Took | Should take about |
|-|-:|-:|-:|
| `/groups/c00/periods/2027-01/2027-12` | 2,352,000 | 96 s | 7 s |
| `/groups/c90/periods/2027-01/2027-12` | 192,000 | 81 s | 0.6 s |
| `/groups/c00/statements/2027-12` | 196,000 | 9.2 s | 0.7 s |

Waiting doesn't end it. Once all 98 had submitted 2028-01 too, the first request still took 50 s. After I ran `analyze mapping` in the database by hand, the two periods took 7.1 s and 0.6 s, and their replies were the same, so don't run that before reproducing it.

In another database, with about 100 companies of 2,000 mappings each, one new company's own report on ten months of 2,000 lines took 5 s.

### For the owner to decide
README.md or NOTES.md names each of these, so I don't count them as bugs. Each starts from README.md's first month.

1. **A month's short CSV can hide money that its subtotals include.** hq charges uk a fee of 100 EUR, under headings that nothing else uses. With `?zeros=hide`, Acme SA's only income row is Sales of 1000.00, above a Total income of 1100.00. Nothing in the sheet explains the 100.00, and this is the sheet that goes to the board. The ticket asks for it.
2. **A period's short CSV keeps rows that the ticket says to leave out.** With that same fee, the period from that month to itself has two rows whose Total is 0.00, and the month's CSV has neither. One answer settles both this and the last: see the open question in NOTES.md.
3. **One forgotten `counterparty` changes the group's profit, and the month can still be finalized.** If uk leaves `hq` off its sale, the final profit is 1100.00 instead of 850.00, and the minority gets 70.00 instead of 20.00. The only sign is an entry under unmatched trade, and the month can't be reopened. If both leave it off, the profit is right, but Sales and Costs are each 250.00 too large, with no sign at all. Should finalizing with unmatched trade need a confirmation?
4. **A parent can contradict its final subgroup.** Give hq a parent that owns all of it and has no lines. Finalize hq, and change the month's rate from 1.25 to 2. The parent's profit is 760.00, while hq's final one is 850.00. Neither report mentions the other's rate.
5. **A period's Sold and Bought aren't the period's whole trade.** uk sells 250.00 in each of two months, and hq books 250.00 and then 240.00. The period lists 250.00 sold and 240.00 bought, where their books say 500.00 and 490.00. The difference is right, but the CSV doesn't say that the months which agree are left out.

## 2027-01-07, second review, at efc20c5

I found no new bug. The code hasn't changed since the first review, so its bug is still open, and I didn't try it again. To keep it out of my timings, I ran `analyze` after each large load.

### What I tried
I looked where the first review didn't, on the built server with Postgres 15 on four cores.
- **Two copies on one database.** 4,000 random changes to dated owners, many backdated, each compared with a model for circles, members and shares. Racing past the quotas of 500 companies and 500 headings. Finalizing while four callers submit.
- **Several finalizations.** Twelve months at once, 494 nested groups at once, and a subgroup and its parent in turn, with up to a million lines a month.
- **A failing database.** Connections dropped during submitting, finalizing and periods. Every acknowledged submission was kept, and none was partial. After `pg_dump` and `pg_restore`, the reports were the same and the locks held.
- **Text.** 43 odd headings, such as `NULL`, `\N`, `{a,b}`, line breaks and both spellings of é, from the submission through to the final CSV. NUL, half a surrogate pair, and missing, null or misspelled fields were all refused.
- **Requests.** An accountant's encoded and `..` paths, `?company=` and HEAD. A body cut short, callers who hang up, and the months 0000-01 and 9999-12.
- **Size.** A year of 12 million lines with none mapped (28 s, and a 900 MB reply), 170,000 mappings for one company, backdating under 25 years of owners, and 20 reports at once on a chain of 500 companies, on one core.

### Seen twice, and not counted as a bug
Finalizing can get 503 when other finalizations run at the same time, though NOTES.md says only that other writes wait for it. Nothing was saved, so it's safe to send again.
- One of the 494 nested groups got it, with 32 callers on two copies.
- One of three months got it after 40 s. They were finalized at once, for 500 companies of 2,000 lines, beside a small submission every 2 s. In five more such runs all three succeeded, in 12 to 67 s each, where one alone takes 4 s.

### For the owner to decide
Each follows README.md or NOTES.md, so I don't count it as a bug. Each starts from README.md's first month, not yet finalized, where the profit is 850.00 and the group's owners get 830.00. The worst is first.

1. **A subsidiary can be left out of a final month with no warning.** Date uk's owners 2027-10 instead of 2027-01. January finalizes with hq alone, a profit of 750.00, and no unmatched trade, though uk has submitted and each names the other. Correcting the date afterwards changes nothing. The only sign is the missing column, which is easy to overlook among 50. Should a report list the companies that submitted but aren't members?
2. **One accountant's submission erases another's, and no copy is kept.** hq has two accountants. One sends the income, and then the other sends the expenses. Both get 204, even if the second sends `If-None-Match: *`. The month finalizes with a profit of -150.00, and nothing shows that the income was ever sent. Should a caller be able to say which submission they mean to replace?
3. **A buyer's typo gives the group's profit to the seller's minority.** hq books its purchase as 2500 instead of 250. The profit stays 850.00, but the minority gets 470.00 and the group's owners 380.00, though uk's books are right and it made only 100.00. The difference is listed as unmatched trade, and the month can still be finalized. Confirming unmatched trade, as the first review's third point asks, would cover this too.
4. **Reusing a heading's code relabels final figures in a period.** Finalize January, move the mappings off `costs`, delete it, and create `costs` again as `Legal costs`. With February submitted, the two months' period shows January's purchases and wages as `Legal costs`, though nothing was ever mapped to the new heading.
5. **A company held at 50% adds nothing, even through its stake in a member.** hq owns 60% of uk and 50% of `jv`, which owns the other 40% and earns 1000.00. None of jv's profit appears, and uk's minority gets 40.00, though half of that is hq's. An owner with joint ventures may expect their share of both.
6. **The CSV can't tell two companies with one name apart.** Name both `Acme`, and have hq book 240. Both columns are `Acme`, and the unmatched trade is from `Acme` to `Acme`. Only the JSON has their codes.
