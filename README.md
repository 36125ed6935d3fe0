# Group Profit Consolidation

This is an HTTP service, on Postgres, for a company that has subsidiaries and needs one profit statement for the whole group. It translates each company's monthly results into one currency, puts them under the group's headings, removes trade between members, and sets aside the minority owners' share. The result is a table with a column for each company, one for the removals and one for the total.

Two kinds of people use it:
- An **accountant** submits each month's income and expenses for their own companies, in each company's currency and under its own headings.
- A **controller** registers the companies, their owners and the accountants, maps each local heading to one of the group's, and sets the exchange rates. They then review each month's draft and finalize it, after which it never changes.

NOTES.md has the finer accounting choices and the quotas.

## Running it

Build it with `stet release`. Set DATABASE_URL to an empty database on Postgres 14 or later, and then start it:

    export ADMIN_TOKEN=$(openssl rand -hex 16)
    out/main &

It listens on 127.0.0.1:8080, unless HOST or PORT is set. ADMIN_TOKEN signs in the first controller, `admin`.

The examples below follow on from each other. Run them in order in the same bash session, once the service is listening. They need jq, curl 7.82 or later, and this function, which calls the service as `admin` unless TOKEN is set:

    api() { curl -sS -X "$1" "127.0.0.1:8080$2" -H "Authorization: Bearer ${TOKEN:-$ADMIN_TOKEN}" ${3:+--json "$3"}; }

## A first month

A parent owns 80% of a British company, which sells to it. The controller describes the group, and gives the British company's accountant a token:

    api PUT /companies/hq '{"name": "Acme SA", "currency": "EUR"}'
    api PUT /companies/uk '{"name": "Acme Ltd", "currency": "GBP"}'
    api PUT /companies/uk/owners/2027-01 '{"owners": [{"owner": "hq", "percent": 80}]}'
    api PUT /headings/sales '{"name": "Sales", "kind": "income"}'
    api PUT /headings/costs '{"name": "Costs", "kind": "expense"}'
    api PATCH /companies/hq/mappings '{"mappings": {"Ventes": "sales", "Achats": "costs"}}'
    api PATCH /companies/uk/mappings '{"mappings": {"Turnover": "sales", "Wages": "costs"}}'
    api PUT /accounts/ann '{"role": "accountant", "companies": ["uk"]}'
    ANN_TOKEN=$(api POST /accounts/ann/token | jq -r .token)

Ann submits her company's January, and the controller submits the parent's. Each names the other company as the `counterparty` of their trade:

    UK_FIGURES='{"currency": "GBP", "lines": [
      {"kind": "income", "heading": "Turnover", "amount": 200, "counterparty": "hq"},
      {"kind": "expense", "heading": "Wages", "amount": 120}]}'
    HQ_FIGURES='{"currency": "EUR", "lines": [
      {"kind": "income", "heading": "Ventes", "amount": 1000},
      {"kind": "expense", "heading": "Achats", "amount": 250, "counterparty": "uk"}]}'
    TOKEN=$ANN_TOKEN api PUT /companies/uk/submissions/2027-01 "$UK_FIGURES"
    api PUT /companies/hq/submissions/2027-01 "$HQ_FIGURES"

The controller sets the month's rate, reads the draft, finalizes it and downloads it:

    api PUT /rates/2027-01/GBP/EUR '{"rate": 1.25}'
    api GET /groups/hq/statements/2027-01
    api POST /groups/hq/statements/2027-01/finalize
    api GET /groups/hq/statements/2027-01/csv

| Final for 2027-01 in EUR | Acme SA | Acme Ltd | Removals | Total |
|-|-:|-:|-:|-:|
| Sales | 1000.00 | 250.00 | -250.00 | 1000.00 |
| Total income | 1000.00 | 250.00 | -250.00 | 1000.00 |
| Costs | -250.00 | -150.00 | 250.00 | -150.00 |
| Total expenses | -250.00 | -150.00 | 250.00 | -150.00 |
| Profit | 750.00 | 100.00 | 0.00 | 850.00 |
| Less minority owners | 0.00 | -20.00 | 0.00 | -20.00 |
| Profit for the group's owners | 750.00 | 80.00 | 0.00 | 830.00 |

## A month in which two members disagree

February is like January, except that Acme SA reports its purchase as 240:

    api PUT /rates/2027-02/GBP/EUR '{"rate": 1.25}'
    api PUT /companies/uk/submissions/2027-02 "$UK_FIGURES"
    api PUT /companies/hq/submissions/2027-02 "${HQ_FIGURES/250/240}"
    api GET /groups/hq/statements/2027-02/csv

The CSV lists this unmatched trade below the table, after an empty row:

| Unmatched trade: seller | Buyer | Sold | Bought | Difference |
|-|-|-:|-:|-:|
| Acme Ltd | Acme SA | 250.00 | 240.00 | 10.00 |

The service can't tell who is right, so it won't finalize the month unseen. Have the wrong side resubmit, or review the draft and finalize it with the `fingerprint` from its report:

    FINGERPRINT=$(api GET /groups/hq/statements/2027-02 | jq -r .fingerprint)
    api POST "/groups/hq/statements/2027-02/finalize?fingerprint=$FINGERPRINT"

## A quarter, or the year to date

A period is a run of 1 to 12 months, which needn't be final. With March submitted too, this is the first quarter:

    api PUT /rates/2027-03/GBP/EUR '{"rate": 1.25}'
    api PUT /companies/uk/submissions/2027-03 "$UK_FIGURES"
    api PUT /companies/hq/submissions/2027-03 "$HQ_FIGURES"
    api GET /groups/hq/periods/2027-01/2027-03
    api GET /groups/hq/periods/2027-01/2027-03/csv

It's a draft, since March is, and its profit is 2550.00. Each figure is the sum of that figure in the months, so each month keeps its own rate, shares, mappings and members. Nothing is translated or rounded again.

## Leaving out zero rows

A statement has a row for every heading. These ask for a shorter CSV of a month and of a period:

    api GET '/groups/hq/statements/2027-01/csv?zeros=hide'
    api GET '/groups/hq/periods/2027-01/2027-03/csv?zeros=hide'

That leaves out each heading whose cells are all 0.00. The subtotals, the profit, the owners' rows, every column and the unmatched trade all stay. `?zeros=show` is the default, and any other value is 400.

A heading can have a Total of 0.00 and still have figures in other columns, as when it's only used for trade between members. That row stays, so that every column adds down.

## Routes

Each needs a bearer token, apart from `GET /healthz`. A controller may call them all. An accountant may list companies, headings and rates, and call those marked * for their own companies. A refusal is `{"error": …}`, often with a `code` and a `field`.

| Route | Body, and what it does |
|-|-|
| `GET /accounts`, `PUT` or `DELETE /accounts/:name` | `{"role": "accountant", "companies": ["uk"]}`, or the role `controller` |
| `POST /accounts/:name/token` | Returns a new `token`, and ends the last one |
| `GET /companies`, `PUT` or `DELETE /companies/:company` | `{name, currency}` |
| `GET /companies/:company/owners`, `PUT` or `DELETE …/owners/:month` | `{owners: [{owner, percent}]}`: all of its registered owners from that month on, until its next entry |
| `GET /headings`, `PUT` or `DELETE /headings/:heading` | `{name, kind}`, where the kind is `income` or `expense` |
| `GET`* or `PATCH /companies/:company/mappings` | `{mappings: {local heading: group heading}}`. A null removes one, and those left out stay |
| `GET /rates/:month`, `PUT` or `DELETE /rates/:month/:from/:to` | `{rate}`: what one unit of `from` is worth in `to` |
| `GET`* `/companies/:company/submissions`, `GET`* or `PUT`* `…/submissions/:month` | `{currency, lines: [{kind, heading, amount, counterparty}]}` replaces the month. Give a `counterparty` whenever the buyer or seller is a registered company |
| `DELETE`* `/companies/:company/submissions/:month` | Withdraws it, as if it had never been sent. It's 404 if there's none, and 409 `month_is_final` if any final statement includes it. Sending no lines doesn't withdraw a month |
| `GET /groups/:head/statements/:month` | The report on the group that any company heads, in that company's currency. It's 422 `too_large` if the translated lines come to more than 10^16, ignoring signs |
| `GET /groups/:head/statements/:month/csv` | Its table and any unmatched trade, or 409 if it's incomplete. It takes `?zeros=hide` |
| `POST /groups/:head/statements/:month/finalize` | The final report, with 201, or 200 for a repeat. It's 409 if it's incomplete, or if you pass a draft's `?fingerprint=` and the statement has changed since (`draft_changed`). A draft that lists unmatched trade needs its fingerprint, and is 409 `unmatched_trade` without one. Any other name in the query, or a body other than `{}`, gets 400 |
| `GET /groups/:head/periods/:first/:last` | The report on 1 to 12 months, both ends included. A longer or reversed period is 400 `bad_period`. It's 422 `too_large` if any month is, or if it would show a figure over 10^16 in size |
| `GET /groups/:head/periods/:first/:last/csv` | Its table and any unmatched trade, or 409 if it's incomplete. It takes `?zeros=hide` |

## What a report contains

A month's report has the `status` `incomplete`, `draft` or `final`. An incomplete one has `missing`, which lists `submissions`, `rates` and `mappings`. A draft has a `fingerprint`, and a final report has `finalized_by` and `finalized_at`. Both have a `statement`, with:
- `currency`, and `columns`, which has each member with its `rate` and `percent_owned`.
- `rows`, which has the figures for each heading, and the figures `income`, `expenses`, `profit`, `minority` and `owners`. Figures are `{companies, removals, total}`, with `companies` in the order of `columns`. Expenses are negative, so the table adds down too.
- `unmatched_trade`, which has `{seller, buyer, sold, bought}` wherever two members disagree.

A period's report has `months`, which lists each `{month, status}`, with `missing` if that month is incomplete. Its own `status` is `incomplete` if any month's is, and then it has no `statement`. Otherwise it's `final` if every month is, or else `draft`. It has no fingerprint, and isn't finalized itself. Its statement has a month's shape, but each column is `{code, name, currency, months}`, with a `{month, rate, percent_owned}` for each month as a member. Its unmatched trade only adds up the months in which the two sides differ, so `sold` and `bought` can be less than their whole trade, and its CSV has the titles `Sold in months that differ` and `Bought in months that differ`.

If any two companies in a CSV have exactly the same name, every company in it is shown with its code, as `Acme (hq)`.

## Before you rely on it

- A final month can't be reopened. Put a correction in a later month.
- Finalizing a subgroup doesn't fix rates, mappings or shares for its parent, which can later show the same company at another rate.
- A company's currency can't change while it has a submission. To correct it, withdraw them all first.
- Amounts have two places in every currency, so 1.125 KWD is refused.
- An accountant may submit any month. One that's sent by mistake counts as submitted until it's withdrawn.
- A wrong date on a company's owners leaves it out of the group, with no warning. Check the columns before you finalize.
- A submission replaces the whole month, whoever sent the last one, and no copy of that is kept.
- A trade that neither side marks with a `counterparty` isn't removed, and isn't listed as unmatched. Income and expenses are then both too large.
- A period shows a reused heading code under its latest name, even for the figures of earlier, final months.
- Finalizing may get 503 while other finalizations are running. It's safe to send again.

## What's proved

A group's *books* for a month are its members, with their shares, submitted lines, mappings and rates. The proofs start from what was read from the database, and hold whatever the figures are. [Where the proofs stop](#where-the-proofs-stop) has all of their limits.

### The main guarantees

- **Every row adds across** exactly, in whole cents, for a month and for a period.
- **Every line is counted once.** A company's cell is the sum of its lines that are mapped to that heading, each translated to the nearest cent. Its profit is the sum of all its lines.
- **Only trade between members is removed.** A heading's removals are exactly its lines whose counterparty is a member too. The group's profit is exactly the sum of all the other lines.
- **The minority and the group's owners together get exactly a month's profit,** in every column. A wholly owned group sets nothing aside.
- **No route finalizes a month while anything is missing.** A final statement is made from complete books of that group and month, which were read in the same transaction.
- **No route finalizes unmatched trade** without checking a fingerprint against that statement.
- **A period is exactly the sum of the statements that it adds up,** figure by figure, matched by company and by a heading's code and kind.

### The finer points

**Who is in the group**
- A month's statement has one column for each member, with the head first, and is in the head's currency. A company other than the head is a member exactly when members hold more than half of it in that month.
- Shares multiply along each chain of members, and the chains are added, so 80% of a company that holds 60% of another is 48% of that one. Each step rounds down at the 16th place of a percent.
- The head's share is never more than the members hold, and a company that's all held by wholly owned members is wholly owned.

**When there's a statement**
- A member counts as having submitted exactly when the query for that month finds it. No line that was read is dropped, even if it's unmapped, and the mappings are just those that were read with the lines.
- Books are reported as incomplete exactly when a member lacks a submission, a rate or a mapping, and `missing` names just those.
- Complete books are refused as too large exactly when their translated lines come to more than 10^16, ignoring signs.

**What a month's statement shows**
- A JSON draft is made from the books of the group and month asked for. That route doesn't alter a report once it's made, whatever its status.
- Each column has the code, name, currency, rate and share that the books give for its member.
- In every column, the income and expense totals are the sums of their headings.
- `unmatched_trade` has each seller and buyer in the group who disagree, with what each reports, and no others.
- In each company's column, the minority's share is their percentage of that company's profit, to the nearest cent. That profit includes trade with members, so they can have a share even when the group makes nothing.
- In the Total column, their share is worked out in the same way, but each company's profit is first adjusted for unmatched trade, as NOTES.md describes. The adjusted profits add up to the group's profit.
- A company's profit is adjusted by no more than it and the other members disagree about their trade. If one's gain is the other's loss, they agree, whether they book it as income or as an expense.

**Finalizing and withdrawing**
- The route finalizes only the group and month in its path. If it's given a fingerprint, it only saves a statement that has that fingerprint.
- If the books are complete and the month isn't final yet, it saves their statement or fails with an error.
- A withdrawal only succeeds if the query for a final statement that includes that company's month found none.

**Periods**
- A period has one column for each company that any of its months has, one row for each such heading, and no others.
- Its `unmatched_trade` adds up the months' own entries for each seller and buyer, and lists just those who still disagree.
- It shows no figure over 10^16 in size, and adding up is only refused if a figure would be that large.
- It has no table if any month's report is incomplete, and it's only `final` if every month's is.

**What's chosen for a CSV**
- Every entry of `unmatched_trade` is chosen once and in order, and no other is.
- Every heading's row is chosen, unchanged and in order, unless zeros are hidden. Then just those whose cells are all zero are left out.
- Hiding zeros doesn't change what the income rows or the expense rows add up to, in any column.
- No two companies get the same label, whatever their names.

## Where the proofs stop

- A line is trade between members only if its `counterparty` names a member. Any other line counts as trade with an outsider, even if its accountant just forgot to name one.
- A final statement is shown as it was saved, even if an earlier version worked it out differently.
- The proofs don't rule out a panic, which is a 500, or a slow answer.

### What's checked at run time

- Each month's statement checks that income and expenses add down to the profit.
- The database refuses to change or delete a final statement, a submission that's in one, or that submission's lines, and to add a line to it.
- It also checks that a final statement locks the submissions of exactly its columns, so a lock can't be left out, moved or removed.

### What's only tested

- **Access.** Tests check who may do what, even if their access ends while they send a request, and that no reply to an accountant gives away another company's submission.
- **The database.** They check that the right stakes, companies, headings, rates, mappings and lines are read into the books, and that a final statement is saved and returned unchanged. They check that a withdrawal deletes just that submission and its lines, which are then missing, and that it never succeeds along with a finalization that it races.
- **Replies.** They check the text of the JSON, the order of the rows, of the columns after the head's and of the lists, and that nothing is listed twice. They check that a final statement, `missing` and the refusal of large books reach the reply as they are, and that the routes refuse nothing else that's valid.
- **Fingerprints.** They check that a draft's fingerprint changes with its statement, that a misspelled or misplaced one is refused, and that a draft with no unmatched trade can be finalized without one.
- **Periods.** They check that a period reads each month from `first` to `last`, as of one moment, and adds up those months' own statements. They check that its columns add down to their profit, that a final period never changes, and that none is called `incomplete` or `draft` without cause. They also check its names, and the `months` of its report and of its columns.
- **The CSV.** They check that a download uses the right statement and the query's `zeros`, that it's rightly titled Draft or Final, and what its cells say. So it's only tested that those add across and down, that a short CSV's lines are the same as the full one's, and that it shows the same unmatched trade as the JSON. The same goes for a label having the company's name, and its code just when a name repeats.
- **Panics.** They check that no statement panics. That rests on no sum overflowing under the limit of 10^16, and on the routes refusing circles of ownership and stakes of over 100%.

The tests include races, crashes, writes that go straight to the database, generated requests, and a model in exact fractions that's compared with the running server. `stet prove` checks the proofs, and `stet test --scripts` runs the tests. Two of its scripts need `psql`.

## Sizes and times

These were measured on four cores. A month's report takes a time that follows its members' lines and mappings, however recently they joined, and the database needs no `analyze` by hand. A period works out each month that isn't final, one after another, while other requests are still answered.

| Report | Time | Memory | Measured by |
|-|-|-|-|
| A year of 50 companies, each with 2,000 lines a month | 4 to 8 s | | test/year.py |
| A year of 98 such companies, just after eight have joined | About 8 s | | slow/joining.sh |
| A year of just those eight | Under 1 s | | slow/joining.sh |
| A month of the largest group that the quotas allow, which has a million lines | About 10 s | About 1.5 GB for each request | slow/largest.sh |
| A year of that group, with no month final and all of its members disagreeing | 75 to 110 s | About 2 GB | slow/largest_year.sh |

Finalizing the largest group holds one core for about a second, in which `/healthz` may give 503. If all 500 of its members disagree with each other, its CSV is up to 610 MB, and takes 5 s more. A period is stopped with an error after 10 minutes, or at 3 GB.
