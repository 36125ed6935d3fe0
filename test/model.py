#!/usr/bin/env python3
"""Compares the built server's statements and periods, for random groups, with a model in exact fractions."""
import csv
import random
import sys
from collections import Counter
from decimal import Decimal
from fractions import Fraction

sys.dont_write_bytecode = True
from client import call, server

COMPANIES = {"a": "EUR", "b": "GBP", "c": "JPY", "d": "EUR", "e": "GBP"}
HEADINGS = {"fees": "income", "sales": "income", "goods": "expense", "wages": "expense"}
LOCAL_HEADINGS = ["Ventes", "売上", "Rent & rates", "it's 7000"]
rng = random.Random(2027)
zero_rows = Counter()  # the kinds of row with a total of zero that have been tried


def to_cent(exact):
    cents = int(abs(exact) * 100 + Fraction(1, 2))
    return Fraction(cents if exact >= 0 else -cents, 100)


def expected_statement(head, stakes, rates, mappings, lines):
    """`stakes` lists each company after its owners."""
    owned = {head: Fraction(1)}
    for company, held in stakes.items():
        inside = {owner: Fraction(percent) / 100 for owner, percent in held.items() if owner in owned}
        if sum(inside.values()) > Fraction(1, 2):
            owned[company] = sum(owned[owner] * part for owner, part in inside.items())
    members = [head] + sorted(set(owned) - {head})

    def total(company, wanted):
        rate = Fraction(rates.get((COMPANIES[company], COMPANIES[head]), 1))
        return sum(
            to_cent(Fraction(line["amount"]) * rate) * (1 if line["kind"] == "income" else -1)
            for line in lines[company] if wanted(line))

    def row(headings):
        """The total is worked out from outside trade alone, and not by removing anything."""
        cells, outside = [], 0
        for company in members:
            under = lambda line: mappings[company][line["heading"]] in headings
            cells.append(total(company, under))
            outside += total(company, lambda line: under(line) and line["counterparty"] not in owned)
        return cells + [outside - sum(cells), outside]

    def sides(seller, buyer):
        sold = total(seller, lambda l: l["kind"] == "income" and l["counterparty"] == buyer)
        return sold, -total(buyer, lambda l: l["kind"] == "expense" and l["counterparty"] == seller)

    def difference(seller, buyer):
        sold, bought = sides(seller, buyer)
        return sold - bought

    def really_made(company):
        """Its profit, less each difference in its sales that an opposite one doesn't explain."""
        made = total(company, lambda line: True)
        for other in members:
            ours, theirs = difference(company, other), difference(other, company)
            if ours * theirs >= 0:
                made -= ours
            elif abs(ours) > abs(theirs):
                made -= ours + theirs
        return made

    table = {heading: row([heading]) for heading in HEADINGS}
    table.update(income=row(["fees", "sales"]), expenses=row(["goods", "wages"]), profit=row(HEADINGS))
    cells = [-to_cent(profit * (1 - owned[m])) for m, profit in zip(members, table["profit"])]
    aside = -sum(to_cent(really_made(m) * (1 - owned[m])) for m in members)
    table["minority"] = cells + [aside - sum(cells), aside]
    table["owners"] = [a + b for a, b in zip(table["profit"], table["minority"])]
    unmatched = [(seller, buyer, *sides(seller, buyer))
                 for seller in sorted(members) for buyer in sorted(members) if difference(seller, buyer)]
    return (members, table), unmatched


def table_of(statement):
    rows = {row["heading"]["code"]: row["figures"] for row in statement["rows"]}
    rows.update({name: statement[name] for name in ["income", "expenses", "profit", "minority", "owners"]})
    cells = lambda row: [Fraction(n) for n in row["companies"] + [row["removals"], row["total"]]]
    return [column["code"] for column in statement["columns"]], {n: cells(r) for n, r in rows.items()}


def check_unmatched(path, expected):
    """The JSON and the CSV both have to list just these entries."""
    statement = call("GET", path, status=200)["statement"]
    listed = [(t["seller"], t["buyer"], t["sold"], t["bought"]) for t in statement["unmatched_trade"]]
    assert listed == expected, (path, listed, expected)

    ending = [[seller.upper(), buyer.upper(), str(sold), str(bought), str(sold - bought)]
              for seller, buyer, sold, bought in listed]
    if ending:
        ending = [[], ["Unmatched trade: seller", "Buyer", "Sold", "Bought", "Difference"]] + ending
    rows = list(csv.reader(call("GET", f"{path}/csv", status=200).splitlines()))
    padded = [row + [""] * (len(rows[0]) - len(row)) for row in ending]
    assert rows[len(HEADINGS) + 6:] == padded, (path, rows, padded)


def booked(company, kind, other, month, statement):
    """What a company's own books say of its trade with another, if both were members that month."""
    rates = {column["code"]: Fraction(column["rate"]) for column in statement["columns"]}
    if company not in rates or other not in rates:
        return 0
    lines = call("GET", f"/companies/{company}/submissions/{month}", status=200)["lines"]
    return sum(to_cent(Fraction(line["amount"]) * rates[company])
               for line in lines if (line["kind"], line.get("counterparty")) == (kind, other))


def check_trade_titles(path, statements):
    """Each figure of a CSV's unmatched trade is what its title says, going by the companies' books."""
    statement = call("GET", path, status=200)["statement"]
    trades = statement["unmatched_trade"]
    if not trades:
        return
    titles, *rows = list(csv.reader(call("GET", f"{path}/csv", status=200).splitlines()))[-len(trades) - 1:]
    for trade, row in zip(trades, rows):
        seller, buyer = trade["seller"], trade["buyer"]
        months = [(booked(seller, "income", buyer, *month), booked(buyer, "expense", seller, *month))
                  for month in statements.items()]
        meanings = {
            "Sold": sum(sold for sold, _ in months),
            "Bought": sum(bought for _, bought in months),
            "Sold in months that differ": sum(sold for sold, bought in months if sold != bought),
            "Bought in months that differ": sum(bought for sold, bought in months if sold != bought),
            "Difference": sum(sold - bought for sold, bought in months),
        }
        assert list(map(Fraction, row[2:5])) == [meanings[title] for title in titles[2:5]], (path, titles, row)


def check_sums(lines):
    """Any CSV's rows add across, and its columns add down to their subtotals and their profit."""
    rows = list(csv.reader(lines))
    labels = [row[0] for row in rows]
    income, expenses, profit, owners = map(
        labels.index, ["Total income", "Total expenses", "Profit", "Profit for the group's owners"])
    for row in rows[1:owners + 1]:
        assert sum(map(Fraction, row[1:-1])) == Fraction(row[-1]), (row, lines)
    for column in range(1, len(rows[0])):
        cells = [0] + [Fraction(row[column]) for row in rows[1:owners + 1]]
        assert sum(cells[:income]) == cells[income], (column, lines)
        assert sum(cells[income + 1:expenses]) == cells[expenses], (column, lines)
        assert cells[income] + cells[expenses] == cells[profit], (column, lines)


def check_short_csv(path, is_period):
    """It's the full CSV's own lines, less the headings whose cells are all zero."""
    full = call("GET", f"{path}/csv", status=200).splitlines(keepends=True)
    short = call("GET", f"{path}/csv?zeros=hide", status=200).splitlines(keepends=True)
    check_sums(full)
    check_sums(short)
    end = next(at for at, row in enumerate(csv.reader(full)) if row[0] == "Total expenses")
    expected = full[:1]
    for line, (label, *cells) in zip(full[1:end], csv.reader(full[1:end])):
        if label == "Total income" or cells[-1] != "0.00":
            expected.append(line)
            continue
        has_figures = set(cells) != {"0.00"}
        zero_rows[is_period, has_figures] += 1
        if has_figures:
            expected.append(line)
    assert short == expected + full[end:], (path, short, full)


def random_lines(company):
    others = [None, None] + [code for code in COMPANIES if code != company]
    keys = [(rng.choice(["income", "expense"]), rng.choice(LOCAL_HEADINGS), rng.choice(others))
            for _ in range(rng.randrange(12))]
    amount = lambda: Decimal(rng.randrange(-20, 10 ** rng.choice([1, 5, 13]))) / 100
    return [dict(kind=kind, heading=heading, counterparty=other, amount=amount())
            for kind, heading, other in dict.fromkeys(keys)]


def add_agreed_trade(lines):
    """Random lines almost never agree. So in some months, two companies' only trade is one matching sale."""
    if rng.random() < 0.3:
        for company, kind, other in [("a", "income", "d"), ("d", "expense", "a")]:
            agreed = dict(kind=kind, heading=LOCAL_HEADINGS[0], counterparty=other, amount=Decimal(100))
            lines[company] = [line for line in lines[company] if line["counterparty"] != other] + [agreed]


def fill_month(month):
    stakes, mappings, rates = {}, {}, {}
    lines = {company: random_lines(company) for company in COMPANIES}
    add_agreed_trade(lines)
    for company, currency in COMPANIES.items():
        percents = rng.choice([["100"], ["75"], ["50"], ["66.67"], ["30", "30"], ["55", "12.5"], []])
        stakes[company] = dict(zip(rng.sample(list(stakes), len(stakes)), map(Decimal, percents)))
        mappings[company] = {local: rng.choice(list(HEADINGS)) for local in LOCAL_HEADINGS}
        owners = [dict(owner=owner, percent=percent) for owner, percent in stakes[company].items()]
        call("PUT", f"/companies/{company}/owners/{month}", dict(owners=owners))
        call("PATCH", f"/companies/{company}/mappings", dict(mappings=mappings[company]))
        call("PUT", f"/companies/{company}/submissions/{month}", dict(currency=currency, lines=lines[company]))
    currencies = sorted(set(COMPANIES.values()))
    for pair in [(a, b) for a in currencies for b in currencies if a != b]:
        rates[pair] = rng.choice([Decimal("0.5"), Decimal(rng.randrange(1, 10**12)) / 10**10])
        call("PUT", f"/rates/{month}/{pair[0]}/{pair[1]}", dict(rate=rates[pair]))
    return stakes, rates, mappings, lines


def finalize(path):
    """A draft needs its fingerprint exactly if it lists unmatched trade, and a refusal changes nothing."""
    draft, query = call("GET", path, status=200), ""
    if draft["statement"]["unmatched_trade"]:
        assert call("POST", f"{path}/finalize", status=409)["code"] == "unmatched_trade", path
        assert call("GET", path, status=200) == draft, path
        query = f"?fingerprint={draft['fingerprint']}"
    final = call("POST", f"{path}/finalize{query}", status=201)
    assert call("POST", f"{path}/finalize", status=200) == final, path
    return final


def check_month(month):
    stakes, rates, mappings, lines = fill_month(month)
    finals = {}
    for head in COMPANIES:
        path = f"/groups/{head}/statements/{month}"
        expected, unmatched = expected_statement(head, stakes, rates, mappings, lines)
        check_unmatched(path, unmatched)
        check_short_csv(path, is_period=False)
        finals[path] = finalize(path)
        check_trade_titles(path, {month: finals[path]["statement"]})
        check_unmatched(path, unmatched)
        check_short_csv(path, is_period=False)
        assert table_of(finals[path]["statement"]) == expected, (path, finals[path], expected)
    return finals


def cells_of(statement):
    """Each figure of the table, by its row and its column."""
    rows = [((row["heading"]["code"], row["heading"]["kind"]), row["figures"]) for row in statement["rows"]]
    rows += [(name, statement[name]) for name in ["income", "expenses", "profit", "minority", "owners"]]
    columns = [column["code"] for column in statement["columns"]] + ["Removals", "Total"]
    return Counter({(name, column): Fraction(cell) for name, row in rows for column, cell
                    in zip(columns, row["companies"] + [row["removals"], row["total"]], strict=True)})


def check_period(head, months):
    """A period has to be what its months' own reports add up to."""
    reports = {month: call("GET", f"/groups/{head}/statements/{month}", status=200) for month in months}
    statements = {month: report["statement"] for month, report in reports.items()}
    path = f"/groups/{head}/periods/{months[0]}/{months[-1]}"
    period = call("GET", path, status=200)
    found = period["statement"]
    assert period["months"] == [dict(month=month, status=reports[month]["status"]) for month in months]
    assert period["status"] == ("final" if all(r["status"] == "final" for r in reports.values()) else "draft")

    members = [(month, column) for month in months for column in statements[month]["columns"]]
    columns = []
    for code in [head] + sorted({column["code"] for _, column in members} - {head}):
        own = [(month, column) for month, column in members if column["code"] == code]
        terms = [dict(month=month, rate=c["rate"], percent_owned=c["percent_owned"]) for month, c in own]
        columns.append(dict(code=code, name=own[-1][1]["name"], currency=COMPANIES[code], months=terms))
    assert (found["currency"], found["columns"]) == (COMPANIES[head], columns), (head, months)

    shown = [row["heading"] for month in months for row in statements[month]["rows"]]
    headings = [[h for h in shown if (h["code"], h["kind"]) == (code, kind)][-1]
                for kind in ["income", "expense"]
                for code in sorted({h["code"] for h in shown if h["kind"] == kind})]
    assert [row["heading"] for row in found["rows"]] == headings, (head, months)

    cells, sums = cells_of(found), Counter()
    for statement in statements.values():
        sums.update(cells_of(statement))
    assert cells == sums, (head, months)
    for column in {column for _, column in cells}:
        assert sum(cells[(h["code"], h["kind"]), column] for h in headings) == cells["profit", column]

    trades = [trade for month in months for trade in statements[month]["unmatched_trade"]]
    unmatched = []
    for seller, buyer in sorted({(t["seller"], t["buyer"]) for t in trades}):
        own = [t for t in trades if (t["seller"], t["buyer"]) == (seller, buyer)]
        sold, bought = sum(t["sold"] for t in own), sum(t["bought"] for t in own)
        if sold != bought:
            unmatched.append(dict(seller=seller, buyer=buyer, sold=sold, bought=bought))
    assert found["unmatched_trade"] == unmatched, (head, months)
    check_trade_titles(path, statements)
    check_short_csv(path, is_period=True)


def check_periods(months):
    """Names and headings change each month, so the final months differ from each other and the drafts."""
    for month in months:
        company, heading = rng.choice(list(COMPANIES)), rng.choice(list(HEADINGS))
        call("PUT", f"/companies/{company}", dict(name=f"{company} in {month}", currency=COMPANIES[company]))
        for code in [heading, f"only-{month}"]:
            call("PUT", f"/headings/{code}", dict(name=f"{code} in {month}", kind=rng.choice(["income", "expense"])))
        fill_month(month)
        for head in rng.sample(list(COMPANIES), 3):
            finalize(f"/groups/{head}/statements/{month}")
        call("DELETE", f"/headings/only-{month}")
    for head in COMPANIES:
        for first in range(len(months)):
            check_period(head, months[first:first + rng.randint(1, 12)])


with server():
    for code, currency in COMPANIES.items():
        call("PUT", f"/companies/{code}", dict(name=code.upper(), currency=currency))
    for code, kind in HEADINGS.items():
        call("PUT", f"/headings/{code}", dict(name=code, kind=kind))
    finals = {}
    for at in range(48):
        finals.update(check_month(f"{2020 + at // 12}-{at % 12 + 1:02}"))
    for path, final in finals.items():
        assert call("GET", path, status=200) == final, path
    check_periods([f"{2024 + at // 12}-{at % 12 + 1:02}" for at in range(24)])
    assert len(zero_rows) == 4, zero_rows
