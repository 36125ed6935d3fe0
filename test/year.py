#!/usr/bin/env python3
"""Reports a year of 50 companies, each with 2,000 lines a month, who all disagree with each other.

slow/largest_year.sh sets LARGEST, for 500 companies with the longest local headings.
"""
import os
import sys
from concurrent import futures
from decimal import Decimal

sys.dont_write_bytecode = True
from client import Encoded, call, encode, server, timed
from groups import csv_row_count

SIZE, PREFIX = (500, "💶" * 96) if "LARGEST" in os.environ else (50, "Account ")
HEADINGS = [f"{at:040}" for at in range(500)]
CODES = HEADINGS[:SIZE]
LOCAL_HEADINGS = [f"{PREFIX}{at:04}" for at in range(2000)]
MONTHS = [f"2027-{month:02}" for month in range(1, 13)]
AMOUNT = Decimal("99999999.99")


def submit_year(code):
    """Only the first line is a sale to an outsider."""
    buyers = [other for other in CODES if other != code]
    lines = [dict(kind="income", heading=heading, amount=AMOUNT, counterparty=buyers[at % len(buyers)] if at else None)
             for at, heading in enumerate(LOCAL_HEADINGS)]
    body = Encoded(encode(dict(currency="EUR", lines=lines)))
    for month in MONTHS:
        call("PUT", f"/companies/{code}/submissions/{month}", body)


def while_writing(path):
    """Writes go on all the while, and can neither hold up the report nor make it start again."""
    with futures.ThreadPoolExecutor() as pool:
        reply = pool.submit(timed, "GET", path, 200)
        while futures.wait([reply], timeout=0.1).not_done:
            call("PUT", f"/companies/{CODES[1]}/submissions/2028-01", dict(currency="EUR", lines=[]))
    return reply.result()


with server():
    for code in HEADINGS:
        call("PUT", f"/headings/{code}", dict(name="💶" * 100, kind="income"))
    mappings = {heading: HEADINGS[at % 500] for at, heading in enumerate(LOCAL_HEADINGS)}
    for code in CODES:
        call("PUT", f"/companies/{code}", dict(name="=" + "💶" * 99, currency="EUR"))
        call("PATCH", f"/companies/{code}/mappings", dict(mappings=mappings))
    for code in CODES[1:]:
        call("PUT", f"/companies/{code}/owners/2027-01", dict(owners=[dict(owner=CODES[0], percent=80)]))
    with futures.ThreadPoolExecutor(3) as pool:
        list(pool.map(submit_year, CODES))

    path = f"/groups/{CODES[0]}/periods/2027-01/2027-12"
    statement = while_writing(path)["statement"]
    assert statement["profit"]["companies"] == [12 * 2000 * AMOUNT] * SIZE
    assert statement["profit"]["total"] == 12 * SIZE * AMOUNT
    assert len(statement["unmatched_trade"]) == SIZE * (SIZE - 1)
    csv_rows = csv_row_count(len(HEADINGS), unmatched_trades=SIZE * (SIZE - 1))
    # Sales to members fill every heading, so a period has no row to leave out.
    for query in ["", "?zeros=hide"]:
        assert while_writing(f"{path}/csv{query}").count("\r\n") == csv_rows
