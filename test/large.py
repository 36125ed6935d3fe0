#!/usr/bin/env python3
"""Fills each quota, and consolidates one long chain of companies with the longest names.

Only FULL of the companies have the largest submission and list of owners. slow/largest.sh makes it all 500.
"""
import os
import signal
import sys
import time
from concurrent import futures
from decimal import Decimal

sys.dont_write_bytecode = True
from client import call, server, timed
from groups import csv_row_count

FULL = int(os.environ.get("FULL", 10))
CODES = [f"{at:040}" for at in reversed(range(500))]  # owners sort last, which is the slowest order
LOCAL_HEADINGS = ["💶" * 96 + f"{at:04}" for at in range(2000)]
AMOUNT = Decimal("999999999.99")


def add_company(at, code):
    owners = [dict(owner=owner, percent=Decimal("0.0001")) for owner in CODES[max(at - 100, 0):at]]
    is_full = at >= len(CODES) - FULL
    if owners:
        owners[-1]["percent"] = Decimal("99.99")
    headings = LOCAL_HEADINGS if is_full else LOCAL_HEADINGS[:1]
    lines = [dict(kind="income", heading=heading, amount=AMOUNT) for heading in headings]
    for line, buyer in zip(lines[1:], [other for other in CODES if other != code] * 5):
        line["counterparty"] = buyer
    mappings = {heading: CODES[n % 500] for n, heading in enumerate(headings)}
    call("PUT", f"/companies/{code}/owners/2027-01", dict(owners=owners if is_full else owners[-1:]))
    call("PUT", f"/companies/{code}/submissions/2027-01", dict(currency="EUR", lines=lines))
    if is_full:
        too_many = lines + [dict(lines[0], kind="expense")]
        call("PUT", f"/companies/{code}/submissions/2027-01", dict(currency="EUR", lines=too_many), 400)
    return mappings


def slowed(process, method, path, status):
    """Runs the server for a fifth of the time, as a container's CPU limit might."""
    with futures.ThreadPoolExecutor() as pool:
        reply = pool.submit(call, method, path, status=status)
        while futures.wait([reply], timeout=0.01).not_done:
            process.send_signal(signal.SIGSTOP)
            try:
                time.sleep(0.04)
            finally:
                process.send_signal(signal.SIGCONT)
    return reply.result()


with server() as process:
    for code in CODES:
        # A name that looks like a formula makes the longest CSV, since its whole row is quoted.
        call("PUT", f"/companies/{code}", dict(name="=" + "💶" * 99, currency="EUR"))
        call("PUT", f"/headings/{code}", dict(name="💶" * 100, kind="income"))
    call("PUT", "/companies/extra", dict(name="Extra", currency="EUR"), 409)
    call("PUT", "/headings/extra", dict(name="Extra", kind="income"), 409)
    call("PUT", f"/companies/{CODES[0]}", dict(name="Renamed", currency="EUR"))
    mappings = {code: add_company(at, code) for at, code in enumerate(CODES)}
    assert len(call("GET", f"/companies/{CODES[-1]}/submissions/2027-01", status=200)["lines"]) == 2000

    path = f"/groups/{CODES[0]}/statements/2027-01"
    timed("DELETE", f"/companies/{CODES[-1]}/submissions/2027-01", 204)
    assert timed("GET", path, 200)["missing"]["submissions"] == [CODES[-1]]
    add_company(len(CODES) - 1, CODES[-1])
    assert len(timed("GET", path, 200)["missing"]["mappings"]) == sum(map(len, mappings.values()))
    for code in CODES:
        call("PATCH", f"/companies/{code}/mappings", dict(mappings=mappings[code]))
    report = timed("GET", path, 200)
    draft = report["statement"]
    assert draft["profit"]["total"] == 500 * AMOUNT
    assert len(draft["unmatched_trade"]) == 499 * FULL
    csv_rows = csv_row_count(headings=500, unmatched_trades=499 * FULL)
    assert timed("GET", f"{path}/csv", 200).count("\r\n") == csv_rows
    assert call("POST", f"{path}/finalize", status=409)["code"] == "unmatched_trade"
    assert slowed(process, "POST", f"{path}/finalize?fingerprint={report['fingerprint']}", 201)["statement"] == draft
    assert timed("GET", f"{path}/csv", 200).count("\r\n") == csv_rows
    # Sales to members fill every heading, so there's no row to leave out.
    assert timed("GET", f"{path}/csv?zeros=hide", 200).count("\r\n") == csv_rows
