#!/usr/bin/env python3
"""Times reports just after eight companies join a database that Postgres last analyzed without them.

slow/joining.sh sets SIZE, for 90 companies before they join.
"""
import os
import sys

sys.dont_write_bytecode = True
from client import analyze, best_time, call, server
from groups import accounts, add_company, add_sales_heading, check_pace, sales_under

SIZE = int(os.environ.get("SIZE", 8))
LOCAL_HEADINGS = accounts(4000)
SUBMISSION = sales_under(LOCAL_HEADINGS[::2], 100)
MONTHS = [f"2027-{month:02}" for month in range(1, 13)]


with server():
    add_sales_heading()
    for at in range(SIZE):
        add_company(f"c{at:02}", {"c00": 80} if at else {}, LOCAL_HEADINGS, SUBMISSION, MONTHS)
    analyze()
    per_submission = best_time("/groups/c00/periods/2027-01/2027-12") / (12 * SIZE)

    for at in range(90, 98):
        add_company(f"c{at}", {"c90" if at > 90 else "c00": 80}, LOCAL_HEADINGS, SUBMISSION, MONTHS)
    owned = 200_000 + 160_000 * SIZE + 128_000 * 7
    for path, submissions, owners in [
        ("/groups/c00/statements/2027-12", SIZE + 8, owned),
        ("/groups/c90/periods/2027-01/2027-12", 12 * 8, 15_840_000),
        ("/groups/c00/periods/2027-01/2027-12", 12 * (SIZE + 8), 12 * owned),
    ]:
        statement = call("GET", path, status=200)["statement"]
        assert (statement["profit"]["total"], statement["owners"]["total"]) == (200_000 * submissions, owners)
        check_pace(path, best_time(path), due=per_submission * submissions)
