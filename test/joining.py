#!/usr/bin/env python3
"""Times reports just after eight companies join a database that Postgres last analyzed without them.

slow/joining.sh sets SIZE, for 90 companies before they join.
"""
import os
import sys

sys.dont_write_bytecode = True
from client import Encoded, analyze, best_time, call, encode, server

SIZE = int(os.environ.get("SIZE", 8))
LOCAL_HEADINGS = [f"Account {at:04}" for at in range(4000)]
LINES = [dict(kind="income", heading=heading, amount=100) for heading in LOCAL_HEADINGS[::2]]
SUBMISSION = Encoded(encode(dict(currency="EUR", lines=LINES)))


def add_company(code, owner):
    call("PUT", f"/companies/{code}", dict(name=code, currency="EUR"))
    if owner:
        call("PUT", f"/companies/{code}/owners/2027-01", dict(owners=[dict(owner=owner, percent=80)]))
    call("PATCH", f"/companies/{code}/mappings", dict(mappings=dict.fromkeys(LOCAL_HEADINGS, "sales")))
    for month in range(1, 13):
        call("PUT", f"/companies/{code}/submissions/2027-{month:02}", SUBMISSION)


with server():
    call("PUT", "/headings/sales", dict(name="Sales", kind="income"))
    for at in range(SIZE):
        add_company(f"c{at:02}", "c00" if at else None)
    analyze()
    per_submission = best_time("/groups/c00/periods/2027-01/2027-12") / (12 * SIZE)

    for at in range(90, 98):
        add_company(f"c{at}", "c90" if at > 90 else "c00")
    owned = 200_000 + 160_000 * SIZE + 128_000 * 7
    for path, submissions, owners in [
        ("/groups/c00/statements/2027-12", SIZE + 8, owned),
        ("/groups/c90/periods/2027-01/2027-12", 12 * 8, 15_840_000),
        ("/groups/c00/periods/2027-01/2027-12", 12 * (SIZE + 8), 12 * owned),
    ]:
        statement = call("GET", path, status=200)["statement"]
        assert (statement["profit"]["total"], statement["owners"]["total"]) == (200_000 * submissions, owners)
        took, due = best_time(path), per_submission * submissions
        print(f"{path}: {took:.2f} s, against {due:.2f} s at the earlier pace")
        assert took < 4 * due + 0.25, path
