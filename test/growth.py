#!/usr/bin/env python3
"""Whatever a database held when Postgres last analyzed it, and whoever has joined since, each group's
report takes about as long as it does once the statistics are fresh.
"""
import itertools
import sys
from decimal import Decimal

sys.dont_write_bytecode = True
from client import analyze, best_time, server
from groups import accounts, add_company, add_sales_heading, check_pace, sales_under

# Each is a group's companies, each one's owners, and its lines in a month.
SHAPES = dict(tiny=(2, 1, 1), busy=(6, 1, 2000), wide=(60, 20, 1))
MONTHS = [f"2027-{month:02}" for month in range(1, 4)]


def add_group(prefix, shape):
    """Returns the path of its report."""
    companies, owners, lines = SHAPES[shape]
    codes = [f"{prefix}-{shape}-{at:03}" for at in range(companies)]
    headings = accounts(lines)
    submission = sales_under(headings, 1)
    for at, code in enumerate(codes):
        stakes = {owner: Decimal("0.1") if n else 80 for n, owner in enumerate(codes[:min(at, owners)])}
        add_company(code, stakes, headings, submission, MONTHS)
    return f"/groups/{codes[0]}/periods/{MONTHS[0]}/{MONTHS[-1]}"


def check_history(schema, old, new):
    add_sales_heading()
    paths = [add_group("old", old)] if old != "nothing" else []
    analyze(schema)
    for path in paths:
        best_time(path, tries=10)  # Postgres may keep a plan for a query that it has run a few times.

    paths.append(add_group("new", new))
    stale = [best_time(path) for path in paths]
    analyze(schema)
    for path, took in zip(paths, stale):
        check_pace(f"{new} after {old}, {path}", took, due=best_time(path))


for old, new in itertools.product(["nothing", *SHAPES], ["busy", "wide"]):
    schema = f"{new}_after_{old}"
    with server(schema):
        check_history(schema, old, new)
