"""Loads companies for the scripts on size and speed, and says what to expect of their reports."""
from client import Encoded, call, encode


def add_sales_heading():
    call("PUT", "/headings/sales", dict(name="Sales", kind="income"))


def accounts(count):
    """Names that many local headings."""
    return [f"Account {at:04}" for at in range(count)]


def sales_under(local_headings, amount):
    """A submission in euros, with one sale to an outsider under each heading."""
    lines = [dict(kind="income", heading=heading, amount=amount) for heading in local_headings]
    return Encoded(encode(dict(currency="EUR", lines=lines)))


def add_company(code, owners, local_headings, submission, months):
    """`owners` has each one's percentage. All of the local headings are mapped to Sales."""
    stakes = [dict(owner=owner, percent=percent) for owner, percent in owners.items()]
    call("PUT", f"/companies/{code}", dict(name=code, currency="EUR"))
    call("PUT", f"/companies/{code}/owners/{months[0]}", dict(owners=stakes))
    call("PATCH", f"/companies/{code}/mappings", dict(mappings=dict.fromkeys(local_headings, "sales")))
    for month in months:
        call("PUT", f"/companies/{code}/submissions/{month}", submission)


# Other scripts share the machine, so a report can take a few times longer than is due, and a short pause
# can swamp a quick one. A bad query plan made reports 40 to 70 times slower, which is far beyond both.
NOISE_FACTOR = 4
NOISE_SECONDS = 0.25


def check_pace(report, took, due):
    """Both times are in seconds, and come from the same run, so the machine's speed doesn't matter."""
    print(f"{report}: {took:.2f} s, where {due:.2f} s is due")
    assert took < NOISE_FACTOR * due + NOISE_SECONDS, report


def csv_row_count(headings, unmatched_trades):
    """How many rows a full CSV has, if it lists some unmatched trade."""
    table = 1 + headings + 5  # the titles, the headings, and the two subtotals, profit, minority and owners
    trade = 2 + unmatched_trades  # an empty row, the titles, and the entries
    return table + trade
