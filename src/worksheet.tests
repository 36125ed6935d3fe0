fn sale(amount: Money, buyer: Code? = none) -> Posting {
  Posting { kind: :income, heading: "sales", amount, counterparty: buyer }
}

fn purchase(amount: Money, seller: Code? = none) -> Posting {
  Posting { kind: :expense, heading: "costs", amount: -amount, counterparty: seller }
}

// b sells to its parent a, to its subsidiary c, and to the public.
fn three_ledgers() -> List<Ledger> {
  [
    Ledger { company: "a", share: 100, postings: [sale(500), purchase(100, "b")] },
    Ledger { company: "b", share: 80, postings: [sale(100, "a"), sale(30, "c"), sale(7.01)] },
    Ledger { company: "c", share: 60, postings: [purchase(30, "b"), purchase(2)] },
  ]
}

test "trade between members is removed from both sides" {
  rows = heading_rows(three_ledgers(), ["sales", "costs", "unused"])
  expect rows
    == [Figures([500, 137.01, 0], -130), Figures([-100, 0, -32], 130), Figures([0, 0, 0], 0)]
  expect rows.map(row => row.total) == [507.01, -2, 0]
  expect profit_row(three_ledgers()) == rows[0].plus(rows[1])
}

test "a sale to a company outside the group being reported stays" {
  subgroup = three_ledgers()[1..]
  expect heading_rows(subgroup, ["sales"]) == [Figures([137.01, 0], -30)]
  expect profit_row(subgroup).total == 105.01
}

test "a sale that the buyer doesn't report makes no profit" {
  ledgers = [
    Ledger { company: "a", share: 100, postings: [] },
    Ledger { company: "b", share: 100, postings: [sale(100, "a")] },
  ]
  expect profit_row(ledgers) == Figures([0, 100], -100)
}
