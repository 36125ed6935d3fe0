fn parent_and(share: Share) -> List<Ledger> {
  [
    Ledger { company: "parent", share: 100, postings: [] },
    Ledger { company: "sub", share, postings: [] },
  ]
}

test "minority owners share in a profit and in a loss" {
  gain = divide(Figures([500, 100], 0), parent_and(80), Map())
  expect gain == Division { minority: Figures([0, -20], 0), owners: Figures([500, 80], 0) }
  loss = divide(Figures([500, -100], 0), parent_and(80), Map())
  expect loss == Division { minority: Figures([0, 20], 0), owners: Figures([500, -80], 0) }
}

test "a cent that can't be divided goes to one side" {
  division = divide(Figures([0, 0.02], 0), parent_and(75), Map())
  expect (division.minority.total, division.owners.total) == (-0.01, 0.01)
}

test "nobody has a share of a sale that the buyer doesn't report" {
  var excess = Map<Code, Money>()
  excess["sub"] = 100
  division = divide(Figures([0, 100], -100), parent_and(60), excess)
  expect division.minority == Figures([0, -40], 40) and division.owners.total == 0
}
