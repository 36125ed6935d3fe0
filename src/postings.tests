import ./terms { Amount }

fn translated(kind: Kind, amount: Amount, rate: Rate) -> Money {
  translate(Line { kind, heading: "Ventes", amount, counterparty: none }, rate)
}

test "a line is translated to the nearest cent, and an expense is negative" {
  expect translated(:income, 1000, 1.0873) == 1087.30
  expect translated(:expense, 1000, 1.0873) == -1087.30
  expect translated(:income, 12_345, 0.0067) == 82.71
}

test "half a cent goes away from zero, so a refund undoes its sale" {
  expect translated(:income, 0.05, 0.5) == 0.03
  expect translated(:income, -0.05, 0.5) == -0.03
  expect translated(:expense, 0.05, 0.5) == -0.03
}

test "the largest amount is exact at a small rate, and refused at a huge one" {
  expect translated(:income, 999_999_999_999_999.99, 0.0000000001) == 100_000
  expect translated(:income, 999_999_999_999_999.99, 100_000_000) fails TooLarge {}
}

test "a line keeps its counterparty under the group's heading" {
  line = Line { kind: :expense, heading: "Achats", amount: 10, counterparty: "uk" }
  var mappings = Mappings()
  mappings["Achats"] = "costs"
  expect post([line], 2, mappings)
    == [Posting { kind: :expense, heading: "costs", amount: -20, counterparty: "uk" }]
}
