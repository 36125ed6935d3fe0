import ./limit { TooLarge }
import ./ownership
import ./samples { books_of, consolidated, line, member, purchase, sale }
import ./terms { Amount }

test "a parent and a foreign subsidiary, worked by hand" {
  found = consolidated(books_of([
    member("hq", [sale(1000), purchase(250, "uk")]),
    member("uk", [sale(200, "hq"), purchase(120)], "GBP", share: 80),
  ]))
  expect found.rows.map(row => row.figures)
    == [Figures([1000, 250], -250), Figures([-250, -150], 250)]
  expect found.profit == Figures([750, 100], 0)
  expect (found.minority.total, found.owners.total) == (-20, 830)
  expect found.columns.map(column => "{column.percent_owned}") == ["100", "80"]
  expect found.unmatched_trade.is_empty()
}

test "income under an expense heading lowers the expense, and keeps the profit" {
  lines = [purchase(100), line(:income, "Rebate", 5)]
  found = consolidated(books_of([member("hq", lines)]))
  expect (found.income.total, found.expenses.total, found.profit.total) == (0, -95, -95)
}

test "a cost that's passed on to a member is only charged to its minority once" {
  // hq pays the rent, and books uk's part of it as a lower expense and not as a sale.
  found = consolidated(books_of([
    member("hq", [purchase(300), purchase(-100, "uk")]),
    member("uk", [sale(500), purchase(100, "hq")], share: 80),
  ]))
  expect found.profit == Figures([-200, 400], 0)
  expect found.minority == Figures([0, -80], 0)
}

test "a minority has no share of a rebate that the buyer books as income" {
  found = consolidated(books_of([
    member("hq", [purchase(100, "uk"), line(:income, "Rebate", 10, "uk")]),
    member("uk", [sale(90, "hq")], share: 80),
  ]))
  expect found.profit == Figures([-90, 90], 0)
  expect found.minority == Figures([0, -18], 0)
}

test "all that's missing is listed, each thing once" {
  outcome = consolidate(books_of([
    member("hq", [line(:income, "Odd", 0), line(:income, "Odd", 1, "us")]),
    member("us", none, "USD"),
    member("idle", some([]), "USD"),
  ]))
  expect outcome == :incomplete(Missing {
    submissions: ["us"],
    rates: ["USD"],
    mappings: [Unmapped { company: "hq", heading: "Odd" }],
  })
}

test "figures at the limit add up, and a cent more is refused" {
  largest = line(each(Kind.all), "Sold", 500_000_000_000_000, each(none, some("hq")))
  seller = member("uk", [largest], "GBP", each(0, 100))
  found = consolidated(books_of([member("hq", some([])), seller], 20))
  expect found.profit.companies[1].abs() == limit.max_size

  parent = member("hq", [purchase(0.01)])
  expect consolidate(books_of([parent, seller], 20)) fails TooLarge {}
}

// ## Generated books

type Party = Int where 0 <= it <= 3
type Holding = Int where 0 <= it <= 100
data Entry { own: Party, kind: Kind, is_sold: Bool, weight: i8, other: Party }

// The proofs only cover calls that return. So this spreads the largest gross that's allowed over
// any lines, where a sum would overflow if one could.
test "no books within the limit make a statement panic" (entries: List<Entry>, held: [Holding; 3]) {
  codes: List<Code> = ["a", "b", "c", "outsider"]
  kept = entries.filter(entry => entry.own != entry.other and entry.own < 3)
  weights = kept.sum(entry => Int(entry.weight).abs())
  if weights == 0 { return }

  var members = List<Member>()
  for at, percent in held {
    lines = kept.filter(entry => entry.own == at).map(entry => {
      amount = Amount.of(Money.units(50_000_000_000_000_000 / weights * entry.weight)) else never
      line(entry.kind, if entry.is_sold { "Sold" } else { "Bought" }, amount, codes[entry.other])
    })

    share = Share.of(ownership.FinePoints(percent)) else never
    members.push(member(codes[at], lines, "GBP", share))
  }

  found = consolidated(books_of(members, 20))
  expect found.income.total + found.expenses.total == found.owners.total - found.minority.total
}
