import ./postings { Posting }
import ./terms { Kind }

fn ledger(company: Code, lines: [(Kind, Money, Code?)]) -> Ledger {
  postings = lines.map(((kind, amount, counterparty)) => Posting {
    kind,
    heading: "any",
    amount,
    counterparty,
  })

  Ledger { company, share: 100, postings }
}

test "trade is matched by seller and buyer, in each direction" {
  found = unmatched([
    ledger("b", [(:income, 60, "a"), (:income, 40, "a"), (:expense, -5, "a"), (:income, 9, "c")]),
    ledger("a", [(:expense, -100, "b"), (:income, 7, "b"), (:income, 1, "outsider")]),
    ledger("c", [(:expense, -3, none)]),
  ])
  expect found == [
    Trade { seller: "a", buyer: "b", sold: 7, bought: 5 },
    Trade { seller: "b", buyer: "c", sold: 9, bought: 0 },
  ]
}

test "two members' opposite differences cancel, and what's left stays with the larger" {
  cases: List<(Money, Money, List<Money>)> = [
    (10, -10, [0, 0]),
    (10, -9.99, [0.01, 0]),
    (4, -10, [0, -6]),
    (4, 10, [4, 10]),
    (-4, -10, [-4, -10]),
  ]
  for (by_a, by_b, expected) in cases {
    ledgers = [ledger("a", [(:income, by_a, "b")]), ledger("b", [(:income, by_b, "a")])]
    expect excess_by_seller(unmatched(ledgers), ledgers).values() == expected
  }
}

type Party = Int where 0 <= it <= 3

test "the sellers' excess is all the profit that's removed" (
  lines: List<(Party, Kind, i16, Party)>,
) {
  codes: List<Code> = ["a", "b", "c", "outsider"]
  var ledgers = codes[..3].map(code => ledger(code, []))
  for (own, kind, cents, other) in lines {
    if own == other or own == 3 { continue }
    posting = Posting {
      kind,
      heading: "any",
      amount: Money.units(cents),
      counterparty: codes[other],
    }

    ledgers[own].postings.push(posting)
  }

  excess = excess_by_seller(unmatched(ledgers), ledgers)
  expect excess.values().sum() == -worksheet.profit_row(ledgers).removals
}
