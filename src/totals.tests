import ./consolidation { Member }
import ./limit { TooLarge }
import ./samples { books_of, consolidated, line, member, sale }
import ./terms { Amount, Line }

// A pound is worth 100 euros here, so that one line can reach the limit.
const limit_in_pounds: Amount = 100_000_000_000_000

fn in_pounds(code: Code, lines: List<Line>) -> Member { member(code, lines, "GBP") }

fn month_of(members: List<Member>) -> MonthlyStatement {
  statement = consolidated(books_of(members, pound: 100))
  MonthlyStatement { month: YearMonth { year: 2027, month: 1 }, statement }
}

test "a figure may be 10^16 in size, and not a cent more" {
  sign = each(1, -1)
  largest = month_of([in_pounds("a", [sale(limit_in_pounds * sign)])])
  expect add_up([largest], "a").profit.total == limit.max_size * sign

  // Here only the total is too large.
  cent = month_of([member("b", [sale(Money.units(sign))])])
  expect add_up([largest, cent], "a") fails TooLarge {}
}

test "a company's figure or the removals may be too large, though the total isn't" {
  (gain, loss) = (sale(limit_in_pounds), sale(-limit_in_pounds))
  offset = [in_pounds("a", [gain]), in_pounds("a", [gain]), in_pounds("b", [loss])]
  expect add_up(offset.map(only => month_of([only])), "a") fails TooLarge {}

  a_sells = month_of([in_pounds("a", [sale(limit_in_pounds, "b")]), in_pounds("b", [])])
  b_sells = month_of([in_pounds("a", []), in_pounds("b", [sale(limit_in_pounds, "a")])])
  expect add_up([a_sells, b_sells], "a") fails TooLarge {}
}

test "a sum may pass the limit on the way, and a year that would overflow is refused" {
  gain = month_of([in_pounds("a", [sale(limit_in_pounds)])])
  loss = month_of([in_pounds("a", [sale(-limit_in_pounds)])])
  expect add_up(List.filled(6, gain) + List.filled(6, loss), "a").profit == Figures([0], 0)
  expect add_up(List.filled(12, gain), "a") fails TooLarge {}

  one_each = List.filled_by(12, at => month_of([in_pounds("c{at}", [sale(limit_in_pounds)])]))
  expect add_up(one_each, "c0") fails TooLarge {}
}

// In this month, a sells to b or c, who reports nothing.
fn unanswered(amount: Amount, buyer: Code) -> MonthlyStatement {
  month_of([in_pounds("a", [sale(amount, buyer)]), in_pounds("b", []), in_pounds("c", [])])
}

// In this one, b buys from a, who reports nothing.
fn unbilled(amount: Amount) -> MonthlyStatement {
  month_of([in_pounds("a", []), in_pounds("b", [line(:expense, "Sold", amount, "a")])])
}

test "unmatched trade or its difference may be too large, though the table isn't" {
  (to_b, refund_to_c) = (unanswered(limit_in_pounds, "b"), unanswered(-limit_in_pounds, "c"))
  expect add_up([refund_to_c, to_b], "a").unmatched_trade.map(trade => trade.buyer) == ["b", "c"]
  expect add_up([refund_to_c, to_b, to_b], "a") fails TooLarge {}
  expect add_up([refund_to_c, to_b, unbilled(-1)], "a") fails TooLarge {}
}

test "sums that agree aren't shown, so they can be over the limit" {
  outside = [in_pounds("a", [sale(-limit_in_pounds)]), in_pounds("b", [sale(limit_in_pounds)])]
  months = List.filled(2, unanswered(limit_in_pounds, "b"))
    + List.filled(2, unbilled(limit_in_pounds))
    + outside.map(only => month_of([only]))
  expect add_up(months, "a").unmatched_trade.is_empty()
}
