// Lemmas for the claims in consolidation.stet.
part of consolidation

// ## Why sums over postings are sums over lines

spec fn is_posted(ledger: Ledger, member: Member, books: Books) -> Bool {
  ledger.company == member.company.code
    and ledger.share == member.share
    and ledger.postings.size == member.submitted().size
    and every at, line in member.submitted() {
      posting = ledger.postings[at]
      posting.amount.units == cents_of(line, member, books)
        and member.mappings.get(line.heading) == some(posting.heading)
        and posting.kind == line.kind
        and posting.counterparty == line.counterparty
    }
}

spec fn are_posted(ledgers: [Ledger], books: Books) -> Bool {
  ledgers.size == books.members.size
    and every at, member in books.members { is_posted(ledgers[at], member, books) }
}

spec fn posted_gross(ledgers: [Ledger]) -> Int {
  ledgers.sum(ledger => ledger.postings.sum(posting => posting.amount.units.abs()))
}

proof fn sums_agree(ledgers: [Ledger], books: Books) {
  require are_posted(ledgers, books)
  claim posted_gross(ledgers) == gross(books)
  claim every at, member in books.members {
    ledgers[at].postings.sum(posting => posting.amount.units) == earned(member, books)
  }

  claim every heading: Code {
    every at, member in books.members {
      worksheet.reported_under(heading, ledgers[at].postings) == reported(heading, member, books)
    }
  }

  claim every heading: Code {
    ledgers.sum(ledger => worksheet.internal_under(heading, ledger.postings, ledgers))
      == books.members.sum(member => traded_within(heading, member, books))
  }

  claim ledgers.sum(ledger => worksheet.earned_outside(ledger.postings, ledgers))
    == books.members.sum(member => earned_outside(member, books))
}

proof fn excess_agrees(ledgers: [Ledger], books: Books) {
  require are_posted(ledgers, books)
  claim every seller: Code {
    trades.excess_of(seller, ledgers)
      == books.members.sum(member => sides_of_sales(seller, member, books))
  }
}

proof fn set_aside_agrees(
  profit: Figures,
  excess: Map<Code, Money>,
  ledgers: [Ledger],
  books: Books,
) {
  require are_posted(ledgers, books), shows_profit(profit, books)
  require every seller: Code {
    (excess.get(seller) else 0).units == trades.excess_of(seller, ledgers)
  }

  claim minority.set_aside(profit, ledgers, excess)
    == books.members.sum(member => minority.minority_part(really_made(member, books), member.share))

  excess_agrees(ledgers, books)
}

proof fn differences_agree(listed: [Trade], ledgers: [Ledger], books: Books) {
  require are_posted(ledgers, books), trades.lists_differences(listed, ledgers)
  claim lists_disagreements(listed, books)

  prove every side: trades.Side { trades.posted(side, ledgers) == submitted_for(side, books) }
}

// ## Why each internal line belongs to just one seller

proof fn internal_lines_have_sellers(member: Member, books: Books) {
  require lists_each_member_once(books),
    any other in books.members { other.company.code == member.company.code }
  claim books.members.sum(seller => sides_of_sales(seller.company.code, member, books))
    == earned(member, books) - earned_outside(member, books)

  sum_by_rows_or_columns(
    books.members,
    member.submitted(),
    (seller, line) => side_of_sale(seller.company.code, line, member, books),
    seller => sides_of_sales(seller.company.code, member, books),
    line => if is_within_group(line, books) { cents_of(line, member, books) } else { 0 },
  )
}
