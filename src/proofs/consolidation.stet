// Lemmas for the claims in consolidation.stet.
part of consolidation

// ## Why sums over postings are sums over lines

spec fn is_posted(ledger: Ledger, member: Member, books: Books) -> Bool {
  ledger.company == member.company.code
    and ledger.share == member.share
    and ledger.postings.size == member.submitted().size
    and every at, line in member.submitted() {
      posting = ledger.postings[at]
      posting.amount.units == cents_of(line, member, books)
        and member.mappings.get(line.heading) == some(posting.heading)
        and posting.kind == line.kind
        and posting.counterparty == line.counterparty
    }
}

spec fn are_posted(ledgers: [Ledger], books: Books) -> Bool {
  ledgers.size == books.members.size
    and every at, member in books.members { is_posted(ledgers[at], member, books) }
}

spec fn posted_gross(ledgers: [Ledger]) -> Int {
  ledgers.sum(ledger => ledger.postings.sum(posting => posting.amount.units.abs()))
}

proof fn sums_agree(ledgers: [Ledger], books: Books) {
  require are_posted(ledgers, books)
  claim posted_gross(ledgers) == gross(books)
  claim every at, member in books.members {
    ledgers[at].postings.sum(posting => posting.amount.units) == earned(member, books)
  }

  claim every heading: Code {
    every at, member in books.members {
      worksheet.reported_under(heading, ledgers[at].postings) == reported(heading, member, books)
    }
  }

  claim every heading: Code {
    ledgers.sum(ledger => worksheet.internal_under(heading, ledger.postings, ledgers))
      == books.members.sum(member => traded_within(heading, member, books))
  }

  claim ledgers.sum(ledger => worksheet.earned_outside(ledger.postings, ledgers))
    == books.members.sum(member => earned_outside(member, books))
}

proof fn excess_agrees(ledgers: [Ledger], books: Books) {
  require are_posted(ledgers, books)
  claim every seller: Code {
    trades.excess_of(seller, ledgers)
      == books.members.sum(buyer => overstated(seller, buyer.company.code, books))
  }

  prove every side: trades.Side { trades.posted(side, ledgers) == submitted_for(side, books) }
}

proof fn set_aside_agrees(
  profit: Figures,
  excess: Map<Code, Money>,
  ledgers: [Ledger],
  books: Books,
) {
  require are_posted(ledgers, books), shows_profit(profit, books)
  require every seller in ledgers {
    (excess.get(seller.company) else 0).units == trades.excess_of(seller.company, ledgers)
  }

  claim minority.set_aside(profit, ledgers, excess)
    == books.members.sum(member => minority.minority_part(really_made(member, books), member.share))

  excess_agrees(ledgers, books)
}

proof fn differences_agree(listed: [Trade], ledgers: [Ledger], books: Books) {
  require are_posted(ledgers, books), trades.lists_differences(listed, ledgers)
  claim lists_disagreements(listed, books)

  prove every side: trades.Side { trades.posted(side, ledgers) == submitted_for(side, books) }
}

// ## Why trade only moves profit from one member to another

spec fn moved(from: Code, to: Code, books: Books) -> Int {
  overstated(from, to, books) - earned_from(from, to, books)
}

spec fn moved_from(from: Code, books: Books) -> Int {
  books.members.sum(to => moved(from, to.company.code, books))
}

proof fn moves_cancel(books: Books) {
  claim books.members.sum(from => moved_from(from.company.code, books)) == 0

  sum_by_rows_or_columns(
    books.members,
    books.members,
    (from, to) => moved(from.company.code, to.company.code, books),
    from => moved_from(from.company.code, books),
    to => -moved_from(to.company.code, books),
  )
}

spec fn earned_on(line: Line, other: Code, member: Member, books: Books) -> Int {
  if line.counterparty == some(other) { cents_of(line, member, books) } else { 0 }
}

proof fn internal_lines_name_members(member: Member, books: Books) {
  require lists_each_member_once(books), any listed in books.members { identical(listed, member) }
  claim books.members.sum(other => earned_from(member.company.code, other.company.code, books))
    == earned(member, books) - earned_outside(member, books)

  prove every side: trades.Side {
    if side.company == member.company.code {
      submitted_for(side, books) == submitted_in(member, side, books)
    }
  }

  sum_by_rows_or_columns(
    books.members,
    member.submitted(),
    (other, line) => earned_on(line, other.company.code, member, books),
    other => earned_from(member.company.code, other.company.code, books),
    line => if is_within_group(line, books) { cents_of(line, member, books) } else { 0 },
  )
}
