// Gathers all that a group's statement for one month is made from.
import sql { Row }
import time { YearMonth }
import server/db { Tx }
import ./access { Controller }
import ./companies
import ./consolidation { Books, Company, Member }
import ./headings
import ./ownership { Register, Share }
import ./postings { Mappings }
import ./rates
import ./stakes
import ./terms { Code, Line }

// Whether the books have the head's group, each member once and with the head's share of it.
pub spec fn are_of_group(books: Books, register: Register, head: Code) -> Bool {
  any owned: Map<Code, Share> {
    ownership.is_group(owned, register, head) and lists(books.members, owned)
  }
    and consolidation.lists_each_member_once(books)
    and books.members.first() is some(first)
    and first.company.code == head
    and first.company.currency == books.currency
}

spec fn lists(members: [Member], owned: Map<Code, Share>) -> Bool {
  every member in members { owned.get(member.company.code) == some(member.share) }
    and every code, _ in owned {
      any member in members { member.company.code == code }
    }
}

pub fn load(edit tx: Tx, controller: Controller, head: Code, month: YearMonth) -> Books {
  claim if succeeds {
    any stakes.register(_, of_month) returned register {
      of_month == month and are_of_group(result, register, head)
    }
  }

  claim if succeeds {
    any rates.into(_, currency, of_month) returned found {
      currency == result.currency and of_month == month and identical(found, result.rates)
    }
  }

  _ = companies.find(edit tx, head)
  shares = ownership.shares(stakes.register(edit tx, month), head)
  group = tx.all<Company>("select * from company where code = any({shares.keys()})")
  submitted = Set.of(
    tx.all<Code>("select company from {access.submissions(controller)} where month = {month}")
  )

  var members = List<Member>()
  codes = in_column_order(shares, head)
  for at, code in codes {
    invariant members.size == at and every done, member in members {
      member.company.code == codes[done] and shares.get(codes[done]) == some(member.share)
    }

    company =
      group.first_where(row => row.code == code) else panic("only a registered company has owners")
    share = shares[code]
    members.push(
      if submitted.has(company.code) {
        with_lines(edit tx, controller, company, share, month)
      } else {
        Member { company, share, lines: none, mappings: Mappings() }
      }
    )
  }

  currency = members[0].company.currency
  Books {
    currency,
    headings: headings.in_order(edit tx),
    members,
    rates: rates.into(edit tx, currency, month),
  }
}

// The head is the first member, and the others follow by their codes.
fn in_column_order(shares: Map<Code, Share>, head: Code) -> List<Code> {
  require shares.has(head)
  claim result.first() == some(head) and result.all_distinct(code => code)
  claim every code: Code { result.has(code) == shares.has(code) }

  [head] + shares.keys().filter(code => code != head).sorted()
}

data MappedLine is Row { line: Line, group_heading: Code? }

fn with_lines(
  edit tx: Tx,
  controller: Controller,
  company: Company,
  share: Share,
  month: YearMonth,
) -> Member {
  claim if succeeds { result.company == company and result.share == share }

  rows = tx.all<MappedLine>("""
    select kind, heading, amount, counterparty, group_heading from {access.lines(controller)}
    left join mapping on mapping.company = line.company and mapping.local_heading = line.heading
    where line.company = {company.code} and month = {month} order by position
    """)

  var lines = List<Line>(), mappings = Mappings()
  for row in take rows {
    if row.group_heading is some(heading) { mappings[row.line.heading] = heading }
    lines.push(row.line)
  }

  Member { company, share, lines, mappings }
}
