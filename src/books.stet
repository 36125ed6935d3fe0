// Gathers all that a group's statement for one month is made from.
import sql { Row }
import time { YearMonth }
import server/db { Tx }
import ./access { Controller }
import ./companies
import ./consolidation { Books, Company, Member }
import ./headings
import ./ownership { Share }
import ./postings { Mappings }
import ./rates
import ./stakes
import ./terms { Code, Line }

// The head is the first member, and the others follow by their codes.
pub fn load(edit tx: Tx, controller: Controller, head: Code, month: YearMonth) -> Books {
  currency = companies.find(edit tx, head).currency
  shares = ownership.shares(stakes.register(edit tx, month), head)
  group = tx.all<Company>(
    "select * from company where code = any({shares.keys()}) order by code <> {head}, code"
  )
  submitted = Set.of(
    tx.all<Code>("select company from {access.submissions(controller)} where month = {month}")
  )

  var members = List<Member>()
  for company in group {
    share = shares[company.code]
    members.push(
      if submitted.has(company.code) {
        with_lines(edit tx, controller, company, share, month)
      } else {
        Member { company, share, lines: none, mappings: Mappings() }
      }
    )
  }

  Books {
    currency,
    headings: headings.in_order(edit tx),
    members,
    rates: rates.into(edit tx, currency, month),
  }
}

data MappedLine is Row { line: Line, group_heading: Code? }

fn with_lines(
  edit tx: Tx,
  controller: Controller,
  company: Company,
  share: Share,
  month: YearMonth,
) -> Member {
  rows = tx.all<MappedLine>("""
    select kind, heading, amount, counterparty, group_heading from {access.lines(controller)}
    left join mapping on mapping.company = line.company and mapping.local_heading = line.heading
    where line.company = {company.code} and month = {month} order by position
    """)

  var lines = List<Line>(), mappings = Mappings()
  for row in take rows {
    if row.group_heading is some(heading) { mappings[row.line.heading] = heading }
    lines.push(row.line)
  }

  Member { company, share, lines, mappings }
}
