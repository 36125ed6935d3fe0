// Gathers all that a group's statement for one month is made from.
import sql { Row }
import time { YearMonth }
import server/db { Tx }
import ./access { Controller }
import ./companies
import ./consolidation { Books, Company, Member }
import ./headings
import ./ownership { Register, Share }
import ./planner
import ./postings { Mappings }
import ./rates
import ./stakes
import ./terms { Code, Line }

// Whether the books have the head's group, each member once and with the head's share of it.
pub spec fn are_of_group(books: Books, register: Register, head: Code) -> Bool {
  lists_group(books.members, register, head)
    and consolidation.lists_each_member_once(books)
    and books.members.first() is some(first)
    and first.company.code == head
    and first.company.currency == books.currency
}

spec fn lists_group(members: [Member], register: Register, head: Code) -> Bool {
  any owned: Map<Code, Share> {
    ownership.is_group(owned, register, head) and lists(members, owned)
  }
}

spec fn lists(members: [Member], owned: Map<Code, Share>) -> Bool {
  every member in members { owned.get(member.company.code) == some(member.share) }
    and every code, _ in owned {
      any member in members { member.company.code == code }
    }
}

pub fn load(edit tx: Tx, controller: Controller, head: Code, month: YearMonth) -> Books {
  claim if succeeds {
    any stakes.register(_, of_month) returned register {
      of_month == month and are_of_group(result, register, head)
    }
  }

  claim if succeeds {
    any rates.into(_, currency, of_month) returned found {
      currency == result.currency and of_month == month and identical(found, result.rates)
    }
  }

  claim if succeeds {
    any headings.in_order(_) returned found { found == result.headings }
  }

  // A member has lines just if it has submitted that month, and they're the ones that were read.
  claim if succeeds {
    any submitters(_, _, of_month) returned found {
      of_month == month and every member in result.members {
        (member.lines is not none) == found.has(member.company.code)
      }
    }
  }

  claim if succeeds {
    every member in result.members {
      member.lines is none or any mapped_lines(_, _, of_company, of_month) returned rows {
        (of_company, of_month) == (member.company.code, month) and has_rows(member, rows)
      }
    }
  }

  group = find_group(edit tx, head, month)
  members = with_submissions(edit tx, controller, group, month)
  currency = members[0].company.currency
  Books {
    currency,
    headings: headings.in_order(edit tx),
    members,
    rates: rates.into(edit tx, currency, month),
  }
}

// ## Who is in the group

// Returns each member with its share, in the order of the columns, but with no lines yet.
fn find_group(edit tx: Tx, head: Code, month: YearMonth) -> List<Member> {
  claim if succeeds {
    any stakes.register(_, of_month) returned register {
      of_month == month and lists_group(result, register, head)
    }
  }

  claim if succeeds { result.all_distinct(member => member.company.code) }
  claim if succeeds { result.first() is some(first) and first.company.code == head }
  claim if succeeds {
    every member in result { member.lines is none }
  }

  _ = companies.find(edit tx, head)
  shares = ownership.shares(stakes.register(edit tx, month), head)
  rows = tx.all<Company>("select * from company where code = any({shares.keys()})")
  group = in_column_order(shares, head).map(code => {
    company =
      rows.first_where(row => row.code == code) else panic("only a registered company has owners")
    Member { company, share: shares[code], lines: none, mappings: Mappings() }
  })

  prove lists(group, shares)
  group
}

// The head is the first member, and the others follow by their codes.
fn in_column_order(shares: Map<Code, Share>, head: Code) -> List<Code> {
  require shares.has(head)
  claim result.first() == some(head) and result.all_distinct(code => code)
  claim every code: Code { result.has(code) == shares.has(code) }

  [head] + shares.keys().filter(code => code != head).sorted()
}

// ## What the members have submitted

// Gives each member that has submitted its lines and their mappings.
fn with_submissions(
  edit tx: Tx,
  controller: Controller,
  group: [Member],
  month: YearMonth,
) -> List<Member> {
  proved require every member in group { member.lines is none }
  claim if succeeds {
    result.size == group.size and are_same_members(result, group)
  }

  claim if succeeds {
    any submitters(_, _, of_month) returned found {
      of_month == month
        and every member in result { (member.lines is not none) == found.has(member.company.code) }
    }
  }

  submitted = Set.of(submitters(edit tx, controller, month))

  // Postgres only updates its statistics once a table has changed by a tenth. Until then it takes a
  // company that has just joined to have one line, and would compare each of its lines with each of
  // its mappings. This way it reads just that company's rows, once each.
  planner.without_loops_or_scans(edit tx, steered => {
    group.map(member => if submitted.has(member.company.code) {
      with_lines(edit steered, controller, member.company, member.share, month)
    } else {
      member
    })
  })
}

spec fn are_same_members(members: [Member], group: [Member]) -> Bool {
  every at, member in members {
    group.get(at) is some(same) and same.company == member.company and same.share == member.share
  }
}

fn submitters(edit tx: Tx, controller: Controller, month: YearMonth) -> List<Code> {
  tx.all<Code>("select company from {access.submissions(controller)} where month = {month}")
}

data MappedLine is Row { line: Line, group_heading: Code? }

fn mapped_lines(
  edit tx: Tx,
  controller: Controller,
  company: Code,
  month: YearMonth,
) -> List<MappedLine> {
  tx.all<MappedLine>("""
    select kind, heading, amount, counterparty, group_heading from {access.lines(controller)}
    left join mapping on mapping.company = line.company and mapping.local_heading = line.heading
    where line.company = {company} and month = {month} order by position
    """)
}

// Whether the member has each row's line, even if it's unmapped, and just the rows' mappings.
spec fn has_rows(member: Member, rows: [MappedLine]) -> Bool {
  member.lines is some(lines)
    and lines.size == rows.size
    and every at, row in rows { lines[at] == row.line }
    and maps_rows(member.mappings, rows)
}

spec fn maps_rows(mappings: Mappings, rows: [MappedLine]) -> Bool {
  every row in rows { row.group_heading is none or mappings.has(row.line.heading) }
    and every local, heading in mappings {
      any row in rows {
        row.line.heading == local and row.group_heading == some(heading)
      }
    }
}

fn with_lines(
  edit tx: Tx,
  controller: Controller,
  company: Company,
  share: Share,
  month: YearMonth,
) -> Member {
  claim if succeeds { result.company == company and result.share == share }
  claim if succeeds {
    any mapped_lines(_, _, of_company, of_month) returned found {
      (of_company, of_month) == (company.code, month) and has_rows(result, found)
    }
  }

  rows = mapped_lines(edit tx, controller, company.code, month)

  var lines = List<Line>(), mappings = Mappings()
  spec all_rows = rows
  for at, row in take rows {
    invariant lines.size == at and every done, line in lines { line == all_rows[done].line }
    invariant maps_rows(mappings, all_rows[..at])

    if row.group_heading is some(heading) { mappings[row.line.heading] = heading }
    lines.push(row.line)
  }

  Member { company, share, lines, mappings }
}
