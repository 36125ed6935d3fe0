// Builds books and statements for the tests that need no server.
import ./consolidation { Books, Company, Member, Statement }
import ./ownership { Share }
import ./postings { Mappings }
import ./terms { Amount, Code, Currency, Heading, Kind, Line, LocalHeading, Rate }

pub fn line(kind: Kind, heading: LocalHeading, amount: Amount, counterparty: Code? = none) -> Line {
  Line { kind, heading, amount, counterparty }
}

pub fn sale(amount: Amount, buyer: Code? = none) -> Line { line(:income, "Sold", amount, buyer) }

pub fn purchase(amount: Amount, seller: Code? = none) -> Line {
  line(:expense, "Bought", amount, seller)
}

// Its name is its code, and it has mapped the local headings Sold, Bought and Rebate.
pub fn member(
  code: Code,
  lines: List<Line>?,
  currency: Currency = "EUR",
  share: Share = 100,
) -> Member {
  mappings: Mappings = Map.of_pairs([("Sold", "sales"), ("Rebate", "costs"), ("Bought", "costs")])
  Member { company: Company { code, name: code, currency }, share, lines, mappings }
}

// The books are in euros, and their only rate is the pound's.
pub fn books_of(members: List<Member>, pound: Rate = 1.25) -> Books {
  headings = [
    Heading { code: "sales", name: "Sales", kind: :income },
    Heading { code: "costs", name: "Costs", kind: :expense },
  ]
  var rates = Map<Currency, Rate>()
  rates["GBP"] = pound
  Books { currency: "EUR", headings, members, rates }
}

pub fn consolidated(books: Books) -> Statement {
  :complete(found) = consolidation.consolidate(books) else panic("the test's books are complete")
  found
}
