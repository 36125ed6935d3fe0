// The values that callers send. Each one's range is checked where a request is read.
import json { Json }
import sql { Row }

// Names a company, a group heading or an account. It has one spelling, and can go in a path.
pub type Code = Text
  where 1 <= it.size <= 40 and it.bytes.all(c => c is 'a'..='z' | '0'..='9' | '-' | '_'),
    "must be 1 to 40 of a-z, 0-9, - and _"

pub type Name = Text
  where not it.is_blank() and it.char_count() <= 100, "must be 1 to 100 characters"

pub type Currency = Text
  where it.size == 3 and it.bytes.all(c => c is 'A'..='Z'), "must be three capitals, such as EUR"

// A heading in a company's own books, matched exactly as it's written.
pub type LocalHeading = Name

pub type Kind = income | expense
pub Kind is Json
pub Kind is Row

// A heading of the group's statement, which local headings are mapped to.
pub data Heading is Json, Row { code: Code, name: Name, kind: Kind }

pub type Money = Decimal(2)

// It's negative for a refund or a correction.
pub type Amount = Money where -1_000_000_000_000_000 < it < 1_000_000_000_000_000

// What one unit of a member's currency is worth in the currency of the statement.
pub type Ratio = Decimal(10)
pub type Rate = Ratio where 0 < it <= 100_000_000

// The counterparty is the buyer of an income, or the seller of an expense, if that's a registered
// company.
pub data Line is Json, Row {
  kind: Kind,
  heading: LocalHeading,
  amount: Amount,
  counterparty: Code?,
}
