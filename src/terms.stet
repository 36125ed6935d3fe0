// The values that callers send. Each one's range is checked where a request is read.

// Names a company, a group heading or an account. It has one spelling, and can go in a path.
pub type Code = Text
  where 1 <= it.size <= 40 and it.bytes.all(c => c is 'a'..='z' | '0'..='9' | '-' | '_'),
    "must be 1 to 40 of a-z, 0-9, - and _"

pub type Name = Text
  where not it.is_blank() and it.char_count() <= 100, "must be 1 to 100 characters"

pub type Currency = Text
  where it.size == 3 and it.bytes.all(c => c is 'A'..='Z'), "must be three capitals, such as EUR"
