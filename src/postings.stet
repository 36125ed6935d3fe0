// Translates a company's lines into the statement's currency, and puts them under its headings.
import ./terms { Code, Kind, Line, LocalHeading, Money, Rate }

pub type Mappings = Map<LocalHeading, Code>

// The amount is the effect on profit, so an expense is negative under any heading.
pub data Posting { kind: Kind, heading: Code, amount: Money, counterparty: Code? }

// The figures come to more than a statement can hold.
pub data TooLarge {}

// Whether `cents` is the nearest cent to the line's effect on profit. A half goes away from zero.
pub spec fn is_translation(cents: Int, line: Line, rate: Rate) -> Bool {
  one = 10_000_000_000
  exact = line.amount.units * rate.units
  rounded = if line.kind == :income { cents } else { -cents }
  error = 2 * (rounded * one - exact)
  if exact >= 0 { -one < error <= one } else { -one <= error < one }
}

// Each line is rounded once, here, and all that follows is a sum. So a removal takes out just the
// cents that its company's column has.
fn translate(line: Line, rate: Rate) -> Money {
  claim if succeeds { is_translation(result.units, line, rate) }

  // A company that already reports in the statement's currency is shown to the cent.
  claim if rate == 1 { succeeds and result.abs() == line.amount.abs() }

  amount: Money = line.amount
  effect = if line.kind == :income { amount } else { -amount }
  effect.mul(rate, :half_up) else fail TooLarge {}
}

pub fn post(lines: [Line], rate: Rate, mappings: Mappings) -> List<Posting> {
  require every line in lines { mappings.has(line.heading) }
  claim if succeeds {
    result.size == lines.size and every at, line in lines {
      posting = result[at]
      is_translation(posting.amount.units, line, rate)
        and mappings.get(line.heading) == some(posting.heading)
        and posting.kind == line.kind
        and posting.counterparty == line.counterparty
    }
  }

  lines.map(line => Posting {
    kind: line.kind,
    heading: mappings[line.heading],
    amount: translate(line, rate),
    counterparty: line.counterparty,
  })
}
