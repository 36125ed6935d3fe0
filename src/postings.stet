// Translates a company's lines into the statement's currency, and puts them under its headings.
import ./limit { TooLarge, is_too_large }
import ./terms { Code, Kind, Line, LocalHeading, Money, Rate }

pub type Mappings = Map<LocalHeading, Code>

// The amount is the effect on profit, so an expense is negative under any heading.
pub data Posting { kind: Kind, heading: Code, amount: Money, counterparty: Code? }

// A line's effect on profit, to the nearest cent. A half goes away from zero.
pub spec fn cents_of(line: Line, rate: Rate) -> Int {
  one = 10_000_000_000
  exact = line.amount.units * rate.units
  rounded = if exact >= 0 { (exact + one / 2) / one } else { -((one / 2 - exact) / one) }
  if line.kind == :income { rounded } else { -rounded }
}

// Each line is rounded once, here, and all that follows is a sum. So a removal takes out just the
// cents that its company's column has.
fn translate(line: Line, rate: Rate) -> Money {
  claim if succeeds { result.units == cents_of(line, rate) }
  claim if fails { is_too_large(cents_of(line, rate).abs()) }

  // A company that already reports in the statement's currency is shown to the cent.
  claim if rate == 1 { succeeds and result.abs() == line.amount.abs() }

  amount: Money = line.amount
  effect = if line.kind == :income { amount } else { -amount }
  effect.mul(rate, :half_up) else fail TooLarge {}
}

pub fn post(lines: [Line], rate: Rate, mappings: Mappings) -> List<Posting> {
  require every line in lines { mappings.has(line.heading) }
  claim if fails {
    any line in lines { is_too_large(cents_of(line, rate).abs()) }
  }

  claim if succeeds {
    result.size == lines.size and every at, line in lines {
      posting = result[at]
      posting.amount.units == cents_of(line, rate)
        and mappings.get(line.heading) == some(posting.heading)
        and posting.kind == line.kind
        and posting.counterparty == line.counterparty
    }
  }

  lines.map(line => Posting {
    kind: line.kind,
    heading: mappings[line.heading],
    amount: translate(line, rate),
    counterparty: line.counterparty,
  })
}
