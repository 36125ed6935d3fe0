// Translates a company's lines into the statement's currency, and puts them under its headings.
import ./terms { Code, Kind, Line, LocalHeading, Money, Rate }

pub type Mappings = Map<LocalHeading, Code>

// The amount is the effect on profit, so an expense is negative under any heading.
pub data Posting { kind: Kind, heading: Code, amount: Money, counterparty: Code? }

// The figures come to more than a statement can hold.
pub data TooLarge {}

// That's 10^16 in whole units, ignoring signs. The claims have their own copy of the limit.
pub spec fn is_too_large(cents: Int) -> Bool { cents > 1_000_000_000_000_000_000 }

// A line's effect on profit, to the nearest cent. A half goes away from zero.
pub spec fn cents_of(line: Line, rate: Rate) -> Int {
  one = 10_000_000_000
  exact = line.amount.units * rate.units
  rounded = if exact >= 0 { (exact + one / 2) / one } else { -((one / 2 - exact) / one) }
  if line.kind == :income { rounded } else { -rounded }
}

// Each line is rounded once, here, and all that follows is a sum. So a removal takes out just the
// cents that its company's column has.
fn translate(line: Line, rate: Rate) -> Money {
  claim if succeeds { result.units == cents_of(line, rate) }
  claim if fails { is_too_large(cents_of(line, rate).abs()) }

  // A company that already reports in the statement's currency is shown to the cent.
  claim if rate == 1 { succeeds and result.abs() == line.amount.abs() }

  amount: Money = line.amount
  effect = if line.kind == :income { amount } else { -amount }
  effect.mul(rate, :half_up) else fail TooLarge {}
}

pub fn post(lines: [Line], rate: Rate, mappings: Mappings) -> List<Posting> {
  require every line in lines { mappings.has(line.heading) }
  claim if fails {
    any line in lines { is_too_large(cents_of(line, rate).abs()) }
  }

  claim if succeeds {
    result.size == lines.size and every at, line in lines {
      posting = result[at]
      posting.amount.units == cents_of(line, rate)
        and mappings.get(line.heading) == some(posting.heading)
        and posting.kind == line.kind
        and posting.counterparty == line.counterparty
    }
  }

  lines.map(line => Posting {
    kind: line.kind,
    heading: mappings[line.heading],
    amount: translate(line, rate),
    counterparty: line.counterparty,
  })
}
