// The limit on the size of a statement's figures, for a month or a period.
import ./terms { Money }

pub const max_size: Money = 10_000_000_000_000_000

// The figures come to more than a statement can hold.
pub data TooLarge {}

pub fn check(cents: i128) {
  claim fails == is_too_large(cents.abs())

  if cents.abs() > max_size.units { fail TooLarge {} }
}

// That's 10^16 in whole units, ignoring signs. The claims have their own copy of the limit, so that
// a slip in `max_size` can't change them too.
pub spec fn is_too_large(cents: Int) -> Bool { cents > 1_000_000_000_000_000_000 }
