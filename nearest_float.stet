// Turns a count of millionths into the float that you'd get by writing that decimal.
// `F64.from_decimal` only takes an Int, and a multiple of a large step may need 103 bits.

part proofs/nearest_float

// This holds 2^53 of the largest step. Much more would leave `mixed_number` an inexact term.
pub type Count = i128 where -(1 << 103) <= it <= 1 << 103

pub const million = 1_000_000

// Every whole number up to this one is a float.
const max_exact = 1 << 53

// A million is under 2^20, so a count up to this is under 2^53, and is itself a float.
const max_small_count = (1 << 33) * million

// A larger count has a quotient above 2^33, with at least 34 bits before the point. Keeping 22
// after it makes 56, which is a float's 53 and three more to round by.
const fraction_bits = 22

// Such a quotient has to be divided by 2^22. `mixed_number` divides it by 2^53, so this gives back
// the other 2^31. Multiplying by a power of two is exact.
const rescale = F64(max_exact >> fraction_bits)

// Returns the float that's nearest to count / 1,000,000, with ties going to even.
pub fn to_float(count: Count) -> F64 {
  claim result.is_finite() and not identical(result, -0.0)

  prove if count != 0 { magnitude_to_float(count.abs()) > 0.0 } by {
    magnitudes_keep_order(1, count.abs())
  }

  prove identical(magnitude_to_float(0), 0.0)
  if count < 0 { -magnitude_to_float(-count) } else { magnitude_to_float(count) }
}

fn magnitude_to_float(count: Count) -> F64 {
  proved require count >= 0

  // Only the division rounds here.
  if count <= max_small_count { return F64(Int(count)) / 1e6 }

  quotient = divide_to_odd(count)
  mixed_number(Int(quotient / max_exact), Int(quotient % max_exact)) * rescale
}

// Returns count / 1,000,000 in units of 2^-22. The last bit is set if anything was left over, so
// that it never looks like a tie when it isn't one.
fn divide_to_odd(count: Count) -> i128 {
  // This scales by only 2^21, since adding the floor to the ceiling doubles it and sets that bit.
  scaled = count * (1 << (fraction_bits - 1))
  scaled / million + (scaled + million - 1) / million
}

// Returns whole + part / 2^53. Both terms are exact, so only their sum rounds.
fn mixed_number(whole: Int, part: Int) -> F64 { F64(whole) + F64(part) / F64(max_exact) }
