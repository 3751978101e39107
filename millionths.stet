// Turns a count of millionths into the float that you'd get by writing that decimal.
// `F64.from_decimal` only takes an Int, and a multiple of a large step may need 103 bits.

// This holds 2^53 of the largest step. Much more would leave `mixed_number` an inexact term.
pub type Count = i128 where -(1 << 103) <= it <= 1 << 103

pub const million = 1_000_000

// Every whole number up to this one is a float.
const max_exact = 1 << 53

// Returns the float that's nearest to count / 1,000,000, with ties going to even.
pub fn to_float(count: Count) -> F64 {
  if count < 0 { -size_to_float(-count) } else { size_to_float(count) }
}

fn size_to_float(count: Count) -> F64 {
  proved require count >= 0

  // The count is a float here, so only the division rounds.
  if count <= (1 << 33) * million { return F64(Int(count)) / 1e6 }

  // The quotient has at least 56 bits in units of 2^-22. Its last is set if anything was left over,
  // so that it never looks like a tie when it isn't one.
  scaled = count * (1 << 21)
  quotient = scaled / million + (scaled + million - 1) / million
  mixed_number(Int(quotient / max_exact), Int(quotient % max_exact)) * F64(1 << 31)
}

// Returns whole + part / 2^53. Both terms are exact, so only their sum rounds.
fn mixed_number(whole: Int, part: Int) -> F64 { F64(whole) + F64(part) / F64(max_exact) }
