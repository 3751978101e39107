// Turns a count of millionths into the float that you'd get by writing that decimal.
// `F64.from_decimal` only takes an Int, and a multiple of a large step may need 103 bits.

part proofs/millionths

// This holds 2^53 of the largest step. Much more would leave `mixed_number` an inexact term.
pub type Count = i128 where -(1 << 103) <= it <= 1 << 103

pub const million = 1_000_000

// Every whole number up to this one is a float.
const max_exact = 1 << 53

// Returns the float that's nearest to count / 1,000,000, with ties going to even.
pub fn to_float(count: Count) -> F64 {
  claim result.is_finite() and not identical(result, -0.0)

  prove if count != 0 { size_to_float(count.abs()) > 0.0 } by { sizes_keep_order(1, count.abs()) }
  prove identical(size_to_float(0), 0.0)
  if count < 0 { -size_to_float(-count) } else { size_to_float(count) }
}

fn size_to_float(count: Count) -> F64 {
  proved require count >= 0

  // A count this small is itself a float, so only the division rounds.
  if count <= (1 << 33) * million { return F64(Int(count)) / 1e6 }

  quotient = divide_to_odd(count)
  mixed_number(Int(quotient / max_exact), Int(quotient % max_exact)) * F64(1 << 31)
}

// Returns count / 1,000,000 in units of 2^-22, which gives a large count at least 56 bits. The last
// is set if anything was left over, so that it never looks like a tie when it isn't one.
fn divide_to_odd(count: Count) -> i128 {
  scaled = count * (1 << 21)
  scaled / million + (scaled + million - 1) / million
}

// Returns whole + part / 2^53. Both terms are exact, so only their sum rounds.
fn mixed_number(whole: Int, part: Int) -> F64 { F64(whole) + F64(part) / F64(max_exact) }
