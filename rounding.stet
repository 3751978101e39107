// Division and multiplication that round up, and not to the nearest float, so that scaling by a
// spread never narrows a range. An exact result is left as it is.

// Returns the smallest float that's at least the exact quotient.
pub fn divide_up(number: F64, divisor: F64) -> F64 {
  spec nearest = number / divisor
  claim identical(result, nearest) or identical(result, nearest.nextafter(F64.infinity()))

  quotient = number / divisor

  // `mul_add` rounds only once, so this has the sign of the exact difference. It keeps that sign
  // even if it's too small for a float, and `< 0.0` would miss the -0.0 that it then becomes.
  excess = quotient.mul_add(divisor, -number)
  is_short = excess.ordered_bits() < 0.0.ordered_bits()
  if is_short { quotient.nextafter(F64.infinity()) } else { quotient }
}

// Returns the smallest float that's at least the exact product.
pub fn multiply_up(number: F64, factor: F64) -> F64 {
  spec nearest = number * factor
  claim identical(result, nearest) or identical(result, nearest.nextafter(F64.infinity()))

  product = number * factor

  // This is the largest number whose exact product is at most `product`. Going by that, and not by
  // the sign of a difference, lets the prover see that a larger number never gives less.
  limit = -divide_up(0.0 - product, factor)
  if number > limit { product.nextafter(F64.infinity()) } else { product }
}

pub proof fn multiplying_up_keeps_order(small: F64, large: F64, factor: F64) {
  require small <= large, factor.is_finite(), factor > 0.0
  claim multiply_up(small, factor) <= multiply_up(large, factor)

  prove small * factor <= large * factor
}
