import random { Rng }

const infinity = F64.infinity()

// Returns the integers for which a finite number is digits × 2^exponent.
fn digits_and_exponent(number: F64) -> (i128, Int) {
  (fraction, exponent) = number.frexp()
  digits = fraction.ldexp(53).to_int() else panic("a float has 53 binary digits")
  (i128(digits), exponent - 53)
}

// Returns the sign of number × factor - other, worked out in integers. The factor is positive and
// finite, and at most one of the others is infinite.
fn compare_product(number: F64, factor: F64, other: F64) -> Int {
  if not other.is_finite() {
    return if other > 0.0 { -1 } else { 1 }
  }

  if not number.is_finite() {
    return if number > 0.0 { 1 } else { -1 }
  }

  (a, a_exponent) = digits_and_exponent(number)
  (b, b_exponent) = digits_and_exponent(factor)
  (c, c_exponent) = digits_and_exponent(other)

  // The product has 105 or 106 digits and c has 53, so a shift beyond these can't change the order.
  shift = (c_exponent - a_exponent - b_exponent).clamp(0, 60)
  difference = a * b - c * (1 << shift)
  if difference > 0 { 1 } else if difference < 0 { -1 } else { 0 }
}

fn expect_rounded_up(number: F64, spread: F64) {
  quotient = divide_up(number, spread)
  expect compare_product(quotient, spread, number) >= 0
  expect compare_product(quotient.nextafter(-infinity), spread, number) < 0

  product = multiply_up(number, spread)
  expect compare_product(number, spread, product) <= 0
  expect compare_product(number, spread, product.nextafter(-infinity)) > 0
}

// Half of these have few digits, so that exact results are common too.
fn number_near(exponent: Int, edit rng: Rng) -> F64 {
  fraction = if rng.chance(0.5) { rng.float() } else { F64(rng.below(8)) / 8.0 }
  (1.0 + fraction).ldexp(exponent)
}

test "an exact result isn't changed" {
  expect divide_up(12.0, 8.0) == 1.5 and divide_up(-12.0, 8.0) == -1.5
  expect multiply_up(1.5, 100.0) == 150.0 and multiply_up(-1.5, 100.0) == -150.0
}

test "a quotient that's multiplied back is never short" {
  expect 1.0 / 49.0 * 49.0 < 1.0
  expect multiply_up(divide_up(1.0, 49.0), 49.0) == 1.0000000000000002
}

test "an infinite number stays infinite" {
  spread = each(F64.from_bits(1), 1.0, F64.max_value())
  expect divide_up(infinity, spread) == infinity and multiply_up(infinity, spread) == infinity
}

test "each result is the smallest float that's enough, at every scale" {
  var rng = random.new(1)
  sign = each(1.0, -1.0)
  for exponent in -1074..=1023 {
    for other in [exponent, min(-exponent, 1023), -1, 0, 1, rng.below(2098) - 1074] {
      expect_rounded_up(sign * number_near(exponent, edit rng), number_near(other, edit rng))
    }
  }
}

test "each result is the smallest float that's enough, at the ends of the floats" {
  extremes = [F64.from_bits(1), F64.from_bits(3), F64.smallest_normal(), 0.5, 3.0, F64.max_value()]
  for number in extremes[..] + [0.0] {
    for spread in extremes {
      expect_rounded_up(number, spread)
      expect_rounded_up(-number, spread)
    }
  }
}
