import random

fn expect_as_written(count: Count) {
  written = "{count}e-6".to_float() else panic("it's a decimal")
  expect to_float(count).bits() == written.bits()
}

test "a count becomes the float that its decimal is read as" (count: Count) {
  expect_as_written(count)
}

test "so it does at every magnitude, on both sides of zero" {
  var rng = random.new(1)
  for bits in 0..=103 {
    for _ in 0..100 {
      count = (i128(rng.below(1 << 52)) * (1 << 52) + rng.below(1 << 52)) >> (104 - bits)
      expect_as_written(count)
      expect_as_written(-count)
    }
  }
}

test "so it does where the arithmetic changes, and at the largest count" {
  edge: i128 = each((1 << 33) * million, max_exact, (1 << 103) - 2)
  expect_as_written(edge + each(-2..=2))
}

test "a tie goes to even, and a millionth to either side isn't a tie" {
  for exponent in 47..=83 {
    half_gap = (i128(million) << exponent) >> 53
    for odd in [1, 3] {
      tie = (i128(million) << exponent) + odd * half_gap
      for count in [tie - 1, tie, tie + 1] { expect_as_written(count) }
    }
  }
}
