// Why a larger count never becomes a smaller float.

part of nearest_float

pub proof fn floats_keep_order(small: Count, large: Count) {
  require small <= large
  claim to_float(small) <= to_float(large)

  if small >= 0 {
    magnitudes_keep_order(small, large)
  } else if large < 0 {
    magnitudes_keep_order(-large, -small)
  } else {
    magnitudes_keep_order(0, -small)
    magnitudes_keep_order(0, large)
  }
}

proof fn magnitudes_keep_order(small: Count, large: Count) {
  require 0 <= small <= large
  claim magnitude_to_float(small) <= magnitude_to_float(large)

  if large > max_small_count {
    first = divide_to_odd(max(small, max_small_count))
    second = divide_to_odd(large)
    mixed_numbers_keep_order(
      Int(first / max_exact),
      Int(first % max_exact),
      Int(second / max_exact),
      Int(second % max_exact),
    )
    if small <= max_small_count {
      // The two ways of dividing meet at 2^33, which is 4 × 2^31.
      mixed_numbers_keep_order(4, 0, Int(second / max_exact), Int(second % max_exact))
      prove magnitude_to_float(small) <= 8589934592.0
    } else {
      low = mixed_number(Int(first / max_exact), Int(first % max_exact))
      high = mixed_number(Int(second / max_exact), Int(second % max_exact))
      scaling_keeps_order(low, high)
    }
  }
}

proof fn mixed_numbers_keep_order(whole: Int, part: Int, next_whole: Int, next_part: Int) {
  require 0 <= whole <= next_whole <= max_exact, 0 <= part < max_exact, 0 <= next_part < max_exact
  require whole < next_whole or part <= next_part
  claim mixed_number(whole, part) <= mixed_number(next_whole, next_part)

  if whole < next_whole {
    prove F64(whole) + 1.0 <= F64(next_whole)
    prove mixed_number(whole, part) <= F64(next_whole)
    prove F64(next_whole) <= mixed_number(next_whole, next_part)
  }
}

proof fn scaling_keeps_order(small: F64, large: F64) {
  require small <= large
  claim small * rescale <= large * rescale
}
