expect rank(0, 0.9) == 1
expect rank(9, 0.9) == 9
expect rank(10, 0.9) == 10
expect rank(100, 0.9) == 91
expect rank(100, 1) == 101

test "a rank is exact where floats are off by one" {
  expect (100.0 * 0.55).ceil() == 56.0
  expect rank(99, 0.55) == 55
}

test "the last decimal place counts" {
  expect rank(9, 0.900000000000000001) == 10
  expect rank(9, 0.000000000000000001) == 1
}

test "the largest count doesn't overflow" {
  expect rank(1 << 56, 1) == (1 << 56) + 1
  expect rank(1 << 56, 0.5) == (1 << 55) + 1
}

test "separate ends take an exact rank, though half of a coverage has a 19th decimal place" {
  expect rank(9, 0.8, :separate_ends) == 9
  expect rank(9, 0.800000000000000001, :separate_ends) == 10
  expect rank(1, 0.000000000000000001, :separate_ends) == 2
  expect rank(1_999_999_999_999_999, 0.998999999999999999, :separate_ends) == 1_999_000_000_000_000
  expect rank(1 << 56, 1, :separate_ends) == (1 << 56) + 1
}

test "a one-sided bound takes the same rank as a symmetric range" (count: u16, coverage: Coverage) {
  expect rank(count, coverage, each(:upper_bound, :lower_bound)) == rank(count, coverage)
}

expect examples_needed(0.01) == 1
expect examples_needed(0.9) == 9
expect examples_needed(0.95) == 19
expect examples_needed(0.97) == 33
expect examples_needed(1) is none

expect examples_needed(0.9, each(:upper_bound, :lower_bound)) == 9
expect examples_needed(0.9, :separate_ends) == 19
expect examples_needed(0.95, :separate_ends) == 39
expect examples_needed(0.999999999999999999, :separate_ends) == 1_999_999_999_999_999_999
expect examples_needed(1, each(Shape.all)) is none

expect read_coverage("0.95") == 0.95
expect read_coverage("1") == 1
expect read_coverage(each("0", "-0.5", "1.01", "95", "95%", "", "0.1234567890123456789")) is none

test "a coverage is read to its last decimal place, and never rounded" {
  expect read_coverage("0.900000000000000001") == 0.900000000000000001
  expect read_coverage("0.999999999999999999") == 0.999999999999999999
  expect read_coverage(each("1.000000000000000001", "0.9000000000000000001")) is none
}

test "every coverage reads back from its text" (coverage: Coverage) {
  expect read_coverage("{coverage}") == coverage
}
