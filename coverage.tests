expect rank(0, 0.9) == 1
expect rank(9, 0.9) == 9
expect rank(10, 0.9) == 10
expect rank(100, 0.9) == 91
expect rank(100, 1) == 101

test "a rank is exact where floats are off by one" {
  expect (100.0 * 0.55).ceil() == 56.0
  expect rank(99, 0.55) == 55
}

test "the last decimal place counts" {
  expect rank(9, 0.900000000000000001) == 10
  expect rank(9, 0.000000000000000001) == 1
}

test "the largest count doesn't overflow" {
  expect rank(1 << 56, 1) == (1 << 56) + 1
  expect rank(1 << 56, 0.5) == (1 << 55) + 1
}

expect examples_needed(0.01) == 1
expect examples_needed(0.9) == 9
expect examples_needed(0.95) == 19
expect examples_needed(0.97) == 33
expect examples_needed(1) is none

expect read_coverage("0.95") == 0.95
expect read_coverage("1") == 1
expect read_coverage(each("0", "-0.5", "1.01", "95", "95%", "", "0.1234567890123456789")) is none

test "a coverage is read to its last decimal place, and never rounded" {
  expect read_coverage("0.900000000000000001") == 0.900000000000000001
  expect read_coverage("0.999999999999999999") == 0.999999999999999999
  expect read_coverage(each("1.000000000000000001", "0.9000000000000000001")) is none
}

test "every coverage reads back from its text" (coverage: Coverage) {
  expect read_coverage("{coverage}") == coverage
}
