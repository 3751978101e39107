test "each fault has its own words" {
  expect Fault.all.map(fault => fault.text())
    == ["a number is NaN", "a prediction or an outcome is infinite", "the true label has no weight"]
}

test "a bad example is printed with its index and its fault" {
  expect "{BadExample { index: 1, fault: :not_a_number }}"
    == "in the example at index 1, a number is NaN"
}
