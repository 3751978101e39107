test "each fault has its own words" {
  expect Fault.all.map(fault => fault.text()) == [
    "a number is NaN",
    "a prediction or an outcome is infinite",
    "the true label has no weight",
    "a spread is zero, negative or infinite",
    "there's no spread, but earlier examples had one",
    "there's a spread, but earlier examples had none",
  ]
}

test "a bad example is printed with its index and its fault" {
  expect "{BadExample { index: 1, fault: :not_a_number }}"
    == "in the example at index 1, a number is NaN"
}
