// How the multiples of a step lie among the floats.

part of multiples

proof fn multiples_keep_order(multiples: Multiples, small: StepCount, large: StepCount) {
  require small <= large
  claim multiples.nth(small) <= multiples.nth(large)

  floats_keep_order(i128(small) * multiples.step.units, i128(large) * multiples.step.units)
}

proof fn negatives_are_multiples(multiples: Multiples, number: F64) {
  claim if multiples.has(number) { multiples.has(-number) }

  prove every count: StepCount { multiples.nth(-count) == -multiples.nth(count) }
}
