const infinity = F64.infinity()

test "the cutoff is the score at the rank, in whatever order they come" {
  scores = [7.0, 2.0, 9.0, 4.0, 1.0, 8.0, 3.0, 6.0, 5.0]
  expect cutoff_of(scores, 0.8) == Cutoff { score: 8.0, rank: 8, example_count: 9 }
  expect cutoff_of(scores, 0.81).score == 9.0
  expect cutoff_of(scores, 0.01).score == 1.0
}

test "tied scores each take a rank" {
  expect cutoff_of([1.0, 5.0, 1.0, 1.0], 0.6).score == 1.0
  expect cutoff_of([1.0, 5.0, 1.0, 1.0], 0.61).score == 5.0
}

test "90% takes nine examples" (count: u8) {
  cutoff = cutoff_of(List.filled(count, 1.0), 0.9)
  expect cutoff.has_too_few_examples() == (count < 9)
  expect cutoff.score == if count < 9 { infinity } else { 1.0 }
}

test "the examples that are needed are just enough" {
  coverage: Coverage = each(0.5, 0.97, 0.9999)
  needed = examples_needed(coverage) else panic("the coverage is below 1")
  expect not cutoff_of(List.filled(needed, 1.0), coverage).has_too_few_examples()
  expect cutoff_of(List.filled(needed - 1, 1.0), coverage).has_too_few_examples()
}

test "an infinite score is ranked like any other" {
  expect cutoff_of([infinity, -infinity, 0.0], 0.25).score == -infinity
  expect cutoff_of([infinity, -infinity, 0.0], 0.5).score == 0.0
  expect not cutoff_of([infinity, -infinity, 0.0], 0.75).has_too_few_examples()
}

test "a NaN is refused, even among too few examples" {
  expect cutoff_of([1.0, F64.nan()], 0.99) fails BadExample { index: 1, fault: :not_a_number }
}

test "the first NaN is the one that's named" {
  expect cutoff_of([1.0, F64.nan(), 2.0, F64.nan()], 0.5) fails BadExample { index: 1, .. }
}
