// The laws only speak of calls that succeed, so these check that odd input gets that far.

test "the laws of higher coverage hold with ties, and across the step to too few examples" {
  higher: Coverage = each(0.5, 0.75, 0.76, 1)
  grouping = each(Grouping.all)
  numbers = [0.9, -1e308, 0.9].map(outcome => NumberExample { prediction: 0.2, outcome })
  expect higher_coverage_never_shrinks_a_range(numbers, 0.5, higher, grouping, 1e308, "")

  labels = [1, 0, 1].map(label => LabelExample { weights: [0.0, 1.0], label })
  expect higher_coverage_never_removes_a_label(labels, 0.5, higher, grouping, [1.0, -0.0], "")
}

test "a coverage of 1 always has too few examples" (count: u8, grouping: Grouping) {
  numbers = List.filled(count, NumberExample { prediction: 1.0, outcome: 1.0 })
  expect too_few_examples_give_an_unbounded_range(numbers, 1, grouping, 1.0, "").is_unbounded()

  labels = List.filled(count, LabelExample { weights: [1.0, 0.0], label: 0 })
  expect too_few_examples_give_every_label(labels, 1, grouping, [1.0, 0.0], "") == [0, 1]
}
