// The laws only speak of calls that succeed, so these check that odd input gets that far.
import ./helpers { example, predicted_at }

test "the laws of higher coverage hold with ties, and across the step to too few examples" {
  higher: Coverage = each(0.5, 0.75, 0.76, 1)
  grouping = each(Grouping.all)
  numbers = predicted_at(0.2, [0.9, -1e308, 0.9])
  expect higher_coverage_never_shrinks_a_range(numbers, 0.5, higher, grouping, 1e308, "")

  labels = [1, 0, 1].map(label => LabelExample { weights: [0.0, 1.0], label })
  expect higher_coverage_never_removes_a_label(labels, 0.5, higher, grouping, [1.0, -0.0], "")
}

test "a coverage of 1 always has too few examples" (count: u8, grouping: Grouping) {
  numbers = List.filled(count, example(1.0, 1.0))
  expect too_few_examples_give_an_unbounded_range(numbers, 1, grouping, 1.0, "").is_unbounded()

  labels = List.filled(count, LabelExample { weights: [1.0, 0.0], label: 0 })
  expect too_few_examples_give_every_label(labels, 1, grouping, [1.0, 0.0], "") == [0, 1]
}

test "an outcome is missed once enough errors are too small to reach it" {
  examples = predicted_at(0.0, [1.0, 2.0, 3.0])
  expect only_an_outlier_misses_its_range(examples, 0.5, :pooled, 10.0, 8.0, "")
  expect not only_an_outlier_misses_its_range(examples, 0.5, :pooled, 10.0, 7.9, "")
}

test "a label is left out once enough true labels had more weight" {
  examples = [0.9, 0.6, 0.3].map(weight => LabelExample { weights: [weight], label: 0 })
  expect only_an_outlier_misses_its_set(examples, 0.5, :pooled, [0.6, 0.4], 0, "")
  expect not only_an_outlier_misses_its_set(examples, 0.5, :pooled, [0.6, 0.4], 1, "")
}

test "a cutoff is no wider than the error at its rank" {
  examples = predicted_at(0.0, [1.0, -2.0, 3.0])
  expect no_narrower_margin_would_do(examples, 0.5, :pooled, 1.9, "").cutoff().score == 2.0
}

// Their scores are -1, 1 and 3 for an upper end.
fn scaled_examples(group: Str) -> List<NumberExample> {
  [
    example(0.0, -2.0, group, spread: 2.0),
    example(0.0, 4.0, group, spread: 4.0),
    example(0.0, 3.0, group, spread: 1.0),
  ]
}

test "the laws of a range hold in every shape, with spreads" {
  shape = each(Shape.all)
  own = scaled_examples("a")
  all = own + scaled_examples("b")
  expect higher_coverage_never_shrinks_a_range(
    all,
    0.1,
    each(0.5, 1),
    :pooled,
    1e308,
    "",
    shape,
    1e308,
  )
  expect too_few_examples_give_an_unbounded_range(own, 0.76, :pooled, 1.0, "", shape, 0.1)
    .is_unbounded()
  expect other_groups_never_change_a_range(own, all, 0.5, 3.0, "a", shape, 0.1)
  expect not other_groups_never_change_a_range(own, all, 0.5, 3.0, "b", shape, 0.1)
  expect only_an_outlier_misses_its_range(own, 0.5, :pooled, 0.0, 31.0, "", shape, 10.0)
    == (shape == :lower_bound)
}

test "the laws of a range hold in every shape, with a step" {
  shape = each(Shape.all)
  step: Step = each(0.000001, 0.3, 1_000_000_000)
  own = scaled_examples("a")
  all = own + scaled_examples("b")
  expect higher_coverage_never_shrinks_a_range(all, 0.1, 0.5, :pooled, 0.7, "", shape, 0.1, step)
  expect too_few_examples_give_an_unbounded_range(own, 0.76, :pooled, 1.0, "", shape, 0.1, step)
    .is_unbounded()
  expect other_groups_never_change_a_range(own, all, 0.5, 3.0, "a", shape, 0.1, step)
  expect enough_left_out_outcomes_are_covered(all, 0.5, :pooled, "", shape, step) >= 3
}

test "the law of mean sizes holds in every shape, from a negative cutoff to too few examples" {
  own = scaled_examples("a")
  (tight, loose) =
    higher_coverage_never_lowers_a_mean_size(own, 0.1, 1, :per_group, each(Shape.all), own, 0.3)
  expect tight.overall.total_size.is_finite() and loose.overall.total_size == F64.infinity()
}

test "a step moves each end outward, and no cutoff" {
  own = scaled_examples("")
  expect a_step_moves_each_end_to_the_next_multiple(
    own,
    0.5,
    :pooled,
    0.25,
    "",
    :separate_ends,
    0.5,
    0.2,
  ) == (Range { low: -0.25, high: 1.75 }, Range { low: -0.4, high: 1.8 })
  expect a_step_never_changes_a_cutoff(own, each(0.5, 1), :pooled, "", each(Shape.all), 0.2)
}

test "with no ties, each shape misses just as many left-out outcomes as it may" {
  examples = List.filled_by(10, i => example(0.0, F64(i), spread: 49.0))
  expect few_left_out_outcomes_miss(examples, 0.6, :pooled, "", :symmetric) == (10, 0, 4)
  expect few_left_out_outcomes_miss(examples, 0.6, :pooled, "", :upper_bound) == (10, 0, 4)
  expect few_left_out_outcomes_miss(examples, 0.6, :pooled, "", :lower_bound) == (10, 4, 0)
  expect few_left_out_outcomes_miss(examples, 0.6, :pooled, "", :separate_ends) == (10, 2, 2)
  expect enough_left_out_outcomes_are_covered(examples, 0.6, :pooled, "", each(Shape.all)) == 6
}

test "another group's examples only change that group's answers" {
  numbers = ["a", "b"].map(group => example(0.0, 1.0, group))
  expect other_groups_never_change_a_range(numbers[..1], numbers, 0.5, 3.0, "a")
  expect not other_groups_never_change_a_range(numbers[..1], numbers, 0.5, 3.0, "b")

  labels = ["a", "b"].map(group => LabelExample { weights: [0.9, 0.1], label: 0, group })
  expect other_groups_never_change_a_set(labels[..1], labels, 0.5, [0.9, 0.1], 1, "a")
  expect not other_groups_never_change_a_set(labels[..1], labels, 0.5, [0.9, 0.1], 1, "b")
}

test "with no ties, just enough left-out labels are covered, and with ties there may be more" {
  day = [0.9, 0.6, 0.3, 0.1].map(weight => LabelExample {
    weights: [weight],
    label: 0,
    group: "day",
  })

  night = List.filled(4, LabelExample { weights: [0.2], label: 0, group: "night" })
  expect enough_left_out_labels_are_covered(day + night, 0.5, :per_group, "day") == 2
  expect enough_left_out_labels_are_covered(day + night, 0.51, :per_group, "day") == 3
  expect enough_left_out_labels_are_covered(day + night, 0.5, :per_group, "night") == 4
  expect enough_left_out_labels_are_covered(day + night, 0.5, :pooled, "") == 7
}

test "just enough left-out outcomes are covered, and a tie that rounds isn't lost" {
  city = predicted_at(0.0, [1.0, -2.0, 3.0, -4.0], "city")
  country = List.filled(4, example(0.2, 0.9, "country"))
  expect enough_left_out_outcomes_are_covered(city + country, 0.5, :per_group, "city") == 2
  expect enough_left_out_outcomes_are_covered(city + country, 0.51, :per_group, "city") == 3
  expect enough_left_out_outcomes_are_covered(city + country, 0.5, :per_group, "country") == 4
  expect enough_left_out_outcomes_are_covered(city + country, 0.75, :pooled, "") == 6
}

test "an audit's counts add up, and a forgotten spread gets no answer" {
  shape = each(Shape.all)
  scaled = scaled_examples("")
  plain = [example(0.0, 1.0)]
  predictor = RangePredictor.calibrate(scaled, 0.1, :pooled, shape)
  tally = predictor.audit(scaled).overall
  expect tally.covered + tally.below + tally.above == 3
  a_range_predictor_never_panics(predictor, scaled, F64.max_value(), "", F64.max_value())

  expect a_forgotten_spread_never_gets_a_range(scaled, 0.5, :pooled, 0.0, "", shape, 1.0).has(1.0)
  expect a_forgotten_spread_never_gets_a_range(
    scaled,
    0.5,
    :pooled,
    0.0,
    "",
    shape,
    none,
  ) fails :missing_spread
  expect a_forgotten_spread_never_gets_an_audit(scaled, 0.5, :pooled, shape, scaled).overall.covered
    == if shape == :separate_ends { 3 } else { 2 }
  expect a_forgotten_spread_never_gets_an_audit(
    scaled,
    0.5,
    :pooled,
    shape,
    plain,
  ) fails conformal.BadExample { index: 0, fault: :missing_spread }
}

test "the largest numbers that the law allows get a range, and bad ones get a failure" {
  examples = [example(-1e59, 1e59)]
  ranges_never_panic(examples, 0.5, :per_group, examples, F64.max_value(), "")

  bad = [example(F64.infinity(), F64.nan())]
  expect ranges_never_panic(bad, 0.5, :pooled, [], 0.0, "") fails conformal.BadExample {
    index: 0,
    ..,
  }
}

test "infinite weights and scores are answered, and so are no weights at all" {
  weights: List<F64> = [F64.infinity(), -F64.infinity()]
  examples = [0, 1].map(label => LabelExample { weights, label })
  sets_never_panic(examples, 0.5, :pooled, examples, weights[..each(0..=2)], "")
  cutoffs_never_panic(weights, 0.5)
}
