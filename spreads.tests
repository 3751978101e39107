import ./helpers { example, houses }

test "a margin is the cutoff times the prediction's own spread" {
  predictor = RangePredictor.calibrate(houses(), 0.6)
  expect predictor.cutoff().score == 1.5
  expect predictor.predict(1000.0, spread: 100.0) == Range { low: 850.0, high: 1150.0 }
  expect predictor.predict(20.0, spread: 2.0) == Range { low: 17.0, high: 23.0 }
  expect RangePredictor.calibrate(houses(), 0.8).predict(1000.0, spread: 100.0)
    == Range { low: 800.0, high: 1200.0 }
  expect RangePredictor.calibrate(houses(), 0.81).predict(1000.0, spread: 100.0).is_unbounded()
}

test "a one-sided bound takes a spread, even if its cutoff is negative" {
  upper = RangePredictor.calibrate(houses(), 0.4, shape: :upper_bound)
  expect "{upper.predict(1000.0, spread: 100.0)}" == "-Infinity to 950"

  lower = RangePredictor.calibrate(houses(), 0.8, shape: :lower_bound)
  expect "{lower.predict(1000.0, spread: 100.0)}" == "850 to Infinity"
}

test "groups, spreads and separate ends work together" {
  examples = [
    example(10.0, 8.0, "city", spread: 2.0),
    example(10.0, 14.0, "city", spread: 4.0),
    example(10.0, 13.0, "city", spread: 1.0),
    example(10.0, 90.0, "country", spread: 1.0),
  ]
  grouped = RangePredictor.calibrate(examples, 0.5, :per_group, :separate_ends)
  expect grouped.predict(100.0, "city", 10.0) == Range { low: 90.0, high: 130.0 }
  expect grouped.predict(100.0, "country", 10.0).is_unbounded()

  pooled = RangePredictor.calibrate(examples, 0.5, :pooled, :separate_ends)
  expect pooled.predict(100.0, each("city", "country"), 10.0) == Range { low: 90.0, high: 900.0 }
}

test "an audit goes by each example's own spread" {
  later = [
    example(100.0, 110.0, spread: 10.0),
    example(100.0, 110.0, spread: 2.0),
    example(100.0, 90.0, spread: 4.0),
  ]
  expect RangePredictor.calibrate(houses(), 0.6).audit(later).overall
    == Tally { example_count: 3, covered: 1, total_size: 48.0, below: 1, above: 1 }
}
