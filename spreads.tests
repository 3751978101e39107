import ./helpers { example }

// Their scores are 1, 0.5, 2 and 1.5.
fn houses() -> List<NumberExample> {
  [
    example(100.0, 110.0, spread: 10.0),
    example(200.0, 190.0, spread: 20.0),
    example(400.0, 480.0, spread: 40.0),
    example(80.0, 68.0, spread: 8.0),
  ]
}

const no_spread = example(1.0, 2.0)

test "a margin is the cutoff times the prediction's own spread" {
  predictor = RangePredictor.calibrate(houses(), 0.6)
  expect predictor.cutoff().score == 1.5
  expect predictor.predict(1000.0, spread: 100.0) == Range { low: 850.0, high: 1150.0 }
  expect predictor.predict(20.0, spread: 2.0) == Range { low: 17.0, high: 23.0 }
  expect RangePredictor.calibrate(houses(), 0.8).predict(1000.0, spread: 100.0)
    == Range { low: 800.0, high: 1200.0 }
  expect RangePredictor.calibrate(houses(), 0.81).predict(1000.0, spread: 100.0).is_unbounded()
}

test "a one-sided bound takes a spread, even if its cutoff is negative" {
  upper = RangePredictor.calibrate(houses(), 0.4, shape: :upper_bound)
  expect "{upper.predict(1000.0, spread: 100.0)}" == "-Infinity to 950"

  lower = RangePredictor.calibrate(houses(), 0.8, shape: :lower_bound)
  expect "{lower.predict(1000.0, spread: 100.0)}" == "850 to Infinity"
}

test "groups, spreads and separate ends work together" {
  examples = [
    example(10.0, 8.0, "city", spread: 2.0),
    example(10.0, 14.0, "city", spread: 4.0),
    example(10.0, 13.0, "city", spread: 1.0),
    example(10.0, 90.0, "country", spread: 1.0),
  ]
  grouped = RangePredictor.calibrate(examples, 0.5, :per_group, :separate_ends)
  expect grouped.predict(100.0, "city", 10.0) == Range { low: 90.0, high: 130.0 }
  expect grouped.predict(100.0, "country", 10.0).is_unbounded()

  pooled = RangePredictor.calibrate(examples, 0.5, :pooled, :separate_ends)
  expect pooled.predict(100.0, each("city", "country"), 10.0) == Range { low: 90.0, high: 900.0 }
}

test "an audit goes by each example's own spread" {
  later = [
    example(100.0, 110.0, spread: 10.0),
    example(100.0, 110.0, spread: 2.0),
    example(100.0, 90.0, spread: 4.0),
  ]
  expect RangePredictor.calibrate(houses(), 0.6).audit(later).overall
    == Tally { example_count: 3, covered: 1, total_size: 48.0, below: 1, above: 1 }
}

test "a failure names the first bad example, and its spread's fault last" {
  nan = F64.nan()
  expect RangePredictor.calibrate(
    [
      example(1.0, 2.0, spread: 1.0),
      example(1.0, 2.0, spread: 0.0),
      example(nan, 2.0, spread: 1.0),
    ],
    0.5,
  ) fails BadExample { index: 1, fault: :bad_spread }

  (bad, fault) = each(
    (example(1.0, F64.infinity(), spread: -1.0), Fault.infinite),
    (example(nan, 2.0, spread: -1.0), Fault.not_a_number),
    (example(1.0, 2.0, spread: nan), Fault.not_a_number),
  )
  expected = BadExample { index: 0, fault }
  expect RangePredictor.calibrate([bad], 0.5) fails expected
  expect RangePredictor.calibrate(houses(), 0.6).audit([bad]) fails expected
}

test "a prediction's spread has to be positive and finite" {
  predictor = RangePredictor.calibrate(houses(), 0.6)
  spread = each(-1.0, 0.0, -0.0, F64.infinity(), -F64.infinity())
  expect predictor.predict(1000.0, "", spread) fails :bad_spread
  expect predictor.predict(F64.infinity(), "", spread) fails :infinite
  expect predictor.predict(1000.0, "", F64.nan()) fails :not_a_number
}

test "held-out examples can't mix spreads with none, even in different groups" {
  other = NumberExample { ..no_spread, group: "other" }
  grouping = each(Grouping.all)
  expect RangePredictor.calibrate(houses() + [other], 0.5, grouping) fails BadExample {
    index: 4,
    fault: :missing_spread,
  }

  expect RangePredictor.calibrate([other] + houses(), 0.5, grouping) fails BadExample {
    index: 1,
    fault: :unexpected_spread,
  }
}

test "predictions and audits have to match the held-out examples, even if those were too few" {
  coverage: Coverage = each(0.6, 0.99)
  scaled = RangePredictor.calibrate(houses(), coverage)
  expect scaled.predict(1000.0) fails :missing_spread
  expect scaled.audit([no_spread]) fails BadExample { index: 0, fault: :missing_spread }

  plain = RangePredictor.calibrate(List.filled(9, no_spread), coverage)
  expect plain.predict(40.0, spread: 2.0) fails :unexpected_spread
  expect plain.predict(40.0, spread: -2.0) fails :bad_spread
  expect plain.audit(houses()) fails BadExample { index: 0, fault: :unexpected_spread }
}

test "with no held-out examples, a range is unbounded either way, but an audit can't mix" {
  predictor = RangePredictor.calibrate([], 0.5)
  expect predictor.predict(1.0).is_unbounded() and predictor.predict(1.0, "", 2.0).is_unbounded()
  expect predictor.audit(houses()).overall.covered == 4
  expect predictor.audit(houses() + [no_spread]) fails BadExample {
    index: 4,
    fault: :missing_spread,
  }
}
