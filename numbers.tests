import ./helpers { example, houses, predicted_at }

const no_spread = example(1.0, 2.0)

test "numbers that aren't finite are refused" {
  expect RangePredictor.calibrate(predicted_at(100.0, [101.0, F64.nan()]), 0.5) fails BadExample {
    index: 1,
    fault: :not_a_number,
  }

  expect RangePredictor.calibrate([example(F64.infinity(), 1.0)], 0.5) fails BadExample {
    index: 0,
    fault: :infinite,
  }

  predictor = RangePredictor.calibrate(predicted_at(100.0, [101.0]), 0.5)
  expect predictor.predict(F64.nan()) fails :not_a_number
  expect predictor.predict(-F64.infinity()) fails :infinite
}

test "a failure names the first bad example, and its prediction's fault before its outcome's" {
  (prediction, outcome, fault) = each(
    (F64.nan(), F64.infinity(), Fault.not_a_number),
    (-F64.infinity(), F64.nan(), Fault.infinite),
    (1.0, F64.infinity(), Fault.infinite),
  )
  examples = predicted_at(100.0, [101.0])
    + [example(prediction, outcome)]
    + predicted_at(100.0, [102.0, F64.nan()])
  expected = BadExample { index: 1, fault }
  expect RangePredictor.calibrate(examples, 0.5, each(Grouping.all)) fails expected
  expect RangePredictor.calibrate([], 0.5).audit(examples) fails expected
}

test "a failure names the first bad example, and its spread's fault last" {
  nan = F64.nan()
  expect RangePredictor.calibrate(
    [
      example(1.0, 2.0, spread: 1.0),
      example(1.0, 2.0, spread: 0.0),
      example(nan, 2.0, spread: 1.0),
    ],
    0.5,
  ) fails BadExample { index: 1, fault: :bad_spread }

  (bad, fault) = each(
    (example(1.0, F64.infinity(), spread: -1.0), Fault.infinite),
    (example(nan, 2.0, spread: -1.0), Fault.not_a_number),
    (example(1.0, 2.0, spread: nan), Fault.not_a_number),
  )
  expected = BadExample { index: 0, fault }
  expect RangePredictor.calibrate([bad], 0.5) fails expected
  expect RangePredictor.calibrate(houses(), 0.6).audit([bad]) fails expected
}

test "a prediction's spread has to be positive and finite" {
  predictor = RangePredictor.calibrate(houses(), 0.6)
  spread = each(-1.0, 0.0, -0.0, F64.infinity(), -F64.infinity())
  expect predictor.predict(1000.0, "", spread) fails :bad_spread
  expect predictor.predict(F64.infinity(), "", spread) fails :infinite
  expect predictor.predict(1000.0, "", F64.nan()) fails :not_a_number
}

test "held-out examples can't mix spreads with none, even in different groups" {
  other = NumberExample { ..no_spread, group: "other" }
  grouping = each(Grouping.all)
  expect RangePredictor.calibrate(houses() + [other], 0.5, grouping) fails BadExample {
    index: 4,
    fault: :missing_spread,
  }

  expect RangePredictor.calibrate([other] + houses(), 0.5, grouping) fails BadExample {
    index: 1,
    fault: :unexpected_spread,
  }
}

test "predictions and audits have to match the held-out examples, even if those were too few" {
  coverage: Coverage = each(0.6, 0.99)
  scaled = RangePredictor.calibrate(houses(), coverage)
  expect scaled.predict(1000.0) fails :missing_spread
  expect scaled.audit([no_spread]) fails BadExample { index: 0, fault: :missing_spread }

  plain = RangePredictor.calibrate(List.filled(9, no_spread), coverage)
  expect plain.predict(40.0, spread: 2.0) fails :unexpected_spread
  expect plain.predict(40.0, spread: -2.0) fails :bad_spread
  expect plain.audit(houses()) fails BadExample { index: 0, fault: :unexpected_spread }
}

test "with no held-out examples, a range is unbounded either way, but an audit can't mix" {
  predictor = RangePredictor.calibrate([], 0.5)
  expect predictor.predict(1.0).is_unbounded() and predictor.predict(1.0, "", 2.0).is_unbounded()
  expect predictor.audit(houses()).overall.covered == 4
  expect predictor.audit(houses() + [no_spread]) fails BadExample {
    index: 4,
    fault: :missing_spread,
  }
}

test "with no held-out examples, an audit that starts with no spread can't go on to one" {
  later = [example(1.0, 2.0), example(1.0, 2.0, spread: 3.0)]
  text = ("{RangePredictor.calibrate([], 0.5).audit(later).overall}") catch bad { "{bad}" }
  expect text == "in the example at index 1, there's a spread, but earlier examples had none"
}
