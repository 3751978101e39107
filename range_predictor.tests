import ./helpers { predicted_at }

test "a range reaches as far as the error at the rank, on both sides" {
  examples = predicted_at(100.0, [103.0, 99.0, 96.0, 102.0])
  expect RangePredictor.calibrate(examples, 0.6).predict(10.0) == Range { low: 7.0, high: 13.0 }

  range = RangePredictor.calibrate(examples, 0.8).predict(10.0)
  expect "{range}" == "6 to 14" and range.width() == 8.0
  expect range.has(6.0) and range.has(14.0) and not range.has(14.001)
}

test "too few examples give an unbounded range" {
  range =
    RangePredictor.calibrate(predicted_at(100.0, List.filled(each(0..9), 101.0)), 0.9).predict(10.0)
  expect range.is_unbounded() and range.has(F64.max_value())
  expect "{range}" == "unbounded"
}

test "a range with just one infinite end isn't unbounded" {
  predictor = RangePredictor.calibrate(predicted_at(100.0, [1e308]), 0.5)
  above = predictor.predict(1e308)
  expect above == Range { low: 0.0, high: F64.infinity() }
  expect not above.is_unbounded() and "{above}" == "0 to Infinity"

  below = predictor.predict(-1e308)
  expect below == Range { low: -F64.infinity(), high: 0.0 }
  expect not below.is_unbounded() and "{below}" == "-Infinity to 0"
}

test "a perfect model gets a single point" {
  expect RangePredictor.calibrate(predicted_at(100.0, [100.0]), 0.5).predict(3.0)
    == Range { low: 3.0, high: 3.0 }
}
