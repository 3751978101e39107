import random
import ./helpers { example, predicted_at }

test "a range reaches as far as the error at the rank, on both sides" {
  examples = predicted_at(100.0, [103.0, 99.0, 96.0, 102.0])
  expect RangePredictor.calibrate(examples, 0.6).predict(10.0) == Range { low: 7.0, high: 13.0 }

  range = RangePredictor.calibrate(examples, 0.8).predict(10.0)
  expect "{range}" == "6 to 14" and range.width() == 8.0
  expect range.has(6.0) and range.has(14.0) and not range.has(14.001)
}

test "too few examples give an unbounded range" {
  range =
    RangePredictor.calibrate(predicted_at(100.0, List.filled(each(0..9), 101.0)), 0.9).predict(10.0)
  expect range.is_unbounded() and range.has(F64.max_value())
  expect "{range}" == "unbounded"
}

test "a range with just one infinite end isn't unbounded" {
  predictor = RangePredictor.calibrate(predicted_at(100.0, [1e308]), 0.5)
  above = predictor.predict(1e308)
  expect above == Range { low: 0.0, high: F64.infinity() }
  expect not above.is_unbounded() and "{above}" == "0 to Infinity"

  below = predictor.predict(-1e308)
  expect below == Range { low: -F64.infinity(), high: 0.0 }
  expect not below.is_unbounded() and "{below}" == "-Infinity to 0"
}

test "a perfect model gets a single point" {
  expect RangePredictor.calibrate(predicted_at(100.0, [100.0]), 0.5).predict(3.0)
    == Range { low: 3.0, high: 3.0 }
}

fn covers_its_own_repeat(prediction: F64, outcome: F64) -> Bool {
  predictor = RangePredictor.calibrate([example(prediction, outcome)], 0.5)
  predictor.predict(prediction).has(outcome)
}

test "a tie with the cutoff is covered where plain subtraction would lose it" {
  expect 0.2 + (0.9 - 0.2) < 0.9
  expect covers_its_own_repeat(0.2, 0.9)
}

test "a tie is covered for numbers with one decimal place" {
  for prediction in -100..=100 {
    for outcome in -100..=100 {
      expect covers_its_own_repeat(F64(prediction) / 10.0, F64(outcome) / 10.0)
    }
  }
}

test "a tie is covered for any finite numbers" (prediction: F64, outcome: F64) {
  if prediction.is_finite() and outcome.is_finite() {
    expect covers_its_own_repeat(prediction, outcome)
  } else {
    expect covers_its_own_repeat(prediction, outcome) fails BadExample { index: 0, .. }
  }
}

test "a tie is covered at the ends of the floats" {
  extremes = [F64.max_value(), -F64.max_value(), F64.from_bits(1), -0.0, 1.0, 1e16]
  expect covers_its_own_repeat(extremes[each(0..6)], extremes[each(0..6)])
}

test "errors that are equal as decimals needn't tie as floats" {
  smaller = example(0.0, 0.7)
  larger = example(0.2, 0.9)
  expect not RangePredictor.calibrate([smaller], 0.5).predict(0.2).has(0.9)
  expect RangePredictor.calibrate([larger], 0.5).predict(0.0).has(0.7)
}

fn error_of(prediction: F64, outcome: F64) -> F64 {
  RangePredictor.calibrate([example(prediction, outcome)], 0.5).cutoff().score
}

test "an error that's rounded up grows by just one float" {
  expect 0.9 - 0.2 == 0.7
  expect error_of(0.2, 0.9) == 0.7000000000000001
  expect error_of(-0.2, -0.9) == 0.7000000000000001
}

test "an error is only rounded up if it has to be, at every scale of float" {
  var rng = random.new(1), rounded_up = 0
  for exponent in -1074..=1023 {
    for _ in 0..20 {
      scale = 2.0.pow(F64(exponent))
      prediction = (2.0 * rng.float() - 1.0) * scale
      outcome = (2.0 * rng.float() - 1.0) * scale / 2.0.powi(rng.below(4))
      distance = max(prediction, outcome) - min(prediction, outcome)
      falls_short = outcome < prediction - distance or prediction + distance < outcome
      expect error_of(prediction, outcome).bits() == distance.bits() + u64(Int(falls_short))
      rounded_up += Int(falls_short)
    }
  }

  expect rounded_up > 1000
}

test "an error that's too large for a float is infinite" {
  expect error_of(-F64.max_value(), F64.max_value()) == F64.infinity()
}

test "numbers that aren't finite are refused" {
  expect RangePredictor.calibrate(predicted_at(100.0, [101.0, F64.nan()]), 0.5) fails BadExample {
    index: 1,
    fault: :not_a_number,
  }

  expect RangePredictor.calibrate([example(F64.infinity(), 1.0)], 0.5) fails BadExample {
    index: 0,
    fault: :infinite,
  }

  predictor = RangePredictor.calibrate(predicted_at(100.0, [101.0]), 0.5)
  expect predictor.predict(F64.nan()) fails :not_a_number
  expect predictor.predict(-F64.infinity()) fails :infinite
}

test "a failure names the first bad example, and its prediction's fault before its outcome's" {
  (prediction, outcome, fault) = each(
    (F64.nan(), F64.infinity(), Fault.not_a_number),
    (-F64.infinity(), F64.nan(), Fault.infinite),
    (1.0, F64.infinity(), Fault.infinite),
  )
  examples = predicted_at(100.0, [101.0])
    + [example(prediction, outcome)]
    + predicted_at(100.0, [102.0, F64.nan()])
  expected = BadExample { index: 1, fault }
  expect RangePredictor.calibrate(examples, 0.5, each(Grouping.all)) fails expected
  expect RangePredictor.calibrate([], 0.5).audit(examples) fails expected
}
