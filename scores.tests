// Tests how errors and scores are rounded, and that rounding never loses a tie with the cutoff.
import random
import ./helpers { example }

// Returns the range for a prediction whose outcome is already held out, and so ties with the
// cutoff. Three copies are enough for every shape at 50%, and one is for a symmetric range.
fn range_for_repeat(
  prediction: F64,
  outcome: F64,
  spread: F64? = none,
  shape: Shape = :symmetric,
  copies: Size = 3,
) -> Range {
  examples = List.filled(copies, example(prediction, outcome, spread: spread))
  RangePredictor.calibrate(examples, 0.5, :pooled, shape).predict(prediction, "", spread)
}

test "a tie with the cutoff is covered where plain subtraction would lose it" {
  expect 0.2 + (0.9 - 0.2) < 0.9
  expect range_for_repeat(0.2, 0.9, copies: 1).has(0.9)
}

test "a tie is covered in every shape, for numbers with one decimal place" {
  shape = each(Shape.all)
  tenths = List.filled_by(201, i => F64(i - 100) / 10.0)
  for prediction in tenths {
    for outcome in tenths {
      expect range_for_repeat(prediction, outcome, none, shape).has(outcome)
    }
  }
}

test "a tie is covered for any finite numbers" (prediction: F64, outcome: F64) {
  if prediction.is_finite() and outcome.is_finite() {
    expect range_for_repeat(prediction, outcome, copies: 1).has(outcome)
  } else {
    expect range_for_repeat(prediction, outcome, copies: 1) fails BadExample { index: 0, .. }
  }
}

test "a tie is covered where dividing and multiplying back would lose it" {
  (outcome, shape) =
    each((1.0, Shape.symmetric), (1.0, Shape.upper_bound), (-1.0, Shape.lower_bound))
  predictor = RangePredictor.calibrate([example(0.0, outcome, spread: 49.0)], 0.5, :pooled, shape)
  range = predictor.predict(0.0, spread: 49.0)
  expect range.has(outcome) and not range.has(outcome * 1.000000000001)
}

test "whole numbers whose scores are equal tie, whatever their predictions and spreads" {
  for spread in 1..=60 {
    predictor = RangePredictor.calibrate([example(1000.0, 1003.0, spread: 3.0 * F64(spread))], 0.5)
    for error in 1..=60 {
      range = predictor.predict(0.0, spread: F64(error * spread))
      expect range.has(F64(error)) and range.has(F64(-error))
    }
  }
}

test "a tie is covered at every scale of error and of spread" {
  var rng = random.new(1)
  shape = each(Shape.all)
  for exponent in -1074..=1023 {
    prediction = (2.0 * rng.float() - 1.0).ldexp(exponent)
    outcome = (2.0 * rng.float() - 1.0).ldexp(exponent - rng.below(4))
    for spread_exponent in [exponent, 0, rng.below(2098) - 1074] {
      spread = (1.0 + rng.float()).ldexp(spread_exponent)
      expect range_for_repeat(prediction, outcome, spread, shape).has(outcome)
    }
  }
}

test "a tie is covered where an error, a score or a margin overflows or underflows" {
  extremes = [F64.max_value(), -F64.max_value(), F64.from_bits(1), -0.0, 1.0, 1e16, -1e16]
  shape = each(Shape.all)
  spreads: List<F64?> = [none, F64.from_bits(1), 1e-300, 0.3, 49.0, 1e300, F64.max_value()]
  for spread in spreads {
    for prediction in extremes {
      for outcome in extremes {
        expect range_for_repeat(prediction, outcome, spread, shape).has(outcome)
      }
    }
  }
}

test "a spread of 1 gives the same range as none" (prediction: i16, outcome: i16, shape: Shape) {
  expect range_for_repeat(F64(prediction) / 10.0, F64(outcome) / 10.0, 1.0, shape)
    == range_for_repeat(F64(prediction) / 10.0, F64(outcome) / 10.0, none, shape)
}

fn error_of(prediction: F64, outcome: F64) -> F64 {
  RangePredictor.calibrate([example(prediction, outcome)], 0.5).cutoff().score
}

test "an error that's rounded up grows by just one float" {
  expect 0.9 - 0.2 == 0.7
  expect error_of(0.2, 0.9) == 0.7000000000000001
  expect error_of(-0.2, -0.9) == 0.7000000000000001
}

test "an error is only rounded up if it has to be, at every scale of float" {
  var rng = random.new(1), rounded_up = 0
  for exponent in -1074..=1023 {
    for _ in 0..20 {
      scale = 2.0.pow(F64(exponent))
      prediction = (2.0 * rng.float() - 1.0) * scale
      outcome = (2.0 * rng.float() - 1.0) * scale / 2.0.powi(rng.below(4))
      distance = max(prediction, outcome) - min(prediction, outcome)
      falls_short = outcome < prediction - distance or prediction + distance < outcome
      expect error_of(prediction, outcome).bits() == distance.bits() + u64(Int(falls_short))
      rounded_up += Int(falls_short)
    }
  }

  expect rounded_up > 1000
}

test "an error that's too large for a float is infinite" {
  expect error_of(-F64.max_value(), F64.max_value()) == F64.infinity()
}
