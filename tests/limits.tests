// The limits that README.md warns of, with only what a user can call.
import conformal {
  LabelExample, LabelPredictor, NumberExample, RangePredictor, StepChoice, read_step,
}
import ../helpers { example }

test "float noise may cost a whole step in dollars, but not in whole cents" {
  dollars = [example(19.99, 20.09)]
  expect "{RangePredictor.calibrate(dollars, 0.5, step: 0.01).predict(5.0)}" == "4.89 to 5.11"

  cents = [example(1999.0, 2009.0)]
  expect "{RangePredictor.calibrate(cents, 0.5, step: 1).predict(500.0)}" == "490 to 510"
}

test "errors that are equal as decimals needn't tie as floats" {
  smaller = example(0.0, 0.7)
  larger = example(0.2, 0.9)
  expect not RangePredictor.calibrate([smaller], 0.5).predict(0.2).has(0.9)
  expect RangePredictor.calibrate([larger], 0.5).predict(0.0).has(0.7)
}

test "an outcome that's as far off as a held-out one may miss from another prediction" {
  predictor = RangePredictor.calibrate([example(0.1, 1.1)], 0.5)
  expect predictor.predict(0.1).has(1.1)
  expect "{predictor.predict(1.1)}" == "0.10000000000000009 to 2.1"
}

test "the number of weights isn't checked against the held-out examples" {
  predictor = LabelPredictor.calibrate([LabelExample { weights: [0.6, 0.3, 0.1], label: 1 }], 0.5)
  expect predictor.predict([0.1, 0.6, 0.3, 0.0]) == [1, 2]
}

test "an end with more digits than a float holds may not print as its multiple" {
  examples = [example(0.0, 0.1)]
  high = RangePredictor.calibrate(examples, 0.5, step: 0.25).predict(1e15).high
  expect high == 1000000000000000.25 and "{high}" == "1000000000000000.2"
}

fn tried_step(text: Str) -> StepChoice { try read_step(text) }

test "a refusal that's thrown away, by `else none` or by `try`, means no step" {
  held_out = [example(30.0, 33.75)]
  by_else = RangePredictor.calibrate(held_out, 0.5, step: read_step("1,000") else none)
  by_try = RangePredictor.calibrate(held_out, 0.5, step: tried_step("1,000"))
  expect "{by_else.predict(45.5)}" == "41.75 to 49.25"
  expect "{by_try.predict(45.5)}" == "41.75 to 49.25"
}
