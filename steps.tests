import ./helpers { example, predicted_at }

fn minutes(step: StepChoice, shape: Shape = :symmetric) -> RangePredictor {
  RangePredictor.calibrate(predicted_at(30.0, [33.75]), 0.5, :pooled, shape, step)
}

test "a step rounds a range's ends, and not its cutoff" {
  expect "{minutes(none).predict(45.0)}" == "41.25 to 48.75"
  expect "{minutes(1).predict(45.0)}" == "41 to 49"
  expect "{minutes(5).predict(45.0)}" == "40 to 50"
  expect "{minutes(0.25).predict(45.0)}" == "41.25 to 48.75"

  step: Step = each(1, 5, 0.25)
  expect minutes(step).cutoff() == minutes(none).cutoff() and minutes(step).cutoff().score == 3.75
}

test "cents print as they're written" {
  examples = [example(0.0, 0.048)]
  expect "{RangePredictor.calibrate(examples, 0.5, step: 0.01).predict(0.3)}" == "0.25 to 0.35"
}

test "an end of zero prints with no sign" {
  expect "{minutes(1).predict(-4.0)}" == "-8 to 0"
  expect "{minutes(1).predict(4.0)}" == "0 to 8"

  perfect = RangePredictor.calibrate(predicted_at(30.0, [30.0]), 0.5, step: 1)
  expect "{perfect.predict(-0.0)}" == "0 to 0"
}

test "an end moves outward even if the inner multiple is nearer, so no outcome is lost" {
  expect "{minutes(1).predict(45.5)}" == "41 to 50"
  expect "{minutes(1).predict(44.5)}" == "40 to 49"
  expect minutes(1000).predict(30.0).has(33.75)
}

test "ends that are both below zero move outward too" {
  predictor = RangePredictor.calibrate([example(0.0, 0.3)], 0.5, step: 0.25)
  expect "{predictor.predict(-1.1)}" == "-1.5 to -0.75"
}

test "a step works in every shape" {
  expect minutes(1, :upper_bound).predict(45.0) == Range { low: -F64.infinity(), high: 49.0 }
  expect minutes(1, :lower_bound).predict(44.5) == Range { low: 48.0, high: F64.infinity() }

  examples = predicted_at(30.0, [28.25, 31.0, 37.75])
  expect RangePredictor.calibrate(examples, 0.5, shape: :separate_ends, step: 1).predict(40.0)
    == Range { low: 38.0, high: 48.0 }
  expect RangePredictor.calibrate(examples, 0.6, shape: :separate_ends, step: 1)
    .predict(40.0)
    .is_unbounded()
}

test "a step works with spreads and groups" {
  examples = [example(100.0, 110.0, "city", spread: 8.0)]
  prices = RangePredictor.calibrate(examples, 0.5, :per_group, step: 1000)
  expect "{prices.predict(300_000.0, "city", 31_000.0)}" == "261000 to 339000"
  expect prices.predict(300_000.0, "country", 31_000.0).is_unbounded()
}

test "an audit counts and sizes the rounded ranges" {
  later = predicted_at(45.0, [40.0, 41.0, 49.0, 50.0])
  tally = minutes(1).audit(later).overall
  expect tally.below == 1 and tally.above == 1
  expect "{tally}" == "2 of 4 covered (50.0%), mean size 8.00"
}

test "a one-sided size runs from the prediction, which isn't rounded, to the rounded bound" {
  later = [example(44.5, 48.125)]
  expect "{minutes(1, :upper_bound).audit(later).overall}"
    == "1 of 1 covered (100.0%), mean size 4.50"
  expect "{minutes(1, :lower_bound).audit(later).overall}"
    == "1 of 1 covered (100.0%), mean size -3.50"
}

test "sizes of both signs cancel out, and are taken after the step" {
  predictor = RangePredictor.calibrate([example(30.0, 29.75)], 0.5, shape: :upper_bound, step: 1)
  expect predictor.predict(45.25).high == 45.0 and predictor.predict(45.75).high == 46.0

  audit = predictor.audit([example(45.25, 45.0, "a"), example(45.75, 47.0, "b")])
  expect audit.groups["a"].mean_size() == -0.25 and audit.groups["b"].mean_size() == 0.25
  expect "{audit.overall}" == "1 of 2 covered (50.0%), mean size 0.00"
}

test "a step, a bound, spreads and groups all work together, in ranges and in an audit" {
  held_out = [example(100.0, 110.0, "a", spread: 4.0), example(100.0, 90.0, "b", spread: 8.0)]
  predictor = RangePredictor.calibrate(held_out, 0.5, :per_group, :lower_bound, 5)
  expect "{predictor.predict(52.0, "a", 4.0)}" == "60 to Infinity"
  expect "{predictor.predict(52.0, "b", 4.0)}" == "45 to Infinity"

  later = [example(52.0, 59.0, "a", spread: 4.0), example(52.0, 45.0, "b", spread: 4.0)]
  tally = predictor.audit(later).overall
  expect "{tally}" == "1 of 2 covered (50.0%), mean size -0.50"
  expect tally.below == 1 and tally.above == 0
}

test "where floats are further apart than the step, a range stays as it is" {
  expect minutes(0.000001).predict(1e300) == Range { low: 1e300, high: 1e300 }
  expect minutes(none).predict(1e300) == Range { low: 1e300, high: 1e300 }
}
