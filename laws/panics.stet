// The calls don't panic. The other laws only speak of calls that return, so a new `require` or
// `panic` would leave them true. These say that each call gives an answer or a failure.

part of proved

pub fn ranges_never_panic(
  examples: [NumberExample],
  coverage: Coverage,
  grouping: Grouping,
  later: [NumberExample],
  prediction: F64,
  group: Text,
  shape: Shape = :symmetric,
  spread: F64? = none,
  step: StepChoice = none,
) {
  require not examples.any(e => is_huge(e.prediction) or is_huge(e.outcome))
  require examples.all(e => e.spread is none), step is not some(none)
  claim never panics

  predictor = RangePredictor.calibrate(examples, coverage, grouping, shape, step)
  _ = predictor.predict(prediction, group, spread)
  _ = predictor.audit(later)
}

// Only calibration checks its own rounding, so this holds for any numbers and any spreads.
pub fn a_range_predictor_never_panics(
  predictor: RangePredictor,
  later: [NumberExample],
  prediction: F64,
  group: Text,
  spread: F64?,
) {
  claim never panics

  _ = predictor.predict(prediction, group, spread)
  _ = predictor.audit(later)
}

pub fn sets_never_panic(
  examples: [LabelExample],
  coverage: Coverage,
  grouping: Grouping,
  later: [LabelExample],
  weights: [F64],
  group: Text,
) {
  claim never panics

  predictor = LabelPredictor.calibrate(examples, coverage, grouping)
  _ = predictor.predict(weights, group)
  _ = predictor.audit(later)
}

pub fn cutoffs_never_panic(scores: [F64], coverage: Coverage) {
  claim never panics

  _ = cutoff_of(scores, coverage)
}

// Says whether a number is accepted, but too large for the prover to follow its rounding.
fn is_huge(number: F64) -> Bool { number.is_finite() and number.abs() > 1e59 }
