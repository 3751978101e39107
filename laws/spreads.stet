// A forgotten spread never gets a range or an audit.

part of proved

// A range that was scaled by a spread on one call and not on the other would be in the wrong units.
pub fn a_forgotten_spread_never_gets_a_range(
  examples: [NumberExample],
  coverage: Coverage,
  grouping: Grouping,
  prediction: F64,
  group: Text,
  shape: Shape,
  spread: F64?,
  step: StepChoice = none,
) -> Range {
  claim if succeeds {
    every e in examples { (e.spread is none) == (spread is none) }
  }

  RangePredictor.calibrate(examples, coverage, grouping, shape, step)
    .predict(prediction, group, spread)
}

pub fn a_forgotten_spread_never_gets_an_audit(
  examples: [NumberExample],
  coverage: Coverage,
  grouping: Grouping,
  shape: Shape,
  later: [NumberExample],
  step: StepChoice = none,
) -> Audit {
  spec all = examples + later
  claim if succeeds {
    all.all(e => e.spread is none) or all.all(e => e.spread is not none)
  }

  RangePredictor.calibrate(examples, coverage, grouping, shape, step).audit(later)
}
