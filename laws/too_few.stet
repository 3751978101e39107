// Too few examples give an unbounded range or every label.

part of proved

pub fn too_few_examples_give_an_unbounded_range(
  examples: [NumberExample],
  coverage: Coverage,
  grouping: Grouping,
  prediction: F64,
  group: Text,
  shape: Shape = :symmetric,
  spread: F64? = none,
  step: StepChoice = none,
) -> Range {
  spec count = examples.count(e => is_peer(e.group, group, grouping))
  claim if succeeds and are_too_few(count, coverage, shape) {
    result.low == -F64.infinity() and result.high == F64.infinity()
  }

  predictor = RangePredictor.calibrate(examples, coverage, grouping, shape, step)
  range = predictor.predict(prediction, group, spread)
  prove every side: Side {
    if shape.has(side) and are_too_few(count, coverage, shape) {
      predictor.cutoff_on(side, group).score == F64.infinity()
    }
  }

  proof infinite_cutoffs_rule_nothing_out(predictor, prediction, group, spread)
  range
}

pub fn too_few_examples_give_every_label(
  examples: [LabelExample],
  coverage: Coverage,
  grouping: Grouping,
  weights: [F64],
  group: Text,
) -> List<Int> {
  spec count = examples.count(e => is_peer(e.group, group, grouping))
  claim if succeeds and are_too_few(count, coverage, :symmetric) {
    every label in 0..weights.size { result.has(label) }
  }

  LabelPredictor.calibrate(examples, coverage, grouping).predict(weights, group)
}

// With n examples, even the largest score only promises a coverage of n / (n + 1).
spec fn are_too_few(count: Int, coverage: Coverage, shape: Shape) -> Bool {
  not reaches(count, count, coverage, shape)
}
