// Laws that span several calls. Each is a claim on a function that makes the calls as a user would.
// This isn't a `pub module`, so the package's users can't import it.
import ./conformal {
  Coverage, Grouping, LabelExample, LabelPredictor, NumberExample, Range, RangePredictor,
}

pub fn higher_coverage_never_shrinks_a_range(
  examples: [NumberExample],
  lower: Coverage,
  higher: Coverage,
  grouping: Grouping,
  prediction: F64,
  group: Text,
) -> Bool {
  require lower <= higher
  claim if succeeds { result }

  at_lower = RangePredictor.calibrate(examples, lower, grouping)
  at_higher = RangePredictor.calibrate(examples, higher, grouping)
  prove at_lower.cutoff(group).score <= at_higher.cutoff(group).score
  proof rounding_keeps_order(
    prediction,
    at_lower.cutoff(group).score,
    at_higher.cutoff(group).score,
  )

  narrow = at_lower.predict(prediction, group)
  wide = at_higher.predict(prediction, group)
  wide.low <= narrow.low and narrow.high <= wide.high
}

proof fn rounding_keeps_order(prediction: F64, small: F64, large: F64) {
  claim if prediction.is_finite() and small <= large {
    prediction - large <= prediction - small and prediction + small <= prediction + large
  }
}

pub fn higher_coverage_never_removes_a_label(
  examples: [LabelExample],
  lower: Coverage,
  higher: Coverage,
  grouping: Grouping,
  weights: [F64],
  group: Text,
) -> Bool {
  require lower <= higher
  claim if succeeds { result }

  fewer = LabelPredictor.calibrate(examples, lower, grouping).predict(weights, group)
  more = LabelPredictor.calibrate(examples, higher, grouping).predict(weights, group)
  fewer.all(label => more.has(label))
}

// With n examples, even the largest score only promises a coverage of n / (n + 1).
spec fn are_too_few(count: Int, coverage: Coverage) -> Bool {
  count * Coverage(1).units < (count + 1) * coverage.units
}

pub fn too_few_examples_give_an_unbounded_range(
  examples: [NumberExample],
  coverage: Coverage,
  grouping: Grouping,
  prediction: F64,
  group: Text,
) -> Range {
  spec count = examples.count(e => grouping == :pooled or e.group == group)
  claim if succeeds and are_too_few(count, coverage) {
    result.low == -F64.infinity() and result.high == F64.infinity()
  }

  predictor = RangePredictor.calibrate(examples, coverage, grouping)
  prove predictor.cutoff(group).example_count == count
  prove if are_too_few(count, coverage) { predictor.cutoff(group).score == F64.infinity() }
  predictor.predict(prediction, group)
}

pub fn too_few_examples_give_every_label(
  examples: [LabelExample],
  coverage: Coverage,
  grouping: Grouping,
  weights: [F64],
  group: Text,
) -> List<Int> {
  spec count = examples.count(e => grouping == :pooled or e.group == group)
  claim if succeeds and are_too_few(count, coverage) {
    every label in 0..weights.size { result.has(label) }
  }

  LabelPredictor.calibrate(examples, coverage, grouping).predict(weights, group)
}
