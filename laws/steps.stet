// A step never loses a covered outcome.

part of proved

// Returns the ranges that the same call gets with no step and with this one.
pub fn a_step_moves_each_end_to_the_next_multiple(
  examples: [NumberExample],
  coverage: Coverage,
  grouping: Grouping,
  prediction: F64,
  group: Text,
  shape: Shape,
  spread: F64?,
  step: Step,
) -> (Range, Range) {
  claim if succeeds { is_rounded(result.0, result.1, Multiples.new(step)) }

  // This is the harm: asking for round numbers never costs an outcome that was covered.
  claim if succeeds {
    every outcome: F64 {
      if result.0.has(outcome) { result.1.has(outcome) }
    }
  }

  plain = RangePredictor.calibrate(examples, coverage, grouping, shape)
  stepped = RangePredictor.calibrate(examples, coverage, grouping, shape, step)
  before = plain.predict(prediction, group, spread)
  after = stepped.predict(prediction, group, spread)
  proof same_scores_give_same_cutoffs(plain, stepped, examples, coverage, grouping, group)
  proof higher_cutoffs_widen(plain, stepped, prediction, group, spread)
  proof higher_cutoffs_widen(stepped, plain, prediction, group, spread)
  proof rounding_is_outward(
    before,
    stepped.unrounded_range(prediction, group, spread),
    Multiples.new(step),
  )
  (before, after)
}

pub fn a_step_never_changes_a_cutoff(
  examples: [NumberExample],
  coverage: Coverage,
  grouping: Grouping,
  group: Text,
  shape: Shape,
  step: Step,
) -> Bool {
  claim if succeeds { result }

  plain = RangePredictor.calibrate(examples, coverage, grouping, shape)
  stepped = RangePredictor.calibrate(examples, coverage, grouping, shape, step)
  proof same_scores_give_same_cutoffs(plain, stepped, examples, coverage, grouping, group)
  plain.lower_cutoff(group) == stepped.lower_cutoff(group)
    and plain.upper_cutoff(group) == stepped.upper_cutoff(group)
}

// Each end is a multiple, and no other lies between it and the plain one. So a plain end that's a
// multiple stays where it is, as an infinite one does.
spec fn is_rounded(plain: Range, rounded: Range, multiples: Multiples) -> Bool {
  multiples.has(rounded.low)
    and multiples.has(rounded.high)
    and rounded.low <= plain.low
    and plain.high <= rounded.high
    and rounded.low.is_finite() == plain.low.is_finite()
    and rounded.high.is_finite() == plain.high.is_finite()
    and not identical(rounded.low, -0.0)
    and not identical(rounded.high, -0.0)
    and every other: F64 {
      if multiples.has(other) {
        not (rounded.low < other <= plain.low) and not (plain.high <= other < rounded.high)
      }
    }
}
