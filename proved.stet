// Laws that span several calls. Each is a claim on a function that makes the calls as a user would.
// This isn't a `pub module`, so the package's users can't import it.
import ./conformal {
  Audit, Coverage, Grouping, LabelExample, LabelPredictor, NumberExample, Range, RangePredictor,
  Cutoff, Shape, Side, Step, StepChoice, Tally, Verdict, cutoff_of, is_audit, is_cutoff, is_peer,
  is_shape_cutoff, is_tally, is_usable, margin_for, total_size_of,
}
import ./multiples { Multiples }
import ./rounding { multiplying_up_keeps_order }

part laws/coverage, laws/too_few, laws/higher_coverage, laws/groups
part proofs/cutoffs, proofs/left_out, proofs/sides, proofs/sizes, proofs/steps

// The number of units in a coverage of 1. The laws don't take this from the code that they judge.
const full_units = Coverage(1).units

// The scores that decide a group's cutoff on one side.
spec fn scores_on(side: Side, examples: [NumberExample], grouping: Grouping, group: Text) -> [F64] {
  examples.filter(e => is_peer(e.group, group, grouping)).map(e => e.spec_score(side))
}

// Says whether `part` of `count` examples and one new one is at least the coverage. One of two
// separate ends may only leave out half as many.
spec fn reaches(part: Int, count: Int, coverage: Coverage, shape: Shape) -> Bool {
  if shape == :separate_ends {
    2 * part * full_units >= (count + 1) * (full_units + coverage.units)
  } else {
    part * full_units >= (count + 1) * coverage.units
  }
}

// This is why the coverage holds. If a new example is drawn like the others, it's as likely to take
// any place in their order, and at most 1 - coverage of those places are this far back. It's for
// ranges with no step, since a rounded one may cover an outlier too.
pub fn only_an_outlier_misses_its_range(
  examples: [NumberExample],
  coverage: Coverage,
  grouping: Grouping,
  prediction: F64,
  outcome: F64,
  group: Text,
  shape: Shape = :symmetric,
  spread: F64? = none,
) -> Bool {
  require outcome.is_finite()
  spec new = NumberExample { prediction, outcome, group, spread }
  claim if succeeds {
    result != any side: Side {
      shape.has(side)
        and is_out_of_reach(new, scores_on(side, examples, grouping, group), side, coverage, shape)
    }
  }

  predictor = RangePredictor.calibrate(examples, coverage, grouping, shape)
  range = predictor.predict(prediction, group, spread)
  prove every side: Side {
    if shape.has(side) {
      is_within(new, side, predictor.cutoff_on(side, group).score)
        != is_out_of_reach(new, scores_on(side, examples, grouping, group), side, coverage, shape)
    }
  } by {
    side_decides(
      new,
      side,
      predictor.cutoff_on(side, group),
      scores_on(side, examples, grouping, group),
      coverage,
      shape,
    )
  }

  proof sides_make_the_range(predictor, new)
  range.has(outcome)
}

// Says whether this score, at the example's own spread, would reach its outcome on one side.
spec fn is_within(new: NumberExample, side: Side, score: F64) -> Bool {
  side.allows(new.prediction, margin_for(score, new.spread), new.outcome)
}

// Says whether so many of the scores wouldn't that the coverage is reached without this example.
spec fn is_out_of_reach(
  new: NumberExample,
  scores: [F64],
  side: Side,
  coverage: Coverage,
  shape: Shape,
) -> Bool {
  reaches(scores.count(score => not is_within(new, side, score)), scores.size, coverage, shape)
}

pub fn only_an_outlier_misses_its_set(
  examples: [LabelExample],
  coverage: Coverage,
  grouping: Grouping,
  weights: [F64],
  label: Int,
  group: Text,
) -> Bool {
  require 0 <= label < weights.size
  spec scores = examples.filter(e => is_peer(e.group, group, grouping)).map(e => -e.true_weight())
  spec smaller = scores.count(score => not (-weights[label] <= score))
  claim if succeeds {
    result != reaches(smaller, scores.size, coverage, :symmetric)
  }

  predictor = LabelPredictor.calibrate(examples, coverage, grouping)
  labels = predictor.predict(weights, group)
  prove every score in scores { not score.is_nan() }
  proof cutoff_decides(
    predictor.cutoff(group),
    scores,
    coverage,
    :symmetric,
    score => -weights[label] <= score,
  )
  labels.has(label)
}

// A range is of no use if it's wider than it has to be. Take any margin that's narrower than the
// cutoff: too few outcomes were closer than that to their predictions. This goes by plain
// errors, so it doesn't depend on how an error is rounded. It's for examples with no spreads.
pub fn no_narrower_margin_would_do(
  examples: [NumberExample],
  coverage: Coverage,
  grouping: Grouping,
  margin: F64,
  group: Text,
  shape: Shape = :symmetric,
  step: StepChoice = none,
) -> RangePredictor {
  require examples.all(e => e.spread is none)
  spec peers = examples.filter(e => is_peer(e.group, group, grouping))
  claim if succeeds {
    every side: Side {
      if shape.has(side) and margin < result.cutoff_on(side, group).score {
        not reaches(
          peers.count(e => e.spec_plain_error(side) < margin),
          peers.size,
          coverage,
          shape,
        )
      }
    }
  }

  predictor = RangePredictor.calibrate(examples, coverage, grouping, shape, step)
  prove every side: Side {
    if shape.has(side) and margin < predictor.cutoff_on(side, group).score {
      not reaches(peers.count(e => e.spec_plain_error(side) < margin), peers.size, coverage, shape)
    }
  } by {
    too_few_are_closer(peers, side, predictor.cutoff_on(side, group), margin, coverage, shape)
  }

  predictor
}

// Returns the ranges that the same call gets with no step and with this one.
pub fn a_step_moves_each_end_to_the_next_multiple(
  examples: [NumberExample],
  coverage: Coverage,
  grouping: Grouping,
  prediction: F64,
  group: Text,
  shape: Shape,
  spread: F64?,
  step: Step,
) -> (Range, Range) {
  claim if succeeds { is_rounded(result.0, result.1, Multiples.new(step)) }

  // This is the harm: asking for round numbers never costs an outcome that was covered.
  claim if succeeds {
    every outcome: F64 {
      if result.0.has(outcome) { result.1.has(outcome) }
    }
  }

  plain = RangePredictor.calibrate(examples, coverage, grouping, shape)
  stepped = RangePredictor.calibrate(examples, coverage, grouping, shape, step)
  before = plain.predict(prediction, group, spread)
  after = stepped.predict(prediction, group, spread)
  proof same_scores_give_same_cutoffs(plain, stepped, examples, coverage, grouping, group)
  proof higher_cutoffs_widen(plain, stepped, prediction, group, spread)
  proof higher_cutoffs_widen(stepped, plain, prediction, group, spread)
  proof rounding_is_outward(
    before,
    stepped.unrounded_range(prediction, group, spread),
    Multiples.new(step),
  )
  (before, after)
}

// Each end is a multiple, and no other lies between it and the plain one. So a plain end that's a
// multiple stays where it is, as an infinite one does.
spec fn is_rounded(plain: Range, rounded: Range, multiples: Multiples) -> Bool {
  multiples.has(rounded.low)
    and multiples.has(rounded.high)
    and rounded.low <= plain.low
    and plain.high <= rounded.high
    and rounded.low.is_finite() == plain.low.is_finite()
    and rounded.high.is_finite() == plain.high.is_finite()
    and not identical(rounded.low, -0.0)
    and not identical(rounded.high, -0.0)
    and every other: F64 {
      if multiples.has(other) {
        not (rounded.low < other <= plain.low) and not (plain.high <= other < rounded.high)
      }
    }
}

pub fn a_step_never_changes_a_cutoff(
  examples: [NumberExample],
  coverage: Coverage,
  grouping: Grouping,
  group: Text,
  shape: Shape,
  step: Step,
) -> Bool {
  claim if succeeds { result }

  plain = RangePredictor.calibrate(examples, coverage, grouping, shape)
  stepped = RangePredictor.calibrate(examples, coverage, grouping, shape, step)
  proof same_scores_give_same_cutoffs(plain, stepped, examples, coverage, grouping, group)
  plain.lower_cutoff(group) == stepped.lower_cutoff(group)
    and plain.upper_cutoff(group) == stepped.upper_cutoff(group)
}

// A range that was scaled by a spread on one call and not on the other would be in the wrong units.
pub fn a_forgotten_spread_never_gets_a_range(
  examples: [NumberExample],
  coverage: Coverage,
  grouping: Grouping,
  prediction: F64,
  group: Text,
  shape: Shape,
  spread: F64?,
  step: StepChoice = none,
) -> Range {
  claim if succeeds {
    every e in examples { (e.spread is none) == (spread is none) }
  }

  RangePredictor.calibrate(examples, coverage, grouping, shape, step)
    .predict(prediction, group, spread)
}

pub fn a_forgotten_spread_never_gets_an_audit(
  examples: [NumberExample],
  coverage: Coverage,
  grouping: Grouping,
  shape: Shape,
  later: [NumberExample],
  step: StepChoice = none,
) -> Audit {
  spec all = examples + later
  claim if succeeds {
    all.all(e => e.spread is none) or all.all(e => e.spread is not none)
  }

  RangePredictor.calibrate(examples, coverage, grouping, shape, step).audit(later)
}

// Says whether a number is accepted, but too large for the prover to follow its rounding.
fn is_huge(number: F64) -> Bool { number.is_finite() and number.abs() > 1e59 }

// The laws above only speak of calls that return, so a new `require` or `panic` would leave them
// true. These say that each call gives an answer or a failure.
pub fn ranges_never_panic(
  examples: [NumberExample],
  coverage: Coverage,
  grouping: Grouping,
  later: [NumberExample],
  prediction: F64,
  group: Text,
  shape: Shape = :symmetric,
  spread: F64? = none,
  step: StepChoice = none,
) {
  require not examples.any(e => is_huge(e.prediction) or is_huge(e.outcome))
  require examples.all(e => e.spread is none), step is not some(none)
  claim never panics

  predictor = RangePredictor.calibrate(examples, coverage, grouping, shape, step)
  _ = predictor.predict(prediction, group, spread)
  _ = predictor.audit(later)
}

// Only calibration checks its own rounding, so this holds for any numbers and any spreads.
pub fn a_range_predictor_never_panics(
  predictor: RangePredictor,
  later: [NumberExample],
  prediction: F64,
  group: Text,
  spread: F64?,
) {
  claim never panics

  _ = predictor.predict(prediction, group, spread)
  _ = predictor.audit(later)
}

pub fn sets_never_panic(
  examples: [LabelExample],
  coverage: Coverage,
  grouping: Grouping,
  later: [LabelExample],
  weights: [F64],
  group: Text,
) {
  claim never panics

  predictor = LabelPredictor.calibrate(examples, coverage, grouping)
  _ = predictor.predict(weights, group)
  _ = predictor.audit(later)
}

pub fn cutoffs_never_panic(scores: [F64], coverage: Coverage) {
  claim never panics

  _ = cutoff_of(scores, coverage)
}
