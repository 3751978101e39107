// Only an outlier misses.

part of proved

// This is why the coverage holds. If a new example is drawn like the others, it's as likely to take
// any place in their order, and at most 1 - coverage of those places are this far back. It's for
// ranges with no step, since a rounded one may cover an outlier too.
pub fn only_an_outlier_misses_its_range(
  examples: [NumberExample],
  coverage: Coverage,
  grouping: Grouping,
  prediction: F64,
  outcome: F64,
  group: Text,
  shape: Shape = :symmetric,
  spread: F64? = none,
) -> Bool {
  require outcome.is_finite()
  spec new = NumberExample { prediction, outcome, group, spread }
  claim if succeeds {
    result != any side: Side {
      shape.has(side)
        and is_out_of_reach(new, scores_on(side, examples, grouping, group), side, coverage, shape)
    }
  }

  predictor = RangePredictor.calibrate(examples, coverage, grouping, shape)
  range = predictor.predict(prediction, group, spread)
  prove every side: Side {
    if shape.has(side) {
      is_within(new, side, predictor.cutoff_on(side, group).score)
        != is_out_of_reach(new, scores_on(side, examples, grouping, group), side, coverage, shape)
    }
  } by {
    side_decides(
      new,
      side,
      predictor.cutoff_on(side, group),
      scores_on(side, examples, grouping, group),
      coverage,
      shape,
    )
  }

  proof sides_make_the_range(predictor, new)
  range.has(outcome)
}

pub fn only_an_outlier_misses_its_set(
  examples: [LabelExample],
  coverage: Coverage,
  grouping: Grouping,
  weights: [F64],
  label: Int,
  group: Text,
) -> Bool {
  require 0 <= label < weights.size
  spec scores = examples.filter(e => is_peer(e.group, group, grouping)).map(e => -e.true_weight())
  spec smaller = scores.count(score => not (-weights[label] <= score))
  claim if succeeds {
    result != reaches(smaller, scores.size, coverage, :symmetric)
  }

  predictor = LabelPredictor.calibrate(examples, coverage, grouping)
  labels = predictor.predict(weights, group)
  prove every score in scores { not score.is_nan() }
  proof cutoff_decides(
    predictor.cutoff(group),
    scores,
    coverage,
    :symmetric,
    score => -weights[label] <= score,
  )
  labels.has(label)
}

// Says whether this score, at the example's own spread, would reach its outcome on one side.
spec fn is_within(new: NumberExample, side: Side, score: F64) -> Bool {
  side.allows(new.prediction, margin_for(score, new.spread), new.outcome)
}

// Says whether so many of the scores wouldn't that the coverage is reached without this example.
spec fn is_out_of_reach(
  new: NumberExample,
  scores: [F64],
  side: Side,
  coverage: Coverage,
  shape: Shape,
) -> Bool {
  reaches(scores.count(score => not is_within(new, side, score)), scores.size, coverage, shape)
}
