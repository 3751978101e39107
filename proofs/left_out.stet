// The counting that leads from ranks to a rate of coverage: first for any kind of example and
// score, and then for the sides of a range.

part of proved

// Says whether so many of `scores` are below this one that the coverage is reached without it.
spec fn is_outlier(score: F64, scores: [F64], coverage: Coverage, shape: Shape) -> Bool {
  reaches(scores.count(s => s < score), scores.size - 1, coverage, shape)
}

spec fn lowest(scores: [F64]) -> F64 {
  require scores.size > 0, every s in scores { not s.is_nan() }
  claim every s in scores { result <= s }
  claim any s in scores { identical(s, result) }

  last = scores[scores.size - 1]
  if scores.size == 1 { return last }
  before = lowest(scores[..scores.size - 1])
  if last < before { last } else { before }
}

// The scores below the lowest outlier aren't outliers, and they're enough by themselves.
proof fn enough_are_not_outliers(scores: [F64], coverage: Coverage, shape: Shape) {
  require every s in scores { not s.is_nan() }
  claim reaches(
    scores.count(s => not is_outlier(s, scores, coverage, shape)),
    scores.size - 1,
    coverage,
    shape,
  )

  outliers = scores.filter(s => is_outlier(s, scores, coverage, shape))
  if outliers.size > 0 {
    first = lowest(outliers)
    prove every s in scores {
      if s < first { not is_outlier(s, scores, coverage, shape) }
    }
  }
}

// An example that isn't an outlier among its peers is within the cutoff that the others give.
proof fn is_within_cutoff_of_others<T: Exact>(
  examples: [T],
  at: Int,
  is_among_peers: fn(T) -> Bool,
  score_of: fn(T) -> F64,
  cutoff: Cutoff,
  coverage: Coverage,
  shape: Shape,
) {
  require 0 <= at < examples.size, is_among_peers(examples[at]), not score_of(examples[at]).is_nan()

  spec others = (examples[..at] + examples[at + 1..]).filter(is_among_peers).map(score_of)
  spec scores = examples.filter(is_among_peers).map(score_of)
  spec score = score_of(examples[at])

  require is_shape_cutoff(cutoff, others, coverage, shape)

  claim score <= cutoff.score or is_outlier(score, scores, coverage, shape)

  prove others.size == scores.size - 1
  prove others.count(s => s < score) == scores.count(s => s < score)
  prove not cutoff.score.is_nan()
  prove if cutoff.score < score {
    others.count(s => s <= cutoff.score) <= others.count(s => s < score)
  }
}

// Says whether an example is one of the group's, and an outlier among them on this side.
spec fn is_outlier_on(
  side: Side,
  e: NumberExample,
  examples: [NumberExample],
  coverage: Coverage,
  grouping: Grouping,
  group: Text,
  shape: Shape,
) -> Bool {
  is_peer(e.group, group, grouping)
    and is_outlier(e.spec_score(side), scores_on(side, examples, grouping, group), coverage, shape)
}

spec fn outliers_among(
  done: [NumberExample],
  examples: [NumberExample],
  side: Side,
  coverage: Coverage,
  grouping: Grouping,
  group: Text,
  shape: Shape,
) -> Int {
  done.count(e => is_outlier_on(side, e, examples, coverage, grouping, group, shape))
}

proof fn few_are_outliers(
  examples: [NumberExample],
  side: Side,
  coverage: Coverage,
  grouping: Grouping,
  group: Text,
  shape: Shape,
) {
  require every e in examples { e.is_valid() }

  spec count = examples.count(e => is_peer(e.group, group, grouping))
  claim reaches(
    count - outliers_among(examples, examples, side, coverage, grouping, group, shape),
    count - 1,
    coverage,
    shape,
  )

  scores = scores_on(side, examples, grouping, group)
  enough_are_not_outliers(scores, coverage, shape)
}

// Leaves one example out, and returns whether it fell below its range, and whether above.
fn left_out_miss(
  examples: [NumberExample],
  at: Int,
  coverage: Coverage,
  grouping: Grouping,
  group: Text,
  shape: Shape,
  step: StepChoice,
) -> (Bool, Bool) {
  proved require 0 <= at < examples.size, is_peer(examples[at].group, group, grouping)
  spec e = examples[at]
  claim if succeeds and shape == :symmetric {
    not (result.0 and result.1)
      and if result.0 or result.1 {
        is_outlier_on(:both, e, examples, coverage, grouping, group, shape)
      } else {
        true
      }
  }

  claim if succeeds and shape != :symmetric and result.0 {
    shape.has(:lower) and is_outlier_on(:lower, e, examples, coverage, grouping, group, shape)
  }

  claim if succeeds and shape != :symmetric and result.1 {
    shape.has(:upper) and is_outlier_on(:upper, e, examples, coverage, grouping, group, shape)
  }

  new = examples[at]
  _ = RangePredictor.calibrate([new], coverage, grouping, shape)  // This checks its score.
  predictor =
    RangePredictor.calibrate(examples[..at] + examples[at + 1..], coverage, grouping, shape, step)
  range = predictor.predict(new.prediction, group, new.spread)
  prove every side: Side {
    if shape.has(side) {
      is_within(new, side, predictor.cutoff_on(side, group).score)
        or is_outlier_on(side, new, examples, coverage, grouping, group, shape)
    }
  } by {
    is_within_cutoff_of_others(
      examples,
      at,
      x => is_peer(x.group, group, grouping),
      x => x.spec_score(side),
      predictor.cutoff_on(side, group),
      coverage,
      shape,
    )
    higher_score_reaches(new, side, new.spec_score(side), predictor.cutoff_on(side, group).score)
  }

  proof sides_make_the_range(predictor, NumberExample { ..new, group })
  is_below = not (range.low <= new.outcome)
  (is_below, not is_below and not (new.outcome <= range.high))
}
