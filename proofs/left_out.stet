// The counting that leads from ranks to a rate of coverage, for any kind of example and score.

part of proved

// Says whether so many of `scores` are below this one that the coverage is reached without it.
spec fn is_outlier(score: F64, scores: [F64], coverage: Coverage, shape: Shape) -> Bool {
  reaches(scores.count(s => s < score), scores.size - 1, coverage, shape)
}

spec fn lowest(scores: [F64]) -> F64 {
  require scores.size > 0, every s in scores { not s.is_nan() }
  claim every s in scores { result <= s }
  claim any s in scores { identical(s, result) }

  last = scores[scores.size - 1]
  if scores.size == 1 { return last }
  before = lowest(scores[..scores.size - 1])
  if last < before { last } else { before }
}

// The scores below the lowest outlier aren't outliers, and they're enough by themselves.
proof fn enough_are_not_outliers(scores: [F64], coverage: Coverage, shape: Shape) {
  require every s in scores { not s.is_nan() }
  claim reaches(
    scores.count(s => not is_outlier(s, scores, coverage, shape)),
    scores.size - 1,
    coverage,
    shape,
  )

  outliers = scores.filter(s => is_outlier(s, scores, coverage, shape))
  if outliers.size > 0 {
    first = lowest(outliers)
    prove every s in scores {
      if s < first { not is_outlier(s, scores, coverage, shape) }
    }
  }
}

// An example that isn't an outlier among its peers is within the cutoff that the others give.
proof fn is_within_cutoff_of_others<T: Exact>(
  examples: [T],
  at: Int,
  is_among_peers: fn(T) -> Bool,
  score_of: fn(T) -> F64,
  cutoff: Cutoff,
  coverage: Coverage,
  shape: Shape,
) {
  require 0 <= at < examples.size, is_among_peers(examples[at]), not score_of(examples[at]).is_nan()

  spec others = (examples[..at] + examples[at + 1..]).filter(is_among_peers).map(score_of)
  spec scores = examples.filter(is_among_peers).map(score_of)
  spec score = score_of(examples[at])

  require is_shape_cutoff(cutoff, others, coverage, shape)

  claim score <= cutoff.score or is_outlier(score, scores, coverage, shape)

  prove others.size == scores.size - 1
  prove others.count(s => s < score) == scores.count(s => s < score)
  prove not cutoff.score.is_nan()
  prove if cutoff.score < score {
    others.count(s => s <= cutoff.score) <= others.count(s => s < score)
  }
}
