// Picks a cutoff by rank. A score says how wrong a prediction was, so a higher one is worse.

part of conformal

// An outcome is covered if its score is at most `score`. That's the `rank`th smallest of
// `example_count` scores, or infinity if there were too few.
pub data Cutoff { score: F64, rank: Int, example_count: Size }

pub fn Cutoff.has_too_few_examples(self) -> Bool { @rank > @example_count }

// Says what the cutoff of `scores` is, by counting and not by sorting.
pub spec fn is_cutoff(cutoff: Cutoff, scores: [F64], coverage: Coverage) -> Bool {
  is_shape_cutoff(cutoff, scores, coverage, :symmetric)
}

// The same, at the rank that a shape takes.
internal spec fn is_shape_cutoff(
  cutoff: Cutoff,
  scores: [F64],
  coverage: Coverage,
  shape: Shape,
) -> Bool {
  cutoff.example_count == scores.size
    and is_rank(cutoff.rank, scores.size, coverage, shape)
    and if cutoff.rank > scores.size {
      cutoff.score == F64.infinity()
    } else {
      scores.count(s => s < cutoff.score) < cutoff.rank <= scores.count(s => s <= cutoff.score)
    }
}

// Picks the cutoff for scores of your own, where a higher score means a worse prediction. A score
// may be infinite, but not NaN.
pub fn cutoff_of(scores: [F64], coverage: Coverage) -> Cutoff fails BadExample {
  claim fails == scores.any(score => score.is_nan())
  claim if fails bad {
    bad.fault == :not_a_number and bad.index == scores.find_where(score => score.is_nan())
  }

  claim if succeeds { is_cutoff(result, scores, coverage) }
  claim if succeeds {
    result.has_too_few_examples() == (scores.size * whole < (scores.size + 1) * coverage.units)
  }

  if scores.find_where(score => score.is_nan()) is some(index) {
    fail BadExample { index, fault: :not_a_number }
  }

  pick_cutoff(scores, coverage, :symmetric)
}

fn pick_cutoff(scores: [F64], coverage: Coverage, shape: Shape) -> Cutoff {
  proved require every score in scores { not score.is_nan() }
  claim is_shape_cutoff(result, scores, coverage, shape)

  position = rank(scores.size, coverage, shape)
  score = if position > scores.size { F64.infinity() } else { nth_smallest(scores, position) }
  Cutoff { score, rank: position, example_count: scores.size }
}

fn nth_smallest(scores: [F64], n: Int) -> F64 {
  proved require 1 <= n <= scores.size, every score in scores { not score.is_nan() }
  claim scores.count(s => s < result) < n <= scores.count(s => s <= result)

  sorted = scores.sorted()
  sorted[n - 1]
}
